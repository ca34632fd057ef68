// The routes for a player's prototypes.
import error
import json { Json }
import server/http { Created, Reply, Request, Response, SignedIn }
import server/private_rows { Private }
import server/verbs { Verbs }
import ./access { Viewer }
import ./bench { BenchTest }
import ./state { database, Prototype, State }
import ./stove { Design }
import ./wording { NewName }

pub fn add_routes(edit router: http.Router<Text>) {
  router.write("POST /prototypes", create)
  router.read("GET /prototypes", list)
  router.write("PATCH /prototypes/:id", correct)
  router.write("DELETE /prototypes/:id", delete)
}

data PrototypeView is Json { id: Text, name: Text, design: Design, bench: BenchTest }

fn view(id: Str, prototype: Prototype) -> PrototypeView {
  // A bench test is never saved, so a correction can't leave an old one behind.
  claim result.design == prototype.design and result.bench == bench.run(result.design)

  PrototypeView {
    id,
    name: prototype.name,
    design: prototype.design,
    bench: bench.run(prototype.design),
  }
}

data NewPrototype is Json { name: NewName, design: Design }

fn create(caller: SignedIn<Text>, request: Request, new: NewPrototype) -> Response {
  database.write(request, caller, (state, tx) => {
    id = tx.new_id()
    prototype = Prototype { name: new.name, design: new.design }
    state.prototypes.insert(access.writer_for(tx).key(id), Private(tx.user_id, prototype))
    Created(view(id, prototype)).respond()
  })
}

data PrototypeList is Json { prototypes: List<PrototypeView> }

// The quota keeps this list short enough to send whole.
fn list(caller: SignedIn<Text>, request: Request) -> PrototypeList {
  database.read(request, state => {
    viewer = access.viewer_for(caller)
    rows = state.prototypes.all().under(viewer.player()).to_list()
    PrototypeList {
      prototypes: rows.filter_map(((key, stored)) => view(key.1, try viewer.open(stored))),
    }
  })
}

// `name` is none unless it's sent, since the saved one may be older than the rule for names.
data Correction { name: NewName?, design: Design }
Correction is Json { null_is_none = false }

fn correct(
  caller: SignedIn<Text>,
  request: Request,
  id: Str,
  patch: http.Patch<Correction>,
) -> Response {
  database.write(request, caller, (state, tx) => {
    viewer = access.writer_for(tx)
    was = access.prototype(state, viewer, id)
    sent = patch.applied_to(Correction { name: none, design: was.design })

    // Its loans' meals were cooked on the old design, and would be credited to the new one.
    if sent.design != was.design and has_loans(state, viewer, id) {
      fail error.conflict(
        "Delete this prototype's loans before you change its measurements, or build a new one.",
        code: "has_loans",
      )
    }

    corrected = Prototype { name: sent.name else was.name, design: sent.design }
    state.prototypes.put(viewer.key(id), Private(tx.user_id, corrected))
    http.json_of(200, view(id, corrected))
  })
}

fn delete(caller: SignedIn<Text>, request: Request, id: Str) -> Response {
  database.write(request, caller, (state, tx) => {
    viewer = access.writer_for(tx)
    _ = access.prototype(state, viewer, id)
    if has_loans(state, viewer, id) {
      fail error.conflict("Delete this prototype's loans first.", code: "has_loans")
    }

    state.prototypes.remove(viewer.key(id))
    http.empty(204)
  })
}

fn has_loans(state: State, viewer: Viewer, id: Str) -> Bool {
  claim every loan: Text {
    if state.loans.row(viewer.key(loan)) is some(row) and viewer.open(row)?.prototype == id {
      result
    }
  }

  state.loans.count_by(it => it.prototype, viewer.key(id)) > 0
}
