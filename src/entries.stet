// The routes that hand a stove in to a village, and show what's been handed in.
import json { Json }
import server/http { Created, Reply, Request, Response, SignedIn }
import server/private_rows { Private }
import server/verbs { Verbs }
import ./access
import ./earnings
import ./entry { Entry, HandedIn }
import ./state { database }

pub fn add_routes(edit router: http.Router<Text>) {
  router.write("POST /villages/:id/entries", hand_in)
  router.read("GET /villages/:id/entries", list)
}

data NewEntry is Json { prototype: Text }

fn hand_in(caller: SignedIn<Text>, request: Request, id: Str, new: NewEntry) -> Response {
  database.write(request, caller, (state, tx) => {
    viewer = access.writer_for(tx)
    made = earnings.entry_for(state, viewer, id, new.prototype, access.name_of_writer(tx))
    row = HandedIn { entry: made, prototype: new.prototype, turn: tx.new_id() }
    state.entries.put((id, tx.user_id), Private(tx.user_id, row))
    Created(made).respond()
  })
}

data EntryList is Json { entries: List<Entry> }

fn list(caller: SignedIn<Text>, request: Request, id: Str) -> EntryList {
  database.read(request, state => {
    EntryList { entries: entry.ranked(access.entries(state, access.viewer_for(caller), id)) }
  })
}
