// The routes for the villages that players set for each other.
import error
import json { Json }
import server/http { Created, Reply, Request, Response, SignedIn }
import server/verbs { Verbs }
import ./access
import ./old_stove { Fault }
import ./paging { PageQuery }
import ./state { database }
import ./village { Household, Households, Village }
import ./wording { NewName }

// The largest village is about 160 KB, if it's indented and all of its text is escaped.
const large_body = http.Options { max_body: 262_144 }

pub fn add_routes(edit router: http.Router<Text>) {
  router.with(large_body, group => group.write("POST /villages", create))
  router.read("GET /villages", list)
  router.read("GET /villages/:id", show)
  router.write("DELETE /villages/:id", delete)
}

data VillageView is Json { id: Text, name: Text, author: Text, households: List<Household> }

fn view(id: Str, shown: Village) -> VillageView {
  VillageView { id, name: shown.name, author: shown.author, households: shown.households }
}

data NewVillage is Json { name: NewName, households: Households }

// Refuses a story or an old stove's name that isn't fit to read. A household's type can't, since
// it also has to hold what older builds saved.
fn check_wording(households: [Household]) {
  claim succeeds == every home in households {
    wording.is_story(home.story) and wording.is_name(home.old_stove.name)
  }

  for at, home in households {
    if not wording.is_story(home.story) {
      refusal = error.bad_request("can't have a control character, except a tab or a line break")
      fail error.with_field(refusal, "households[{at}].story")
    }

    if not wording.is_name(home.old_stove.name) {
      refusal = error.bad_request(wording.refusal_of(home.old_stove.name))
      fail error.with_field(refusal, "households[{at}].old_stove.name")
    }
  }
}

// Refuses an id that's used twice, and then an old stove that doesn't work.
fn check_households(households: [Household]) {
  claim succeeds
    == (village.first_repeat(households) is none
      and every home in households { old_stove.fault(home) is none })

  if village.first_repeat(households) is some(at) {
    fail error.with_field(error.bad_request("is used twice"), "households[{at}].id")
  }

  for at, home in households {
    Fault { potful, need } = old_stove.fault(home) else continue

    // An id has only letters, so it's safe in a reply or a log.
    why = error.any_text(
      "the old stove of {home.id} fails {need} for {potful.dish}, with {potful.portions} portions on {potful.fuel}"
    )

    refusal = error.bad_request(why, code: "old_stove_fails")
    fail error.with_field(refusal, "households[{at}].old_stove")
  }
}

fn create(caller: SignedIn<Text>, request: Request, new: NewVillage) -> Response {
  check_wording(new.households)
  check_households(new.households)
  database.write(request, caller, (state, tx) => {
    id = tx.new_id()
    made = Village {
      name: new.name,
      author: access.name_of_writer(tx),
      author_id: tx.user_id,
      households: new.households,
    }

    state.villages.insert(id, made)
    Created(view(id, made)).respond()
  })
}

data Listed { id: Text, name: Text, author: Text }
data VillagePage is Json { villages: List<Listed>, next: Text? }

fn list(_: SignedIn<Text>, request: Request, query: PageQuery) -> VillagePage {
  database.read(request, state => {
    rows = state.villages.all().reversed()
    page = rows.page(query.from, query.limit, (id, row) => {
      Listed { id, name: row.name, author: row.author }
    })

    VillagePage { villages: page.items, next: page.next }
  })
}

fn show(_: SignedIn<Text>, request: Request, id: Str) -> VillageView {
  database.read(request, state => view(id, access.village(state, id)))
}

fn delete(caller: SignedIn<Text>, request: Request, id: Str) -> Response {
  database.write(request, caller, (state, tx) => {
    if not access.writer_for(tx).is_author_of(access.village(state, id)) {
      fail error.forbidden("Only its author can delete a village.")
    }

    state.remove_village(id)
    http.empty(204)
  })
}
