// The routes that hand a stove in to a village, and show what's been handed in.
import error
import json { Json }
import server/http { Created, Reply, Request, Response, SignedIn }
import server/private_rows { Private }
import server/verbs { Verbs }
import ./access { Viewer }
import ./entry { Entry, HandedIn, Saving }
import ./results { Scope }
import ./score
import ./state { database, Prototype, State }
import ./village

pub fn add_routes(edit router: http.Router<Text>) {
  router.write("POST /villages/:id/entries", hand_in)
  router.read("GET /villages/:id/entries", list)
}

// The entry that one of the viewer's prototypes has earned in a village, under this name.
pub fn earned(state: State, viewer: Viewer, village_id: Str, prototype: Str, player: Str) -> Entry {
  claim if succeeds {
    state.prototypes.row(viewer.key(prototype)) is some(stored)
      and viewer.open(stored) is some(lent)
      and lent.name == result.name
      and lent.design == result.design
  }

  // It has a figure for each of the village's households, from the four-week loan that counts.
  claim if succeeds {
    state.villages.row(village_id) is some(found)
      and result.households.map(saving => saving.household) == found.households.map(home => home.id)
      and every saving in result.households {
        was_saved(state, viewer, prototype, village_id, saving)
      }
  }

  claim if succeeds {
    result.score == result.households.sum(saving => saving.percent_saved) / result.households.size
  }

  households = village.ids_of(access.village(state, village_id).households)
  Prototype { name, design } = access.prototype(state, viewer, prototype)
  shown = results.results_reply(state, viewer, prototype, Scope { village: village_id, households })
  mean = shown.score
    else fail error.conflict("That prototype has no score in this village yet.", code: "not_scored")

  savings = shown.households.map(row => {
    Saving { household: row.household, percent_saved: row.percent_saved }
  })

  Entry { player, name, design, score: mean, households: savings }
}

spec fn was_saved(
  state: State,
  viewer: Viewer,
  prototype: Str,
  village_id: Str,
  saving: Saving,
) -> Bool {
  any loan: Text {
    results.lent(state, viewer, prototype, village_id, loan) is some(shown)
      and results.counts(state, viewer, prototype, village_id, shown)
      and shown.stay.home.id == saving.household
      and shown.stay.days.size >= 28
      and saving.percent_saved == score.percent_earned(shown.stay)
  }
}

data NewEntry is Json { prototype: Text }

fn hand_in(caller: SignedIn<Text>, request: Request, id: Str, new: NewEntry) -> Response {
  database.write(request, caller, (state, tx) => {
    made = earned(state, access.writer_for(tx), id, new.prototype, access.name_of_writer(tx))
    row = HandedIn { entry: made, prototype: new.prototype, turn: tx.new_id() }
    state.entries.put((id, tx.user_id), Private(tx.user_id, row))
    Created(made).respond()
  })
}

data EntryList is Json { entries: List<Entry> }

fn list(caller: SignedIn<Text>, request: Request, id: Str) -> EntryList {
  database.read(request, state => {
    EntryList { entries: entry.ranked(access.entries(state, access.viewer_for(caller), id)) }
  })
}
