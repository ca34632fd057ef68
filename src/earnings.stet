// What a prototype has earned: which of its player's loans count, and the entry that they make.
// The routes show this, and `State.rules` holds each saved entry to it.
import error
import ./access { Viewer }
import ./entry { Entry, Saving }
import ./score { Standing, Standings }
import ./state { Prototype, State }
import ./village { HouseholdId }

// The households that a score is about. `village` is none for the original six.
pub data Scope { village: Text?, households: List<HouseholdId> }

// The loan of this prototype that counts for each household.
pub fn standings_of(state: State, viewer: Viewer, prototype: Str, scope: Scope) -> Standings {
  // A stove is credited only with the stays of its own loans in this village.
  claim if succeeds { result.households == scope.households }
  claim if succeeds {
    every _, kept in result.counted {
      lent(state, viewer, prototype, scope.village, kept.loan) == kept
    }
  }

  // None of those is passed over for one that should give way to it.
  claim if succeeds {
    every loan: Text {
      if lent(state, viewer, prototype, scope.village, loan) is some(one) {
        result.counted.get(one.stay.home.id) is some(kept) and one.gives_way_to(kept)
      }
    }
  }

  var standings = Standings(scope.households)
  keys = state.loans.all_with_key(it => it.prototype, viewer.key(prototype)).keys()
  for done, (_, loan) in keys {
    invariant every _, kept in standings.counted {
      lent(state, viewer, prototype, scope.village, kept.loan) == kept
    }

    invariant every key in keys[..done] {
      if lent(state, viewer, prototype, scope.village, key.1) is some(one) {
        standings.counted.get(one.stay.home.id) is some(kept) and one.gives_way_to(kept)
      }
    }

    saved = access.loan(state, viewer, loan)
    if saved.village() != scope.village { continue }

    standing = Standing { loan, stay: saved.stay }
    prove lent(state, viewer, prototype, scope.village, loan) == standing
    standings.add(standing)
  }

  standings
}

// The entry that one of the viewer's prototypes has earned in a village, under this name.
pub fn entry_for(
  state: State,
  viewer: Viewer,
  village_id: Str,
  prototype: Str,
  player: Str,
) -> Entry {
  claim if succeeds {
    state.prototypes.row(viewer.key(prototype)) is some(stored)
      and viewer.open(stored) is some(lent)
      and lent.name == result.name
      and lent.design == result.design
  }

  // It has a figure for each of the village's households, from the four-week loan that counts.
  claim if succeeds {
    state.villages.row(village_id) is some(found)
      and result.households.map(saving => saving.household) == found.households.map(home => home.id)
      and every saving in result.households {
        was_saved(state, viewer, prototype, village_id, saving)
      }
  }

  claim if succeeds {
    result.score == result.households.sum(saving => saving.percent_saved) / result.households.size
  }

  households = village.ids_of(access.village(state, village_id).households)
  Prototype { name, design } = access.prototype(state, viewer, prototype)
  standings = standings_of(state, viewer, prototype, Scope { village: village_id, households })
  mean = standings.score()
    else fail error.conflict("That prototype has no score in this village yet.", code: "not_scored")

  savings = standings.in_order().map(kept => {
    Saving { household: kept.stay.home.id, percent_saved: score.percent_saved(kept.stay) }
  })

  Entry { player, name, design, score: mean, households: savings }
}

// The viewer's loan with this id, if it's of this prototype and in this village.
pub spec fn lent(
  state: State,
  viewer: Viewer,
  prototype: Str,
  village_id: Text?,
  loan: Text,
) -> Standing? {
  saved = try viewer.open(try state.loans.row(viewer.key(loan)))
  if saved.prototype == prototype and saved.roster?.village == village_id {
    Standing { loan, stay: saved.stay }
  } else {
    none
  }
}

// Whether the viewer has a loan of this prototype to this household, with 28 days played.
pub spec fn has_four_weeks(
  state: State,
  viewer: Viewer,
  prototype: Str,
  village_id: Text?,
  household: HouseholdId,
) -> Bool {
  any loan: Text {
    lent(state, viewer, prototype, village_id, loan) is some(one)
      and one.stay.home.id == household
      and one.stay.days.size >= 28
  }
}

// Whether every loan of this prototype to the same household gives way to this one.
pub spec fn counts(
  state: State,
  viewer: Viewer,
  prototype: Str,
  village_id: Text?,
  shown: Standing,
) -> Bool {
  every loan: Text {
    if lent(state, viewer, prototype, village_id, loan) is some(other)
        and other.stay.home.id == shown.stay.home.id {
      other.gives_way_to(shown)
    }
  }
}

spec fn was_saved(
  state: State,
  viewer: Viewer,
  prototype: Str,
  village_id: Str,
  saving: Saving,
) -> Bool {
  any loan: Text {
    lent(state, viewer, prototype, village_id, loan) is some(shown)
      and counts(state, viewer, prototype, village_id, shown)
      and shown.stay.home.id == saving.household
      and shown.stay.days.size >= 28
      and saving.percent_saved == score.percent_earned(shown.stay)
  }
}
