// The route that shows a prototype's score, and how it did with each household.
import error
import json { Json }
import server/http { Request, SignedIn }
import server/verbs { Verbs }
import ./access { Viewer }
import ./bench
import ./cast
import ./earnings { Scope, counts, has_four_weeks, lent }
import ./score { Standing }
import ./state { database, State }
import ./stay { Stay }
import ./tally { Tally }
import ./village { HouseholdId }

pub fn add_routes(edit router: http.Router<Text>) {
  router.read("GET /prototypes/:id/results", show)
}

data HouseholdResult {
  household: HouseholdId,
  loan: Text,
  is_scored: Bool,
  percent_saved: Int,
  total: Tally,
}

data Results is Json {
  name: Text,
  bench_efficiency_percent: Int,
  score: Int?,
  waiting_for: List<HouseholdId>,
  households: List<HouseholdResult>,
}

// An empty `village` is an unknown one, so that a slip doesn't show the original six in its place.
data ResultsQuery { village: Text? }
ResultsQuery is http.Query { null_is_none = false }

fn show(caller: SignedIn<Text>, request: Request, id: Str, query: ResultsQuery) -> Results {
  database.read(request, state => {
    viewer = access.viewer_for(caller)
    results_reply(state, viewer, id, scope_of(state, viewer, query.village))
  })
}

fn scope_of(state: State, viewer: Viewer, village_id: Text?) -> Scope {
  claim if succeeds { result.village == village_id }
  claim match village_id {
    none => succeeds
      and result.households == ["wanjiku", "akinyi", "naserian", "mwende", "amina", "chebet"]
    some(id) => if state.villages.row(id) is some(found) {
      succeeds and result.households == found.households.map(home => home.id)
    }
  }

  // Deleting a village takes nobody's results away.
  claim if village_id is some(id) and state.villages.row(id) is none {
    if succeeds {
      any loan: Text { kept_list(state, viewer, id, loan) == result.households }
    } else {
      every loan: Text { kept_list(state, viewer, id, loan) is none }
    }
  }

  id = village_id else return Scope { village: none, households: village.ids_of(cast.households()) }
  if state.villages.get(id) is some(found) {
    return Scope { village: id, households: village.ids_of(found.households) }
  }

  // It may have been deleted, and then any of the viewer's loans there says who lived in it.
  Scope {
    village: id,
    households: error.found(access.loan_in(state, viewer, id)?.roster).households,
  }
}

// The households that the viewer's loan with this id has kept, if it's in this village.
spec fn kept_list(state: State, viewer: Viewer, village_id: Str, loan: Text) -> List<HouseholdId>? {
  roster = try (try viewer.open(try state.loans.row(viewer.key(loan)))).roster
  if roster.village == village_id { roster.households } else { none }
}

fn results_reply(state: State, viewer: Viewer, id: Str, scope: Scope) -> Results {
  // The name and the bench figure are those of the prototype as it now is.
  claim if succeeds {
    state.prototypes.row(viewer.key(id)) is some(stored)
      and viewer.open(stored) is some(current)
      and result.name == current.name
      and result.bench_efficiency_percent == bench.run(current.design).efficiency_percent
  }

  // A score speaks for the whole village, so leaving a household out never earns a number.
  claim if succeeds {
    (result.score is not none) == every household in scope.households {
      has_four_weeks(state, viewer, id, scope.village, household)
    }
  }

  claim if succeeds {
    every household: HouseholdId {
      result.waiting_for.has(household)
        == (scope.households.has(household)
          and not has_four_weeks(state, viewer, id, scope.village, household))
    }
  }

  // Each row has the figures of the loan that it names, and that's the one that counts.
  claim if succeeds {
    every row in result.households {
      lent(state, viewer, id, scope.village, row.loan) is some(shown)
        and row.shows(shown.stay)
        and counts(state, viewer, id, scope.village, shown)
    }
  }

  // A trainee can work the score out from the rows, which are of this village's households alone.
  claim if succeeds and result.score is some(mean) {
    result.households.map(row => row.household) == scope.households
      and mean == result.households.sum(row => row.percent_saved) / scope.households.size
  }

  // A household has a row as soon as it has a loan.
  claim if succeeds {
    every loan: Text {
      if lent(state, viewer, id, scope.village, loan) is some(one)
          and scope.households.has(one.stay.home.id) {
        any row in result.households { row.household == one.stay.home.id }
      }
    }
  }

  prototype = access.prototype(state, viewer, id)
  standings = earnings.standings_of(state, viewer, id, scope)
  prove every household: HouseholdId {
    has_four_weeks(state, viewer, id, scope.village, household)
      == (standings.counted.get(household) is some(kept) and kept.stay.days.size >= 28)
  }

  counted = standings.in_order()
  households = counted.map(row_of)
  prove every at, kept in counted {
    households[at].percent_saved == score.percent_earned(kept.stay)
  }

  prove every kept in counted {
    any row in households { row.household == kept.stay.home.id }
  }

  Results {
    name: prototype.name,
    bench_efficiency_percent: bench.run(prototype.design).efficiency_percent,
    score: standings.score(),
    waiting_for: standings.waiting_for(),
    households,
  }
}

fn row_of(standing: Standing) -> HouseholdResult {
  claim result.loan == standing.loan and result.shows(standing.stay)

  Standing { loan, stay } = standing
  HouseholdResult {
    household: stay.home.id,
    loan,
    is_scored: score.is_scored(stay),
    percent_saved: score.percent_saved(stay),
    total: score.scored_total(stay),
  }
}

spec fn HouseholdResult.shows(self, stay: Stay) -> Bool {
  @household == stay.home.id
    and @is_scored == (stay.days.size >= 28)
    and @percent_saved == score.percent_earned(stay)
    and @total.is_total_of(score.first_four_weeks(stay))
}
