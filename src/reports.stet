// The routes that report what came of a player's loans.
import error
import json { Json }
import server/http { Request, SignedIn }
import server/verbs { Verbs }
import ./access { Viewer }
import ./bench
import ./cooking { Firing }
import ./diary { Week }
import ./meals { Meal }
import ./needs { Complaint }
import ./score { Standings }
import ./state { database, State }
import ./stay { Stay }
import ./tally { Tally }
import ./village { HouseholdId, Occasion }

pub fn add_routes(edit router: http.Router<Text>) {
  router.read("GET /loans/:id/diary", show_diary)
  router.read("GET /loans/:id/days/:day", show_day)
  router.read("GET /prototypes/:id/results", show_results)
}

pub data DiaryView is Json { household: HouseholdId, weeks: List<Week> }

fn show_diary(caller: SignedIn<Text>, request: Request, id: Str) -> DiaryView {
  database.read(request, state => diary_reply(state, access.viewer_for(caller), id))
}

pub fn diary_reply(state: State, viewer: Viewer, id: Str) -> DiaryView {
  stay = access.loan(state, viewer, id).stay
  DiaryView { household: stay.household, weeks: diary.weeks(stay) }
}

type OutcomeName = used | failed | rejected

// `new_stove` is left out if she never lit it.
data MealView {
  occasion: Occasion,
  outcome: OutcomeName,
  complaint: Complaint?,
  saved_g: Int,
  new_stove: Firing?,
  old_stove: Firing,
}

fn view(meal: Meal) -> MealView {
  // The savings that a meal shows are the gap between its two firings, and only if it shows "used".
  claim (result.outcome is :used) == (meal.outcome is :used(_, _))
  claim if meal.outcome is :used(firing, _) {
    result.new_stove == firing and result.saved_g == meal.usual.fuel_g - firing.fuel_g
  } else {
    result.saved_g == 0
  }

  // No complaint is hidden, and a dish that failed isn't passed off as one that she never tried.
  claim match meal.outcome {
    :used(_, grumble) => result.complaint == grumble
    :failed(firing, why) =>
      result.outcome is :failed and result.complaint == why and result.new_stove == firing
    :rejected(why) =>
      result.outcome is :rejected and result.complaint == why and result.new_stove is none
  }

  claim result.occasion == meal.occasion and result.old_stove == meal.usual

  MealView {
    occasion: meal.occasion,
    outcome: match meal.outcome {
      :used(_, _) => :used
      :failed(_, _) => :failed
      :rejected(_) => :rejected
    },
    complaint: meal.complaint(),
    saved_g: tally.saved_g(meal),
    new_stove: match meal.outcome {
      :used(firing, _) | :failed(firing, _) => firing
      :rejected(_) => none
    },
    old_stove: meal.usual,
  }
}

pub type DayNumber = Int where it >= 1
pub data DayView is Json { meals: List<MealView> }

fn show_day(caller: SignedIn<Text>, request: Request, id: Str, day: DayNumber) -> DayView {
  database.read(request, state => day_reply(state, access.viewer_for(caller), id, day))
}

pub fn day_reply(state: State, viewer: Viewer, id: Str, day: DayNumber) -> DayView {
  stay = access.loan(state, viewer, id).stay
  DayView { meals: error.found(stay.days.get(day - 1)).map(view) }
}

data HouseholdResult { household: HouseholdId, is_scored: Bool, percent_saved: Int, total: Tally }

data Results is Json {
  name: Text,
  bench_efficiency_percent: Int,
  score: Int?,
  waiting_for: List<HouseholdId>,
  households: List<HouseholdResult>,
}

fn show_results(caller: SignedIn<Text>, request: Request, id: Str) -> Results {
  database.read(request, state => results_reply(state, access.viewer_for(caller), id))
}

fn results_reply(state: State, viewer: Viewer, id: Str) -> Results {
  // A score speaks for the whole village, so leaving a household out never earns a number.
  claim if succeeds {
    (result.score is not none)
      == every household: HouseholdId { has_four_weeks(state, viewer, id, household) }
  }

  claim if succeeds {
    every household: HouseholdId {
      result.waiting_for.has(household) == not has_four_weeks(state, viewer, id, household)
    }
  }

  prototype = access.prototype(state, viewer, id)
  standings = standings_of(state, viewer, id)
  prove every household: HouseholdId {
    has_four_weeks(state, viewer, id, household)
      == (standings.stays.get(household) is some(stay) and stay.days.size >= 28)
  }

  Results {
    name: prototype.name,
    bench_efficiency_percent: bench.run(prototype.design).efficiency_percent,
    score: standings.score(),
    waiting_for: standings.waiting_for(),
    households: HouseholdId.all.filter_map(household => {
      stay = try standings.stays.get(household)
      HouseholdResult {
        household,
        is_scored: score.is_scored(stay),
        percent_saved: score.percent_saved(stay),
        total: score.scored_total(stay),
      }
    }),
  }
}

fn standings_of(state: State, viewer: Viewer, prototype: Str) -> Standings {
  // A stove is credited only with the stays of its own loans.
  claim if succeeds {
    every _, stay in result.stays {
      any key: (Text, Text) { stay_with(state, viewer, prototype, key) == stay }
    }
  }

  // None of those is passed over for a shorter one.
  claim if succeeds {
    every key: (Text, Text) {
      if stay_with(state, viewer, prototype, key) is some(stay) {
        result.stays.get(stay.household) is some(kept) and kept.days.size >= stay.days.size
      }
    }
  }

  var standings = Standings()
  keys = state.loans.all_with_key(it => it.prototype, viewer.key(prototype)).keys()
  for done, (_, loan_id) in keys {
    invariant every _, stay in standings.stays {
      any key in keys[..done] { stay_with(state, viewer, prototype, key) == stay }
    }

    invariant every key in keys[..done] {
      if stay_with(state, viewer, prototype, key) is some(stay) {
        standings.stays.get(stay.household) is some(kept) and kept.days.size >= stay.days.size
      }
    }

    standings.add(access.loan(state, viewer, loan_id).stay)
  }

  standings
}

// The stay at `key`, if that's the viewer's loan of this prototype.
spec fn stay_with(state: State, viewer: Viewer, prototype: Str, key: (Text, Text)) -> Stay? {
  lent = try viewer.open(try state.loans.row(key))
  if key.0 == viewer.player() and lent.prototype == prototype { lent.stay } else { none }
}

// Whether the viewer has a loan of this prototype to this household, with 28 days played.
spec fn has_four_weeks(
  state: State,
  viewer: Viewer,
  prototype: Str,
  household: HouseholdId,
) -> Bool {
  any key: (Text, Text) {
    stay_with(state, viewer, prototype, key) is some(stay)
      and stay.household == household
      and stay.days.size >= 28
  }
}
