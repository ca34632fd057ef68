// The routes that report what came of a player's loans.
import error
import json { Json }
import server/http { Request, SignedIn }
import server/verbs { Verbs }
import ./access
import ./bench
import ./cooking { Firing }
import ./diary { Week }
import ./meals { Meal }
import ./needs { Complaint }
import ./score { Standings }
import ./state { database }
import ./tally { Tally }
import ./village { HouseholdId, Occasion }

pub fn add_routes(edit router: http.Router<Text>) {
  router.read("GET /loans/:id/diary", show_diary)
  router.read("GET /loans/:id/days/:day", show_day)
  router.read("GET /prototypes/:id/results", show_results)
}

data DiaryView is Json { household: HouseholdId, weeks: List<Week> }

fn show_diary(caller: SignedIn<Text>, request: Request, id: Str) -> DiaryView {
  database.read(request, state => {
    stay = access.loan(state, access.viewer_for(caller), id).stay
    DiaryView { household: stay.household, weeks: diary.weeks(stay) }
  })
}

type OutcomeName = used | failed | rejected

// `new_stove` is left out if she never lit it.
data MealView {
  occasion: Occasion,
  outcome: OutcomeName,
  complaint: Complaint?,
  saved_g: Int,
  new_stove: Firing?,
  old_stove: Firing,
}

fn view(meal: Meal) -> MealView {
  MealView {
    occasion: meal.occasion,
    outcome: match meal.outcome {
      :used(_, _) => :used
      :failed(_, _) => :failed
      :rejected(_) => :rejected
    },
    complaint: meal.complaint(),
    saved_g: tally.saved_g(meal),
    new_stove: match meal.outcome {
      :used(firing, _) | :failed(firing, _) => firing
      :rejected(_) => none
    },
    old_stove: meal.usual,
  }
}

type DayNumber = Int where it >= 1
data DayView is Json { meals: List<MealView> }

fn show_day(caller: SignedIn<Text>, request: Request, id: Str, day: DayNumber) -> DayView {
  database.read(request, state => {
    stay = access.loan(state, access.viewer_for(caller), id).stay
    DayView { meals: error.found(stay.days.get(day - 1)).map(view) }
  })
}

data HouseholdResult { household: HouseholdId, is_scored: Bool, percent_saved: Int, total: Tally }

data Results is Json {
  name: Text,
  bench_efficiency_percent: Int,
  score: Int,
  households: List<HouseholdResult>,
}

fn show_results(caller: SignedIn<Text>, request: Request, id: Str) -> Results {
  database.read(request, state => {
    viewer = access.viewer_for(caller)
    prototype = access.prototype(state, viewer, id)
    var standings = Standings()
    for (_, loan_id) in state.loans.all_with_key(it => it.prototype, viewer.key(id)).keys() {
      standings.add(access.loan(state, viewer, loan_id).stay)
    }

    Results {
      name: prototype.name,
      bench_efficiency_percent: bench.run(prototype.design).efficiency_percent,
      score: standings.score(),
      households: HouseholdId.all.filter_map(household => {
        stay = try standings.stays.get(household)
        HouseholdResult {
          household,
          is_scored: score.is_scored(stay),
          percent_saved: score.percent_saved(stay),
          total: score.scored_total(stay),
        }
      }),
    }
  })
}
