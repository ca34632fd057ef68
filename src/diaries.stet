// The routes that show a loan's weekly diary, and the meals of each of its days.
import error
import json { Json }
import server/http { Request, SignedIn }
import server/verbs { Verbs }
import ./access { Viewer }
import ./cooking { Firing }
import ./diary { Week }
import ./meals { Meal }
import ./needs { Complaint }
import ./state { database, State }
import ./tally
import ./village { HouseholdId, Occasion }

pub fn add_routes(edit router: http.Router<Text>) {
  router.read("GET /loans/:id/diary", show_diary)
  router.read("GET /loans/:id/days/:day", show_day)
}

pub data DiaryView is Json { household: HouseholdId, weeks: List<Week> }

fn show_diary(caller: SignedIn<Text>, request: Request, id: Str) -> DiaryView {
  database.read(request, state => diary_reply(state, access.viewer_for(caller), id))
}

pub fn diary_reply(state: State, viewer: Viewer, id: Str) -> DiaryView {
  stay = access.loan(state, viewer, id).stay
  DiaryView { household: stay.home.id, weeks: diary.weeks(stay) }
}

type OutcomeName = used | failed | rejected

// `new_stove` is left out if she never lit it.
data MealView {
  occasion: Occasion,
  outcome: OutcomeName,
  complaint: Complaint?,
  saved_g: Int,
  new_stove: Firing?,
  old_stove: Firing,
}

fn view(meal: Meal) -> MealView {
  // The savings that a meal shows are the gap between its two firings, and only if it shows "used".
  claim (result.outcome is :used) == (meal.outcome is :used(_, _))
  claim if meal.outcome is :used(firing, _) {
    result.new_stove == firing and result.saved_g == meal.usual.fuel_g - firing.fuel_g
  } else {
    result.saved_g == 0
  }

  // No complaint is hidden, and a dish that failed isn't passed off as one that she never tried.
  claim match meal.outcome {
    :used(_, grumble) => result.complaint == grumble
    :failed(firing, why) =>
      result.outcome is :failed and result.complaint == why and result.new_stove == firing
    :rejected(why) =>
      result.outcome is :rejected and result.complaint == why and result.new_stove is none
  }

  claim result.occasion == meal.occasion and result.old_stove == meal.usual

  MealView {
    occasion: meal.occasion,
    outcome: match meal.outcome {
      :used(_, _) => :used
      :failed(_, _) => :failed
      :rejected(_) => :rejected
    },
    complaint: meal.complaint(),
    saved_g: tally.saved_g(meal),
    new_stove: match meal.outcome {
      :used(firing, _) | :failed(firing, _) => firing
      :rejected(_) => none
    },
    old_stove: meal.usual,
  }
}

pub type DayNumber = Int where it >= 1
pub data DayView is Json { meals: List<MealView> }

fn show_day(caller: SignedIn<Text>, request: Request, id: Str, day: DayNumber) -> DayView {
  database.read(request, state => day_reply(state, access.viewer_for(caller), id, day))
}

pub fn day_reply(state: State, viewer: Viewer, id: Str, day: DayNumber) -> DayView {
  stay = access.loan(state, viewer, id).stay
  DayView { meals: error.found(stay.days.get(day - 1)).map(view) }
}
