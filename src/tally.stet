// Adds up meals: the fuel, the waiting and the savings.
import json { Json }
import ./meals { Meal }

pub data Tally {
  meals: Int,
  used: Int,
  failed: Int,
  rejected: Int,
  burned_g: Int,  // on both stoves
  usual_g: Int,   // what the old stove alone would have burned
  saved_g: Int,   // This is negative if the prototype is hungrier than the old stove.
  wasted_g: Int,  // under dishes that failed
  waiting_minutes: Int,
  usual_waiting_minutes: Int,
}

pub Tally is Json

pub fn Tally.of(served: [Meal]) -> Tally {
  // Savings come from the meals that were cooked on the prototype, and from no others.
  claim result.saved_g == served.sum(meal => {
    if meal.outcome is :used(firing, _) { meal.usual.fuel_g - firing.fuel_g } else { 0 }
  })

  // Each gram that's credited is really left in the woodpile, unless a failed dish burned it.
  claim result.saved_g - result.wasted_g == result.usual_g - result.burned_g

  // However good a stove is, it earns nothing while it stands cold.
  claim if result.used == 0 { result.saved_g == 0 }

  claim result.used + result.failed + result.rejected == result.meals == served.size
  claim result.is_total_of(served)

  Tally {
    meals: served.size,
    used: served.count(meal => meal.outcome is :used(_, _)),
    failed: served.count(meal => meal.outcome is :failed(_, _)),
    rejected: served.count(meal => meal.outcome is :rejected(_)),
    burned_g: served.sum(burned_g),
    usual_g: served.sum(meal => meal.usual.fuel_g),
    saved_g: served.sum(saved_g),
    wasted_g: served.sum(wasted_g),
    waiting_minutes: served.sum(waiting_minutes),
    usual_waiting_minutes: served.sum(meal => meal.usual.minutes),
  }
}

// What each figure means. It calls none of the functions below, so that a slip in one is caught.
pub spec fn Tally.is_total_of(self, served: [Meal]) -> Bool {
  every figure: Figure {
    figure.of_tally(self) == served.sum(meal => figure.of_meal(meal))
  }
}

// Names each of a Tally's fields, so that one claim can cover them all.
pub type Figure =
  | meals
  | used
  | failed
  | rejected
  | burned_g
  | usual_g
  | saved_g
  | wasted_g
  | waiting_minutes
  | usual_waiting_minutes

pub spec fn Figure.of_tally(self, total: Tally) -> Int {
  match self {
    :meals => total.meals
    :used => total.used
    :failed => total.failed
    :rejected => total.rejected
    :burned_g => total.burned_g
    :usual_g => total.usual_g
    :saved_g => total.saved_g
    :wasted_g => total.wasted_g
    :waiting_minutes => total.waiting_minutes
    :usual_waiting_minutes => total.usual_waiting_minutes
  }
}

pub spec fn Figure.of_meal(self, meal: Meal) -> Int {
  match (self, meal.outcome) {
    (:meals, _) | (:used, :used(_, _)) | (:failed, :failed(_, _)) | (:rejected, :rejected(_)) => 1
    (:burned_g, :used(firing, _)) | (:wasted_g, :failed(firing, _)) => firing.fuel_g
    (:burned_g, :failed(firing, _)) => firing.fuel_g + meal.usual.fuel_g
    (:burned_g, :rejected(_)) | (:usual_g, _) => meal.usual.fuel_g
    (:saved_g, :used(firing, _)) => meal.usual.fuel_g - firing.fuel_g
    (:waiting_minutes, :used(firing, _)) => firing.minutes
    (:waiting_minutes, :failed(firing, _)) => firing.minutes + meal.usual.minutes
    (:waiting_minutes, :rejected(_)) | (:usual_waiting_minutes, _) => meal.usual.minutes
    else => 0
  }
}

pub fn saved_g(meal: Meal) -> Int {
  match meal.outcome {
    :used(firing, _) => meal.usual.fuel_g - firing.fuel_g
    :failed(_, _) | :rejected(_) => 0
  }
}

fn wasted_g(meal: Meal) -> Int {
  if meal.outcome is :failed(firing, _) { firing.fuel_g } else { 0 }
}

fn burned_g(meal: Meal) -> Int {
  match meal.outcome {
    :used(firing, _) => firing.fuel_g
    :failed(firing, _) => firing.fuel_g + meal.usual.fuel_g
    :rejected(_) => meal.usual.fuel_g
  }
}

fn waiting_minutes(meal: Meal) -> Int {
  match meal.outcome {
    :used(firing, _) => firing.minutes
    :failed(firing, _) => firing.minutes + meal.usual.minutes
    :rejected(_) => meal.usual.minutes
  }
}
