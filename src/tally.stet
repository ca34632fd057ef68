// Adds up meals: the fuel, the waiting and the savings.
import json { Json }
import ./meals { Meal }

pub data Tally {
  meals: Int,
  used: Int,
  failed: Int,
  rejected: Int,
  burned_g: Int,  // on both stoves
  usual_g: Int,   // what the old stove alone would have burned
  saved_g: Int,   // This is negative if the prototype is hungrier than the old stove.
  wasted_g: Int,  // under dishes that failed
  waiting_minutes: Int,
  usual_waiting_minutes: Int,
}

pub Tally is Json

pub fn Tally.of(served: [Meal]) -> Tally {
  // Savings come from the meals that were cooked on the prototype, and from no others.
  claim result.saved_g == served.sum(meal => {
    if meal.outcome is :used(firing, _) { meal.usual.fuel_g - firing.fuel_g } else { 0 }
  })

  // Each gram that's credited is really left in the woodpile, unless a failed dish burned it.
  claim result.saved_g - result.wasted_g == result.usual_g - result.burned_g

  // However good a stove is, it earns nothing while it stands cold.
  claim if result.used == 0 { result.saved_g == 0 }

  claim result.used + result.failed + result.rejected == result.meals == served.size

  Tally {
    meals: served.size,
    used: served.count(meal => meal.outcome is :used(_, _)),
    failed: served.count(meal => meal.outcome is :failed(_, _)),
    rejected: served.count(meal => meal.outcome is :rejected(_)),
    burned_g: served.sum(burned_g),
    usual_g: served.sum(meal => meal.usual.fuel_g),
    saved_g: served.sum(saved_g),
    wasted_g: served.sum(wasted_g),
    waiting_minutes: served.sum(waiting_minutes),
    usual_waiting_minutes: served.sum(meal => meal.usual.minutes),
  }
}

pub fn saved_g(meal: Meal) -> Int {
  match meal.outcome {
    :used(firing, _) => meal.usual.fuel_g - firing.fuel_g
    :failed(_, _) | :rejected(_) => 0
  }
}

fn wasted_g(meal: Meal) -> Int {
  if meal.outcome is :failed(firing, _) { firing.fuel_g } else { 0 }
}

fn burned_g(meal: Meal) -> Int {
  match meal.outcome {
    :used(firing, _) => firing.fuel_g
    :failed(firing, _) => firing.fuel_g + meal.usual.fuel_g
    :rejected(_) => meal.usual.fuel_g
  }
}

fn waiting_minutes(meal: Meal) -> Int {
  match meal.outcome {
    :used(firing, _) => firing.minutes
    :failed(firing, _) => firing.minutes + meal.usual.minutes
    :rejected(_) => meal.usual.minutes
  }
}
