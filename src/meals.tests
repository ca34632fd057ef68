import ./cast { Original }
import ./samples { roaring, rocket, stay_of, tiny }
import ./stove { Design }

// Plays four weeks, and returns the meals at which the household had this dish.
fn month_of(dish: Dish, id: Original, design: Design) -> List<Meal> {
  stay_of(28, design, id).meals().filter(meal => meal.dish() == dish)
}

fn days_lit(served: [Meal]) -> List<Int> {
  served.filter(meal => meal.outcome is not :rejected(_)).map(meal => meal.occasion.day)
}

test "a stove that suits a dish is used for it every day" {
  expect month_of(:chai, :wanjiku, rocket).count(meal => meal.outcome is :used(_, none)) == 28
}

test "a stove that won't take her fuel is never lit" {
  for meal in month_of(:chai, :naserian, rocket) {
    expect meal.outcome is :rejected(Complaint { dish: :chai, need: :fuel_fits, .. })
    expect meal.complaint()?.day == meal.occasion.day
  }
}

test "a late meal is still eaten, but she waits longer after each one before trying again" {
  breakfasts = month_of(:chai, :wanjiku, tiny)
  expect breakfasts[0].outcome is :used(_, some(Complaint { need: :ready_in_time, day: 1, .. }))
  expect breakfasts[1].outcome is :rejected(Complaint { need: :ready_in_time, day: 1, .. })
  expect breakfasts[5].outcome is :rejected(Complaint { need: :ready_in_time, day: 5, .. })
  expect days_lit(breakfasts) == [1, 5, 13, 25]
}

test "a scorched dish fails, and she holds that against the stove for that dish alone" {
  suppers = month_of(:rice, :mwende, roaring)
  expect suppers[0].outcome is :failed(_, Complaint { dish: :rice, need: :gentle_heat, .. })
  expect days_lit(suppers) == [1, 9, 23]
  expect month_of(:ugali, :mwende, roaring).all(meal => meal.outcome is :used(_, none))
}

// Githeri simmers for 120 minutes, and Wanjiku allows it 180.
test "a pot that boils in the last minute of her hour is cooked, and not thrown out" {
  slow = Design { wall_mm: 30, firebox_cm: 10, air_opening_cm2: 21, pot_gap_mm: 20 }
  expect month_of(:githeri, :wanjiku, slow)[0].outcome is :used(Firing { minutes: 180, .. }, _)
}
