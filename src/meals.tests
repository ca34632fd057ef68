import ./cast { Original }
import ./samples {
  kuni, moto, roaring, rocket, sitting, slow, stay_of, stay_with, tiny, zawadi, zawadi_on_charcoal,
  zawadi_with_two_pots,
}
import ./score
import ./stay { Stay }
import ./stove { Design }
import ./tally { Tally }
import ./village { Household, Mealtime, Schedule }

// Plays four weeks, and returns the meals at which the household had this dish.
fn month_of(dish: Dish, id: Original, design: Design) -> List<Meal> {
  stay_of(28, design, id).meals().filter(meal => meal.dish() == dish)
}

fn days_lit(served: [Meal]) -> List<Int> {
  served.filter(meal => meal.outcome is not :rejected(_)).map(meal => meal.occasion.day)
}

test "a stove that suits a dish is used for it every day" {
  expect month_of(:chai, :wanjiku, rocket).count(meal => meal.outcome is :used(_, none)) == 28
}

test "a stove that won't take her fuel is never lit" {
  for meal in month_of(:chai, :naserian, rocket) {
    expect meal.outcome is :rejected(Complaint { dish: :chai, need: :fuel_fits, .. })
    expect meal.complaint()?.day == meal.occasion.day
  }
}

test "a pot that rocks isn't held against the same dish in another pot" {
  stay = stay_with(28, moto, zawadi_with_two_pots())
  for meal in stay.meals() {
    if meal.occasion.day % 2 == 1 {
      expect meal.outcome is :used(_, none)
    } else {
      expect meal.outcome is :rejected(Complaint { need: :steady_base, .. })
    }
  }

  expect stay.tally() is Tally { used: 14, rejected: 14, .. } and score.percent_saved(stay) == 25
}

test "a late meal is still eaten, but she waits longer after each one before trying again" {
  breakfasts = month_of(:chai, :wanjiku, tiny)
  expect breakfasts[0].outcome is :used(_, some(Complaint { need: :ready_in_time, day: 1, .. }))
  expect breakfasts[1].outcome is :rejected(Complaint { need: :ready_in_time, day: 1, .. })
  expect breakfasts[5].outcome is :rejected(Complaint { need: :ready_in_time, day: 5, .. })
  expect days_lit(breakfasts) == [1, 5, 13, 25]
}

test "a scorched dish fails, and she holds that against the stove for that dish alone" {
  suppers = month_of(:rice, :mwende, roaring)
  expect suppers[0].outcome is :failed(_, Complaint { dish: :rice, need: :gentle_heat, .. })
  expect days_lit(suppers) == [1, 9, 23]
  expect month_of(:ugali, :mwende, roaring).all(meal => meal.outcome is :used(_, none))
}

// Githeri simmers for 120 minutes, and Wanjiku allows it 180.
test "a pot that boils in the last minute of her hour is cooked, and not thrown out" {
  expect month_of(:githeri, :wanjiku, slow)[0].outcome is :used(Firing { minutes: 180, .. }, _)
}

fn meals_at(mealtime: Mealtime, stay: Stay) -> List<Meal> {
  stay.meals().filter(meal => meal.occasion.mealtime == mealtime)
}

test "a breakfast that's late, or needs watching, isn't held against supper" {
  (breakfast, need) = each(
    (sitting(:breakfast, :chai, 12), Need.ready_in_time),
    (sitting(:breakfast, :chai, 60, away: 30), Need.left_alone),
  )

  stay = stay_with(28, moto, zawadi([breakfast, sitting(:supper, :chai, 60)]))
  expect meals_at(:supper, stay).count(meal => meal.outcome is :used(_, none)) == 28
  expect days_lit(meals_at(:breakfast, stay)) == [1, 6, 16]
  expect meals_at(:breakfast, stay).all(meal => meal.complaint()?.need == need)
  expect stay.tally().used == 31 and score.percent_saved(stay) == 27
}

test "each mealtime keeps its own grudge over timing" {
  home = zawadi([sitting(:breakfast, :chai, 12), sitting(:supper, :chai, 60, away: 30)])
  stay = stay_with(28, moto, home)
  (breakfasts, suppers) = (meals_at(:breakfast, stay), meals_at(:supper, stay))
  expect days_lit(breakfasts) == [1, 6, 16] and days_lit(suppers) == [1, 6, 16]
  expect breakfasts.all(meal => meal.complaint()?.need == :ready_in_time)
  expect suppers.all(meal => meal.complaint()?.need == :left_alone)
  expect stay.tally() is Tally { used: 6, rejected: 50, .. } and score.percent_saved(stay) == 5
}

test "smoke at supper is held against breakfast too" {
  schedule: Schedule = [sitting(:breakfast, :chai, 12), sitting(:supper, :chai, 60)]
  stay = stay_with(28, moto, zawadi(schedule, smoke_percent: 50))
  (breakfasts, suppers) = (meals_at(:breakfast, stay), meals_at(:supper, stay))
  expect days_lit(breakfasts) == [1] and days_lit(suppers) == [1, 6, 16]
  expect breakfasts[0].complaint()?.need == :ready_in_time
  expect breakfasts[1].outcome is :rejected(Complaint { need: :clean_air, day: 1, .. })
  expect suppers.all(meal => meal.complaint()?.need == :clean_air)
  expect stay.tally() is Tally { used: 4, rejected: 52, .. } and score.percent_saved(stay) == 3
}

test "a fire that never needs feeding can be left, however long she's away" {
  stay = stay_with(28, kuni, zawadi_on_charcoal())
  expect stay.meals()[0].outcome is :used(Firing { minutes: 10, unattended_minutes: 26, .. }, _)
  expect stay.meals().count(meal => meal.outcome is :used(_, none)) == 28
  expect score.percent_saved(stay) == 24
}

// Her second day's meal on Kuni, if an earlier build saved this grumble on the first.
fn day_after_saved(home: Household, need: Need, reason: Str) -> Meal {
  (first, second) = (home.occasions(1)[0], home.occasions(2)[0])
  tried = Trial.of(kuni, home, first)
  outcome = Outcome.used(tried.new, Complaint { dish: :chai, need, day: 1, reason })
  serve(Trial.of(kuni, home, second), [Meal { occasion: first, usual: tried.usual, outcome }])
}

test "she drops a saved grudge against a load that outlasted the dish" {
  reason =
    "For chai she needs a fire that she can leave: a load lasted 26 minutes, and she's away for 30."
  expect day_after_saved(zawadi_on_charcoal(), :left_alone, reason).outcome is :used(_, none)
}

const burned_too_much =
  "For chai she needs a stove that spares her fuel: it burned 50 g, where her old stove burns 66 g"

test "a complaint of smoke or fuel says how much she puts up with" {
  smoky = stay_with(1, moto, zawadi([sitting(:supper, :ugali, 60)], smoke_percent: 50))
  expect smoky.meals()[0].complaint()?.reason
    == "For ugali she needs less smoke: it smoked 98% as much as her old stove, and she puts up with 50%."
  expect stay_with(1, kuni, zawadi_on_charcoal(fuel_percent: 50)).meals()[0].complaint()?.reason
    == "{burned_too_much}, and she puts up with 50% of that."
}

test "so does a new rejection for a grudge that was saved without it" {
  meal = day_after_saved(zawadi_on_charcoal(fuel_percent: 50), :thrift, "{burned_too_much}.")
  expect meal.outcome is :rejected(Complaint { need: :thrift, day: 1, .. })
  expect meal.complaint()?.reason == "{burned_too_much}, and she puts up with 50% of that."
}
