import ./cast { Original }
import ./meals { Outcome }
import ./samples { firing, roaring, rocket, stay_of, tiny }

fn counts(found: [Remark]) -> List<(Dish, Need, Int)> {
  found.map(remark => (remark.dish, remark.need, remark.meals))
}

test "a diary has a page for each week that has begun" {
  expect weeks(stay_of(0, rocket, :wanjiku)).is_empty()
  expect weeks(stay_of(16, rocket, :wanjiku)).map(page => (page.week, page.days))
    == [(1, 7), (2, 7), (3, 2)]
}

test "rejections are grouped by dish and need" {
  page = weeks(stay_of(7, rocket, :naserian))[0]
  expect page.entry.starts_with("Your stove stood cold in the corner. We burned ")
  expect counts(page.rejections) == [
    (:chai, :fuel_fits, 7),
    (:uji, :fuel_fits, 7),
    (:ugali, :fuel_fits, 4),
    (:githeri, :fuel_fits, 3),
  ]
}

test "a failed dish is reported, and so are the rejections that follow it" {
  page = weeks(stay_of(7, roaring, :mwende))[0]
  expect counts(page.failed_dishes).has((:rice, :gentle_heat, 1))
  expect counts(page.rejections).has((:rice, :gentle_heat, 3))
}

test "a rejection from memory cites the day of the letdown" {
  page = weeks(stay_of(14, tiny, :wanjiku))[1]
  expect page.rejections[0] is Remark { dish: :chai, need: :ready_in_time, seen_on_day: 5, .. }
}

test "the weeks add up to the whole stay" {
  stay = stay_of(30, each(roaring, rocket, tiny), each(Original.all))
  (pages, total) = (weeks(stay), stay.tally())
  expect pages.sum(page => page.total.meals) == 90
  expect pages.sum(page => page.total.burned_g) == total.burned_g
  expect pages.sum(page => page.total.saved_g) == total.saved_g
  expect pages.sum(page => page.total.waiting_minutes) == total.waiting_minutes
  for page in pages {
    expect page.failed_dishes.sum(remark => remark.meals) == page.total.failed
    expect page.rejections.sum(remark => remark.meals) == page.total.rejected
  }
}

// Her old stove takes 500 g and 20 minutes for each of these meals.
fn entry(outcomes: List<Outcome>) -> Text {
  occasion = cast.household(:wanjiku).occasions(1)[0]
  write_week(1, 1, outcomes.map(outcome => Meal {
    occasion,
    usual: firing(500, 20),
    outcome,
  })).entry
}

test "an entry puts the week's figures into words" {
  why = Complaint { dish: :chai, need: :enough_heat, day: 1, reason: "" }
  (used, failed) = (Outcome.used(firing(200, 15), none), Outcome.failed(firing(70, 60), why))
  expect entry([used, used])
    == "I cooked every meal on your stove. We burned 0.4 kg of fuel (usually 1.0 kg) and waited 30 minutes for our food (usually 40)."
  expect entry([used, used, failed, :rejected(why)])
    == "I cooked 2 of our 4 meals on your stove. I had to start 1 dish again on my old one. We burned 1.5 kg of fuel (usually 2.0 kg) and waited 130 minutes for our food (usually 80)."
  expect entry([failed]).starts_with("I cooked 0 of our 1 meal on your stove.")
  expect entry([failed, failed])
    .starts_with("I cooked 0 of our 2 meals on your stove. I had to start 2 dishes again")
}
