import ./cast { Original }
import ./bench
import ./samples { kuni, rocket, stay_of }
import ./stove { Design }

// It has too little air to cook a dish.
const choked = Design { ..rocket, air_opening_cm2: 10 }

fn score_of(stays: [Stay]) -> Int? {
  var standings = Standings(cast.households().map(home => home.id))
  for at, stay in stays { standings.add(Standing { loan: "{at}", stay }) }
  standings.score()
}

fn village_score(design: Design) -> Int? {
  score_of(Original.all.map(household => stay_of(28, design, household)))
}

// The other households get a copy of their old stove, which saves nothing.
fn score_with_rest(stays: [Stay]) -> Int? {
  rest = Original.all.filter(household => not stays.any(stay => stay.home.id == household.name))
  score_of(stays + rest.map(id => stay_of(28, cast.household(id).old_stove.design, id)))
}

test "a household counts once, and only after four weeks" {
  (short, month) = (stay_of(27, rocket, :wanjiku), stay_of(28, rocket, :wanjiku))
  expect score_of([]) is none and score_of([month]) is none and score_with_rest([short]) is none
  expect score_with_rest([month]) == percent_saved(month) / 6 and percent_saved(month) > 6
  expect score_with_rest([short, month, month, short]) == score_with_rest([month])
  expect percent_saved(stay_of(0, rocket, :wanjiku)) == 0
}

test "a longer loan scores the same as one of four weeks" {
  expect score_with_rest([stay_of(84, rocket, :mwende)])
    == score_with_rest([stay_of(28, rocket, :mwende)])
  expect scored_total(stay_of(84, rocket, :mwende)) == stay_of(28, rocket, :mwende).tally()
}

test "the stove that wins on the bench loses in the village" {
  bench_winner = Design { wall_mm: 35, firebox_cm: 8, air_opening_cm2: 30, pot_gap_mm: 16 }
  expect bench.run(bench_winner).efficiency_percent > bench.run(kuni).efficiency_percent
  expect village_score(bench_winner) == 0
  expect village_score(kuni) == 41
}

test "a stove that only spoils dishes scores below zero" {
  expect village_score(choked) is some(mean) and mean < 0
}

test "a percentage and the score are rounded toward zero, for a loss as for a gain" {
  (chebet, amina) = (stay_of(28, choked, :chebet), stay_of(28, choked, :amina))
  expect scored_total(chebet) is Tally { saved_g: 0, wasted_g: 6_240, usual_g: 48_271, .. }
  expect percent_saved(chebet) == -12                                    // from -12.93
  expect percent_saved(amina) == -16 and score_with_rest([amina]) == -2  // from -2.67

  wanjiku = stay_of(28, rocket, :wanjiku)
  expect scored_total(wanjiku) is Tally { saved_g: 27_906, wasted_g: 0, usual_g: 59_811, .. }
  expect percent_saved(wanjiku) == 46 and score_with_rest([wanjiku]) == 7  // from 46.66 and 7.67

  // Each percentage is rounded before they're averaged: 46.66 and 13.86 make 59, and not 60.
  expect score_with_rest([wanjiku, stay_of(28, rocket, :akinyi)]) == 9
}
