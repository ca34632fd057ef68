import ./cast { Original }
import ./kitchen { Fuel }
import ./stay { Stay }
import ./stove { Design }
import ./village { OldStove, People }

fn with_old_stove(home: Household, design: Design) -> Household {
  Household { ..home, old_stove: OldStove { name: "jiko", design } }
}

test "the original six have old stoves that work" {
  expect fault(cast.household(each(Original.all))) is none
}

test "a stove can fail only on a rainy day with guests, even where it never rains" {
  wanjiku = Household { ..cast.household(:wanjiku), rainy_days_percent: each(0, 20) }
  expect fault(Household { ..wanjiku, people: 8 }) is none
  expect fault(Household { ..wanjiku, people: 9 }) == Fault {
    potful: Potful { dish: :githeri, portions: 12, pot: :clay_pot, fuel: :damp_wood },
    need: :enough_heat,
  }
}

test "a stove can fail for too few people" {
  expect fault(Household { ..cast.household(:mwende), people: 2 })
    is some(Fault { potful: Potful { dish: :rice, portions: 2, .. }, need: :gentle_heat })
}

test "a stove that she'd reject on sight doesn't work" {
  (cook, wall_mm, firebox_cm, need) = each(
    (Original.wanjiku, 2, 25, Need.pot_fits),
    (Original.akinyi, 2, 22, Need.steady_base),
    (Original.naserian, 30, 16, Need.fuel_fits),
  )

  design = Design { wall_mm, firebox_cm, air_opening_cm2: 200, pot_gap_mm: 45 }
  expect fault(with_old_stove(cast.household(cook), design))?.need == need
}

test "an old stove that's accepted cooks every meal of the longest loan" (
  cook: Original,
  people: People,
  fuel: Fuel,
) {
  home = Household { ..cast.household(cook), people, fuel }
  if fault(home) is not none { return }

  var stay = Stay(home.old_stove.design, home)
  stay.play_through(84)
  expect stay.meals().all(meal => meal.outcome is :used(_, none) and meal.usual.doneness is :done)
}
