import ./kitchen { Dish, Fuel, Pot }
import ./samples { roaring, rocket }

fn family_pot(dish: Dish) -> Potful {
  Potful { dish, portions: 5, pot: :sufuria, fuel: :split_wood }
}

test "a middling stove cooks every dish" {
  expect cook(rocket, family_pot(each(Dish.all))).doneness == :done
}

test "a feeble stove makes tea, but is too weak for ugali" {
  feeble = Design { ..rocket, firebox_cm: 8, air_opening_cm2: 25 }
  expect cook(feeble, family_pot(:chai)).doneness == :done
  expect cook(feeble, family_pot(:ugali)) is Firing { doneness: :undercooked, minutes: 60, .. }
}

test "a roaring stove is quick with tea, but scorches rice" {
  expect cook(roaring, family_pot(:chai)).minutes < cook(rocket, family_pot(:chai)).minutes
  expect cook(roaring, family_pot(:rice)).doneness == :scorched
}

// The firebox is small, since good walls save nothing once the fire can't be turned any lower.
test "thick walls cost fuel on a quick dish, and save it on a long one" {
  thin = Design { ..rocket, firebox_cm: 12, wall_mm: 20 }
  thick = Design { ..thin, wall_mm: 60 }
  expect cook(thick, family_pot(:chai)).fuel_g > cook(thin, family_pot(:chai)).fuel_g
  expect cook(thick, family_pot(:githeri)).fuel_g < cook(thin, family_pot(:githeri)).fuel_g
}

test "damp wood is slower and smokier, and more of it is burned" {
  dry = cook(rocket, family_pot(:ugali))
  damp = cook(rocket, Potful { ..family_pot(:ugali), fuel: :damp_wood })
  expect damp.minutes > dry.minutes and damp.fuel_g > dry.fuel_g
  expect damp.heat.smoke_j > dry.heat.smoke_j
}

fn expect_sound(design: Design, potful: Potful) {
  firing = cook(design, potful)
  expect firing.fuel_g > 0 and firing.heat.pot_j > 0
  expect firing.fuel_g == firing.heat.fuel_j.ceil_div(potful.fuel.joules_per_mg * 1000)
  expect firing.minutes <= longest_wait_minutes + potful.dish.minutes
}

test "any stove can be lit under any pot" (design: Design, potful: Potful) {
  expect_sound(design, potful)
}

test "so can the most extreme stoves" {
  design = Design {
    wall_mm: each(2, 120),
    firebox_cm: each(8, 40),
    air_opening_cm2: each(10, 500),
    pot_gap_mm: each(3, 100),
  }

  portions = each(1, 30)
  for dish in Dish.all {
    for pot in Pot.all {
      for fuel in Fuel.all { expect_sound(design, Potful { dish, portions, pot, fuel }) }
    }
  }
}

// A far more patient cook finds out how long each dish really takes to start cooking.
test "a cook gives up only on a pot that would keep her waiting longer than she will" (
  design: Design,
  drawn: Potful,
) {
  for dish in Dish.all {
    potful = Potful { ..drawn, dish }
    patient = cook(design, potful, patience: 240)
    wait = if patient.doneness is :undercooked { 240 } else { patient.minutes - dish.minutes }
    for patience in [wait - 1, wait, wait + 1, longest_wait_minutes].filter(n => 1 <= n < 240) {
      firing = cook(design, potful, patience)
      if wait <= patience {
        expect firing == patient
      } else {
        expect firing.doneness is :undercooked and firing.minutes == patience
      }
    }
  }
}
