import ./samples { rocket }

const usual = wood_fire(rocket)

fn wood_fire(design: Design) -> Fire { light(design, :split_wood, :sufuria) }

test "thick walls leak less, and take more to warm" {
  thick = wood_fire(Design { ..rocket, wall_mm: 90 })
  expect thick.warm_wall_leak < usual.warm_wall_leak
  expect thick.shares(500_000).walls > usual.shares(500_000).walls
}

test "a wide firebox is stronger, and more of its heat misses the pot" {
  wide = wood_fire(Design { ..rocket, firebox_cm: 20 })
  expect wide.high_watts > usual.high_watts and wide.pot_capture < usual.pot_capture
}

test "too little air chokes the fire, and too much cools it and keeps it high" {
  choked = wood_fire(Design { ..rocket, air_opening_cm2: 30 })
  expect choked.high_watts < usual.high_watts and choked.unburned > usual.unburned

  drafty = wood_fire(Design { ..rocket, air_opening_cm2: 400 })
  expect drafty.pot_capture < usual.pot_capture and drafty.low_watts > usual.low_watts
}

test "a tight pot gap captures more heat, but smokes and weakens the fire" {
  tight = wood_fire(Design { ..rocket, pot_gap_mm: 8 })
  expect tight.pot_capture > usual.pot_capture
  expect tight.unburned > usual.unburned and tight.high_watts < usual.high_watts
}

test "any design lights, and its walls take less as they warm" (
  design: Design,
  fuel: Fuel,
  pot: Pot,
) {
  fire = light(design, fuel, pot)
  expect fire.low_watts > 0
  expect fire.shares(0).walls == cold_wall_permille
  expect fire.shares(fire.wall_capacity_j).walls == fire.warm_wall_leak < cold_wall_permille
}
