import ./samples { rocket }

test "an open fire and a rocket stove score about what real ones do" {
  open = Design { wall_mm: 2, firebox_cm: 28, air_opening_cm2: 300, pot_gap_mm: 50 }
  expect 10 <= run(open).efficiency_percent <= 15
  expect 25 <= run(rocket).efficiency_percent <= 35
}
