import ./cast
import ./village { HouseholdId }

fn sized(wall_mm: Int, firebox_cm: Int, air_opening_cm2: Int, pot_gap_mm: Int) -> Design {
  Design { wall_mm, firebox_cm, air_opening_cm2, pot_gap_mm }
}

// Tries a design on the first meal at which this household has the dish.
fn trial(id: HouseholdId, dish: Dish, design: Design) -> Trial {
  home = cast.household(id)
  meals = [1, 2, 3].flat_map(day => home.occasions(day))
  occasion = meals.first_where(meal => meal.potful.dish == dish) else panic("it's not on the menu")
  Trial.of(design, home, occasion)
}

fn unmet(id: HouseholdId, dish: Dish, design: Design) -> Need? {
  trial(id, dish, design).complaint()?.need
}

test "each need is the one that some stove fails" {
  expect unmet(:wanjiku, :chai, sized(30, 25, 150, 20)) == :pot_fits
  expect unmet(:akinyi, :ugali, sized(30, 16, 100, 20)) == :steady_base
  expect unmet(:naserian, :chai, sized(30, 16, 100, 20)) == :fuel_fits
  expect unmet(:wanjiku, :ugali, sized(30, 16, 20, 20)) == :enough_heat
  expect unmet(:mwende, :rice, sized(30, 22, 200, 25)) == :gentle_heat
  expect unmet(:wanjiku, :chai, sized(30, 10, 60, 20)) == :ready_in_time
  expect unmet(:naserian, :chai, sized(30, 20, 100, 10)) == :clean_air
  expect unmet(:wanjiku, :githeri, sized(30, 14, 100, 20)) == :left_alone
  expect unmet(:amina, :chai, sized(30, 24, 500, 40)) == :thrift
  expect unmet(:wanjiku, :ugali, sized(30, 16, 100, 20)) is none
}

test "a stove that only just fits is accepted" {
  expect trial(:wanjiku, :chai, sized(30, 24, 150, 20)).meets(:pot_fits)
  expect trial(:naserian, :chai, sized(30, 17, 100, 20)).meets(:fuel_fits)
  expect trial(:akinyi, :ugali, sized(14, 20, 100, 20)).meets(:steady_base)
  expect not trial(:akinyi, :ugali, sized(13, 20, 100, 20)).meets(:steady_base)
}

test "a complaint's words name the dish, the need and what was seen" {
  expect trial(:akinyi, :fish_stew, sized(30, 16, 100, 20)).complaint()?.reason
    == "For fish stew she needs a stove that won't tip: her 38 cm pot rocks on a base of 220 mm."
}

test "no cook asks more of a prototype than her old stove gives her" {
  home = cast.household(each(HouseholdId.all))
  for day in 1..=365 {
    for occasion in home.occasions(day) {
      expect Trial.of(home.old_stove.design, home, occasion).complaint() is none
    }
  }
}
