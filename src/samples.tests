// Stoves, stays and villages that several modules' tests use.
import json
import ./cast { Original }
import ./cooking { Firing }
import ./heat { Heat }
import ./stay { Stay }
import ./stove { Design }
import ./village { Household }

// Efficient, and right for a middling pot. It's too narrow for branches or a large sufuria.
pub const rocket = Design { wall_mm: 30, firebox_cm: 16, air_opening_cm2: 100, pot_gap_mm: 20 }

// Quick, but it can't be turned down enough for rice.
pub const roaring = Design { wall_mm: 30, firebox_cm: 22, air_opening_cm2: 200, pot_gap_mm: 25 }

// Frugal, but too slow for a hurried breakfast and too weak for ugali.
pub const tiny = Design { wall_mm: 40, firebox_cm: 10, air_opening_cm2: 40, pot_gap_mm: 16 }

pub fn stay_of(days: Int, design: Design, household: Original) -> Stay {
  var stay = Stay(design, cast.household(household))
  stay.play_through(days)
  stay
}

pub fn firing(fuel_g: Size, minutes: Size) -> Firing {
  Firing { doneness: :done, fuel_g, minutes, unattended_minutes: 0, heat: Heat() }
}

// A household that has only Wanjiku's breakfast, which keeps a loan of four weeks small.
pub fn tea_drinker(id: Str) -> Household {
  wanjiku = cast.household(:wanjiku)
  Household { ..wanjiku, id, schedule: [wanjiku.schedule[0]] }
}

pub fn village_body(households: [Household], name: Str = "Small pots") -> Text {
  json.object().put("name", name).put("households", households).finish()
}
