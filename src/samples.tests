// Stoves, stays, households and names that several modules' tests use.
import json
import ./cast { Original }
import ./cooking { Firing }
import ./heat { Heat }
import ./stay { Stay }
import ./stove { Design }
import ./kitchen { Dish }
import ./village { Habit, Household, Mealtime, Schedule, Sitting, Tolerance }

// Efficient, and right for a middling pot. It's too narrow for branches or a large sufuria.
pub const rocket = Design { wall_mm: 30, firebox_cm: 16, air_opening_cm2: 100, pot_gap_mm: 20 }

// Quick, but it can't be turned down enough for rice.
pub const roaring = Design { wall_mm: 30, firebox_cm: 22, air_opening_cm2: 200, pot_gap_mm: 25 }

// Frugal, but too slow for a hurried breakfast and too weak for ugali.
pub const tiny = Design { wall_mm: 40, firebox_cm: 10, air_opening_cm2: 40, pot_gap_mm: 16 }

// So short of air that githeri boils only in the last minute that a cook will wait.
pub const slow = Design { wall_mm: 30, firebox_cm: 10, air_opening_cm2: 21, pot_gap_mm: 20 }

// README.md's narrow stove, which does well on the bench and tips under a large pot.
pub const moto = Design { wall_mm: 20, firebox_cm: 13, air_opening_cm2: 60, pot_gap_mm: 12 }

// README.md's all-rounder, which suits each of the original six.
pub const kuni = Design { wall_mm: 35, firebox_cm: 18, air_opening_cm2: 90, pot_gap_mm: 16 }

pub fn stay_of(days: Int, design: Design, household: Original) -> Stay {
  stay_with(days, design, cast.household(household))
}

pub fn stay_with(days: Int, design: Design, home: Household) -> Stay {
  var stay = Stay(design, home)
  stay.play_through(days)
  stay
}

pub fn firing(fuel_g: Size, minutes: Size) -> Firing {
  Firing { doneness: :done, fuel_g, minutes, unattended_minutes: 0, heat: Heat() }
}

// A household that has only Wanjiku's breakfast, which keeps a loan of four weeks small.
pub fn tea_drinker(id: Str) -> Household {
  wanjiku = cast.household(:wanjiku)
  Household { ..wanjiku, id, schedule: [wanjiku.schedule[0]] }
}

// A household that's easy to please, unless a test gives her a limit.
pub fn zawadi(schedule: Schedule, smoke_percent: Int = 300, fuel_percent: Int = 300) -> Household {
  Household {
    id: "zawadi",
    story: "",
    people: 5,
    fuel: :split_wood,
    rainy_days_percent: 0,
    old_stove: cast.household(:wanjiku).old_stove,
    tolerance: Tolerance { smoke_percent, fuel_percent, days_before_retry: 5 },
    schedule,
  }
}

// She makes only chai, on charcoal, and is away for longer than it takes.
pub fn zawadi_on_charcoal(fuel_percent: Int = 300) -> Household {
  home = zawadi([sitting(:breakfast, :chai, 25, away: 30)], fuel_percent: fuel_percent)
  Household { ..home, people: 2, fuel: :charcoal, old_stove: cast.household(:amina).old_stove }
}

// She makes ugali every night, in a large sufuria on every other one.
pub fn zawadi_with_two_pots() -> Household {
  usual = sitting(:supper, :ugali, 60).dishes[0]
  zawadi([Sitting { mealtime: :supper, dishes: [usual, Habit { ..usual, pot: :large_sufuria }] }])
}

pub fn sitting(mealtime: Mealtime, dish: Dish, minutes: Int, away: Int = 0) -> Sitting {
  habit = Habit { dish, pot: :sufuria, minutes_allowed: minutes, minutes_away: away }
  Sitting { mealtime, dishes: [habit] }
}

pub const original_six: List<Text> = ["wanjiku", "akinyi", "naserian", "mwende", "amina", "chebet"]

pub const small_pots: List<Household> = [
  Household { ..cast.household(:naserian), people: 2 },
  Household { ..cast.household(:wanjiku), people: 1 },
  cast.household(:akinyi),
]

pub fn village_body(households: [Household], name: Str = "Small pots") -> Text {
  json.object().put("name", name).put("households", households).finish()
}

// Names that are refused, and unusual ones that are accepted.
pub const bad_names: List<Text> = [
  " ",
  "\u{a0}",
  "\u{3000}",
  "a\u{85}b",
  "a\u{0}b",
  "a\nb",
  "\u{1b}[2Jx",
]

pub const odd_names: List<Text> = [" Jiko la Wanjirũ ", "🔥", "\u{200b}"]
