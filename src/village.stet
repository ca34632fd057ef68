// What a household is, and what it has to cook on each day of a loan.
import json { Json }
import random
import ./kitchen { Dish, Fuel, Portions, Pot, Potful }
import ./stove { Design }

pub const days_in_week = 7

const guests_percent = 10
const guest_portions = 3

// Each household goes by its cook's name.
pub type HouseholdId = wanjiku | akinyi | naserian | mwende | amina | chebet
pub HouseholdId is Json

pub type Mealtime = breakfast | lunch | supper

// A dish as one household makes it.
pub data Habit {
  dish: Dish,
  pot: Pot,
  minutes_allowed: Size,
  minutes_away: Size = 0,  // The cook has to leave the fire for this long at a time.
}

// The cook goes through each mealtime's dishes in turn, one a day.
pub data Sitting { mealtime: Mealtime, dishes: List<Habit> } where not dishes.is_empty()

// How much a cook will put up with. The percentages are of what her old stove does.
pub data Tolerance { smoke_percent: u16, fuel_percent: u16, days_before_retry: u8 }

pub data OldStove { name: Text, design: Design }

pub data Household {
  id: HouseholdId,
  story: Text,
  people: Portions,
  fuel: Fuel,
  rainy_days_percent: Int,
  old_stove: OldStove,
  tolerance: Tolerance,
  schedule: List<Sitting>,
}

pub Household is Json

// One meal that has to be cooked.
pub data Occasion {
  day: Int,
  mealtime: Mealtime,
  potful: Potful,
  minutes_allowed: Size,
  minutes_away: Size,
}

// The meals of a loan's `day`, counted from 1. Rain and guests depend only on the household and
// the day, so that every prototype faces the same trial.
pub fn Household.occasions(self, day: Int) -> List<Occasion> {
  require day >= 1
  claim result.size == @schedule.size and every occasion in result { occasion.day == day }

  var luck = random.stream(@id.name.bytes.sum(letter => Int(letter)), day)
  fuel = if luck.below(100) < @rainy_days_percent { kitchen.after_rain(@fuel) } else { @fuel }
  portions = if luck.below(100) < guests_percent { @people + guest_portions } else { @people }
  @schedule.map(sitting => {
    Habit { dish, pot, minutes_allowed, minutes_away } =
      sitting.dishes[(day - 1) % sitting.dishes.size]
    potful = Potful { dish, portions, pot, fuel }
    Occasion { day, mealtime: sitting.mealtime, potful, minutes_allowed, minutes_away }
  })
}
