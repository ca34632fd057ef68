// What a village and a household are, and what a household has to cook on each day of a loan.
import json { Json }
import random
import ./kitchen { Dish, Fuel, Pot, Potful }
import ./stove { Design }
import ./wording { Name, Story }

pub const days_in_week = 7

const guests_percent = 10
const guest_portions = 3

// Each household goes by its cook's name.
pub type HouseholdId = Text
  where 1 <= it.size <= 20 and it.bytes.all(letter => letter is 'a'..='z'),
    "must be 1 to 20 letters from a to z"

pub type People = Int where 1 <= it <= 20
pub type Percent = Int where 0 <= it <= 100
pub type MinutesAllowed = Int where 1 <= it <= 600
pub type MinutesAway = Int where 0 <= it <= 120
pub type PercentOfUsual = Int where 50 <= it <= 300
pub type RetryDays = Int where 1 <= it <= 14

pub type Mealtime = breakfast | lunch | supper

// A dish as one household makes it.
pub data Habit {
  dish: Dish,
  pot: Pot,
  minutes_allowed: MinutesAllowed,
  minutes_away: MinutesAway = 0,  // The cook has to leave the fire for this long at a time.
}

pub type Menu = List<Habit> where 1 <= it.size <= 7

// The cook goes through each mealtime's dishes in turn, one a day.
pub data Sitting { mealtime: Mealtime, dishes: Menu }

pub type Schedule = List<Sitting>
  where 1 <= it.size <= 3 and is_in_days_order(it),
    "must have one to three mealtimes, in the day's order and none twice"

fn is_in_days_order(sittings: [Sitting]) -> Bool {
  every at in 1..sittings.size { Int(sittings[at - 1].mealtime) < Int(sittings[at].mealtime) }
}

// How much a cook will put up with. The percentages are of what her old stove does.
pub data Tolerance {
  smoke_percent: PercentOfUsual,
  fuel_percent: PercentOfUsual,
  days_before_retry: RetryDays,
}

pub data OldStove { name: Name, design: Design }

pub data Household {
  id: HouseholdId,
  story: Story,
  people: People,
  fuel: Fuel,
  rainy_days_percent: Percent,
  old_stove: OldStove,
  tolerance: Tolerance,
  schedule: Schedule,
}

pub Household is Json

pub type Households = List<Household> where 1 <= it.size <= 12

// A trainer's own households. `author` is her name, which someone else may take once she has left.
pub data Village { name: Name, author: Text, author_id: Text, households: Households }

// What a loan keeps of its village, so that its results outlast the village.
pub data Roster { village: Text, households: List<HouseholdId> }

pub fn ids_of(households: [Household]) -> List<HouseholdId> { households.map(home => home.id) }

// The position of the first household whose id an earlier one has.
pub fn first_repeat(households: [Household]) -> Size? {
  claim (result is none) == every at, home in households {
    every earlier in households[..at] { earlier.id != home.id }
  }

  for at, home in households {
    if households[..at].any(earlier => earlier.id == home.id) { return at }
  }

  none
}

// One meal that has to be cooked.
pub data Occasion {
  day: Int,
  mealtime: Mealtime,
  potful: Potful,
  minutes_allowed: Size,
  minutes_away: Size,
}

// The meals of a loan's `day`, counted from 1. Rain and guests depend only on the household and
// the day, so that every prototype faces the same trial.
pub fn Household.occasions(self, day: Int) -> List<Occasion> {
  require day >= 1
  claim result.size == @schedule.size and every occasion in result { occasion.day == day }
  claim every occasion in result { @may_cook(occasion.potful) }

  // The sum of the id's letters picks her rainy days and her guests. Any other seed would change
  // the scores, and the days that are left of loans that are out.
  var luck = random.stream(@id.bytes.sum(letter => Int(letter)), day)
  fuel = if luck.below(100) < @rainy_days_percent { kitchen.after_rain(@fuel) } else { @fuel }
  portions = if luck.below(100) < guests_percent { @people + guest_portions } else { @people }
  @schedule.map(sitting => {
    Habit { dish, pot, minutes_allowed, minutes_away } =
      sitting.dishes[(day - 1) % sitting.dishes.size]
    potful = Potful { dish, portions, pot, fuel }
    Occasion { day, mealtime: sitting.mealtime, potful, minutes_allowed, minutes_away }
  })
}

// The ways in which a dish may have to be cooked: dry or rainy, and with or without guests.
pub fn Household.potfuls(self, habit: Habit) -> List<Potful> {
  claim every potful: Potful { result.has(potful) == @is_potful_of(habit, potful) }

  dry = Potful { dish: habit.dish, portions: @people, pot: habit.pot, fuel: @fuel }
  rainy = Potful { ..dry, fuel: kitchen.after_rain(@fuel) }
  portions = @people + guest_portions
  [dry, rainy, Potful { ..dry, portions }, Potful { ..rainy, portions }]
}

pub spec fn Household.may_cook(self, potful: Potful) -> Bool {
  any sitting in @schedule {
    any habit in sitting.dishes { @is_potful_of(habit, potful) }
  }
}

pub spec fn Household.is_potful_of(self, habit: Habit, potful: Potful) -> Bool {
  potful.dish == habit.dish
    and potful.pot == habit.pot
    and (potful.portions == @people or potful.portions == @people + 3)
    and (potful.fuel == @fuel or potful.fuel == kitchen.after_rain(@fuel))
}
