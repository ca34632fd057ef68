// A prototype's score: how much of the whole village's fuel it saves.
import ./meals { Meal }
import ./stay { Stay }
import ./tally { Figure, Tally }
import ./village { HouseholdId }

// Cooks try anything once and give up slowly, so stoves are compared over the same span of days.
const scored_days = 28

pub fn scored_total(stay: Stay) -> Tally {
  claim result.is_total_of(first_four_weeks(stay))

  Tally.of(stay.days.first_items(scored_days).flat_map(day => day))
}

// The share of the household's usual fuel that wasn't burned, after failed dishes are paid for.
// It's rounded toward zero.
pub fn percent_saved(stay: Stay) -> Int {
  claim result == percent_earned(stay)

  if stay.days.is_empty() { return 0 }

  total = scored_total(stay)
  spec served = first_four_weeks(stay)
  prove Figure.usual_g.of_tally(total) == served.sum(meal => Figure.usual_g.of_meal(meal))
  prove Figure.saved_g.of_tally(total) == served.sum(meal => Figure.saved_g.of_meal(meal))
  prove Figure.wasted_g.of_tally(total) == served.sum(meal => Figure.wasted_g.of_meal(meal))
  prove total.saved_g - total.wasted_g == served.sum(meal => grams_earned(meal))
  (total.saved_g - total.wasted_g) * 100 / total.usual_g
}

pub fn is_scored(stay: Stay) -> Bool { stay.days.size >= scored_days }

// One prototype's longest stay with each household. Under one model, a shorter one has only the
// same first days, so lending a stove again adds nothing.
pub type Standings { pub readonly stays: Map<HouseholdId, Stay> = Map() }
  // No household is counted twice.
  claim every household, stay in @stays { stay.household == household }

pub fn Standings.new() -> Standings { Standings {} }

pub fn Standings.add(edit self, take stay: Stay) {
  spec added = old stay
  claim @stays.get(added.household) == match (old @stays).get(added.household) {
    some(kept) if kept.days.size >= added.days.size => kept
    else => added
  }

  claim every other: HouseholdId {
    other == added.household or @stays.get(other) == (old @stays).get(other)
  }

  if @stays.get(stay.household) is some(kept) and kept.days.size >= stay.days.size { return }

  household = stay.household
  @stays[household] = stay
}

// The households that haven't had the stove long enough.
pub fn Standings.waiting_for(self) -> List<HouseholdId> {
  claim every household: HouseholdId {
    result.has(household) == not (@stays.get(household) is some(stay) and stay.days.size >= 28)
  }

  HouseholdId.all.filter(household => not (@stays.get(household) is some(stay) and is_scored(stay)))
}

// The mean over all households, or none while any of them is still waited for.
pub fn Standings.score(self) -> Int? {
  claim (result is not none)
    == every household: HouseholdId { @stays.get(household) is some(stay) and stay.days.size >= 28 }

  claim if result is some(mean) {
    mean == @stays.values().sum(stay => percent_earned(stay)) / 6
  }

  // However efficient a stove is, it can't score until a meal is cooked on it.
  claim if result is some(mean) and mean > 0 {
    any _, stay in @stays {
      first_four_weeks(stay).any(meal => meal.outcome is :used(_, _))
    }
  }

  if not @waiting_for().is_empty() { return none }
  @stays.values().sum(percent_saved) / HouseholdId.all.size
}

spec fn first_four_weeks(stay: Stay) -> [Meal] {
  stay.days[..min(stay.days.size, 28)].flat_map(day => day)
}

spec fn percent_earned(stay: Stay) -> Int {
  claim if result > 0 {
    first_four_weeks(stay).any(meal => meal.outcome is :used(_, _))
  }

  served = first_four_weeks(stay)
  usual_g = served.sum(meal => meal.usual.fuel_g)
  if usual_g == 0 { 0 } else { served.sum(meal => grams_earned(meal)) * 100 / usual_g }
}

spec fn grams_earned(meal: Meal) -> Int {
  match meal.outcome {
    :used(firing, _) => meal.usual.fuel_g - firing.fuel_g
    :failed(firing, _) => -firing.fuel_g
    :rejected(_) => 0
  }
}
