// A prototype's score: how much of the whole village's fuel it saves.
import ./meals { Meal }
import ./stay { Stay }
import ./tally { Figure, Tally }
import ./village { HouseholdId }

// Cooks try anything once and give up slowly, so stoves are compared over the same span of days.
const scored_days = 28

pub fn scored_total(stay: Stay) -> Tally {
  claim result.is_total_of(first_four_weeks(stay))

  Tally.of(stay.days.first_items(scored_days).flat_map(day => day))
}

// The share of the household's usual fuel that wasn't burned, after failed dishes are paid for.
// It's rounded toward zero.
pub fn percent_saved(stay: Stay) -> Int {
  claim result == percent_earned(stay)

  if stay.days.is_empty() { return 0 }

  total = scored_total(stay)
  spec served = first_four_weeks(stay)
  prove Figure.usual_g.of_tally(total) == served.sum(meal => Figure.usual_g.of_meal(meal))
  prove Figure.saved_g.of_tally(total) == served.sum(meal => Figure.saved_g.of_meal(meal))
  prove Figure.wasted_g.of_tally(total) == served.sum(meal => Figure.wasted_g.of_meal(meal))
  prove total.saved_g - total.wasted_g == served.sum(meal => grams_earned(meal))
  (total.saved_g - total.wasted_g) * 100 / total.usual_g
}

pub fn is_scored(stay: Stay) -> Bool { stay.days.size >= scored_days }

// A loan's id and its stay. Ids sort in the order of lending, even if the clock was set back.
pub data Standing { loan: Text, stay: Stay }

// Of two loans to one household, the higher counts.
fn Standing.rank(self) -> (Int, Str) { (min(@stay.days.size, scored_days), @loan) }

// The loan of one prototype that counts for each of a village's households.
pub type Standings {
  pub readonly households: List<HouseholdId>,
  pub readonly counted: Map<HouseholdId, Standing> = Map(),
}
  // No household is counted twice.
  claim every household, standing in @counted { standing.stay.home.id == household }

pub fn Standings.new(households: [HouseholdId]) -> Standings { Standings { households } }

pub fn Standings.add(edit self, take standing: Standing) {
  spec added = old standing
  claim @counted.get(added.stay.home.id) == match (old @counted).get(added.stay.home.id) {
    some(kept) if added.gives_way_to(kept) => kept
    else => added
  }

  claim every other: HouseholdId {
    other == added.stay.home.id or @counted.get(other) == (old @counted).get(other)
  }

  household = standing.stay.home.id
  if @counted.get(household) is some(kept) and kept.rank() >= standing.rank() { return }

  @counted[household] = standing
}

// In the order of the households, leaving out those that have no loan.
pub fn Standings.in_order(self) -> List<Standing> {
  claim every household, kept in @counted {
    if @households.has(household) { result.has(kept) }
  }

  @households.filter_map(household => @counted.get(household))
}

// The households that haven't had the stove long enough.
pub fn Standings.waiting_for(self) -> List<HouseholdId> {
  claim every household: HouseholdId {
    result.has(household)
      == (@households.has(household)
        and not (@counted.get(household) is some(kept) and kept.stay.days.size >= 28))
  }

  @households.filter(
    household => not (@counted.get(household) is some(kept) and is_scored(kept.stay))
  )
}

// The mean over all households, or none while any of them is still waited for.
pub fn Standings.score(self) -> Int? {
  claim (result is not none) == every household in @households {
    @counted.get(household) is some(kept) and kept.stay.days.size >= 28
  }

  claim if result is some(mean) {
    mean == @in_order().sum(kept => percent_earned(kept.stay)) / @households.size
  }

  // However efficient a stove is, it can't score until a meal is cooked on it.
  claim if result is some(mean) and mean > 0 {
    any _, kept in @counted {
      first_four_weeks(kept.stay).any(meal => meal.outcome is :used(_, _))
    }
  }

  if not @waiting_for().is_empty() { return none }
  @in_order().sum(kept => percent_saved(kept.stay)) / @households.size
}

// The last loan with four weeks counts. Failing that it's the longest, and the last of those.
pub spec fn Standing.gives_way_to(self, other: Standing) -> Bool {
  (days, other_days) = (@stay.days.size, other.stay.days.size)
  if other_days >= 28 {
    days < 28 or @loan <= other.loan
  } else {
    days < other_days or (days == other_days and @loan <= other.loan)
  }
}

pub spec fn first_four_weeks(stay: Stay) -> [Meal] {
  stay.days[..min(stay.days.size, 28)].flat_map(day => day)
}

pub spec fn percent_earned(stay: Stay) -> Int {
  claim if result > 0 {
    first_four_weeks(stay).any(meal => meal.outcome is :used(_, _))
  }

  served = first_four_weeks(stay)
  usual_g = served.sum(meal => meal.usual.fuel_g)
  if usual_g == 0 { 0 } else { served.sum(meal => grams_earned(meal)) * 100 / usual_g }
}

spec fn grams_earned(meal: Meal) -> Int {
  match meal.outcome {
    :used(firing, _) => meal.usual.fuel_g - firing.fuel_g
    :failed(firing, _) => -firing.fuel_g
    :rejected(_) => 0
  }
}
