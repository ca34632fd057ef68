// A prototype's score: how much of the whole village's fuel it saves.
import ./stay { Stay }
import ./village { HouseholdId }

// Cooks try anything once, so a shorter stay would flatter a stove that they soon give up on.
const days_to_count = 28

// The share of the household's usual fuel that wasn't burned, after failed dishes are paid for.
pub fn percent_saved(stay: Stay) -> Int {
  if stay.days.is_empty() { return 0 }

  total = stay.tally()
  (total.saved_g - total.wasted_g) * 100 / total.usual_g
}

// One prototype's longest stay with each household. A shorter one has only the same first days, so
// lending a stove again adds nothing.
pub type Standings { pub readonly stays: Map<HouseholdId, Stay> = Map() }

pub fn Standings.new() -> Standings { Standings {} }

pub fn Standings.add(edit self, take stay: Stay) {
  if @stays.get(stay.household) is some(kept) and kept.days.size >= stay.days.size { return }

  household = stay.household
  @stays[household] = stay
}

// The mean over all households, where one that hasn't had the stove long enough counts as 0.
pub fn Standings.score(self) -> Int {
  counted = @stays.values().filter(stay => stay.days.size >= days_to_count)
  counted.sum(percent_saved) / HouseholdId.all.size
}
