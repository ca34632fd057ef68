// A prototype's score: how much of the whole village's fuel it saves.
import ./stay { Stay }
import ./tally { Tally }
import ./village { HouseholdId }

// Cooks try anything once and give up slowly, so stoves are compared over the same span of days.
const scored_days = 28

pub fn scored_total(stay: Stay) -> Tally {
  Tally.of(stay.days.first_items(scored_days).flat_map(day => day))
}

// The share of the household's usual fuel that wasn't burned, after failed dishes are paid for.
pub fn percent_saved(stay: Stay) -> Int {
  if stay.days.is_empty() { return 0 }

  total = scored_total(stay)
  (total.saved_g - total.wasted_g) * 100 / total.usual_g
}

pub fn is_scored(stay: Stay) -> Bool { stay.days.size >= scored_days }

// One prototype's longest stay with each household. A shorter one has only the same first days, so
// lending a stove again adds nothing.
pub type Standings { pub readonly stays: Map<HouseholdId, Stay> = Map() }

pub fn Standings.new() -> Standings { Standings {} }

pub fn Standings.add(edit self, take stay: Stay) {
  if @stays.get(stay.household) is some(kept) and kept.days.size >= stay.days.size { return }

  household = stay.household
  @stays[household] = stay
}

// The mean over all households, where one that hasn't had the stove long enough counts as 0.
pub fn Standings.score(self) -> Int {
  @stays.values().filter(is_scored).sum(percent_saved) / HouseholdId.all.size
}
