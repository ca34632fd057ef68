// A stove's stay with one household, and the record of each day of it.
import server/store
import ./cast
import ./meals { Meal }
import ./needs { Trial }
import ./stove { Design }
import ./tally { Tally }
import ./village { HouseholdId }

pub type Stay {
  pub readonly design: Design,
  pub readonly household: HouseholdId,
  pub readonly days: List<List<Meal>> = [],
}
  // What has been written is never changed.
  claim every method {
    @days.size >= (old @days).size and @days[..(old @days).size] == old @days
  }

pub Stay is store.Row
pub Stay is Equal

pub fn Stay.new(design: Design, household: HouseholdId) -> Stay { Stay { design, household } }

// Plays each day up to `last_day` that hasn't been played yet.
pub fn Stay.play_through(edit self, last_day: Int) {
  claim @days.size == max((old @days).size, last_day)

  home = cast.household(@household)
  var served = @meals()
  while @days.size < last_day {
    breakfast = served.size
    for occasion in home.occasions(@days.size + 1) {
      served.push(meals.serve(Trial.of(@design, home, occasion), served))
    }

    @days.push(copy served[breakfast..])
  }
}

pub fn Stay.meals(self) -> List<Meal> { @days.flat_map(day => day) }

pub fn Stay.tally(self) -> Tally { Tally.of(@meals()) }

// Whether this is the same stay as `earlier`, with nothing changed but days added at the end.
pub fn Stay.continues(self, earlier: Stay) -> Bool {
  @design == earlier.design
    and @household == earlier.household
    and @days.first_items(earlier.days.size) == earlier.days
}
