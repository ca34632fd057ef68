// A stove's stay with one household, and the record of each day of it.
part proofs/stay

import server/store
import ./cast { Original }
import ./cooking { Firing }
import ./kitchen { Potful }
import ./meals { Meal }
import ./needs { Complaint, Need, Trial }
import ./stove { Design }
import ./tally { Tally }
import ./village { Household, Occasion }

pub type Stay {
  pub readonly design: Design,
  pub readonly home: Household,  // A copy, so that the stay depends on nobody else's rows.
  pub readonly days: List<List<Meal>> = [],
}
  // What has been written is never changed.
  claim every method {
    @days.size >= (old @days).size and @days[..(old @days).size] == old @days
  }
  claim every method { @design == old @design and @home == old @home }
  // This isn't a claim on the value, since that would be tested as each stay is loaded, and
  // retuning the model would then make the saved diaries unreadable.
  claim every method {
    if (old self).is_faithful() { @is_faithful() }
  }

pub Stay is Equal

pub Stay is store.Row {
  version = 2
  fn upgrade(take old: StayV1) -> Stay {
    Stay { design: old.design, home: cast.household(old.household), days: old.days }
  }
}

// A stay as it was saved while there were only the original six.
data StayV1 { design: Design, household: Original, days: List<List<Meal>> = [] }
pub StayV1 is store.Row

pub fn Stay.new(design: Design, home: Household) -> Stay {
  claim result.design == design and result.home == home and result.days.is_empty()
  claim result.is_faithful()

  Stay { design, home }
}

// Plays each day up to `last_day` that hasn't been played yet.
pub fn Stay.play_through(edit self, last_day: Int) {
  claim @days.size == max((old @days).size, last_day)

  spec was_faithful = @is_faithful()
  var served = @meals()
  while @days.size < last_day {
    invariant served == @days.flat_map(day => day)

    // The stay is faithful again at the end of each day.
    invariant if was_faithful {
      follows_calendar(@days, @home) and were_served(served, @design, @home)
    }

    day_start = served.size
    occasions = @home.occasions(@days.size + 1)
    for at, occasion in occasions {
      invariant served[day_start..].map(meal => meal.occasion) == occasions[..at]
      invariant if was_faithful { were_served(served, @design, @home) }

      served.push(meals.serve(Trial.of(@design, @home, occasion), served))
    }

    @days.push(copy served[day_start..])
  }
}

pub fn Stay.meals(self) -> List<Meal> { @days.flat_map(day => day) }

pub fn Stay.tally(self) -> Tally {
  claim result.is_total_of(@days.flat_map(day => day))

  Tally.of(@meals())
}

// Whether this is the same stay as `earlier`, with nothing changed but days added at the end.
pub fn Stay.continues(self, earlier: Stay) -> Bool {
  @design == earlier.design
    and @home == earlier.home
    and @days.first_items(earlier.days.size) == earlier.days
}

// Each day has this household's meals for that day, and each meal is what its cook made of this
// design, given all the meals before it.
pub spec fn Stay.is_faithful(self) -> Bool {
  follows_calendar(@days, @home) and were_served(@days.flat_map(day => day), @design, @home)
}

spec fn follows_calendar(days: [List<Meal>], home: Household) -> Bool {
  every index, day in days {
    home.occasions(index + 1) returns _
      and day.map(meal => meal.occasion) == home.occasions(index + 1)
  }
}

spec fn were_served(served: [Meal], design: Design, home: Household) -> Bool {
  meal = served.last() else return true
  earlier = served[..served.size - 1]
  were_served(earlier, design, home)
    and Trial.of(design, home, meal.occasion) returns _
    and meals.is_served(meal, Trial.of(design, home, meal.occasion), earlier)
}
