import ./samples { roaring, rocket, stay_of, tiny }

test "each day is written once, however the playing is split" (
  design: Design,
  household: Original,
  stops: List<u8>,
) {
  var stay = Stay(design, cast.household(household))
  for stop in stops { stay.play_through(stop % 28) }
  stay.play_through(28)
  expect stay == stay_of(28, design, household)
  for index, day in stay.days {
    expect day.map(meal => meal.occasion.day) == [index + 1, index + 1, index + 1]
  }
}

// Cooks again the day that each complaint cites, and looks for the fault.
fn expect_true_complaints(design: Design, household: Original) {
  home = cast.household(household)
  for meal in stay_of(28, design, household).meals() {
    complaint = meal.complaint() else continue
    expect complaint.dish == meal.dish() and complaint.day <= meal.occasion.day
    expect home.occasions(complaint.day).any(cited => {
      cited.potful.dish == complaint.dish
        and not Trial.of(design, home, cited).meets(complaint.need)
        and Trial.of(design, home, cited).complaint() == complaint
    })
  }
}

test "every complaint is true of the day that it cites" (design: Design, household: Original) {
  expect_true_complaints(design, household)
}

test "that holds for stoves that are good enough to be lit" {
  expect_true_complaints(each(roaring, rocket, tiny), each(Original.all))
}

test "a copy of her old stove is always used, and saves nothing" {
  household = each(Original.all)
  total = stay_of(28, cast.household(household).old_stove.design, household).tally()
  expect total is Tally { meals: 84, used: 84, saved_g: 0, wasted_g: 0, .. }
}

test "an efficient stove saves nothing where it isn't chosen" {
  expect stay_of(28, rocket, :naserian).tally() is Tally { rejected: 84, saved_g: 0, .. }
  expect stay_of(28, rocket, :wanjiku).tally().saved_g > 20_000
}

// The proved rule that a diary is never rewritten is only as strict as `continues`.
test "a stay doesn't continue one with another design, household or past" {
  unplayed = Stay(rocket, cast.household(:wanjiku))
  played = stay_of(2, rocket, :wanjiku)
  expect played.continues(unplayed) and played.continues(played)
  expect not unplayed.continues(played)
  expect not Stay(tiny, cast.household(:wanjiku)).continues(unplayed)
  expect not Stay(rocket, cast.household(:amina)).continues(unplayed)
  expect not Stay { ..played, days: played.days.reversed() }.continues(played)
}

// Four weeks as they were saved under older figures, when a cook gave up a minute sooner. This
// isn't with the other samples, since only this module can write a stay's days.
pub fn stale_stay(design: Design, household: Original) -> Stay {
  home = cast.household(household)
  var stay = Stay(design, cast.household(household))
  for day in 1..=28 {
    var served = stay.meals()
    occasions = home.occasions(day)
    for occasion in occasions {
      new = cooking.cook(design, occasion.potful, patience: 59)
      served.push(meals.serve(Trial { ..Trial.of(design, home, occasion), new }, served))
    }

    stay.days.push(copy served.last_items(occasions.size))
  }

  stay
}
