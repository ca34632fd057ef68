// The spec's three rules, for every meal of a whole stay. Nothing calls this code.
part of stay

// A meal counts as the prototype's only if this design cooks that potful through, and it's compared
// with the same potful on this household's old stove.
pub proof fn used_meals_were_cooked(stay: Stay) {
  require stay.is_faithful()
  claim every meal in stay.days.flat_map(day => day) {
    if meal.outcome is :used(firing, _) {
      firing == cooking.cook(stay.design, meal.occasion.potful)
        and firing.doneness is :done
        and meal.usual == cooking.cook(stay.home.old_stove.design, meal.occasion.potful)
    }
  }

  each_was_served(stay.days.flat_map(day => day), stay.design, stay.home)
}

// Neither stove gives more heat than was in the fuel that the meal is charged for, and that's just
// the fuel that it burned.
pub proof fn heat_came_from_fuel(stay: Stay) {
  require stay.is_faithful()
  claim every meal in stay.days.flat_map(day => day) {
    is_paid_for(meal.usual, meal.occasion.potful) and match meal.outcome {
      :used(firing, _) | :failed(firing, _) => is_paid_for(firing, meal.occasion.potful)
      :rejected(_) => true
    }
  }

  each_was_served(stay.days.flat_map(day => day), stay.design, stay.home)
}

spec fn is_paid_for(firing: Firing, potful: Potful) -> Bool {
  firing.heat.pot_j + firing.heat.walls_j + firing.heat.air_j
      <= firing.fuel_g * 1000 * potful.fuel.joules_per_mg
    and firing.fuel_g == firing.heat.fuel_j.ceil_div(1000 * potful.fuel.joules_per_mg)
}

// A complaint names its meal's dish. Even if it's repeated from memory, the household had that dish
// on the day that it cites, this design failed that need then, and the reason has the words for
// that meal. If it's about timing, that was at the same mealtime.
pub proof fn complaints_are_true(stay: Stay) {
  require stay.is_faithful()

  spec home = stay.home
  claim every meal in stay.days.flat_map(day => day) {
    if meal.complaint() is some(complaint) {
      complaint.dish == meal.dish()
        and 1 <= complaint.day <= stay.days.size
        and any cited in home.occasions(complaint.day) {
          is_true_of(cited, complaint, stay.design, home) and bears_on(cited, meal, complaint.need)
        }
    }
  }

  complaints_were_seen(stay.days.flat_map(day => day), stay.design, home)
}

spec fn is_true_of(cited: Occasion, complaint: Complaint, design: Design, home: Household) -> Bool {
  Trial.of(design, home, cited) returns _
    and meals.describes(complaint, Trial.of(design, home, cited))
}

spec fn bears_on(cited: Occasion, meal: Meal, need: Need) -> Bool {
  cited.mealtime == meal.occasion.mealtime or need is not :ready_in_time | :left_alone
}

proof fn each_was_served(served: [Meal], design: Design, home: Household) {
  require were_served(served, design, home)
  claim every at, meal in served {
    Trial.of(design, home, meal.occasion) returns _
      and meals.is_served(meal, Trial.of(design, home, meal.occasion), served[..at])
  }

  if served.size > 0 { each_was_served(served[..served.size - 1], design, home) }
}

proof fn complaints_were_seen(served: [Meal], design: Design, home: Household) {
  require were_served(served, design, home)
  claim every meal in served {
    if meal.complaint() is some(complaint) {
      complaint.dish == meal.dish() and any seen in served {
        is_true_of(seen.occasion, complaint, design, home)
          and bears_on(seen.occasion, meal, complaint.need)
      }
    }
  }

  if served.last() is some(meal) {
    earlier = served[..served.size - 1]
    complaints_were_seen(earlier, design, home)
    each_was_served(earlier, design, home)

    // What she remembers of an earlier meal is just how that meal went.
    today = Trial.of(design, home, meal.occasion)
    prove every seen in earlier {
      if meals.remembered(seen, today) is some(letdown) {
        letdown.trial == Trial.of(design, home, seen.occasion)
      }
    }
  }
}
