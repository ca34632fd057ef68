// Savings are measured against a household's old stove, so it has to cook all of her dishes.
import ./cooking
import ./kitchen { Potful }
import ./needs { Need, Trial }
import ./village { Habit, Household, Occasion }

pub data Fault { potful: Potful, need: Need }

// A meal at which her old stove would fail one of the first five needs.
pub fn fault(home: Household) -> Fault? {
  claim if result is some(found) {
    home.may_cook(found.potful)
      and Int(found.need) < 5
      and not meets(home, found.potful, found.need)
  }

  claim if result is none {
    every potful: Potful {
      if home.may_cook(potful) { works(home, potful) }
    }
  }

  for sitting in home.schedule {
    for habit_at, habit in sitting.dishes {
      invariant every done in sitting.dishes[..habit_at] { works_for(home, done) }

      potfuls = home.potfuls(habit)
      for potful in potfuls {
        if unmet_need(home, potful) is some(need) { return Fault { potful, need } }
      }
    }
  }

  none
}

fn unmet_need(home: Household, potful: Potful) -> Need? {
  claim (result is none) == works(home, potful)
  claim if result is some(need) { Int(need) < 5 and not meets(home, potful, need) }

  tried = trial(home, potful)
  Need.all.first_where(need => need.noticed is not :after_cooking and not tried.meets(need))
}

// The first five needs don't depend on when the meal is, or on how long she has for it.
fn trial(home: Household, potful: Potful) -> Trial {
  occasion = Occasion { day: 1, mealtime: :lunch, potful, minutes_allowed: 0, minutes_away: 0 }
  Trial.of(home.old_stove.design, home, occasion)
}

spec fn meets(home: Household, potful: Potful, need: Need) -> Bool {
  trial(home, potful).meets(need)
}

spec fn works_for(home: Household, habit: Habit) -> Bool {
  every potful: Potful {
    if home.is_potful_of(habit, potful) { works(home, potful) }
  }
}

spec fn works(home: Household, potful: Potful) -> Bool {
  meets(home, potful, :pot_fits)
    and meets(home, potful, :steady_base)
    and meets(home, potful, :fuel_fits)
    and cooking.cook(home.old_stove.design, potful).doneness is :done
}
