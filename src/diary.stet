// The weekly diary that a household sends back.
import json { Json }
import ./kitchen { Dish }
import ./meals { Meal }
import ./needs { Complaint, Need }
import ./stay { Stay }
import ./tally { Tally }
import ./village { days_in_week }

// How many of a week's meals of one dish had the same need unmet. The reason is the first one's,
// and `seen_on_day` is when she saw that, which may have been in an earlier week.
pub data Remark { dish: Dish, need: Need, meals: Int, reason: Text, seen_on_day: Int }

pub data Week {
  week: Int,
  days: Int,  // This is under 7 while the week is going on, or if the loan ended partway.
  entry: Text,
  total: Tally,
  failed_dishes: List<Remark>,
  rejections: List<Remark>,
  grumbles: List<Remark>,  // about meals that she did cook on the prototype
}

pub Week is Json

pub fn weeks(stay: Stay) -> List<Week> {
  var written = List<Week>()
  for days in stay.days.chunks(days_in_week) {
    written.push(write_week(written.size + 1, days.size, days.flat_map(day => day)))
  }

  written
}

fn write_week(week: Int, days: Int, served: [Meal]) -> Week {
  // No rejection goes unexplained.
  claim every meal in served {
    if meal.outcome is :rejected(complaint) {
      result.rejections.any(remark => remark.is_about(complaint))
    }
  }

  total = Tally.of(served)
  Week {
    week,
    days,
    entry: "{verdict(total)} {fuel_and_time(total)}",
    total,
    failed_dishes: remarks(served.filter_map(failure)),
    rejections: remarks(served.filter_map(rejection)),
    grumbles: remarks(served.filter_map(grumble)),
  }
}

fn failure(meal: Meal) -> Complaint? {
  if meal.outcome is :failed(_, why) { why } else { none }
}

fn rejection(meal: Meal) -> Complaint? {
  if meal.outcome is :rejected(why) { why } else { none }
}

fn grumble(meal: Meal) -> Complaint? {
  if meal.outcome is :used(_, why) { why } else { none }
}

fn Remark.is_about(self, complaint: Complaint) -> Bool {
  @dish == complaint.dish and @need == complaint.need
}

fn remarks(complaints: [Complaint]) -> List<Remark> {
  claim every complaint in complaints { result.any(remark => remark.is_about(complaint)) }
  claim result.sum(remark => remark.meals) == complaints.size

  var found = List<Remark>()
  for complaint in complaints {
    if found.find_where(remark => remark.is_about(complaint)) is some(at) {
      found[at].meals += 1
    } else {
      Complaint { dish, need, reason, day } = complaint
      found.push(Remark { dish, need, meals: 1, reason, seen_on_day: day })
    }
  }

  found
}

fn verdict(total: Tally) -> Text {
  use = if total.used == total.meals {
    "I cooked every meal on your stove."
  } else if total.rejected == total.meals {
    "Your stove stood cold in the corner."
  } else {
    "I cooked {total.used} of our {total.meals} meals on your stove."
  }

  if total.failed == 0 { return use }
  "{use} I had to start {total.failed.with_noun("dish", "dishes")} again on my old one."
}

fn fuel_and_time(total: Tally) -> Text {
  fuel = "We burned {kilos(total.burned_g)} of fuel (usually {kilos(total.usual_g)})"
  "{fuel} and waited {total.waiting_minutes} minutes for our food (usually {total.usual_waiting_minutes})."
}

fn kilos(grams: Int) -> Text { "{(F64(grams) / 1000.0).to_fixed(1)} kg" }
