// The weekly diary that a household sends back.
import json { Json }
import ./kitchen { Dish }
import ./meals { Meal }
import ./needs { Complaint, Need }
import ./stay { Stay }
import ./tally { Figure, Tally }
import ./village { days_in_week }

// How many of a week's meals of one dish had the same need unmet. The reason is the first one's,
// and `seen_on_day` is when she saw that, which may have been in an earlier week.
pub data Remark { dish: Dish, need: Need, meals: Int, reason: Text, seen_on_day: Int }

pub data Week {
  week: Int,
  days: Int,  // This is under 7 while the week is going on, or if the loan ended partway.
  entry: Text,
  total: Tally,
  failed_dishes: List<Remark>,
  rejections: List<Remark>,
  grumbles: List<Remark>,  // about meals that she did cook on the prototype
}

pub Week is Json

pub fn weeks(stay: Stay) -> List<Week> {
  // Week 1 reports days 1 to 7, week 2 days 8 to 14, and so on to the last day.
  claim result.size == (stay.days.size + 6) / 7
  claim every index, page in result { page.is_week_of(stay, index) }

  // No day is lost or counted twice, and each figure adds up to the whole stay's.
  claim result.sum(page => page.days) == stay.days.size
  claim every figure: Figure {
    result.sum(page => figure.of_tally(page.total)) == figure.of_tally(stay.tally())
  }

  spec all_weeks = stay.days.chunks(7).remaining()
  var written = List<Week>()
  for days in stay.days.chunks(days_in_week) {
    spec done = min(written.size * 7, stay.days.size)

    invariant written.size <= all_weeks.size and _rest.remaining() == all_weeks[written.size..]
    invariant written.sum(page => page.days) == done
    invariant every figure: Figure {
      written.sum(page => figure.of_tally(page.total))
        == stay.days[..done].flat_map(day => day).sum(meal => figure.of_meal(meal))
    }

    prove days == stay.days[done..min(done + 7, stay.days.size)]
    written.push(write_week(written.size + 1, days.size, days.flat_map(day => day)))
  }

  written
}

spec fn Week.is_week_of(self, stay: Stay, index: Int) -> Bool {
  if not 0 <= index * 7 < stay.days.size { return false }
  days = stay.days[index * 7..min(index * 7 + 7, stay.days.size)]
  @week == index + 1 and @days == days.size and @reports(days.flat_map(day => day))
}

// No complaint is left out or made up, and the total is of the same meals.
spec fn Week.reports(self, served: [Meal]) -> Bool {
  opaque
  failed = served.filter_map(meal => if meal.outcome is :failed(_, why) { why } else { none })
  rejected = served.filter_map(meal => if meal.outcome is :rejected(why) { why } else { none })
  grumbled = served.filter_map(meal => if meal.outcome is :used(_, why) { why } else { none })
  @total.is_total_of(served)
    and summarizes(@failed_dishes, failed)
    and summarizes(@rejections, rejected)
    and summarizes(@grumbles, grumbled)
}

// Each complaint is counted once, under its dish and need. Each remark quotes its first complaint.
spec fn summarizes(found: [Remark], complaints: [Complaint]) -> Bool {
  opaque
  found.sum(remark => remark.meals) == complaints.size
    and every why in complaints { found.any(remark => has_topic(remark, why)) }
    and every remark in found {
      remark.meals == complaints.count(why => has_topic(remark, why))
        and complaints.first_where(why => has_topic(remark, why)) is some(first)
        and remark.reason == first.reason
        and remark.seen_on_day == first.day
    }
}

spec fn has_topic(remark: Remark, why: Complaint) -> Bool {
  remark.dish == why.dish and remark.need == why.need
}

fn write_week(week: Int, days: Int, served: [Meal]) -> Week {
  claim result.week == week and result.days == days and result.reports(served)

  total = Tally.of(served)
  Week {
    week,
    days,
    entry: "{verdict(total)} {fuel_and_time(total)}",
    total,
    failed_dishes: remarks(served.filter_map(failure)),
    rejections: remarks(served.filter_map(rejection)),
    grumbles: remarks(served.filter_map(grumble)),
  }
}

fn failure(meal: Meal) -> Complaint? {
  if meal.outcome is :failed(_, why) { why } else { none }
}

fn rejection(meal: Meal) -> Complaint? {
  if meal.outcome is :rejected(why) { why } else { none }
}

fn grumble(meal: Meal) -> Complaint? {
  if meal.outcome is :used(_, why) { why } else { none }
}

fn Remark.is_about(self, complaint: Complaint) -> Bool {
  @dish == complaint.dish and @need == complaint.need
}

fn remarks(complaints: [Complaint]) -> List<Remark> {
  claim summarizes(result, complaints)

  var found = List<Remark>()
  for done, complaint in complaints {
    invariant every later, remark in found {
      every other in found[..later] { other.dish != remark.dish or other.need != remark.need }
    }

    invariant every why in complaints[..done] { found.any(remark => has_topic(remark, why)) }
    invariant every remark in found {
      remark.meals == complaints[..done].count(why => has_topic(remark, why))
    }

    invariant every remark in found {
      complaints.first_where(why => has_topic(remark, why)) is some(first)
        and remark.reason == first.reason
        and remark.seen_on_day == first.day
    }

    if found.find_where(remark => remark.is_about(complaint)) is some(at) {
      found[at].meals += 1
    } else {
      Complaint { dish, need, reason, day } = complaint
      found.push(Remark { dish, need, meals: 1, reason, seen_on_day: day })
    }
  }

  found
}

fn verdict(total: Tally) -> Text {
  use = if total.used == total.meals {
    "I cooked every meal on your stove."
  } else if total.rejected == total.meals {
    "Your stove stood cold in the corner."
  } else {
    "I cooked {total.used} of our {total.meals.with_noun("meal", "meals")} on your stove."
  }

  if total.failed == 0 { return use }
  "{use} I had to start {total.failed.with_noun("dish", "dishes")} again on my old one."
}

fn fuel_and_time(total: Tally) -> Text {
  fuel = "We burned {kilos(total.burned_g)} of fuel (usually {kilos(total.usual_g)})"
  "{fuel} and waited {total.waiting_minutes} minutes for our food (usually {total.usual_waiting_minutes})."
}

fn kilos(grams: Int) -> Text { "{(F64(grams) / 1000.0).to_fixed(1)} kg" }
