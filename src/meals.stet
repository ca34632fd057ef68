// How a cook chooses between the prototype and her old stove, and what comes of it.
import ./cooking { Firing }
import ./kitchen { Dish }
import ./needs { Complaint, Need, Trial }
import ./village { Occasion }

pub type Outcome =
  // The meal was cooked on the prototype, perhaps with a grumble.
  | used(Firing, Complaint?)
  // The dish failed on the prototype, and she began it again on her old stove.
  | failed(Firing, Complaint)
  // She chose her old stove, and never lit the prototype.
  | rejected(Complaint)

// `usual` is how the meal went on her old stove, or would have gone.
pub data Meal { occasion: Occasion, usual: Firing, outcome: Outcome }

pub fn Meal.dish(self) -> Dish { @occasion.potful.dish }

pub fn Meal.complaint(self) -> Complaint? {
  match @outcome {
    :used(_, complaint) => complaint
    :failed(_, complaint) | :rejected(complaint) => complaint
  }
}

// `earlier` is the meals of this loan so far, which are all that the cook remembers.
pub fn serve(trial: Trial, earlier: [Meal]) -> Meal {
  // This is the whole rule. The claims after it name the harms that the rule mustn't allow.
  claim is_served(result, trial, earlier)

  // A meal counts as the prototype's only if her pot and her fuel fit it, and the dish came out.
  claim if result.outcome is :used(firing, _) {
    firing == trial.new and firing.doneness is :done and fits(trial)
  }

  // A complaint is fair to this meal or to an earlier one, whatever was saved before.
  claim if result.complaint() is some(why) {
    is_fair(why, trial, trial) or earlier.any(meal => {
      remembered(meal, trial) is some(cited)
        and cited.need == why.need
        and is_fair(why, cited.trial, trial)
    })
  }

  // A stove that meets every need, and has never let her down with this dish, gets used.
  claim if every need: Need { trial.meets(need) } {
    result.outcome is :used(_, none)
      or earlier.any(meal => meal.dish() == result.dish() and meal.complaint() is not none)
  }

  // No grudge lasts forever. A stove that fits is lit again, however often it has been rejected.
  spec longest_grudge =
    earlier.count(meal => meal.outcome is not :rejected(_)) * trial.tolerance.days_before_retry
  claim if result.outcome is :rejected(why) and fits(trial) {
    trial.occasion.day < why.day + longest_grudge
  } by {
    letdowns_were_lit(earlier, trial)
  }

  Meal { occasion: trial.occasion, usual: trial.usual, outcome: choose(trial, earlier) }
}

fn choose(trial: Trial, earlier: [Meal]) -> Outcome {
  if grudge(trial, earlier) is some(held) {
    return :rejected(held.trial.complaint_about(held.need))
  }

  complaint = trial.complaint() else return :used(trial.new, none)
  match complaint.need.noticed {
    :before_lighting => :rejected(complaint)
    :when_dish_fails => :failed(trial.new, complaint)
    :after_cooking => :used(trial.new, complaint)
  }
}

// A meal for which she lit the prototype, and the need that it then failed to meet.
pub data Letdown { trial: Trial, need: Need }

// The letdown that still keeps her from trying this dish on the prototype. Each one makes her wait
// longer before she gives it another chance.
fn grudge(today: Trial, earlier: [Meal]) -> Letdown? {
  letdowns = earlier
    .filter_map(meal => meal.letdown(today))
    .filter(letdown => letdown.counts_at(today.occasion))
  latest = try letdowns.last()
  retry_day = latest.trial.occasion.day + letdowns.size * today.tolerance.days_before_retry
  if today.occasion.day < retry_day { latest } else { none }
}

fn Letdown.counts_at(self, occasion: Occasion) -> Bool {
  then = @trial.occasion
  then.potful.dish == occasion.potful.dish
    and (then.mealtime == occasion.mealtime or not @need.is_about_timing())
}

// This is the only place that allows for meals that an older build saved. It keeps their figures
// and not their words, and forgets a complaint that today's rules wouldn't make of those figures.
fn Meal.letdown(self, today: Trial) -> Letdown? {
  (:used(new, some(why)) | :failed(new, why)) = @outcome else return none
  trial = Trial { ..today, occasion: @occasion, new, usual: @usual }
  if trial.meets(why.need) { none } else { Letdown { trial, need: why.need } }
}

// The rest of this file is the spec of a cook's choice. It calls none of the functions that make
// that choice, so that a slip in one is caught.

pub spec fn is_served(meal: Meal, trial: Trial, earlier: [Meal]) -> Bool {
  opaque
  meal.occasion == trial.occasion
    and meal.usual == trial.usual
    and is_her_choice(meal.outcome, trial, earlier)
}

// She repeats her last letdown while her grudge lasts. Otherwise she goes by today's trial alone.
spec fn is_her_choice(outcome: Outcome, today: Trial, earlier: [Meal]) -> Bool {
  letdowns = earlier.filter_map(meal => remembered(meal, today)).filter(one => is_held(one, today))
  grudge_days = letdowns.size * today.tolerance.days_before_retry
  if letdowns.last() is some(latest)
      and today.occasion.day - latest.trial.occasion.day < grudge_days {
    outcome is :rejected(why) and why.need == latest.need and describes(why, latest.trial)
  } else {
    is_fresh_verdict(outcome, today)
  }
}

// She lit the stove and complained, and the meal's figures bear that out under today's rules. A
// rejection doesn't count, so a grudge can't keep itself going.
pub spec fn remembered(meal: Meal, today: Trial) -> Letdown? {
  (:used(new, some(why)) | :failed(new, why)) = meal.outcome else return none
  Trial { design, tolerance, .. } = today
  trial = Trial { design, tolerance, occasion: meal.occasion, new, usual: meal.usual }
  if not trial.meets(why.need) { Letdown { trial, need: why.need } } else { none }
}

// It was with today's dish, and wasn't over another mealtime's timing.
spec fn is_held(letdown: Letdown, today: Trial) -> Bool {
  then = letdown.trial.occasion
  is_other_timing =
    letdown.need is :ready_in_time | :left_alone and then.mealtime != today.occasion.mealtime
  then.potful.dish == today.occasion.potful.dish and not is_other_timing
}

// This names the needs itself, so that a slip in their `noticed` column is caught.
spec fn is_fresh_verdict(outcome: Outcome, trial: Trial) -> Bool {
  match outcome {
    :rejected(why) =>
      is_first_fault(why, trial) and why.need is :pot_fits | :steady_base | :fuel_fits
    :failed(firing, why) =>
      firing == trial.new and is_first_fault(why, trial) and why.need is :enough_heat | :gentle_heat
    :used(firing, some(why)) => firing == trial.new
      and is_first_fault(why, trial)
      and why.need is :ready_in_time | :clean_air | :left_alone | :thrift
    :used(firing, none) => firing == trial.new and every need: Need { trial.meets(need) }
  }
}

spec fn is_first_fault(why: Complaint, trial: Trial) -> Bool {
  describes(why, trial) and every need: Need { Int(need) >= Int(why.need) or trial.meets(need) }
}

// The complaint has this meal's dish and day, a need that wasn't met, and today's words for that.
pub spec fn describes(why: Complaint, cited: Trial) -> Bool {
  why.dish == cited.occasion.potful.dish
    and why.day == cited.occasion.day
    and not cited.meets(why.need)
    and if cited.reason(why.need) returns words { why.reason == words }
}

// It's true of the meal that it cites, and is about today's dish. It doesn't hold one mealtime's
// timing against another, or fault a load that outlasts the dish.
spec fn is_fair(why: Complaint, cited: Trial, today: Trial) -> Bool {
  describes(why, cited)
    and why.dish == today.occasion.potful.dish
    and (why.need is not :ready_in_time | :left_alone
      or cited.occasion.mealtime == today.occasion.mealtime)
    and (why.need is not :left_alone or cited.new.unattended_minutes < cited.new.minutes)
}

spec fn fits(trial: Trial) -> Bool {
  trial.meets(:pot_fits) and trial.meets(:steady_base) and trial.meets(:fuel_fits)
}

proof fn letdowns_were_lit(earlier: [Meal], today: Trial) {
  claim earlier.filter_map(meal => remembered(meal, today)).size
    <= earlier.count(meal => meal.outcome is not :rejected(_))

  if earlier.size > 0 { letdowns_were_lit(earlier[..earlier.size - 1], today) }
}
