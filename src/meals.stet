// How a cook chooses between the prototype and her old stove, and what comes of it.
import ./cooking { Firing }
import ./kitchen { Dish }
import ./needs { Complaint, Need, Trial }
import ./village { Occasion }

pub type Outcome =
  // The meal was cooked on the prototype, perhaps with a grumble.
  | used(Firing, Complaint?)
  // The dish failed on the prototype, and she began it again on her old stove.
  | failed(Firing, Complaint)
  // She chose her old stove, and never lit the prototype.
  | rejected(Complaint)

// `usual` is how the meal went on her old stove, or would have gone.
pub data Meal { occasion: Occasion, usual: Firing, outcome: Outcome }

pub fn Meal.dish(self) -> Dish { @occasion.potful.dish }

pub fn Meal.complaint(self) -> Complaint? {
  match @outcome {
    :used(_, complaint) => complaint
    :failed(_, complaint) | :rejected(complaint) => complaint
  }
}

// `earlier` is the meals of this loan so far, which are all that the cook remembers.
pub fn serve(trial: Trial, earlier: [Meal]) -> Meal {
  claim result.occasion == trial.occasion and result.usual == trial.usual

  // A meal counts as the prototype's only if her pot and her fuel fit it, and the dish came out.
  claim if result.outcome is :used(firing, _) {
    firing == trial.new
      and firing.doneness is :done
      and trial.meets(:pot_fits)
      and trial.meets(:steady_base)
      and trial.meets(:fuel_fits)
  }

  // A complaint is about this meal's dish. It's true today, or else it repeats an earlier one.
  claim if result.complaint() is some(complaint) {
    complaint.dish == result.dish()
      and ((complaint.day == trial.occasion.day and not trial.meets(complaint.need))
        or earlier.any(meal => repeats(complaint, meal)))
  }

  // She never holds one mealtime's timing against another, whatever was saved before.
  claim if result.complaint() is some(why) and why.need is :ready_in_time | :left_alone {
    (why.day == trial.occasion.day and not trial.meets(why.need)) or earlier.any(meal => {
      meal.occasion.mealtime == trial.occasion.mealtime and repeats(why, meal)
    })
  }

  // Nor does she fault a load that outlasts the dish, even from memory.
  claim if result.complaint() is some(why) and why.need is :left_alone {
    (why.day == trial.occasion.day and trial.new.unattended_minutes < trial.new.minutes)
      or earlier.any(meal => repeats(why, meal) and needed_feeding(meal))
  }

  // A stove that meets every need, and has never let her down with this dish, gets used.
  claim if every need: Need { trial.meets(need) } {
    result.outcome is :used(_, none) or earlier.any(meal => meal.complaint()?.dish == result.dish())
  }

  // She repeats her last letdown while her grudge lasts. Otherwise she goes by today's trial alone.
  claim is_served(result, trial, earlier)

  // No fault passes in silence.
  claim if result.complaint() is none {
    every need: Need { trial.meets(need) }
  }

  // No grudge lasts forever. A stove that fits is lit again, however often it has been rejected.
  spec longest_grudge =
    earlier.count(meal => meal.outcome is not :rejected(_)) * trial.tolerance.days_before_retry
  claim if result.outcome is :rejected(why)
      and trial.meets(:pot_fits)
      and trial.meets(:steady_base)
      and trial.meets(:fuel_fits) {
    trial.occasion.day < why.day + longest_grudge
  }

  Meal { occasion: trial.occasion, usual: trial.usual, outcome: choose(trial, earlier) }
}

// The words may differ, if an earlier build saved the meal.
spec fn repeats(complaint: Complaint, meal: Meal) -> Bool {
  meal.complaint() is some(first)
    and first.dish == complaint.dish
    and first.need == complaint.need
    and first.day == complaint.day
}

spec fn needed_feeding(meal: Meal) -> Bool {
  meal.outcome is :used(firing, _) | :failed(firing, _)
    and firing.unattended_minutes < firing.minutes
}

pub spec fn is_served(meal: Meal, trial: Trial, earlier: [Meal]) -> Bool {
  opaque
  meal.occasion == trial.occasion
    and meal.usual == trial.usual
    and is_her_choice(meal.outcome, trial, earlier)
}

spec fn is_her_choice(outcome: Outcome, trial: Trial, earlier: [Meal]) -> Bool {
  letdowns = earlier.filter(meal => is_letdown(meal, trial))
  if letdowns.last() is some(latest)
      and latest.complaint() is some(first)
      and trial.occasion.day - first.day < letdowns.size * trial.tolerance.days_before_retry {
    outcome is :rejected(why) and repeats(why, latest)
  } else {
    is_fresh_verdict(outcome, trial)
  }
}

// She lit the stove for this dish, and complained. A rejection doesn't count, so a grudge can't
// keep itself going. Nor does a complaint about another mealtime's timing, or one that the meal's
// own figures don't bear out under today's rules.
spec fn is_letdown(meal: Meal, today: Trial) -> Bool {
  (:used(new, some(why)) | :failed(new, why)) = meal.outcome else return false
  is_other_timing =
    why.need is :ready_in_time | :left_alone and meal.occasion.mealtime != today.occasion.mealtime
  is_met = Trial { ..today, occasion: meal.occasion, new, usual: meal.usual }.meets(why.need)
  why.dish == today.occasion.potful.dish and not is_other_timing and not is_met
}

// This names the needs itself, so that a slip in their `noticed` column is caught.
spec fn is_fresh_verdict(outcome: Outcome, trial: Trial) -> Bool {
  match outcome {
    :rejected(why) =>
      is_first_fault(why, trial) and why.need is :pot_fits | :steady_base | :fuel_fits
    :failed(firing, why) =>
      firing == trial.new and is_first_fault(why, trial) and why.need is :enough_heat | :gentle_heat
    :used(firing, some(why)) => firing == trial.new
      and is_first_fault(why, trial)
      and why.need is :ready_in_time | :clean_air | :left_alone | :thrift
    :used(firing, none) => firing == trial.new and every need: Need { trial.meets(need) }
  }
}

spec fn is_first_fault(complaint: Complaint, trial: Trial) -> Bool {
  complaint.dish == trial.occasion.potful.dish
    and complaint.day == trial.occasion.day
    and not trial.meets(complaint.need)
    and every need: Need { Int(need) >= Int(complaint.need) or trial.meets(need) }
}

fn choose(trial: Trial, earlier: [Meal]) -> Outcome {
  if grudge(trial, earlier) is some(remembered) { return :rejected(remembered) }

  complaint = trial.complaint() else return :used(trial.new, none)
  match complaint.need.noticed {
    :before_lighting => :rejected(complaint)
    :when_dish_fails => :failed(trial.new, complaint)
    :after_cooking => :used(trial.new, complaint)
  }
}

// The complaint that still keeps her from trying this dish on the prototype. Each letdown makes her
// wait longer before she gives it another chance.
fn grudge(trial: Trial, earlier: [Meal]) -> Complaint? {
  letdowns = earlier.filter(meal => meal.counts_against(trial))
  latest = try letdowns.last()
  (then, complaint) = try latest.recalled(trial)
  retry_day = complaint.day + letdowns.size * trial.tolerance.days_before_retry
  if trial.occasion.day >= retry_day { return none }
  Complaint { ..complaint, reason: then.reason(complaint.need) }
}

fn Meal.counts_against(self, today: Trial) -> Bool {
  (then, complaint) = @recalled(today) else return false
  complaint.dish == today.occasion.potful.dish
    and (@occasion.mealtime == today.occasion.mealtime or not complaint.need.is_about_timing())
    and not then.meets(complaint.need)
}

// The trial and the complaint, if she lit the prototype and it let her down. An earlier build may
// have saved the meal, so its figures are judged and put into words by today's rules.
fn Meal.recalled(self, today: Trial) -> (Trial, Complaint)? {
  (:used(new, some(complaint)) | :failed(new, complaint)) = @outcome else return none
  (Trial { ..today, occasion: @occasion, new, usual: @usual }, complaint)
}
