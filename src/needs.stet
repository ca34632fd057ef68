// What a cook needs of a stove, and whether a prototype gives her that at one meal.
import json { Json }
import ./cooking { Firing }
import ./kitchen { Dish }
import ./stove { Design }
import ./village { Household, Occasion, PercentOfUsual, Tolerance }

// When a cook finds out that a need isn't met.
pub type Noticed = before_lighting | when_dish_fails | after_cooking

// She checks these in order, and complains of the first that isn't met.
pub table Need  | noticed: Noticed | wish: Str {
  pot_fits      | :before_lighting | "a stove that her pot sits on"
  steady_base   | :before_lighting | "a stove that won't tip"
  fuel_fits     | :before_lighting | "a firebox that takes her fuel"
  enough_heat   | :when_dish_fails | "a stronger fire"
  gentle_heat   | :when_dish_fails | "a fire that she can turn down"
  ready_in_time | :after_cooking   | "the meal to be ready in time"
  clean_air     | :after_cooking   | "less smoke"
  left_alone    | :after_cooking   | "a fire that she can leave"
  thrift        | :after_cooking   | "a stove that spares her fuel"
}

// These depend on how long she has, and how long she's away, which differ between mealtimes.
pub fn Need.is_about_timing(self) -> Bool { self is :ready_in_time | :left_alone }

// A stove's pot rests reach inward, so they hold a pot that's this much narrower than the firebox.
const pot_rests_cm = 4

// A stove tips under stirring unless it's this much of the pot's width, counting its walls.
const steady_base_percent = 60

// One meal, as it would go on the prototype and on the old stove.
pub data Trial {
  design: Design,
  occasion: Occasion,
  tolerance: Tolerance,
  new: Firing,
  usual: Firing,
}

pub fn Trial.of(design: Design, home: Household, occasion: Occasion) -> Trial {
  // Both stoves cook the same potful, and it's this cook who judges them.
  claim result.design == design
    and result.occasion == occasion
    and result.tolerance == home.tolerance
  claim result.new == cooking.cook(design, occasion.potful)
  claim result.usual == cooking.cook(home.old_stove.design, occasion.potful)

  Trial {
    design,
    occasion,
    tolerance: home.tolerance,
    new: cooking.cook(design, occasion.potful),
    usual: cooking.cook(home.old_stove.design, occasion.potful),
  }
}

pub fn Trial.meets(self, need: Need) -> Bool {
  potful = @occasion.potful
  match need {
    :pot_fits => @design.firebox_cm <= potful.pot.width_cm + pot_rests_cm
    :steady_base => @base_mm() * 10 >= potful.pot.width_cm * steady_base_percent
    :fuel_fits => @design.firebox_cm >= potful.fuel.piece_cm
    :enough_heat => @new.doneness is not :undercooked
    :gentle_heat => @new.doneness is not :scorched
    :ready_in_time => @new.minutes <= @minutes_allowed()
    :clean_air => is_within(@new.heat.smoke_j, @usual.heat.smoke_j, @tolerance.smoke_percent)
    :left_alone => @new.unattended_minutes >= min(@minutes_away(), @new.minutes)
    :thrift => is_within(@new.fuel_g, @usual.fuel_g, @tolerance.fuel_percent)
  }
}

// The claims ask `meets` about any trial at all, so this mustn't overflow.
fn is_within(amount: Size, usual: Size, percent: PercentOfUsual) -> Bool {
  i128(amount) * 100 <= i128(usual) * percent
}

fn Trial.base_mm(self) -> Int { @design.firebox_cm * 10 + 2 * @design.wall_mm }

// On a hard day, she doesn't hold the prototype to a schedule that her old stove would miss too.
fn Trial.minutes_allowed(self) -> Int { max(@occasion.minutes_allowed, @usual.minutes) }

fn Trial.minutes_away(self) -> Int { min(@occasion.minutes_away, @usual.unattended_minutes) }

// A need that the prototype failed to meet for a dish, and what the cook saw on that day.
pub data Complaint { dish: Dish, need: Need, day: Int, reason: Text }
pub Complaint is Json

pub fn Trial.complaint(self) -> Complaint? {
  claim if result is some(found) {
    found.dish == @occasion.potful.dish and found.day == @occasion.day and not @meets(found.need)
  }

  // It's the first need that isn't met.
  claim if result is some(found) {
    every need: Need {
      if Int(need) < Int(found.need) { @meets(need) }
    }
  }

  claim if result is none {
    every need: Need { @meets(need) }
  }

  // She only faults a fire that would have needed feeding while she was away.
  claim if result?.need == :left_alone {
    @new.unattended_minutes < min(@new.minutes, @occasion.minutes_away)
  }

  @complaint_about(try Need.all.first_where(need => not @meets(need)))
}

pub fn Trial.complaint_about(self, unmet: Need) -> Complaint {
  Complaint { dish: @occasion.potful.dish, need: unmet, day: @occasion.day, reason: @reason(unmet) }
}

pub fn Trial.reason(self, unmet: Need) -> Text {
  "For {@occasion.potful.dish.name.replace("_", " ")} she needs {unmet.wish}: {@evidence(unmet)}."
}

fn Trial.evidence(self, unmet: Need) -> Text {
  potful = @occasion.potful
  match unmet {
    :pot_fits => "her {potful.pot.width_cm} cm pot falls into the {@design.firebox_cm} cm firebox"
    :steady_base => "her {potful.pot.width_cm} cm pot rocks on a base of {@base_mm()} mm"
    :fuel_fits => "the pieces need {potful.fuel.piece_cm} cm, and it has {@design.firebox_cm}"
    :enough_heat => "it hadn't begun to cook after {@new.minutes} minutes"
    :gentle_heat => "it scorched on the lowest flame"
    :ready_in_time => {
      late = "it took {@new.minutes} minutes, and she had {@occasion.minutes_allowed}"
      if @usual.minutes <= @occasion.minutes_allowed { return late }
      "{late} (her old stove takes {@usual.minutes})"
    }
    :clean_air => {
      percent = (@new.heat.smoke_j * 100).ceil_div(@usual.heat.smoke_j)
      "it smoked {percent}% as much as her old stove, and she puts up with {@tolerance.smoke_percent}%"
    }
    :left_alone => {
      away = @occasion.minutes_away
      short = "a load lasted {@new.unattended_minutes} minutes, and she's away for {away}"
      if @usual.unattended_minutes >= away { return short }
      "{short} (her old stove's lasts {@usual.unattended_minutes})"
    }
    :thrift => {
      burned = "it burned {@new.fuel_g} g, where her old stove burns {@usual.fuel_g} g"
      "{burned}, and she puts up with {@tolerance.fuel_percent}% of that"
    }
  }
}
