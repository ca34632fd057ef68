// Cooks one potful on one stove, a minute at a time, starting from cold.
import json { Json }
import ./fire { Fire }
import ./heat { Heat, Shares }
import ./kitchen { Potful }
import ./stove { Design }

// From 20 °C to 95 °C, where water boils in the highlands.
const degrees_to_boil = 75
const food_joules_per_gram_degree = 4
const joules_to_evaporate_gram = 2_260

pub type WaitMinutes = Int where 1 <= it <= 240

// A cook gives up on a pot that isn't cooking after this long.
pub const longest_wait_minutes = 60

// How much fuel a firebox holds, for each square of its width in cm.
const load_mg_per_cm2 = 400

pub type Doneness = done | undercooked | scorched

// What happened when a stove was lit under a pot.
pub data Firing {
  doneness: Doneness,
  fuel_g: Size,
  minutes: Size,
  unattended_minutes: Size,  // How long one load of fuel lasted.
  heat: Heat,
}

pub Firing is Json

// Only tests pass `patience`, to stand in for a cook who waits longer or gives up sooner.
pub fn cook(
  design: Design,
  potful: Potful,
  patience: WaitMinutes = longest_wait_minutes,
) -> Firing {
  // A panic here would stop a loan's days for good.
  claim never panics

  // No more heat arrives anywhere than was in the fuel that the cook is charged for.
  claim result.heat.pot_j + result.heat.walls_j + result.heat.air_j
    <= result.fuel_g * 1000 * potful.fuel.joules_per_mg

  // Nor is she charged for fuel that wasn't burned, beyond rounding up to a gram.
  claim result.fuel_g == result.heat.fuel_j.ceil_div(1000 * potful.fuel.joules_per_mg)

  // She never gives up early.
  claim if result.doneness is :undercooked { result.minutes >= patience }

  // No dish is done on less heat or time than it takes.
  claim if result.doneness is :done {
    result.heat.pot_j >= joules_to_boil(potful) + potful.dish.minutes * potful.dish.watts * 60
      and result.minutes >= potful.dish.minutes
  }

  Potful { dish, portions, pot, fuel } = potful
  lit = fire.light(design, fuel, pot)
  boiling_j = joules_to_boil(potful)
  demand_j = (pot.loss_watts + dish.watts) * 60  // for each minute of cooking

  var account = Heat(), fuel_mg = 0, held_j = 0, surplus_j = 0, waited = 0, cooked = 0
  while cooked < dish.minutes {
    invariant account.fuel_j == fuel_mg * fuel.joules_per_mg
    invariant held_j >= 0 and account.pot_j >= held_j + cooked * dish.watts * 60

    // Each minute burns some fuel, and under 1.3 MJ of it, so nothing overflows or divides by zero.
    invariant 0 <= waited <= patience and 0 <= cooked <= dish.minutes
    invariant waited + cooked <= fuel_mg and account.fuel_j <= (waited + cooked) * 1_300_000
    invariant 0 <= surplus_j <= account.pot_j and held_j <= boiling_j

    is_hot = held_j == boiling_j
    shares = lit.shares(account.walls_j)
    watts = if is_hot { simmering_watts(lit, shares, demand_j) } else { lit.high_watts }
    burned_mg = (watts * 60).ceil_div(fuel.joules_per_mg)
    var next = account
    next.burn(burned_mg * fuel.joules_per_mg, shares)
    gained_j = next.pot_j - account.pot_j
    is_cooking = is_hot and gained_j >= demand_j
    if not is_cooking and waited >= patience { break }

    account = next
    fuel_mg += burned_mg
    if is_cooking {
      cooked += 1
      surplus_j += gained_j - demand_j
    } else {
      // The pot sheds more as it warms, and gets no hotter than boiling.
      waited += 1
      held_j = min(held_j + gained_j - pot.loss_watts * 60 * held_j / boiling_j, boiling_j)
    }
  }

  is_dry = surplus_j > portions * dish.spare_water_g * joules_to_evaporate_gram
  Firing {
    doneness: if cooked < dish.minutes { :undercooked } else if is_dry { :scorched } else { :done },
    fuel_g: fuel_mg.ceil_div(1000),
    minutes: waited + cooked,
    unattended_minutes: load_mg(design) * (waited + cooked) / fuel_mg,
    heat: account,
  }
}

fn joules_to_boil(potful: Potful) -> Int {
  food_g = potful.portions * potful.dish.grams
  (food_g * food_joules_per_gram_degree + potful.pot.joules_per_degree) * degrees_to_boil
}

// The cook aims 5% over what the dish takes, as nearly as the stove lets her.
fn simmering_watts(lit: Fire, shares: Shares, demand_j: Int) -> Size {
  wanted = lit.high_watts * demand_j * 105 / (shares.to_pot(lit.high_watts * 60) * 100)
  wanted.clamp(lit.low_watts, lit.high_watts)
}

fn load_mg(design: Design) -> Int { design.firebox_cm * design.firebox_cm * load_mg_per_cm2 }
