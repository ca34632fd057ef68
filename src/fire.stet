// How a stove's measurements shape the fire in it. The coefficients are invented, and are tuned so
// that each measurement does harm at both of its extremes.
import ./heat { Permille, Shares }
import ./kitchen { Fuel, Pot }
import ./stove { Design }

// How much fire each cm² of draft can feed.
const watts_per_draft_cm2 = 80

// Air beyond this much of what the fuel needs only fans and cools the flames.
const ample_air_percent = 120

// In a narrower gap, the pot puts out the flames before they've finished burning.
const quenching_gap_mm = 16

// Thinner walls don't keep the firebox hot enough to burn its smoke.
const insulating_wall_mm = 30

// The share of the heat that cold walls take.
const cold_wall_permille = 420

pub data Fire {
  high_watts: Size,
  low_watts: Size,  // The cook can't turn it down any further.
  unburned: Permille,
  warm_wall_leak: Permille,
  wall_capacity_j: Int,  // The walls are warm once they've taken this much.
  pot_capture: Permille,
} where low_watts <= high_watts and wall_capacity_j > 0

pub fn light(design: Design, fuel: Fuel, pot: Pot) -> Fire {
  // Every fire is strong enough to warm a pot, and too small for a meal's sums to overflow.
  claim 80 <= result.high_watts <= 20_000 and result.low_watts >= 1
  claim result.unburned <= 600 and result.pot_capture >= 5
  claim result.warm_wall_leak <= cold_wall_permille and result.wall_capacity_j <= 5_000_000

  // A wider bed of fuel is also piled deeper.
  fuel_watts = design.firebox_cm * fuel.watts_per_cm * (design.firebox_cm + 24) / 44
  air_watts = draft_cm2(design) * watts_per_draft_cm2
  air_percent = air_watts * 100 / fuel_watts
  excess_air = max(air_percent - ample_air_percent, 0)
  high_watts = min(fuel_watts, air_watts)
  Fire {
    high_watts,
    // This is a quarter of full power, and more where a strong draft keeps fanning the fire.
    low_watts: high_watts * (150 + excess_air) / (600 + excess_air),
    unburned: unburned(design, fuel, air_percent),
    warm_wall_leak: cold_wall_permille * 12 / (12 + design.wall_mm),
    // This grows with the area of the ring of clay.
    wall_capacity_j: (design.firebox_cm * 10 + design.wall_mm) * design.wall_mm * 70,
    pot_capture: pot_capture(design, pot, excess_air),
  }
}

// Air comes in by the opening and leaves by the ring under the pot, so the tighter of the two
// counts for most.
fn draft_cm2(design: Design) -> Int {
  claim 1 <= result <= 500

  inlet = design.air_opening_cm2
  outlet = design.firebox_cm * design.pot_gap_mm * 314 / 1000
  inlet * outlet / (inlet * inlet + outlet * outlet).isqrt()
}

fn unburned(design: Design, fuel: Fuel, air_percent: Int) -> Permille {
  choked = max(100 - air_percent, 0) * 3
  quenched = max(quenching_gap_mm - design.pot_gap_mm, 0) * 10
  chilled = max(insulating_wall_mm - design.wall_mm, 0)
  fuel.unburned_permille + choked + quenched + chilled
}

// Hot gas gives the pot most when it's pressed close, can't miss the pot, and isn't diluted.
fn pot_capture(design: Design, pot: Pot, excess_air: Int) -> Permille {
  require 0 <= excess_air <= 5_000
  claim result >= 5

  pot_area = pot.width_cm * pot.width_cm
  close = 520 * 80 / (80 + design.pot_gap_mm)
  covered = close * pot_area / (pot_area + design.firebox_cm * design.firebox_cm / 3)
  undiluted = covered * 700 / (700 + excess_air)
  undiluted * pot.uptake_percent / 100
}

// Where the fuel's energy goes, once the walls have taken `walls_j`.
pub fn Fire.shares(self, walls_j: Size) -> Shares {
  claim result.unburned == @unburned and result.pot == @pot_capture
  claim if @warm_wall_leak <= cold_wall_permille { result.walls <= cold_wall_permille }

  room_left = max(@wall_capacity_j - walls_j, 0)
  soaking = (cold_wall_permille - @warm_wall_leak) * room_left / @wall_capacity_j
  Shares { unburned: @unburned, walls: @warm_wall_leak + soaking, pot: @pot_capture }
}
