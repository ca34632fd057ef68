// The workshop's test of a prototype, with dry, split wood and the same pot for every stove. It's
// the number that designers are tempted to chase, and it earns them nothing.
import json { Json }
import ./cooking { Firing }
import ./kitchen { Potful }
import ./stove { Design }

const five_liters = Potful { dish: :chai, portions: 14, pot: :sufuria, fuel: :split_wood }

pub data BenchTest { efficiency_percent: Int, boil: Firing }
pub BenchTest is Json

pub fn run(design: Design) -> BenchTest {
  claim 0 <= result.efficiency_percent <= 100

  boil = cooking.cook(design, five_liters)
  BenchTest { efficiency_percent: boil.heat.pot_j * 100 / boil.heat.fuel_j, boil }
}
