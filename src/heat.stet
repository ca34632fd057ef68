// The account of where a fuel's energy went, in whole joules.
import json { Json }
import server/store

pub type Permille = Int where 0 <= it <= 1000

// Each of these is a share of what the one before it left. The rest warms the air.
pub data Shares { unburned: Permille, walls: Permille, pot: Permille }

pub type Heat {
  pub readonly fuel_j: Size = 0,
  pub readonly pot_j: Size = 0,
  pub readonly walls_j: Size = 0,
  pub readonly air_j: Size = 0,
  pub readonly smoke_j: Size = 0,  // This left unburned, and never became heat.
}
  claim @pot_j + @walls_j + @air_j <= @fuel_j
  claim @pot_j + @walls_j + @air_j + @smoke_j == @fuel_j

pub Heat is Json
pub Heat is store.Row

pub fn Heat.new() -> Heat { Heat {} }

pub fn Heat.burn(edit self, fuel_j: Size, shares: Shares) {
  claim @fuel_j == old @fuel_j + fuel_j
  claim @pot_j >= old @pot_j and @walls_j >= old @walls_j

  smoke = share_of(fuel_j, shares.unburned)
  walls = share_of(fuel_j - smoke, shares.walls)
  pot = share_of(fuel_j - smoke - walls, shares.pot)
  @fuel_j += fuel_j
  @smoke_j += smoke
  @walls_j += walls
  @pot_j += pot
  @air_j += fuel_j - smoke - walls - pot
}

// How much of `amount`, in joules or in watts, reaches the pot.
pub fn Shares.to_pot(self, amount: Size) -> Size {
  claim result <= amount

  // Some of even the feeblest fire's minute gets there.
  claim if amount >= 4_800 and @unburned <= 600 and @walls <= 500 and @pot >= 5 { result > 0 }

  share_of(share_of(share_of(amount, 1000 - @unburned), 1000 - @walls), @pot)
}

fn share_of(amount: Size, share: Permille) -> Size {
  claim result <= amount

  amount * share / 1000
}

test "each share is taken from what the one before it left" {
  shares = Shares { unburned: 100, walls: 200, pot: 250 }
  var heat = Heat()
  heat.burn(10_000, shares)
  expect heat == Heat { fuel_j: 10_000, smoke_j: 1_000, walls_j: 1_800, pot_j: 1_800, air_j: 5_400 }
  expect shares.to_pot(10_000) == 1_800
}
