// The fuels and pots that households own, and the dishes that they cook.

// - `joules_per_mg` is the same number as MJ/kg.
// - `watts_per_cm` is how fast a 20 cm firebox burns with enough air, for each cm of its width.
// - `unburned_permille` leaves as smoke even from a perfect fire.
// - `piece_cm` is the narrowest firebox that takes the fuel without more chopping.
pub table Fuel  | joules_per_mg: Int | watts_per_cm: Int | unburned_permille: Int | piece_cm: Int {
  split_wood    | 16                 | 300               | 20                     | 10
  damp_wood     | 13                 | 250               | 50                     | 10
  branches      | 16                 | 280               | 25                     | 17
  damp_branches | 13                 | 235               | 55                     | 17
  maize_cobs    | 15                 | 320               | 40                     | 13
  damp_cobs     | 12                 | 265               | 70                     | 13
  charcoal      | 29                 | 170               | 15                     | 8
}

pub table after_rain(fuel: Fuel) -> Fuel {
  :split_wood or :damp_wood   => :damp_wood
  :branches or :damp_branches => :damp_branches
  :maize_cobs or :damp_cobs   => :damp_cobs
  :charcoal                   => :charcoal
}

// - `joules_per_degree` warms the empty pot.
// - `loss_watts` is what it sheds to the room once it's hot enough to cook.
// - `uptake_percent` is how well it takes heat from the flames, where aluminum is 100.
pub table Pot   | width_cm: Int | joules_per_degree: Int | loss_watts: Int | uptake_percent: Int {
  small_sufuria | 20            | 300                    | 110             | 100
  sufuria       | 28            | 600                    | 200             | 100
  large_sufuria | 38            | 1200                   | 340             | 100
  clay_pot      | 26            | 2400                   | 150             | 80
  griddle       | 28            | 2000                   | 330             | 100
}

// - `grams` is one portion, with its water.
// - Once it's hot, the dish has to be given `watts` for `minutes`.
// - It scorches if heat beyond that boils away more than `spare_water_g` for each portion.
pub table Dish | grams: Int | minutes: Int | watts: Int | spare_water_g: Int {
  chai         | 350        | 3            | 100        | 200
  uji          | 400        | 12           | 100        | 25
  ugali        | 450        | 12           | 600        | 60
  sukuma_wiki  | 180        | 10           | 300        | 25
  rice         | 350        | 22           | 50         | 25
  githeri      | 600        | 120          | 100        | 150
  chapati      | 100        | 25           | 520        | 30
  fish_stew    | 350        | 25           | 150        | 50
}

pub type Portions = Int where 1 <= it <= 30

// One pot of food, and the fuel that's at hand to cook it.
pub data Potful { dish: Dish, portions: Portions, pot: Pot, fuel: Fuel }
