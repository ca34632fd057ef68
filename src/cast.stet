// The original six households. Each is written to punish a different blind spot in a design.
// `Stay.upgrade` gives these to old stays, so a change here has to be accepted (stet doc SCHEMAS).
import ./kitchen { Dish, Pot }
import ./stove { Design }
import ./village { Habit, Household, OldStove, Sitting, Tolerance }

pub type Original = wanjiku | akinyi | naserian | mwende | amina | chebet

pub fn households() -> List<Household> { Original.all.map(household) }

pub fn household(cook: Original) -> Household {
  claim result.id == cook.name

  match cook {
    :wanjiku => wanjiku
    :akinyi => akinyi
    :naserian => naserian
    :mwende => mwende
    :amina => amina
    :chebet => chebet
  }
}

// The old stoves go through the same model as the prototypes, as the designs that act most like
// them.
const three_stones = OldStove {
  name: "three-stone fire",
  design: Design { wall_mm: 2, firebox_cm: 24, air_opening_cm2: 200, pot_gap_mm: 45 },
}

const close_stones = OldStove {
  name: "three stones, set close",
  design: Design { wall_mm: 2, firebox_cm: 19, air_opening_cm2: 140, pot_gap_mm: 35 },
}

const mud_stove = OldStove {
  name: "built-in mud stove",
  design: Design { wall_mm: 100, firebox_cm: 22, air_opening_cm2: 150, pot_gap_mm: 35 },
}

const metal_jiko = OldStove {
  name: "scrap-metal jiko",
  design: Design { wall_mm: 2, firebox_cm: 24, air_opening_cm2: 120, pot_gap_mm: 20 },
}

const wanjiku = Household {
  id: "wanjiku",
  story: "Wanjiku picks tea above Nyeri. Breakfast can't be late, and her githeri has to simmer while she works in the garden.",
  people: 5,
  fuel: :split_wood,
  rainy_days_percent: 20,
  old_stove: three_stones,
  tolerance: Tolerance { smoke_percent: 120, fuel_percent: 120, days_before_retry: 4 },
  schedule: daily(
    breakfast: [habit(:chai, :small_sufuria, 16)],
    lunch: [habit(:githeri, :clay_pot, 180, away: 15), habit(:sukuma_wiki, :sufuria, 30)],
    supper: [
      habit(:ugali, :sufuria, 35),
      habit(:ugali, :sufuria, 35),
      habit(:chapati, :griddle, 45),
    ],
  ),
}

const akinyi = Household {
  id: "akinyi",
  story: "Akinyi feeds her family and a boat's crew at Homa Bay. Her big sufuria needs a strong fire and a stove that won't tip.",
  people: 11,
  fuel: :split_wood,
  rainy_days_percent: 15,
  old_stove: three_stones,
  tolerance: Tolerance { smoke_percent: 150, fuel_percent: 110, days_before_retry: 3 },
  schedule: daily(
    breakfast: [habit(:uji, :sufuria, 45), habit(:chai, :sufuria, 35)],
    lunch: [habit(:fish_stew, :large_sufuria, 50)],
    supper: [habit(:ugali, :large_sufuria, 40)],
  ),
}

const naserian = Household {
  id: "naserian",
  story: "Naserian carries acacia branches home in Kajiado, and has no axe to split them. Her house has one small window.",
  people: 7,
  fuel: :branches,
  rainy_days_percent: 5,
  old_stove: three_stones,
  tolerance: Tolerance { smoke_percent: 100, fuel_percent: 110, days_before_retry: 5 },
  schedule: daily(
    breakfast: [habit(:chai, :sufuria, 25)],
    lunch: [habit(:uji, :sufuria, 45)],
    supper: [habit(:ugali, :sufuria, 45), habit(:githeri, :sufuria, 170)],
  ),
}

const mwende = Household {
  id: "mwende",
  story: "Mwende cooks for two grandchildren in Kitui, on cobs from her own maize. She has time to spare, but her small pots scorch easily.",
  people: 3,
  fuel: :maize_cobs,
  rainy_days_percent: 5,
  old_stove: close_stones,
  tolerance: Tolerance { smoke_percent: 110, fuel_percent: 130, days_before_retry: 7 },
  schedule: daily(
    breakfast: [habit(:uji, :small_sufuria, 45)],
    lunch: [habit(:githeri, :clay_pot, 200), habit(:sukuma_wiki, :small_sufuria, 40)],
    supper: [habit(:rice, :small_sufuria, 60), habit(:ugali, :sufuria, 50)],
  ),
}

const amina = Household {
  id: "amina",
  story: "Amina comes home late from her stall to one room in Kibera. She buys charcoal by the tin, and notices every lump.",
  people: 4,
  fuel: :charcoal,
  rainy_days_percent: 15,
  old_stove: metal_jiko,
  tolerance: Tolerance { smoke_percent: 100, fuel_percent: 100, days_before_retry: 3 },
  schedule: daily(
    breakfast: [habit(:chai, :small_sufuria, 18)],
    lunch: [habit(:rice, :small_sufuria, 40, away: 25), habit(:sukuma_wiki, :sufuria, 20)],
    supper: [
      habit(:chapati, :griddle, 35),
      habit(:ugali, :sufuria, 28),
      habit(:fish_stew, :sufuria, 40),
    ],
  ),
}

const chebet = Household {
  id: "chebet",
  story: "Chebet teaches in rainy Kericho, where the wood is damp more often than not. Her mud stove is already hard to beat.",
  people: 6,
  fuel: :split_wood,
  rainy_days_percent: 60,
  old_stove: mud_stove,
  tolerance: Tolerance { smoke_percent: 110, fuel_percent: 105, days_before_retry: 2 },
  schedule: daily(
    breakfast: [habit(:chai, :sufuria, 18), habit(:uji, :sufuria, 28)],
    lunch: [habit(:sukuma_wiki, :sufuria, 20), habit(:rice, :sufuria, 40)],
    supper: [
      habit(:ugali, :sufuria, 35),
      habit(:ugali, :sufuria, 35),
      habit(:githeri, :clay_pot, 170, away: 18),
    ],
  ),
}

fn daily(breakfast: List<Habit>, lunch: List<Habit>, supper: List<Habit>) -> List<Sitting> {
  [
    Sitting { mealtime: :breakfast, dishes: breakfast },
    Sitting { mealtime: :lunch, dishes: lunch },
    Sitting { mealtime: :supper, dishes: supper },
  ]
}

fn habit(dish: Dish, pot: Pot, minutes: Size, away: Size = 0) -> Habit {
  Habit { dish, pot, minutes_allowed: minutes, minutes_away: away }
}
