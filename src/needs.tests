import ./cast { Original }
import ./heat { Heat, Shares }
import ./samples { roaring, rocket }

fn sized(wall_mm: Int, firebox_cm: Int, air_opening_cm2: Int, pot_gap_mm: Int) -> Design {
  Design { wall_mm, firebox_cm, air_opening_cm2, pot_gap_mm }
}

// Tries a design on the first meal at which this household has the dish.
fn trial(id: Original, dish: Dish, design: Design) -> Trial {
  home = cast.household(id)
  meals = [1, 2, 3].flat_map(day => home.occasions(day))
  occasion = meals.first_where(meal => meal.potful.dish == dish) else panic("it's not on the menu")
  Trial.of(design, home, occasion)
}

fn unmet(id: Original, dish: Dish, design: Design) -> Need? {
  trial(id, dish, design).complaint()?.need
}

test "each need is the one that some stove fails" {
  expect unmet(:wanjiku, :chai, sized(30, 25, 150, 20)) == :pot_fits
  expect unmet(:akinyi, :ugali, rocket) == :steady_base
  expect unmet(:naserian, :chai, rocket) == :fuel_fits
  expect unmet(:wanjiku, :ugali, sized(30, 16, 20, 20)) == :enough_heat
  expect unmet(:mwende, :rice, roaring) == :gentle_heat
  expect unmet(:wanjiku, :chai, sized(30, 10, 60, 20)) == :ready_in_time
  expect unmet(:naserian, :chai, sized(30, 20, 100, 10)) == :clean_air
  expect unmet(:wanjiku, :githeri, sized(30, 14, 100, 20)) == :left_alone
  expect unmet(:amina, :chai, sized(30, 24, 500, 40)) == :thrift
  expect unmet(:wanjiku, :ugali, rocket) is none
}

test "she checks her needs in the order that README.md gives" {
  expect Need.all == [
    :pot_fits,
    :steady_base,
    :fuel_fits,
    :enough_heat,
    :gentle_heat,
    :ready_in_time,
    :clean_air,
    :left_alone,
    :thrift,
  ]
}

test "a stove that only just fits is accepted" {
  expect trial(:wanjiku, :chai, sized(30, 24, 150, 20)).meets(:pot_fits)
  expect trial(:naserian, :chai, sized(30, 17, 100, 20)).meets(:fuel_fits)
  expect trial(:akinyi, :ugali, sized(14, 20, 100, 20)).meets(:steady_base)
  expect not trial(:akinyi, :ugali, sized(13, 20, 100, 20)).meets(:steady_base)
}

test "a complaint's words name the dish, the need and what was seen" {
  expect trial(:akinyi, :fish_stew, rocket).complaint()?.reason
    == "For fish stew she needs a stove that won't tip: her 38 cm pot rocks on a base of 220 mm."
}

fn smoke(joules: Size) -> Heat {
  var account = Heat()
  account.burn(joules, Shares { unburned: 1000, walls: 0, pot: 0 })
  account
}

// Round figures, so that the tests below don't depend on the physics.
const old_firing = Firing {
  doneness: :done,
  fuel_g: 500,
  minutes: 20,
  unattended_minutes: 25,
  heat: smoke(1_000),
}

// This is at the limit of each need that she notices after cooking.
const borderline = Firing {
  doneness: :done,
  fuel_g: 550,
  minutes: 30,
  unattended_minutes: 15,
  heat: smoke(1_200),
}

// What Wanjiku says of her chai, which is cooked in a 20 cm pot on 10 cm pieces of wood.
fn reason(new: Firing, usual: Firing = old_firing, design: Design = rocket) -> Text? {
  chai = trial(:wanjiku, :chai, design).occasion
  occasion = Occasion { ..chai, minutes_allowed: 30, minutes_away: 15 }
  tolerance = Tolerance { smoke_percent: 120, fuel_percent: 110, days_before_retry: 4 }
  Trial { design, occasion, tolerance, new, usual }.complaint()?.reason
}

test "a stove that's rejected on sight is told which measurement is wrong" {
  expect reason(borderline, design: sized(10, 10, 100, 20)) is none
  expect reason(borderline, design: sized(10, 25, 100, 20))
    == "For chai she needs a stove that her pot sits on: her 20 cm pot falls into the 25 cm firebox."
  expect reason(borderline, design: sized(9, 10, 100, 20))
    == "For chai she needs a stove that won't tip: her 20 cm pot rocks on a base of 118 mm."
  expect reason(borderline, design: sized(30, 9, 100, 20))
    == "For chai she needs a firebox that takes her fuel: the pieces need 10 cm, and it has 9."
}

test "a failed dish's reason says how it failed" {
  expect reason(Firing { ..borderline, doneness: :undercooked, minutes: 62 })
    == "For chai she needs a stronger fire: it hadn't begun to cook after 62 minutes."
  expect reason(Firing { ..borderline, doneness: :scorched })
    == "For chai she needs a fire that she can turn down: it scorched on the lowest flame."
}

test "she grumbles one step past each limit, and gives the figures" {
  expect reason(borderline) is none
  expect reason(Firing { ..borderline, minutes: 31 })
    == "For chai she needs the meal to be ready in time: it took 31 minutes, and she had 30."
  expect reason(Firing { ..borderline, heat: smoke(1_201) })
    == "For chai she needs less smoke: it smoked 121% as much as her old stove, and she puts up with 120%."
  expect reason(Firing { ..borderline, unattended_minutes: 14 })
    == "For chai she needs a fire that she can leave: a load lasted 14 minutes, and she's away for 15."
  expect reason(Firing { ..borderline, fuel_g: 551 })
    == "For chai she needs a stove that spares her fuel: it burned 551 g, where her old stove burns 500 g, and she puts up with 110% of that."
}

test "a load has to last only until the dish is done" {
  expect reason(Firing { ..borderline, minutes: 12, unattended_minutes: 12 }) is none
  expect reason(Firing { ..borderline, minutes: 12, unattended_minutes: 11 })
    == "For chai she needs a fire that she can leave: a load lasted 11 minutes, and she's away for 15."
}

test "on a day when her old stove would miss her schedule, its times are the limits" {
  usual = Firing { ..old_firing, minutes: 40, unattended_minutes: 10 }
  expect reason(usual, usual) is none
  expect reason(Firing { ..usual, minutes: 41 }, usual)
    == "For chai she needs the meal to be ready in time: it took 41 minutes, and she had 30 (her old stove takes 40)."
  expect reason(Firing { ..usual, unattended_minutes: 9 }, usual)
    == "For chai she needs a fire that she can leave: a load lasted 9 minutes, and she's away for 15 (her old stove's lasts 10)."
}

test "no cook asks more of a prototype than her old stove gives her" {
  home = cast.household(each(Original.all))
  for day in 1..=365 {
    for occasion in home.occasions(day) {
      expect Trial.of(home.old_stove.design, home, occasion).complaint() is none
    }
  }
}

fn reason_on(day: Int, id: Original, meal: Size, design: Design) -> Text? {
  home = cast.household(id)
  Trial.of(design, home, home.occasions(day)[meal]).complaint()?.reason
}

// Chebet's third day has rain and guests, so her old stove misses her schedule too.
test "a late meal's reason gives the time that she really had" {
  expect reason_on(3, :chebet, 0, sized(105, 26, 467, 96))
    == "For chai she needs the meal to be ready in time: it took 31 minutes, and she had 18 (her old stove takes 20)."
}

test "a hungry fire's reason gives the time that she's really away" {
  expect reason_on(3, :chebet, 2, sized(57, 16, 95, 16))
    == "For githeri she needs a fire that she can leave: a load lasted 13 minutes, and she's away for 18 (her old stove's lasts 15)."
}

// No stove could have cooked it by then, since githeri simmers for two hours.
test "a weak fire isn't blamed for failing to cook githeri in an hour" {
  expect reason_on(1, :wanjiku, 1, sized(84, 10, 19, 17))
    == "For githeri she needs a stronger fire: it hadn't begun to cook after 60 minutes."
}

// Each way in which a reason may truthfully give a figure about this meal.
fn true_statements(tried: Trial) -> List<Text> {
  Trial { design, occasion, tolerance, new, usual } = tried
  [
    "her {occasion.potful.pot.width_cm} cm pot",
    "the {design.firebox_cm} cm firebox",
    "a base of {design.wall_mm + design.firebox_cm * 10 + design.wall_mm} mm",
    "the pieces need {occasion.potful.fuel.piece_cm} cm, and it has {design.firebox_cm}",
    "it hadn't begun to cook after {cooking.longest_wait_minutes} minutes",
    "it took {new.minutes} minutes",
    "she had {occasion.minutes_allowed}",
    "her old stove takes {usual.minutes}",
    "it smoked {(new.heat.smoke_j * 100).ceil_div(usual.heat.smoke_j)}% as much",
    "a load lasted {new.unattended_minutes} minutes",
    "she's away for {occasion.minutes_away}",
    "her old stove's lasts {usual.unattended_minutes}",
    "it burned {new.fuel_g} g",
    "her old stove burns {usual.fuel_g} g",
    "her old stove, and she puts up with {tolerance.smoke_percent}%",
    "she puts up with {tolerance.fuel_percent}% of that",
  ]
}

test "every figure in a reason is true of that meal" (design: Design, id: Original) {
  home = cast.household(id)
  for occasion in List.filled_by(28, day => day + 1).flat_map(day => home.occasions(day)) {
    tried = Trial.of(design, home, occasion)
    for need in Need.all.filter(each_need => not tried.meets(each_need)) {
      var unexplained = tried.evidence(need)
      for statement in true_statements(tried) { unexplained = unexplained.replace(statement, "…") }
      expect not unexplained.bytes.any(byte => byte.is_digit())
    }
  }
}

// The words for the limit that she judges this need by, if it has one.
fn limit_of(need: Need, tried: Trial) -> Text? {
  Trial { occasion, tolerance, .. } = tried
  match need {
    :pot_fits | :steady_base => "her {occasion.potful.pot.width_cm} cm pot"
    :fuel_fits => "the pieces need {occasion.potful.fuel.piece_cm} cm"
    :enough_heat => "after {cooking.longest_wait_minutes} minutes"
    :gentle_heat => none
    :ready_in_time => "she had {occasion.minutes_allowed}"
    :clean_air => "she puts up with {tolerance.smoke_percent}%"
    :left_alone => "she's away for {occasion.minutes_away}"
    :thrift => "she puts up with {tolerance.fuel_percent}% of that"
  }
}

test "every reason gives the limit that the stove missed" (
  design: Design,
  id: Original,
  tolerance: Tolerance,
) {
  home = Household { ..cast.household(id), tolerance }
  for occasion in [1, 2, 3].flat_map(day => home.occasions(day)) {
    tried = Trial.of(design, home, occasion)
    for need in Need.all.filter(each_need => not tried.meets(each_need)) {
      expect tried.evidence(need).contains(limit_of(need, tried) else continue)
    }
  }
}
