// The limits, and the bodies that the scripts fill them with.

pub const max_prototypes = 1_000
pub const max_loans = 500
pub const max_villages = 20
pub const max_households = 12

pub fn household_id(number: Int) -> Text { "a".repeat(20 - number) + "b".repeat(number) }

// Every list and text is at its limit, and the text is escaped, as many clients send it.
pub fn largest_village() -> Text {
  flame = `\ud83d\udd25`
  name = `"name":"` + flame.repeat(80) + `"`
  dish = `{"dish":"githeri","pot":"clay_pot","minutes_allowed":600,"minutes_away":120}`
  sittings = ["breakfast", "lunch", "supper"].map(mealtime => {
    `{"mealtime":"` + mealtime + `","dishes":[` + List.filled(7, dish).join(",") + "]}"
  })

  rest = [
    `"story":"` + flame.repeat(500) + `"`,
    `"people":5,"fuel":"split_wood","rainy_days_percent":20`,
    `"old_stove":{` + name,
    `"design":{"wall_mm":2,"firebox_cm":24,"air_opening_cm2":200,"pot_gap_mm":45}}`,
    `"tolerance":{"smoke_percent":300,"fuel_percent":300,"days_before_retry":14}`,
    `"schedule":[` + sittings.join(",") + "]",
  ].join(",")

  households =
    List.filled_by(max_households, at => `{"id":"` + household_id(at) + `",` + rest + "}")
  `{` + name + `,"households":[` + households.join(",") + "]}"
}
