// Starts the built server on data that was saved when a name or a story could have any characters.
import json
import web
import ./helpers/before_wording { check_page, old_loan, prototype, saved, village }
import ./helpers/bodies { Entry, Made, NewEntry, NewLoan, Prototype }
import ./helpers/server { fast_days, log_in, restore, start, stop, wait_for_return }

// What that build showed.
const old_prototypes = `{"prototypes":[{"id":"0664949b735fd8077db391608d622369","name":" ","design":{"wall_mm":20,"firebox_cm":13,"air_opening_cm2":60,"pot_gap_mm":12},"bench":{"efficiency_percent":31,"boil":{"doneness":"done","fuel_g":356,"minutes":34,"unattended_minutes":6,"heat":{"fuel_j":5683104,"pot_j":1773204,"walls_j":902896,"air_j":2438696,"smoke_j":568308}}}}]}`
const old_village = `{"id":"0664949b7367a8c41c2abb43bb2d39b3","name":"a\u0000b","author":"ann","households":[{"id":"zawadi","story":"a\u001bb","people":5,"fuel":"split_wood","rainy_days_percent":0,"old_stove":{"name":"a\u0000b","design":{"wall_mm":2,"firebox_cm":24,"air_opening_cm2":200,"pot_gap_mm":45}},"tolerance":{"smoke_percent":300,"fuel_percent":300,"days_before_retry":5},"schedule":[{"mealtime":"breakfast","dishes":[{"dish":"chai","pot":"sufuria","minutes_allowed":12,"minutes_away":0}]},{"mealtime":"supper","dishes":[{"dish":"chai","pot":"sufuria","minutes_allowed":60,"minutes_away":0}]}]}]}`
const old_entries = `{"entries":[{"player":"ann","name":" ","design":{"wall_mm":20,"firebox_cm":13,"air_opening_cm2":60,"pot_gap_mm":12},"score":2,"households":[{"household":"zawadi","percent_saved":2}]}]}`

fn correct(api: web.Client, body: Str) -> web.Response {
  call = web.Request { method: "PATCH", body: :json(body) }
  :response(reply) =
    api.send("/prototypes/{prototype}", call) else panic("a correction got no reply")
  reply
}

fn read_old_names(api: web.Client) {
  check_page(api, "/prototypes", old_prototypes)
  check_page(api, "/villages/{village}", old_village)
  check_page(api, "/villages/{village}/entries", old_entries)
}

fn use_old_names(api: web.Client) {
  to_zawadi = NewLoan { prototype, household: "zawadi", village }
  new_loan = api.post_json<Made>("/loans", json.encode(to_zawadi)).id
  _ = wait_for_return(api, new_loan, 28, patience: 90s)
  entry = api.post_json<Entry>("/villages/{village}/entries", json.encode(NewEntry { prototype }))
  if entry.name != " " or entry.score != 27 { panic("the new entry is wrong") }

  for loan in [old_loan, new_loan] {
    _ = api.request("/loans/{loan}", web.Request { method: "DELETE" })
  }

  if json.decode<Prototype>(correct(api, `{"design":{"pot_gap_mm":16}}`).body).name != " " {
    panic("correcting a measurement didn't keep the old name")
  }

  if correct(api, `{"name":" "}`).status != 400 { panic("a blank name was accepted") }
  if json.decode<Prototype>(correct(api, `{"name":"Moto"}`).body).name != "Moto" {
    panic("the prototype wasn't renamed")
  }
}

fn main() {
  restore(saved)
  running = start([fast_days])
  api = log_in("ann")
  _ = wait_for_return(api, old_loan, 28)
  read_old_names(api)
  use_old_names(api)
  stop(running)
}
