// Starts the built server on data that was saved when a name could have any characters, and a late
// breakfast was held against supper.
import exec
import io
import json { Json }
import settings
import tasks
import web

data Session is Json { token: Text }
data Total { used: Int, rejected: Int }
data Loan is Json { id: Text, is_out: Bool, total: Total }
data Named is Json { name: Text }
data Entry is Json { name: Text, score: Int }

// Ann has a prototype named " ", and a village with an entry of it. Her loan there is two days into
// four weeks, with a cook who has 12 minutes for chai at breakfast and 60 at supper.
const saved: [(Str, [u8])] = embed "before_wording/"
const prototype = "0664949b735fd8077db391608d622369"
const village = "0664949b7367a8c41c2abb43bb2d39b3"
const old_loan = "0664949d4d1560c73bae8e341eb67dfe"

// What that build showed.
const old_prototypes = `{"prototypes":[{"id":"0664949b735fd8077db391608d622369","name":" ","design":{"wall_mm":20,"firebox_cm":13,"air_opening_cm2":60,"pot_gap_mm":12},"bench":{"efficiency_percent":31,"boil":{"doneness":"done","fuel_g":356,"minutes":34,"unattended_minutes":6,"heat":{"fuel_j":5683104,"pot_j":1773204,"walls_j":902896,"air_j":2438696,"smoke_j":568308}}}}]}`
const old_village = `{"id":"0664949b7367a8c41c2abb43bb2d39b3","name":"a\u0000b","author":"ann","households":[{"id":"zawadi","story":"a\u001bb","people":5,"fuel":"split_wood","rainy_days_percent":0,"old_stove":{"name":"a\u0000b","design":{"wall_mm":2,"firebox_cm":24,"air_opening_cm2":200,"pot_gap_mm":45}},"tolerance":{"smoke_percent":300,"fuel_percent":300,"days_before_retry":5},"schedule":[{"mealtime":"breakfast","dishes":[{"dish":"chai","pot":"sufuria","minutes_allowed":12,"minutes_away":0}]},{"mealtime":"supper","dishes":[{"dish":"chai","pot":"sufuria","minutes_allowed":60,"minutes_away":0}]}]}]}`
const old_entries = `{"entries":[{"player":"ann","name":" ","design":{"wall_mm":20,"firebox_cm":13,"air_opening_cm2":60,"pot_gap_mm":12},"score":2,"households":[{"household":"zawadi","percent_saved":2}]}]}`
const old_second_day = `{"meals":[{"occasion":{"day":2,"mealtime":"breakfast","potful":{"dish":"chai","portions":5,"pot":"sufuria","fuel":"split_wood"},"minutes_allowed":12,"minutes_away":0},"outcome":"rejected","complaint":{"dish":"chai","need":"ready_in_time","day":1,"reason":"For chai she needs the meal to be ready in time: it took 15 minutes, and she had 12."},"saved_g":0,"old_stove":{"doneness":"done","fuel_g":293,"minutes":12,"unattended_minutes":9,"heat":{"fuel_j":4683696,"pot_j":695384,"walls_j":1632113,"air_j":2131391,"smoke_j":224808}}},{"occasion":{"day":2,"mealtime":"supper","potful":{"dish":"chai","portions":5,"pot":"sufuria","fuel":"split_wood"},"minutes_allowed":60,"minutes_away":0},"outcome":"rejected","complaint":{"dish":"chai","need":"ready_in_time","day":1,"reason":"For chai she needs the meal to be ready in time: it took 15 minutes, and she had 12."},"saved_g":0,"old_stove":{"doneness":"done","fuel_g":293,"minutes":12,"unattended_minutes":9,"heat":{"fuel_j":4683696,"pot_j":695384,"walls_j":1632113,"air_j":2131391,"smoke_j":224808}}}]}`

fn check_page(api: web.Client, path: Url, expected: Str) {
  if api.get(path).text() != expected { panic("what was saved reads differently") }
}

fn finished(api: web.Client, id: Str) -> Loan {
  for _ in 0..900 {
    loan = api.get_json<Loan>("/loans/{id}")
    if not loan.is_out { return loan }
    _ = tasks.sleep(100ms)
  }

  panic("the days aren't passing")
}

fn correct(api: web.Client, body: Str) -> web.Response {
  call = web.Request { method: "PATCH", body: :json(body) }
  :response(reply) =
    api.send("/prototypes/{prototype}", call) else panic("a correction got no reply")
  reply
}

fn read_old_data(api: web.Client) {
  // She rejected two suppers under the old rules, and cooks the other 26 and three breakfasts.
  if finished(api, old_loan).total != (Total { used: 29, rejected: 27 }) {
    panic("the old loan didn't follow the new rules from its next day")
  }

  check_page(api, "/prototypes", old_prototypes)
  check_page(api, "/villages/{village}", old_village)
  check_page(api, "/villages/{village}/entries", old_entries)
  check_page(api, "/loans/{old_loan}/days/2", old_second_day)
}

fn use_old_names(api: web.Client) {
  of_prototype = json.object().put("prototype", prototype).finish()
  to_zawadi =
    json.object().put("prototype", prototype).put("village", village).put("household", "zawadi")
  new_loan = finished(api, api.post_json<Loan>("/loans", to_zawadi.finish()).id).id
  entry = api.post_json<Entry>("/villages/{village}/entries", of_prototype)
  if entry != (Entry { name: " ", score: 27 }) { panic("the new entry is wrong") }

  for loan in [old_loan, new_loan] {
    _ = api.request("/loans/{loan}", web.Request { method: "DELETE" })
  }

  if json.decode<Named>(correct(api, `{"design":{"pot_gap_mm":16}}`).body).name != " " {
    panic("correcting a measurement didn't keep the old name")
  }

  if correct(api, `{"name":" "}`).status != 400 { panic("a blank name was accepted") }
  if json.decode<Named>(correct(api, `{"name":"Moto"}`).body).name != "Moto" {
    panic("the prototype wasn't renamed")
  }
}

fn main() {
  io.make_folders("data")
  for (name, contents) in saved { io.save("data/{name}", contents) }

  program = settings.program("PROGRAM") else panic("PROGRAM isn't set")
  options = exec.Start {
    output: :pipe,
    error: :inherit,
    settings: [exec.EnvVar { name: "DAY_SECONDS", value: "1" }],
    overrides: exec.any_environment(),
  }

  :started(server) = exec.start(program, options) else panic("the server didn't start")
  if Exec.stream(server, :output)?.next() is none { panic("the old data didn't open") }

  url = settings.url("URL") else panic("URL isn't set")
  var api = web.Client { site: web.site(url) }
  token = api.post_json<Session>("/login", `{"name":"ann","password":"ann password"}`).token
  api.auth = web.bearer_from_secret(copy token, url)
  read_old_data(api)
  use_old_names(api)
  _ = exec.stop(server, :term, 10s)
}
