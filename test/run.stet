// Tries the built server, with real sockets and files. It starts in an empty folder, with the
// program's path in PROGRAM, a free port in PORT, and its address in URL.
import exec
import json { Json }
import settings
import tasks
import unix
import web
import ./helpers/largest {
  household_id, largest_village, max_households, max_loans, max_prototypes, max_villages,
  new_prototype,
}

data Join is Json { name: Text, password: Text, code: Text }
data Joined is Json { token: Text }
data Made is Json { id: Text }
data Prototype { id: Text, name: Text }
data Prototypes is Json { prototypes: List<Prototype> }
data Loan is Json { days_played: Int }
data Loans is Json { loans: List<Loan> }
data Total { meals: Int, saved_g: Int }
data Week { entry: Text, total: Total }
data Diary is Json { weeks: List<Week> }
data Saving { percent_saved: Int }
data Entry is Json { score: Int, households: List<Saving> }

const join_code = "jiko-2027"

fn program() -> exec.Command { settings.program("PROGRAM") else panic("PROGRAM isn't set") }

// A scene can't set a variable to the empty text.
fn try_empty_join_code() {
  options = exec.Start {
    settings: [exec.EnvVar { name: "JOIN_CODE", value: "" }],
    overrides: exec.any_environment(),
  }

  ended = exec.run(program(), options, timeout: 30s)
  if ended.status is not :exited(2) or not ended.error.contains("JOIN_CODE: is empty") {
    panic("an empty join code wasn't refused by name")
  }
}

// Starts the server, and waits until it says that it's ready.
fn start() -> exec.Child {
  options = exec.Start {
    output: :pipe,
    error: :inherit,
    settings: [
      exec.EnvVar { name: "DAY_SECONDS", value: "1" },
      exec.EnvVar { name: "JOIN_CODE", value: join_code },
    ],
    overrides: exec.any_environment(),
  }

  :started(server) = exec.start(program(), options) else panic("the server didn't start")
  if Exec.stream(server, :output)?.next() is none { panic("the server didn't start") }
  server
}

fn lend(api: web.Client, prototype: Str) -> Text {
  body = json.object().put("prototype", prototype).put("household", "wanjiku").put("weeks", 12)
  api.post_json<Made>("/loans", body.finish()).id
}

fn wait_for_day(api: web.Client, loan: Str, day: Int) {
  for _ in 0..300 {
    if api.get_json<Loan>("/loans/{loan}").days_played >= day { return }
    _ = tasks.sleep(100ms)
  }

  panic("the days aren't passing")
}

// Sets as many villages as a player can, and lends to all of the last. Returns that village and the
// last of its loans.
fn start_exercise(api: web.Client, prototype: Str) -> (Text, Text) {
  var village = "", loan = ""
  for _ in 0..max_villages {
    village = api.post_json<Made>("/villages", largest_village()).id
  }

  for at in 0..max_households {
    body = json.object().put("prototype", prototype).put("village", village)
    loan = api.post_json<Made>("/loans", body.put("household", household_id(at)).finish()).id
  }

  (village, loan)
}

fn hand_in(api: web.Client, village: Str, prototype: Str) {
  body = json.object().put("prototype", prototype).finish()
  entry = api.post_json<Entry>("/villages/{village}/entries", body)
  if entry.households.size != max_households { panic("the entry leaves a household out") }
  if entry.score != entry.households.sum(saving => saving.percent_saved) / max_households {
    panic("the entry's score isn't its households' average")
  }
}

// The player starts with one prototype, one loan that's back and the exercise's loans.
fn fill_quotas(api: web.Client, prototype: Str) {
  for _ in 1..max_prototypes { _ = api.post_json<Made>("/prototypes", new_prototype) }
  for _ in 1 + max_households..max_loans {
    _ = api.post_json<Loan>("/loans/{lend(api, prototype)}/recall", `{}`)
  }

  prototypes = api.get_json<Prototypes>("/prototypes").prototypes
  if prototypes.size != max_prototypes { panic("some prototypes aren't listed") }
  if api.get_json<Loans>("/loans?limit=200").loans.size != 200 { panic("the page isn't full") }
}

fn correct(api: web.Client, prototype: Str, body: Str) {
  _ = api.request("/prototypes/{prototype}", web.Request { method: "PATCH", body: :json(body) })
}

// Renames the prototype that has all the loans, and corrects every field of the newest one.
fn correct_full_account(api: web.Client, lent: Str) {
  name = `"name":"` + `\ud83d\udd25`.repeat(80) + `"`
  design = `"design":{"wall_mm":120,"firebox_cm":40,"air_opening_cm2":500,"pot_gap_mm":100}`
  newest = api.get_json<Prototypes>("/prototypes").prototypes[max_prototypes - 1].id
  correct(api, lent, `{` + name + "}")
  correct(api, newest, `{` + name + "," + design + "}")

  prototypes = api.get_json<Prototypes>("/prototypes").prototypes
  if prototypes.size != max_prototypes { panic("a correction added or removed a prototype") }
  if prototypes.filter(one => one.name == "🔥".repeat(80)).map(one => one.id) != [lent, newest] {
    panic("the corrected names aren't listed")
  }
}

fn main() {
  try_empty_join_code()

  url = settings.url("URL") else panic("URL isn't set")
  var api = web.Client { site: web.site(url) }, server = start()
  join = Join { name: "ann", password: "a long password", code: join_code }
  token = api.post_json<Joined>("/join", json.encode(join)).token
  api.auth = web.bearer_from_secret(copy token, url)
  prototype = api.post_json<Made>("/prototypes", new_prototype).id
  (village, last_loan) = start_exercise(api, prototype)
  loan = lend(api, prototype)
  wait_for_day(api, loan, 7)
  week = api.get_json<Diary>("/loans/{loan}/diary").weeks[0]
  if week.total.meals != 21 or week.total.saved_g <= 0 { panic("the first week is wrong") }

  // The diary is really on the disk, and the days go on after a crash.
  _ = exec.stop(server, :kill, 0s)
  server = start()
  if api.get_json<Diary>("/loans/{loan}/diary").weeks[0] != week { panic("the diary is lost") }
  wait_for_day(api, loan, 9)

  _ = api.post_json<Loan>("/loans/{loan}/recall", `{}`)
  fill_quotas(api, prototype)
  correct_full_account(api, prototype)
  wait_for_day(api, last_loan, 28)
  hand_in(api, village, prototype)

  // On Windows, :term is a kill.
  stopped = exec.stop(server, :term, 10s)
  if stopped is not :exited(0) and Process.system() is not :windows {
    panic("the server didn't stop cleanly")
  }
}
