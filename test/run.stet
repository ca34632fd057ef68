// Tries the built server, with real sockets and files, through a crash and with a full account.
import exec
import json
import web
import ./helpers/bodies {
  Diary, Entry, Loan, Loans, Made, NewEntry, NewLoan, Prototypes, new_prototype,
}
import ./helpers/largest {
  household_id, largest_village, max_households, max_loans, max_prototypes, max_villages,
}
import ./helpers/server { fast_days, join, program, start, stop, wait_for_day }

const join_code = "jiko-2027"

// A scene can't set a variable to the empty text.
fn try_empty_join_code() {
  options = exec.Start {
    settings: [exec.EnvVar { name: "JOIN_CODE", value: "" }],
    overrides: exec.any_environment(),
  }

  ended = exec.run(program(), options, timeout: 30s)
  if ended.status is not :exited(2) or not ended.error.contains("JOIN_CODE: is empty") {
    panic("an empty join code wasn't refused by name")
  }
}

fn lend(api: web.Client, prototype: Str) -> Text {
  new = NewLoan { prototype, household: "wanjiku", weeks: 12 }
  api.post_json<Made>("/loans", json.encode(new)).id
}

// Sets as many villages as a player can, and lends to all of the last. Returns that village and the
// last of its loans.
fn start_exercise(api: web.Client, prototype: Str) -> (Text, Text) {
  var village = "", loan = ""
  for _ in 0..max_villages {
    village = api.post_json<Made>("/villages", largest_village()).id
  }

  for at in 0..max_households {
    new = NewLoan { prototype, household: household_id(at), village }
    loan = api.post_json<Made>("/loans", json.encode(new)).id
  }

  (village, loan)
}

fn hand_in(api: web.Client, village: Str, prototype: Str) {
  entry = api.post_json<Entry>("/villages/{village}/entries", json.encode(NewEntry { prototype }))
  if entry.households.size != max_households { panic("the entry leaves a household out") }
  if entry.score != entry.households.sum(saving => saving.percent_saved) / max_households {
    panic("the entry's score isn't its households' average")
  }
}

// The player starts with one prototype, one loan that's back and the exercise's loans.
fn fill_quotas(api: web.Client, prototype: Str) {
  for _ in 1..max_prototypes { _ = api.post_json<Made>("/prototypes", new_prototype) }
  for _ in 1 + max_households..max_loans {
    _ = api.post_json<Loan>("/loans/{lend(api, prototype)}/recall", `{}`)
  }

  prototypes = api.get_json<Prototypes>("/prototypes").prototypes
  if prototypes.size != max_prototypes { panic("some prototypes aren't listed") }
  if api.get_json<Loans>("/loans?limit=200").loans.size != 200 { panic("the page isn't full") }
}

fn correct(api: web.Client, prototype: Str, body: Str) {
  _ = api.request("/prototypes/{prototype}", web.Request { method: "PATCH", body: :json(body) })
}

// Renames the prototype that has all the loans, and corrects every field of the newest one.
fn correct_full_account(api: web.Client, lent: Str) {
  name = `"name":"` + `\ud83d\udd25`.repeat(80) + `"`
  design = `"design":{"wall_mm":120,"firebox_cm":40,"air_opening_cm2":500,"pot_gap_mm":100}`
  newest = api.get_json<Prototypes>("/prototypes").prototypes[max_prototypes - 1].id
  correct(api, lent, `{` + name + "}")
  correct(api, newest, `{` + name + "," + design + "}")

  prototypes = api.get_json<Prototypes>("/prototypes").prototypes
  if prototypes.size != max_prototypes { panic("a correction added or removed a prototype") }
  if prototypes.filter(one => one.name == "🔥".repeat(80)).map(one => one.id) != [lent, newest] {
    panic("the corrected names aren't listed")
  }
}

fn main() {
  try_empty_join_code()

  variables = [fast_days, exec.EnvVar { name: "JOIN_CODE", value: join_code }]
  var running = start(variables)
  api = join("ann", join_code)
  prototype = api.post_json<Made>("/prototypes", new_prototype).id
  (village, last_loan) = start_exercise(api, prototype)
  loan = lend(api, prototype)
  _ = wait_for_day(api, loan, 7)
  week = api.get_json<Diary>("/loans/{loan}/diary").weeks[0]
  if week.total.meals != 21 or week.total.saved_g <= 0 { panic("the first week is wrong") }

  // The diary is really on the disk, and the days go on after a crash.
  _ = exec.stop(running, :kill, 0s)
  running = start(variables)
  if api.get_json<Diary>("/loans/{loan}/diary").weeks[0] != week { panic("the diary is lost") }
  _ = wait_for_day(api, loan, 9)

  _ = api.post_json<Loan>("/loans/{loan}/recall", `{}`)
  fill_quotas(api, prototype)
  correct_full_account(api, prototype)
  _ = wait_for_day(api, last_loan, 28)
  hand_in(api, village, prototype)
  stop(running)
}
