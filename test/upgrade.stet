// Starts the built server on data that the release before villages saved. A scene can't, since no
// real password hash matches there.
import exec
import io
import json { Json }
import settings
import tasks
import web

data Session is Json { token: Text }
data Loan is Json { id: Text, household: Text, is_out: Bool }
data Loans is Json { loans: List<Loan> }
data Week { entry: Text }
data Diary is Json { weeks: List<Week> }

// Ann's rocket stove, two days into a week with Wanjiku, at a day a second.
const saved: [(Str, [u8])] = embed "before_villages/"

// What that release went on to write.
const whole_week = "I cooked 20 of our 21 meals on your stove. We burned 8.9 kg of fuel (usually 16.1 kg) and waited 885 minutes for our food (usually 909)."

fn finished_loan(api: web.Client) -> Loan {
  for _ in 0..300 {
    loan = api.get_json<Loans>("/loans").loans[0]
    if not loan.is_out { return loan }
    _ = tasks.sleep(100ms)
  }

  panic("the old loan's days aren't passing")
}

fn main() {
  io.make_folders("data")
  for (name, contents) in saved { io.save("data/{name}", contents) }

  program = settings.program("PROGRAM") else panic("PROGRAM isn't set")
  options = exec.Start { output: :pipe, error: :inherit }
  :started(server) = exec.start(program, options) else panic("the server didn't start")
  if Exec.stream(server, :output)?.next() is none { panic("the old data didn't open") }

  url = settings.url("URL") else panic("URL isn't set")
  var api = web.Client { site: web.site(url) }
  token = api.post_json<Session>("/login", `{"name":"ann","password":"ann password"}`).token
  api.auth = web.bearer_from_secret(copy token, url)
  loan = finished_loan(api)
  if loan.household != "wanjiku" { panic("the old loan has another household") }
  if api.get_json<Diary>("/loans/{loan.id}/diary").weeks != [Week { entry: whole_week }] {
    panic("the old loan's diary has changed")
  }

  _ = exec.stop(server, :term, 10s)
}
