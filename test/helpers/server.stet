// How the scripts start the built server, sign in to it and wait for its days. A script begins in
// an empty folder, with the program's path in PROGRAM, a free port in PORT, and its address in URL.
import exec
import io
import json
import settings
import tasks
import unix
import web
import ./bodies { Loan, Session }

pub const fast_days = exec.EnvVar { name: "DAY_SECONDS", value: "1" }

pub fn program() -> exec.Command { settings.program("PROGRAM") else panic("PROGRAM isn't set") }

// Starts the server, and waits until it says that it's ready. Its log has a line for each write.
pub fn start(variables: List<exec.EnvVar> = [], shows_log: Bool = true) -> exec.Child {
  options = exec.Start {
    output: :pipe,
    error: if shows_log { :inherit } else { :discard },
    settings: variables,
    overrides: exec.any_environment(),
  }

  :started(server) = exec.start(program(), options) else panic("the server didn't start")
  if Exec.stream(server, :output)?.next() is none { panic("the server never got ready") }
  server
}

pub fn stop(server: exec.Child) {
  // On Windows, :term is a kill.
  if exec.stop(server, :term, 10s) is not :exited(0) and Process.system() is not :windows {
    panic("the server didn't stop cleanly")
  }
}

// Puts the files that an older build saved where the server will look for its data.
pub fn restore(saved: [(Str, [u8])]) {
  io.make_folders("data")
  for (name, contents) in saved { io.save("data/{name}", contents) }
}

pub fn join(name: Str, code: Str = "") -> web.Client { sign_in("/join", name, code) }

pub fn log_in(name: Str) -> web.Client { sign_in("/login", name, "") }

fn sign_in(path: Url, name: Str, code: Str) -> web.Client {
  url = settings.url("URL") else panic("URL isn't set")
  var api = web.Client { site: web.site(url) }
  var body = json.object().put("name", name).put("password", "{name} password")
  if code != "" { body = body.put("code", code) }
  token = api.post_json<Session>(path, body.finish()).token
  api.auth = web.bearer_from_secret(copy token, url)
  api
}

// Returns the loan, once it has played this day.
pub fn wait_for_day(api: web.Client, id: Str, day: Int, patience: Duration = 30s) -> Loan {
  for _ in 0..patience.ms() / 100 {
    loan = api.get_json<Loan>("/loans/{id}")
    if loan.days_played >= day { return loan }
    _ = tasks.sleep(100ms)
  }

  panic("the days aren't passing")
}

// Returns the loan, which has to come back after just this many days.
pub fn wait_for_return(api: web.Client, id: Str, days: Int, patience: Duration = 30s) -> Loan {
  loan = wait_for_day(api, id, days, patience)
  if loan.is_out or loan.days_played != days { panic("the loan didn't end on its last day") }
  loan
}
