// Sends the built server thousands of writes, each under a new idempotency key.
import exec
import io
import json { Json }
import settings
import tasks
import unix
import uuid
import web
import ./helpers/largest { largest_village, max_loans, max_prototypes, max_villages, new_prototype }

data Session is Json { token: Text }
data Made is Json { id: Text }
data Loan is Json { days_played: Int }

fn join(name: Str) -> web.Client {
  url = settings.url("URL") else panic("URL isn't set")
  var api = web.Client { site: web.site(url) }
  body = json.object().put("name", name).put("password", "a long password").finish()
  token = api.post_json<Session>("/join", body).token
  api.auth = web.bearer_from_secret(copy token, url)
  api
}

// Fails unless the write succeeds, and returns the id in its reply.
fn post(api: web.Client, path: Url, body: Str) -> Text {
  key = "{uuid.v4(Random.bytes(16))}"
  call = web.Request { method: "POST", headers: [("idempotency-key", key)], body: :json(body) }
  json.decode<Made>(api.request(path, call).full_body()).id
}

fn lend(api: web.Client, prototype: Str) -> Text {
  body = json.object().put("prototype", prototype).put("household", "wanjiku").put("weeks", 1)
  post(api, "/loans", body.finish())
}

fn resident_kb(server: exec.Child) -> Int {
  status = io.read_text("/proc/{Exec.pid(server)}/status")
  line = status.lines().first_where(one => one.starts_with("VmRSS:")) else panic("there's no VmRSS")
  line.words().get(1)?.to_int() else panic("VmRSS isn't a number")
}

fn set_and_delete_villages(api: web.Client) {
  body = largest_village()
  for _ in 0..3_000 {
    _ = api.request("/villages/{post(api, "/villages", body)}", web.Request { method: "DELETE" })
  }
}

fn fill_quotas(api: web.Client) {
  prototypes = List.filled_by(max_prototypes, _ => post(api, "/prototypes", new_prototype))
  for _ in 0..max_villages { _ = post(api, "/villages", largest_village()) }
  for at in 0..max_loans {
    _ = post(api, "/loans/{lend(api, prototypes[at])}/recall", `{}`)
  }
}

fn wait_for_week(api: web.Client, loan: Str) {
  for _ in 0..300 {
    if api.get_json<Loan>("/loans/{loan}").days_played == 7 { return }
    _ = tasks.sleep(100ms)
  }

  panic("the days aren't passing")
}

fn main() {
  if Process.system() is not :linux {
    reason_file = settings.path("SKIP_FILE") else panic("SKIP_FILE isn't set")
    return io.save(reason_file, "It reads the server's memory from /proc.")
  }

  program = settings.program("PROGRAM") else panic("PROGRAM isn't set")
  options = exec.Start {
    output: :pipe,
    settings: [exec.EnvVar { name: "DAY_SECONDS", value: "1" }],
    overrides: exec.any_environment(),
  }

  :started(server) = exec.start(program, options) else panic("the server didn't start")
  if Exec.stream(server, :output)?.next() is none { panic("the server didn't start") }

  (ann, bob, cat) = (join("ann"), join("bob"), join("cat"))
  before_kb = resident_kb(server)
  set_and_delete_villages(ann)
  grown_kb = resident_kb(server) - before_kb
  if grown_kb >= 30_000 { panic("an empty account took {grown_kb} KB") }

  loan = lend(bob, post(bob, "/prototypes", new_prototype))
  fill_quotas(cat)
  wait_for_week(bob, loan)
  _ = exec.stop(server, :term, 10s)
}
