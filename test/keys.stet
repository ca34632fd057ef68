// Sends the built server thousands of writes, each under a new idempotency key.
import exec
import io
import json
import settings
import unix
import uuid
import web
import ./helpers/bodies { Made, NewLoan, new_prototype }
import ./helpers/largest { largest_village, max_loans, max_prototypes, max_villages }
import ./helpers/server { fast_days, join, start, stop, wait_for_return }

// Fails unless the write succeeds, and returns the id in its reply.
fn post(api: web.Client, path: Url, body: Str) -> Text {
  key = "{uuid.v4(Random.bytes(16))}"
  call = web.Request { method: "POST", headers: [("idempotency-key", key)], body: :json(body) }
  json.decode<Made>(api.request(path, call).full_body()).id
}

fn lend(api: web.Client, prototype: Str) -> Text {
  post(api, "/loans", json.encode(NewLoan { prototype, household: "wanjiku", weeks: 1 }))
}

fn resident_kb(running: exec.Child) -> Int {
  status = io.read_text("/proc/{Exec.pid(running)}/status")
  line = status.lines().first_where(one => one.starts_with("VmRSS:")) else panic("there's no VmRSS")
  line.words().get(1)?.to_int() else panic("VmRSS isn't a number")
}

fn set_and_delete_villages(api: web.Client) {
  body = largest_village()
  for _ in 0..3_000 {
    _ = api.request("/villages/{post(api, "/villages", body)}", web.Request { method: "DELETE" })
  }
}

fn fill_quotas(api: web.Client) {
  prototypes = List.filled_by(max_prototypes, _ => post(api, "/prototypes", new_prototype))
  for _ in 0..max_villages { _ = post(api, "/villages", largest_village()) }
  for at in 0..max_loans {
    _ = post(api, "/loans/{lend(api, prototypes[at])}/recall", `{}`)
  }
}

fn main() {
  if Process.system() is not :linux {
    reason_file = settings.path("SKIP_FILE") else panic("SKIP_FILE isn't set")
    return io.save(reason_file, "It reads the server's memory from /proc.")
  }

  running = start([fast_days], shows_log: false)
  (ann, bob, cat) = (join("ann"), join("bob"), join("cat"))
  before_kb = resident_kb(running)
  set_and_delete_villages(ann)
  grown_kb = resident_kb(running) - before_kb
  if grown_kb >= 30_000 { panic("an empty account took {grown_kb} KB") }

  loan = lend(bob, post(bob, "/prototypes", new_prototype))
  fill_quotas(cat)
  _ = wait_for_return(bob, loan, 7)
  stop(running)
}
