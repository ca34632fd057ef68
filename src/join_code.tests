// These tests run the real server, as those in main.tests do.
import json
import tasks
import server/scenarios { Reply, anonymous, checkpoint, count_writes_containing, start }
import ./main

const code = "jiko-2027"

fn with_code(scenario: fn()) {
  scenarios.run(main.main, settings: ["JOIN_CODE={code}"], scenario)
}

// `sent` is the JSON of the body's `code`, if it has one.
fn post(path: Str, name: Str, sent: Str? = none) -> Reply {
  rest = if sent is some(value) { `,"code":` + value } else { "" }
  anonymous().post(path, `{"password":"a long password","name":` + json.quote(name) + rest + "}")
}

fn join(name: Str, guess: Str) -> Reply { post("/join", name, json.quote(guess)) }

fn can_log_in(name: Str) -> Bool { post("/login", name).status() == 200 }

fn is_refused(reply: Reply) -> Bool {
  reply.status() == 403 and reply.text_at("error") == "bad_join_code"
}

test "nobody joins without the code, or learns which names are taken" with scenarios {
  with_code(() => {
    refusal = join("ann", "wrong")
    expect is_refused(refusal) and is_refused(post("/join", "ann"))
    expect is_refused(join("ann", "JIKO-2027")) and not can_log_in("ann")
    expect join("ann", code).status() == 200 and can_log_in("ann")

    again = join("ann", "wrong")
    expect again.status() == 403 and again.body == refusal.body
    taken = join("ann", code)
    expect taken.status() == 409 and taken.text_at("error") == "taken"
  })
}

test "a code has to be exactly that text, in the body" with scenarios {
  with_code(() => {
    for near in ["", "jiko", "{code} ", " {code}", "{code}\n", "{code}\u{0}", code.repeat(1_000)] {
      expect is_refused(join("ann", near))
    }

    for other in ["null", "true", "2027", `["jiko-2027"]`, `{"code":"jiko-2027"}`, "{code}"] {
      expect is_refused(post("/join", "ann", other))
    }

    expect is_refused(anonymous().call_with_bytes("POST", "/join", [0xff, 0xfe]))
    expect is_refused(post("/join?code={code}", "ann")) and not can_log_in("ann")
    expect anonymous()
        .post("/join", "name=ann&password=a+long+password&code={code}", :form)
        .status()
      == 200

    start(["JOIN_CODE= caf\u{e9} "])
    expect is_refused(join("bob", " cafe\u{301} ")) and is_refused(join("bob", "caf\u{e9}"))
    expect join("bob", " caf\u{e9} ").status() == 200
  })
}

test "players stay when the code changes, and with no code anyone may join" with scenarios {
  with_code(() => {
    ann = anonymous().with_login(join("ann", code))
    start(["JOIN_CODE=moto"])
    expect can_log_in("ann") and ann.get("/prototypes").status() == 200
    expect is_refused(join("bob", code))

    start(["JOIN_CODE="])  // In a scene, this unsets it. test/run.stet tries an empty one.
    expect post("/join", "bob").status() == 200
    expect join("cy", "wrong").status() == 200 and post("/join", "di", "[7]").status() == 200
  })
}

test "a class can all join at once from one address" with scenarios {
  with_code(() => {
    statuses = tasks.map_index(60, i => join("trainee{i}", code).status())
    expect statuses == List.filled(60, 200)
  })
}

// How many seconds each of 34 wrong guesses takes, one after another.
fn waits(guess: fn(Int) -> Bool) -> List<Int> {
  List.filled_by(34, i => {
    began = checkpoint().at
    expect guess(i)
    (checkpoint().at - began + 250) / 1_000
  })
}

test "wrong codes are slowed down just as wrong passwords are, whatever the name" with scenarios {
  with_code(() => {
    for_passwords = waits(_ => post("/login", "ann").status() == 401)
    for_codes = waits(i => is_refused(join("guesser{i}", "guess{i}")))
    expect for_codes == for_passwords and for_codes[..5].sum() == 0 and for_codes.last() == 30

    // The right code waits its turn too, or a quick answer would give it away.
    began = checkpoint().at
    expect join("ann", code).status() == 200 and checkpoint().at - began > 29_000
  })
}

test "a flood of guesses is turned away, and players still log in" with scenarios {
  with_code(() => {
    expect join("ann", code).status() == 200
    statuses = tasks.map_index(61, i => {
      if i == 60 { post("/login", "ann").status() } else { join("bob", "guess{i}").status() }
    })

    expect statuses.count(status => status == 403) == 7
    expect statuses.count(status => status == 429) == 53
    expect statuses[60] == 200
  })
}

test "the code is in no reply, log or file" with scenarios {
  scenarios.run(main.main, autostart: false, () => {
    since = checkpoint()
    start(["JOIN_CODE={code}"])
    replies = [
      join("ann", code),
      join("ann", code),
      join("", code),
      join("bob", "{code}!"),
      post("/join", "bob", code),
      post("/join?code={code}", "bob"),
    ]

    expect replies.map(reply => reply.status()) == [200, 409, 400, 403, 403, 403]
    expect not replies.any(reply => reply.contains(code))
    expect since.was_logged("journal") and since.places_reached(code) == []
    expect not since.output().contains(code)
    expect count_writes_containing("ann") > 0 and count_writes_containing(code) == 0
  })
}
