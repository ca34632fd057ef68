// These tests run the real server on a simulated network, disk and clock.
import json
import tasks
import server/access_test { Customer }
import server/request_search
import server/scenarios { Reply, TestClient, anonymous, as_user, day, kill, start, wait }
import server/two_worlds
import ./bench
import ./samples { rocket }
import ./stove { Design }

fn with_server(scenario: fn()) { scenarios.run(main, scenario) }

fn sign_up(name: Str) -> TestClient {
  as_user(name).with_login(anonymous().post("/join", "name={name}&password={name}+password", :form))
}

fn log_in(name: Str) -> TestClient {
  as_user(name)
    .with_login(anonymous().post("/login", "name={name}&password={name}+password", :form))
}

fn prototype_body(name: Str, design: Design) -> Text {
  json.object().put("name", name).put("design", design).finish()
}

fn build(player: TestClient, name: Str = "Moto", design: Design = rocket) -> Reply {
  player.post("/prototypes", prototype_body(name, design))
}

test "anyone can read about the households" with scenarios {
  with_server(() => {
    reply = anonymous().get("/households")
    expect reply.int_at("households.size") == 6
    expect reply.text_at("households.1.id") == "akinyi"
    expect reply.text_at("households.1.schedule.2.dishes.0.pot") == "large_sufuria"
  })
}

test "a new prototype comes with its bench test" with scenarios {
  with_server(() => {
    reply = build(sign_up("ann"))
    expect reply.status() == 201 and reply.json_at("design") == json.encode(rocket)
    expect reply.json_at("bench") == json.encode(bench.run(rocket))
  })
}

test "a measurement that's out of range is refused by name" with scenarios {
  with_server(() => {
    reply = sign_up("ann").post("/prototypes", prototype_body("Moto", rocket).replace("30", "121"))
    expect reply.status() == 400 and reply.text_at("field") == "design.wall_mm"
  })
}

test "whatever fails, an acknowledged prototype is kept and a retry doesn't save it twice"
    with scenarios {
  with_server(() => {
    ann = sign_up("ann")
    replies =
      simulate(() => tasks.map_index(3, i => build(ann.with_header("idempotency-key", "{i}"))))
    saved = ann.get("/prototypes")
    for reply in replies {
      if reply.end is :status(201) { expect saved.contains(reply.text_at("id")) }
    }

    for i in 0..3 {
      expect build(ann.with_header("idempotency-key", "{i}")).status() == 201
    }

    expect ann.get("/prototypes").int_at("prototypes.size") == 3
  })
}

// The tests that use this find each route by themselves. If one of them can't make a request work,
// send that route one here.
fn set_up_player(name: Str) -> Customer {
  (owner, spare) = (sign_up(name), log_in(name))
  Customer { people: [owner], leavers: [(spare, spare.new_request("POST", "/logout", ""))] }
}

test "each route keeps players apart" with scenarios {
  set_time_limit(5m)
  access_test.run(with_server, set_up_player)
}

test "no sequence of requests breaks a rule" (seed: request_search.Seed) with scenarios {
  request_search.run(with_server, seed, set_up_player)
}

test "nobody else can tell that Ann has a prototype" with scenarios {
  two_worlds.run(with_server, worlds => {
    (ann, bo) = (set_up_player("ann").people[0], set_up_player("bo").people[0])
    _ = worlds.secretly(owner: ann, outsiders: [bo, anonymous()], () => build(ann))
  })
}

test "an old session needs the password to delete the account" with scenarios {
  with_server(() => {
    ann = sign_up("ann")
    wait(day)
    expect ann.delete("/me").status() == 403
    expect ann.call("DELETE", "/me", `{"password":"ann password"}`).status() == 204
  })
}
