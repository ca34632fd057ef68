// The tests that go through every route. Each route's own scenes are beside it.
import server/access_test { Customer }
import server/request_search
import server/scenarios { anonymous }
import server/two_worlds
import ./samples { tea_drinker }
import ./scenes {
  build, log_in, post_entry, post_loan, set_village, sign_up, wait_days, with_server,
}

with scenarios

// The tests that use this find each route by themselves. If one of them can't make a request work,
// send that route one here.
fn set_up_player(name: Str) -> Customer {
  (owner, spare) = (sign_up(name), log_in(name))
  prototype = build(owner, name).text_at("id")
  _ = build(owner, name)  // This one has no loans, so it can be deleted.
  village_id = set_village(owner, [tea_drinker(name)])
  _ = post_loan(owner, prototype, name, village_id)

  // The loans overlap, since DELETE /me needs a password ten minutes after logging in.
  wait_days(21)
  _ = post_loan(owner, prototype, weeks: 2)
  wait_days(7)
  _ = post_entry(owner, village_id, prototype)
  Customer { people: [owner], leavers: [(spare, spare.new_request("POST", "/logout", ""))] }
}

test "each route keeps players apart" {
  set_time_limit(5m)
  access_test.run(with_server, set_up_player, [
    :shared("/households"),
    :shared_reply("GET /villages"),
    :shared_input("GET /villages/:id", "id"),
    :shared_input("POST /loans", "village"),
    :shared_input("GET /villages/:id/entries", "id"),
    :shared_input("POST /villages/:id/entries", "id"),
    :shared_input("GET /prototypes/:id/results", "village"),
  ])
}

test "no sequence of requests breaks a rule" (seed: request_search.Seed) {
  set_time_limit(3m)
  request_search.run(with_server, seed, set_up_player)
}

test "nobody else can tell that Ann has built and lent a stove" {
  set_time_limit(3m)
  has_diary = each(false, true)
  two_worlds.run(with_server, worlds => {
    (ann, bo) = (set_up_player("ann").people[0], set_up_player("bo").people[0])
    _ = worlds.secretly(
      owner: ann,
      outsiders: [bo, anonymous()],
      () => post_loan(ann, build(ann).text_at("id"), "amina", weeks: 1),
    )

    _ = bo.delete("/prototypes/{build(bo).text_at("id")}")  // This shows how to call that route.
    if has_diary { wait_days(2) }
    worlds.also_get(["/loans/:id/days/1", "/loans?limit=1"])
  })
}
