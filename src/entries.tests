// Scenes of handing in.
import tasks
import server/scenarios { TestClient, anonymous, move_clock, start }
import server/two_worlds
import ./samples { kuni, tea_drinker }
import ./scenes {
  build, lend_to_village, log_in, patch, post_entry, results_of, set_village, sign_up, wait_days,
  with_server,
}
import ./stove { Design }

with scenarios

const slim = Design { wall_mm: 35, firebox_cm: 17, air_opening_cm2: 90, pot_gap_mm: 12 }

// Each entry that this player sees, as in "ann 29".
fn board(player: TestClient, village_id: Str) -> List<Text> {
  reply = player.get("/villages/{village_id}/entries")
  List.filled_by(reply.int_at("entries.size"), at => {
    "{reply.text_at("entries.{at}.player")} {reply.int_at("entries.{at}.score")}"
  })
}

test "the author sees every entry, best first, and a trainee sees only her own" {
  with_server(() => {
    (tess, ann, bob) = (sign_up("tess"), sign_up("ann"), sign_up("bob"))
    (id, other) = (set_village(tess), set_village(bob))
    (anns, bobs) = (lend_to_village(ann, id), lend_to_village(bob, id, slim))
    wait_days(27)
    early = post_entry(bob, id, bobs.prototype)
    expect early.status() == 409 and early.text_at("error") == "not_scored"
    expect post_entry(bob, id, anns.prototype).status() == 404

    wait_days(1)
    expect post_entry(ann, other, anns.prototype).text_at("error") == "not_scored"
    expect post_entry(ann, id, anns.prototype).status() == 201
    expect board(bob, id) == []
    made = post_entry(bob, id, bobs.prototype)
    expect made.status() == 201
    expect made.body
      == `{"player":"bob","name":"Jiko","design":`
        + json.encode(slim)
        + `,"score":51,"households":[{"household":"naserian","percent_saved":51},`
        + `{"household":"wanjiku","percent_saved":52},{"household":"akinyi","percent_saved":51}]}`

    start([])
    expect tess.get("/villages/{id}/entries").json_at("entries.0") == made.body
    expect [tess, ann, bob].map(player => board(player, id))
      == [["bob 51", "ann 29"], ["ann 29"], ["bob 51"]]
    expect board(bob, other) == []
    expect anonymous().get("/villages/{id}/entries").status() == 401

    loan = "/loans/{anns.loans[0]}"
    for path in [loan, "{loan}/diary", "{loan}/days/1"] { expect tess.get(path).status() == 404 }
    expect results_of(tess, anns.prototype, id).status() == 404
  })
}

test "an entry stays as it was, until its player hands in another or leaves" {
  clock_change = each(0s, -1h)
  with_server(() => {
    (tess, ann, bob) = (sign_up("tess"), sign_up("ann"), sign_up("bob"))
    id = set_village(tess)
    (anns, bobs) = (lend_to_village(ann, id), lend_to_village(bob, id, slim))
    wait_days(28)
    expect post_entry(bob, id, bobs.prototype).status() == 201
    made = post_entry(ann, id, anns.prototype)

    for loan in anns.loans { expect ann.delete("/loans/{loan}").status() == 204 }
    expect post_entry(ann, id, anns.prototype).status() == 409
    expect ann.delete("/prototypes/{anns.prototype}").status() == 204
    expect ann.get("/villages/{id}/entries").json_at("entries") == "[{made.body}]"

    move_clock(clock_change)
    worse = lend_to_village(bob, id, kuni)
    wait_days(28)
    expect board(tess, id) == ["bob 51", "ann 29"]
    expect post_entry(bob, id, worse.prototype).status() == 201
    expect board(tess, id) == ["ann 29", "bob 29"]

    expect ann.call("DELETE", "/me", `{"password":"ann password"}`).status() == 204
    expect board(tess, id) == ["bob 29"]
    expect board(sign_up("ann"), id) == []
  })
}

test "an entry stays as it was when its prototype is corrected" {
  with_server(() => {
    (tess, ann) = (sign_up("tess"), sign_up("ann"))
    id = set_village(tess)
    anns = lend_to_village(ann, id)
    wait_days(28)
    made = post_entry(ann, id, anns.prototype)
    expect patch(ann, anns.prototype, `{"name":"Kuni"}`).status() == 200
    expect tess.get("/villages/{id}/entries").json_at("entries") == "[{made.body}]"

    again = post_entry(ann, id, anns.prototype)
    expect again.body == made.body.replace("Jiko", "Kuni")

    // The corrected stove has to earn a score of its own.
    for loan in anns.loans { expect ann.delete("/loans/{loan}").status() == 204 }
    expect patch(ann, anns.prototype, `{"design":{"wall_mm":2}}`).status() == 200
    expect post_entry(ann, id, anns.prototype).text_at("error") == "not_scored"
    expect tess.get("/villages/{id}/entries").json_at("entries") == "[{again.body}]"
  })
}

test "a tie goes by when each entry was handed in, and not by who joined first" {
  with_server(() => {
    (tess, ann) = (sign_up("tess"), sign_up("ann"))
    id = set_village(tess)
    (own, anns) = (lend_to_village(tess, id), lend_to_village(ann, id))
    wait_days(28)
    _ = post_entry(tess, id, own.prototype)
    _ = post_entry(ann, id, anns.prototype)
    expect board(tess, id) == ["tess 29", "ann 29"]
    _ = post_entry(tess, id, own.prototype)
    expect board(tess, id) == ["ann 29", "tess 29"]
  })
}

test "a village that's deleted while stoves are handed in takes its entries with it" {
  is_leaving = each(false, true)
  with_server(() => {
    tess = sign_up("tess")
    id = set_village(tess)
    trainees = [sign_up("ann"), sign_up("bob")]
    prototypes = trainees.map(player => lend_to_village(player, id).prototype)
    wait_days(28)
    expect post_entry(trainees[0], id, prototypes[0]).status() == 201

    statuses = simulate(only: [], () => tasks.map_index(3, at => {
      if at == 2 {
        return tess.delete(if is_leaving { "/me" } else { "/villages/{id}" }).status()
      }

      post_entry(trainees[at], id, prototypes[at]).status()
    }))

    expect statuses is [201 | 404, 201 | 404, 204]
    for at, player in trainees {
      expect player.get("/villages/{id}/entries").status() == 404
      expect post_entry(player, id, prototypes[at]).status() == 404
      expect results_of(player, prototypes[at], id).int_at("score") == 29
    }
  })
}

test "another trainee can't tell that Ann has handed in" {
  set_time_limit(3m)
  two_worlds.run(with_server, worlds => {
    (tess, ann, bob) = (sign_up("tess"), sign_up("ann"), sign_up("bob"))
    id = set_village(tess, [tea_drinker("zawadi")])
    prototype = lend_to_village(ann, id).prototype
    _ = build(bob)
    _ = log_in("bob")  // Otherwise Bob is made to log in with Tess's password.
    wait_days(28)
    _ = worlds.secretly(
      owner: ann,
      outsiders: [bob, anonymous()],
      () => post_entry(ann, id, prototype),
    )
  })
}
