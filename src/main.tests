// These tests run the real server on a simulated network, disk and clock.
import json
import tasks
import server/access_test { Customer }
import server/request_search
import server/scenarios {
  Reply, TestClient, anonymous, as_user, day, kill, move_clock, start, wait,
}
import server/two_worlds
import ./diary as diaries
import ./samples { kuni, original_six, roaring, stay_of, tea_drinker }
import ./scenes {
  build, expected_total, has_score, lend_to_all, log_in, new_loan, percents, post_entry, post_loan,
  results_of, set_village, sign_up, wait_days, waiting_for, with_server,
}
import ./stove { Design }

test "a week's diary reports the fuel, the waiting and the dishes that failed" with scenarios {
  with_server(() => {
    ann = sign_up("ann")
    (liked, disliked) = (new_loan(ann), new_loan(ann, roaring, "mwende"))
    wait_days(7)
    expect ann.get("{liked}/diary").json_at("weeks.0.total") == expected_total(7)

    diary = ann.get("{disliked}/diary")
    expect diary.text_at("weeks.0.failed_dishes.0.dish") == "rice"
    expect diary.text_at("weeks.0.failed_dishes.0.need") == "gentle_heat"
    expect diary.text_at("weeks.0.rejections.0.dish") == "uji"
    expect diary.text_at("weeks.0.rejections.0.need") == "gentle_heat"
  })
}

test "every week and day that's sent is the model's own" with scenarios {
  with_server(() => {
    ann = sign_up("ann")
    loan = new_loan(ann, roaring, "mwende", weeks: 2)
    wait_days(9)
    stay = stay_of(9, roaring, :mwende)
    expect ann.get("{loan}/diary").json_at("weeks") == json.encode(diaries.weeks(stay))
    for index, served in stay.days {
      page = ann.get("{loan}/days/{index + 1}")
      expect page.int_at("meals.size") == served.size
      for at, meal in served {
        expect page.int_at("meals.{at}.occasion.day") == index + 1
        expect page.text_at("meals.{at}.occasion.potful.dish") == meal.dish().name
        expect page.json_at("meals.{at}.old_stove") == json.encode(meal.usual)
        expect (page.text_at("meals.{at}.outcome") == "failed") == (meal.outcome is :failed(_, _))
        if meal.complaint() is some(why) {
          expect page.json_at("meals.{at}.complaint") == json.encode(why)
        }
      }
    }
  })
}

test "a day's page shows each meal's choice and where its heat went" with scenarios {
  with_server(() => {
    ann = sign_up("ann")
    (liked, unlit) = (new_loan(ann), new_loan(ann, household: "naserian"))
    wait_days(1)
    for missing in [-1, 0, 2] { expect ann.get("{liked}/days/{missing}").status() == 404 }

    used = ann.get("{liked}/days/1")
    expect used.text_at("meals.0.outcome") == "used"
    expect used.int_at("meals.0.saved_g")
      == used.int_at("meals.0.old_stove.fuel_g") - used.int_at("meals.0.new_stove.fuel_g")
    arrived_j =
      ["pot", "walls", "air"].sum(place => used.int_at("meals.0.new_stove.heat.{place}_j"))
    expect 0 < arrived_j < used.int_at("meals.0.new_stove.heat.fuel_j")

    rejected = ann.get("{unlit}/days/1")
    expect rejected.text_at("meals.0.outcome") == "rejected" and not rejected.contains("new_stove")
    expect rejected.text_at("meals.0.complaint.dish") == "chai"
    expect rejected.text_at("meals.0.complaint.need") == "fuel_fits"
    expect rejected.int_at("meals.0.saved_g") == 0
  })
}

test "a prototype's results come from its own loans" with scenarios {
  with_server(() => {
    ann = sign_up("ann")
    prototype = build(ann).text_at("id")
    for household in ["wanjiku", "naserian"] { _ = post_loan(ann, prototype, household, weeks: 4) }
    _ = new_loan(ann, roaring, "akinyi", weeks: 4)
    wait_days(28)

    results = results_of(ann, prototype)
    expect results.int_at("households.size") == 2
    expect results.json_at("households.0.total") == expected_total(28)
    expect results.int_at("households.1.percent_saved") == 0
    expect results.int_at("households.0.percent_saved") == 46
    expect waiting_for(results) == ["akinyi", "mwende", "amina", "chebet"]
      and not has_score(results)
  })
}

test "the results leave out a loan's fifth week, and don't score a short loan" with scenarios {
  with_server(() => {
    ann = sign_up("ann")
    prototype = build(ann).text_at("id")
    for (household, weeks) in [("wanjiku", 5), ("chebet", 3)] {
      _ = post_loan(ann, prototype, household, weeks: weeks)
    }

    wait_days(35)

    results = results_of(ann, prototype)
    expect results.json_at("households.0.total") == expected_total(28)
    expect [0, 1].map(at => results.json_at("households.{at}.is_scored")) == ["true", "false"]
    expect results.int_at("households.1.percent_saved") > 6
    expect waiting_for(results) == original_six[1..] and not has_score(results)
  })
}

test "throwing away bad results doesn't earn a score" with scenarios {
  with_server(() => {
    ann = sign_up("ann")
    uneven = Design { wall_mm: 68, firebox_cm: 20, air_opening_cm2: 216, pot_gap_mm: 36 }
    prototype = build(ann, design: uneven).text_at("id")
    unlent = results_of(ann, prototype)
    expect percents(unlent) == [] and waiting_for(unlent) == original_six and not has_score(unlent)

    loans = lend_to_all(ann, prototype)
    wait_days(27)
    early = results_of(ann, prototype)
    expect percents(early).size == 6 and waiting_for(early) == original_six and not has_score(early)

    wait_days(1)
    whole = results_of(ann, prototype)
    expect waiting_for(whole) == []
    expect percents(whole) == [22, 30, 25, -10, -25, 0] and whole.int_at("score") == 7

    for at in [4, 3] { expect ann.delete("/loans/{loans[at]}").status() == 204 }
    partial = results_of(ann, prototype)
    expect waiting_for(partial) == ["mwende", "amina"] and not has_score(partial)
    expect [0, 1, 2, 3].map(at => partial.json_at("households.{at}"))
      == [0, 1, 2, 5].map(at => whole.json_at("households.{at}"))

    _ = lend_to_all(ann, prototype, ["amina", "mwende"])
    wait_days(28)
    expect results_of(ann, prototype).int_at("score") == 7
  })
}

test "a stove that nobody lights has a score, of 0" with scenarios {
  with_server(() => {
    ann = sign_up("ann")
    smallest = Design { wall_mm: 2, firebox_cm: 8, air_opening_cm2: 10, pot_gap_mm: 3 }
    prototype = build(ann, design: smallest).text_at("id")
    _ = lend_to_all(ann, prototype)
    wait_days(28)
    expect results_of(ann, prototype).int_at("score") == 0
  })
}

test "a row is of the latest loan with four weeks, among those that are left" with scenarios {
  clock_change = each(0s, -1h)
  with_server(() => {
    ann = sign_up("ann")
    prototype = build(ann, design: kuni).text_at("id")
    first = post_loan(ann, prototype, weeks: 12).text_at("id")
    wait_days(84)
    move_clock(clock_change)
    second = post_loan(ann, prototype, weeks: 4).text_at("id")
    wait_days(27)
    expect results_of(ann, prototype).text_at("households.0.loan") == first

    wait_days(1)
    for loan in [second, first] {
      results = results_of(ann, prototype)
      expect results.text_at("households.0.loan") == loan and percents(results) == [51]
      expect ann.delete("/loans/{loan}").status() == 204
    }

    expect percents(results_of(ann, prototype)) == []
  })
}

test "with no loan of four weeks, a row is of the latest of the longest" with scenarios {
  with_server(() => {
    ann = sign_up("ann")
    prototype = build(ann).text_at("id")
    loans = [10, 10, 3].map(days => {
      loan = post_loan(ann, prototype, "akinyi", weeks: 4).text_at("id")
      wait_days(days)
      expect ann.post("/loans/{loan}/recall", "").int_at("days_played") == days
      loan
    })

    results = results_of(ann, prototype)
    expect results.text_at("households.0.loan") == loans[1]
    expect results.json_at("households.0.is_scored") == "false"
      and waiting_for(results) == original_six
  })
}

test "another player's diary and days look as if they didn't exist" with scenarios {
  with_server(() => {
    (ann, bo) = (sign_up("ann"), sign_up("bo"))
    loan = new_loan(ann)
    wait_days(1)
    for path in [loan, "{loan}/diary", "{loan}/days/1"] {
      expect [ann, bo, anonymous()].map(client => client.get(path).status()) == [200, 404, 401]
    }
  })
}

// The tests that use this find each route by themselves. If one of them can't make a request work,
// send that route one here.
fn set_up_player(name: Str) -> Customer {
  (owner, spare) = (sign_up(name), log_in(name))
  prototype = build(owner, name).text_at("id")
  _ = build(owner, name)  // This one has no loans, so it can be deleted.
  village_id = set_village(owner, [tea_drinker(name)])
  _ = post_loan(owner, prototype, name, village_id)

  // The loans overlap, since DELETE /me needs a password ten minutes after logging in.
  wait_days(21)
  _ = post_loan(owner, prototype, weeks: 2)
  wait_days(7)
  _ = post_entry(owner, village_id, prototype)
  Customer { people: [owner], leavers: [(spare, spare.new_request("POST", "/logout", ""))] }
}

test "each route keeps players apart" with scenarios {
  set_time_limit(5m)
  access_test.run(with_server, set_up_player, [
    :shared("/households"),
    :shared_reply("GET /villages"),
    :shared_input("GET /villages/:id", "id"),
    :shared_input("POST /loans", "village"),
    :shared_input("GET /villages/:id/entries", "id"),
    :shared_input("POST /villages/:id/entries", "id"),
    :shared_input("GET /prototypes/:id/results", "village"),
  ])
}

test "no sequence of requests breaks a rule" (seed: request_search.Seed) with scenarios {
  set_time_limit(3m)
  request_search.run(with_server, seed, set_up_player)
}

test "nobody else can tell that Ann has built and lent a stove" with scenarios {
  set_time_limit(3m)
  has_diary = each(false, true)
  two_worlds.run(with_server, worlds => {
    (ann, bo) = (set_up_player("ann").people[0], set_up_player("bo").people[0])
    _ = worlds.secretly(
      owner: ann,
      outsiders: [bo, anonymous()],
      () => post_loan(ann, build(ann).text_at("id"), "amina", weeks: 1),
    )

    _ = bo.delete("/prototypes/{build(bo).text_at("id")}")  // This shows how to call that route.
    if has_diary { wait_days(2) }
    worlds.also_get(["/loans/:id/days/1", "/loans?limit=1"])
  })
}
