import server/private_rows { Private }
import server/saved_state
import server/scenarios { move_clock }
import ./cast { Original }
import ./loan { Loan }
import ./samples { kuni, moto, original_six, roaring, rocket, slow, stay_of, zawadi_with_two_pots }
import ./scenes {
  Exercise, build, expected_total, has_score, lend_to_all, lend_to_village, new_loan, percents,
  post_loan, results_of, set_village, sign_up, wait_days, waiting_for, with_server,
}
import ./state { Prototype }
import ./stay { stale_stay }
import ./stove { Design }

// Ann's results for a prototype that has a loan for each of these stays. Their ids are "0", "1" and
// so on, in the order that they were lent.
fn results_after(design: Design, stays: [Stay]) -> Results {
  var saved = State {}
  saved.prototypes.put(("ann", "p"), Private("ann", Prototype { name: "Jiko", design }))
  for at, stay in stays {
    lent = Loan {
      prototype: "p",
      stay,
      lent_at: Moment.epoch(),
      day_seconds: 1,
      days_agreed: stay.days.size,
    }

    saved.loans.put(("ann", "{at}"), Private("ann", lent))
  }

  ann = access.writer_for(saved_state.fake_tx("ann", Moment.epoch()))
  results_reply(saved, ann, "p", scope_of(saved, ann, none))
}

test "lending again corrects a result that was played under older figures" {
  stale = stale_stay(slow, :wanjiku)
  (before, after) = (stay_of(27, slow, :wanjiku), stay_of(28, slow, :wanjiku))
  expect results_after(slow, [stale, before]).households
    is [HouseholdResult { loan: "0", percent_saved: 1, .. }]
  expect results_after(slow, [stale, after]).households
    is [HouseholdResult { loan: "1", percent_saved: 7, .. }]
}

// The claims leave the order open.
test "the rows and `waiting_for` are in the households' order, however the stove was lent" (
  lent_to: List<Original>,
) {
  results = results_after(rocket, lent_to.map(household => stay_of(1, rocket, household)))
  expect results.households.map(row => row.household)
    == Original.all.filter(id => lent_to.has(id)).map(id => cast.household(id).id)
  expect results.waiting_for == Original.all.map(id => cast.household(id).id)
}

test "a prototype's results come from its own loans" with scenarios {
  with_server(() => {
    ann = sign_up("ann")
    prototype = build(ann).text_at("id")
    for household in ["wanjiku", "naserian"] { _ = post_loan(ann, prototype, household, weeks: 4) }
    _ = new_loan(ann, roaring, "akinyi", weeks: 4)
    wait_days(28)

    results = results_of(ann, prototype)
    expect results.int_at("households.size") == 2
    expect results.json_at("households.0.total") == expected_total(28)
    expect results.int_at("households.1.percent_saved") == 0
    expect results.int_at("households.0.percent_saved") == 46
    expect waiting_for(results) == ["akinyi", "mwende", "amina", "chebet"]
      and not has_score(results)
  })
}

test "the results leave out a loan's fifth week, and don't score a short loan" with scenarios {
  with_server(() => {
    ann = sign_up("ann")
    prototype = build(ann).text_at("id")
    for (household, weeks) in [("wanjiku", 5), ("chebet", 3)] {
      _ = post_loan(ann, prototype, household, weeks: weeks)
    }

    wait_days(35)

    results = results_of(ann, prototype)
    expect results.json_at("households.0.total") == expected_total(28)
    expect [0, 1].map(at => results.json_at("households.{at}.is_scored")) == ["true", "false"]
    expect results.int_at("households.1.percent_saved") > 6
    expect waiting_for(results) == original_six[1..] and not has_score(results)
  })
}

test "throwing away bad results doesn't earn a score" with scenarios {
  with_server(() => {
    ann = sign_up("ann")
    uneven = Design { wall_mm: 68, firebox_cm: 20, air_opening_cm2: 216, pot_gap_mm: 36 }
    prototype = build(ann, design: uneven).text_at("id")
    unlent = results_of(ann, prototype)
    expect percents(unlent) == [] and waiting_for(unlent) == original_six and not has_score(unlent)

    loans = lend_to_all(ann, prototype)
    wait_days(27)
    early = results_of(ann, prototype)
    expect percents(early).size == 6 and waiting_for(early) == original_six and not has_score(early)

    wait_days(1)
    whole = results_of(ann, prototype)
    expect waiting_for(whole) == []
    expect percents(whole) == [22, 30, 25, -10, -25, 0] and whole.int_at("score") == 7

    for at in [4, 3] { expect ann.delete("/loans/{loans[at]}").status() == 204 }
    partial = results_of(ann, prototype)
    expect waiting_for(partial) == ["mwende", "amina"] and not has_score(partial)
    expect [0, 1, 2, 3].map(at => partial.json_at("households.{at}"))
      == [0, 1, 2, 5].map(at => whole.json_at("households.{at}"))

    _ = lend_to_all(ann, prototype, ["amina", "mwende"])
    wait_days(28)
    expect results_of(ann, prototype).int_at("score") == 7
  })
}

test "a stove that nobody lights has a score, of 0" with scenarios {
  with_server(() => {
    ann = sign_up("ann")
    smallest = Design { wall_mm: 2, firebox_cm: 8, air_opening_cm2: 10, pot_gap_mm: 3 }
    prototype = build(ann, design: smallest).text_at("id")
    _ = lend_to_all(ann, prototype)
    wait_days(28)
    expect results_of(ann, prototype).int_at("score") == 0
  })
}

test "a row is of the latest loan with four weeks, among those that are left" with scenarios {
  clock_change = each(0s, -1h)
  with_server(() => {
    ann = sign_up("ann")
    prototype = build(ann, design: kuni).text_at("id")
    first = post_loan(ann, prototype, weeks: 12).text_at("id")
    wait_days(84)
    move_clock(clock_change)
    second = post_loan(ann, prototype, weeks: 4).text_at("id")
    wait_days(27)
    expect results_of(ann, prototype).text_at("households.0.loan") == first

    wait_days(1)
    for loan in [second, first] {
      results = results_of(ann, prototype)
      expect results.text_at("households.0.loan") == loan and percents(results) == [51]
      expect ann.delete("/loans/{loan}").status() == 204
    }

    expect percents(results_of(ann, prototype)) == []
  })
}

test "with no loan of four weeks, a row is of the latest of the longest" with scenarios {
  with_server(() => {
    ann = sign_up("ann")
    prototype = build(ann).text_at("id")
    loans = [10, 10, 3].map(days => {
      loan = post_loan(ann, prototype, "akinyi", weeks: 4).text_at("id")
      wait_days(days)
      expect ann.post("/loans/{loan}/recall", "").int_at("days_played") == days
      loan
    })

    results = results_of(ann, prototype)
    expect results.text_at("households.0.loan") == loans[1]
    expect results.json_at("households.0.is_scored") == "false"
      and waiting_for(results) == original_six
  })
}

test "a deleted village's results last until the player's last loan there goes" with scenarios {
  with_server(() => {
    ann = sign_up("ann")
    id = set_village(ann, [zawadi_with_two_pots()])
    Exercise { prototype, loans } = lend_to_village(ann, id, moto)
    wait_days(28)
    expect results_of(ann, prototype, id).int_at("score") == 25
    expect ann.delete("/villages/{id}").status() == 204
    expect results_of(ann, prototype, id).int_at("score") == 25
    expect ann.delete("/loans/{loans[0]}").status() == 204
    expect results_of(ann, prototype, id).status() == 404

    misspelled = ann.get("/prototypes/{prototype}/results?villag={id}")
    expect misspelled.status() == 200 and waiting_for(misspelled) == original_six
  })
}
