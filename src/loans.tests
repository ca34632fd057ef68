// Scenes of lending a stove, and of its days passing.
import tasks
import server/scenarios { TestClient, kill, start, wait }
import ./main
import ./scenes { build, expected_total, new_loan, post_loan, sign_up, wait_days, with_server }

with scenarios

test "a loan's days pass by themselves, and then the stove comes back" {
  with_server(() => {
    ann = sign_up("ann")
    loan = new_loan(ann)
    expect ann.get(loan).int_at("days_played") == 0
    wait_days(3)
    expect ann.get(loan).json_at("total") == expected_total(3)
    expect ann.get(loan).json_at("is_out") == "true"
    wait_days(20)
    expect ann.get("/loans").json_at("loans.0.total") == expected_total(7)
    expect ann.get(loan).json_at("is_out") == "false"
  })
}

test "a loan to an unknown household is refused by name" {
  with_server(() => {
    ann = sign_up("ann")
    for household in ["zawadi", "Wanjiku", ""] {
      reply = post_loan(ann, build(ann).text_at("id"), household)
      expect reply.status() == 400 and reply.text_at("field") == "household"
    }
  })
}

test "a loan is refused for its weeks, then its village, its household and its prototype" {
  with_server(() => {
    ann = sign_up("ann")
    expect post_loan(ann, "unknown", "amina").status() == 404
    for weeks in [0, 13] {
      reply = post_loan(ann, "unknown", "amina", weeks: weeks)
      expect reply.status() == 400 and reply.text_at("field") == "weeks"
      expect post_loan(ann, "unknown", "nobody", "nowhere", weeks).text_at("field") == "weeks"
    }

    stranger = post_loan(ann, "unknown", "nobody")
    expect stranger.status() == 400 and stranger.text_at("field") == "household"
    expect post_loan(ann, "unknown", "nobody", "nowhere").status() == 404
  })
}

test "DAY_SECONDS can make the days real ones" {
  scenarios.run(main.main, settings: ["DAY_SECONDS=86400"], () => {
    ann = sign_up("ann")
    loan = new_loan(ann)
    wait(47h)
    expect ann.get(loan).int_at("days_played") == 1
  })
}

test "a loan keeps its pace when the server restarts with another DAY_SECONDS" {
  (setting, new_days) = each(("DAY_SECONDS=6", 5), ("DAY_SECONDS=25", 1))
  with_server(() => {
    ann = sign_up("ann")
    earlier = new_loan(ann)
    wait_days(1)
    start([setting])
    later = new_loan(ann, household: "amina")
    wait_days(3)
    expect ann.get(earlier).json_at("total") == expected_total(4)
    expect ann.get(later).int_at("days_played") == new_days
    expect ann.post("{earlier}/recall", "").int_at("days_played") == 4
  })
}

// Follows `next` from the page at `from` to the last one, and returns the ids on each.
fn loan_pages(player: TestClient, limit: Int, from: Str = "") -> List<List<Text>> {
  page = player.get("/loans?limit={limit}&from={from}")
  ids = List.filled_by(page.int_at("loans.size"), i => page.text_at("loans.{i}.id"))
  var pages: List<List<Text>> = [ids]
  if page.body.contains(`"next":`) { pages += loan_pages(player, limit, page.text_at("next")) }
  pages
}

test "the pages of loans have each of a player's own once, newest first" {
  with_server(() => {
    (ann, bo) = (sign_up("ann"), sign_up("bo"))
    (anns, bos) = (build(ann).text_at("id"), build(bo).text_at("id"))
    ids = ["wanjiku", "akinyi", "naserian", "mwende", "amina"]
      .map(household => {
        expect post_loan(bo, bos, household, weeks: 1).status() == 201
        post_loan(ann, anns, household, weeks: 1).text_at("id")
      })
      .reversed()

    for limit in 1..=6 {
      expect loan_pages(ann, limit) == ids.chunks(limit).map(page => copy page)
    }

    for limit in [0, 201] { expect ann.get("/loans?limit={limit}").status() == 400 }

    // Her cursor shows Bo none of her loans.
    next = ann.get("/loans?limit=2").text_at("next")
    expect loan_pages(bo, 2, next) == loan_pages(bo, 2)

    // It keeps its place though loans come and go, days pass and the server restarts.
    expect ann.delete("/loans/{ids[1]}").status() == 204
    expect post_loan(ann, anns, "chebet", weeks: 1).status() == 201
    wait_days(1)
    start([])
    expect loan_pages(ann, 2, next).flat_map(page => page) == ids[2..]
  })
}

test "a household takes one stove at a time from each player, even if two come at once" {
  with_server(() => {
    (ann, bo) = (sign_up("ann"), sign_up("bo"))
    prototype = build(ann).text_at("id")
    statuses = simulate(
      only: [],
      () => tasks.map_index(2, _ => post_loan(ann, prototype, weeks: 1).status()),
    )
    expect statuses.sorted() == [201, 409]
    expect post_loan(ann, prototype).text_at("error") == "household_busy"
    expect post_loan(ann, prototype, "amina").status() == 201
    expect post_loan(bo, prototype).status() == 404
    expect post_loan(bo, build(bo).text_at("id")).status() == 201
    wait_days(7)
    expect post_loan(ann, prototype).status() == 201
  })
}

test "days that end while the server is down are played when it's back" {
  with_server(() => {
    ann = sign_up("ann")
    loan = new_loan(ann)
    wait_days(1)
    kill()
    wait_days(3)
    start([])
    wait(1s)
    expect ann.get(loan).json_at("total") == expected_total(4)
  })
}

test "whatever fails, each day is played exactly once" {
  with_server(() => {
    ann = sign_up("ann")
    loan = new_loan(ann)
    simulate(() => wait_days(3))
    wait(10m)
    expect ann.get(loan).json_at("total") == expected_total(7)
  })
}

test "a recall keeps the diary so far, and frees the household" {
  with_server(() => {
    ann = sign_up("ann")
    loan = new_loan(ann)
    wait_days(2)
    expect ann.post("{loan}/recall", "").json_at("is_out") == "false"
    expect post_loan(ann, build(ann).text_at("id")).status() == 201
    wait_days(7)
    expect ann.post("{loan}/recall", "").json_at("total") == expected_total(2)
  })
}
