// Scenes of the villages that players set, and of lending to them.
import tasks
import server/scenarios { TestClient, anonymous, start }
import ./cast
import ./samples { bad_names, moto, odd_names, sitting, small_pots, village_body, zawadi }
import ./scenes {
  Exercise, build, has_score, lend_to_village, percents, post_loan, results_of, set_village,
  sign_up, wait_days, waiting_for, with_server,
}

with scenarios

const wanjiku = cast.household(:wanjiku)

fn listed(page: scenarios.Reply) -> List<Text> {
  List.filled_by(page.int_at("villages.size"), at => page.text_at("villages.{at}.id"))
}

test "any player can find a village, and read it as it was sent" {
  with_server(() => {
    (tess, ann) = (sign_up("tess"), sign_up("ann"))
    made = tess.post("/villages", village_body(small_pots))
    expect made.status() == 201 and made.json_at("households") == json.encode(small_pots)
    expect made.text_at("name") == "Small pots" and made.text_at("author") == "tess"

    id = made.text_at("id")
    row = json.object().put("id", id).put("name", "Small pots").put("author", "tess").finish()
    expect ann.get("/villages").json_at("villages") == "[{row}]"
    expect ann.get("/villages/{id}").body == made.body
    for path in ["/villages", "/villages/{id}"] { expect anonymous().get(path).status() == 401 }
    expect anonymous().get("/households").json_at("households") == json.encode(cast.households())
  })
}

test "the pages of villages have everyone's once, newest first" {
  with_server(() => {
    authors = [sign_up("tess"), sign_up("ann")]
    ids = [0, 1, 0].map(at => set_village(authors[at])).reversed()
    first = authors[1].get("/villages?limit=2")
    start([])
    last = authors[1].get("/villages?limit=2&from={first.text_at("next")}")
    expect listed(first) == ids[..2] and listed(last) == ids[2..] and not last.contains("next")
    for limit in [0, 201] {
      expect authors[1].get("/villages?limit={limit}").status() == 400
    }
  })
}

// The field that a village is refused for, or none if it's accepted.
fn refused_field(author: TestClient, body: Str) -> Text? {
  reply = author.post("/villages", body)
  if reply.status() == 201 {
    expect author.delete("/villages/{reply.text_at("id")}").status() == 204
    return none
  }

  expect reply.status() == 400 and listed(author.get("/villages")) == []
  reply.text_at("field")
}

// A village of Wanjiku alone, with `was` replaced in its JSON.
fn edited(was: Str, now: Str) -> Text {
  body = village_body([wanjiku])
  expect body.contains(was)
  body.replace(was, now)
}

test "each number is accepted at its limits, and refused by name beyond them" {
  limits = [
    ("", "people", 5, 1, 20),
    ("", "rainy_days_percent", 20, 0, 100),
    ("tolerance.", "smoke_percent", 120, 50, 300),
    ("tolerance.", "fuel_percent", 120, 50, 300),
    ("tolerance.", "days_before_retry", 4, 1, 14),
    ("schedule[0].dishes[0].", "minutes_allowed", 16, 1, 600),
    ("schedule[1].dishes[0].", "minutes_away", 15, 0, 120),
    ("old_stove.design.", "wall_mm", 2, 2, 120),
  ]

  with_server(() => {
    tess = sign_up("tess")
    for (path, name, usual, low, high) in limits {
      for value in [low - 1, low, high, high + 1] {
        field = refused_field(tess, edited("\"{name}\":{usual}", "\"{name}\":{value}"))
        if not low <= value <= high {
          expect field == "households[0].{path}{name}"
        } else if name == "people" and value == 20 {
          expect field == "households[0].old_stove"  // Her three stones can't feed so many.
        } else {
          expect field is none
        }
      }
    }
  })
}

test "each text is accepted at its limits, and refused by name beyond them" {
  limits = [
    ("name", "Small pots", "é", 1, 80),
    ("households[0].id", "wanjiku", "z", 1, 20),
    ("households[0].story", wanjiku.story[..], "é", 0, 500),
    ("households[0].old_stove.name", "three-stone fire", "é", 1, 80),
  ]

  with_server(() => {
    tess = sign_up("tess")
    for (field, usual, letter, low, high) in limits {
      for size in [0, low, high, high + 1] {
        refused = refused_field(tess, edited(usual, letter.repeat(size)))
        expect if low <= size <= high { refused is none } else { refused == field }
      }
    }

    for id in ["Amina", "mama amina", "a1", "é"] {
      expect refused_field(tess, edited("wanjiku", id)) == "households[0].id"
    }

    expect refused_field(tess, edited("chai", "pilau"))
      == "households[0].schedule[0].dishes[0].dish"
    expect refused_field(tess, edited("griddle", "wok"))
      == "households[0].schedule[2].dishes[2].pot"
    expect refused_field(tess, edited("split_wood", "gas")) == "households[0].fuel"
  })
}

fn with_old_stove_named(name: Str) -> Household {
  Household { ..wanjiku, old_stove: village.OldStove { ..wanjiku.old_stove, name } }
}

test "a village's names can't be blank, and neither they nor its stories have control characters" {
  with_server(() => {
    tess = sign_up("tess")
    for name in bad_names {
      expect refused_field(tess, village_body([wanjiku], name)) == "name"
      expect refused_field(tess, village_body([with_old_stove_named(name)]))
        == "households[0].old_stove.name"
    }

    expect refused_field(tess, village_body([Household { ..wanjiku, story: "a\u{1b}b" }]))
      == "households[0].story"
    expect refused_field(tess, village_body([cast.household(:amina), with_old_stove_named(" ")]))
      == "households[1].old_stove.name"

    for name in odd_names {
      for story in ["", "a\nb", " \t\r\n"] {
        households = [Household { ..with_old_stove_named(name), story }]
        id = tess.post("/villages", village_body(households, name)).text_at("id")
        shown = tess.get("/villages/{id}")
        expect shown.text_at("name") == name
          and shown.json_at("households") == json.encode(households)
      }
    }
  })
}

test "an old stove's name is refused in the same words as any other" {
  with_server(() => {
    tess = sign_up("tess")
    for body in [village_body([wanjiku], " "), village_body([with_old_stove_named(" ")])] {
      expect tess.post("/villages", body)
        .text_at("message")
        .ends_with("can't be blank or have a control character")
    }
  })
}

fn copies_of_wanjiku(count: Size) -> List<Household> {
  List.filled_by(count, at => Household { ..wanjiku, id: "a".repeat(at + 1) })
}

test "a village has 1 to 12 households, each with its own id" {
  with_server(() => {
    tess = sign_up("tess")
    expect [0, 1, 12, 13].map(count => refused_field(tess, village_body(copies_of_wanjiku(count))))
      == ["households", none, none, "households"]

    amina = cast.household(:amina)
    expect refused_field(tess, village_body([amina, wanjiku, Household { ..wanjiku, id: "amina" }]))
      == "households[2].id"
  })
}

// A village of Wanjiku alone, who has this many turns of chai at each of these mealtimes.
fn with_schedule(mealtimes: [Str], dishes: Size = 1) -> Text {
  chai = `{"dish":"chai","pot":"small_sufuria","minutes_allowed":16,"minutes_away":0}`
  menu = List.filled(dishes, chai).join(",")
  sittings = mealtimes.map(name => `{"mealtime":"` + name + `","dishes":[` + menu + "]}")
  edited(json.parse(json.encode(wanjiku)).at("schedule").json(), "[{sittings.join(",")}]")
}

test "a household has one to three mealtimes, in the day's order, each with 1 to 7 dishes" {
  with_server(() => {
    tess = sign_up("tess")
    schedule = "households[0].schedule"
    expect refused_field(tess, with_schedule(["lunch"])) is none
    expect refused_field(tess, with_schedule(["breakfast", "supper"], dishes: 7)) is none
    expect refused_field(tess, with_schedule([])) == schedule
    expect refused_field(tess, with_schedule(["supper", "breakfast"])) == schedule
    expect refused_field(tess, with_schedule(["breakfast", "lunch", "lunch"])) == schedule
    for dishes in [0, 8] {
      expect refused_field(tess, with_schedule(["lunch"], dishes)) == "{schedule}[0].dishes"
    }
  })
}

test "a village whose old stove fails is refused, with the household, the dish and the need" {
  with_server(() => {
    tess = sign_up("tess")
    refusals = [
      (Household { ..wanjiku, people: 9 }, ["wanjiku", "githeri", "enough_heat"]),
      (Household { ..cast.household(:mwende), people: 2 }, ["mwende", "rice", "gentle_heat"]),
    ]

    for (home, words) in refusals {
      reply = tess.post("/villages", village_body([cast.household(:amina), home]))
      expect reply.status() == 400 and reply.text_at("error") == "old_stove_fails"
      expect reply.text_at("field") == "households[1].old_stove"
      for word in words { expect reply.text_at("message").contains(word) }
    }

    expect listed(tess.get("/villages")) == []
    expect refused_field(tess, village_body([Household { ..wanjiku, people: 8 }])) is none
  })
}

test "a village is refused for its text first, then for an id, and then for an old stove" {
  with_server(() => {
    tess = sign_up("tess")
    home = zawadi([sitting(:supper, :ugali, 60)])
    var first = home, second = Household { ..home, story: "a\u{1b}b" }
    first.old_stove.design.firebox_cm = 10
    expect refused_field(tess, village_body([first, second])) == "households[1].story"

    second.story = ""
    expect refused_field(tess, village_body([first, second])) == "households[1].id"

    second.id = "neema"
    reply = tess.post("/villages", village_body([first, second]))
    expect reply.status() == 400 and reply.text_at("error") == "old_stove_fails"
    expect reply.text_at("field") == "households[0].old_stove"
    expect ["zawadi", "steady_base", "ugali"].all(word => reply.text_at("message").contains(word))
  })
}

test "only its author can delete a village" {
  with_server(() => {
    (tess, bob) = (sign_up("tess"), sign_up("bob"))
    path = "/villages/{set_village(tess)}"
    expect [bob, tess, tess].map(player => player.delete(path).status()) == [403, 204, 404]
    expect bob.get(path).status() == 404 and listed(bob.get("/villages")) == []
  })
}

test "a player can keep 20 villages, even if two come at once" {
  with_server(() => {
    (tess, bob) = (sign_up("tess"), sign_up("bob"))
    ids = List.filled_by(19, _ => set_village(tess))
    body = village_body(small_pots)
    statuses =
      simulate(only: [], () => tasks.map_index(2, _ => tess.post("/villages", body).status()))
    expect statuses.sorted() == [201, 409]
    expect bob.post("/villages", body).status() == 201
    expect tess.delete("/villages/{ids[0]}").status() == 204
    expect tess.post("/villages", body).status() == 201
  })
}

test "a village's results are about its own households, and no others with their ids" {
  with_server(() => {
    (tess, ann) = (sign_up("tess"), sign_up("ann"))
    (small, other) = (set_village(tess), set_village(tess))
    Exercise { prototype, loans } = lend_to_village(ann, small)
    to_original = json.object().put("prototype", prototype).put("household", "wanjiku")
    original = ann.post("/loans", to_original.put<Text?>("village", none).finish())
    expect original.status() == 201 and not original.contains("village")
    expect ann.get("/loans/{loans[0]}").text_at("village") == small
    expect post_loan(ann, prototype, "wanjiku", other).status() == 201

    busy = post_loan(ann, prototype, "wanjiku", small)
    expect busy.status() == 409 and busy.text_at("error") == "household_busy"
    expect post_loan(tess, build(tess).text_at("id"), "wanjiku", small).status() == 201
    stranger = post_loan(ann, prototype, "chebet", small)
    expect stranger.status() == 400 and stranger.text_at("field") == "household"
    for unknown in ["nowhere", ""] {
      expect post_loan(ann, prototype, "amina", unknown).status() == 404
      expect results_of(ann, prototype, unknown).status() == 404
    }

    wait_days(27)
    early = results_of(ann, prototype, small)
    expect waiting_for(early) == ["naserian", "wanjiku", "akinyi"] and not has_score(early)

    wait_days(1)
    results = results_of(ann, prototype, small)
    expect percents(results) == [18, 19, 52] and results.int_at("score") == 29
    expect [0, 1, 2].map(at => results.text_at("households.{at}.loan"))[..] == loans

    partial = results_of(ann, prototype, other)
    expect percents(partial) == [19] and not has_score(partial)
    expect waiting_for(partial) == ["naserian", "akinyi"]

    six = results_of(ann, prototype)
    expect percents(six) == [51] and not has_score(six)
    expect waiting_for(six) == ["akinyi", "naserian", "mwende", "amina", "chebet"]
  })
}

test "exact copies of the six play just as they do" {
  with_server(() => {
    tess = sign_up("tess")
    copies = set_village(tess, cast.households())
    Exercise { prototype, loans } = lend_to_village(tess, copies)
    originals = cast.households().map(home => post_loan(tess, prototype, home.id).text_at("id"))
    wait_days(28)

    results = results_of(tess, prototype, copies)
    expect percents(results) == [51, 52, 51, 29, 31, 34] and results.int_at("score") == 41
    for at, loan in loans {
      expect tess.get("/loans/{loan}/diary").body == tess.get("/loans/{originals[at]}/diary").body
    }
  })
}

test "a household can go without lunch" {
  with_server(() => {
    tess = sign_up("tess")
    naserian = cast.household(:naserian)
    schedule = naserian.schedule.filter(sitting => sitting.mealtime is not :lunch)
    id = set_village(tess, [Household { ..naserian, schedule }])
    prototype = lend_to_village(tess, id).prototype
    wait_days(28)

    results = results_of(tess, prototype, id)
    expect ["meals", "used", "usual_g", "saved_g"].map(
      figure => results.int_at("households.0.total.{figure}")
    ) == [56, 56, 47_319, 24_684]
    expect results.int_at("score") == 52
  })
}

test "loans play on when their village is deleted, and their results can still be read" {
  is_leaving = each(false, true)
  with_server(() => {
    (tess, ann, bob) = (sign_up("tess"), sign_up("ann"), sign_up("bob"))
    id = set_village(tess)
    Exercise { prototype, loans } = lend_to_village(bob, id, moto)
    unlent = build(bob).text_at("id")
    wait_days(10)

    pages = ["/loans"] + [prototype, unlent].map(one => "/prototypes/{one}/results?village={id}")
    before = pages.map(page => bob.get(page).body)
    expect tess.delete(if is_leaving { "/me" } else { "/villages/{id}" }).status() == 204
    expect bob.get("/villages/{id}").status() == 404 and listed(bob.get("/villages")) == []
    expect pages.map(page => bob.get(page).body) == before

    anns = build(ann).text_at("id")
    expect post_loan(ann, anns, "wanjiku", id).status() == 404
    expect results_of(ann, anns, id).status() == 404

    start([])
    wait_days(18)
    results = results_of(bob, prototype, id)
    expect percents(results) == [0, 48, 13] and results.int_at("score") == 20
    for loan in loans {
      expect bob.get("/loans/{loan}/diary").int_at("weeks.size") == 4
    }

    expect post_loan(bob, prototype, "wanjiku", id).status() == 404

    // The village is still its three households, however few of the loans are left.
    expect bob.delete("/loans/{loans[0]}").status() == 204
    partial = results_of(bob, prototype, id)
    expect waiting_for(partial) == ["naserian"] and not has_score(partial)
  })
}
