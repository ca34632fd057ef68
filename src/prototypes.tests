// Scenes of building, correcting and deleting a prototype.
import tasks
import server/scenarios { TestClient, anonymous, start }
import ./samples { bad_names, kuni, moto, odd_names, rocket, stay_of }
import ./scenes {
  build, lend_to_all, new_loan, new_name, patch, percents, post_loan, prototype_body, results_of,
  set_village, sign_up, wait_days, with_server,
}

with scenarios

test "a new prototype comes with its bench test" {
  with_server(() => {
    reply = build(sign_up("ann"))
    expect reply.status() == 201 and reply.json_at("design") == json.encode(rocket)
    expect reply.json_at("bench") == json.encode(bench.run(rocket))
  })
}

test "a measurement that's out of range is refused by name" {
  with_server(() => {
    reply = sign_up("ann").post("/prototypes", prototype_body("Jiko", rocket).replace("30", "121"))
    expect reply.status() == 400 and reply.text_at("field") == "design.wall_mm"
  })
}

test "whatever fails, an acknowledged prototype is kept and a retry doesn't save it twice" {
  with_server(() => {
    ann = sign_up("ann")
    replies =
      simulate(() => tasks.map_index(3, i => build(ann.with_header("idempotency-key", "{i}"))))
    saved = ann.get("/prototypes")
    for reply in replies {
      if reply.end is :status(201) { expect saved.contains(reply.text_at("id")) }
    }

    for i in 0..3 {
      expect build(ann.with_header("idempotency-key", "{i}")).status() == 201
    }

    expect ann.get("/prototypes").int_at("prototypes.size") == 3
  })
}

const wider_gap = `{"design":{"pot_gap_mm":16}}`

// The player's first prototype, as her list shows it.
fn first_listed(player: TestClient) -> Text { player.get("/prototypes").json_at("prototypes.0") }

// The efficiency, and the grams and minutes of the boil.
fn bench_figures(reply: scenarios.Reply) -> List<Int> {
  ["efficiency_percent", "boil.fuel_g", "boil.minutes"].map(field => reply.int_at("bench.{field}"))
}

test "a corrected name keeps the prototype's id, design, bench test and place" {
  with_server(() => {
    ann = sign_up("ann")
    (made, second) = (build(ann, "Mtoo", moto), build(ann, "Second"))
    expect bench_figures(made) == [31, 356, 34]

    renamed = patch(ann, made.text_at("id"), `{"name":"Moto"}`)
    expect renamed.status() == 200 and renamed.body == made.body.replace("Mtoo", "Moto")
    expect ann.get("/prototypes").json_at("prototypes") == "[{renamed.body},{second.body}]"
  })
}

test "a corrected measurement gets a new bench test, and the rest stays as it is" {
  with_server(() => {
    ann = sign_up("ann")
    id = build(ann, "Moto", moto).text_at("id")
    corrected = patch(ann, id, wider_gap)
    expect corrected.status() == 200 and corrected.text_at("name") == "Moto"
    expect corrected.json_at("design") == json.encode(Design { ..moto, pot_gap_mm: 16 })
    expect bench_figures(corrected) == [32, 343, 30]
    expect results_of(ann, id).int_at("bench_efficiency_percent") == 32

    for nothing in [`{}`, `{"design":{}}`] {
      same = patch(ann, id, nothing)
      expect same.status() == 200 and same.body == corrected.body
    }

    start([])
    expect first_listed(ann) == corrected.body
  })
}

test "a stove is lent as it was corrected, and can be renamed once it has a score" {
  with_server(() => {
    ann = sign_up("ann")
    id = build(ann, "Moto", Design { ..moto, pot_gap_mm: 16 }).text_at("id")
    corrected = patch(ann, id, json.object().put("name", "Kuni").put("design", kuni).finish())
    expect corrected.text_at("name") == "Kuni" and bench_figures(corrected) == [30, 355, 21]

    _ = lend_to_all(ann, id)
    wait_days(28)
    scored = results_of(ann, id)
    expect percents(scored) == [51, 52, 51, 29, 31, 34] and scored.int_at("score") == 41

    expect patch(ann, id, `{"name":"Kuni bora"}`).status() == 200
    expect results_of(ann, id).body == scored.body.replace("Kuni", "Kuni bora")
  })
}

test "a correction with a bad field is refused whole, by name" {
  with_server(() => {
    bob = sign_up("bob")
    made = build(bob, "Jiko", moto)
    refusals: List<(Text, Text)> = [
      (`{"name":"Jiko 2","design":{"wall_mm":121}}`, "design.wall_mm"),
      (`{"name":"","design":{"wall_mm":30}}`, "name"),
      (new_name("a".repeat(81)), "name"),
      (`{"name":null}`, "name"),
      (`{"design":null}`, "design"),
      (`{"design":16}`, "design"),
      (`{"design":{"pot_gap_mm":null}}`, "design.pot_gap_mm"),
      (`{"design":{"pot_gap_mm":"16"}}`, "design.pot_gap_mm"),
      (`{"design":{"pot_gap_mm":16.5}}`, "design.pot_gap_mm"),
      (`{"design":{"chimney_cm":30}}`, "design.chimney_cm"),
      (`{"design":{"chimney_cm":null}}`, "design.chimney_cm"),
      (`{"id":"other"}`, "id"),
      (`{"bench":null}`, "bench"),
    ]

    for (body, field) in refusals {
      reply = patch(bob, made.text_at("id"), body)
      expect reply.status() == 400 and reply.text_at("field") == field
    }

    for body in ["", "null", "[]", `{"name":"Jiko 2"`] {
      expect patch(bob, made.text_at("id"), body).status() == 400
    }

    expect first_listed(bob) == made.body
  })
}

test "a correction has the same limits as a new prototype" {
  with_server(() => {
    ann = sign_up("ann")
    id = build(ann).text_at("id")
    for name in ["a", "🔥".repeat(80)] {
      expect patch(ann, id, new_name(name)).text_at("name") == name
    }

    for (field, least, most) in [
      ("wall_mm", 2, 120),
      ("firebox_cm", 8, 40),
      ("air_opening_cm2", 10, 500),
      ("pot_gap_mm", 3, 100),
    ] {
      replies = [least - 1, least, most, most + 1].map(value => {
        patch(ann, id, json.object().object("design", json.object().put(field, value)).finish())
      })

      expect [0, 3].all(at => replies[at].text_at("field") == "design.{field}")
      expect [1, 2].map(at => replies[at].int_at("design.{field}")) == [least, most]
    }
  })
}

test "someone else's prototype can't be corrected, and looks as if it didn't exist" {
  with_server(() => {
    (ann, bob) = (sign_up("ann"), sign_up("bob"))
    made = build(bob, "Jiko", moto)
    for body in [`{"name":"Mine"}`, `{"name":null}`] {
      (theirs, unknown) = (patch(ann, made.text_at("id"), body), patch(ann, "unknown", body))
      expect theirs.status() == 404 and unknown.status() == 404 and theirs.body == unknown.body
      expect patch(anonymous(), made.text_at("id"), body).status() == 401
    }

    expect first_listed(bob) == made.body
    expect ann.get("/prototypes").int_at("prototypes.size") == 0
  })
}

test "measurements can't be corrected until all of the stove's loans are deleted" {
  with_server(() => {
    ann = sign_up("ann")
    made = build(ann, "Moto", moto)
    id = made.text_at("id")
    village_id = set_village(ann)
    loans =
      [none, some(village_id)].map(place => { post_loan(ann, id, "wanjiku", place).text_at("id") })

    // Sending the measurements that it already has changes none.
    same = json.object().put("design", moto).finish()
    expect patch(ann, id, same).body == made.body
    expect patch(ann, id, `{"design":{"pot_gap_mm":101}}`).status() == 400
    expect patch(ann, build(ann).text_at("id"), wider_gap).status() == 200

    // At first both loans are out. Then just one is left, which is back from a deleted village.
    for loan in loans {
      refused = patch(ann, id, `{"name":"Kuni","design":{"pot_gap_mm":16}}`)
      expect refused.status() == 409 and refused.text_at("error") == "has_loans"
      expect first_listed(ann) == made.body
      expect ann.delete("/loans/{loan}").status() == 204
      wait_days(28)
      _ = ann.delete("/villages/{village_id}")
    }

    expect patch(ann, id, wider_gap).int_at("design.pot_gap_mm") == 16
    expect percents(results_of(ann, id)) == []
  })
}

test "a stove that's lent and corrected at once is lent with the design that it ends up with" {
  with_server(() => {
    ann = sign_up("ann")
    id = build(ann, "Moto", moto).text_at("id")
    replies = simulate(only: [], () => tasks.map_index(2, at => {
      if at == 0 { post_loan(ann, id, "wanjiku") } else { patch(ann, id, wider_gap) }
    }))

    expect replies.map(reply => reply.status()) is [201, 200 | 409]
    design = if replies[1].status() == 200 { Design { ..moto, pot_gap_mm: 16 } } else { moto }
    expect ann.get("/prototypes").json_at("prototypes.0.design") == json.encode(design)

    wait_days(2)
    expect results_of(ann, id).json_at("households.0.total")
      == json.encode(stay_of(2, design, :wanjiku).tally())
  })
}

test "whatever fails, corrections that come at once are each made whole or not at all" {
  with_server(() => {
    ann = sign_up("ann")
    id = build(ann, "Moto", moto).text_at("id")
    bodies = [
      `{"name":"Kuni","design":{"wall_mm":35}}`,
      `{"design":{"firebox_cm":18,"pot_gap_mm":16}}`,
    ]

    replies = simulate(() => tasks.map_index(2, at => patch(ann, id, bodies[at])))
    saved = ann.get("/prototypes")
    design = json.decode<Design>(saved.json_at("prototypes.0.design"))
    shown = [
      (saved.text_at("prototypes.0.name"), design.wall_mm) == ("Kuni", 35),
      (design.firebox_cm, design.pot_gap_mm) == (18, 16),
    ]

    expect shown[0] or (saved.text_at("prototypes.0.name") == "Moto" and design.wall_mm == 20)
    expect shown[1] or (design.firebox_cm == 13 and design.pot_gap_mm == 12)
    for at, reply in replies {
      if reply.end is :status(200) { expect shown[at] }
    }

    expect saved.json_at("prototypes.0.bench") == json.encode(bench.run(design))
  })
}

test "a player who has 1,000 prototypes can correct one" {
  set_time_limit(2m)
  with_server(() => {
    ann = sign_up("ann")
    ids = List.filled_by(1_000, _ => build(ann).text_at("id"))
    expect patch(ann, ids[500], `{"name":"Kuni","design":{"wall_mm":35}}`).status() == 200

    listed = ann.get("/prototypes")
    expect listed.int_at("prototypes.size") == 1_000
    expect listed.text_at("prototypes.500.name") == "Kuni"
    expect build(ann).status() == 409
  })
}

test "a prototype's name can't be blank or have control characters, and is kept as it was sent" {
  with_server(() => {
    ann = sign_up("ann")
    made = build(ann)
    id = made.text_at("id")
    for name in bad_names {
      for reply in [build(ann, name), patch(ann, id, new_name(name))] {
        expect reply.status() == 400 and reply.text_at("field") == "name"
      }
    }

    expect ann.get("/prototypes").json_at("prototypes") == "[{made.body}]"
    for at, name in odd_names {
      expect build(ann, name).status() == 201
      expect patch(ann, id, new_name(name)).status() == 200
      listed = ann.get("/prototypes")
      expect [0, at + 1].all(row => listed.text_at("prototypes.{row}.name") == name)
    }
  })
}

test "a prototype can be deleted once its loans are" {
  with_server(() => {
    ann = sign_up("ann")
    loan = new_loan(ann)
    prototype = "/prototypes/{ann.get(loan).text_at("prototype")}"
    expect ann.delete(prototype).text_at("error") == "has_loans"
    for path in [loan, prototype] {
      expect ann.delete(path).status() == 204
      expect ann.delete(path).status() == 404
    }
  })
}

test "a prototype that's lent and deleted at once is either on loan or gone" {
  with_server(() => {
    ann = sign_up("ann")
    prototype = build(ann).text_at("id")
    statuses = simulate(only: [], () => tasks.map_index(2, i => {
      if i == 0 {
        post_loan(ann, prototype).status()
      } else {
        ann.delete("/prototypes/{prototype}").status()
      }
    }))

    left = [
      ann.get("/loans").int_at("loans.size"),
      ann.get("/prototypes").int_at("prototypes.size"),
    ]
    expect (statuses == [201, 409] and left == [1, 1])
      or (statuses == [404, 204] and left == [0, 0])
  })
}
