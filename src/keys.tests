// Scenes of what the server keeps for a player's idempotency keys.
import tasks
import server/scenarios { Reply, TestClient, day, start, stored_rows, wait }
import ./samples { tea_drinker, village_body }
import ./scenes {
  build, lend_to_village, log_in, new_name, patch, post_entry, post_loan, set_village, sign_up,
  wait_days, with_server,
}
import ./village { Household }

with scenarios

// README.md's figure for an account allows for this many keys, of about this size.
const keys_in_a_day = 5_000
const bytes_for_a_key = 3_000

// A test client leaves out a header that has no text at all, and the server trims this one.
const empty_key = " "

fn keyed(player: TestClient, key: Str) -> TestClient { player.with_header("idempotency-key", key) }

// All that the store holds, in our tables and the library's.
fn stored_bytes() -> Int { stored_rows().sum(row => row.key.size + row.value.size) }

type HouseholdCount = Int where 1 <= it <= 12
type StoryLength = Int where 0 <= it <= 500
type KeyLength = Int where 0 <= it <= 20_000

fn village_of(count: HouseholdCount, story_length: StoryLength) -> Text {
  village_body(List.filled_by(count, at => {
    Household { ..tea_drinker("a".repeat(at + 1)), story: "🔥".repeat(story_length) }
  }))
}

test "whatever a player makes and deletes, she leaves only a little for each key" (
  count: HouseholdCount,
  story_length: StoryLength,
  key_length: KeyLength,
) {
  set_time_limit(2m)
  with_server(() => {
    ann = sign_up("ann")
    empty = stored_bytes()
    by_key = List.filled_by(8, at => keyed(ann, "{at}" + "k".repeat(key_length)))
    village_id = by_key[0].post("/villages", village_of(count, story_length)).text_at("id")
    prototype = build(by_key[1]).text_at("id")
    expect patch(by_key[2], prototype, new_name("🔥".repeat(80))).status() == 200
    loan = post_loan(by_key[3], prototype, "a", village_id).text_at("id")
    expect by_key[4].post("/loans/{loan}/recall", "").status() == 200
    for at, path in ["/loans/{loan}", "/prototypes/{prototype}", "/villages/{village_id}"] {
      expect by_key[5 + at].delete(path).status() == 204
    }

    expect stored_rows().all(row => row.key.size + row.value.size <= bytes_for_a_key)
    expect stored_bytes() - empty <= by_key.size * bytes_for_a_key
  })
}

test "a player's keys run out for a day, and nobody else's do" {
  set_time_limit(3m)
  with_server(() => {
    (ann, bob) = (sign_up("ann"), sign_up("bob"))
    id = build(ann).text_at("id")
    for at in 1..keys_in_a_day {
      expect patch(keyed(ann, "{at}"), id, new_name("{at}")).status() == 200
    }

    last_two = tasks.map_index(2, at => build(keyed(ann, "last {at}")).status())
    expect last_two.sorted() == [201, 429]

    // Neither a new session nor a restart gives her more.
    start([])
    full = log_in("ann")
    before = stored_bytes()
    refused = build(keyed(full, "another"))
    expect refused.status() == 429 and refused.text_at("error") == "too_many"
    expect stored_bytes() == before

    // A repeat is still answered, and still isn't done again.
    expect patch(keyed(ann, "1"), id, new_name("1")).text_at("name") == "1"
    expect ann.get("/prototypes").text_at("prototypes.0.name") == "{keys_in_a_day - 1}"
    expect build(ann).status() == 201 and build(keyed(bob, "another")).status() == 201

    wait(day + 1m)
    expect build(keyed(ann, "another")).status() == 201
  })
}

test "a player who leaves takes her keys with her" {
  with_server(() => {
    ann = sign_up("ann")
    for at in 0..3 { expect build(keyed(ann, "{at}")).status() == 201 }
    expect stored_rows("kit_keys_used").size == 3
    expect keyed(ann, "leave").delete("/me").status() == 204
    wait(1m)
    expect stored_rows("kit_keys_used") == []
  })
}

test "a village that's sent twice under one key is set once, whatever its size" {
  (count, is_kept) = each((1, true), (12, false))
  with_server(() => {
    ann = keyed(sign_up("ann"), "once")
    body = village_of(count, 100)
    first = ann.post("/villages", body)
    start([])
    again = ann.post("/villages", body)
    expect first.status() == 201
    if is_kept {
      expect again.status() == 201 and again.body == first.body
    } else {
      expect again.status() == 409 and again.text_at("error") == "already_done"
    }

    other = ann.post("/villages", village_of(count, 99))
    expect other.status() == 409 and other.text_at("error") == "key_reused"
    expect ann.get("/villages").int_at("villages.size") == 1
  })
}

test "a repeat gets the first reply though what it made is gone, and a key is one player's" {
  with_server(() => {
    (ann, bob) = (sign_up("ann"), sign_up("bob"))
    first = build(keyed(bob, "one"))
    expect bob.delete("/prototypes/{first.text_at("id")}").status() == 204
    again = build(keyed(bob, "one"))
    expect again.status() == 201 and again.body == first.body

    listed = keyed(bob, empty_key).get("/prototypes")
    expect listed.status() == 200 and listed.int_at("prototypes.size") == 0

    anns = build(keyed(ann, "one"))
    expect anns.status() == 201 and anns.text_at("id") != first.text_at("id")
  })
}

test "whatever fails, a large village that's sent at once and again is set once" {
  with_server(() => {
    ann = keyed(sign_up("ann"), "once")
    body = village_of(2, 500)
    _ = simulate(() => tasks.map_index(2, _ => ann.post("/villages", body)))
    expect ann.post("/villages", body).status() is 201 | 409
    expect ann.get("/villages").int_at("villages.size") == 1
  })
}

test "the largest entry's reply is kept for a repeat" {
  with_server(() => {
    ann = sign_up("a".repeat(64))
    households = List.filled_by(12, at => tea_drinker("a".repeat(20 - at) + "b".repeat(at)))
    village_id = set_village(ann, households)
    prototype = lend_to_village(ann, village_id).prototype
    expect patch(ann, prototype, new_name("🔥".repeat(80))).status() == 200
    wait_days(28)
    replies = [1, 2].map(_ => post_entry(keyed(ann, "once"), village_id, prototype))
    expect replies[1].status() == 201 and replies[1].body == replies[0].body
  })
}

test "a refused write doesn't use its key, and an empty key is refused" {
  with_server(() => {
    ann = sign_up("ann")
    expect build(keyed(ann, "once"), "").status() == 400
    expect build(keyed(ann, "once")).status() == 201

    odd = build(keyed(ann, empty_key))
    expect odd.status() == 400 and odd.text_at("error") == "odd_key"
    expect ann.get("/prototypes").int_at("prototypes.size") == 1
  })
}
