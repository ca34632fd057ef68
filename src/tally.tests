import ./cast
import ./meals { Outcome }
import ./needs { Complaint }
import ./samples { firing }

test "a thrifty meal, a hungry one, a failure and a rejection add up as they do by hand" {
  occasion = cast.household(:wanjiku).occasions(1)[0]
  complaint = Complaint { dish: :chai, need: :thrift, day: 1, reason: "" }
  outcomes: List<Outcome> = [
    :used(firing(200, 15), none),
    :used(firing(550, 25), complaint),
    :failed(firing(70, 60), complaint),
    :rejected(complaint),
  ]

  served = outcomes.map(outcome => Meal { occasion, usual: firing(500, 20), outcome })
  expect Tally.of(served) == Tally {
    meals: 4,
    used: 2,
    failed: 1,
    rejected: 1,
    burned_g: 1_820,
    usual_g: 2_000,
    saved_g: 250,
    wasted_g: 70,
    waiting_minutes: 140,
    usual_waiting_minutes: 80,
  }
}
