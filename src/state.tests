// These tests break each rule in `State.rules` on purpose. The routes never do, so nothing else
// would notice if a rule were weakened or removed.
import ./samples { rocket, stay_of, tiny }

// Returns whether the rules let `player` make this edit, where Ann has one prototype and one loan.
fn is_allowed(player: Str, make_edit: fn(edit State)) -> Bool {
  var before = State {}
  add_prototype(edit before, "ann", 0)
  add_loan(edit before, "ann", 0, days: 2)
  var after = copy before, tx = saved_state.fake_tx(player, Moment.epoch())
  make_edit(edit after)
  saved_state.run_rules(before, after, edit tx)
  tx.broken_rule is none
}

fn add_prototype(edit state: State, owner: Str, number: Int, name: PrototypeName = "Moto") {
  state.prototypes.put((owner, "{number}"), Private(owner, Prototype { name, design: rocket }))
}

fn add_loan(edit state: State, owner: Str, number: Int, days: Size = 0, design: Design = rocket) {
  stay = stay_of(days, design, :wanjiku)
  loan = Loan { prototype: "0", stay, lent_at: Moment.epoch(), day_seconds: 1, days_agreed: days }
  state.loans.put((owner, "{number}"), Private(owner, loan))
}

test "a player can change only their own prototypes" {
  expect is_allowed("bo", state => add_prototype(edit state, "bo", 1))
  expect not is_allowed("bo", state => add_prototype(edit state, "ann", 1))
  expect not is_allowed("bo", state => state.prototypes.remove(("ann", "0")))

  planted = Private("ann", Prototype { name: "Moto", design: rocket })
  expect not is_allowed("bo", state => state.prototypes.insert(("bo", "1"), planted))
}

test "a prototype is never altered" {
  expect not is_allowed("ann", state => add_prototype(edit state, "ann", 0, "Other"))
}

test "a prototype outlasts its loans" {
  expect not is_allowed("ann", state => state.prototypes.remove(("ann", "0")))
  expect is_allowed("ann", state => {
    state.loans.remove(("ann", "0"))
    state.prototypes.remove(("ann", "0"))
  })
}

test "a player has at most 1,000 prototypes" {
  expect is_allowed("ann", state => for i in 1..1_000 { add_prototype(edit state, "ann", i) })
  expect not is_allowed("ann", state => for i in 1..1_001 { add_prototype(edit state, "ann", i) })
}

test "a player can change only their own loans" {
  expect is_allowed("ann", state => state.loans.remove(("ann", "0")))
  expect not is_allowed("bo", state => state.loans.remove(("ann", "0")))
  expect not is_allowed("bo", state => add_loan(edit state, "ann", 1))
}

test "a diary grows, and is never rewritten" {
  expect is_allowed("ann", state => add_loan(edit state, "ann", 0, days: 3))
  expect not is_allowed("ann", state => add_loan(edit state, "ann", 0, days: 1))
  expect not is_allowed("ann", state => add_loan(edit state, "ann", 0, days: 3, design: tiny))
}

test "a player has at most 500 loans" {
  expect is_allowed("ann", state => for i in 1..500 { add_loan(edit state, "ann", i) })
  expect not is_allowed("ann", state => for i in 1..501 { add_loan(edit state, "ann", i) })
}

test "a removed player's rows are deleted, and nobody else's are" {
  var state = State {}, tx = saved_state.fake_tx("ann", Moment.epoch())
  for owner in ["ann", "bo"] {
    add_prototype(edit state, owner, 0)
    add_loan(edit state, owner, 0)
  }

  state.remove_member(edit tx, "ann")
  expect state.prototypes.all().keys() == [("bo", "0")]
  expect state.loans.all().keys() == [("bo", "0")]
}
