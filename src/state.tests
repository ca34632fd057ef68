// These tests break each rule in `State.rules` on purpose. The routes never do, so nothing else
// would notice if a rule were weakened or removed.
import ./cast
import ./entry { Entry, Saving }
import ./samples { rocket, stay_of, tiny }
import ./stay { Stay }
import ./village { Household, OldStove, Roster }

// Returns the rule that refuses this edit by `player`, `age` after the loans in `before` were lent.
fn broken_rule(
  player: Str,
  make_edit: fn(edit State),
  before: State = after_two_days(),
  age: Duration = 5s,
) -> Text? {
  var after = copy before, tx = saved_state.fake_tx(player, Moment.epoch() + age)
  make_edit(edit after)
  saved_state.run_rules(before, after, edit tx)
  "{try tx.broken_rule}"
}

// Ann has the prototype "0", and its loan "0" has been played for two of `days_agreed` days, at a
// day a second. Tess has the village "0".
fn after_two_days(days_agreed: Size = 7) -> State {
  var state = State {}
  add_prototype(edit state, "ann", 0)
  put_loan(edit state, "ann", 0, Loan { ..loan_of(2), days_agreed })
  add_village(edit state, "tess", 0)
  state
}

fn is_allowed(player: Str, make_edit: fn(edit State)) -> Bool {
  broken_rule(player, make_edit) is none
}

fn add_prototype(
  edit state: State,
  owner: Str,
  number: Int,
  name: Name = "Jiko",
  design: Design = rocket,
) {
  state.prototypes.put((owner, "{number}"), Private(owner, Prototype { name, design }))
}

// A loan that came back after this many days.
fn loan_of(days: Size, design: Design = rocket) -> Loan {
  stay = stay_of(days, design, :wanjiku)
  Loan { prototype: "0", stay, lent_at: Moment.epoch(), day_seconds: 1, days_agreed: days }
}

fn put_loan(edit state: State, owner: Str, number: Int, lent: Loan) {
  state.loans.put((owner, "{number}"), Private(owner, lent))
}

fn add_loan(edit state: State, owner: Str, number: Int, days: Size = 0, design: Design = rocket) {
  put_loan(edit state, owner, number, loan_of(days, design))
}

// Its only household is a copy of Wanjiku.
fn add_village(edit state: State, author: Str, number: Int) {
  households = [cast.household(:wanjiku)]
  state.villages.put("{number}", Village { name: "Nyeri", author, author_id: author, households })
}

test "a player can change only their own prototypes" {
  expect is_allowed("bo", state => add_prototype(edit state, "bo", 1))
  expect not is_allowed("bo", state => add_prototype(edit state, "ann", 1))
  expect broken_rule("bo", state => state.prototypes.remove(("ann", "0")))
    == "a player can change only their own prototypes"
  expect broken_rule("bo", state => add_prototype(edit state, "ann", 0, "Mine"))
    == "a player can change only their own prototypes"

  planted = Private("ann", Prototype { name: "Jiko", design: rocket })
  expect not is_allowed("bo", state => state.prototypes.insert(("bo", "1"), planted))
}

test "a prototype keeps its design while it has loans, even those that have come back" {
  before = after_two_days(days_agreed: each(7, 2))
  expect broken_rule("ann", state => add_prototype(edit state, "ann", 0, design: tiny), before)
    == "a prototype keeps its design while it has loans"

  expect is_allowed("ann", state => add_prototype(edit state, "ann", 0, "Other"))
  expect is_allowed("ann", state => {
    state.loans.remove(("ann", "0"))
    add_prototype(edit state, "ann", 0, design: tiny)
  })
}

test "a prototype's new name is fit to read" {
  number = each(0, 1)  // Ann's prototype, and a new one.
  expect broken_rule("ann", state => add_prototype(edit state, "ann", number, " "))
    == "a prototype's new name is fit to read"
}

test "a prototype outlasts its loans" {
  expect not is_allowed("ann", state => state.prototypes.remove(("ann", "0")))
  expect is_allowed("ann", state => {
    state.loans.remove(("ann", "0"))
    state.prototypes.remove(("ann", "0"))
  })
}

test "a player has at most 1,000 prototypes" {
  expect is_allowed("ann", state => for i in 1..1_000 { add_prototype(edit state, "ann", i) })
  expect not is_allowed("ann", state => for i in 1..1_001 { add_prototype(edit state, "ann", i) })
}

test "a player can change only their own loans" {
  expect is_allowed("ann", state => state.loans.remove(("ann", "0")))
  expect not is_allowed("bo", state => state.loans.remove(("ann", "0")))
  expect broken_rule("bo", state => add_loan(edit state, "ann", 1))
    == "a player can change only their own loans"
}

test "a diary grows, and is never rewritten" {
  expect is_allowed("ann", state => add_loan(edit state, "ann", 0, days: 3))
  expect not is_allowed("ann", state => add_loan(edit state, "ann", 0, days: 1))
  expect not is_allowed("ann", state => add_loan(edit state, "ann", 0, days: 3, design: tiny))
}

test "a new loan has the design of a prototype that exists" {
  rule = "a new loan has the design of a prototype that exists"
  expect is_allowed("ann", state => add_loan(edit state, "ann", 1))
  expect broken_rule("ann", state => add_loan(edit state, "ann", 1, design: tiny)) == rule
  expect broken_rule("bo", state => add_loan(edit state, "bo", 1)) == rule

  stray = Loan { ..loan_of(0), prototype: "1" }
  expect broken_rule("ann", state => put_loan(edit state, "ann", 1, stray)) == rule
}

test "a new loan is to a household of its village" {
  wanjiku = cast.household(:wanjiku)
  lonely = Household { ..wanjiku, people: 1 }
  roster = Roster { village: "0", households: ["wanjiku"] }
  expect is_allowed("ann", state => put_loan(edit state, "ann", 1, Loan { ..loan_of(0), roster }))

  stray = each(
    Loan { ..loan_of(0), stay: Stay(rocket, lonely) },
    Loan { ..loan_of(0), stay: Stay(rocket, lonely), roster },
    Loan { ..loan_of(0), roster: Roster { ..roster, village: "1" } },
    Loan { ..loan_of(0), roster: Roster { ..roster, households: ["wanjiku", "amina"] } },
  )

  expect broken_rule("ann", state => put_loan(edit state, "ann", 1, stray))
    == "a new loan is to a household of its village"
}

test "a loan keeps its village" {
  moved = Loan { ..loan_of(2), roster: Roster { village: "0", households: ["wanjiku"] } }
  expect broken_rule("ann", state => put_loan(edit state, "ann", 0, moved))
    == "a loan keeps its village"
}

test "a loan keeps its prototype, its start and its pace" {
  altered = each(
    Loan { ..loan_of(2), prototype: "1" },
    Loan { ..loan_of(2), lent_at: Moment.epoch() - 1h },
    Loan { ..loan_of(2), day_seconds: 2 },
  )

  refusal = broken_rule("ann", state => {
    add_prototype(edit state, "ann", 1)
    put_loan(edit state, "ann", 0, altered)
  })

  expect refusal == "a loan keeps its prototype, its start and its pace"
}

test "a loan that has come back never goes out again, or gains a day" {
  back = after_two_days(days_agreed: 2)
  expect broken_rule("ann", state => state.loans.remove(("ann", "0")), back) is none

  longer = each(Loan { ..loan_of(2), days_agreed: 3 }, loan_of(3))
  expect is_allowed("ann", state => put_loan(edit state, "ann", 0, longer))
  expect broken_rule("ann", state => put_loan(edit state, "ann", 0, longer), back)
    == "a loan that has come back never goes out again"
}

test "a loan gains only agreed days that have ended" {
  rule = "a loan gains only agreed days that have ended"
  number = each(0, 1)  // Ann's loan, and a new one.
  expect is_allowed("ann", state => add_loan(edit state, "ann", number, days: 5))
  expect broken_rule("ann", state => add_loan(edit state, "ann", number, days: 6)) == rule

  overstayed = Loan { ..loan_of(5), days_agreed: 4 }
  expect broken_rule("ann", state => put_loan(edit state, "ann", number, overstayed)) == rule
}

test "a loan can be recalled after the clock is set back" {
  expect broken_rule("ann", state => add_loan(edit state, "ann", 0, days: 2), age: -1h) is none
}

test "a player has at most 500 loans" {
  expect is_allowed("ann", state => for i in 1..500 { add_loan(edit state, "ann", i) })
  expect not is_allowed("ann", state => for i in 1..501 { add_loan(edit state, "ann", i) })
}

test "only its author adds or deletes a village" {
  rule = "only its author adds or deletes a village"
  expect is_allowed("bo", state => add_village(edit state, "bo", 1))
  expect broken_rule("bo", state => add_village(edit state, "tess", 1)) == rule
  expect is_allowed("tess", state => state.villages.remove("0"))
  expect broken_rule("bo", state => state.villages.remove("0")) == rule
  expect broken_rule("bo", state => add_village(edit state, "bo", 0)) == rule
}

test "a village is never edited" {
  refusal = broken_rule("tess", state => {
    _ = state.villages.update("0", edited => { edited.name = "Other" })
  })

  expect refusal == "a village is never edited"
}

test "a new village's text is fit to read" {
  wanjiku = cast.household(:wanjiku)
  (name, home) = each(
    (" ", wanjiku),
    ("Nyeri", Household { ..wanjiku, story: "\u{1b}" }),
    ("Nyeri", Household { ..wanjiku, old_stove: OldStove { ..wanjiku.old_stove, name: " " } }),
  )

  added = Village { name, author: "bo", author_id: "bo", households: [home] }
  expect broken_rule("bo", state => state.villages.insert("1", added))
    == "a new village's text is fit to read"
}

// What Ann's rocket stove earns in four weeks with Wanjiku.
const fair_entry = Entry {
  player: "ann",
  name: "Jiko",
  design: rocket,
  score: 46,
  households: [Saving { household: "wanjiku", percent_saved: 46 }],
}

fn put_entry(edit state: State, village_id: Str, owner: Str, entry: Entry = fair_entry) {
  row = HandedIn { entry, prototype: "0", turn: "0" }
  state.entries.put((village_id, owner), Private(owner, row))
}

// Ann has had four weeks in Tess's village "0", and has an entry there and `elsewhere` more. Tess
// also has a village "1", with the same household.
fn after_handing_in(elsewhere: Size = 0) -> State {
  var state = State {}
  for number in [0, 1] { add_village(edit state, "tess", number) }
  for number in 0..elsewhere { put_entry(edit state, "other {number}", "ann") }
  add_prototype(edit state, "ann", 0)
  roster = Roster { village: "0", households: ["wanjiku"] }
  put_loan(edit state, "ann", 0, Loan { ..loan_of(28), roster })
  put_entry(edit state, "0", "ann", Entry { ..fair_entry, name: "Earlier" })
  state
}

test "only its player changes an entry, while its village lasts" {
  before = after_handing_in()
  rule = "only its player changes an entry, while its village lasts"
  other = each("tess", "bo")
  expect broken_rule("ann", state => put_entry(edit state, "0", "ann"), before) is none
  expect broken_rule(other, state => put_entry(edit state, "0", "ann"), before) == rule
  expect broken_rule(other, state => state.entries.remove(("0", "ann")), before) == rule
}

test "a village's entries go with it" {
  before = after_handing_in()
  expect broken_rule("tess", state => state.remove_village("0"), before) is none
  expect broken_rule("tess", state => state.villages.remove("0"), before)
    == "a village's entries go with it"
}

test "an entry has the figures that its stove earned in that village" {
  before = after_handing_in()
  rule = "an entry has the figures that its stove earned"
  expect broken_rule("ann", state => put_entry(edit state, "1", "ann"), before) == rule
  expect broken_rule("bo", state => put_entry(edit state, "0", "bo"), before) == rule

  forged = each(
    Entry { ..fair_entry, score: 47 },
    Entry { ..fair_entry, design: tiny },
    Entry { ..fair_entry, households: [Saving { household: "wanjiku", percent_saved: 47 }] },
  )

  expect broken_rule("ann", state => put_entry(edit state, "0", "ann", forged), before) == rule
}

test "a player has at most 2,000 entries, and can replace one when she has that many" {
  expect broken_rule("ann", state => put_entry(edit state, "0", "ann"), after_handing_in(1_999))
    is none
  expect broken_rule("ann", state => put_entry(edit state, "0", "ann"), after_handing_in(2_000))
    == "You have entries in too many villages."
}

test "a change is refused for its prototypes, loans, villages or entries, and last for a quota" {
  first = each(0..5)
  refusal = broken_rule("bo", state => {
    if first <= 0 { add_prototype(edit state, "ann", 1) }
    if first <= 1 { add_loan(edit state, "ann", 1) }
    if first <= 2 { add_village(edit state, "tess", 1) }
    if first <= 3 { put_entry(edit state, "0", "ann") }
    for number in 0..1_001 { add_prototype(edit state, "bo", number) }
  })

  expect refusal
    == [
      "a player can change only their own prototypes",
      "a player can change only their own loans",
      "only its author adds or deletes a village",
      "only its player changes an entry, while its village lasts",
      "You have too many prototypes. Delete one first.",
    ][first]
}

test "a removed player's rows are deleted, and nobody else's are" {
  var state = State {}, tx = saved_state.fake_tx("ann", Moment.epoch())
  for at, owner in ["ann", "bo"] {
    add_village(edit state, owner, at)
    add_prototype(edit state, owner, 0)
    add_loan(edit state, owner, 0)
    for village_id in ["0", "1"] { put_entry(edit state, village_id, owner) }
  }

  state.remove_member(edit tx, "ann")
  expect state.prototypes.all().keys() == [("bo", "0")]
  expect state.loans.all().keys() == [("bo", "0")]
  expect state.villages.all().keys() == ["1"]
  expect state.entries.all().keys() == [("1", "bo")]
}
