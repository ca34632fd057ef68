// What holds of every change to a loan. `State.rules` also requires the spec functions at the end,
// and a unique index in `LoanIndexes` keeps a household to one of a player's stoves at a time.
part of state

const max_loans = 500

fn loan_rules(before: State, after: State, viewer: Viewer, edit tx: Tx) {
  only_own = tx.keeps_rule(
    "a player can change only their own loans",
    after.loans.all_changes(before.loans, (key, _, now) => is_own(tx.user_id, key.0, now)),
  )
  proved require only_own

  of_prototype = tx.keeps_rule(
    "a new loan has the design of a prototype that exists",
    after.loans.all_changes(before.loans, (key, was, now) => {
      (none, some(added)) = (was, now) else return true
      viewer.open(added) is some(lent)
        and after.prototypes.get((key.0, lent.prototype)) is some(stored)
        and viewer.open(stored)?.design == lent.stay.design
    }),
  )
  proved require of_prototype

  in_village = tx.keeps_rule(
    "a new loan is to a household of its village",
    after.loans.all_changes(before.loans, (_, was, now) => {
      (none, some(added)) = (was, now) else return true
      viewer.open(added) is some(lent) and after.has_household_of(lent)
    }),
  )
  proved require in_village

  same_village = tx.keeps_rule(
    "a loan keeps its village",
    all_loan_edits(before, after, viewer, (was, now) => now.roster == was.roster),
  )
  proved require same_village

  only_grows = tx.keeps_rule(
    "a diary is never rewritten",
    all_loan_edits(before, after, viewer, (was, now) => now.stay.continues(was.stay)),
  )
  proved require only_grows

  same_terms = tx.keeps_rule(
    "a loan keeps its prototype, its start and its pace",
    all_loan_edits(before, after, viewer, (was, now) => {
      now.prototype == was.prototype
        and now.lent_at == was.lent_at
        and now.day_seconds == was.day_seconds
    }),
  )
  proved require same_terms

  stays_back = tx.keeps_rule(
    "a loan that has come back never goes out again",
    all_loan_edits(before, after, viewer, (was, now) => {
      was.is_out() or (not now.is_out() and now.stay.days.size == was.stay.days.size)
    }),
  )
  proved require stays_back

  in_time = tx.keeps_rule(
    "a loan gains only agreed days that have ended",
    after.loans.all_changes(before.loans, (_, was, now) => {
      lent = viewer.open(now else return true) else return false
      played = if was is some(stored) { viewer.open(stored)?.stay.days.size else 0 } else { 0 }
      ended = (tx.now - lent.lent_at).seconds() / lent.day_seconds
      lent.stay.days.size <= max(played, min(ended, lent.days_agreed))
    }),
  )
  proved require in_time
}

fn loan_quota(after: State, edit tx: Tx) {
  tx.guard_rule(
    "a player's loans are within the quota",
    after.loans.count_under(tx.user_id) <= max_loans,
    message: "You have too many loans. Delete one first.",
  )
}

// Whether the loan has true copies of its household, and of the list of those in her village.
fn State.has_household_of(self, lent: Loan) -> Bool {
  roster = lent.roster else return cast.households().has(lent.stay.home)
  @villages.get(roster.village) is some(found)
    and found.households.has(lent.stay.home)
    and roster.households == village.ids_of(found.households)
}

// Whether `rule` allows each edit of a loan. It isn't asked about those that were added or removed.
inline fn all_loan_edits(
  before: State,
  after: State,
  viewer: Viewer,
  rule: fn(Loan, Loan) -> Bool,
) -> Bool {
  after.loans.all_changes(before.loans, (_, was, now) => {
    (some(earlier), some(later)) = (was, now) else return true
    viewer.open(earlier) is some(first)
      and viewer.open(later) is some(second)
      and rule(first, second)
  })
}

// Each of the player's stays is faithful to the model, unless it was played under an older one.
spec fn keeps_stays_faithful(before: State, after: State, viewer: Viewer) -> Bool {
  every key: (Text, Text) {
    if before.is_faithful_at(key, viewer) { after.is_faithful_at(key, viewer) }
  }
}

spec fn State.is_faithful_at(self, key: (Text, Text), viewer: Viewer) -> Bool {
  stored = @loans.row(key) else return true
  viewer.open(stored) is not some(lent) or lent.stay.is_faithful()
}

// No stove is credited with another's meals: each of the player's loans has the design that its
// prototype has now, whatever has been corrected since it was lent.
spec fn State.loans_match_prototypes(self, viewer: Viewer) -> Bool {
  every id: Text {
    if @loans.row(viewer.key(id)) is some(row) and viewer.open(row) is some(lent) {
      @prototypes.row(viewer.key(lent.prototype)) is some(stored)
        and viewer.open(stored)?.design == lent.stay.design
    }
  }
}
