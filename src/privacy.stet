// Proves that a loan's pages give away nothing of other players' rows. Nothing calls this code.
// The lists and the results walk a table, which this kind of proof can't follow, so they're left to
// the `two_worlds` test in main.tests.
import error
import server/private_rows { Private }
import ./access { Viewer }
import ./diaries { DayNumber, DayView, DiaryView }
import ./loan { Loan }
import ./loans { LoanView }
import ./state { Prototype, State }
import ./village { Village }

pub type Page = loan | diary | day(DayNumber)

type Reply = loan(LoanView) | diary(DiaryView) | day(DayView) | refused(error.Error)

fn reply(state: State, viewer: Viewer, id: Str, page: Page) -> Reply {
  {
    match page {
      :loan => Reply.loan(loans.loan_reply(state, viewer, id))
      :diary => Reply.diary(diaries.diary_reply(state, viewer, id))
      :day(day) => Reply.day(diaries.day_reply(state, viewer, id, day))
    }
  } catch refusal {
    :refused(refusal)
  }
}

// Adding, changing or removing another player's prototype and loan makes no difference to a page,
// or to the refusal of one.
pub fn others_rows_change_no_page(
  edit state: State,
  viewer: Viewer,
  id: Str,
  page: Page,
  other_key: (Text, Text),
  other_prototype: Private<Prototype>?,
  other_loan: Private<Loan>?,
) -> ProofOnly<Bool> fails nothing {
  claim result

  if other_key.0 == viewer.player() { return proof_only(true) }

  before = reply(state, viewer, id, page)
  if other_prototype is some(row) {
    state.prototypes.put(other_key, row)
  } else {
    state.prototypes.remove(other_key)
  }

  if other_loan is some(row) {
    state.loans.put(other_key, row)
  } else {
    state.loans.remove(other_key)
  }

  after = reply(state, viewer, id, page)
  proof_only(identical(before, after))
}

// Nor does adding or deleting any village, even the loan's own.
pub fn villages_change_no_page(
  edit state: State,
  viewer: Viewer,
  id: Str,
  page: Page,
  village_id: Text,
  other_village: Village?,
) -> ProofOnly<Bool> fails nothing {
  claim result

  before = reply(state, viewer, id, page)
  if other_village is some(row) {
    state.villages.put(village_id, row)
  } else {
    state.remove_village(village_id)
  }

  after = reply(state, viewer, id, page)
  proof_only(identical(before, after))
}
