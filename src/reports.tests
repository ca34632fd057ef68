import server/private_rows { Private }
import server/saved_state
import ./cast { Original }
import ./loan { Loan }
import ./samples { rocket, slow, stay_of }
import ./state { Prototype }
import ./stay { stale_stay }
import ./stove { Design }

// Ann's results for a prototype that has a loan for each of these stays. Their ids are "0", "1" and
// so on, in the order that they were lent.
fn results_of(design: Design, stays: [Stay]) -> Results {
  var saved = State {}
  saved.prototypes.put(("ann", "p"), Private("ann", Prototype { name: "Jiko", design }))
  for at, stay in stays {
    lent = Loan {
      prototype: "p",
      stay,
      lent_at: Moment.epoch(),
      day_seconds: 1,
      days_agreed: stay.days.size,
    }

    saved.loans.put(("ann", "{at}"), Private("ann", lent))
  }

  ann = access.writer_for(saved_state.fake_tx("ann", Moment.epoch()))
  results_reply(saved, ann, "p", scope_of(saved, ann, none))
}

test "lending again corrects a result that was played under older figures" {
  stale = stale_stay(slow, :wanjiku)
  (before, after) = (stay_of(27, slow, :wanjiku), stay_of(28, slow, :wanjiku))
  expect results_of(slow, [stale, before]).households
    is [HouseholdResult { loan: "0", percent_saved: 1, .. }]
  expect results_of(slow, [stale, after]).households
    is [HouseholdResult { loan: "1", percent_saved: 7, .. }]
}

// The claims leave the order open.
test "the rows and `waiting_for` are in the households' order, however the stove was lent" (
  lent_to: List<Original>,
) {
  results = results_of(rocket, lent_to.map(household => stay_of(1, rocket, household)))
  expect results.households.map(row => row.household)
    == Original.all.filter(id => lent_to.has(id)).map(id => cast.household(id).id)
  expect results.waiting_for == Original.all.map(id => cast.household(id).id)
}
