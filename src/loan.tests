import ./cast
import ./samples { rocket }

const lent_at = Moment.epoch() + 24h

fn week_loan() -> Loan {
  Loan {
    prototype: "p",
    stay: Stay(rocket, cast.household(:wanjiku)),
    lent_at,
    day_seconds: 10,
    days_agreed: 7,
  }
}

fn days_played(now: Moment) -> Int {
  var loan = week_loan()
  loan.catch_up(now)
  loan.stay.days.size
}

test "a day is played once it has ended, and never past the end of the loan" {
  expect week_loan().next_day_ends() == lent_at + 10s
  expect days_played(lent_at - 1h) == 0
  expect days_played(lent_at + 9_999ms) == 0
  expect days_played(lent_at + 10s) == 1
  expect days_played(lent_at + 69s) == 6
  expect days_played(lent_at + 1_000_000h) == 7
}

test "a recall keeps the days that had ended, even if they hadn't been played yet" {
  var loan = week_loan()
  loan.recall(lent_at + 35s)
  loan.catch_up(lent_at + 1h)
  expect loan.stay.days.size == 3 and loan.next_day_ends() is none
}
