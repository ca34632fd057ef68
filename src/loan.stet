// A loan: a stay whose days pass by the clock, until the stove comes back.
import ./stay { Stay }
import ./village { Roster }

pub type DaySeconds = Int where 1 <= it <= 86_400

pub data Loan {
  prototype: Text,
  stay: Stay,
  lent_at: Moment,
  day_seconds: DaySeconds,  // A loan keeps its pace if the server's setting changes.
  days_agreed: Size,
  roster: Roster? = none,  // This is none for a loan to one of the original six.
}

pub fn Loan.village(self) -> Text? { @roster?.village }

pub fn Loan.is_out(self) -> Bool { @stay.days.size < @days_agreed }

pub fn Loan.next_day_ends(self) -> Moment? {
  if not @is_out() { return none }
  @lent_at + Duration.from_seconds(@day_seconds * (@stay.days.size + 1))
}

// Plays every day that has ended, so none is lost if the server was down.
pub fn Loan.catch_up(edit self, now: Moment) {
  // No day is played before it has ended, or after the loan has.
  claim if @stay.days.size > old @stay.days.size {
    @stay.days.size <= @days_agreed and @stay.days.size * @day_seconds <= (now - @lent_at).seconds()
  }

  // No day that has ended is left unplayed.
  claim if @is_out() {
    (now - @lent_at).seconds() < (@stay.days.size + 1) * @day_seconds
  }

  claim @days_agreed == old @days_agreed
  claim if (old @stay).is_faithful() { @stay.is_faithful() }

  // The job wakes at `next_day_ends`, and that's just when there's a day to play. This leaves out
  // the last Moment of all, in the year 20237, to which any later time is clamped.
  claim if now < now + 1us {
    (@stay.days.size > old @stay.days.size)
      == ((old self).next_day_ends() is some(due) and due <= now)
  }

  days_ended = (now - @lent_at).seconds() / @day_seconds
  @stay.play_through(min(days_ended, @days_agreed))
}

// Ends the loan. The days that have ended are kept, and the one that's under way isn't played.
pub fn Loan.recall(edit self, now: Moment) {
  claim not @is_out()
  claim if (old @stay).is_faithful() { @stay.is_faithful() }
  claim @stay.days.size
    == max(old @stay.days.size, min(old @days_agreed, (now - @lent_at).seconds() / @day_seconds))

  @catch_up(now)
  @days_agreed = @stay.days.size
}
