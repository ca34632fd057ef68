// The routes that lend prototypes to households, and the job that plays their days.
import error
import json { Json }
import settings
import server/http { Created, Reply, Request, Response, SignedIn }
import server/jobs
import server/private_rows { Private }
import server/verbs { Verbs }
import ./access { Viewer }
import ./cast
import ./loan { DaySeconds, Loan }
import ./paging { PageQuery }
import ./state { database, State }
import ./stay { Stay }
import ./tally { Tally }
import ./village { Household, HouseholdId, Roster, days_in_week }

// How fast the days of a new loan pass.
pub data Pace { day_seconds: DaySeconds }

pub fn add_routes(edit router: http.Router<Text>) {
  router.write("POST /loans", lend)
  router.read("GET /loans", list)
  router.read("GET /loans/:id", show)
  router.write("POST /loans/:id/recall", recall)
  router.write("DELETE /loans/:id", delete)
  database.background(edit router, operator => {
    jobs.when_due(
      database,
      saved => saved.loans.times(it => it.next_day),
      (state, tx, key) => {
        (player, id) = key
        tx.act_for(operator, player)
        access.change_loan(edit state, access.writer_for(tx), id, due => due.catch_up(tx.now))
      },
    )
  })
}

pub data LoanView is Json {
  id: Text,
  prototype: Text,
  village: Text?,
  household: HouseholdId,
  is_out: Bool,
  days_played: Int,
  days_agreed: Int,
  next_day_ends: Moment?,
  total: Tally,
}

fn view(id: Str, loan: Loan) -> LoanView {
  claim result.total.is_total_of(loan.stay.days.flat_map(day => day))

  LoanView {
    id,
    prototype: loan.prototype,
    village: loan.village(),
    household: loan.stay.home.id,
    is_out: loan.is_out(),
    days_played: loan.stay.days.size,
    days_agreed: loan.days_agreed,
    next_day_ends: loan.next_day_ends(),
    total: loan.stay.tally(),
  }
}

// A loan is one row, which is saved again each day, so this keeps it small.
type Weeks = Int where 1 <= it <= 12
data NewLoan is Json { prototype: Text, village: Text?, household: Text, weeks: Weeks = 4 }

// The household that a new loan asks for, and what the loan keeps of her village.
fn host(state: State, new: NewLoan) -> (Household, Roster?) {
  claim if succeeds {
    result.0.id == new.household and result.1?.village == new.village
  }

  id = new.village else {
    original = copy cast.households().first_where(home => home.id == new.household)
    why: Literal = "must be wanjiku, akinyi, naserian, mwende, amina or chebet"
    return (error.check_field("household", original, why), none)
  }

  households = access.village(state, id).households
  found = copy households.first_where(home => home.id == new.household)
  roster = Roster { village: id, households: village.ids_of(households) }
  (error.check_field("household", found, "must be one of that village's"), roster)
}

fn lend(caller: SignedIn<Text>, request: Request, new: NewLoan) -> Response {
  pace = settings.Given<Pace>.get()
  database.write(request, caller, (state, tx) => {
    viewer = access.writer_for(tx)
    (home, roster) = host(state, new)
    id = tx.new_id()
    loan = Loan {
      prototype: new.prototype,
      stay: Stay(access.prototype(state, viewer, new.prototype).design, home),
      lent_at: tx.now,
      day_seconds: pace.day_seconds,
      days_agreed: new.weeks * days_in_week,
      roster,
    }

    row = Private(tx.user_id, loan)
    if state.loans.has_conflict(viewer.key(id), row) {
      fail error.conflict("That household already has one of your stoves.", code: "household_busy")
    }

    state.loans.insert(viewer.key(id), row)
    Created(view(id, loan)).respond()
  })
}

data LoanPage is Json { loans: List<LoanView>, next: Text? }

fn list(caller: SignedIn<Text>, request: Request, query: PageQuery) -> LoanPage {
  database.read(request, state => {
    viewer = access.viewer_for(caller)
    rows = state.loans.all().under(viewer.player()).reversed()
    page =
      rows.page(query.from, query.limit, ((_, id), stored) => view(id, try viewer.open(stored)))
    LoanPage { loans: page.items, next: page.next }
  })
}

fn show(caller: SignedIn<Text>, request: Request, id: Str) -> LoanView {
  database.read(request, state => loan_reply(state, access.viewer_for(caller), id))
}

pub fn loan_reply(state: State, viewer: Viewer, id: Str) -> LoanView {
  view(id, access.loan(state, viewer, id))
}

fn recall(caller: SignedIn<Text>, request: Request, id: Str) -> Response {
  database.write(request, caller, (state, tx) => {
    viewer = access.writer_for(tx)
    access.change_loan(edit state, viewer, id, lent => lent.recall(tx.now))
    http.json_of(200, loan_reply(state, viewer, id))
  })
}

fn delete(caller: SignedIn<Text>, request: Request, id: Str) -> Response {
  database.write(request, caller, (state, tx) => {
    viewer = access.writer_for(tx)
    _ = access.loan(state, viewer, id)
    state.loans.remove(viewer.key(id))
    http.empty(204)
  })
}
