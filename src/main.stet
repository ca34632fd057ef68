// Stoves That Get Used: players design cookstoves and lend them to invented households.
//
// What must never happen, and what stops it:
// - A meal is played for the wrong stove, household or day. `Stay.is_faithful` says that it isn't,
//   and `State.rules` proves that every change keeps that true. proofs/stay.stet then carries the
//   next three rules from one meal to a whole stay.
// - Savings are credited for a meal that wasn't cooked on the prototype. The claims on
//   `meals.serve`, `Tally.of` and `Standings.score` refuse that.
// - More heat arrives than the fuel gave. The claims on `Heat` and `cooking.cook` refuse that.
// - A rejection lacks its dish or its need. It can't be made without a `Complaint`, and the claims
//   on `meals.serve` and `diary.write_week` say that it's the right one, and that it's reported.
// - One mealtime's timing is held against another, or a load that outlasts the dish is faulted. The
//   claims on `meals.serve` refuse both.
// - A diary loses a day or repeats one. The claims on `diary.weeks` refuse that.
// - A diary is rewritten. The claim on `Stay` refuses that, and so does `State.rules`.
// - A stove is credited with another's meals. `State.rules` ties each loan to its prototype, whose
//   design then can't change, and the claims on `earnings.standings_of` say that only those loans
//   are scored.
// - A score leaves a household out or counts another village's, or a household's result isn't from
//   its latest four-week loan. The claims on `results.scope_of` and `results_reply` refuse those.
// - An author changes a trainee's loans, diaries or results. A loan has its own copy of all that
//   it needs from its village, and `State.rules` says that the copy is true and never changes.
// - A loan that has come back goes out again. `State.rules` refuses that.
// - A day is played before it has ended, or after the loan has. `State.rules` refuses that.
// - A household has two of a player's stoves at once. A unique index in state.stet refuses that.
// - Someone reads another player's rows. access.stet's claims refuse that, whichever route tries.
//   privacy.stet and the `two_worlds` test look for replies that hint at them.
// - Someone changes another player's rows. `State.rules` refuses that, whichever route tries.
// - Savings are measured against an old stove that doesn't work. `villages.check_households`
//   refuses its village, by the claims on `old_stove.fault`.
// - A village is edited, or deleted by anyone but its author. `State.rules` refuses both.
// - An entry has figures that its stove didn't earn there, or is changed by anyone but its player.
//   `State.rules` refuses both, and the claims on `earnings.entry_for` say what was earned.
// - An entry is seen by anyone but its player and the author. `access.open_entry` claims it isn't.
// - A correction is half made. `prototypes.correct` saves it as one row, in one change.
// - A bench test is shown beside other measurements than its own. It's never saved, and the claims
//   on `prototypes.view` and `results.results_reply` say which design it's worked out from.
// - A name is saved blank, or any text with a control character. `State.rules` refuses that.
// - One player fills the server's memory. `State.rules` has the quotas on her rows, and the two
//   limits below bound what the library keeps for her idempotency keys. keys.tests looks at both.
// - Someone gets an account without the join code. The claims on signing up, below, refuse that.

import cores
import settings
import system
import server/account
import server/auth
import server/config
import server/http
import server/members
import server/private_rows
import server/saved_state
import ./access
import ./accounts
import ./diaries
import ./entries
import ./households
import ./join_code
import ./loans
import ./privacy
import ./prototypes
import ./results
import ./state { database }
import ./villages

// A private row can only be read for its owner, once they've signed in or in a change that's made
// for them, and an entry also for its village's author. That takes this claim and those in
// src/access.stet.
// - It trusts sign-in, and doesn't cover another program that opens the same data.
// - It doesn't follow a row's contents once that's been read. Nor does it hide keys, counts or
//   what's in an index, and `==` can confirm an exact guess.
claim never uses private_rows.read_as except [
  access.viewer_for,
  access.writer_for,
  access.open_entry,
]

// An account is made only by `accounts.join`, and only for a request that the join code admitted.
claim before members.sign_up_by_name(request, _) inside accounts.join {
  join_code.JoinCode.admit(_, request) returned _
}

// These are the library's other ways to make one.
claim never uses account.sign_up_with_rules except [members.sign_up_by_name]
claim never uses members.add_account
claim never uses members.add_admin_from_env
claim never uses members.add_admin_from_env_with
claim never uses members.sign_up_as_guest
claim never uses members.sign_up_with_identity

// An idempotency key and its reply stay for a day, even if what they made is deleted, so
// README.md's figure for an account allows for this many, of this size. Filling every quota and
// recalling each loan takes 2,020 keys, and only a village's reply can be larger.
const max_keys_in_a_day = 5_000
const max_kept_reply_bytes = 2_000

fn add_routes(edit router: http.Router<Text>) {
  accounts.add_routes(edit router)
  households.add_routes(edit router)
  villages.add_routes(edit router)
  prototypes.add_routes(edit router)
  loans.add_routes(edit router)
  diaries.add_routes(edit router)
  results.add_routes(edit router)
  entries.add_routes(edit router)
  router.health("/healthz", () => true)
}

fn sign_in(request: http.SignInRequest) -> auth.SignIn<Text> {
  members.identify_caller(request, database.members())
}

// HOSTS lists the names that the server answers to, and DATA is the folder for its data.
fn main() {
  system.private_file_modes()  // so that this machine's other users can't read what it saves
  host = settings.host("HOST") else "127.0.0.1"
  port = settings.port("PORT") else 8080
  pace = loans.Pace { day_seconds: settings.int("DAY_SECONDS", 1, 86_400) else 10 }
  code = join_code.from_settings()

  http_config = http.Config {
    max_body: 65_536,
    max_kept_response: max_kept_reply_bytes,
    logged_params: ["id"],  // The log shows each write's :id, so it mustn't be a secret.
  }

  store_options = saved_state.Options { max_idempotency_keys_per_caller: max_keys_in_a_day }

  // Check the settings first, since opening the data may upgrade it, and that can't be undone.
  http_config.validate(host)
  with saved_state.Store = database.open(store_options),
      settings.Given = settings.give(pace),
      settings.Given = settings.give(code) {
    // Up to four cores serve requests. They share what's provided above, and each has its own
    // copy of anything that's created inside this call.
    cores.each(config.core_count(port), _ => {
      http.serve(
        host,
        port,
        http_config,
        sign_in,
        http.coded_errors,
        add_routes,
        store: database.upkeep(),
      )
    })
  }
}
