// The stored data, and the rules that every change to it has to pass.
import server/private_rows { Private }
import server/saved_state { Tx }
import server/store
import ./access
import ./cast
import ./earnings
import ./entry { HandedIn }
import ./loan { Loan }
import ./stove { Design }
import ./village { Village }
import ./wording

const max_prototypes = 1_000
const max_loans = 500
const max_villages = 20
const max_entries = 2_000

pub type PrototypeName = Text where 1 <= it.char_count() <= 80
pub data Prototype { name: PrototypeName, design: Design }

pub data LoanIndexes {
  next_day: store.Due,
  hosted_by: store.Index<(Text, Text, Text)>,  // player, village and household, while it's out
  village: store.Index<(Text, Text)>,
  prototype: store.Index<(Text, Text)>,
}

pub LoanIndexes is store.Indexes<(Text, Text), Private<Loan>> {
  fn add_keys(edit self, key: (Text, Text), stored: Private<Loan>) {
    loan = stored.read_for_index(@next_day)
    @next_day.add(loan.next_day_ends())
    @prototype.add((key.0, loan.prototype))
    if loan.village() is some(id) { @village.add((key.0, id)) }

    // Two stoves in one kitchen would both be credited for the same meals. No village's id is "".
    if loan.is_out() {
      @hosted_by.add_unique((key.0, loan.village() else "", loan.stay.home.id))
    }
  }
}

pub data VillageIndexes { author: store.Index<Text> }

pub VillageIndexes is store.Indexes<Text, Village> {
  fn add_keys(edit self, _id: Text, row: Village) { @author.add(row.author_id) }
}

pub data EntryIndexes { player: store.Index<Text> }

pub EntryIndexes is store.Indexes<(Text, Text), Private<HandedIn>> {
  fn add_keys(edit self, key: (Text, Text), _stored: Private<HandedIn>) { @player.add(key.1) }
}

// A prototype's or a loan's key begins with the player who owns it, and an entry's is its village
// and its player. Any player may read a village.
pub type State {
  pub prototypes: store.Table<(Text, Text), Private<Prototype>> = store.Table(),
  pub loans: store.Table<(Text, Text), Private<Loan>, store.InMemory, LoanIndexes> = store.Table(),
  pub villages: store.Table<Text, Village, store.InMemory, VillageIndexes> = store.Table(),
  pub entries: store.Table<(Text, Text), Private<HandedIn>, store.InMemory, EntryIndexes> =
    store.Table(),
}

pub State is store.Tables

pub const database = saved_state.Database<State>.new()

// Deletes all that a removed player had. It's called in a change that's made for that player.
pub fn State.remove_member(edit self, edit tx: Tx, _member_id: Str) {
  // A new table won't compile until it's listed here.
  State { prototypes: _, loans: _, villages: _, entries: _ } = self
  _ = @loans.remove_range(:under(tx.user_id))
  _ = @prototypes.remove_range(:under(tx.user_id))
  for key in @entries.all_with_key(it => it.player, tx.user_id).keys() { @entries.remove(key) }
  for id in @villages.all_with_key(it => it.author, tx.user_id).keys() { @remove_village(id) }
}

pub fn State.remove_village(edit self, id: Str) {
  _ = @entries.remove_range(:under(id))
  @villages.remove(id)
}

pub State is saved_state.Stored {
  keeps_members = true

  fn rules(before: State, after: State, edit tx: Tx) {
    // A new table won't compile until it's listed here.
    State { prototypes: _, loans: _, villages: _, entries: _ } = after

    own_prototypes = after.prototypes.all_changes(
      before.prototypes,
      (key, _, row) => is_own(tx.user_id, key.0, row),
    )
    kept_own_prototypes =
      tx.keeps_rule("a player can change only their own prototypes", own_prototypes)
    proved require kept_own_prototypes

    viewer = access.writer_for(tx)
    same_design = after.prototypes.all_changes(before.prototypes, (key, was, now) => {
      (some(earlier), some(later)) = (was, now) else return true
      after.loans.count_by(it => it.prototype, key) == 0
        or viewer.open(later)?.design == viewer.open(earlier)?.design
    })

    kept_same_design = tx.keeps_rule("a prototype keeps its design while it has loans", same_design)
    proved require kept_same_design

    well_named = after.prototypes.all_changes(before.prototypes, (_, was, now) => {
      later = viewer.open(now else return true) else return false
      wording.is_name(later.name)
        or (was is some(stored) and viewer.open(stored)?.name == later.name)
    })

    kept_well_named = tx.keeps_rule("a prototype's new name is fit to read", well_named)
    proved require kept_well_named

    no_loans_left = after.prototypes.all_changes(before.prototypes, (key, _, now) => {
      now is not none or after.loans.count_by(it => it.prototype, key) == 0
    })

    kept_no_loans_left = tx.keeps_rule("a prototype outlasts its loans", no_loans_left)
    proved require kept_no_loans_left

    own_loans =
      after.loans.all_changes(before.loans, (key, _, row) => is_own(tx.user_id, key.0, row))
    kept_own_loans = tx.keeps_rule("a player can change only their own loans", own_loans)
    proved require kept_own_loans

    is_of_prototype = after.loans.all_changes(before.loans, (key, was, now) => {
      (none, some(added)) = (was, now) else return true
      viewer.open(added) is some(lent)
        and after.prototypes.get((key.0, lent.prototype)) is some(stored)
        and viewer.open(stored)?.design == lent.stay.design
    })

    kept_is_of_prototype =
      tx.keeps_rule("a new loan has the design of a prototype that exists", is_of_prototype)
    proved require kept_is_of_prototype

    is_in_village = after.loans.all_changes(before.loans, (_, was, now) => {
      (none, some(added)) = (was, now) else return true
      viewer.open(added) is some(lent) and after.has_household_of(lent)
    })

    kept_is_in_village = tx.keeps_rule("a new loan is to a household of its village", is_in_village)
    proved require kept_is_in_village

    same_village = all_loan_edits(before, after, viewer, (was, now) => now.roster == was.roster)
    kept_same_village = tx.keeps_rule("a loan keeps its village", same_village)
    proved require kept_same_village

    only_grows = all_loan_edits(before, after, viewer, (was, now) => now.stay.continues(was.stay))
    kept_only_grows = tx.keeps_rule("a diary is never rewritten", only_grows)
    proved require kept_only_grows

    same_terms = all_loan_edits(before, after, viewer, (was, now) => {
      now.prototype == was.prototype
        and now.lent_at == was.lent_at
        and now.day_seconds == was.day_seconds
    })

    kept_same_terms =
      tx.keeps_rule("a loan keeps its prototype, its start and its pace", same_terms)
    proved require kept_same_terms

    stays_back = all_loan_edits(before, after, viewer, (was, now) => {
      was.is_out() or (not now.is_out() and now.stay.days.size == was.stay.days.size)
    })

    kept_stays_back = tx.keeps_rule("a loan that has come back never goes out again", stays_back)
    proved require kept_stays_back

    in_time = after.loans.all_changes(before.loans, (_, was, now) => {
      lent = viewer.open(now else return true) else return false
      played = if was is some(stored) { viewer.open(stored)?.stay.days.size else 0 } else { 0 }
      ended = (tx.now - lent.lent_at).seconds() / lent.day_seconds
      lent.stay.days.size <= max(played, min(ended, lent.days_agreed))
    })

    kept_in_time = tx.keeps_rule("a loan gains only agreed days that have ended", in_time)
    proved require kept_in_time

    // Checking this would mean playing each day twice, so it's only proved.
    if not tx.skips_proof {
      proved require keeps_stays_faithful(before, after, viewer)
    }

    // Checking this would mean reading every loan, so it's only proved too.
    if not tx.skips_proof {
      proved require if before.loans_match_prototypes(viewer) {
        after.loans_match_prototypes(viewer)
      }
    }

    own_villages = after.villages.all_changes(before.villages, (_, was, now) => {
      (was else now)?.author_id == tx.user_id
    })

    kept_own_villages = tx.keeps_rule("only its author adds or deletes a village", own_villages)
    proved require kept_own_villages

    villages_fixed =
      after.villages.all_changes(before.villages, (_, was, now) => was is none or now is none)
    kept_villages_fixed = tx.keeps_rule("a village is never edited", villages_fixed)
    proved require kept_villages_fixed

    well_worded = after.villages.all_changes(before.villages, (_, _, now) => {
      now is not some(added) or is_fit_to_read(added)
    })

    kept_well_worded = tx.keeps_rule("a new village's text is fit to read", well_worded)
    proved require kept_well_worded

    own_entries = after.entries.all_changes(before.entries, (key, _, now) => {
      is_own(tx.user_id, key.1, now) or (now is none and not after.villages.has(key.0))
    })

    kept_own_entries =
      tx.keeps_rule("only its player changes an entry, while its village lasts", own_entries)
    proved require kept_own_entries

    no_entries_left = after.villages.all_changes(before.villages, (id, _, now) => {
      now is not none or after.entries.count_under(id) == 0
    })

    kept_no_entries_left = tx.keeps_rule("a village's entries go with it", no_entries_left)
    proved require kept_no_entries_left

    were_earned = after.entries.all_changes(before.entries, (key, _, now) => {
      row = viewer.open(now else return true) else return false
      due = earnings.entry_for(before, viewer, key.0, row.prototype, row.entry.player) catch _ {
        return false
      }

      row.entry == due
    })

    kept_were_earned = tx.keeps_rule("an entry has the figures that its stove earned", were_earned)
    proved require kept_were_earned

    guard_quotas(after, edit tx)
  }
}

// Whether a changed row is under the player's key and, unless it was removed, private to them.
fn is_own<T>(player: Str, key_owner: Str, row: Private<T>?) -> Bool {
  key_owner == player and (row is not some(stored) or stored.owner == player)
}

fn is_fit_to_read(added: Village) -> Bool {
  wording.is_name(added.name)
    and added.households.all(
      home => wording.is_story(home.story) and wording.is_name(home.old_stove.name)
    )
}

// Whether the loan has true copies of its household, and of the list of those in her village.
fn State.has_household_of(self, lent: Loan) -> Bool {
  roster = lent.roster else return cast.households().has(lent.stay.home)
  @villages.get(roster.village) is some(found)
    and found.households.has(lent.stay.home)
    and roster.households == village.ids_of(found.households)
}

fn guard_quotas(after: State, edit tx: Tx) {
  tx.guard_rule(
    "a player's prototypes are within the quota",
    after.prototypes.count_under(tx.user_id) <= max_prototypes,
    message: "You have too many prototypes. Delete one first.",
  )

  tx.guard_rule(
    "a player's loans are within the quota",
    after.loans.count_under(tx.user_id) <= max_loans,
    message: "You have too many loans. Delete one first.",
  )

  tx.guard_rule(
    "a player's villages are within the quota",
    after.villages.count_by(it => it.author, tx.user_id) <= max_villages,
    message: "You have too many villages. Delete one first.",
  )

  tx.guard_rule(
    "a player's entries are within the quota",
    after.entries.count_by(it => it.player, tx.user_id) <= max_entries,
    message: "You have entries in too many villages.",
  )
}

// Whether `rule` allows each edit of a loan. It isn't asked about those that were added or removed.
inline fn all_loan_edits(
  before: State,
  after: State,
  viewer: access.Viewer,
  rule: fn(Loan, Loan) -> Bool,
) -> Bool {
  after.loans.all_changes(before.loans, (_, was, now) => {
    (some(earlier), some(later)) = (was, now) else return true
    viewer.open(earlier) is some(first)
      and viewer.open(later) is some(second)
      and rule(first, second)
  })
}

// Each of the player's stays is faithful to the model, unless it was played under an older one.
spec fn keeps_stays_faithful(before: State, after: State, viewer: access.Viewer) -> Bool {
  every key: (Text, Text) {
    if before.is_faithful_at(key, viewer) { after.is_faithful_at(key, viewer) }
  }
}

spec fn State.is_faithful_at(self, key: (Text, Text), viewer: access.Viewer) -> Bool {
  stored = @loans.row(key) else return true
  viewer.open(stored) is not some(lent) or lent.stay.is_faithful()
}

// No stove is credited with another's meals: each of the player's loans has the design that its
// prototype has now, whatever has been corrected since it was lent.
spec fn State.loans_match_prototypes(self, viewer: access.Viewer) -> Bool {
  every id: Text {
    if @loans.row(viewer.key(id)) is some(row) and viewer.open(row) is some(lent) {
      @prototypes.row(viewer.key(lent.prototype)) is some(stored)
        and viewer.open(stored)?.design == lent.stay.design
    }
  }
}
