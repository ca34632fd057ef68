// The stored data, and the rules that every change to it has to pass. Each table's rules are in
// its own part.
part rules/prototypes, rules/loans, rules/villages, rules/entries

import server/private_rows { Private }
import server/saved_state { Tx }
import server/store
import ./access { Viewer }
import ./cast
import ./earnings
import ./entry { HandedIn }
import ./loan { Loan }
import ./stove { Design }
import ./village { Village }
import ./wording { Name }

pub data Prototype { name: Name, design: Design }

pub data LoanIndexes {
  next_day: store.Due,
  hosted_by: store.Index<(Text, Text, Text)>,  // player, village and household, while it's out
  village: store.Index<(Text, Text)>,
  prototype: store.Index<(Text, Text)>,
}

pub LoanIndexes is store.Indexes<(Text, Text), Private<Loan>> {
  fn add_keys(edit self, key: (Text, Text), stored: Private<Loan>) {
    loan = stored.read_for_index(@next_day)
    @next_day.add(loan.next_day_ends())
    @prototype.add((key.0, loan.prototype))
    if loan.village() is some(id) { @village.add((key.0, id)) }

    // Two stoves in one kitchen would both be credited for the same meals. No village's id is "".
    if loan.is_out() {
      @hosted_by.add_unique((key.0, loan.village() else "", loan.stay.home.id))
    }
  }
}

pub data VillageIndexes { author: store.Index<Text> }

pub VillageIndexes is store.Indexes<Text, Village> {
  fn add_keys(edit self, _id: Text, row: Village) { @author.add(row.author_id) }
}

pub data EntryIndexes { player: store.Index<Text> }

pub EntryIndexes is store.Indexes<(Text, Text), Private<HandedIn>> {
  fn add_keys(edit self, key: (Text, Text), _stored: Private<HandedIn>) { @player.add(key.1) }
}

// A prototype's or a loan's key begins with the player who owns it, and an entry's is its village
// and its player. Any player may read a village.
pub type State {
  pub prototypes: store.Table<(Text, Text), Private<Prototype>> = store.Table(),
  pub loans: store.Table<(Text, Text), Private<Loan>, store.InMemory, LoanIndexes> = store.Table(),
  pub villages: store.Table<Text, Village, store.InMemory, VillageIndexes> = store.Table(),
  pub entries: store.Table<(Text, Text), Private<HandedIn>, store.InMemory, EntryIndexes> =
    store.Table(),
}

pub State is store.Tables

pub const database = saved_state.Database<State>.new()

// Deletes all that a removed player had. It's called in a change that's made for that player.
pub fn State.remove_member(edit self, edit tx: Tx, _member_id: Str) {
  // A new table won't compile until it's listed here.
  State { prototypes: _, loans: _, villages: _, entries: _ } = self
  _ = @loans.remove_range(:under(tx.user_id))
  _ = @prototypes.remove_range(:under(tx.user_id))
  for key in @entries.all_with_key(it => it.player, tx.user_id).keys() { @entries.remove(key) }
  for id in @villages.all_with_key(it => it.author, tx.user_id).keys() { @remove_village(id) }
}

pub fn State.remove_village(edit self, id: Str) {
  _ = @entries.remove_range(:under(id))
  @villages.remove(id)
}

pub State is saved_state.Stored {
  keeps_members = true

  fn rules(before: State, after: State, edit tx: Tx) {
    // A new table won't compile until it's listed here.
    State { prototypes: _, loans: _, villages: _, entries: _ } = after

    // A change is refused for the first rule that it breaks. The quotas come last, so that a bug is
    // never passed off as a full account.
    viewer = access.writer_for(tx)
    prototype_rules(before, after, viewer, edit tx)
    loan_rules(before, after, viewer, edit tx)
    village_rules(before, after, edit tx)
    entry_rules(before, after, viewer, edit tx)
    prototype_quota(after, edit tx)
    loan_quota(after, edit tx)
    village_quota(after, edit tx)
    entry_quota(after, edit tx)

    // These two are only proved. Checking the first would mean playing each day twice, and checking
    // the second would mean reading every loan. They have to stand here, since a function needs a
    // `proved require` of its own to leave those of the parts to each route and job.
    if not tx.skips_proof {
      proved require keeps_stays_faithful(before, after, viewer)
      proved require if before.loans_match_prototypes(viewer) {
        after.loans_match_prototypes(viewer)
      }
    }
  }
}

// Whether a changed row is under the player's key and, unless it was removed, private to them.
fn is_own<T>(player: Str, key_owner: Str, row: Private<T>?) -> Bool {
  key_owner == player and (row is not some(stored) or stored.owner == player)
}
