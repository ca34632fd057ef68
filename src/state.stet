// The stored data, and the rules that every change to it has to pass.
import server/private_rows { Private }
import server/saved_state { Tx }
import server/store
import ./stove { Design }

const max_prototypes = 1_000

pub type PrototypeName = Text where 1 <= it.char_count() <= 80
pub data Prototype { name: PrototypeName, design: Design }

// Every key begins with the player who owns the row.
pub type State { pub prototypes: store.Table<(Text, Text), Private<Prototype>> = store.Table() }

pub State is store.Tables

pub const database = saved_state.Database<State>.new()

// Deletes all that a removed player had. The library calls it as that player.
pub fn State.remove_member(edit self, edit tx: Tx, _member_id: Str) {
  State { prototypes: _ } = self  // A new table won't compile until it's listed here.
  _ = @prototypes.remove_range(:under(tx.user_id))
}

pub State is saved_state.Stored {
  keeps_members = true

  fn rules(before: State, after: State, edit tx: Tx) {
    State { prototypes: _ } = after  // A new table won't compile until it's listed here.
    guard_prototypes(before, after, edit tx)
  }
}

// Whether a changed row is under the player's key and, unless it was removed, private to them.
fn is_own<T>(player: Str, key_owner: Str, row: Private<T>?) -> Bool {
  key_owner == player and (row is not some(stored) or stored.owner == player)
}

fn guard_prototypes(before: State, after: State, edit tx: Tx) {
  only_own =
    after.prototypes.all_changes(before.prototypes, (key, _, row) => is_own(tx.user_id, key.0, row))
  tx.guard_rule("a player can change only their own prototypes", only_own)

  never_edited =
    after.prototypes.all_changes(before.prototypes, (_, was, now) => was is none or now is none)
  tx.guard_rule("a prototype is never altered", never_edited)

  tx.guard_rule(
    "a player's prototypes are within the quota",
    after.prototypes.count_under(tx.user_id) <= max_prototypes,
    message: "You have too many prototypes. Delete one first.",
  )
}
