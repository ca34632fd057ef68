// What holds of every change to an entry.
part of state

const max_entries = 2_000

fn entry_rules(before: State, after: State, viewer: Viewer, edit tx: Tx) {
  only_own = tx.keeps_rule(
    "only its player changes an entry, while its village lasts",
    after.entries.all_changes(before.entries, (key, _, now) => {
      is_own(tx.user_id, key.1, now) or (now is none and not after.villages.has(key.0))
    }),
  )
  proved require only_own

  go_with_village = tx.keeps_rule(
    "a village's entries go with it",
    after.villages.all_changes(before.villages, (id, _, now) => {
      now is not none or after.entries.count_under(id) == 0
    }),
  )
  proved require go_with_village

  were_earned = tx.keeps_rule(
    "an entry has the figures that its stove earned",
    after.entries.all_changes(before.entries, (key, _, now) => {
      row = viewer.open(now else return true) else return false
      due = earnings.entry_for(before, viewer, key.0, row.prototype, row.entry.player) catch _ {
        return false
      }

      row.entry == due
    }),
  )
  proved require were_earned
}

fn entry_quota(after: State, edit tx: Tx) {
  tx.guard_rule(
    "a player's entries are within the quota",
    after.entries.count_by(it => it.player, tx.user_id) <= max_entries,
    message: "You have entries in too many villages.",
  )
}
