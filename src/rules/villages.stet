// What holds of every change to a village.
part of state

const max_villages = 20

fn village_rules(before: State, after: State, edit tx: Tx) {
  only_own = tx.keeps_rule(
    "only its author adds or deletes a village",
    after.villages.all_changes(before.villages, (_, was, now) => {
      (was else now)?.author_id == tx.user_id
    }),
  )
  proved require only_own

  never_edited = tx.keeps_rule(
    "a village is never edited",
    after.villages.all_changes(before.villages, (_, was, now) => was is none or now is none),
  )
  proved require never_edited

  well_worded = tx.keeps_rule(
    "a new village's text is fit to read",
    after.villages.all_changes(before.villages, (_, _, now) => {
      now is not some(added) or is_fit_to_read(added)
    }),
  )
  proved require well_worded
}

fn village_quota(after: State, edit tx: Tx) {
  tx.guard_rule(
    "a player's villages are within the quota",
    after.villages.count_by(it => it.author, tx.user_id) <= max_villages,
    message: "You have too many villages. Delete one first.",
  )
}

fn is_fit_to_read(added: Village) -> Bool {
  wording.is_name(added.name)
    and added.households.all(
      home => wording.is_story(home.story) and wording.is_name(home.old_stove.name)
    )
}
