// What holds of every change to a prototype.
part of state

const max_prototypes = 1_000

fn prototype_rules(before: State, after: State, viewer: Viewer, edit tx: Tx) {
  only_own = tx.keeps_rule(
    "a player can change only their own prototypes",
    after.prototypes.all_changes(
      before.prototypes,
      (key, _, now) => is_own(tx.user_id, key.0, now),
    ),
  )
  proved require only_own

  same_design = tx.keeps_rule(
    "a prototype keeps its design while it has loans",
    after.prototypes.all_changes(before.prototypes, (key, was, now) => {
      (some(earlier), some(later)) = (was, now) else return true
      after.loans.count_by(it => it.prototype, key) == 0
        or viewer.open(later)?.design == viewer.open(earlier)?.design
    }),
  )
  proved require same_design

  well_named = tx.keeps_rule(
    "a prototype's new name is fit to read",
    after.prototypes.all_changes(before.prototypes, (_, was, now) => {
      later = viewer.open(now else return true) else return false
      wording.is_name(later.name)
        or (was is some(stored) and viewer.open(stored)?.name == later.name)
    }),
  )
  proved require well_named

  outlasts_loans = tx.keeps_rule(
    "a prototype outlasts its loans",
    after.prototypes.all_changes(before.prototypes, (key, _, now) => {
      now is not none or after.loans.count_by(it => it.prototype, key) == 0
    }),
  )
  proved require outlasts_loans
}

fn prototype_quota(after: State, edit tx: Tx) {
  tx.guard_rule(
    "a player's prototypes are within the quota",
    after.prototypes.count_under(tx.user_id) <= max_prototypes,
    message: "You have too many prototypes. Delete one first.",
  )
}
