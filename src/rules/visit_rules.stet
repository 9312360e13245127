// The rule for who counts as having opened an estate.
part of state

fn guard_visits(before: State, after: State, edit tx: saved_state.Tx) {
  own_visits = after.visits.all_changes(before.visits, (key, _, _) => {
    if after.visits.has(key) { before.is_own(tx.user_id, key) } else { not after.heirs.has(key) }
  })

  finishing_lasts = after.finished.all_changes(before.finished, (key, _, mark) => {
    mark is not none or after.visits.has(key) or not after.heirs.has(key)
  })

  kept_visits = tx.keeps_rule(
    "only an heir's own visit counts as theirs, and it's never undone",
    own_visits and finishing_lasts,
  )
  proved require kept_visits
}
