// The rule that an estate or an heir takes all of its rows with it.
part of state

fn guard_removals(before: State, after: State, edit tx: saved_state.Tx) {
  no_lists_left = after.estates.all_changes(before.estates, (id, _, estate) => {
    estate is not none or (after.heirs.count_under(id) == 0 and after.items.count_under(id) == 0)
  })

  no_record_left = after.estates.all_changes(before.estates, (id, _, estate) => {
    estate is not none
      or (after.reopenings.count_under(id) == 0
        and after.heir_corrections.count_under(id) == 0
        and after.item_corrections.count_under(id) == 0)
  })

  no_points_left = after.heirs.all_changes(before.heirs, (key, _, heir) => {
    heir is not none
      or not (after.wish_lists.has(key) or after.finished.has(key) or after.visits.has(key))
  })

  kept_clean = tx.keeps_rule(
    "a deleted estate or heir leaves nothing behind",
    no_lists_left and no_record_left and no_points_left,
  )
  proved require kept_clean
}
