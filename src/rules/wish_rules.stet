// The rule for what a saved wish list may hold, and when it counts as finished.
part of state

fn guard_wish_lists(before: State, after: State, edit tx: saved_state.Tx) {
  valid_lists =
    after.wish_lists.all_changes(before.wish_lists, (key, _, _) => after.is_valid_list(key))
  valid_marks = after.finished.all_changes(before.finished, (key, _, _) => {
    after.is_valid_list(key) and (before.may_wish(tx.user_id, key) or not after.heirs.has(key))
  })

  kept_points = tx.keeps_rule(
    "points go on what's to be divided, and a finished list has all 100",
    valid_lists and valid_marks,
  )
  proved require kept_points
}

fn State.is_valid_list(self, key: (Text, Text)) -> Bool {
  // wishes.save calls the same helpers, so only this claim would notice a mistake in one.
  spec saved = @points_of(key.0, key.1)
  claim if result {
    (every id, _ in saved { @is_to_divide(key.0, id) })
      and saved.values().sum(given => Int(given)) <= 100
      and @is_marked_finished(key.0, key.1) == (saved.values().sum(given => Int(given)) == 100)
  }

  (points, item_ids) = (@saved_points(key), @items_to_divide(key.0))
  points.all((id, _) => item_ids.has(id))
    and @has_finished(key.0, key.1) == (spent(points) == budget)
    and @has_finished(key.0, key.1) == @finished.has(key)
}

// This reads anyone's points, so main.stet lets only the rules call it.
fn State.saved_points(self, key: (Text, Text)) -> Wishes {
  claim identical(result, @points_of(key.0, key.1))

  stored = @wish_lists.get(key) else return Map()
  stored.read(private_rows.read_as(stored.owner))?.points else Map()
}
