// The rules that audit the rows which a change leaves: accounts, removals, visits and wish lists.
part of state

fn guard_accounts(before: State, after: State, edit tx: saved_state.Tx) {
  only_own_name = after.names.all_changes(before.names, (id, _, _) => id == tx.user_id)
  is_staff = tx.role >= Role.staff.rank()
  kept_names = tx.keeps_rule("only staff can set someone else's name", only_own_name or is_staff)
  proved require kept_names

  is_confirmed = after.addresses.all_changes(before.addresses, (id, _, address) => {
    address == tx.members.get(id).map(member => address_key(member.name))
  })

  // A proof doesn't know which member a sign-up has added, so this one is only checked.
  tx.guard_rule("an account's address is the one that it signs in with", is_confirmed)
}

fn guard_removals(before: State, after: State, edit tx: saved_state.Tx) {
  no_lists_left = after.estates.all_changes(before.estates, (id, _, estate) => {
    estate is not none or (after.heirs.count_under(id) == 0 and after.items.count_under(id) == 0)
  })

  no_record_left = after.estates.all_changes(before.estates, (id, _, estate) => {
    estate is not none
      or (after.reopenings.count_under(id) == 0
        and after.heir_corrections.count_under(id) == 0
        and after.item_corrections.count_under(id) == 0)
  })

  no_points_left = after.heirs.all_changes(before.heirs, (key, _, heir) => {
    heir is not none
      or not (after.wish_lists.has(key) or after.finished.has(key) or after.visits.has(key))
  })

  kept_clean = tx.keeps_rule(
    "a deleted estate or heir leaves nothing behind",
    no_lists_left and no_record_left and no_points_left,
  )
  proved require kept_clean
}

fn guard_visits(before: State, after: State, edit tx: saved_state.Tx) {
  own_visits = after.visits.all_changes(before.visits, (key, _, _) => {
    if after.visits.has(key) { before.is_own(tx.user_id, key) } else { not after.heirs.has(key) }
  })

  finishing_lasts = after.finished.all_changes(before.finished, (key, _, mark) => {
    mark is not none or after.visits.has(key) or not after.heirs.has(key)
  })

  kept_visits = tx.keeps_rule(
    "only an heir's own visit counts as theirs, and it's never undone",
    own_visits and finishing_lasts,
  )
  proved require kept_visits
}

// ## Wish lists

fn guard_wish_lists(before: State, after: State, edit tx: saved_state.Tx) {
  valid_lists =
    after.wish_lists.all_changes(before.wish_lists, (key, _, _) => after.is_valid_list(key))
  valid_marks = after.finished.all_changes(before.finished, (key, _, _) => {
    after.is_valid_list(key) and (before.may_wish(tx.user_id, key) or not after.heirs.has(key))
  })

  kept_points = tx.keeps_rule(
    "points go on what's to be divided, and a finished list has all 100",
    valid_lists and valid_marks,
  )
  proved require kept_points
}

fn State.is_valid_list(self, key: (Text, Text)) -> Bool {
  // wishes.save calls the same helpers, so only this claim would notice a mistake in one.
  spec saved = @points_of(key.0, key.1)
  claim if result {
    (every id, _ in saved { @is_to_divide(key.0, id) })
      and saved.values().sum(given => Int(given)) <= 100
      and @is_marked_finished(key.0, key.1) == (saved.values().sum(given => Int(given)) == 100)
  }

  (points, item_ids) = (@saved_points(key), @items_to_divide(key.0))
  points.all((id, _) => item_ids.has(id))
    and @has_finished(key.0, key.1) == (spent(points) == budget)
    and @has_finished(key.0, key.1) == @finished.has(key)
}

// This reads anyone's points, so main.stet lets only the rules call it.
fn State.saved_points(self, key: (Text, Text)) -> Wishes {
  claim identical(result, @points_of(key.0, key.1))

  stored = @wish_lists.get(key) else return Map()
  stored.read(private_rows.read_as(stored.owner))?.points else Map()
}
