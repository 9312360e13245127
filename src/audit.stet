// The rules that are checked as each change is saved, and aren't proved.
part of state

fn guard_accounts(before: State, after: State, edit tx: saved_state.Tx) {
  only_own_name = after.names.all_changes(before.names, (id, _, _) => id == tx.user_id)
  is_staff = tx.role >= Role.staff.rank()
  tx.guard_rule("only staff can set someone else's name", only_own_name or is_staff)

  is_confirmed = after.addresses.all_changes(before.addresses, (id, _, address) => {
    address == tx.members.get(id).map(member => address_key(member.name))
  })

  tx.guard_rule("an account's address is the one that it signs in with", is_confirmed)
}

fn guard_removals(before: State, after: State, edit tx: saved_state.Tx) {
  no_lists_left = after.estates.all_changes(before.estates, (id, _, estate) => {
    estate is not none or (after.heirs.count_under(id) == 0 and after.items.count_under(id) == 0)
  })

  no_points_left = after.heirs.all_changes(before.heirs, (key, _, heir) => {
    heir is not none or not (after.wish_lists.has(key) or after.finished.has(key))
  })

  tx.guard_rule("a deleted estate or heir leaves nothing behind", no_lists_left and no_points_left)
}

// ## Wish lists

fn guard_wish_lists(before: State, after: State, edit tx: saved_state.Tx) {
  valid_lists =
    after.wish_lists.all_changes(before.wish_lists, (key, _, _) => after.is_valid_list(key))
  valid_marks = after.finished.all_changes(before.finished, (key, _, _) => {
    after.is_valid_list(key) and (before.may_wish(tx.user_id, key) or not after.heirs.has(key))
  })

  tx.guard_rule(
    "points go on what's to be divided, and a finished list has all 100",
    valid_lists and valid_marks,
  )
}

fn State.is_valid_list(self, key: (Text, Text)) -> Bool {
  (points, item_ids) = (@saved_points(key), @items_to_divide(key.0))
  points.all((id, _) => item_ids.has(id))
    and @has_finished(key.0, key.1) == (spent(points) == budget)
}

// This reads anyone's points, so main.stet lets only the rules call it.
fn State.saved_points(self, key: (Text, Text)) -> Wishes {
  stored = @wish_lists.get(key) else return Map()
  stored.read(private_rows.read_as(stored.owner))?.points else Map()
}

// ## Divisions
// `divide` is proved, so these are for a slip in what it's given, or in how its answer is stored.
// They work from the saved rows, and share no code with it.

fn guard_divisions(before: State, after: State, edit tx: saved_state.Tx) {
  in_time = after.divisions.all_changes(before.divisions, (id, _, _) => {
    before.executors_stage(tx.user_id, id) is some(:wishing(due))
      and (tx.now >= due or before.have_all_finished(id))
  })

  has_shares = after.estates.all_changes(before.estates, (id, was, estate) => {
    estate?.stage == was?.stage or (estate?.stage is some(:divided(_))) == after.divisions.has(id)
  })

  tx.guard_rule(
    "an estate is divided once, when everyone has finished or time is up",
    in_time and has_shares,
  )

  is_complete = after.divisions.all_changes(before.divisions, (id, _, division) => {
    division is some(made) and after.is_complete(id, made)
  })

  tx.guard_rule("each item that the will doesn't assign goes to exactly one heir", is_complete)

  is_fair = after.divisions.all_changes(before.divisions, (id, _, division) => {
    division is some(made) and after.is_fair(id, made)
  })

  tx.guard_rule("no heir prefers another's share once its best item is set aside", is_fair)
}

fn State.is_complete(self, estate_id: Str, division: Division) -> Bool {
  heir_ids = @heirs.all().under(estate_id).keys().map(key => key.1)
  unassigned = @items.all().under(estate_id).to_list().filter(row => row.1.willed_to is none)
  given = division.shares.flat_map(share => copy share.item_ids)
  division.shares.map(share => copy share.heir_id).sorted() == heir_ids.sorted()
    and given.sorted() == unassigned.map(row => copy row.0.1).sorted()
    and @estates.get(estate_id)?.stage is some(:divided(_))
}

fn State.is_fair(self, estate_id: Str, division: Division) -> Bool {
  division.shares.all(own => {
    saved = @saved_points((estate_id, own.heir_id))
    gave_none = saved.all((id, points) => points == 0 or not @is_unassigned(estate_id, id))
    own_value = own.item_ids.sum(id => wanted(saved, gave_none, id))
    division.shares.all(other => {
      values = other.item_ids.map(id => wanted(saved, gave_none, id))
      values.sum() - (values.max() else 0) <= own_value
    })
  })
}

// An heir who gave no points to anything that's divided wants every item equally.
fn wanted(saved: Wishes, gave_none: Bool, item_id: Str) -> Int {
  if gave_none { 1 } else { saved.get(item_id) else 0 }
}

fn State.is_unassigned(self, estate_id: Str, item_id: Str) -> Bool {
  @items.get((estate_id, item_id)) is some(item) and item.willed_to is none
}
