// The rules that every change has to follow, whichever mutation, job or sign-up made it. If one is
// broken, nothing is saved. Those in this file are also proved for every mutation, and the rest are
// in audit.stet.
part of state

pub State is saved_state.Stored {
  keeps_members = true
  keeps_jobs = true
  keeps_files = true
  staff_role = Role.staff.rank()  // The lowest rank for an export that takes `Staff`.

  fn rules(before: State, after: State, edit tx: saved_state.Tx) {
    // A new table won't compile until it's listed here, as a reminder to give it a rule.
    State {
      names: _,
      addresses: _,
      estates: _,
      heirs: _,
      items: _,
      wish_lists: _,
      finished: _,
      divisions: _,
      handovers: _,
      invitations: _,
    } = after

    kept_estates =
      tx.keeps_rule("only its executor changes an estate", own_estates(before, after, tx.user_id))
    proved require kept_estates

    kept_lists = tx.keeps_rule(
      "only the executor changes the lists, before wishes open",
      own_lists(before, after, tx.user_id),
    )
    proved require kept_lists

    kept_order = tx.keeps_rule(
      "the stages go in order, and no due date is cut short",
      in_order(before, after, tx.now),
    )
    proved require kept_order

    kept_points = tx.keeps_rule(
      "only an heir sets their points, while wishes are open",
      own_points(before, after, tx.user_id),
    )
    proved require kept_points

    kept_ticks = tx.keeps_rule(
      "only the executor hands things over, after the division",
      own_ticks(before, after, tx.user_id),
    )
    proved require kept_ticks

    guard_accounts(before, after, edit tx)
    guard_removals(before, after, edit tx)
    guard_wish_lists(before, after, edit tx)
    guard_divisions(before, after, edit tx)
  }
}

fn own_estates(before: State, after: State, user_id: Str) -> Bool {
  after.estates.all_old_rows(before.estates, it => it.executor_id == user_id)
    and after.estates.all_new_values(before.estates, it => it.executor_id, id => id == user_id)
}

fn own_lists(before: State, after: State, user_id: Str) -> Bool {
  after.heirs.all_changes(before.heirs, (key, _, _) => before.may_list(user_id, key.0))
    and after.items.all_changes(before.items, (key, _, _) => before.may_list(user_id, key.0))
}

fn in_order(before: State, after: State, now: Moment) -> Bool {
  after.estates.all_changes(before.estates, (_, was, is_now) => {
    may_move(was?.stage, is_now?.stage, now)
  })
}

fn own_points(before: State, after: State, user_id: Str) -> Bool {
  after.wish_lists.all_changes(before.wish_lists, (key, _, list) => match list {
    some(saved) => saved.owner == user_id and before.may_wish(user_id, key)
    none => not after.heirs.has(key)
  })
}

fn own_ticks(before: State, after: State, user_id: Str) -> Bool {
  after.handovers.all_changes(before.handovers, (key, _, _) => {
    before.items.has(key) and before.executors_stage(user_id, key.0) is some(:divided(_))
  })
}

// A stage is none before the estate is started, and after it's deleted.
fn may_move(from: Stage?, to: Stage?, now: Moment) -> Bool {
  match (from, to) {
    (none | some(:preparing), none | some(:preparing)) => true
    (some(:preparing), some(:wishing(due))) => due >= now + 72h
    (some(:wishing(promised)), some(:wishing(due))) => due >= promised
    (some(:wishing(_)), some(:preparing | :divided(_))) => true
    else => from == to
  }
}

// The estate's stage, or none if this user isn't its executor.
fn State.executors_stage(self, user_id: Str, estate_id: Str) -> Stage? {
  estate = try @estates.get(estate_id)
  if estate.executor_id == user_id { estate.stage } else { none }
}

fn State.may_list(self, user_id: Str, estate_id: Str) -> Bool {
  @executors_stage(user_id, estate_id) is some(:preparing)
}

// Whether this user is the heir with this key, in an estate whose wishes are open.
fn State.may_wish(self, user_id: Str, key: (Text, Text)) -> Bool {
  @heirs.get(key) is some(heir)
    and @addresses.get(user_id) == heir.address
    and @estates.get(key.0)?.stage is some(:wishing(_))
}
