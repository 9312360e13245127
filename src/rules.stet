// The rules that every change has to follow, whichever mutation, job or sign-up made it. If one is
// broken, nothing is saved. Those with `keeps_rule` are also proved for every mutation.
part of state

pub State is saved_state.Stored {
  keeps_members = true
  keeps_jobs = true
  keeps_files = true
  staff_role = Role.staff.rank()  // The lowest rank for an export that takes `Staff`.

  fn rules(before: State, after: State, edit tx: saved_state.Tx) {
    State {
      names,
      addresses,
      estates,
      heirs,
      items,
      wish_lists,
      finished,
      divisions,
      handovers,
      invitations: _,
    } = after

    only_own_name = names.all_changes(before.names, (member_id, _, _) => member_id == tx.user_id)
    tx.guard_rule(
      "only staff can set someone else's name",
      only_own_name or tx.role >= Role.staff.rank(),
    )

    is_confirmed = addresses.all_changes(before.addresses, (member_id, _, address) => {
      address == tx.members.get(member_id).map(member => address_key(member.name))
    })

    tx.guard_rule("an account's address is the one that it signs in with", is_confirmed)

    by_executor = estates.all_old_rows(before.estates, estate => estate.executor_id == tx.user_id)
      and estates.all_new_values(before.estates, it => it.executor_id, id => id == tx.user_id)
    kept_by_executor = tx.keeps_rule("only its executor changes an estate", by_executor)
    proved require kept_by_executor

    lists_are_theirs = heirs.all_changes(
      before.heirs,
      (key, _, _) => before.may_edit_lists(tx.user_id, key.0),
    ) and items.all_changes(before.items, (key, _, _) => before.may_edit_lists(tx.user_id, key.0))
    kept_lists =
      tx.keeps_rule("only the executor changes the lists, before wishes open", lists_are_theirs)
    proved require kept_lists

    in_order = estates.all_changes(
      before.estates,
      (_, was, is_now) => may_move(was?.stage, is_now?.stage, tx.now),
    )
    kept_order = tx.keeps_rule("the stages go in order, and no due date is cut short", in_order)
    proved require kept_order

    nothing_left = estates.all_changes(before.estates, (id, _, estate) => {
      estate is not none or (heirs.count_under(id) == 0 and items.count_under(id) == 0)
    })
      and heirs.all_changes(before.heirs, (key, _, heir) => {
        heir is not none or not (wish_lists.has(key) or finished.has(key))
      })

    tx.guard_rule("a deleted estate or heir leaves nothing behind", nothing_left)

    own_points = wish_lists.all_changes(before.wish_lists, (key, _, list) => {
      if list is some(saved) {
        saved.owner == tx.user_id and before.may_wish(tx.user_id, key)
      } else {
        not heirs.has(key)
      }
    })

    kept_points = tx.keeps_rule("only an heir sets their points, while wishes are open", own_points)
    proved require kept_points

    lists_are_valid = wish_lists.all_changes(
      before.wish_lists,
      (key, _, _) => after.has_valid_list(key),
    )
      and finished.all_changes(before.finished, (key, _, _) => {
        after.has_valid_list(key) and (before.may_wish(tx.user_id, key) or not heirs.has(key))
      })

    tx.guard_rule(
      "points go on what's to be divided, and a finished list has all 100",
      lists_are_valid,
    )

    closed_in_time = divisions.all_changes(
      before.divisions,
      (id, _, _) => before.may_close(tx.user_id, id, tx.now),
    )
      and estates.all_changes(before.estates, (id, was, estate) => {
        estate?.stage == was?.stage or (estate?.stage is some(:divided(_))) == divisions.has(id)
      })

    tx.guard_rule(
      "an estate is divided once, when everyone has finished or time is up",
      closed_in_time,
    )

    is_complete = divisions.all_changes(
      before.divisions,
      (id, _, division) => division is some(made) and after.is_complete(id, made),
    )
    tx.guard_rule("each item that the will doesn't assign goes to exactly one heir", is_complete)

    is_fair = divisions.all_changes(
      before.divisions,
      (id, _, division) => division is some(made) and after.is_fair(id, made),
    )
    tx.guard_rule("no heir prefers another's share once its best item is set aside", is_fair)

    by_the_list =
      handovers.all_changes(before.handovers, (key, _, _) => before.may_hand_over(tx.user_id, key))
    kept_handovers =
      tx.keeps_rule("only the executor hands things over, after the division", by_the_list)
    proved require kept_handovers
  }
}

fn State.may_edit_lists(self, user_id: Str, estate_id: Str) -> Bool {
  @estates.get(estate_id) is some(estate)
    and estate.executor_id == user_id
    and estate.stage is :preparing
}

// A stage is none before the estate is started, and after it's deleted.
fn may_move(from: Stage?, to: Stage?, now: Moment) -> Bool {
  match (from, to) {
    (none | some(:preparing), none | some(:preparing)) => true
    (some(:preparing), some(:wishing(due))) => due >= now + least_notice
    (some(:wishing(promised)), some(:wishing(due))) => due >= promised
    (some(:wishing(_)), some(:preparing | :divided(_))) => true
    else => from == to
  }
}

// Whether this user is the heir with this key, in an estate whose wishes are open.
fn State.may_wish(self, user_id: Str, key: (Text, Text)) -> Bool {
  @heirs.get(key) is some(heir)
    and @addresses.get(user_id) == heir.address
    and @estates.get(key.0)?.stage is some(:wishing(_))
}

fn State.may_close(self, user_id: Str, estate_id: Str, now: Moment) -> Bool {
  @estates.get(estate_id) is some(estate)
    and estate.executor_id == user_id
    and estate.stage is :wishing(due)
    and (now >= due or @have_all_finished(estate_id))
}

fn State.may_hand_over(self, user_id: Str, key: (Text, Text)) -> Bool {
  @items.has(key)
    and @estates.get(key.0) is some(estate)
    and estate.executor_id == user_id
    and estate.stage is :divided(_)
}

fn State.has_valid_list(self, key: (Text, Text)) -> Bool {
  (points, item_ids) = (@saved_points(key), @items_to_divide(key.0))
  points.all((id, _) => item_ids.has(id))
    and @has_finished(key.0, key.1) == (spent(points) == budget)
}

// This reads anyone's points, so main.stet lets only the rules call it.
fn State.saved_points(self, key: (Text, Text)) -> Wishes {
  stored = @wish_lists.get(key) else return Map()
  stored.read(private_rows.read_as(stored.owner))?.points else Map()
}
