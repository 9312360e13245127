// The rules that every change has to follow, whichever mutation, job or sign-up made it. If one is
// broken, nothing is saved. Each `keeps_rule` is also proved for every mutation. This file says who
// may change what, and when. The folder rules/ has the rest, a subject to a file.
part of state

pub State is saved_state.Stored {
  keeps_members = true
  keeps_jobs = true
  keeps_files = true
  staff_role = Role.staff.rank()  // The lowest rank for an export that takes `Staff`.

  fn rules(before: State, after: State, edit tx: saved_state.Tx) {
    // A new table won't compile until it's listed here, as a reminder to give it a rule.
    State {
      names: _,
      addresses: _,
      estates: _,
      heirs: _,
      items: _,
      wish_lists: _,
      finished: _,
      divisions: _,
      handovers: _,
      invitations: _,
      visits: _,
      reopenings: _,
      heir_corrections: _,
      item_corrections: _,
      offers: _,
      versions: _,
      agreements: _,
      holders: _,
    } = after

    kept_estates =
      tx.keeps_rule("only its executor changes an estate", own_estates(before, after, tx.user_id))
    proved require kept_estates

    kept_lists = tx.keeps_rule(
      "only the executor changes the lists, before wishes open",
      own_lists(before, after, tx.user_id),
    )
    proved require kept_lists

    kept_order = tx.keeps_rule(
      "the stages go in order, and no due date is cut short",
      in_order(before, after, tx.now),
    )
    proved require kept_order

    kept_promise =
      tx.keeps_rule("a due date holds through a pause", holds_through_pauses(before, after))
    proved require kept_promise

    kept_near =
      tx.keeps_rule("a new due date is at most 180 days off", due_in_reach(before, after, tx.now))
    proved require kept_near

    kept_rounds =
      tx.keeps_rule("each opening of wishes starts a new round", in_rounds(before, after))
    proved require kept_rounds

    kept_points = tx.keeps_rule(
      "only an heir sets their points, while wishes are open",
      own_points(before, after, tx.user_id),
    )
    proved require kept_points

    kept_ticks = tx.keeps_rule(
      "only the executor hands things over, after the division",
      own_ticks(before, after, tx.user_id),
    )
    proved require kept_ticks

    guard_accounts(before, after, edit tx)
    guard_removals(before, after, edit tx)
    guard_wish_lists(before, after, edit tx)
    guard_visits(before, after, edit tx)
    guard_divisions(before, after, edit tx)
    guard_record(before, after, edit tx)
    guard_offers(before, after, edit tx)
  }

  // A closing relies on these. A start tests them on every row that another release saved. A proof
  // begins from any rows at all, so it shows that no change spoils an estate that was sound.
  fn invariants(before: State, after: State, edit checks: saved_state.Checks) {
    kept_shares = checks.keeps_rule(
      "an estate has a division just when it's divided",
      shares_kept(before, after),
    )
    proved require kept_shares

    kept_heirs =
      checks.keeps_rule("wishes are open only with two heirs or more", heirs_kept(before, after))
    proved require kept_heirs
  }
}

fn own_estates(before: State, after: State, user_id: Str) -> Bool {
  after.estates.all_old_rows(before.estates, it => it.executor_id == user_id)
    and after.estates.all_new_values(before.estates, it => it.executor_id, id => id == user_id)
}

fn own_lists(before: State, after: State, user_id: Str) -> Bool {
  after.heirs.all_changes(before.heirs, (key, _, _) => before.may_list(user_id, key.0))
    and after.items.all_changes(before.items, (key, _, _) => before.may_list(user_id, key.0))
}

fn in_order(before: State, after: State, now: Moment) -> Bool {
  after.estates.all_changes(before.estates, (_, was, is_now) => {
    may_move(was?.stage, is_now?.stage, now)
  })
}

// With `in_order`, this means that no due date is earlier than any that the heirs were given
// before.
fn holds_through_pauses(before: State, after: State) -> Bool {
  after.estates.all_changes(before.estates, (_, was, is_now) => match (was, is_now) {
    (some(earlier), some(later)) => match (earlier.stage, later.stage) {
      (:wishing(due), :preparing) => later.paused_due == due
      (:preparing, :preparing) => later.paused_due == earlier.paused_due
      (:preparing, :wishing(due)) => due >= (earlier.paused_due else due)
      else => true
    }
    else => true
  })
}

// A date can't be taken back, so a distant one would let one silent heir block the division.
fn due_in_reach(before: State, after: State, now: Moment) -> Bool {
  after.estates.all_changes(before.estates, (_, was, is_now) => {
    some(:wishing(due)) = is_now?.stage else return true
    due <= now + 24h * 180 or was?.stage == some(:wishing(due)) or was?.paused_due == due
  })
}

// Otherwise a list that was finished before a pause would count as finished after it.
fn in_rounds(before: State, after: State) -> Bool {
  after.estates.all_changes(before.estates, (_, was, is_now) => match (was, is_now) {
    (some(earlier), some(later)) if earlier.stage is :preparing and later.stage is :wishing(_) =>
      later.round > earlier.round
    (some(earlier), some(later)) => later.round == earlier.round
    else => true
  })
}

fn own_points(before: State, after: State, user_id: Str) -> Bool {
  after.wish_lists.all_changes(before.wish_lists, (key, _, list) => match list {
    some(saved) => saved.owner == user_id and before.may_wish(user_id, key)
    none => not after.heirs.has(key)
  })
}

fn own_ticks(before: State, after: State, user_id: Str) -> Bool {
  after.handovers.all_changes(before.handovers, (key, _, _) => {
    before.items.has(key) and before.executors_stage(user_id, key.0) is some(:divided(_))
  })
}

// A stage is none before the estate is started, and after it's deleted.
fn may_move(from: Stage?, to: Stage?, now: Moment) -> Bool {
  match (from, to) {
    (none | some(:preparing), none | some(:preparing)) => true
    (some(:preparing), some(:wishing(due))) => due >= now + 72h
    (some(:wishing(promised)), some(:wishing(due))) => due >= promised
    (some(:wishing(_)), some(:preparing | :divided(_))) => true
    else => from == to
  }
}

// The estate's stage, or none if this user isn't its executor.
fn State.executors_stage(self, user_id: Str, estate_id: Str) -> Stage? {
  estate = try @estates.get(estate_id)
  if estate.executor_id == user_id { estate.stage } else { none }
}

fn State.may_list(self, user_id: Str, estate_id: Str) -> Bool {
  @executors_stage(user_id, estate_id) is some(:preparing)
}

// Whether this user is the heir with this key.
fn State.is_own(self, user_id: Str, key: (Text, Text)) -> Bool {
  @heirs.get(key) is some(heir) and @addresses.get(user_id) == heir.address
}

fn State.may_wish(self, user_id: Str, key: (Text, Text)) -> Bool {
  @is_own(user_id, key) and @estates.get(key.0)?.stage is some(:wishing(_))
}

// ## Invariants

fn shares_kept(before: State, after: State) -> Bool {
  after.estates.all_changes(before.estates, (id, _, _) => keeps_shares(before, after, id))
    and after.divisions.all_changes(before.divisions, (id, _, _) => keeps_shares(before, after, id))
}

fn heirs_kept(before: State, after: State) -> Bool {
  after.estates.all_changes(before.estates, (id, _, _) => keeps_heirs(before, after, id))
    and after.heirs.all_changes(before.heirs, (key, _, _) => keeps_heirs(before, after, key.0))
}

fn keeps_shares(before: State, after: State, estate_id: Str) -> Bool {
  after.has_shares_if_divided(estate_id) or not before.has_shares_if_divided(estate_id)
}

fn keeps_heirs(before: State, after: State, estate_id: Str) -> Bool {
  after.has_heirs_if_open(estate_id) or not before.has_heirs_if_open(estate_id)
}

fn State.has_shares_if_divided(self, estate_id: Str) -> Bool {
  (@estates.get(estate_id)?.stage is some(:divided(_))) == @divisions.has(estate_id)
}

fn State.has_heirs_if_open(self, estate_id: Str) -> Bool {
  @estates.get(estate_id)?.stage is not some(:wishing(_)) or @heirs.count_under(estate_id) >= 2
}
