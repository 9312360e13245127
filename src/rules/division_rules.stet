// The rules for a saved division. They work from the saved rows, and share no code with
// dividing.stet. The checks of its shares are proved to mean just what promise.stet says.
part of state

fn guard_divisions(before: State, after: State, edit tx: saved_state.Tx) {
  in_time = after.divisions.all_changes(before.divisions, (id, _, _) => {
    before.executors_stage(tx.user_id, id) is some(:wishing(due))
      and (tx.now >= due or before.have_all_finished(id))
  })

  kept_time = tx.keeps_rule(
    "an estate is divided once, when everyone has finished or time is up",
    in_time and after.divisions.all_old_rows(before.divisions, _ => false),
  )
  proved require kept_time

  is_complete = after.divisions.all_changes(before.divisions, (id, _, division) => {
    division is some(made)
      and after.is_complete(id, made)
      and after.estates.get(id)?.stage is some(:divided(_))
  })

  kept_items =
    tx.keeps_rule("each item that the will doesn't assign goes to exactly one heir", is_complete)
  proved require kept_items

  is_fair = after.divisions.all_changes(before.divisions, (id, _, division) => {
    division is some(made) and after.is_fair(id, made)
  })

  kept_fair =
    tx.keeps_rule("no heir prefers another's share once its best item is set aside", is_fair)
  proved require kept_fair
}

fn State.is_complete(self, estate_id: Str, division: Division) -> Bool {
  claim result == @hands_out_all(estate_id, division)

  @has_each_heir(estate_id, division.shares) and @has_each_item(estate_id, division.shares)
}

fn State.has_each_heir(self, estate_id: Str, shares: [Share]) -> Bool {
  claim result == @one_share_each(estate_id, shares)

  for at, share in shares {
    if not @heirs.has((estate_id, share.heir_id)) { return false }
    if shares[..at].any(earlier => earlier.heir_id == share.heir_id) { return false }
  }

  @heirs.keys_in(:under(estate_id)).all(key => shares.any(share => share.heir_id == key.1))
}

fn State.has_each_item(self, estate_id: Str, shares: [Share]) -> Bool {
  claim result == @one_owner_each(estate_id, shares)

  prove every id: Text {
    (times_in(shares, id) != 0) == any share in shares { share.item_ids.has(id) }
  }

  shares.all(share => share.item_ids.all(id => @is_unassigned(estate_id, id)))
    and @items.keys_in(:under(estate_id)).all(key => {
      not @is_unassigned(estate_id, key.1) or owner_count(shares, key.1) == 1
    })
}

fn owner_count(shares: [Share], item_id: Text) -> Int {
  claim result == times_in(shares, item_id)

  shares.sum(share => share.item_ids.count(id => id == item_id))
}

fn State.is_fair(self, estate_id: Str, division: Division) -> Bool {
  claim result == @contents_all(estate_id, division)

  division.shares.all(own => {
    saved = @saved_points((estate_id, own.heir_id))
    gave_none = saved.all((id, points) => points == 0 or not @is_unassigned(estate_id, id))
    division.shares.all(other => accepts(saved, gave_none, own.item_ids, other.item_ids))
  })
}

fn accepts(saved: Wishes, gave_none: Bool, own: [Text], other: [Text]) -> Bool {
  claim result == is_content_with(saved, gave_none, own, other)

  best = other.map(id => wanted(saved, gave_none, id)).max() else return true
  other.sum(id => wanted(saved, gave_none, id)) - best
    <= own.sum(id => wanted(saved, gave_none, id))
}

// An heir who gave no points to anything that's divided wants every item equally.
fn wanted(saved: Wishes, gave_none: Bool, item_id: Str) -> Int {
  if gave_none { 1 } else { saved.get(item_id) else 0 }
}

fn State.is_unassigned(self, estate_id: Str, item_id: Str) -> Bool {
  @items.get((estate_id, item_id)) is some(item) and item.willed_to is none
}
