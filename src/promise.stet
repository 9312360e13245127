// What a saved division promises the heirs, in terms of the saved rows. Only claims use these
// definitions, so they share no code with the closing that they judge.
part of state

pub spec fn State.hands_out_all(self, estate_id: Str, division: Division) -> Bool {
  @one_share_each(estate_id, division.shares) and @one_owner_each(estate_id, division.shares)
}

// Each heir has one share, and nobody else has any.
pub spec fn State.one_share_each(self, estate_id: Str, shares: [Share]) -> Bool {
  shares.all_distinct(share => share.heir_id) and every id: Text {
    (any share in shares { share.heir_id == id }) == @is_heir(estate_id, id)
  }
}

// Each item that the will doesn't assign is handed out once, and nothing else is at all.
pub spec fn State.one_owner_each(self, estate_id: Str, shares: [Share]) -> Bool {
  every id: Text {
    times_in(shares, id) == (if @is_to_divide(estate_id, id) { 1 } else { 0 })
  }
}

pub spec fn times_in(shares: [Share], item_id: Text) -> Int {
  shares.sum(share => share.item_ids.count_of(item_id))
}

// No heir has two leftovers more than another.
pub spec fn State.spreads_leftovers(self, estate_id: Str, division: Division) -> Bool {
  every own in division.shares {
    every other in division.shares {
      @leftover_count(estate_id, own.item_ids) <= @leftover_count(estate_id, other.item_ids) + 1
    }
  }
}

pub spec fn State.leftover_count(self, estate_id: Str, item_ids: [Text]) -> Int {
  item_ids.count(id => @is_leftover(estate_id, id))
}

// Each item that has points on it is with the same heir in both.
pub spec fn State.keeps_wanted(self, estate_id: Str, first: [Share], last: [Share]) -> Bool {
  every share in last {
    any earlier in first {
      earlier.heir_id == share.heir_id and every id: Text {
        not @is_wanted(estate_id, id) or earlier.item_ids.has(id) == share.item_ids.has(id)
      }
    }
  }
}

// By their own points, no heir prefers another's share once one of its items is set aside.
pub spec fn State.contents_all(self, estate_id: Str, division: Division) -> Bool {
  every own in division.shares {
    every other in division.shares {
      is_content_with(
        @points_of(estate_id, own.heir_id),
        @gave_none(estate_id, own.heir_id),
        own.item_ids,
        other.item_ids,
      )
    }
  }
}

pub spec fn is_content_with(saved: Wishes, gave_none: Bool, own: [Text], other: [Text]) -> Bool {
  other.is_empty() or any id in other {
    worth_of(saved, gave_none, other) - want(saved, gave_none, id)
      <= worth_of(saved, gave_none, own)
  }
}

pub spec fn worth_of(saved: Wishes, gave_none: Bool, item_ids: [Text]) -> Int {
  item_ids.sum(id => want(saved, gave_none, id))
}

// An heir who gave no points to anything that's divided wants every item equally.
pub spec fn want(saved: Wishes, gave_none: Bool, item_id: Text) -> Int {
  if gave_none { 1 } else { saved.get(item_id) else 0 }
}

pub spec fn State.gave_none(self, estate_id: Str, heir_id: Str) -> Bool {
  every id, points in @points_of(estate_id, heir_id) {
    points == 0 or not @is_to_divide(estate_id, id)
  }
}

pub spec fn State.points_of(self, estate_id: Str, heir_id: Str) -> Wishes {
  stored = @wish_lists.row((estate_id, heir_id)) else return Map()
  stored.read(private_rows.read_as(stored.owner))?.points else Map()
}

pub spec fn State.is_to_divide(self, estate_id: Str, item_id: Str) -> Bool {
  @items.row((estate_id, item_id)) is some(item) and item.willed_to is none
}

// It's to be divided, and some heir's saved list has a point on it.
pub spec fn State.is_wanted(self, estate_id: Str, item_id: Str) -> Bool {
  @is_to_divide(estate_id, item_id) and any id: Text {
    @is_heir(estate_id, id) and (@points_of(estate_id, id).get(item_id) else 0) > 0
  }
}

pub spec fn State.is_leftover(self, estate_id: Str, item_id: Str) -> Bool {
  @is_to_divide(estate_id, item_id) and not @is_wanted(estate_id, item_id)
}

pub spec fn State.is_heir(self, estate_id: Str, heir_id: Str) -> Bool {
  @heirs.row((estate_id, heir_id)) is not none
}

// The heir has spent all their points since wishes last opened.
pub spec fn State.is_marked_finished(self, estate_id: Str, heir_id: Str) -> Bool {
  @estates.row(estate_id) is some(estate) and @finished.row((estate_id, heir_id)) == estate.round
}
