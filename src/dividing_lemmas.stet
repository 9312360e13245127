// What holds between the steps of dividing.stet, and why each step keeps it. None of this runs.
part of dividing

spec fn values_all(db: State, estate_id: Str, valuations: Valuations) -> Bool {
  every id: Text {
    not db.is_heir(estate_id, id)
      or (valuations.get(id) is some(valuation) and is_true_to(db, estate_id, id, valuation))
  }
}

// It's what the heir's saved list says of the items that have points. It has no other items, since
// points on what has left the division don't count as spent when turns are decided.
spec fn is_true_to(db: State, estate_id: Str, heir_id: Str, valuation: Valuation) -> Bool {
  valuation.gave_none == db.gave_none(estate_id, heir_id) and every id: Text {
    if db.is_wanted(estate_id, id) {
      valuation.points.get(id) == want(db.points_of(estate_id, heir_id), valuation.gave_none, id)
    } else {
      not valuation.points.has(id)
    }
  }
}

// This is a fair division of just the items that have points.
spec fn divides_wanted(db: State, estate_id: Str, division: Division) -> Bool {
  division.shares.size > 0
    and db.one_share_each(estate_id, division.shares)
    and db.contents_all(estate_id, division)
    and every id: Text {
      times_in(division.shares, id) == (if db.is_wanted(estate_id, id) { 1 } else { 0 })
    }
}

// Each share is the heir's first one, with their hand of leftovers after it.
spec fn are_joined(first: [Share], hands: [List<Text>], shares: [Share]) -> Bool {
  shares.size == first.size == hands.size
    and (every at, share in first {
      shares[at].heir_id == share.heir_id and shares[at].item_ids == share.item_ids + hands[at]
    })
    and every id: Text {
      times_in(shares, id) == times_in(first, id) + times_given(hands, id)
    }
}

// An heir who gave no points is at most one item behind anyone.
spec fn are_level(db: State, estate_id: Str, shares: [Share]) -> Bool {
  every own in shares {
    every other in shares {
      not db.gave_none(estate_id, own.heir_id) or other.item_ids.size <= own.item_ids.size + 1
    }
  }
}

spec fn is_content_in(db: State, estate_id: Str, heir_id: Str, own: [Text], other: [Text]) -> Bool {
  is_content_with(db.points_of(estate_id, heir_id), db.gave_none(estate_id, heir_id), own, other)
}

// Shares that are fair by the heirs' valuations are fair by their saved lists.
proof fn turns_are_fair(
  db: State,
  estate_id: Str,
  heir_ids: [Text],
  heirs: [Valuation],
  shares: [List<Text>],
) {
  require heirs.size == heir_ids.size and is_fair(heirs, shares)
  require every at, id in heir_ids { is_true_to(db, estate_id, id, heirs[at]) }
  require every id: Text { times_given(shares, id) == 0 or db.is_wanted(estate_id, id) }
  claim every at, id in heir_ids {
    every other in shares { is_content_in(db, estate_id, id, shares[at], other) }
  }

  prove every share in shares {
    every id in share { db.is_wanted(estate_id, id) }
  } by {
    prove times_given(shares, id) >= 1
  }

  prove every at in 0..heir_ids.size {
    every other in shares {
      is_content_in(db, estate_id, heir_ids[at], shares[at], other)
    }
  } by {
    saved = db.points_of(estate_id, heir_ids[at])
    content_carries_over(heirs[at].points, saved, heirs[at].gave_none, shares[at], other)
  }
}

proof fn fair_shares_are_level(db: State, estate_id: Str, first: Division) {
  require db.contents_all(estate_id, first)
  claim are_level(db, estate_id, first.shares)

  prove every own in first.shares {
    every other in first.shares {
      not db.gave_none(estate_id, own.heir_id) or other.item_ids.size <= own.item_ids.size + 1
    }
  } by {
    content_by_count(db.points_of(estate_id, own.heir_id), own.item_ids, other.item_ids)
  }
}

// The first shares have only what's wanted, and the hands have only leftovers.
proof fn deal_keeps_kinds_apart(
  db: State,
  estate_id: Str,
  first: Division,
  leftovers: [Text],
  hands: [List<Text>],
  shares: [Share],
) {
  require divides_wanted(db, estate_id, first) and are_joined(first.shares, hands, shares)
  require every id: Text { leftovers.has(id) == db.is_leftover(estate_id, id) }
  require every id: Text { times_given(hands, id) == leftovers.count_of(id) }
  claim every hand in hands {
    every id in hand { db.is_leftover(estate_id, id) }
  }

  claim every at in 0..shares.size {
    db.leftover_count(estate_id, shares[at].item_ids) == hands[at].size
  }

  prove every share in first.shares {
    every id in share.item_ids { db.is_wanted(estate_id, id) }
  } by {
    prove times_in(first.shares, id) >= 1
  }

  prove every hand in hands {
    every id in hand { db.is_leftover(estate_id, id) }
  } by {
    prove times_given(hands, id) >= 1
  }

  prove every at in 0..shares.size {
    db.leftover_count(estate_id, shares[at].item_ids) == hands[at].size
  } by {
    prove db.leftover_count(estate_id, first.shares[at].item_ids) == 0
    prove db.leftover_count(estate_id, hands[at]) == hands[at].size
  }
}

// A leftover is worth nothing to an heir who gave points, and one who gave none only counts items.
proof fn deal_stays_fair(
  db: State,
  estate_id: Str,
  first: Division,
  hands: [List<Text>],
  shares: [Share],
) {
  require divides_wanted(db, estate_id, first) and are_joined(first.shares, hands, shares)
  require every hand in hands {
    every id in hand { db.is_leftover(estate_id, id) }
  }

  require are_level(db, estate_id, shares)
  claim db.contents_all(estate_id, Division { shares })

  prove every own in 0..shares.size {
    every other in 0..shares.size {
      is_content_in(
        db,
        estate_id,
        shares[own].heir_id,
        shares[own].item_ids,
        shares[other].item_ids,
      )
    }
  } by {
    saved = db.points_of(estate_id, shares[own].heir_id)
    if db.gave_none(estate_id, shares[own].heir_id) {
      content_by_count(saved, shares[own].item_ids, shares[other].item_ids)
    } else {
      content_despite(
        saved,
        first.shares[own].item_ids,
        hands[own],
        first.shares[other].item_ids,
        hands[other],
      )
    }
  }
}

proof fn once_each(ids: [Text]) {
  require ids.all_distinct(id => id)
  claim every id: Text {
    ids.count_of(id) == (if ids.has(id) { 1 } else { 0 })
  }

  if ids.size > 0 { once_each(ids[..ids.size - 1]) }
}

proof fn content_carries_over(
  points: Wishes,
  saved: Wishes,
  gave_none: Bool,
  own: [Text],
  other: [Text],
) {
  require every id in own { points.get(id) == want(saved, gave_none, id) }
  require every id in other { points.get(id) == want(saved, gave_none, id) }
  require is_content(points, value(points, own), other)
  claim is_content_with(saved, gave_none, own, other)

  prove value(points, own) == worth_of(saved, gave_none, own)
  prove value(points, other) == worth_of(saved, gave_none, other)
}

proof fn content_by_count(saved: Wishes, own: [Text], other: [Text]) {
  claim is_content_with(saved, true, own, other) == (other.size <= own.size + 1)
}

// What an heir put no points on makes no share better to them.
proof fn content_despite(
  saved: Wishes,
  own: [Text],
  own_hand: [Text],
  other: [Text],
  hand: [Text],
) {
  require is_content_with(saved, false, own, other)
  require every id in hand { want(saved, false, id) == 0 }
  claim is_content_with(saved, false, own + own_hand, other + hand)

  prove worth_of(saved, false, other + hand) == worth_of(saved, false, other)
  prove worth_of(saved, false, own + own_hand) >= worth_of(saved, false, own)
}
