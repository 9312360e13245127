// Works out an estate's division from its saved rows. promise.stet says what the claims mean.
import random
import server/private_rows
import ../share/points { Wishes, counted, points_for, worth }
import ./division/divide { divide }
import ./division/fairness { is_content, times_given, value }
import ./division/leftovers { Seat, deal }
import ./state { Division, Share, State, is_content_with, times_in, want, worth_of }

pub fn fair_division(db: State, estate_id: Str, seed: Int) -> Division {
  claim db.hands_out_all(estate_id, result)
  claim db.contents_all(estate_id, result)

  // Open wishes always have heirs, so this can't stop a closing.
  claim before no_heirs() { db.heirs.count_in(:under(estate_id)) == 0 }

  (wanted, leftovers) = wanted_and_leftovers(db, estate_id)

  // Heirs' ids sort in the order in which they were listed.
  var shares = by_points(db, estate_id, wanted, seed).shares.sorted_by(share => share.heir_id[..])
  seats = shares.map(share => Seat {
    item_count: share.item_ids.size,
    gave_none: worth(wishes_of(db, estate_id, share.heir_id), wanted) == 0,
  })

  for at, hand in deal(seats, leftovers) { shares[at].item_ids += hand }
  Division { shares }
}

// Each is in the order in which the items were listed.
fn wanted_and_leftovers(db: State, estate_id: Str) -> (List<Text>, List<Text>) {
  lists = db.heirs_of(estate_id).map(((id, _)) => wishes_of(db, estate_id, id))
  item_ids = db.items_to_divide(estate_id)
  wanted = item_ids.filter(id => lists.any(list => points_for(list, id) > 0))
  (wanted, item_ids.filter(id => not wanted.has(id)))
}

// Divides these items as if no others were listed.
fn by_points(db: State, estate_id: Str, item_ids: [Text], seed: Int) -> Division {
  heir_ids = drawn_by_lot(db, estate_id, seed)
  if heir_ids.is_empty() { no_heirs() }

  points = heir_ids.map(id => counted_points(db, estate_id, id, item_ids))
  shares = divide(points, item_ids)
  division = named(heir_ids, shares)
  proof once_each(item_ids)
  prove every share in shares {
    every id in share { item_ids.has(id) }
  } by {
    prove times_given(shares, id) >= 1
  }

  prove every heir in 0..heir_ids.size {
    every other in shares {
      is_content_with(
        db.points_of(estate_id, heir_ids[heir]),
        db.gave_none(estate_id, heir_ids[heir]),
        shares[heir],
        other,
      )
    }
  } by {
    content_carries_over(
      points[heir],
      db.points_of(estate_id, heir_ids[heir]),
      db.gave_none(estate_id, heir_ids[heir]),
      shares[heir],
      other,
    )
  }

  division
}

fn no_heirs() -> never { panic("wishes don't open without heirs") }

fn named(heir_ids: [Text], shares: [List<Text>]) -> Division {
  proved require heir_ids.size == shares.size
  claim result.shares.map(share => share.heir_id) == heir_ids
  claim result.shares.map(share => share.item_ids) == shares
  claim every id: Text { times_in(result.shares, id) == times_given(shares, id) }

  Division {
    shares: List.filled_by(heir_ids.size, at => Share {
      heir_id: heir_ids[at],
      item_ids: shares[at],
    }),
  }
}

// A dead heat goes to the earlier heir, so their order is drawn by lot.
fn drawn_by_lot(db: State, estate_id: Str, seed: Int) -> List<Text> {
  claim result.all_distinct(id => id)
  claim every id: Text { result.has(id) == db.is_heir(estate_id, id) }

  var heir_ids = db.heirs_of(estate_id).map(((id, _)) => id), lots = random.new(seed)
  lots.shuffle(edit heir_ids)
  heir_ids
}

// This reads anyone's points, so main.stet lets only a closing call it.
fn counted_points(db: State, estate_id: Str, heir_id: Str, item_ids: [Text]) -> Wishes {
  proved require every id: Text { item_ids.has(id) == db.is_wanted(estate_id, id) }
  claim every id in item_ids {
    result.get(id) == want(db.points_of(estate_id, heir_id), db.gave_none(estate_id, heir_id), id)
  }

  // Points on what has left the division don't count as spent when turns are decided.
  claim every id, _ in result { item_ids.has(id) }

  counted(wishes_of(db, estate_id, heir_id), item_ids)
}

fn wishes_of(db: State, estate_id: Str, heir_id: Str) -> Wishes {
  claim identical(result, db.points_of(estate_id, heir_id))

  stored = db.wish_lists.get((estate_id, heir_id)) else return Map()
  stored.read(private_rows.read_as(stored.owner))?.points else Map()
}

proof fn once_each(ids: [Text]) {
  require ids.all_distinct(id => id)
  claim every id: Text {
    ids.count_of(id) == (if ids.has(id) { 1 } else { 0 })
  }

  if ids.size > 0 { once_each(ids[..ids.size - 1]) }
}

proof fn content_carries_over(
  points: Wishes,
  saved: Wishes,
  gave_none: Bool,
  own: [Text],
  other: [Text],
) {
  require every id in own { points.get(id) == want(saved, gave_none, id) }
  require every id in other { points.get(id) == want(saved, gave_none, id) }
  require is_content(points, value(points, own), other)
  claim is_content_with(saved, gave_none, own, other)

  prove value(points, own) == worth_of(saved, gave_none, own)
  prove value(points, other) == worth_of(saved, gave_none, other)
}
