// Works out an estate's division from its saved rows. promise.stet says what the claims mean, and
// dividing_lemmas.stet has the steps that prove them.
part dividing_lemmas

import random
import server/private_rows
import ../share/points { Valuation, Wishes, points_for }
import ./division/divide { divide }
import ./division/fairness { is_content, is_fair, times_given, value }
import ./division/leftovers { Seat, deal, is_level }
import ./state { Division, Share, State, is_content_with, times_in, want, worth_of }

pub fn fair_division(db: State, estate_id: Str, seed: Int) -> Division {
  claim db.hands_out_all(estate_id, result)
  claim db.contents_all(estate_id, result)
  claim db.spreads_leftovers(estate_id, result)

  // What has points stays where it was put by a division that had no leftovers in it.
  claim any by_points(_, _, _, _, _) returned first {
    db.keeps_wanted(estate_id, first.shares, result.shares)
  }

  // Open wishes always have heirs, so this can't stop a closing.
  claim before no_heirs() { db.heirs.count_in(:under(estate_id)) == 0 }

  (wanted, leftovers) = wanted_and_leftovers(db, estate_id)
  valuations = valuations_of(db, estate_id, wanted)
  first = in_listed_order(db, estate_id, by_points(db, estate_id, valuations, wanted, seed))
  with_leftovers(db, estate_id, valuations, first, leftovers)
}

// ## What the heirs want

// This reads anyone's points, so main.stet lets only a closing call it.
fn wishes_of(db: State, estate_id: Str, heir_id: Str) -> Wishes {
  claim identical(result, db.points_of(estate_id, heir_id))

  stored = db.wish_lists.get((estate_id, heir_id)) else return Map()
  stored.read(private_rows.read_as(stored.owner))?.points else Map()
}

// Each is in the order in which the items were listed.
fn wanted_and_leftovers(db: State, estate_id: Str) -> (List<Text>, List<Text>) {
  claim result.0.all_distinct(id => id) and result.1.all_distinct(id => id)
  claim every id: Text { result.0.has(id) == db.is_wanted(estate_id, id) }
  claim every id: Text { result.1.has(id) == db.is_leftover(estate_id, id) }

  lists = db.heirs_of(estate_id).map(((id, _)) => wishes_of(db, estate_id, id))
  item_ids = db.items_to_divide(estate_id)
  wanted = item_ids.filter(id => lists.any(list => points_for(list, id) > 0))
  (wanted, item_ids.filter(id => not wanted.has(id)))
}

// By heir id.
type Valuations = Map<Text, Valuation>

fn valuations_of(db: State, estate_id: Str, wanted: [Text]) -> Valuations {
  proved require every id: Text { wanted.has(id) == db.is_wanted(estate_id, id) }
  claim values_all(db, estate_id, result)

  heirs = db.heirs_of(estate_id)
  var valuations: Valuations = Map()
  for at, (id, _) in heirs {
    invariant every (done, _) in heirs[..at] {
      valuations.get(done) is some(valuation) and is_true_to(db, estate_id, done, valuation)
    }

    valuations[id] = valuation_of(db, estate_id, id, wanted)
  }

  valuations
}

fn valuation_of(db: State, estate_id: Str, heir_id: Str, wanted: [Text]) -> Valuation {
  proved require db.is_heir(estate_id, heir_id)
  proved require every id: Text { wanted.has(id) == db.is_wanted(estate_id, id) }
  claim is_true_to(db, estate_id, heir_id, result)

  Valuation(wishes_of(db, estate_id, heir_id), wanted)
}

// ## The turns

// Divides the items that have points, as if no others were listed.
fn by_points(
  db: State,
  estate_id: Str,
  valuations: Valuations,
  item_ids: [Text],
  seed: Int,
) -> Division {
  proved require values_all(db, estate_id, valuations) and item_ids.all_distinct(id => id)
  proved require every id: Text { item_ids.has(id) == db.is_wanted(estate_id, id) }
  claim divides_wanted(db, estate_id, result)

  // The turns are told truly who gave no points.
  claim before divide(told, _) {
    any drawn_by_lot(_, _, _) returned ids {
      told.size == ids.size
        and every at, id in ids { told[at].gave_none == db.gave_none(estate_id, id) }
    }
  }

  heir_ids = drawn_by_lot(db, estate_id, seed)
  if heir_ids.is_empty() { no_heirs() }

  heirs = heir_ids.map(id => copy valuations[id])
  shares = divide(heirs, item_ids)
  proof once_each(item_ids)
  proof turns_are_fair(db, estate_id, heir_ids, heirs, shares)
  named(heir_ids, shares)
}

fn no_heirs() -> never { panic("wishes don't open without heirs") }

fn named(heir_ids: [Text], shares: [List<Text>]) -> Division {
  proved require heir_ids.size == shares.size
  claim result.shares.map(share => share.heir_id) == heir_ids
  claim result.shares.map(share => share.item_ids) == shares
  claim every id: Text { times_in(result.shares, id) == times_given(shares, id) }

  Division {
    shares: List.filled_by(heir_ids.size, at => Share {
      heir_id: heir_ids[at],
      item_ids: shares[at],
    }),
  }
}

// A dead heat goes to the earlier heir, so their order is drawn by lot.
fn drawn_by_lot(db: State, estate_id: Str, seed: Int) -> List<Text> {
  claim result.all_distinct(id => id)
  claim every id: Text { result.has(id) == db.is_heir(estate_id, id) }

  var heir_ids = db.heirs_of(estate_id).map(((id, _)) => id), lots = random.new(seed)
  lots.shuffle(edit heir_ids)
  heir_ids
}

// ## The deal

// Heirs' ids sort in the order in which they were listed.
fn in_listed_order(db: State, estate_id: Str, division: Division) -> Division {
  proved require divides_wanted(db, estate_id, division)
  claim divides_wanted(db, estate_id, result)
  claim every share in result.shares { division.shares.has(share) }

  Division { shares: division.shares.sorted_by(share => share.heir_id[..]) }
}

fn with_leftovers(
  db: State,
  estate_id: Str,
  valuations: Valuations,
  first: Division,
  leftovers: [Text],
) -> Division {
  proved require values_all(db, estate_id, valuations)
  proved require divides_wanted(db, estate_id, first) and leftovers.all_distinct(id => id)
  proved require every id: Text { leftovers.has(id) == db.is_leftover(estate_id, id) }
  claim db.hands_out_all(estate_id, result)
  claim db.contents_all(estate_id, result)
  claim db.spreads_leftovers(estate_id, result)
  claim db.keeps_wanted(estate_id, first.shares, result.shares)

  hands = deal(seats_of(db, estate_id, valuations, first), leftovers)
  shares = with_hands(first.shares, hands)
  proof once_each(leftovers)
  proof deal_keeps_kinds_apart(db, estate_id, first, leftovers, hands, shares)
  proof deal_stays_fair(db, estate_id, first, hands, shares)
  Division { shares }
}

fn seats_of(db: State, estate_id: Str, valuations: Valuations, first: Division) -> List<Seat> {
  proved require values_all(db, estate_id, valuations) and divides_wanted(db, estate_id, first)
  claim result.size == first.shares.size and is_level(result)
  claim every at, share in first.shares {
    result[at].item_count == share.item_ids.size
      and result[at].gave_none == db.gave_none(estate_id, share.heir_id)
  }

  proof fair_shares_are_level(db, estate_id, first)
  first.shares.map(share => Seat {
    item_count: share.item_ids.size,
    gave_none: valuations[share.heir_id].gave_none,
  })
}

fn with_hands(first: [Share], hands: [List<Text>]) -> List<Share> {
  proved require first.size == hands.size
  claim are_joined(first, hands, result)

  var shares = List<Share>()
  for at, share in first {
    shares.push(Share { ..share, item_ids: share.item_ids + hands[at] })
  }

  shares
}
