// Dealing out the leftovers, which are the items that nobody put points on.
import ./fairness { times_given }

// `item_count` is how many of the other items an heir got.
pub data Seat { item_count: Int, gave_none: Bool }

// No heir who gave no points has two items fewer than anyone.
pub spec fn is_level(seats: [Seat]) -> Bool {
  every own in seats {
    every other in seats { not own.gave_none or other.item_count <= own.item_count + 1 }
  }
}

// Deals them round like cards, beginning with the first heir, and returns each heir's hand.
pub fn deal(seats: [Seat], leftovers: [Text]) -> List<List<Text>> {
  proved require seats.size > 0 and is_level(seats)
  claim terminates
  claim never panics
  claim result.size == seats.size
  claim every id: Text { times_given(result, id) == leftovers.count_of(id) }

  // No heir is dealt two more than another.
  claim every hand in result {
    every other in result { hand.size <= other.size + 1 }
  }

  // An heir who gave no points still isn't two items behind anyone.
  claim every own in 0..seats.size {
    every other in 0..seats.size {
      not seats[own].gave_none
        or seats[other].item_count + result[other].size
          <= seats[own].item_count + result[own].size + 1
    }
  }

  var hands = List.filled(seats.size, List<Text>()), left = leftovers[..]
  while left.size >= seats.size {
    invariant every hand in hands { hand.size == hands[0].size }
    invariant every id: Text {
      times_given(hands, id) + left.count_of(id) == leftovers.count_of(id)
    }

    decreases left.size

    deal_round(edit hands, listed(seats.size), left[..seats.size])
    left = left[seats.size..]
  }

  deal_round(edit hands, last_round(seats, left.size), left)
  hands
}

spec fn is_order(order: [Int], heir_count: Int) -> Bool {
  order.size == heir_count
    and order.all_distinct(heir => heir)
    and every heir: Int { order.has(heir) == (0 <= heir < heir_count) }
}

fn listed(heir_count: Size) -> List<Int> {
  claim is_order(result, heir_count)
  claim every heir in 0..heir_count { result[heir] == heir }

  List.filled_by(heir_count, heir => Int(heir))
}

fn deal_round(edit hands: List<List<Text>>, order: [Int], item_ids: [Text]) {
  proved require is_order(order, hands.size) and item_ids.size <= hands.size
  claim hands.size == old hands.size
  claim every id: Text {
    times_given(hands, id) == times_given(old hands, id) + item_ids.count_of(id)
  }

  claim every heir in 0..hands.size {
    hands[heir].size
      == (old hands)[heir].size + (if order[..item_ids.size].has(heir) { 1 } else { 0 })
  }

  for at, id in item_ids { hands[order[at]].push(id) }
}

// The order of a round that has only `count` items. An heir who gave no points counts each item as
// one, so it would be unfair to miss them out and serve someone who already has more. Only if that
// would happen, those who have the most go last.
fn last_round(seats: [Seat], count: Int) -> List<Int> {
  proved require 0 <= count < seats.size and is_level(seats)
  claim is_order(result, seats.size)
  claim every served in result[..count] {
    every missed in result[count..] {
      not seats[missed].gave_none or seats[served].item_count <= seats[missed].item_count
    }
  }

  everyone = listed(seats.size)
  most = seats.map(seat => seat.item_count).max() else never
  is_unfair = seats[..count].any(served => served.item_count == most)
    and seats[count..].any(missed => missed.gave_none and missed.item_count < most)
  if is_unfair { everyone.sorted_by(heir => seats[heir].item_count == most) } else { everyone }
}
