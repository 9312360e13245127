// Dealing out the leftovers, which are the items that nobody put points on.

// `item_count` is how many of the other items an heir got.
pub data Seat { item_count: Int, gave_none: Bool }

// Deals them round like cards, beginning with the first heir, and returns each heir's hand.
pub fn deal(seats: [Seat], leftovers: [Text]) -> List<List<Text>> {
  proved require seats.size > 0

  var hands = List.filled(seats.size, List<Text>()), left = leftovers[..]
  while left.size >= seats.size {
    for heir in 0..seats.size { hands[heir].push(left[heir]) }
    left = left[seats.size..]
  }

  order = last_round(seats, left.size)
  for at, id in left { hands[order[at]].push(id) }
  hands
}

// The order of a round that has only `count` items. An heir who gave no points counts each item as
// one, so it would be unfair to miss them out and serve someone who already has more. Only if that
// would happen, those who have the most go last.
fn last_round(seats: [Seat], count: Int) -> List<Int> {
  proved require 0 <= count < seats.size

  everyone = List.filled_by(seats.size, heir => Int(heir))
  most = seats.map(seat => seat.item_count).max() else never
  is_unfair = seats[..count].any(served => served.item_count == most)
    and seats[count..].any(missed => missed.gave_none and missed.item_count < most)
  if is_unfair { everyone.sorted_by(heir => seats[heir].item_count == most) } else { everyone }
}
