// `counts` has how many other items each heir got, and `blank` has the heirs who gave no points.
fn hands_of(counts: [Int], blank: [Int], leftovers: Str) -> List<Text> {
  seats =
    List.filled_by(counts.size, at => Seat { item_count: counts[at], gave_none: blank.has(at) })
  deal(seats, leftovers.words().list().map(id => Text(id))).map(hand => hand.join(" "))
}

test "leftovers go round from the first heir, however much each has" {
  expect hands_of([9, 0, 1], [], "a b c d e f g") == ["a d g", "b e", "c f"]
  expect hands_of([9, 0, 1], [], "a b c") == ["a", "b", "c"]
  expect hands_of([9, 0, 1], [], "a") == ["a", "", ""]
  expect hands_of([9, 0, 1], [], "") == ["", "", ""]
}

test "an heir who gave no points changes nothing, if the deal leaves them at most one behind" {
  expect hands_of([1, 1, 1], [2], "a b") == ["a", "b", ""]
  expect hands_of([2, 1, 1], [1], "a b") == ["a", "b", ""]
  expect hands_of([1, 2, 1], [2], "a") == ["a", "", ""]
  expect hands_of([2, 2, 1], [2], "a b c") == ["a", "b", "c"]
}

test "otherwise those who have the most go last, in the last round alone" {
  expect hands_of([2, 1], [1], "a b c") == ["a", "b c"]
  expect hands_of([1, 2, 1], [2], "a b") == ["a", "", "b"]
  expect hands_of([2, 2, 1], [2], "a b") == ["b", "", "a"]
  expect hands_of([2, 0, 1], [2], "a") == ["", "a", ""]
  expect hands_of([2, 1, 1, 1], [1, 3], "a b") == ["", "a", "b", ""]
}

fn is_fair_by_count(seats: [Seat], hands: [List<Text>]) -> Bool {
  totals = List.filled_by(seats.size, at => seats[at].item_count + hands[at].size)
  for at, seat in seats {
    if seat.gave_none and totals.any(total => total > totals[at] + 1) { return false }
  }

  true
}

fn expect_proper_deal(seats: [Seat], leftovers: [Text]) {
  var plain = List.filled(seats.size, List<Text>())
  for at, id in leftovers { plain[at % seats.size].push(id) }

  hands = deal(seats, leftovers)
  expect hands.flat_map(hand => copy hand).sorted() == leftovers
  expect hands.all(hand => hands.all(other => hand.size <= other.size + 1))
  expect is_fair_by_count(seats, hands)
  expect (hands == plain) == is_fair_by_count(seats, plain)
}

test "every deal among up to four heirs is even and fair, and is the plain one whenever that's fair" {
  for heir_count in 1..=4 {
    for number in 0..8.pow(heir_count) {
      seats = List.filled_by(heir_count, heir => {
        digit = number / 8.pow(heir) % 8
        Seat { item_count: digit % 4, gave_none: digit >= 4 }
      })

      if not is_fair_by_count(seats, List.filled(heir_count, List<Text>())) { continue }
      for count in 0..=9 {
        expect_proper_deal(seats, List.filled_by(count, at => "{at}"))
      }
    }
  }
}
