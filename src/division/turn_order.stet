// The order of turns that NOTES.md gives. Only claims use these definitions, so they share no code
// with turns.stet, which they judge.
import /share/points { Valuation, Wishes }
import ./fairness { envies, value }

// It's this heir's turn, and they take `left[at]`.
pub spec fn is_turn(
  heirs: [Valuation],
  shares: [List<Text>],
  left: [Text],
  heir: Int,
  at: Int,
) -> Bool {
  shares.size == heirs.size
    and 0 <= heir < heirs.size
    and 0 <= at < left.size
    and nobody_envies(heirs, shares, heir)
    and (every id in left {
      points_on(heirs[heir].points, id) <= points_on(heirs[heir].points, left[at])
    })
    and every other in 0..heirs.size {
      other == heir
        or not nobody_envies(heirs, shares, other)
        or goes_before(heirs, shares, left, heir, other)
    }
}

pub spec fn nobody_envies(heirs: [Valuation], shares: [List<Text>], heir: Int) -> Bool {
  every other in 0..heirs.size { not envies(heirs, shares, other, heir) }
}

// The first of these that tells two heirs apart decides. Points count in proportion to what each
// heir spent, so each side is multiplied by what the other spent.
pub spec fn goes_before(
  heirs: [Valuation],
  shares: [List<Text>],
  left: [Text],
  a: Int,
  b: Int,
) -> Bool {
  require shares.size == heirs.size and 0 <= a < heirs.size and 0 <= b < heirs.size

  (a_wants, b_wants) = (most_points(heirs[a].points, left), most_points(heirs[b].points, left))
  (a_has, b_has) = (value(heirs[a].points, shares[a]), value(heirs[b].points, shares[b]))
  (a_spent, b_spent) = (whole(heirs[a].points), whole(heirs[b].points))
  if (a_wants > 0) != (b_wants > 0) { return a_wants > 0 }
  if a_has * b_spent != b_has * a_spent { return a_has * b_spent < b_has * a_spent }
  if heirs[a].gave_none != heirs[b].gave_none { return heirs[b].gave_none }
  if a_wants * b_spent != b_wants * a_spent { return a_wants * b_spent > b_wants * a_spent }
  if shares[a].size != shares[b].size { return shares[a].size < shares[b].size }
  a < b
}

pub spec fn points_on(wishes: Wishes, id: Text) -> Int { wishes.get(id) else 0 }

// The points on an heir's favorite of these items.
pub spec fn most_points(wishes: Wishes, items: [Text]) -> Int {
  claim every id in items { points_on(wishes, id) <= result }
  claim result == 0 or any id in items { points_on(wishes, id) == result }
  claim result >= 0

  last = items.last() else return 0
  max(most_points(wishes, items[..items.size - 1]), points_on(wishes, last))
}

// All that an heir spent. An empty list has nothing, out of any whole.
pub spec fn whole(wishes: Wishes) -> Int { max(1, wishes.values().sum(points => Int(points))) }
