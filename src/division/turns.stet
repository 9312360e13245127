// Whose turn it is, and what they take. Fairness needs only that nobody envies them. The rest of
// the choice is there to give people what they care about.
import /share/points { Valuation, Wishes, points_for, spent, worth }
import ./fairness { envies, has_no_loop, value }
import ./swaps { enviers_of }
import ./turn_order { is_turn, most_points, nobody_envies, points_on, whole }

// `at` is the item's position among those that are left.
pub data Turn { heir: Int, at: Int }

pub fn next_turn(heirs: [Valuation], shares: [List<Text>], left: [Text]) -> Turn {
  proved require shares.size == heirs.size > 0
  proved require left.size > 0 and has_no_loop(heirs, shares)

  // Of the heirs whom nobody envies, it's the one who comes first, and they take their favorite.
  claim is_turn(heirs, shares, left, result.heir, result.at)

  // Nobody gets a second thing that they want while someone who wants what's left has nothing.
  claim every other in 0..heirs.size {
    if shares[other].is_empty() and most_points(heirs[other].points, left) > 0 {
      value(heirs[result.heir].points, shares[result.heir]) == 0
    }
  }

  // An heir who gave no points goes before one who gave some, is unenvied and wants something
  // that's left only if their own share is worth less to them.
  claim every other in 0..heirs.size {
    if heirs[result.heir].gave_none
        and not heirs[other].gave_none
        and nobody_envies(heirs, shares, other)
        and most_points(heirs[other].points, left) > 0 {
      value(heirs[result.heir].points, shares[result.heir]) * whole(heirs[other].points)
        < value(heirs[other].points, shares[other]) * whole(heirs[result.heir].points)
    }
  }

  ranks = unenvied(heirs, shares).map(heir => Rank(heirs, shares, left, heir))
  heir = ranks[foremost(ranks)].heir
  Turn { heir, at: favorite(heirs[heir].points, left) }
}

fn unenvied(heirs: [Valuation], shares: [List<Text>]) -> List<Int> {
  proved require shares.size == heirs.size > 0 and has_no_loop(heirs, shares)
  claim not result.is_empty()
  claim every heir in result {
    0 <= heir < heirs.size
      and every other in 0..heirs.size { not envies(heirs, shares, other, heir) }
  }

  claim every heir in 0..heirs.size {
    result.has(heir) or any other in 0..heirs.size { envies(heirs, shares, other, heir) }
  }

  everyone = List.filled_by(heirs.size, heir => Int(heir))
  prove every heir in 0..heirs.size { everyone[heir] == heir and everyone.has(heir) }
  prove any heir in everyone {
    every other in everyone { not envies(heirs, shares, other, heir) }
  }

  everyone.filter(heir => is_unenvied(heirs, shares, heir))
}

fn is_unenvied(heirs: [Valuation], shares: [List<Text>], heir: Int) -> Bool {
  proved require shares.size == heirs.size and 0 <= heir < heirs.size
  claim result == (every other in 0..heirs.size { not envies(heirs, shares, other, heir) })

  found = enviers_of(heirs, shares, heir)
  prove found.is_empty() or envies(heirs, shares, found[0], heir)
  found.is_empty()
}

// `has` is what the heir's share is worth to them, and `wants` is what their favorite is.
data Rank { heir: Int, has: Int, gave_none: Bool, wants: Int, spent: Int, item_count: Int }
  where spent > 0

fn Rank.new(heirs: [Valuation], shares: [List<Text>], left: [Text], heir: Int) -> Rank {
  proved require shares.size == heirs.size
  proved require 0 <= heir < heirs.size and left.size > 0
  claim result.heir == heir and result.item_count == shares[heir].size
  claim result.has == value(heirs[heir].points, shares[heir])
  claim result.gave_none == heirs[heir].gave_none
  claim result.wants == most_points(heirs[heir].points, left)
  claim result.spent == whole(heirs[heir].points)

  (wishes, share) = (heirs[heir].points, shares[heir])
  Rank {
    heir,
    has: worth(wishes, share),
    gave_none: heirs[heir].gave_none,
    wants: points_for(wishes, left[favorite(wishes, left)]),
    spent: max(1, spent(wishes)),
    item_count: share.size,
  }
}

// First comes someone who wants what's left, then whoever has least by their own points, then
// someone who gave points, then whoever wants their favorite most, then whoever has the fewest
// items, and then the earlier heir. Points are compared as parts of what was spent, so an
// unfinished list neither helps nor hurts.
fn Rank.is_ahead_of(self, other: Rank) -> Bool { @scaled_by(other.spent) < other.scaled_by(@spent) }

// Multiplying by what the other heir spent compares the two parts with no rounding.
fn Rank.scaled_by(self, factor: i128) -> (Bool, i128, Bool, i128, Int, Int) {
  (@wants <= 0, factor * @has, @gave_none, -factor * @wants, @item_count, @heir)
}

fn foremost(ranks: [Rank]) -> Int {
  proved require ranks.size > 0
  claim 0 <= result < ranks.size
  claim every rank in ranks { not rank.is_ahead_of(ranks[result]) }

  var best = 0
  for at, rank in ranks {
    if rank.is_ahead_of(ranks[best]) { best = at }
  }

  best
}

// The position of the first item that has the most points.
fn favorite(wishes: Wishes, left: [Text]) -> Int {
  proved require left.size > 0
  claim 0 <= result < left.size
  claim every id in left { points_on(wishes, id) <= points_on(wishes, left[result]) }

  var best = 0
  for at, id in left {
    if points_for(wishes, id) > points_for(wishes, left[best]) { best = at }
  }

  best
}
