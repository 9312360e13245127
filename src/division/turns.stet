// Whose turn it is, and what they take. Fairness needs only that nobody envies them. The rest of
// the choice is there to give people what they care about.
import /share/points { Wishes, points_for, spent, worth }
import ./fairness { envies, has_no_loop }
import ./swaps { enviers_of }

// `at` is the item's position among those that are left.
pub data Turn { heir: Int, at: Int }

pub fn next_turn(heirs: [Wishes], shares: [List<Text>], left: [Text]) -> Turn {
  proved require shares.size == heirs.size > 0 and left.size > 0 and has_no_loop(heirs, shares)
  claim 0 <= result.heir < heirs.size and 0 <= result.at < left.size

  // Each item goes to an heir whom nobody envies.
  claim every other in 0..heirs.size { not envies(heirs, shares, other, result.heir) }

  // Of heirs who rank the same, this takes the first.
  heir = unenvied(heirs, shares).min_by(it => rank(heirs[it], shares[it], left)) else never
  Turn { heir, at: favorite(heirs[heir], left) }
}

fn unenvied(heirs: [Wishes], shares: [List<Text>]) -> List<Int> {
  proved require shares.size == heirs.size > 0 and has_no_loop(heirs, shares)
  claim not result.is_empty()
  claim every heir in result {
    0 <= heir < heirs.size
      and every other in 0..heirs.size { not envies(heirs, shares, other, heir) }
  }

  everyone = List.filled_by(heirs.size, heir => Int(heir))
  prove every heir in 0..heirs.size { everyone[heir] == heir and everyone.has(heir) }
  prove any heir in everyone {
    every other in everyone { not envies(heirs, shares, other, heir) }
  }

  everyone.filter(heir => is_unenvied(heirs, shares, heir))
}

fn is_unenvied(heirs: [Wishes], shares: [List<Text>], heir: Int) -> Bool {
  proved require shares.size == heirs.size and 0 <= heir < heirs.size
  claim result == (every other in 0..heirs.size { not envies(heirs, shares, other, heir) })

  found = enviers_of(heirs, shares, heir)
  prove found.is_empty() or envies(heirs, shares, found[0], heir)
  found.is_empty()
}

// The lowest rank goes first: someone who wants what's left, then whoever has least by their own
// points, then whoever wants their favorite most, and then whoever has the fewest items.
fn rank(wishes: Wishes, share: [Text], left: [Text]) -> (Bool, Int, Int, Int) {
  proved require left.size > 0

  keenness = points_for(wishes, left[favorite(wishes, left)])
  (keenness == 0, as_part(wishes, worth(wishes, share)), -as_part(wishes, keenness), share.size)
}

// Points in millionths of all that the heir spent, so that an unfinished list neither helps nor
// hurts their rank.
fn as_part(wishes: Wishes, points: Int) -> Int { points * 1_000_000 / max(1, spent(wishes)) }

// The position of the first item that has the most points.
fn favorite(wishes: Wishes, left: [Text]) -> Int {
  proved require left.size > 0
  claim 0 <= result < left.size

  var best = 0
  for at, id in left {
    if points_for(wishes, id) > points_for(wishes, left[best]) { best = at }
  }

  best
}
