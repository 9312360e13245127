// Swaps whole shares wherever envy forms a loop.
import /share/points { Valuation, worth }
import ./envy_loops { find_loop, is_loop }
import ./fairness { envies, has_no_loop, value }

// For each heir, those who would rather have that heir's share than their own.
fn enviers(heirs: [Valuation], shares: [List<Text>]) -> List<List<Int>> {
  proved require shares.size == heirs.size
  claim result.size == heirs.size
  claim every envied in 0..heirs.size {
    every envier: Int {
      result[envied].has(envier) == envies(heirs, shares, envier, envied)
    }
  }

  List.filled_by(heirs.size, envied => enviers_of(heirs, shares, envied))
}

pub fn enviers_of(heirs: [Valuation], shares: [List<Text>], envied: Int) -> List<Int> {
  proved require shares.size == heirs.size and 0 <= envied < heirs.size
  claim every envier: Int { result.has(envier) == envies(heirs, shares, envier, envied) }

  var found = List<Int>()
  for heir, Valuation { points, .. } in heirs {
    invariant every envier: Int {
      found.has(envier) == (envier < heir and envies(heirs, shares, envier, envied))
    }

    if worth(points, shares[envied]) > worth(points, shares[heir]) { found.push(heir) }
  }

  found
}

pub fn swap_while_envy_loops(heirs: [Valuation], edit shares: List<List<Text>>) {
  proved require shares.size == heirs.size
  claim terminates
  claim is_trade(heirs, old shares, shares) and has_no_loop(heirs, shares)

  loop {
    invariant is_trade(heirs, old shares, shares)
    decreases missed(heirs, shares)

    envy = enviers(heirs, shares)
    ring = find_loop(envy) else return
    spec before = shares
    pass_along(heirs, edit shares, ring)
    proof less_is_missed(heirs, before, shares, ring[0])
  }
}

// Each heir in the ring takes the share that they envy, which is that of the one before them.
fn pass_along(heirs: [Valuation], edit shares: List<List<Text>>, ring: [Int]) {
  proved require shares.size == heirs.size and is_loop(enviers(heirs, shares), ring)
  claim is_trade(heirs, old shares, shares)
  claim value(heirs[ring[0]].points, shares[ring[0]])
    > value(heirs[ring[0]].points, (old shares)[ring[0]])

  for i in 1..ring.size {
    invariant is_permutation(shares, old shares) and shares.size == heirs.size
    invariant shares[ring[0]] == (old shares)[ring[i - 1]]
    invariant every j in i..ring.size { shares[ring[j]] == (old shares)[ring[j]] }
    invariant every heir in 0..heirs.size {
      heir == ring[0]
        or value(heirs[heir].points, shares[heir]) >= value(heirs[heir].points, (old shares)[heir])
    }

    shares.swap(ring[0], ring[i])
  }
}

// The same shares are in other hands, and nobody is worse off.
pub spec fn is_trade(heirs: [Valuation], before: [List<Text>], after: [List<Text>]) -> Bool {
  before.size == heirs.size
    and after.size == heirs.size
    and is_permutation(after, before)
    and every heir in 0..heirs.size {
      value(heirs[heir].points, after[heir]) >= value(heirs[heir].points, before[heir])
    }
}

// The points that an heir has on the others' shares.
spec fn missed_by(heirs: [Valuation], shares: [List<Text>], heir: Int) -> Int {
  require shares.size == heirs.size and 0 <= heir < heirs.size
  claim result >= 0

  shares.sum(share => value(heirs[heir].points, share)) - value(heirs[heir].points, shares[heir])
}

// Each swap lowers this, so the swapping comes to an end.
spec fn missed(heirs: [Valuation], shares: [List<Text>]) -> Int {
  require shares.size == heirs.size
  claim result >= 0

  range_list(0, heirs.size).sum(heir => missed_by(heirs, shares, heir))
}

proof fn less_is_missed(
  heirs: [Valuation],
  before: [List<Text>],
  after: [List<Text>],
  gainer: Int,
) {
  require is_trade(heirs, before, after) and 0 <= gainer < heirs.size
  require value(heirs[gainer].points, after[gainer]) > value(heirs[gainer].points, before[gainer])
  claim missed(heirs, after) < missed(heirs, before)

  everyone = range_list(0, heirs.size)
  prove every heir in 0..heirs.size {
    missed_by(heirs, after, heir) <= missed_by(heirs, before, heir)
  } by {
    permutation_sum(after, before, share => value(heirs[heir].points, share))
  }

  permutation_sum(after, before, share => value(heirs[gainer].points, share))
  sum_without(everyone, gainer, heir => missed_by(heirs, after, heir))
  sum_without(everyone, gainer, heir => missed_by(heirs, before, heir))
  sum_le(
    everyone.without(gainer),
    heir => missed_by(heirs, after, heir),
    heir => missed_by(heirs, before, heir),
  )
}
