// Finds loops of envy. Heirs are numbered from 0, and `enviers[h]` lists those who envy heir h.

pub spec fn envies(enviers: [List<Int>], envier: Int, envied: Int) -> Bool {
  0 <= envied < enviers.size and enviers[envied].has(envier)
}

// Each heir in the group is envied by another in it. Every loop is such a knot, and every knot that
// isn't empty has a loop in it.
pub spec fn is_knot(enviers: [List<Int>], group: [Int]) -> Bool {
  every envied in group {
    any envier in group { envies(enviers, envier, envied) }
  }
}

// Each of these different heirs is envied by the next, and the last is envied by the first.
pub spec fn is_loop(enviers: [List<Int>], heirs: [Int]) -> Bool {
  heirs.size > 0 and is_chain(enviers, heirs) and envies(enviers, heirs[0], heirs[heirs.size - 1])
}

pub spec fn is_chain(enviers: [List<Int>], heirs: [Int]) -> Bool {
  (every i in 0..heirs.size { 0 <= heirs[i] < enviers.size })
    and (every i in 1..heirs.size { envies(enviers, heirs[i], heirs[i - 1]) })
    and (every j in 0..heirs.size {
      every i in 0..j { heirs[i] != heirs[j] }
    })
}

pub fn find_loop(enviers: [List<Int>]) -> List<Int>? {
  claim terminates
  claim never panics
  claim if result is some(heirs) { is_loop(enviers, heirs) }
  claim if result is none {
    every group: List<Int> { group.is_empty() or not is_knot(enviers, group) }
  }

  knot = largest_knot(enviers)
  if knot.is_empty() { none } else { loop_within(enviers, knot) }
}

// Drops one heir after another whom none of the rest envies.
fn largest_knot(enviers: [List<Int>]) -> List<Int> {
  claim is_knot(enviers, result)
  claim every group: List<Int> {
    if is_knot(enviers, group) {
      every heir in group { result.has(heir) }
    }
  }

  var rest = List.filled_by(enviers.size, heir => Int(heir))
  prove every heir in 0..enviers.size { rest[heir] == heir and rest.has(heir) }
  loop {
    invariant every heir in rest { 0 <= heir < enviers.size }
    invariant every group: List<Int> {
      if is_knot(enviers, group) {
        every heir in group { rest.has(heir) }
      }
    }

    decreases rest.size

    at = rest.find_where(heir => not enviers[heir].any(envier => rest.has(envier))) else return rest
    _ = rest.remove(at)
  }
}

// Goes from an heir to one who envies them, and so on, until it meets someone a second time.
fn loop_within(enviers: [List<Int>], knot: [Int]) -> List<Int> {
  proved require is_knot(enviers, knot) and not knot.is_empty()
  claim is_loop(enviers, result)

  var chain: List<Int> = [knot[0]], unvisited: List<Int> = knot[1..]
  loop {
    invariant chain.size > 0 and is_chain(enviers, chain) and knot.has(chain[chain.size - 1])
    invariant every heir in knot { chain.has(heir) or unvisited.has(heir) }
    invariant every heir in unvisited { knot.has(heir) }
    invariant chain.size + unvisited.size == knot.size
    decreases unvisited.size

    next = enviers[chain[chain.size - 1]]
    if chain.find_where(heir => next.has(heir)) is some(start) { return chain[start..] }
    at = unvisited.find_where(heir => next.has(heir)) else never
    chain.push(unvisited.remove(at))
  }
}
