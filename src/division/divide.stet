// The division itself. This is the envy-cycle method of Lipton, Markakis, Mossel and Saberi (2004).
import /share/points { Valuation, points_for }
import ./fairness { has_no_loop, is_content, is_fair, times_given, value }
import ./swaps { is_trade, swap_while_envy_loops }
import ./turn_order { is_turn }
import ./turns { Turn, next_turn }

// Returns each heir's share. A dead heat goes to the heir who is listed first.
pub fn divide(heirs: [Valuation], item_ids: [Text]) -> List<List<Text>> {
  proved require heirs.size > 0
  claim terminates
  claim never panics
  claim is_fair(heirs, result)
  claim every id: Text { times_given(result, id) == item_ids.count_of(id) }

  // No heirs are left who could all do better by passing their shares round.
  claim has_no_loop(heirs, result)

  // An heir who likes several items equally then takes the one that the others will miss least.
  var left = item_ids.sorted_by(id => heirs.sum(heir => points_for(heir.points, id)))
  var shares = List.filled(heirs.size, List<Text>())
  while not left.is_empty() {
    invariant is_fair(heirs, shares) and has_no_loop(heirs, shares)
    invariant every id: Text {
      times_given(shares, id) + left.count_of(id) == item_ids.count_of(id)
    }

    decreases left.size

    turn = next_turn(heirs, shares, left)
    give(heirs, edit shares, edit left, turn)

    spec before = shares
    swap_while_envy_loops(heirs, edit shares)
    proof trade_keeps_fairness(heirs, before, shares)
  }

  shares
}

// Nobody envied this heir's share, so setting the new item aside ends any envy that it brings.
fn give(heirs: [Valuation], edit shares: List<List<Text>>, edit left: List<Text>, turn: Turn) {
  // No item is given out of turn.
  proved require is_turn(heirs, shares, left, turn.heir, turn.at)
  proved require is_fair(heirs, shares)
  claim shares[turn.heir] == (old shares)[turn.heir] + [(old left)[turn.at]]
  claim is_fair(heirs, shares) and left.size == old left.size - 1
  claim every id: Text {
    times_given(shares, id) + left.count_of(id)
      == times_given(old shares, id) + (old left).count_of(id)
  }

  shares[turn.heir].push(left.remove(turn.at))
}

proof fn trade_keeps_fairness(heirs: [Valuation], before: [List<Text>], after: [List<Text>]) {
  require is_fair(heirs, before) and is_trade(heirs, before, after)
  claim is_fair(heirs, after)
  claim every id: Text { times_given(after, id) == times_given(before, id) }
}
