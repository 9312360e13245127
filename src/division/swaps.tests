import /share/points { Wishes }

fn heir_with(piano: Int, clock: Int, quilt: Int) -> Valuation {
  var points: Wishes = Map()
  points["piano"] = piano
  points["clock"] = clock
  points["quilt"] = quilt
  Valuation { points, gave_none: false }
}

test "three heirs who each envy the next pass their shares round" {
  heirs = [heir_with(30, 70, 0), heir_with(0, 30, 70), heir_with(70, 0, 30)]
  var shares: List<List<Text>> = [["piano"], ["clock"], ["quilt"]]
  swap_while_envy_loops(heirs, edit shares)
  expect shares == [["clock"], ["quilt"], ["piano"]]
}

test "two heirs swap whole shares, and a third keeps theirs" {
  heirs = [heir_with(10, 45, 45), heir_with(60, 20, 20), heir_with(100, 0, 0)]
  var shares: List<List<Text>> = [["piano"], ["clock", "quilt"], []]
  swap_while_envy_loops(heirs, edit shares)
  expect shares == [["clock", "quilt"], ["piano"], []]
}

test "nobody swaps for a share that's only as good" {
  heirs = [heir_with(50, 50, 0), heir_with(60, 40, 0)]
  var shares: List<List<Text>> = [["piano"], ["clock"]]
  swap_while_envy_loops(heirs, edit shares)
  expect shares == [["piano"], ["clock"]]
}
