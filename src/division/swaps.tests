fn wishes_for(piano: Int, clock: Int, quilt: Int) -> Wishes {
  var wishes: Wishes = Map()
  wishes["piano"] = piano
  wishes["clock"] = clock
  wishes["quilt"] = quilt
  wishes
}

test "three heirs who each envy the next pass their shares round" {
  heirs = [wishes_for(30, 70, 0), wishes_for(0, 30, 70), wishes_for(70, 0, 30)]
  var shares: List<List<Text>> = [["piano"], ["clock"], ["quilt"]]
  swap_while_envy_loops(heirs, edit shares)
  expect shares == [["clock"], ["quilt"], ["piano"]]
}

test "two heirs swap whole shares, and a third keeps theirs" {
  heirs = [wishes_for(10, 45, 45), wishes_for(60, 20, 20), wishes_for(100, 0, 0)]
  var shares: List<List<Text>> = [["piano"], ["clock", "quilt"], []]
  swap_while_envy_loops(heirs, edit shares)
  expect shares == [["clock", "quilt"], ["piano"], []]
}

test "nobody swaps for a share that's only as good" {
  heirs = [wishes_for(50, 50, 0), wishes_for(60, 40, 0)]
  var shares: List<List<Text>> = [["piano"], ["clock"]]
  swap_while_envy_loops(heirs, edit shares)
  expect shares == [["piano"], ["clock"]]
}
