test "a loop is found wherever it is, without the heirs who only lead to it" {
  expect find_loop([[1], [0]]) == some([0, 1])
  expect find_loop([[1], [2], [3], [1]]) == some([1, 2, 3])

  // Nobody envies heir 0, but the other two still envy each other.
  expect find_loop([[], [0, 2], [1]]) == some([1, 2])
}

test "envy that only runs one way is no loop" {
  expect find_loop([]) is none
  expect find_loop([[], []]) is none
  expect find_loop([[1, 2], [2], []]) is none
}
