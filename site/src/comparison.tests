fn valued(items: List<ValuedItem>, worth: Int) -> ValuedShare {
  ValuedShare { heir_id: "bo", name: "Bo", is_yours: false, items, worth }
}

test "the best item is set aside only from a share that's worth more than one's own" {
  piano = ValuedItem { id: "1", label: "Piano", points: 35 }
  share = valued([piano, ValuedItem { id: "2", label: "Clock", points: 10 }], 45)
  expect share.verdict(44) == "Set aside “Piano”, and the rest comes to 10, against your 44."
  expect share.verdict(45) == "Worth the same to you as your own."
  expect share.verdict(46) == "Worth 1 less to you than your own."
  expect valued([], 0).verdict(0) == "Worth the same to you as your own."
}
