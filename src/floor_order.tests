fn in_words(sources: [Int?]) -> Text {
  schedule(sources).map(task => "{task.action.name} {task.piece}").join(", ")
}

expect in_words([]) == ""

test "pieces are cut as they're reached, if each offcut is there by then" {
  expect in_words([none, none, 0]) == "cut_and_lay 0, cut_and_lay 1, cut_and_lay 2"
}

test "a later piece is cut just before its offcut is needed, and laid in its own turn" {
  expect in_words([none, 3, none, none])
    == "cut_and_lay 0, cut_early 3, cut_and_lay 1, cut_and_lay 2, lay 3"
}

test "a chain of offcuts is cut from its new tile down" {
  expect in_words([1, 2, none]) == "cut_early 2, cut_early 1, cut_and_lay 0, lay 1, lay 2"
  expect in_words([2, none, 1]) == "cut_early 1, cut_early 2, cut_and_lay 0, lay 1, lay 2"
}

test "a piece with several offcuts is cut once, and its tile's other pieces wait their turn" {
  expect in_words([3, 3, 3, none])
    == "cut_early 3, cut_and_lay 0, cut_and_lay 1, cut_and_lay 2, lay 3"
}

test "a chain may be longer than the call stack is deep" {
  var sources = List<Int?>()
  for source in 1..100_000 { sources.push(source) }
  sources.push(none)
  expect schedule(sources).count(task => task.action is :cut_early) == 99_999
}
