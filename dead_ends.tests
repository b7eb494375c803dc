fn attempt_at(alignment: Int) -> Attempt {
  Attempt { pattern: Pattern { run: 3, stride: 8, count: 10 }, alignment, leeway: :near }
}

test "a dead end is passed until its shelf changes, though shelves come and go below it" {
  var dead_ends = DeadEnds()
  dead_ends.record(attempt_at(1), 0, 5, is_long: true)
  expect dead_ends.first_untried(attempt_at(1), 0, 9) == 5
  expect dead_ends.first_untried(attempt_at(1), 0, 3) == 3
  expect dead_ends.first_untried(attempt_at(2), 0, 9) == 0

  dead_ends.forget(3)
  dead_ends.insert(1)
  expect [0, 2, 5].map(from => dead_ends.first_untried(attempt_at(1), from, 9)) == [1, 4, 6]
  dead_ends.remove(1)
  expect dead_ends.first_untried(attempt_at(1), 0, 9) == 3
}

test "only long searches are kept, and only so many" {
  var dead_ends = DeadEnds()
  dead_ends.record(attempt_at(1), 0, 5, is_long: false)
  expect dead_ends.marks.is_empty()
  for alignment in 1..1000 { dead_ends.record(attempt_at(alignment), 0, 5, is_long: true) }
  dead_ends.record(attempt_at(999), 5, 6, is_long: false)
  expect dead_ends.marks.size <= capacity and dead_ends.first_untried(attempt_at(999), 0, 9) == 6
}
