fn channel(start: Int, run: Int, count: Int) -> Comb {
  Comb { start, pattern: Pattern { run, stride: 8, count } }
}

test "the longest vacancy may be before, between or after the combs, or in one's gaps" {
  (combs, end, longest) = each(
    ([channel(20, 5, 2), channel(40, 6, 2)], 56, 20),
    ([channel(0, 5, 2), channel(40, 6, 2)], 56, 27),
    ([channel(0, 5, 2), channel(13, 6, 2)], 56, 29),
    ([channel(0, 5, 2), channel(13, 6, 2)], 29, 3),
  )
  expect Vacancy.of(combs, 0, end) == Vacancy { longest, shortest_run: 5 }
}

test "a pattern is ruled out only if it's too long, and no run fits in its gaps" {
  vacancy = Vacancy.of([channel(21, 4, 10)], 0, 101)
  expect vacancy.rules_out(Pattern { run: 6, stride: 8, count: 3 })
  expect not vacancy.rules_out(Pattern { run: 5, stride: 8, count: 3 })
  expect not vacancy.rules_out(Pattern { run: 4, stride: 8, count: 10 })
}
