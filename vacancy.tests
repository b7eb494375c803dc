import ./fixtures { comb }

test "the longest vacancy may be before, between or after the combs, or in one's gaps" {
  (combs, end, longest) = each(
    ([comb(20, 5, 8, 2), comb(40, 6, 8, 2)], 56, 20),
    ([comb(0, 5, 8, 2), comb(40, 6, 8, 2)], 56, 27),
    ([comb(0, 5, 8, 2), comb(13, 6, 8, 2)], 56, 29),
    ([comb(0, 5, 8, 2), comb(13, 6, 8, 2)], 29, 3),
  )
  expect Vacancy.of(combs, 0, end) == Vacancy { longest, shortest_run: 5 }
}

test "a pattern is ruled out only if it's too long, and no run fits in its gaps" {
  vacancy = Vacancy.of([comb(21, 4, 8, 10)], 0, 101)
  expect vacancy.rules_out(Pattern { run: 6, stride: 8, count: 3 })
  expect not vacancy.rules_out(Pattern { run: 5, stride: 8, count: 3 })
  expect not vacancy.rules_out(Pattern { run: 4, stride: 8, count: 10 })
}
