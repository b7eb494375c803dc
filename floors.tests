const probe = Pattern { run: 2, stride: 8, count: 5 }

test "a floor applies only to patterns that are at least as hard to place" {
  var floors = Floors()
  floors.record(probe, 2, 100)
  expect floors.lowest(probe, 2) == 100
  expect floors.lowest(Pattern { run: 3, stride: 8, count: 6 }, 2) == 100
  expect floors.lowest(probe, 1) == 0
  expect floors.lowest(Pattern { ..probe, run: 1 }, 2) == 0
  expect floors.lowest(Pattern { ..probe, count: 4 }, 2) == 0
  expect floors.lowest(Pattern { ..probe, stride: 9 }, 2) == 0
}

test "freeing lowers a floor to the first position that reaches the freed comb" {
  var floors = Floors()
  floors.record(probe, 1, 100)
  floors.lower_for(Comb { start: 200, pattern: probe })
  expect floors.lowest(probe, 1) == 100
  floors.lower_for(Comb { start: 50, pattern: probe })
  expect floors.lowest(probe, 1) == 50 - 33
}

test "the oldest floors are forgotten" {
  var floors = Floors()
  for stride in 8..108 { floors.record(Pattern { ..probe, stride }, 1, 100) }
  expect floors.floors.size == capacity and floors.lowest(probe, 1) == 0
  expect floors.lowest(Pattern { ..probe, stride: 107 }, 1) == 100
}
