const probe = Pattern { run: 9, stride: 16, count: 5 }

test "a floor applies only to patterns that are at least as hard to place" {
  var floors = Floors()
  floors.record(probe, 2, 100)
  expect floors.lowest(probe, 2) == 100
  expect floors.lowest(Pattern { run: 10, stride: 16, count: 6 }, 2) == 100
  expect floors.lowest(probe, 1) == 0
  expect floors.lowest(Pattern { ..probe, run: 8 }, 2) == 0
  expect floors.lowest(Pattern { ..probe, count: 4 }, 2) == 0
  expect floors.lowest(Pattern { ..probe, stride: 17 }, 2) == 0
}

test "freeing lowers a floor to the first position that reaches the freed comb" {
  var floors = Floors()
  floors.record(probe, 1, 100)
  floors.lower_for(Comb { start: 200, pattern: probe })
  expect floors.lowest(probe, 1) == 100
  floors.lower_for(Comb { start: 90, pattern: probe })
  expect floors.lowest(probe, 1) == 90 - 72
}

test "the oldest floors are forgotten" {
  var floors = Floors()
  for stride in 16..116 { floors.record(Pattern { ..probe, stride }, 1, 100) }
  expect floors.floors.size == capacity and floors.lowest(probe, 1) == 0
  expect floors.lowest(Pattern { ..probe, stride: 115 }, 1) == 100
}

test "a floor takes the place of those that it makes useless" {
  var floors = Floors()
  for count in reverse 2..200 { floors.record(Pattern { ..probe, count }, 1, 100) }
  expect floors.floors.size == 1 and floors.lowest(probe, 1) == 100
}
