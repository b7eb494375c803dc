fn Census.add_all(edit self, strides: [Int]) {
  for stride in strides { @add(Pattern { run: 1, stride, count: 2 }) }
}

test "a rare stride that came first doesn't keep the common ones out" {
  var census = Census()
  expect census.usual_period() == 1
  census.add_all([997, 16, 24, 16, 24, 5000])
  expect census.usual_period() == 48
}

test "the period follows the strides that are in use now" {
  var census = Census()
  census.add_all(List.filled(1000, 256))
  expect census.usual_period() == 256
  census.add_all(List.filled(300, 25))
  expect census.usual_period() == 25
}

test "strides with little in common get no lanes" {
  var census = Census()
  census.add_all(List.filled_by(200, index => 9 + index))
  expect census.usual_period() == 1
}
