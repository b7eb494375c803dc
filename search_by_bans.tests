import random
import ./fixtures { Trial, comb, room, terabyte }

test "a pattern takes the first gap that's wide enough and aligned" {
  combs = [comb(0, 2, 16, 10), comb(3, 1, 16, 10)]
  expect lowest_fit(Pattern { run: 1, stride: 16, count: 10 }, 1, combs, 0, 160) == 2
  expect lowest_fit(Pattern { run: 2, stride: 16, count: 10 }, 1, combs, 0, 160) == 4
  expect lowest_fit(Pattern { run: 2, stride: 16, count: 10 }, 3, combs, 0, 160) == 6
  expect lowest_fit(Pattern { run: 13, stride: 16, count: 10 }, 1, combs, 0, 160) is none
}

test "a short pattern fits where an endless one would collide" {
  combs = [comb(0, 1, 7, 20)]
  expect lowest_fit(Pattern { run: 1, stride: 5, count: 6 }, 1, combs, 0, 140) == 5
  expect lowest_fit(Pattern { run: 1, stride: 5, count: 7 }, 1, combs, 0, 140) is none
}

test "the search agrees with trying every position" (seed: u64) {
  var rng = random.new(seed), trial = Trial(unit: rng.between(1, 8))
  for _ in 0..25 {
    _ = trial.check(edit rng, room, (draw, combs) => {
      lowest_fit(draw.pattern, draw.alignment, combs, draw.from, room)
    })
  }
}

test "a ban only covers positions that collide" (seed: u64) {
  var rng = random.new(seed)
  for _ in 0..10 {
    unit = rng.between(1, 5)
    my_stride = unit * rng.between(1, 7)
    their_stride = unit * rng.between(1, 7)
    other = comb(100, rng.between(1, min(their_stride, 3)), their_stride, rng.between(1, 12))
    mine = comb(0, rng.between(1, min(my_stride, 3)), my_stride, rng.between(1, 12)).pattern
    collides = List.filled_by(other.end(), start => {
      Comb { start, pattern: mine }.collision(other) is not none
    })

    for start in 0..other.end() {
      bans = bans_from(Comb { start, pattern: mine }, other) else continue
      for ban in [bans.lasting, bans.quick] {
        expect ban.end > start
        for at in start..max(ban.end, ban.until) {
          if (at - start) % ban.period < ban.end - start { expect collides.get(at) == true }
        }
      }
    }
  }
}

// Each of the next tests would take hours if the search visited every row.

test "strides with no common divisor are ruled out at once" {
  combs = [comb(0, 1, 100_003, terabyte / 100_003)]
  expect lowest_fit(Pattern { run: 1, stride: 100_019, count: 200_000 }, 1, combs, 0, terabyte / 2)
    is none
}

test "lanes that are full together are passed, up to where the shortest ends" {
  rows = terabyte / 8
  combs = [comb(0, 3, 8, rows), comb(3, 2, 8, rows / 2), comb(5, 3, 8, rows)]
  expect lowest_fit(Pattern { run: 2, stride: 24, count: 5 }, 1, combs, 0, terabyte)
    == terabyte / 2 + 3
}

test "a free lane that's never aligned is ruled out" {
  combs = [comb(0, 1, 2, terabyte / 2)]
  expect lowest_fit(Pattern { run: 1, stride: 6, count: 9 }, 4, combs, 0, terabyte) is none
}

test "a sparse comb doesn't hide that the gaps are too narrow" {
  combs = [comb(0, 5, 8, terabyte / 8), comb(5, 1, 8 * 1_000_000_007, 100)]
  expect lowest_fit(Pattern { run: 1, stride: 1, count: 1 }, 1, combs, 0, terabyte) == 6
  expect lowest_fit(Pattern { run: 4, stride: 4, count: 1 }, 1, combs, 0, terabyte) is none
}

test "a long pattern passes a small block that's wider than its gaps" {
  combs = [comb(terabyte / 4, 2, 2, 1), comb(terabyte / 4 + 2, 1, 1, 1)]
  expect lowest_fit(Pattern { run: 2, stride: 4, count: terabyte / 8 }, 1, combs, 0, terabyte)
    == terabyte / 4 + 3
}

test "a period too long for an Int is no obstacle" {
  combs = [comb(0, 1, 1_000_003, 2)]
  pattern = Pattern { run: 1, stride: 1, count: 1 }
  expect lowest_fit(pattern, (1 << 47) - 1, combs, 0, 1 << 48) == (1 << 47) - 1
  expect lowest_fit(pattern, Int.max_value(), combs, 0, 1 << 48) is none
}

test "a range that's banned as a whole doesn't repeat past its end" {
  expect bans_from(comb(6, 2, 8, 2), comb(0, 3, 4, 2))
    == Bans.of(Ban { end: 7, period: 4, until: 7 })
  expect lowest_fit(Pattern { run: 2, stride: 8, count: 2 }, 1, [comb(0, 3, 4, 2)], 6, 40) == 7
}

test "a comb that rules everything out alone isn't slowed by others with unrelated strides" {
  lanes = [(0, 60_013), (20, 60_017), (40, 60_029)]
  combs = lanes.map(((start, stride)) => comb(start, 20, stride, terabyte / stride))

  expect lowest_fit(Pattern { run: 1, stride: 805, count: 40_000 }, 1, combs, 0, terabyte / 2)
    is none
}

test "a small block doesn't keep the search from passing a marker in the other lane" {
  combs = [comb(0, 1, terabyte / 2, 2), comb(terabyte / 2 + 1, 1, 1, 1)]
  expect lowest_fit(Pattern { run: 1, stride: 2, count: terabyte / 4 }, 1, combs, 2, 2 * terabyte)
    == terabyte / 2 + 2
}

// Lists the positions that each pair of runs rules out, and finds the first that none does.
fn lowest_by_pairs(pattern: Pattern, alignment: Int, combs: [Comb], to: Int) -> Int? {
  var ranges = List<(Int, Int)>(), at = 0
  for other in combs {
    for mine in 0..pattern.count {
      for theirs in 0..other.pattern.count {
        level = other.start + theirs * other.pattern.stride - mine * pattern.stride
        ranges.push((level - pattern.run + 1, level + other.pattern.run))
      }
    }
  }

  for (low, high) in ranges.sorted() {
    if low <= at < high { at = high.round_up(alignment) }
  }

  if at + (pattern.count - 1) * pattern.stride + pattern.run <= to { at } else { none }
}

test "the search agrees with a list of ranges, at sizes up to the limit" (seed: u64) {
  var rng = random.new(seed), combs = List<Comb>()
  unit = rng.between(1, 1 << rng.between(0, 40))
  for _ in 0..12 {
    stride = unit * rng.between(1, 8) + if rng.chance(0.3) { rng.below(unit) } else { 0 }
    run = rng.between(1, max(stride / rng.between(1, 20), 1))
    pattern = Pattern { run, stride, count: rng.between(1, 25) }
    alignment = rng.between(1, 1 << rng.between(0, 40))
    found = lowest_fit(pattern, alignment, combs, 0, 256 * unit)
    expect found == lowest_by_pairs(pattern, alignment, combs, 256 * unit)

    combs.push(Comb { start: found else continue, pattern })
    combs.sort_by(each => each.start)
  }
}

// A channel with a short stride and billions of rows, a marker with a few rows far apart, or a
// block.
fn extreme_pattern(edit rng: random.Rng) -> Pattern {
  stride = match rng.below(3) {
    0 => rng.between(2, 8)
    1 => terabyte >> rng.between(1, 5)
    else => terabyte / rng.between(2, 20) - rng.below(3)
  }

  most = if rng.chance(0.8) { terabyte / rng.between(1, 8) } else { 1 << rng.between(0, 40) }
  run = rng.between(1, if rng.chance(0.8) { min(stride / 2, 8) } else { stride })
  Pattern { run, stride, count: max(most / stride, 1) }
}

fn is_free(pattern: Pattern, start: Int, combs: [Comb]) -> Bool {
  combs.all(other => Comb { start, pattern }.collision(other) is none)
}

// A search that goes row by row runs out of steps here. That no lower position is free is proved.
test "among short strides and long ones, the search doesn't visit every row" (seed: u64) {
  var rng = random.new(seed), combs = List<Comb>()
  for _ in 0..12 {
    (pattern, alignment) = (extreme_pattern(edit rng), 1 << rng.between(0, 3))
    from = if rng.chance(0.6) { 0 } else { rng.below(terabyte / 2) }
    start = lowest_fit(pattern, alignment, combs, from, terabyte) else continue
    expect is_free(pattern, start, combs)
    expect start - alignment < from or not is_free(pattern, start - alignment, combs)

    combs.push(Comb { start, pattern })
    combs.sort_by(each => each.start)
  }
}
