import random
import ./columns { max_range }
import ./comb { Pattern }
import ./fixtures { Trial, room }

test "sifting agrees with trying every position" (seed: u64) {
  var rng = random.new(seed), sieve = Sieve()
  unit = rng.between(1, 8)
  var trial = Trial(unit)
  for _ in 0..25 {
    usual_period = unit * rng.between(1, 12)
    _ = trial.check(edit rng, room, (draw, combs) => {
      lanes = Lanes.of(draw.pattern, draw.alignment, usual_period) else panic("expected lanes")
      lowest_fit(edit sieve, lanes, combs, Columns(0, combs), draw.from, room)
    })
  }
}

test "sifting agrees with the bans, among long combs and far from the start" (seed: u64) {
  var rng = random.new(seed), combs = List<Comb>(), sieve = Sieve()
  (unit, from) = (rng.between(1, 40), rng.below(1 << rng.between(0, 47)))
  to = from + rng.between(1, 100_000)
  for _ in 0..20 {
    stride = if rng.chance(0.7) { unit * rng.between(1, 8) } else { rng.between(1, 1000) }
    run = rng.between(1, if rng.chance(0.8) { min(stride, 8) } else { stride })
    pattern = Pattern { run, stride, count: rng.between(1, 1 << rng.between(0, 11)) }
    lanes = try Lanes.of(pattern, rng.between(1, 8), unit * 12)
    found = lowest_fit(edit sieve, lanes, combs, Columns(from, combs), from, to)
    expect found == search_by_bans.lowest_fit(pattern, lanes.alignment, combs, from, to)

    combs.push(Comb { start: found else continue, pattern })
    combs.sort_by(each => each.start)
  }
}

test "what the sieve can't see is left to the bans" {
  size = each(1 << 20, max_range - 8)
  combs =
    [0, 4].map(start => Comb { start, pattern: Pattern { run: 3, stride: 8, count: size / 8 } })
  var sieve = Sieve()
  lanes = try Lanes.of(Pattern { run: 2, stride: 2, count: 1 }, 1, each(1, 8))
  expect lowest_fit(edit sieve, lanes, combs, Columns(0, combs), 0, size) is none
  expect lowest_fit(edit sieve, lanes, combs, Columns(0, combs), 0, size + 1) == size - 1
}

test "sifting agrees with the bans, at strides and alignments around its limits" (seed: u64) {
  var rng = random.new(seed), combs = List<Comb>(), sieve = Sieve()
  unit = if rng.chance(0.5) { 1 << rng.between(0, 13) } else { rng.between(1, 3000) }
  from = max_range - 200 * unit
  for _ in 0..30 {
    stride = unit * rng.between(1, 6) + if rng.chance(0.2) { rng.between(0, 1) } else { 0 }
    run = rng.between(1, max(stride / rng.between(1, 20), 1))
    pattern = Pattern { run, stride, count: rng.between(1, 1 << rng.between(0, 5)) }
    alignment = if rng.chance(0.5) { 1 << rng.between(0, 14) } else { max(unit / 8, 1) }
    found = search_by_bans.lowest_fit(pattern, alignment, combs, from, max_range)
    if Lanes.of(pattern, alignment, min(unit, 1024)) is some(lanes) {
      expect lowest_fit(edit sieve, lanes, combs, Columns(0, combs), from, max_range) == found
    }

    combs.push(Comb { start: found else continue, pattern })
    combs.sort_by(each => each.start)
  }
}
