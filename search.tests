import random
import ./plain { Shape }

fn comb(start: Int, run: Int, stride: Int, count: Int) -> Comb {
  Comb { start, pattern: Pattern { run, stride, count } }
}

test "a pattern takes the first gap that's wide enough and aligned" {
  combs = [comb(0, 2, 16, 10), comb(3, 1, 16, 10)]
  expect lowest_fit(Pattern { run: 1, stride: 16, count: 10 }, 1, combs, 0, 160) == 2
  expect lowest_fit(Pattern { run: 2, stride: 16, count: 10 }, 1, combs, 0, 160) == 4
  expect lowest_fit(Pattern { run: 2, stride: 16, count: 10 }, 3, combs, 0, 160) == 6
  expect lowest_fit(Pattern { run: 13, stride: 16, count: 10 }, 1, combs, 0, 160) is none
}

test "a short pattern fits where an endless one would collide" {
  combs = [comb(0, 1, 7, 20)]
  expect lowest_fit(Pattern { run: 1, stride: 5, count: 6 }, 1, combs, 0, 140) == 5
  expect lowest_fit(Pattern { run: 1, stride: 5, count: 7 }, 1, combs, 0, 140) is none
}

const room = 700

// Most strides are multiples of `unit`, so that the patterns can interleave.
fn random_shape(edit rng: random.Rng, unit: Int) -> Shape {
  stride = if rng.chance(0.8) { unit * rng.between(1, 6) } else { rng.between(1, 40) }
  run = rng.between(1, if rng.chance(0.8) { min(stride, 2) } else { stride })
  count = rng.between(1, if rng.chance(0.6) { room / stride } else { 6 })
  Shape { run, stride, count, alignment: if rng.chance(0.7) { 1 } else { rng.between(2, 8) } }
}

test "the search agrees with trying every position" (seed: u64) {
  var rng = random.new(seed), is_taken = List.filled(room, false), combs = List<Comb>()
  unit = rng.between(1, 8)
  for _ in 0..25 {
    shape = random_shape(edit rng, unit)
    pattern = Pattern { run: shape.run, stride: shape.stride, count: shape.count }
    from = if rng.chance(0.5) { 0 } else { rng.below(room / 2) }
    found = lowest_fit(pattern, shape.alignment, combs, from, room)
    expect found == plain.lowest_fit(shape, is_taken, from, room)

    start = found else continue
    for byte in shape.bytes_at(start) { is_taken[byte] = true }
    combs.push(Comb { start, pattern })
    combs.sort_by(each => each.start)
  }
}
