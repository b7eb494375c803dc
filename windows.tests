import random
import ./comb { Pattern }
import ./plain

const room = 700

test "windows agree with trying every position, as combs come and go" (seed: u64) {
  var rng = random.new(seed), is_taken = List.filled(room, false), combs = List<Comb>()
  var windows = Windows(step: rng.between(1, 200)), sieve = Sieve()
  unit = rng.between(1, 8)
  for _ in 0..40 {
    if not combs.is_empty() and rng.chance(0.25) {
      (index, kept) = (rng.below(combs.size), windows.windows.size)
      windows.remove(proof_only(combs), index, combs[index])
      Comb { start, pattern } = combs.remove(index)
      for byte in plain.bytes_of(start, pattern.run, pattern.stride, pattern.count) {
        is_taken[byte] = false
      }

      // The claims would also hold if each removal dropped the windows, and was only slow.
      expect windows.windows.size == kept
      continue
    }

    shape = plain.random_shape(edit rng, unit, if rng.chance(0.2) { room } else { 100 })
    pattern = Pattern { run: shape.run, stride: shape.stride, count: shape.count }
    from = if rng.chance(0.5) { 0 } else { rng.below(room) }
    lanes = try Lanes.of(pattern, shape.alignment, unit)
    found = windows.lowest_fit(edit sieve, lanes, combs, from, room)
    expect found == plain.lowest_fit(shape, is_taken, from, room)

    comb = Comb { start: found else continue, pattern }
    for byte in shape.bytes_at(comb.start) { is_taken[byte] = true }
    index = combs.count(other => other.start < comb.start)
    windows.insert(proof_only(combs), index, comb)
    combs.insert(index, comb)
  }
}

test "a huge stretch only gets windows where its combs start" {
  rows = 1 << 44
  combs = [0, 4].map(start => Comb { start, pattern: Pattern { run: 4, stride: 8, count: rows } })
  var windows = Windows(), sieve = Sieve()
  lanes = try Lanes.of(Pattern { run: 2, stride: 8, count: 10 }, 1, 1)
  expect windows.lowest_fit(edit sieve, lanes, combs, 0, max_size) == 8 * rows
  expect windows.windows.size == 1
}
