import random
import ./comb { Pattern }
import ./fixtures { Trial, room }

test "windows agree with trying every position, as combs come and go" (seed: u64) {
  var rng = random.new(seed), windows = Windows(step: rng.between(1, 200)), sieve = Sieve()
  unit = rng.between(1, 8)
  var trial = Trial(unit, from_below: room)
  for _ in 0..40 {
    if not trial.combs.is_empty() and rng.chance(0.25) {
      (index, kept) = (rng.below(trial.combs.size), windows.windows.size)
      windows.remove(proof_only(trial.combs), index, trial.combs[index])
      trial.remove(index)

      // The claims would also hold if each removal dropped the windows, and was only slow.
      expect windows.windows.size == kept
      continue
    }

    longest = if rng.chance(0.2) { room } else { 100 }
    placed = trial.check(edit rng, longest, (draw, combs) => {
      lanes = Lanes.of(draw.pattern, draw.alignment, unit) else panic("expected lanes")
      windows.lowest_fit(edit sieve, lanes, combs, draw.from, room)
    })

    index = placed else continue
    windows.insert(proof_only(trial.combs.without(index)), index, trial.combs[index])
  }
}

test "a huge stretch only gets windows where its combs start" {
  rows = 1 << 44
  combs = [0, 4].map(start => Comb { start, pattern: Pattern { run: 4, stride: 8, count: rows } })
  var windows = Windows(), sieve = Sieve()
  lanes = try Lanes.of(Pattern { run: 2, stride: 8, count: 10 }, 1, 1)
  expect windows.lowest_fit(edit sieve, lanes, combs, 0, max_size) == 8 * rows
  expect windows.windows.size == 1
}
