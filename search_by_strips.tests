import random
import ./fixtures { Draw, Trial, comb, room, terabyte }

// The strips take no single runs, but those still have to get in their way.
fn search(draw: Draw, combs: [Comb], to: Offset, crowd: Length) -> Offset? {
  Draw { pattern, alignment, from } = draw
  if pattern.count == 1 {
    return search_by_bans.lowest_fit(pattern, alignment, combs, from, to)
  }

  lowest_fit(pattern, alignment, combs, from, to, crowd)
}

test "a crowd's search agrees with trying every position" (seed: u64) {
  var rng = random.new(seed), trial = Trial(unit: rng.between(1, 12))
  crowd = rng.between(1, 3)
  for _ in 0..30 {
    longest = if rng.chance(0.2) { room } else { 150 }
    _ = trial.check(edit rng, longest, (draw, combs) => search(draw, combs, room, crowd))
  }
}

test "it agrees with the bans, among channels of one stride at any scale" (seed: u64) {
  var rng = random.new(seed), combs = List<Comb>()
  stride = rng.between(16, 1 << rng.between(4, 36))
  from = rng.below(1 << rng.between(0, 46))
  for step in 0..40 {
    if step % 4 == 3 and not combs.is_empty() { _ = combs.remove(rng.below(combs.size)) }
    run = rng.between(stride / 16, stride / 4)
    pattern = Pattern {
      run,
      stride: if rng.chance(0.9) { stride } else { 2 * stride },
      count: rng.between(1, 30),
    }

    alignment = [1, run, rng.between(1, 9), rng.between(1, 3 * stride)][rng.below(4)]
    to = from + 150 * stride
    found = search(Draw { pattern, alignment, from }, combs, to, crowd: 2)
    expect found == search_by_bans.lowest_fit(pattern, alignment, combs, from, to)

    combs.push(Comb { start: found else continue, pattern })
    combs.sort_by(each => each.start)
  }
}

// This would take hours if the strips went on row by row.
test "what the strips can't pass is left to the bans" {
  combs = [comb(0, 4, 7, terabyte / 7), comb(4, 1, 1, 1)]
  pattern = Pattern { run: 4, stride: 64, count: 2 }
  expect lowest_fit(pattern, 1, combs, 0, 2 * terabyte, crowd: 1) == combs[0].end()
}
