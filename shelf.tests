import random

test "a shelf lists exactly the stretches that aren't full" (seed: u64) {
  var rng = random.new(seed), shelf = Shelf(0, 1000), sieve = Sieve(), live = List<Comb>()
  for _ in 0..60 {
    if not live.is_empty() and rng.chance(0.3) {
      _ = shelf.remove(live.swap_remove(rng.below(live.size)))
    } else if not live.is_empty() and rng.chance(0.3) {
      edit comb = live[rng.below(live.size)]
      resized = Comb { ..comb, pattern: Pattern { ..comb.pattern, count: rng.between(1, 3) } }
      if shelf.resize(comb, resized) is not none { comb = resized }
    } else {
      run = rng.between(1, 4)
      pattern = Pattern { run, stride: run * rng.between(1, 2), count: rng.between(1, 2) }
      wanted = Wanted { pattern, alignment: 1, lanes: none }
      joined = shelf.join(wanted, :inside, edit sieve) else shelf.join(wanted, :near, edit sieve)
      live.push(try (joined else shelf.open(pattern, 1))?.1)
    }

    expect shelf.unfilled == list_unfilled(shelf.stretches)
  }
}
