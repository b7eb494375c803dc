import random
import ./fixtures { Trial, comb, room }

const channel = Pattern { run: 3, stride: 8, count: 10 }

fn wanted_for(pattern: Pattern) -> Wanted {
  Wanted { pattern, alignment: 1, lanes: Lanes.of(pattern, 1, 1) }
}

// The claims would also hold if every request got the bans, and was only slow.
test "a request gets the sieve if it can, or else the strips in a crowd, or else the bans" {
  (wide, step) = (Pattern { run: 4, stride: 4096, count: 10 }, 1 << 20)
  crowd = List.filled_by(crowd_size, k => Comb { start: 100 + 4 * k, pattern: wide })
  (pattern, combs, search) = each(
    (
      channel,
      crowd,
      Search.by_sieve(try Lanes.of(channel, 1, 1), Frame { start: 100, is_whole: true }),
    ),
    (wide, crowd, Search.by_strips),
    (wide, copy crowd[1..], Search.by_bans),
  )
  end = 100 + 2 * step
  expect next_leg(wanted_for(pattern), combs, 100, 100, end, step) == Leg { search, end }
}

test "a long stretch is sieved a step at a time, where combs start" {
  (combs, lanes) = ([comb(100, 3, 8, 1000), comb(5100, 1, 1, 1)], try Lanes.of(channel, 1, 1))
  (from, search, end) = each(
    (100, Search.by_sieve(lanes, Frame { start: 0, is_whole: false }), 999 + channel.span()),
    (1000, Search.by_bans, 4999 + channel.span()),
    (5000, Search.by_sieve(lanes, Frame { start: 5000, is_whole: false }), 5999 + channel.span()),
    (6000, Search.by_bans, 9000),
  )
  expect next_leg(wanted_for(channel), combs, 100, from, 9000, step: 1000) == Leg { search, end }
}

test "a search that found nothing doesn't hide the places beyond its end" {
  combs = [0, 3].map(start => Comb { start, pattern: channel })
  var finder = Finder(proof_only(Site { combs, start: 0 })), sieve = Sieve()
  for end in [80, 152] {
    expect finder.lowest_fit(edit sieve, wanted_for(channel), combs, 0, end) is none
  }

  end = each(153, 1 << 40)
  expect finder.lowest_fit(edit sieve, wanted_for(channel), combs, 0, end) == 78
}

test "a comb that's beyond the columns' range is still in the way" {
  var combs: List<Comb> = [Comb { start: 0, pattern: channel }], sieve = Sieve()
  var finder = Finder(proof_only(Site { combs, start: 0 }))
  expect finder.lowest_fit(edit sieve, wanted_for(channel), combs, 0, 80) == 3

  combs.push(Comb { start: 3, pattern: Pattern { ..channel, count: 1 << 30 } })
  finder.insert(1, combs[1])
  expect finder.lowest_fit(edit sieve, wanted_for(channel), combs, 0, 1 << 40) == 78
}

test "windows agree with trying every position, as combs come and go" (seed: u64) {
  var rng = random.new(seed), windows = Windows(step: rng.between(1, 200)), sieve = Sieve()
  unit = rng.between(1, 8)
  var trial = Trial(unit, from_below: room)
  for _ in 0..40 {
    if not trial.combs.is_empty() and rng.chance(0.25) {
      (index, kept) = (rng.below(trial.combs.size), windows.count())
      windows.remove(proof_only(trial.combs), index, trial.combs[index])
      trial.remove(index)

      // The claims would also hold if each removal dropped the windows, and was only slow.
      expect windows.count() == kept
      continue
    }

    longest = if rng.chance(0.2) { room } else { 100 }
    placed = trial.check(edit rng, longest, (draw, combs) => {
      lanes = Lanes.of(draw.pattern, draw.alignment, unit) else panic("expected lanes")
      wanted = Wanted { pattern: draw.pattern, alignment: draw.alignment, lanes }
      search_legs(edit windows, edit sieve, wanted, combs, 0, draw.from, room)
    })

    index = placed else continue
    windows.insert(proof_only(trial.combs.without(index)), index, trial.combs[index])
  }
}

test "a huge stretch only gets windows where its combs start" {
  rows = 1 << 44
  combs = [0, 4].map(start => Comb { start, pattern: Pattern { run: 4, stride: 8, count: rows } })
  var windows = Windows(), sieve = Sieve()
  wanted = wanted_for(Pattern { run: 2, stride: 8, count: 10 })
  expect search_legs(edit windows, edit sieve, wanted, combs, 0, 0, max_size) == 8 * rows
  expect windows.count() == 1
}
