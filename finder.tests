const channel = Pattern { run: 3, stride: 8, count: 10 }

fn wanted_for(pattern: Pattern) -> Wanted {
  Wanted { pattern, alignment: 1, lanes: Lanes.of(pattern, 1, 1) }
}

test "a search that found nothing doesn't hide the places beyond its end" {
  combs = [0, 3].map(start => Comb { start, pattern: channel })
  var finder = Finder(proof_only(Site { combs, start: 0 })), sieve = Sieve()
  for end in [80, 152] {
    expect finder.lowest_fit(edit sieve, wanted_for(channel), combs, 0, end) is none
  }

  end = each(153, 1 << 40)
  expect finder.lowest_fit(edit sieve, wanted_for(channel), combs, 0, end) == 78
}

test "a comb that's beyond the columns' range is still in the way" {
  var combs: List<Comb> = [Comb { start: 0, pattern: channel }], sieve = Sieve()
  var finder = Finder(proof_only(Site { combs, start: 0 }))
  expect finder.lowest_fit(edit sieve, wanted_for(channel), combs, 0, 80) == 3

  combs.push(Comb { start: 3, pattern: Pattern { ..channel, count: 1 << 30 } })
  finder.insert(1, combs[1])
  expect finder.lowest_fit(edit sieve, wanted_for(channel), combs, 0, 1 << 40) == 78
}
