import random
import ./columns { Columns, max_range }
import ./comb { Comb, Pattern }
import ./fixtures { random_pattern }

fn Shadow.blocks(self, lane: Int) -> Bool { @phase +% u32(lane) *% @step <= @width }

fn shadows_of(lanes: Lanes, first: Int, combs: [Comb]) -> Shadows {
  var probe = Probe(), shadows = Shadows {}
  probe.aim(lanes, first)
  batch = Columns(0, combs)
  probe.cast(batch.starts_from(0), batch.ends_from(0), batch.shapes_from(0), edit shadows)
  shadows
}

// Its stride is more often than not a multiple of `unit`.
fn often_related(edit rng: random.Rng, unit: Int) -> Pattern {
  stride = if rng.chance(0.6) { unit * rng.between(1, 7) } else { rng.between(1, 120) }
  random_pattern(edit rng, stride, single_share: 0.2)
}

test "a shadow only covers positions that collide" (seed: u64) {
  var rng = random.new(seed)
  (unit, first) = (rng.between(1, 8), rng.below(max_range - 20_000))
  mine = often_related(edit rng, unit)
  lanes = try Lanes.of(mine, rng.between(1, 6), unit * 12)
  combs = List.filled_by(16, k => Comb {
    start: first + mine.span() + k,
    pattern: often_related(edit rng, unit),
  })

  shadows = shadows_of(lanes, first, combs)
  for k, other in combs {
    if (shadows.close >> k) & 1 == 0 { continue }
    shadow = shadows.at(k)
    for at in (shadow.from - first).round_up(lanes.alignment)
        ..shadow.until - first by lanes.alignment {
      if shadow.blocks(at / lanes.alignment % lanes.count) {
        expect Comb { start: first + at, pattern: mine }.collision(other) is not none
      }
    }
  }
}

test "the fractions pick the same lanes as division, at the largest periods" (seed: u64) {
  var rng = random.new(seed)
  alignment = rng.between(1, 8)
  stride = alignment * rng.between(900, 1024)
  mine = Pattern { run: rng.between(1, 40), stride, count: 2 }
  theirs = Pattern { ..mine, run: rng.between(1, 40) }
  (first, start) = (rng.below(max_range), rng.below(max_range - theirs.span()))
  lanes = try Lanes.of(mine, alignment, 1)
  shadow = shadows_of(lanes, first, [Comb { start, pattern: theirs }]).at(0)
  for lane in 0..lanes.count {
    last_byte = (first + lane * alignment + mine.run - 1 - start).floor_mod(stride)
    expect shadow.blocks(lane) == (last_byte < mine.run + theirs.run - 1)
  }
}

test "the divisors are the greatest that the strides share" (seed: u64) {
  var rng = random.new(seed)
  unit = rng.between(1, 1 << rng.between(0, 10))
  patterns = List.filled_by(17, _ => Pattern {
    run: 1,
    stride: unit * rng.between(1, max_period / unit),
    count: 2,
  })

  lanes = try Lanes.of(patterns[16], patterns[16].stride, 1)
  shadows = shadows_of(lanes, 0, patterns[..16].map(pattern => Comb { start: 0, pattern }))
  for k in 0..16 {
    expect shadows.divisor[k] == u32(lanes.stride.gcd(patterns[k].stride))
  }
}

test "a comb whose stride divides the pattern's casts its whole shadow" {
  mine = Pattern { run: 2, stride: 48, count: 10 }
  other = Comb { start: 1000, pattern: Pattern { run: 3, stride: 16, count: 5 } }
  shadows = shadows_of(try Lanes.of(mine, 1, 1), 0, [other])
  expect shadows.close & 1 == 1
  expect (shadows.at(0).from, shadows.at(0).until) == (1000 - mine.span() + 1, other.end())
}
