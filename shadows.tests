import random
import ./comb { Pattern }
import ./plain
import ./relations { Relations }

fn Shadow.blocks(self, lane: Int) -> Bool { @phase +% u32(lane) *% @step <= @width }

fn random_pattern(edit rng: random.Rng, unit: Int) -> Pattern {
  stride = if rng.chance(0.6) { unit * rng.between(1, 7) } else { rng.between(1, 120) }
  run = rng.between(1, if rng.chance(0.8) { min(stride, 4) } else { stride })
  Pattern { run, stride, count: if rng.chance(0.2) { 1 } else { rng.between(2, 40) } }
}

test "a shadow only covers positions that collide" (seed: u64) {
  var rng = random.new(seed), relations = Relations()
  relations.prepare()
  for _ in 0..10 {
    unit = rng.between(1, 8)
    mine = random_pattern(edit rng, unit)
    origin = rng.below(1 << 40)
    other = Comb {
      start: origin + mine.span() + rng.below(9),
      pattern: random_pattern(edit rng, unit),
    }

    lanes = try Lanes.of(mine, rng.between(1, 6), unit * 12)
    relation = relations.between(lanes, other.pattern)
    shadow = if relation.is_close(mine, other.pattern) {
      by_divisor(lanes, other, relation, origin)
    } else {
      of_distant(lanes, other, relation, origin) else continue
    }

    for at in shadow.from.round_up(lanes.alignment)..shadow.until by lanes.alignment {
      if shadow.blocks(at / lanes.alignment % lanes.count) {
        expect Comb { start: origin + at, pattern: mine }.collision(other) is not none
      }
    }
  }
}

test "the fractions pick the same lanes as division, at the largest periods" (seed: u64) {
  var rng = random.new(seed), relations = Relations()
  relations.prepare()
  alignment = rng.between(1, 32)
  stride = alignment * rng.between(900, 1024)
  mine = Pattern { run: rng.between(1, 40), stride, count: 2 }
  other = Comb { start: rng.below(1 << 48), pattern: Pattern { ..mine, run: rng.between(1, 40) } }
  lanes = try Lanes.of(mine, alignment, 1)
  shadow = by_divisor(lanes, other, relations.between(lanes, other.pattern), 0)
  for lane in 0..lanes.count {
    last_byte = (lane * alignment + mine.run - 1 - other.start).floor_mod(stride)
    expect shadow.blocks(lane) == (last_byte < mine.run + other.pattern.run - 1)
  }
}

test "the runs that cover a circle leave no wider gap" {
  for modulus in 1..=24 {
    for step in 1..=30 {
      for width in step.gcd(modulus)..=min(modulus, 8) {
        covered = plain.bytes_of(0, width, step, runs_to_cover(step, modulus, width))
        expect Set.of(covered.map(byte => byte % modulus)).size == modulus
      }
    }
  }
}
