// The lemmas behind the claims about a stretch. None of this is compiled.

part of stretch

pub spec fn starts_any(combs: [Comb], byte: Int) -> Bool {
  any comb in combs { comb.start == byte }
}

pub proof fn count_bytes(combs: [Comb], from: Int, to: Int) {
  require are_apart(combs), every comb in combs { from <= comb.start and comb.end() <= to }
  claim range_list(from, to).count(byte => is_in_any(combs, byte))
    == combs.sum(comb => comb.pattern.size())

  if combs.last() is some(last) {
    rest = combs[..combs.size - 1]
    count_bytes(rest, from, to)
    last.has_its_size(from, to)
    prove every byte in from..to {
      Int(is_in_any(combs, byte)) == Int(is_in_any(rest, byte)) + Int(last.has(byte))
    }
  }
}

pub proof fn count_starts(combs: [Comb], from: Int, to: Int) {
  require is_in_order(combs), every comb in combs { from <= comb.start < to }
  claim range_list(from, to).count(byte => starts_any(combs, byte)) == combs.size

  if combs.last() is some(last) {
    rest = combs[..combs.size - 1]
    count_starts(rest, from, last.start)
    prove every byte in last.start + 1..to { not starts_any(combs, byte) }
    prove range_list(from, last.start + 1).count(byte => starts_any(combs, byte)) == combs.size
  }
}

// Whether the leeway allows the comb, and it shares no byte with any that's there.
pub spec fn Stretch.fits(self, comb: Comb, leeway: Leeway, limit: Int) -> Bool {
  @allows(comb, leeway, limit) and every other in @combs { comb.is_apart_from(other) }
}

// Whether the request fits at no aligned position of the stretch that's below `lowest`.
pub spec fn Stretch.has_floor(
  self,
  wanted: Wanted,
  leeway: Leeway,
  limit: Int,
  lowest: Int,
) -> Bool {
  every start in 0..min(lowest, max_size + 1) {
    start % wanted.alignment != 0
      or not @fits(Comb { start, pattern: wanted.pattern }, leeway, limit)
  }
}

// Whether all is as it was `before`, apart from what's only kept to make searches quick.
pub spec fn Stretch.is_same_as(self, before: Stretch) -> Bool {
  @start == before.start and @end == before.end and @used == before.used and @combs == before.combs
}

// Whether it has one more comb than `before`, and has grown for it if need be.
pub spec fn Stretch.has_added(self, before: Stretch, comb: Comb, limit: Int) -> Bool {
  @start == before.start
    and @end == before.end_with(comb, limit)
    and @used == before.used + comb.pattern.size()
    and @combs.has(comb)
    and (every other in @combs { other == comb or before.combs.has(other) })
    and every other in before.combs { @combs.has(other) }
}

proof fn Stretch.floor_holds(self, wanted: Wanted, leeway: Leeway, limit: Int, lowest: Int) {
  require @finder.site.has_floor(wanted.pattern, wanted.alignment, lowest)
  claim @has_floor(wanted, leeway, limit, lowest)

  prove every start in @start..@end {
    every other in @combs {
      if wanted.pattern.meets(start, other) {
        not Comb { start, pattern: wanted.pattern }.is_apart_from(other)
      }
    }
  } by {
    Comb { start, pattern: wanted.pattern }.meeting_shares_a_byte(other)
  }
}

// A comb that fits takes only unused bytes, both for its first run and as a whole.
pub proof fn Stretch.has_bytes_for(self, comb: Comb, leeway: Leeway, limit: Int) {
  claim if @fits(comb, leeway, limit) {
    min(comb.pattern.run, @end - comb.start) <= @spare()
      and comb.pattern.size() <= @spare() + max(comb.end() - @end, 0)
  }

  if @fits(comb, leeway, limit) {
    run = min(comb.pattern.run, @end - comb.start)
    head = Comb { ..comb, pattern: Pattern { run, stride: run, count: 1 } }
    count_bytes([head] + @combs, @start, @end)
    count_bytes([comb] + @combs, @start, max(@end, comb.end()))
  }
}

// A comb that fits, and runs past the stretch's end, doesn't start below the floor for its gaps.
pub proof fn Stretch.clears_last_run(self, comb: Comb, leeway: Leeway, limit: Int) {
  claim every gap: Offset {
    if leeway is not :inside and @fits(comb, leeway, limit) and gap >= comb.pattern.gap() {
      comb.start >= @overhang_floor(gap)
    }
  }

  prove every other in @combs {
    if other.pattern.run > comb.pattern.gap() and comb.start < other.end() < comb.end() {
      not comb.is_apart_from(other)
    }
  } by {
    shared = comb.byte_in(other.end() - other.pattern.run, other.end())
    prove comb.has(shared) and other.has(shared)
  }
}

// Another comb can only be more in the way.
pub proof fn Stretch.keeps_floors(self, before: Stretch) {
  require @start == before.start, every comb in before.combs { @combs.has(comb) }
  claim every gap: Offset { @overhang_floor(gap) >= before.overhang_floor(gap) }
}

// A pattern can't stop by `end` among combs that leave too few bytes for it.
proof fn Stretch.is_too_full(self, wanted: Wanted, leeway: Leeway, limit: Int, end: Int) {
  spec pattern = wanted.pattern

  require end >= @end, pattern.size() > end - @start - @used or pattern.span() > end - @start

  claim every start in 0..min(end - pattern.span() + 1, max_size + 1) {
    not @fits(Comb { start, pattern }, leeway, limit)
  } by {
    @has_bytes_for(Comb { start, pattern }, leeway, limit)
  }
}
