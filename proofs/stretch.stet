// The lemmas behind the claims about a stretch. None of this is compiled.

part of stretch

pub spec fn is_in_any(combs: [Comb], byte: Int) -> Bool {
  any comb in combs { comb.has(byte) }
}

pub spec fn starts_any(combs: [Comb], byte: Int) -> Bool {
  any comb in combs { comb.start == byte }
}

spec fn are_apart(combs: [Comb]) -> Bool {
  every j in 0..combs.size {
    every i in 0..j { combs[i].is_apart_from(combs[j]) }
  }
}

pub proof fn count_bytes(combs: [Comb], from: Int, to: Int) {
  require are_apart(combs), every comb in combs { from <= comb.start and comb.end() <= to }
  claim range_list(from, to).count(byte => is_in_any(combs, byte))
    == combs.sum(comb => comb.pattern.size())

  if combs.last() is some(last) {
    rest = combs[..combs.size - 1]
    count_bytes(rest, from, to)
    last.has_its_size(from, to)
    prove every byte in from..to {
      Int(is_in_any(combs, byte)) == Int(is_in_any(rest, byte)) + Int(last.has(byte))
    }
  }
}

pub proof fn count_starts(combs: [Comb], from: Int, to: Int) {
  require search.is_in_order(combs), every comb in combs { from <= comb.start < to }
  claim range_list(from, to).count(byte => starts_any(combs, byte)) == combs.size

  if combs.last() is some(last) {
    rest = combs[..combs.size - 1]
    count_starts(rest, from, last.start)
    prove every byte in last.start + 1..to { not starts_any(combs, byte) }
    prove range_list(from, last.start + 1).count(byte => starts_any(combs, byte)) == combs.size
  }
}

// Whether the comb lies in the stretch, and shares no byte with any that's there.
pub spec fn Stretch.fits(self, comb: Comb) -> Bool {
  @start <= comb.start
    and comb.end() <= @end
    and every other in @combs { comb.is_apart_from(other) }
}

// Whether the request fits at no aligned position of the stretch that's below `lowest`.
pub spec fn Stretch.has_floor(self, wanted: Wanted, lowest: Int) -> Bool {
  every start in 0..min(lowest, max_size + 1) {
    start % wanted.alignment != 0 or not @fits(Comb { start, pattern: wanted.pattern })
  }
}

proof fn Stretch.floor_holds(self, wanted: Wanted, lowest: Int) {
  require @finder.site.has_floor(wanted.pattern, wanted.alignment, lowest)
  claim @has_floor(wanted, lowest) and if lowest >= @end { @has_floor(wanted, max_size + 1) }

  prove every start in @start..@end {
    every other in @combs {
      if wanted.pattern.meets(start, other) {
        not Comb { start, pattern: wanted.pattern }.is_apart_from(other)
      }
    }
  } by {
    Comb { start, pattern: wanted.pattern }.meeting_shares_a_byte(other)
  }
}

// A pattern can't fit among combs that leave too few bytes for it.
pub proof fn Stretch.is_too_full(self, wanted: Wanted) {
  spec pattern = wanted.pattern

  require pattern.size() > @end - @start - @used or pattern.span() > @end - @start

  claim @has_floor(wanted, max_size + 1)

  prove every start in 0..=max_size { not @fits(Comb { start, pattern }) } by {
    all = [Comb { start, pattern }] + @combs
    count_bytes(all, @start, @end)
  }
}
