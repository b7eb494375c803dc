// The lemmas behind the claims about a layout. None of this is compiled.

part of layout

spec fn is_in_any(combs: [Comb], byte: Int) -> Bool {
  any comb in combs { comb.has(byte) }
}

spec fn starts_any(combs: [Comb], byte: Int) -> Bool {
  any comb in combs { comb.start == byte }
}

spec fn are_apart(combs: [Comb]) -> Bool {
  every j in 0..combs.size {
    every i in 0..j { combs[i].is_apart_from(combs[j]) }
  }
}

// A stretch's running totals are what counting its bytes one at a time would give.
pub proof fn Layout.totals_are_counts(self, index: Int) {
  spec stretch = @stretches[index]
  spec bytes = range_list(stretch.start, stretch.end)

  require 0 <= index < @stretches.size

  claim stretch.used == bytes.count(byte => @is_taken(byte))
  claim stretch.combs.size == bytes.count(byte => @has_comb_at(byte))

  count_bytes(stretch.combs, stretch.start, stretch.end)
  count_starts(stretch.combs, stretch.start, stretch.end)
  prove every byte in bytes { @is_taken(byte) == is_in_any(stretch.combs, byte) }
  prove every byte in bytes { @has_comb_at(byte) == starts_any(stretch.combs, byte) }
}

proof fn count_bytes(combs: [Comb], from: Int, to: Int) {
  require are_apart(combs), every comb in combs { from <= comb.start and comb.end() <= to }
  claim range_list(from, to).count(byte => is_in_any(combs, byte))
    == combs.sum(comb => comb.pattern.size())

  if combs.last() is some(last) {
    rest = combs[..combs.size - 1]
    count_bytes(rest, from, to)
    last.has_its_size(from, to)
    prove every byte in from..to {
      Int(is_in_any(combs, byte)) == Int(is_in_any(rest, byte)) + Int(last.has(byte))
    }
  }
}

proof fn count_starts(combs: [Comb], from: Int, to: Int) {
  require search.is_in_order(combs), every comb in combs { from <= comb.start < to }
  claim range_list(from, to).count(byte => starts_any(combs, byte)) == combs.size

  if combs.last() is some(last) {
    rest = combs[..combs.size - 1]
    count_starts(rest, from, last.start)
    prove every byte in from..last.start { starts_any(combs, byte) == starts_any(rest, byte) }
    prove every byte in last.start + 1..to { not starts_any(combs, byte) }
    prove range_list(from, last.start + 1).count(byte => starts_any(combs, byte)) == combs.size
  }
}
