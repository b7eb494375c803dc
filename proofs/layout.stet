// The lemmas behind the claims about a layout. None of this is compiled.

part of layout

// A stretch's running totals are what counting its bytes one at a time would give.
pub proof fn Layout.totals_are_counts(self, index: Int) {
  spec stretch = @stretches()[index]
  spec bytes = range_list(stretch.start, stretch.end)

  require 0 <= index < @stretches().size

  claim stretch.used == bytes.count(byte => @is_taken(byte))
  claim stretch.combs.size == bytes.count(byte => @has_comb_at(byte))

  count_bytes(stretch.combs, stretch.start, stretch.end)
  count_starts(stretch.combs, stretch.start, stretch.end)
  prove every byte in bytes { @is_taken(byte) == is_in_any(stretch.combs, byte) }
  prove every byte in bytes { @has_comb_at(byte) == starts_any(stretch.combs, byte) }
}

// No position below `lowest` is legal, if each stretch either has none or starts above it.
proof fn Layout.joins_none(self, wanted: Wanted, lowest: Int) {
  require lowest <= max_size + 1
  require every stretch in @stretches() {
    stretch.start >= lowest or stretch.has_floor(wanted, lowest)
  }

  claim every start in 0..lowest {
    not @can_join(Comb { start, pattern: wanted.pattern }, wanted.alignment)
  }
}

proof fn Layout.joins_lowest(self, wanted: Wanted, index: Int, comb: Comb) {
  require 0 <= index < @stretches().size,
    comb.pattern == wanted.pattern,
    comb.start % wanted.alignment == 0
  require @stretches()[index].fits(comb), @stretches()[index].has_floor(wanted, comb.start)
  require every i in 0..index { @stretches()[i].has_floor(wanted, max_size + 1) }
  claim @can_join(comb, wanted.alignment)
  claim every start in 0..comb.start { not @can_join(Comb { ..comb, start }, wanted.alignment) }

  @joins_none(wanted, comb.start)
}
