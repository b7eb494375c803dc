// The lemmas behind the claims about a layout. None of this is compiled.

part of layout

// A stretch's running totals are what counting its bytes one at a time would give.
pub proof fn Layout.totals_are_counts(self, index: Int) {
  spec stretch = @stretches()[index]
  spec bytes = range_list(stretch.start, stretch.end)

  require 0 <= index < @stretches().size

  claim stretch.used == bytes.count(byte => @is_taken(byte))
  claim stretch.combs.size == bytes.count(byte => @has_comb_at(byte))

  count_bytes(stretch.combs, stretch.start, stretch.end)
  count_starts(stretch.combs, stretch.start, stretch.end)
  prove every byte in bytes { @is_taken(byte) == is_in_any(stretch.combs, byte) }
  prove every byte in bytes { @has_comb_at(byte) == starts_any(stretch.combs, byte) }
}

// Each shelf but the first starts with a stretch, just where the one before it ends. So a stretch
// and all of the hole after it are on one shelf.
spec fn are_tiled(shelves: [Shelf]) -> Bool {
  every i in 1..shelves.size {
    shelves[i - 1].end == shelves[i].start
      and shelves[i].stretches.first()?.start == shelves[i].start
  }
}

proof fn tiles_ascend(shelves: [Shelf]) {
  require are_tiled(shelves)
  claim every j in 0..shelves.size {
    every i in 0..j { shelves[i].end <= shelves[j].start }
  }

  if not shelves.is_empty() { tiles_ascend(shelves[..shelves.size - 1]) }
}

pub spec fn stretches_on(shelves: [Shelf]) -> [Stretch] {
  opaque

  shelves.flat_map(shelf => shelf.stretches)
}

proof fn divide_at(shelves: [Shelf], index: Int) {
  require 0 <= index < shelves.size
  claim identical(
    stretches_on(shelves),
    stretches_on(shelves[..index]) + shelves[index].stretches + stretches_on(shelves[index + 1..]),
  )

  flat_map_join(shelves[..index + 1], shelves[index + 1..], shelf => shelf.stretches)
  flat_map_join(shelves[..index], [shelves[index]], shelf => shelf.stretches)
}

proof fn hold_the_same(a: [Shelf], b: [Shelf]) {
  require a.size == b.size, every i, shelf in a { identical(shelf.stretches, b[i].stretches) }
  claim identical(stretches_on(a), stretches_on(b))
}

proof fn empty_shelf_adds_nothing(shelves: [Shelf], index: Int) {
  require 0 <= index < shelves.size, shelves[index].stretches.is_empty()
  claim identical(stretches_on(shelves.without(index)), stretches_on(shelves))
}

proof fn split_moves_nothing(before: [Shelf], after: [Shelf], index: Int) {
  require 0 <= index < before.size, after.size == before.size + 1
  require identical(after[..index], before[..index]),
    identical(after[index + 2..], before[index + 1..])
  require identical(after[index].stretches + after[index + 1].stretches, before[index].stretches)
  claim identical(stretches_on(after), stretches_on(before))

  divide_at(before, index)
  divide_at(after[..index + 1], index)
}

proof fn are_in_order(shelves: [Shelf]) {
  spec all = stretches_on(shelves)

  require are_tiled(shelves)

  claim if shelves.is_empty() { all.is_empty() }
  claim every stretch in all {
    shelves[0].start <= stretch.start
      and stretch.end <= shelves[shelves.size - 1].end
      and not stretch.combs.is_empty()
  }

  claim every j in 0..all.size {
    every i in 0..j { all[i].end <= all[j].start }
  }

  if not shelves.is_empty() { are_in_order(shelves[..shelves.size - 1]) }
}

// The layout's stretches are those below a shelf, its own, and those above it.
proof fn Layout.lies_around(self, index: Int) {
  spec (below, shelf, above) =
    (stretches_on(@shelves[..index]), @shelves[index], stretches_on(@shelves[index + 1..]))

  require 0 <= index < @shelves.size

  claim identical(@stretches(), below + shelf.stretches + above)
  claim every stretch in below { stretch.end <= shelf.start }
  claim every stretch in above { shelf.end <= stretch.start }
  claim if index + 1 == @shelves.size { above.is_empty() }

  // The shelves on each side are a tiled row too, so their stretches lie within it.
  are_in_order(@shelves[..index])
  are_in_order(@shelves[index + 1..])
}

// Whether two rows differ only in one shelf, which has the same edges in each.
spec fn differ_at(before: [Shelf], after: [Shelf], index: Int) -> Bool {
  0 <= index < before.size
    and after.size == before.size
    and identical(after[..index], before[..index])
    and identical(after[index + 1..], before[index + 1..])
    and after[index].start == before[index].start
    and after[index].end == before[index].end
}

proof fn Layout.is_held_on(self, index: Int, comb: Comb) {
  require 0 <= index < @shelves.size, @shelves[index].start <= comb.start < @shelves[index].end
  claim @holds(comb) == @shelves[index].holds(comb)

  @lies_around(index)
}

// A comb that starts on a shelf can join a stretch just if it can on that shelf.
proof fn Layout.joins_on(self, index: Int, comb: Comb, alignment: Alignment, leeway: Leeway) {
  require 0 <= index < @shelves.size, @shelves[index].start <= comb.start < @shelves[index].end
  claim @can_join(comb, alignment, leeway) == @shelves[index].can_join(comb, alignment, leeway)

  @lies_around(index)
}

proof fn Layout.passes_full_shelves(self, from: Int, to: Int, wanted: Wanted, leeway: Leeway) {
  require 0 <= from <= to < @shelves.size
  require every i in from..to {
    @shelves[i].is_under(purpose_of(leeway), wanted.pattern.size() - 1)
  }

  decreases to - from
  claim every start in @shelves[from].start..@shelves[to].start {
    not @can_join(Comb { start, pattern: wanted.pattern }, wanted.alignment, leeway)
  }

  if from < to {
    @passes_full_shelves(from + 1, to, wanted, leeway)
    @shelves[from].is_too_full(wanted, leeway)
    prove every start in @shelves[from].start..@shelves[from].end {
      not @can_join(Comb { start, pattern: wanted.pattern }, wanted.alignment, leeway)
    } by {
      @joins_on(from, Comb { start, pattern: wanted.pattern }, wanted.alignment, leeway)
    }
  }
}

proof fn Layout.joins_as(self, before: Layout) {
  require @is_same_as(before)
  claim @bounds() == before.bounds() and every comb: Comb { @holds(comb) == before.holds(comb) }
  claim every comb: Comb {
    every alignment: Alignment {
      every leeway: Leeway {
        @can_join(comb, alignment, leeway) == before.can_join(comb, alignment, leeway)
      }
    }
  }
}

proof fn Layout.follows_join(
  self,
  after: Layout,
  index: Int,
  wanted: Wanted,
  leeway: Leeway,
  found: Comb?,
) {
  require differ_at(@shelves, after.shelves, index)
  require after.shelves[index].has_joined(@shelves[index], wanted, leeway, found)
  claim every start in @shelves[index].start..(found?.start else @shelves[index].end) {
    not @can_join(Comb { start, pattern: wanted.pattern }, wanted.alignment, leeway)
  } by {
    @joins_on(index, Comb { start, pattern: wanted.pattern }, wanted.alignment, leeway)
  }

  claim if found is some(comb) {
    @can_join(comb, wanted.alignment, leeway)
      and is_added(self, after, comb)
      and after.has_grown(self, comb)
  } else {
    after.is_same_as(self)
  }

  @lies_around(index)
  after.lies_around(index)
  if found is some(comb) { @joins_on(index, comb, wanted.alignment, leeway) }
}

// A comb that starts on a shelf can open a stretch just if it can on that shelf.
proof fn Layout.opens_where(self, index: Int, comb: Comb, alignment: Alignment) {
  require 0 <= index < @shelves.size, @shelves[index].start <= comb.start < @shelves[index].end
  claim @can_open(comb, alignment) == @shelves[index].can_open(comb, alignment)

  @lies_around(index)
}

proof fn Layout.passes_narrow_shelves(self, to: Int, pattern: Pattern, alignment: Alignment) {
  require 0 <= to < @shelves.size
  require every i in 0..to { @shelves[i].is_under(:open(alignment), pattern.span() - 1) }
  claim every start in 0..@shelves[to].start { not @can_open(Comb { start, pattern }, alignment) }

  if to > 0 {
    @passes_narrow_shelves(to - 1, pattern, alignment)
    prove every start in @shelves[to - 1].start..@shelves[to - 1].end {
      not @can_open(Comb { start, pattern }, alignment)
    } by {
      @opens_where(to - 1, Comb { start, pattern }, alignment)
      @shelves[to - 1].is_too_narrow(Comb { start, pattern }, alignment)
    }
  }
}

proof fn Layout.opens_on(self, index: Int, pattern: Pattern, alignment: Alignment) {
  require 0 <= index < @shelves.size
  require every i in 0..index { @shelves[i].is_under(:open(alignment), pattern.span() - 1) }
  claim every start in 0..@shelves[index].end {
    @can_open(Comb { start, pattern }, alignment)
      == @shelves[index].can_open(Comb { start, pattern }, alignment)
  } by {
    @passes_narrow_shelves(index, pattern, alignment)
    if start >= @shelves[index].start { @opens_where(index, Comb { start, pattern }, alignment) }
  }
}

proof fn Layout.follows_open(
  self,
  after: Layout,
  index: Int,
  slot: Size,
  comb: Comb,
  alignment: Alignment,
) {
  require differ_at(@shelves, after.shelves, index), @can_open(comb, alignment)
  require after.shelves[index].has_opened(@shelves[index], slot, comb)
  claim is_added(self, after, comb) and after.has_opened(self, comb)

  @lies_around(index)
  after.lies_around(index)
  at = stretches_on(@shelves[..index]).size + slot
  prove identical(after.stretches().without(at), @stretches())
  prove identical(after.stretches()[at], after.shelves[index].stretches[slot])
  prove after.bounds().without(at) == @bounds()
  prove index + 1 == @shelves.size or slot + 1 < after.shelves[index].stretches.size
}

proof fn Layout.follows_remove(self, after: [Shelf], index: Int, comb: Comb) {
  require differ_at(@shelves, after, index), @shelves[index].holds(comb)
  require after[index].has_removed(@shelves[index], comb)
  claim every other: Comb {
    (any stretch in stretches_on(after) { stretch.combs.has(other) })
      == (@holds(other) and other != comb)
  }

  claim every now in stretches_on(after) {
    any was in @stretches() { now.follows_free(was, comb) }
  }

  @lies_around(index)
  divide_at(after, index)
}
