// The lemmas behind the claims about a layout. None of this is compiled.

part of layout

// A stretch's running totals are what counting its bytes one at a time would give.
pub proof fn Layout.totals_are_counts(self, index: Int) {
  spec stretch = @stretches()[index]
  spec bytes = range_list(stretch.start, stretch.end)

  require 0 <= index < @stretches().size

  claim stretch.used == bytes.count(byte => @is_taken(byte))
  claim stretch.combs.size == bytes.count(byte => @has_comb_at(byte))

  count_bytes(stretch.combs, stretch.start, stretch.end)
  count_starts(stretch.combs, stretch.start, stretch.end)
  prove every byte in bytes { @is_taken(byte) == is_in_any(stretch.combs, byte) }
  prove every byte in bytes { @has_comb_at(byte) == starts_any(stretch.combs, byte) }
}

// Each shelf but the first starts with a stretch, just where the one before it ends. So a stretch
// and all of the hole after it are on one shelf.
spec fn are_tiled(shelves: [Shelf]) -> Bool {
  every i in 1..shelves.size {
    shelves[i - 1].end == shelves[i].start
      and shelves[i].stretches.first()?.start == shelves[i].start
  }
}

// The same, except that the shelf at this index needn't start with a stretch.
spec fn are_tiled_but_for(shelves: [Shelf], index: Int) -> Bool {
  every i in 1..shelves.size {
    shelves[i - 1].end == shelves[i].start
      and (i == index or shelves[i].stretches.first()?.start == shelves[i].start)
  }
}

// Whether two rows of shelves have the same stretches, and the same two ends.
spec fn is_rearranged(before: [Shelf], after: [Shelf]) -> Bool {
  identical(stretches_on(after), stretches_on(before))
    and after.first()?.start == before.first()?.start
    and after.last()?.end == before.last()?.end
}

pub spec fn stretches_on(shelves: [Shelf]) -> [Stretch] {
  opaque

  shelves.flat_map(shelf => shelf.stretches)
}

proof fn divide_at(shelves: [Shelf], index: Int) {
  require 0 <= index < shelves.size
  claim identical(
    stretches_on(shelves),
    stretches_on(shelves[..index]) + shelves[index].stretches + stretches_on(shelves[index + 1..]),
  )

  flat_map_join(shelves[..index + 1], shelves[index + 1..], shelf => shelf.stretches)
  flat_map_join(shelves[..index], [shelves[index]], shelf => shelf.stretches)
}

proof fn hold_the_same(a: [Shelf], b: [Shelf]) {
  require a.size == b.size, every i, shelf in a { identical(shelf.stretches, b[i].stretches) }
  claim identical(stretches_on(a), stretches_on(b))
}

proof fn empty_shelf_adds_nothing(shelves: [Shelf], index: Int) {
  require 0 <= index < shelves.size, shelves[index].stretches.is_empty()
  claim identical(stretches_on(shelves.without(index)), stretches_on(shelves))
}

proof fn split_moves_nothing(before: [Shelf], after: [Shelf], index: Int) {
  require 0 <= index < before.size, after.size == before.size + 1
  require identical(after[..index], before[..index]),
    identical(after[index + 2..], before[index + 1..])
  require identical(after[index].stretches + after[index + 1].stretches, before[index].stretches)
  claim identical(stretches_on(after), stretches_on(before))

  divide_at(before, index)
  divide_at(after[..index + 1], index)
}

proof fn are_in_order(shelves: [Shelf]) {
  spec all = stretches_on(shelves)

  require are_tiled(shelves)

  claim if shelves.is_empty() { all.is_empty() }
  claim every stretch in all {
    shelves[0].start <= stretch.start
      and stretch.end <= shelves[shelves.size - 1].end
      and not stretch.combs.is_empty()
  }

  claim every j in 0..all.size {
    every i in 0..j { all[i].end <= all[j].start }
  }

  if not shelves.is_empty() { are_in_order(shelves[..shelves.size - 1]) }
}

// The layout's stretches are those below a shelf, its own, and those above it.
proof fn Layout.lies_around(self, index: Int) {
  spec (below, shelf, above) =
    (stretches_on(@shelves[..index]), @shelves[index], stretches_on(@shelves[index + 1..]))

  require 0 <= index < @shelves.size

  claim identical(@stretches(), below + shelf.stretches + above)
  claim every stretch in below { stretch.end <= shelf.start }
  claim every stretch in above { shelf.end <= stretch.start }
  claim if index + 1 == @shelves.size { above.is_empty() }

  // The shelves on each side are a tiled row too, so their stretches lie within it.
  are_in_order(@shelves[..index])
  are_in_order(@shelves[index + 1..])
}

// A shelf's stretches have the same limits in the layout, and no other starts on the shelf.
proof fn Layout.has_limits_of(self, index: Int) {
  spec shelf = @shelves[index]
  spec first = stretches_on(@shelves[..index]).size

  require 0 <= index < @shelves.size

  claim first + shelf.stretches.size <= @stretches().size
  claim every i, stretch in shelf.stretches {
    identical(@stretches()[first + i], stretch) and @limit_of(first + i) == shelf.limit_of(i)
  }

  claim every at, stretch in @stretches() {
    if first <= at < first + shelf.stretches.size {
      identical(stretch, shelf.stretches[at - first])
        and @limit_of(at) == shelf.limit_of(at - first)
    } else {
      stretch.end <= shelf.start or shelf.end <= stretch.start
    }
  }

  @lies_around(index)
  if index + 1 < @shelves.size { divide_at(@shelves[index + 1..], 0) }
}

// Whether two rows differ only in one shelf, which has the same edges in each.
spec fn differ_at(before: [Shelf], after: [Shelf], index: Int) -> Bool {
  0 <= index < before.size
    and after.size == before.size
    and identical(after[..index], before[..index])
    and identical(after[index + 1..], before[index + 1..])
    and after[index].start == before[index].start
    and after[index].end == before[index].end
}

proof fn Layout.is_held_on(self, index: Int, comb: Comb) {
  require 0 <= index < @shelves.size, @shelves[index].start <= comb.start < @shelves[index].end
  claim @holds(comb) == @shelves[index].holds(comb)

  @lies_around(index)
}

// A comb that's between a stretch's start and its limit can only meet that stretch's combs.
proof fn Layout.meets_only(self, at: Int, comb: Comb) {
  spec stretch = @stretches()[at]

  require 0 <= at < @stretches().size, stretch.start <= comb.start, comb.end() <= @limit_of(at)

  claim every other in stretch.combs { @holds(other) }
  claim every other: Comb {
    if @holds(other) { stretch.combs.has(other) or comb.is_apart_from(other) }
  }
}

// A comb that starts on a shelf can join a stretch just if it can on that shelf.
proof fn Layout.joins_on(self, index: Int, comb: Comb, alignment: Alignment, leeway: Leeway) {
  require 0 <= index < @shelves.size, @shelves[index].start <= comb.start < @shelves[index].end
  claim @can_join(comb, alignment, leeway) == @shelves[index].can_join(comb, alignment, leeway)

  shelf = @shelves[index]
  @has_limits_of(index)
  prove every i, stretch in shelf.stretches {
    if stretch.allows(comb, leeway, shelf.limit_of(i)) {
      (every other in stretch.combs { comb.is_apart_from(other) }) == every other: Comb {
        if @holds(other) { comb.is_apart_from(other) }
      }
    }
  } by {
    @meets_only(stretches_on(@shelves[..index]).size + i, comb)
  }
}

proof fn Layout.has_places_of(
  self,
  index: Int,
  pattern: Pattern,
  alignment: Alignment,
  leeway: Leeway,
) {
  require 0 <= index < @shelves.size
  claim if @shelves[index].has_place(pattern, alignment, leeway) {
    @has_place(pattern, alignment, leeway)
  }

  prove every start: Offset {
    if @shelves[index].can_join(Comb { start, pattern }, alignment, leeway) {
      @can_join(Comb { start, pattern }, alignment, leeway)
    }
  } by {
    @joins_on(index, Comb { start, pattern }, alignment, leeway)
  }
}

// Whether the shelf has too little room for the request's size, or for its span.
spec fn lacks_room(shelf: Shelf, attempt: Attempt) -> Bool {
  Attempt { pattern, leeway, .. } = attempt
  shelf.is_under(purpose_of(leeway), pattern.size() - 1)
    or (leeway is not :inside and shelf.is_under(overhang_of(pattern), pattern.span() - 1))
}

// The shelves up to `untried` are dead ends, and those from there up to `to` have too little room.
proof fn Layout.passes_shelves(self, from: Int, untried: Int, to: Int, attempt: Attempt) {
  spec pattern = attempt.pattern

  require 0 <= from <= to < @shelves.size, untried >= 0
  require every i in from..untried { @hints.dead_ends.has(attempt, i) }
  require every i in untried..to { lacks_room(@shelves[i], attempt) }
  decreases to - from

  claim every i in from..to {
    not @shelves[i].has_place(pattern, attempt.alignment, attempt.leeway)
  }

  claim every start in @shelves[from].start..@shelves[to].start {
    not @can_join(Comb { start, pattern }, attempt.alignment, attempt.leeway)
  }

  if from < to {
    @passes_shelves(from + 1, untried, to, attempt)
    if from >= untried {
      if @shelves[from].is_under(purpose_of(attempt.leeway), pattern.size() - 1) {
        @shelves[from].is_too_full(pattern, attempt.alignment, attempt.leeway)
      } else {
        @shelves[from].is_too_short(pattern, attempt.alignment, attempt.leeway)
      }
    }

    prove not @shelves[from].has_place(pattern, attempt.alignment, attempt.leeway)
    prove every start in @shelves[from].start..@shelves[from].end {
      not @can_join(Comb { start, pattern }, attempt.alignment, attempt.leeway)
    } by {
      @joins_on(from, Comb { start, pattern }, attempt.alignment, attempt.leeway)
    }
  }
}

proof fn Layout.joins_as(self, before: Layout) {
  require @is_same_as(before)
  claim @bounds() == before.bounds() and every comb: Comb { @holds(comb) == before.holds(comb) }
  claim every comb: Comb {
    every alignment: Alignment {
      every leeway: Leeway {
        @can_join(comb, alignment, leeway) == before.can_join(comb, alignment, leeway)
      }
    }
  }
}

// A step that found nothing leaves the next with the same places, and the same results.
proof fn Layout.places_as(self, before: Layout, pattern: Pattern, alignment: Alignment) {
  require @is_same_as(before)
  claim every comb: Comb { @holds(comb) == before.holds(comb) }
  claim @has_hole(pattern, alignment) == before.has_hole(pattern, alignment)
  claim every leeway: Leeway {
    @has_place(pattern, alignment, leeway) == before.has_place(pattern, alignment, leeway)
  }

  claim every after: Layout {
    every comb: Comb {
      (if is_added(self, after, comb) { is_added(before, after, comb) })
        and (if is_opened_lowest(self, after, comb, alignment) {
          is_opened_lowest(before, after, comb, alignment)
        })
        and every leeway: Leeway {
          if is_joined_lowest(self, after, comb, alignment, leeway) {
            is_joined_lowest(before, after, comb, alignment, leeway)
          }
        }
    }
  }

  @joins_as(before)
  prove every comb: Comb {
    @can_open(comb, alignment) == before.can_open(comb, alignment)
  }

  prove every index in 0..@stretches().size { @limit_of(index) == before.limit_of(index) }
}

proof fn Layout.follows_join(
  self,
  after: Layout,
  index: Int,
  wanted: Wanted,
  leeway: Leeway,
  found: Comb?,
) {
  require differ_at(@shelves, after.shelves, index)
  require after.shelves[index].has_joined(@shelves[index], wanted, leeway, found)
  claim every start in @shelves[index].start..(found?.start else @shelves[index].end) {
    not @can_join(Comb { start, pattern: wanted.pattern }, wanted.alignment, leeway)
  } by {
    @joins_on(index, Comb { start, pattern: wanted.pattern }, wanted.alignment, leeway)
  }

  claim if found is some(comb) {
    @can_join(comb, wanted.alignment, leeway)
      and is_added(self, after, comb)
      and after.has_grown(self, comb)
  } else {
    after.is_same_as(self)
  }

  @lies_around(index)
  after.lies_around(index)
  @has_limits_of(index)
  if found is some(comb) { @joins_on(index, comb, wanted.alignment, leeway) }
}

// A comb that starts on a shelf can open a stretch just if it can on that shelf.
proof fn Layout.opens_where(self, index: Int, comb: Comb, alignment: Alignment) {
  require 0 <= index < @shelves.size, @shelves[index].start <= comb.start < @shelves[index].end
  claim @can_open(comb, alignment) == @shelves[index].can_open(comb, alignment)

  @lies_around(index)
}

proof fn Layout.passes_narrow_shelves(self, to: Int, pattern: Pattern, alignment: Alignment) {
  require 0 <= to < @shelves.size
  require every i in 0..to { @shelves[i].is_under(:open(alignment), pattern.span() - 1) }
  claim every start in 0..@shelves[to].start { not @can_open(Comb { start, pattern }, alignment) }

  if to > 0 {
    @passes_narrow_shelves(to - 1, pattern, alignment)
    prove every start in @shelves[to - 1].start..@shelves[to - 1].end {
      not @can_open(Comb { start, pattern }, alignment)
    } by {
      @opens_where(to - 1, Comb { start, pattern }, alignment)
      @shelves[to - 1].is_too_narrow(Comb { start, pattern }, alignment)
    }
  }
}

proof fn Layout.opens_on(self, index: Int, pattern: Pattern, alignment: Alignment) {
  require 0 <= index < @shelves.size
  require every i in 0..index { @shelves[i].is_under(:open(alignment), pattern.span() - 1) }
  claim every start in 0..@shelves[index].end {
    @can_open(Comb { start, pattern }, alignment)
      == @shelves[index].can_open(Comb { start, pattern }, alignment)
  } by {
    @passes_narrow_shelves(index, pattern, alignment)
    if start >= @shelves[index].start { @opens_where(index, Comb { start, pattern }, alignment) }
  }
}

proof fn Layout.follows_open(
  self,
  after: Layout,
  index: Int,
  slot: Size,
  comb: Comb,
  alignment: Alignment,
) {
  require differ_at(@shelves, after.shelves, index), @can_open(comb, alignment)
  require after.shelves[index].has_opened(@shelves[index], slot, comb)
  claim is_added(self, after, comb) and after.has_opened(self, comb)

  @lies_around(index)
  after.lies_around(index)
  at = stretches_on(@shelves[..index]).size + slot
  prove identical(after.stretches().without(at), @stretches())
  prove identical(after.stretches()[at], after.shelves[index].stretches[slot])
  prove after.bounds().without(at) == @bounds()
  after.has_limits_of(index)
  prove after.limit_of(at) == after.shelves[index].limit_of(slot)
}

proof fn Layout.follows_remove(self, after: [Shelf], index: Int, comb: Comb) {
  require differ_at(@shelves, after, index), @shelves[index].holds(comb)
  require after[index].has_removed(@shelves[index], comb)
  claim every other: Comb {
    (any stretch in stretches_on(after) { stretch.combs.has(other) })
      == (@holds(other) and other != comb)
  }

  claim every now in stretches_on(after) {
    any was in @stretches() { now.follows_free(was, comb) }
  }

  @lies_around(index)
  divide_at(after, index)
}

// No stretch starts within a freed comb's span, so one of the steps has its old place.
proof fn Layout.takes_back(self, before: Layout, comb: Comb, alignment: Alignment) {
  require before.holds(comb), @follows_free(before, comb), @size == before.size
  require every other: Comb { @holds(other) == (before.holds(other) and other != comb) }
  require comb.start % alignment == 0
  claim @has_room(comb.pattern, alignment)

  prove every now in @stretches() { now.start <= comb.start or comb.end() <= now.start }
  prove every other: Comb {
    if @holds(other) { comb.is_apart_from(other) }
  }

  prove comb.end() <= @size and comb == Comb { start: comb.start, pattern: comb.pattern }

  if @stretches().find_where(now => now.start <= comb.start < now.end) is some(at) {
    leeway: Leeway = if comb.end() <= @stretches()[at].end { :inside } else { :anywhere }
    prove @stretches()[at].allows(comb, leeway, @limit_of(at))
  }
}

// A comb can be resized just if it can on its shelf.
proof fn Layout.resizes_on(self, index: Int, comb: Comb, resized: Comb) {
  require 0 <= index < @shelves.size, @shelves[index].holds(comb), resized.start == comb.start
  claim @can_resize(comb, resized) == @shelves[index].can_resize(comb, resized)

  shelf = @shelves[index]
  @has_limits_of(index)
  prove (any at, stretch in @stretches() {
    stretch.combs.has(comb) and resized.end() <= @limit_of(at)
  })
    == any i, stretch in shelf.stretches {
      stretch.combs.has(comb) and resized.end() <= shelf.limit_of(i)
    }

  prove every i, stretch in shelf.stretches {
    if stretch.combs.has(comb) and resized.end() <= shelf.limit_of(i) {
      (every other in stretch.combs { other == comb or resized.is_apart_from(other) })
        == every other: Comb {
          if @holds(other) and other != comb { resized.is_apart_from(other) }
        }
    }
  } by {
    @meets_only(stretches_on(@shelves[..index]).size + i, resized)
  }
}

proof fn Layout.follows_swap(self, after: Layout, index: Int, comb: Comb, resized: Comb) {
  require differ_at(@shelves, after.shelves, index), @shelves[index].holds(comb)
  require resized.start == comb.start,
    after.shelves[index].has_resized(@shelves[index], comb, resized)
  claim after.follows_resize(self, resized)

  (shelf, first) = (@shelves[index], stretches_on(@shelves[..index]).size)
  prove shelf.start <= resized.start < shelf.end
  @differs_only_on(after, index)
  @has_limits_of(index)
}

// A change to one shelf leaves the other shelves' stretches where they were.
proof fn Layout.differs_only_on(self, after: Layout, index: Int) {
  spec shelf = after.shelves[index]
  spec first = stretches_on(@shelves[..index]).size

  require differ_at(@shelves, after.shelves, index),
    shelf.stretches.size == @shelves[index].stretches.size

  claim after.stretches().size == @stretches().size
  claim every at, now in after.stretches() {
    identical(
      now,
      if first <= at < first + shelf.stretches.size {
        shelf.stretches[at - first]
      } else {
        @stretches()[at]
      },
    )
  }

  @lies_around(index)
  after.lies_around(index)
}

proof fn Layout.holds_swapped(self, after: Layout, index: Int, comb: Comb, resized: Comb) {
  require differ_at(@shelves, after.shelves, index), @shelves[index].holds(comb)
  require after.shelves[index].has_resized(@shelves[index], comb, resized)
  claim every other: Comb {
    after.holds(other) == (other == resized or (@holds(other) and other != comb))
  } by {
    if @shelves[index].start <= other.start < @shelves[index].end {
      after.is_held_on(index, other)
    } else {
      prove not @shelves[index].holds(other) and not after.shelves[index].holds(other)
      @lies_around(index)
      after.lies_around(index)
    }
  }
}
