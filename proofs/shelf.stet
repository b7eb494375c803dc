// What a shelf holds and has room for, and the lemmas behind its claims. None of this is compiled.

part of shelf

pub spec fn Shelf.holds(self, comb: Comb) -> Bool {
  any stretch in @stretches { stretch.combs.has(comb) }
}

// Whether the comb is aligned, and fits one of the stretches with that leeway.
pub spec fn Shelf.can_join(self, comb: Comb, alignment: Alignment, leeway: Leeway) -> Bool {
  comb.start % alignment == 0
    and any index, stretch in @stretches { stretch.fits(comb, leeway, @limit_of(index)) }
}

pub spec fn Shelf.has_place(self, pattern: Pattern, alignment: Alignment, leeway: Leeway) -> Bool {
  opaque

  any start: Offset { @can_join(Comb { start, pattern }, alignment, leeway) }
}

// Whether the comb is aligned, and lies on the shelf but wholly outside its stretches.
pub spec fn Shelf.can_open(self, comb: Comb, alignment: Alignment) -> Bool {
  comb.start % alignment == 0
    and @start <= comb.start
    and comb.end() <= @end
    and every stretch in @stretches { comb.end() <= stretch.start or stretch.end <= comb.start }
}

// Whether no slot has more room than the ceiling.
pub spec fn Shelf.is_under(self, purpose: Purpose, ceiling: Int) -> Bool {
  opaque

  every slot in 0..@stretches.size + 1 { @room_at(slot, purpose) <= ceiling }
}

// Whether every ceiling that was true `before` still is.
pub spec fn Shelf.has_no_more_room(self, before: Shelf) -> Bool {
  every purpose: Purpose {
    every ceiling: Offset {
      if before.is_under(purpose, ceiling) { @is_under(purpose, ceiling) }
    }
  }
}

// The same, of every ceiling that's high enough for this slot.
pub spec fn Shelf.has_gained_only(self, before: Shelf, slot: Size) -> Bool {
  slot <= @stretches.size and every purpose: Purpose {
    every ceiling: Offset {
      if before.is_under(purpose, ceiling) {
        @is_under(purpose, max(ceiling, @room_at(slot, purpose)))
      }
    }
  }
}

// Whether every request that had no place `before` still has none.
pub spec fn Shelf.has_no_more_places(self, before: Shelf) -> Bool {
  every pattern: Pattern {
    every alignment: Alignment {
      every leeway: Leeway {
        if @has_place(pattern, alignment, leeway) { before.has_place(pattern, alignment, leeway) }
      }
    }
  }
}

// Whether the request took the lowest place that the leeway allows, or had none and changed
// nothing.
pub spec fn Shelf.has_joined(
  self,
  before: Shelf,
  wanted: Wanted,
  leeway: Leeway,
  found: Comb?,
) -> Bool {
  @stretches.size == before.stretches.size
    and (every index, was in before.stretches {
      now = @stretches[index]
      if found is some(comb) {
        now.start == was.start and now.end == was.end_with(comb, before.limit_of(index))
      } else {
        now.is_same_as(was)
      }
    })
    and (every start in 0..(found?.start else max_size + 1) {
      not before.can_join(Comb { start, pattern: wanted.pattern }, wanted.alignment, leeway)
    })
    and if found is some(comb) {
      comb.pattern == wanted.pattern
        and before.can_join(comb, wanted.alignment, leeway)
        and every other: Comb { @holds(other) == (other == comb or before.holds(other)) }
    }
}

// Whether there's one more stretch than `before`, which is at the slot and holds just the comb.
pub spec fn Shelf.has_opened(self, before: Shelf, slot: Size, comb: Comb) -> Bool {
  slot < @stretches.size
    and identical(@stretches.without(slot), before.stretches)
    and @stretches[slot].combs == [comb]
    and @stretches[slot].start == comb.start
    and @stretches[slot].end
      == min(comb.start + comb.pattern.count * comb.pattern.stride, @hole_end(slot + 1))
}

// Whether just the comb has gone, and just its stretch may have been cut back.
pub spec fn Shelf.has_removed(self, before: Shelf, comb: Comb) -> Bool {
  (every other: Comb { @holds(other) == (before.holds(other) and other != comb) })
    and every now in @stretches {
      any was in before.stretches { now.follows_free(was, comb) }
    }
}

// Whether the resized comb stays within its stretch's limit, and meets no comb but its old self.
pub spec fn Shelf.can_resize(self, comb: Comb, resized: Comb) -> Bool {
  any index, stretch in @stretches {
    stretch.combs.has(comb)
      and resized.end() <= @limit_of(index)
      and every other in stretch.combs { other == comb or resized.is_apart_from(other) }
  }
}

// Whether just the comb has been swapped, and just its stretch's end may have moved.
pub spec fn Shelf.has_resized(self, before: Shelf, comb: Comb, resized: Comb) -> Bool {
  @stretches.size == before.stretches.size
    and (every index, was in before.stretches {
      @stretches[index].follows_resize(was, resized, before.limit_of(index))
    })
    and every other: Comb {
      @holds(other) == (other == resized or (before.holds(other) and other != comb))
    }
}

// Swapping a comb in its own stretch leaves the others as they should be.
proof fn Shelf.follows_swap(self, before: Shelf, index: Size, comb: Comb, resized: Comb) {
  spec was = before.stretches[index]

  require index < before.stretches.size, @stretches.size == before.stretches.size
  require every i, now in @stretches { i == index or identical(now, before.stretches[i]) }
  require was.combs.has(comb), resized.start == comb.start
  require @stretches[index].follows_resize(was, resized, before.limit_of(index))
  require every other: Comb {
    @stretches[index].combs.has(other)
      == (other == resized or (was.combs.has(other) and other != comb))
  }

  claim @has_resized(before, comb, resized)
}

// A shelf with too little room has no place for a pattern.
pub proof fn Shelf.is_too_full(self, pattern: Pattern, alignment: Alignment, leeway: Leeway) {
  require @is_under(purpose_of(leeway), pattern.size() - 1)
  claim not @has_place(pattern, alignment, leeway)

  prove every index, stretch in @stretches {
    every start: Offset {
      not stretch.fits(Comb { start, pattern }, leeway, @limit_of(index))
    }
  } by {
    stretch.has_bytes_for(Comb { start, pattern }, leeway, @limit_of(index))
  }
}

// Nor has one where its span can't run from a stretch into a hole.
pub proof fn Shelf.is_too_short(self, pattern: Pattern, alignment: Alignment, leeway: Leeway) {
  require leeway is not :inside, @is_under(overhang_of(pattern), pattern.span() - 1)
  claim not @has_place(pattern, alignment, leeway)

  prove every index, stretch in @stretches {
    every start: Offset {
      not stretch.fits(Comb { start, pattern }, leeway, @limit_of(index))
    }
  } by {
    stretch.has_bytes_for(Comb { start, pattern }, leeway, @limit_of(index))
    stretch.clears_last_run(Comb { start, pattern }, leeway, @limit_of(index))
  }
}

// Nothing can start in a stretch that has no unused bytes.
proof fn Shelf.passes_full_stretches(self, wanted: Wanted, leeway: Leeway) {
  claim every index, stretch in @stretches {
    if stretch.spare() == 0 {
      stretch.has_floor(wanted, leeway, @limit_of(index), max_size + 1)
    }
  } by {
    prove every start: Offset {
      not stretch.fits(Comb { start, pattern: wanted.pattern }, leeway, @limit_of(index))
    } by {
      stretch.has_bytes_for(Comb { start, pattern: wanted.pattern }, leeway, @limit_of(index))
    }
  }
}

pub proof fn Shelf.is_too_narrow(self, comb: Comb, alignment: Alignment) {
  require @is_under(:open(alignment), comb.pattern.span() - 1)
  claim not @can_open(comb, alignment)

  slot = @stretches.find_where(stretch => stretch.end > comb.start) else @stretches.size
  prove @room_at(slot, :open(alignment)) < comb.pattern.span()
}
