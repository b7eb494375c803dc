// What a layout remembers about its shelves, so that a request can pass those with no place for it.
// Both records go by a shelf's index, so they follow each shelf that changes, comes or goes.

import ./catalog { Catalog }
import ./dead_ends { Attempt, DeadEnds }
import ./shelf { Purpose, Shelf }

pub data Hints { catalog: Catalog = Catalog(), dead_ends: DeadEnds = DeadEnds() }

pub spec fn Hints.are_true_of(self, shelves: [Shelf]) -> Bool {
  @catalog.is_true_of(shelves) and @dead_ends.are_true_of(shelves)
}

// Whether what's remembered for this index is true of the shelf.
pub spec fn Hints.suit(self, index: Int, shelf: Shelf) -> Bool {
  (every purpose: Purpose { shelf.is_under(purpose, @catalog.ceiling(purpose, index)) })
    and every attempt: Attempt {
      if @dead_ends.has(attempt, index) {
        not shelf.has_place(attempt.pattern, attempt.alignment, attempt.leeway)
      }
    }
}

// Follows a change to the shelf at this index. `gained` is the slot that may now have more room, if
// there is one.
pub inline fn Hints.shelf_changed(edit self, shelves: [Shelf], index: Size, gained: Size?) {
  proved require index < shelves.size, (gained else 0) <= shelves[index].stretches.size
  claim never panics
  claim every other: Size {
    every shelf: Shelf {
      if other != index and (old self).suit(other, shelf) { @suit(other, shelf) }
    }
  }

  claim every was: Shelf {
    now = shelves[index]
    if (old self).suit(index, was)
        and if gained is some(slot) {
          now.has_gained_only(was, slot)
        } else {
          now.has_no_more_room(was)
        } {
      @suit(index, now)
    }
  }

  if gained is some(slot) { @catalog.raise(shelves, index, slot) }
  @dead_ends.forget(index)
}

pub inline fn Hints.shelf_came(edit self, index: Size) {
  claim never panics
  claim every at: Size {
    every shelf: Shelf {
      if at == index or (old self).suit(at - Int(at > index), shelf) { @suit(at, shelf) }
    }
  }

  @catalog.insert(index)
  @dead_ends.insert(index)
}

pub inline fn Hints.shelf_went(edit self, index: Size) {
  claim never panics
  claim every at: Size {
    every shelf: Shelf {
      if (old self).suit(at + Int(at >= index), shelf) { @suit(at, shelf) }
    }
  }

  @catalog.remove(index)
  @dead_ends.remove(index)
}
