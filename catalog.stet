// Remembers how much room each shelf has at most, so that a request passes those with too little.

import ./ceilings { Ceilings, unknown }
import ./shelf { Purpose, Shelf }

// Each purpose that's kept costs some memory, and some time whenever a shelf gains room. Forgetting
// one just costs a search.
const capacity = 1024

// A purpose has no ceilings yet for the shelves that were added at the end since its last search.
pub type Catalog { ceilings: Map<Purpose, Ceilings> = Map() }

pub fn Catalog.new() -> Catalog { Catalog {} }

// Returns the first shelf from `from` on that has `need` bytes of room, or else the last shelf.
// That one isn't measured, so a layout with just one pays nothing for its catalog.
pub fn Catalog.first_with_room(
  edit self,
  shelves: [Shelf],
  from: Size,
  purpose: Purpose,
  need: Int,
) -> Size {
  last = shelves.size - 1
  if from == last { return last }
  if @ceilings.size >= capacity and not @ceilings.has(purpose) { @ceilings.clear() }
  edit ceilings = @ceilings.get_or_insert(purpose, Ceilings())
  while ceilings.values.size < last { ceilings.insert(ceilings.values.size, unknown) }

  var index = ceilings.first_reaching(from, need)
  while index < last {
    room = shelves[index].room_below(need, purpose) else return index
    ceilings.set(index, room)
    index = ceilings.first_reaching(index + 1, need)
  }

  last
}

// Follows a change that may have given one of a shelf's slots more room. One that only takes room
// away needs no call.
pub fn Catalog.raise(edit self, shelves: [Shelf], index: Size, slot: Size) {
  for purpose, edit ceilings in @ceilings {
    if index >= ceilings.values.size { continue }
    room = shelves[index].room_at(slot, purpose)
    if room > ceilings.values[index] { ceilings.set(index, room) }
  }
}

// Follows a shelf's insertion at this index.
pub fn Catalog.insert(edit self, index: Size) {
  for _, edit ceilings in @ceilings {
    if index < ceilings.values.size { ceilings.insert(index, unknown) }
  }
}

pub fn Catalog.remove(edit self, index: Size) {
  for _, edit ceilings in @ceilings {
    if index < ceilings.values.size { ceilings.remove(index) }
  }
}
