// When a catalog is true of the shelves. None of this is compiled.

part of catalog

pub spec fn Catalog.ceiling(self, purpose: Purpose, index: Int) -> Offset {
  if @ceilings.get(purpose) is some(ceilings) {
    ceilings.values.get(index) else unknown
  } else {
    unknown
  }
}

pub spec fn Catalog.is_true_of(self, shelves: [Shelf]) -> Bool {
  every purpose: Purpose {
    every index, shelf in shelves { shelf.is_under(purpose, @ceiling(purpose, index)) }
  }
}
