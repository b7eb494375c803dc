// When the dead ends are true of the shelves. None of this is compiled.

part of dead_ends

pub spec fn DeadEnds.has(self, attempt: Attempt, index: Int) -> Bool {
  @marks.get(attempt) is some(marks) and marks.get(index) == true
}

pub spec fn DeadEnds.are_true_of(self, shelves: [Shelf]) -> Bool {
  every attempt: Attempt {
    every index, shelf in shelves {
      if @has(attempt, index) {
        not shelf.has_place(attempt.pattern, attempt.alignment, attempt.leeway)
      }
    }
  }
}
