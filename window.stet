// The combs in a range that's short enough for the sieve, cut off at its edges.

import ./columns { Columns, max_range }
import ./comb { Comb, Offset, are_apart, is_in_any, is_in_order }
import ./goal { is_lowest_fit }
import ./lanes { Lanes }
import ./search_by_sieve
import ./sieve { Sieve }

// A comb that crosses an edge is in up to three pieces, since the edge may cut one of its runs.
pub type Window {
  pub readonly start: Offset,
  pub readonly end: Offset,
  pieces: List<Comb> = [],
  columns: Columns,
}
  claim @end - @start <= max_range and @columns.base == @start and @columns.combs == @pieces
  claim is_in_order(@pieces) and are_apart(@pieces)
  claim every piece in @pieces { @start <= piece.start and piece.end() <= @end }

pub spec fn Window.has(self, byte: Int) -> Bool { is_in_any(@pieces, byte) }

// Whether it has just the combs' bytes, within its range.
pub spec fn Window.shows(self, combs: [Comb]) -> Bool {
  every byte in @start..@end { @has(byte) == is_in_any(combs, byte) }
}

pub fn Window.new(start: Offset, end: Offset, combs: [Comb]) -> Window {
  proved require end - start <= max_range, are_apart(combs)
  claim never panics
  claim result.start == start and result.end == end and result.shows(combs)

  var window = Window { start, end, columns: Columns(start, []) }
  for done, comb in combs {
    invariant window.start == start and window.end == end and window.shows(combs[..done])

    window.insert(comb)
  }

  window
}

pub fn Window.insert(edit self, comb: Comb) {
  proved require every byte in @start..@end { not (comb.has(byte) and @has(byte)) }
  claim never panics
  claim @start == old @start and @end == old @end
  claim every byte in @start..@end { @has(byte) == ((old self).has(byte) or comb.has(byte)) }

  var from = @start
  while comb.first_piece(from, @end) is some(piece) {
    invariant @start == old @start and @end == old @end and @start <= from
    invariant every byte in @start..@end {
      @has(byte) == ((old self).has(byte) or (byte < from and comb.has(byte)))
    }

    decreases @end - from

    @insert_piece(piece)
    from = piece.end()
  }
}

fn Window.insert_piece(edit self, piece: Comb) {
  proved require @start <= piece.start, piece.end() <= @end
  proved require every byte in @start..@end { not (piece.has(byte) and @has(byte)) }
  claim never panics
  claim @start == old @start and @end == old @end
  claim every byte: Int { @has(byte) == ((old self).has(byte) or piece.has(byte)) }

  prove every other in @pieces { other.is_apart_from(piece) and other.start != piece.start } by {
    prove piece.has(piece.start) and other.has(other.start)
  }

  index = @pieces.partition_point(other => other.start < piece.start)
  @pieces.insert(index, piece)
  @columns.insert(index, piece)
}

// Returns false if it doesn't have the comb's pieces, and is then of no further use.
pub fn Window.remove(edit self, comb: Comb) -> Bool {
  claim never panics
  claim @start == old @start and @end == old @end
  claim if result {
    every byte in @start..@end { @has(byte) == ((old self).has(byte) and not comb.has(byte)) }
  }

  var from = @start
  while comb.first_piece(from, @end) is some(piece) {
    invariant every byte in @start..@end {
      @has(byte) == ((old self).has(byte) and not (byte < from and comb.has(byte)))
    }

    decreases @end - from

    if not @remove_piece(piece) { return false }
    from = piece.end()
  }

  true
}

fn Window.remove_piece(edit self, piece: Comb) -> Bool {
  claim never panics
  claim @start == old @start and @end == old @end
  claim if result {
    every byte: Int { @has(byte) == ((old self).has(byte) and not piece.has(byte)) }
  }

  index = @pieces.partition_point(other => other.start < piece.start)
  if @pieces.get(index) != piece { return false }
  _ = @pieces.remove(index)
  @columns.remove(index)
  true
}

// Searches among the combs that it shows.
pub fn Window.lowest_fit(
  self,
  edit sieve: Sieve,
  lanes: Lanes,
  combs: ProofOnly<List<Comb>>,
  from: Offset,
  to: Offset,
) -> Offset? {
  proved require @shows(combs), @start <= from, to <= @end
  claim terminates
  claim never panics except ["deep recursion"]
  claim is_lowest_fit(result, lanes.pattern, lanes.alignment, combs, from, to) by {
    prove every at in from..=to - lanes.pattern.span() {
      if lanes.pattern.is_blocked(at, @pieces) { lanes.pattern.is_blocked(at, combs) }
    } by {
      is_blocked_alike(Comb { start: at, pattern: lanes.pattern }, @pieces, combs)
    }
  }

  search_by_sieve.lowest_fit(edit sieve, lanes, @pieces, @columns, from, to)
}

// A candidate is blocked by any combs that have the same bytes within its span.
proof fn is_blocked_alike(candidate: Comb, these: [Comb], those: [Comb]) {
  require every byte in candidate.start..candidate.end() {
    is_in_any(these, byte) == is_in_any(those, byte)
  }

  claim if candidate.pattern.is_blocked(candidate.start, these) {
    candidate.pattern.is_blocked(candidate.start, those)
  }

  prove every byte: Int {
    every other in those {
      if candidate.has(byte) and other.has(byte) { candidate.pattern.meets(candidate.start, other) }
    }
  } by {
    candidate.shared_byte_meets(other, byte)
  }

  prove every other in these {
    if candidate.pattern.meets(candidate.start, other) { not candidate.is_apart_from(other) }
  } by {
    candidate.meeting_shares_a_byte(other)
  }
}
