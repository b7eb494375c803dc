// The sieve counts in 32 bits, so it sees a stretch through windows of up to 1 GiB. Nearly every
// stretch needs just one.

part proofs/windows

import ./columns { Columns, max_range }
import ./comb { Comb, Offset, are_apart, is_in_any, is_in_order, max_size }
import ./goal { is_lowest_fit }
import ./lanes { Lanes }
import ./search_by_sieve
import ./sieve { Sieve }

// A window is two steps long. So it holds any pattern that starts in its first half, and spans no
// more than a step. Tests make it small.
pub type Step = Int where 1 <= it <= max_range / 2

// Where a window starts, and whether it's on the whole of a stretch that's short enough for one.
pub data Frame { start: Offset, is_whole: Bool }

// A window is made when it's first needed, and then kept up to date.
pub type Windows { pub readonly step: Step, windows: List<Window> = [] }

pub fn Windows.new(step: Step = max_range / 2) -> Windows {
  claim every combs: List<Comb> { result.show(combs) }

  Windows { step }
}

pub fn Windows.count(self) -> Size { @windows.size }

// Sieves the positions from `from` on, in the window that has this frame's start.
pub inline fn Windows.lowest_fit(
  edit self,
  edit sieve: Sieve,
  lanes: Lanes,
  combs: [Comb],
  frame: Frame,
  from: Offset,
  to: Offset,
) -> Offset? {
  proved require is_in_order(combs), are_apart(combs), @show(combs)
  proved require frame.start <= from, to <= frame.start + 2 * @step, frame.suits(combs, to)
  claim terminates
  claim never panics except ["deep recursion"]
  claim @show(combs) and @step == old @step
  claim is_lowest_fit(result, lanes.pattern, lanes.alignment, combs, from, to)

  index = @open(frame, combs)
  @windows[index].lowest_fit(edit sieve, lanes, combs, from, to)
}

// Returns the index of the window with this frame's start.
inline fn Windows.open(edit self, frame: Frame, combs: [Comb]) -> Size {
  spec frame_end = min(frame.start + 2 * (old @step), max_size)

  proved require are_apart(combs), @show(combs), frame.suits(combs, frame_end)
  claim never panics
  claim @show(combs) and @step == old @step and result < @windows.size
  claim @windows[result].start == frame.start and @windows[result].end == frame_end

  (start, end) = (frame.start, min(frame.start + 2 * @step, max_size))
  if @windows.find_where(window => window.start == start and window.end == end) is some(index) {
    return index
  }

  @windows.push(Window(frame, end, combs))
  @windows.size - 1
}

// Follows a comb's insertion among the combs, at this index.
pub fn Windows.insert(edit self, combs: ProofOnly<List<Comb>>, index: Size, comb: Comb) {
  spec after = combs[..index] + [comb] + combs[index..]

  proved require index <= combs.size, @show(combs)
  proved require every other in combs { comb.is_apart_from(other) }
  claim never panics
  claim @show(after)

  @windows.retain(window => window.can_take(comb))
  for done, edit window in @windows {
    invariant every i, each in @windows {
      if i < done { each.shows(after) } else { each.shows(combs) and each.can_take(comb) }
    }

    window.insert(combs, index, comb)
  }
}

pub fn Windows.remove(edit self, combs: ProofOnly<List<Comb>>, index: Size, comb: Comb) {
  proved require combs.get(index) == comb, are_apart(combs), @show(combs)
  claim never panics
  claim @show(combs.without(index))

  for done in 0..@windows.size {
    invariant every i, each in @windows {
      if i < done { each.shows(combs.without(index)) } else { each.shows(combs) }
    }

    if not @windows[done].remove(combs, index, comb) { return @windows.clear() }
  }
}

// The columns of the combs in a range, which are cut off at its edges. A comb that crosses one is
// in up to three `pieces`, since the edge may cut one of its runs.
//
// A window on a whole stretch cuts nothing, so it has no pieces and uses the stretch's own list.
// Keeping a second list in order would make a change to a busy stretch take up to 50% longer.
type Window { start: Offset, end: Offset, columns: Columns, pieces: List<Comb>? }
  claim @end - @start <= max_range and @columns.base == @start
  claim if @pieces is some(pieces) {
    @columns.combs == pieces
      and is_in_order(pieces)
      and are_apart(pieces)
      and every piece in pieces { @start <= piece.start and piece.end() <= @end }
  }

fn Window.new(frame: Frame, end: Offset, combs: [Comb]) -> Window {
  proved require end - frame.start <= max_range, are_apart(combs), frame.suits(combs, end)
  claim never panics
  claim result.start == frame.start and result.end == end and result.shows(combs)

  start = frame.start
  if frame.is_whole {
    return Window { start, end, columns: Columns(start, combs), pieces: none }
  }

  var window = Window { start, end, columns: Columns(start, []), pieces: [] }
  for done, comb in combs {
    invariant window.shows(combs[..done])

    window.insert_pieces(comb)
  }

  window
}

// A window on a whole stretch is dropped when a comb outgrows it.
fn Window.can_take(self, comb: Comb) -> Bool {
  @pieces is not none or (@start <= comb.start and comb.end() <= @end)
}

inline fn Window.insert(edit self, combs: ProofOnly<List<Comb>>, index: Size, comb: Comb) {
  proved require index <= combs.size, @shows(combs), @can_take(comb)
  proved require every other in combs { comb.is_apart_from(other) }
  claim never panics
  claim @shows(combs[..index] + [comb] + combs[index..])

  if @pieces is none { @columns.insert(index, comb) } else { @insert_pieces(comb) }
}

// Returns false if it doesn't have the comb's pieces, and is then of no further use.
inline fn Window.remove(edit self, combs: ProofOnly<List<Comb>>, index: Size, comb: Comb) -> Bool {
  proved require combs.get(index) == comb, are_apart(combs), @shows(combs)
  claim never panics
  claim if result { @shows(combs.without(index)) }

  if @pieces is not none { return @remove_pieces(comb) }
  @columns.remove(index)
  true
}

// Searches among the combs that it shows.
inline fn Window.lowest_fit(
  self,
  edit sieve: Sieve,
  lanes: Lanes,
  combs: [Comb],
  from: Offset,
  to: Offset,
) -> Offset? {
  proved require is_in_order(combs), @shows(combs), @start <= from, to <= @end
  claim terminates
  claim never panics except ["deep recursion"]
  claim is_lowest_fit(result, lanes.pattern, lanes.alignment, combs, from, to) by {
    prove every at in from..=to - lanes.pattern.span() {
      if lanes.pattern.is_blocked(at, @columns.combs) { lanes.pattern.is_blocked(at, combs) }
    } by {
      is_blocked_alike(Comb { start: at, pattern: lanes.pattern }, @columns.combs, combs)
    }
  }

  shown = if @pieces is some(pieces) { pieces[..] } else { combs }
  search_by_sieve.lowest_fit(edit sieve, lanes, shown, @columns, from, to)
}

fn Window.insert_pieces(edit self, comb: Comb) {
  proved require @pieces is not none
  proved require every byte in @start..@end { not (comb.has(byte) and @has(byte)) }
  claim never panics
  claim @start == old @start and @end == old @end and @pieces is not none
  claim every byte in @start..@end { @has(byte) == ((old self).has(byte) or comb.has(byte)) }

  var from = @start
  while comb.first_piece(from, @end) is some(piece) {
    invariant @start == old @start and @end == old @end and @start <= from and @pieces is not none
    invariant every byte in @start..@end {
      @has(byte) == ((old self).has(byte) or (byte < from and comb.has(byte)))
    }

    decreases @end - from

    @insert_piece(piece)
    from = piece.end()
  }
}

fn Window.insert_piece(edit self, piece: Comb) {
  proved require @pieces is not none, @start <= piece.start, piece.end() <= @end
  proved require every byte in @start..@end { not (piece.has(byte) and @has(byte)) }
  claim never panics
  claim @start == old @start and @end == old @end and @pieces is not none
  claim every byte: Int { @has(byte) == ((old self).has(byte) or piece.has(byte)) }

  edit pieces = @pieces else panic("only a window with pieces is given another")
  prove every other in pieces { other.is_apart_from(piece) and other.start != piece.start } by {
    prove piece.has(piece.start) and other.has(other.start)
  }

  index = pieces.partition_point(other => other.start < piece.start)
  pieces.insert(index, piece)
  @columns.insert(index, piece)
}

fn Window.remove_pieces(edit self, comb: Comb) -> Bool {
  claim never panics
  claim @start == old @start and @end == old @end and (@pieces is none) == (old @pieces is none)
  claim if result {
    every byte in @start..@end { @has(byte) == ((old self).has(byte) and not comb.has(byte)) }
  }

  var from = @start
  while comb.first_piece(from, @end) is some(piece) {
    invariant every byte in @start..@end {
      @has(byte) == ((old self).has(byte) and not (byte < from and comb.has(byte)))
    }

    decreases @end - from

    if not @remove_piece(piece) { return false }
    from = piece.end()
  }

  true
}

fn Window.remove_piece(edit self, piece: Comb) -> Bool {
  claim never panics
  claim @start == old @start and @end == old @end and (@pieces is none) == (old @pieces is none)
  claim if result {
    every byte: Int { @has(byte) == ((old self).has(byte) and not piece.has(byte)) }
  }

  edit pieces = @pieces else return false
  index = pieces.partition_point(other => other.start < piece.start)
  if pieces.get(index) != piece { return false }
  _ = pieces.remove(index)
  @columns.remove(index)
  true
}
