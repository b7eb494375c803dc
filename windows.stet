// Lets the sieve search a stretch that's too long for its 32 bits, a window at a time.

import ./columns { max_range }
import ./comb { Comb, Offset, are_apart, is_in_order, max_size }
import ./goal { is_lowest_fit }
import ./lanes { Lanes }
import ./sieve { Sieve }
import ./window { Window }

// A window starts at a multiple of the step, and is two steps long. So it holds any pattern that
// starts in its first half, and spans no more than a step. Tests make it small.
pub type Step = Int where 1 <= it <= max_range / 2

// A window is made when it's first needed.
pub type Windows { pub readonly step: Step, pub readonly windows: List<Window> = [] }

pub fn Windows.new(step: Step = max_range / 2) -> Windows {
  claim every combs: List<Comb> { result.show(combs) }

  Windows { step }
}

pub spec fn Windows.show(self, combs: [Comb]) -> Bool {
  every window in @windows { window.shows(combs) }
}

// Sieves the positions from `from` on, in the window that begins at `start`.
pub fn Windows.lowest_fit(
  edit self,
  edit sieve: Sieve,
  lanes: Lanes,
  combs: [Comb],
  start: Offset,
  from: Offset,
  to: Offset,
) -> Offset? {
  proved require is_in_order(combs), are_apart(combs), @show(combs)
  proved require start <= from, to <= start + 2 * @step
  claim terminates
  claim never panics except ["deep recursion"]
  claim @show(combs) and @step == old @step
  claim is_lowest_fit(result, lanes.pattern, lanes.alignment, combs, from, to)

  index = @open(start, combs)
  @windows[index].lowest_fit(edit sieve, lanes, proof_only(combs), from, to)
}

// Returns the index of the window with this start.
fn Windows.open(edit self, start: Offset, combs: [Comb]) -> Size {
  proved require are_apart(combs), @show(combs)
  claim never panics
  claim @show(combs) and @step == old @step and result < @windows.size
  claim @windows[result].start == start and @windows[result].end == min(start + 2 * @step, max_size)

  end = min(start + 2 * @step, max_size)
  if @windows.find_where(window => window.start == start and window.end == end) is some(index) {
    return index
  }

  @windows.push(Window(start, end, combs))
  @windows.size - 1
}

// Follows a comb's insertion among the combs, at this index.
pub fn Windows.insert(edit self, combs: ProofOnly<List<Comb>>, index: Size, comb: Comb) {
  spec after = combs[..index] + [comb] + combs[index..]

  proved require index <= combs.size, @show(combs)
  proved require every other in combs { comb.is_apart_from(other) }
  claim never panics
  claim @show(after)

  for done, edit window in @windows {
    invariant every i, each in @windows {
      if i < done { each.shows(after) } else { each.shows(combs) }
    }

    window.insert(comb)
  }
}

pub fn Windows.remove(edit self, combs: ProofOnly<List<Comb>>, index: Size, comb: Comb) {
  proved require combs.get(index) == comb, are_apart(combs), @show(combs)
  claim never panics
  claim @show(combs.without(index))

  for done in 0..@windows.size {
    invariant every i, each in @windows {
      if i < done { each.shows(combs.without(index)) } else { each.shows(combs) }
    }

    if not @windows[done].remove(comb) { return @windows.clear() }
  }
}
