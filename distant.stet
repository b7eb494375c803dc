// Works out where a comb blocks its lanes, when its stride has little in common with the pattern's.

import ./comb { Comb, Length }
import ./lanes { Lanes, Period }

// Returns a range of positions in which the comb blocks every lane that it ever meets, if that's
// simple to say. For a single run, those are all the lanes. `divisor` is the two strides' greatest.
pub fn blocked_range(lanes: Lanes, other: Comb, divisor: Period) -> (Int, Int)? {
  (mine, theirs) = (lanes.pattern, other.pattern)

  // Two runs collide at `width` positions in a row.
  width = mine.run + theirs.run - 1
  if mine.count == 1 {
    return if width >= theirs.stride { (other.start - mine.run + 1, other.end()) } else { none }
  }

  // This is the rule that `shadows` follows, for any length of slack.
  if width <= divisor {
    (my_runs, their_runs) = (theirs.stride / divisor, lanes.stride / divisor)
    if mine.count < my_runs or theirs.count < their_runs { return none }
    slack = (theirs.stride - divisor) * (their_runs - 1)
    return (other.start - mine.span() + 1 + slack, other.end() - slack)
  }

  // The runs are wider than the divisor, so they meet in every lane, and well within a period. The
  // pattern has to overlap enough of the comb's runs for that, wherever it starts.
  runs = runs_to_cover(theirs.stride, lanes.stride, width)
  reach = mine.span() - mine.run + mine.stride
  if runs > theirs.count { return none }
  slack = (runs - 1) * theirs.stride
  if slack + theirs.stride > reach + mine.stride - width { return none }
  (other.start + slack + theirs.run - reach, other.end() - slack + mine.stride - width)
}

// Returns a number of points, `step` apart on a circle of `modulus`, that leaves no gap wider than
// `width`, which is at least the two numbers' greatest common divisor.
//
// This is Euclid's algorithm. With `ups + downs` points, every gap is either `up` or `down` wide.
fn runs_to_cover(step: Length, modulus: Period, width: Int) -> Int {
  if modulus <= width { return 1 }
  var up = step % modulus, down = modulus - up, ups = 1, downs = 1
  while max(up, down) > width {
    invariant up >= 0 and down >= 0
    decreases up + down

    if up == down {
      panic("the gaps only get equal at the divisor, which is narrow enough")
    }

    if up < down { (up, down, ups, downs) = (down, up, downs, ups) }
    times = (up - max(down, width)).ceil_div(down)
    up -= times * down
    ups += times * downs
  }

  ups + downs
}
