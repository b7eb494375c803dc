// Works out where a comb blocks its lanes, when its stride has little in common with the pattern's.

part proofs/distant

import ./comb { Comb, Length, Pattern, max_size }
import ./lanes { Lanes, Period, max_period }

// Returns a range of positions in which the comb blocks every lane that it ever meets, if that's
// simple to say. For a single run, those are all the lanes. `divisor` is the two strides' greatest.
pub fn blocked_range(lanes: Lanes, other: Comb, divisor: Period) -> (Int, Int)? {
  proved require other.pattern.stride <= max_period
  proved require lanes.pattern.count == 1 or divisor == lanes.stride.gcd(other.pattern.stride)
  claim never panics
  claim if result is some((from, until)) {
    -4 * max_size <= from <= 4 * max_size and -4 * max_size <= until <= other.end() + max_period
  }

  claim if result is some((from, until)) {
    every at in from..until {
      if lanes.pattern.count == 1 or lanes.pattern.is_in_step(at, other, divisor) {
        lanes.pattern.meets(at, other)
      }
    }
  }

  (mine, theirs) = (lanes.pattern, other.pattern)

  // Two runs collide at `width` positions in a row.
  width = mine.run + theirs.run - 1
  if mine.count == 1 {
    prove every at in other.start - mine.run + 1..other.end() {
      if width >= theirs.stride { mine.meets(at, other) }
    } by {
      mine.meets_by_ranges(at, other, (0, 0), (0, theirs.count - 1))
    }

    return if width >= theirs.stride { (other.start - mine.run + 1, other.end()) } else { none }
  }

  if width <= divisor { return mine.blocked_in_step(other, theirs.stride, divisor) }

  // The runs are wider than the divisor, so they meet in every lane, and well within a period. The
  // pattern has to overlap enough of the comb's runs for that, wherever it starts.
  runs = runs_to_cover(theirs.stride, lanes.stride, width)
  reach = mine.span() - mine.run + mine.stride
  if runs > theirs.count { return none }
  slack = (runs - 1) * theirs.stride
  if slack + theirs.stride > reach + mine.stride - width { return none }
  (from, until) =
    (other.start + slack + theirs.run - reach, other.end() - slack + mine.stride - width)
  prove every at in from..until { mine.meets(at, other) } by {
    meets_when_covered(mine, at, other, runs)
  }

  (from, until)
}

// Returns a number of points, `step` apart on a circle of `modulus`, that leaves no gap wider than
// `width`, which is at least the two numbers' greatest common divisor.
//
// This is Euclid's algorithm. With `ups + downs` points, every gap is either `up` or `down` wide.
fn runs_to_cover(step: Length, modulus: Period, width: Int) -> Int {
  proved require step.gcd(modulus) <= width
  claim never panics
  claim 1 <= result <= modulus
  claim every place: Int { is_covered(step, modulus, width, result, place) }

  if modulus <= width {
    prove every place: Int { is_covered(step, modulus, width, 1, place) } by {
      first_point_covers(step, modulus, width, place)
    }

    return 1
  }

  var up = step % modulus, down = modulus - up, ups = 1, downs = 1

  // These are the moves that go up by `up` and by `down`. One goes some steps on, and one goes
  // back.
  spec var by_up = Point { steps: 1, laps: step / modulus }
  spec var by_down = Point { steps: -1, laps: -1 - step / modulus }
  while max(up, down) > width {
    invariant up >= 1
      and down >= 1
      and ups >= 1
      and downs >= 1
      and ups * down + downs * up == modulus
    invariant by_up.place(step, modulus) == up and by_down.place(step, modulus) == down
    invariant (by_up.steps == ups and by_down.steps == -downs)
      or (by_up.steps == -ups and by_down.steps == downs)
    invariant every d: Period {
      if up % d == 0 and down % d == 0 { step % d == 0 and modulus % d == 0 }
    }

    decreases up + down

    if up == down {
      panic("the gaps only get equal at the divisor, which is narrow enough")
    }

    if up < down {
      (up, down, ups, downs) = (down, up, downs, ups)
      spec was_up = by_up
      spec by_up = by_down
      spec by_down = was_up
    }

    times = (up - max(down, width)).ceil_div(down)
    up -= times * down
    ups += times * downs
    spec by_up = Point {
      steps: by_up.steps - times * by_down.steps,
      laps: by_up.laps - times * by_down.laps,
    }

    prove every d: Period {
      if up % d == 0 and down % d == 0 { (up + times * down) % d == 0 }
    }
  }

  spec (on, back) = if by_up.steps > 0 { (by_up, by_down) } else { (by_down, by_up) }
  prove every place: Int { is_covered(step, modulus, width, ups + downs, place) } by {
    moves_cover(
      step,
      modulus,
      width,
      on,
      back,
      Point { steps: 0, laps: -place.floor_div(modulus) },
      place,
    )
  }

  ups + downs
}
