// Why a distant comb blocks the range that it's said to. None of this is compiled.

part of distant

// A place on the circle, after some steps less some whole laps.
spec data Point { steps: Int, laps: Int }

spec fn Point.place(self, step: Int, modulus: Int) -> Int { @steps * step - @laps * modulus }

// Whether one of the first `runs` points is less than `width` behind this place.
spec fn is_covered(step: Int, modulus: Int, width: Int, runs: Int, place: Int) -> Bool {
  opaque

  any point: Point {
    0 <= point.steps < runs and 0 <= place - point.place(step, modulus) < width
  }
}

// Whether `on` goes some steps on and `back` some steps back, and each moves up by at most `width`.
spec fn are_short_moves(step: Int, modulus: Int, width: Int, on: Point, back: Point) -> Bool {
  on.steps >= 1
    and back.steps <= -1
    and 0 < on.place(step, modulus) <= width
    and 0 < back.place(step, modulus) <= width
}

// From any point, one of the two moves leads to another. So they lead to just behind any place.
proof fn moves_cover(
  step: Int,
  modulus: Int,
  width: Int,
  on: Point,
  back: Point,
  from: Point,
  place: Int,
) {
  require are_short_moves(step, modulus, width, on, back)
  require 0 <= from.steps < on.steps - back.steps, from.place(step, modulus) <= place
  decreases place - from.place(step, modulus)
  claim is_covered(step, modulus, width, on.steps - back.steps, place)

  if place - from.place(step, modulus) >= width {
    move = if from.steps + back.steps >= 0 { back } else { on }
    next = Point { steps: from.steps + move.steps, laps: from.laps + move.laps }
    moves_cover(step, modulus, width, on, back, next, place)
  }
}

proof fn first_point_covers(step: Int, modulus: Int, width: Int, place: Int) {
  require 1 <= modulus <= width
  claim is_covered(step, modulus, width, 1, place)

  point = Point { steps: 0, laps: -place.floor_div(modulus) }
  prove 0 <= place - point.place(step, modulus) < width
  unfold is_covered(step, modulus, width, 1, place)
}

// The pattern meets a comb if it overlaps enough of its runs to cover the circle of its own stride.
proof fn meets_when_covered(mine: Pattern, at: Int, other: Comb, runs: Int) {
  spec (step, width, lead) = (other.pattern.stride, mine.width(other), mine.lead(at, other))
  spec reach = mine.count * mine.stride

  require 1 <= runs <= other.pattern.count, runs * step <= reach + mine.stride - width
  require (runs - 1) * step + width - reach
    <= lead
    < (other.pattern.count - runs) * step + mine.stride
  require every place: Int { is_covered(step, mine.stride, width, runs, place) }
  require -4 * max_size <= at <= 4 * max_size

  claim mine.meets(at, other)

  first = if lead < mine.stride { 0 } else { (lead - mine.stride) / step + 1 }
  place = lead - first * step
  prove is_covered(step, mine.stride, width, runs, place)
  prove every point: Point {
    if 0 <= point.steps < runs and 0 <= place - point.place(step, mine.stride) < width {
      mine.meets(at, other)
    }
  } by {
    mine.meets_by_runs(at, other, point.laps, first + point.steps)
  }
}
