// The geometry of evenly spaced runs of bytes: which bytes they cover, and whether two sets of them
// share one.

part proofs/comb, proofs/meeting

// No list is longer than this, so neither is a region.
pub const max_size = 1 << 48

pub type Offset = Int where 0 <= it <= max_size
pub type Length = Int where 1 <= it <= max_size
pub type Alignment = Int where it >= 1

// `count` runs of `run` bytes, each of which starts `stride` bytes after the one before it.
pub data Pattern { run: Length, stride: Length, count: Length }
  where run <= stride and (count - 1) * stride + run <= max_size

// The distance from the first byte to just past the last, gaps included.
pub fn Pattern.span(self) -> Length { (@count - 1) * @stride + @run }

// How many bytes the runs hold.
pub fn Pattern.size(self) -> Length { @count * @run }

// How many bytes are between one run and the next. A single run has no gaps.
pub fn Pattern.gap(self) -> Offset {
  if @count == 1 { 0 } else { @stride - @run }
}

// A pattern at a position.
pub data Comb { start: Offset, pattern: Pattern }

pub fn Comb.end(self) -> Int { @start + @pattern.span() }

// Where the gap after the last run ends.
pub fn Comb.reach(self) -> Int {
  claim result == @start + @pattern.count * @pattern.stride

  @end() + @pattern.stride - @pattern.run
}

// Whether the other comb is this one, but for its count.
pub spec fn Comb.is_resized_from(self, other: Comb) -> Bool {
  @start == other.start
    and @pattern.run == other.pattern.run
    and @pattern.stride == other.pattern.stride
}

// The runs that this comb has beyond the other, if it has more.
pub fn Comb.runs_beyond(self, other: Comb) -> Comb? {
  proved require @is_resized_from(other), @end() <= max_size
  claim never panics
  claim (result is none) == (@pattern.count <= other.pattern.count)
  claim if result is some(rest) { rest.end() == @end() }
  claim every byte: Int {
    (result is some(rest) and rest.has(byte)) == (@has(byte) and not other.has(byte))
  }

  count = @pattern.count - other.pattern.count
  if count <= 0 { return none }
  Comb { start: other.reach(), pattern: Pattern { ..@pattern, count } }
}

// The first of its bytes from `from` up to `to`, as whole runs or else as part of one.
pub fn Comb.first_piece(self, from: Offset, to: Offset) -> Comb? {
  claim never panics
  claim if result is some(piece) {
    from <= piece.start
      and piece.end() <= to
      and every byte in from..piece.end() { piece.has(byte) == @has(byte) }
  } else {
    every byte in from..to { not @has(byte) }
  }

  if max(@start, from) >= min(@end(), to) { return none }
  Pattern { run, stride, count } = @pattern
  passed = if from < @start + run { 0 } else { (from - @start - run) / stride + 1 }
  start = @start + passed * stride
  if from <= start <= to - run {
    whole = min(count - passed, (to - run - start) / stride + 1)
    return Comb { start, pattern: Pattern { run, stride, count: whole } }
  }

  size = min(start + run, to) - max(start, from)
  if size <= 0 { return none }
  Comb { start: max(start, from), pattern: Pattern { run: size, stride: size, count: 1 } }
}

// Whether the combs' remainders by a common divisor of their strides keep them apart. That's
// quicker to test than `collision`, and is how most neighbors miss each other.
pub inline fn Comb.is_out_of_step(self, other: Comb, divisor: Length) -> Bool {
  proved require @pattern.stride % divisor == 0, other.pattern.stride % divisor == 0
  claim if result { @is_apart_from(other) }

  gap = (@start - other.start).floor_mod(divisor)
  prove every byte: Int {
    if @has(byte) and other.has(byte) { gap < other.pattern.run or gap > divisor - @pattern.run }
  } by {
    shared_byte_is_in_step(self, other, divisor, byte)
  }

  other.pattern.run <= gap <= divisor - @pattern.run
}

// Returns the range of positions in which the pattern meets the comb wherever the two are in step,
// which is where their remainders by `divisor`, their strides' greatest, are close. It's none
// unless both last for the strides' least common multiple. A single run can be given any stride.
//
// They have to overlap by more than a slack, since only from there up is every multiple of the
// divisor a sum of multiples of the strides. `Probe.cast` has this rule in vector form.
pub inline fn Pattern.blocked_in_step(
  self,
  other: Comb,
  their_stride: Length,
  divisor: Length,
) -> (Int, Int)? {
  spec strides = Strides { mine: @stride, theirs: their_stride, divisor }

  proved require strides.is_valid()
  proved require other.pattern.count == 1 or their_stride == other.pattern.stride
  claim never panics
  claim if result is some((from, until)) {
    -max_size <= from <= 2 * max_size and -max_size <= until <= other.end()
  }

  claim if result is some((from, until)) {
    every at in from..until {
      if @is_in_step(at, other, divisor) { @meets(at, other) }
    }
  }

  var slack = 0
  if their_stride != @stride {
    (my_runs, their_runs) = (their_stride / divisor, @stride / divisor)
    if @count < my_runs or other.pattern.count < their_runs { return none }
    slack = (my_runs - 1) * @stride + divisor - their_stride
  }

  (from, until) = (other.start + slack - @span() + 1, other.end() - slack)
  prove every at in from..until {
    if @is_in_step(at, other, divisor) { @meets(at, other) }
  } by {
    @meets_in_step(at, other, strides)
  }

  (from, until)
}

// Two runs that share a byte, each by its index in its own comb.
pub data Collision { mine: Int, theirs: Int }

// Finds the first of this comb's runs that meets the other comb, and the last of the other's runs
// that it meets. The time that it takes is logarithmic in the strides, whatever the counts are.
pub fn Comb.collision(self, other: Comb) -> Collision? {
  claim if result is none { @is_apart_from(other) }
  claim if result is some(hit) { hit.is_between(self, other) }

  mine = @pattern
  theirs = other.pattern

  // Runs are measured by their last byte, from the other comb's start. Only those from `first` on
  // reach that start, and only those within `reach` of the first begin before the other's end.
  lead = @start + mine.run - 1 - other.start
  first = if lead >= 0 { 0 } else { (-lead).ceil_div(mine.stride) }
  offset = lead + first * mine.stride
  reach = min((mine.count - 1 - first) * mine.stride, theirs.span() + mine.run - 2 - offset)
  width = mine.run + theirs.run - 1

  // Any shared byte shows up as a landing, so if there's none, the combs are apart.
  prove every byte: Int {
    if @has(byte) and other.has(byte) {
      reach >= 0
        and landing_at(self, other, byte, first, offset)
          .is_on(offset % theirs.stride, mine.stride, theirs.stride, width, reach)
    }
  }

  if reach < 0 { return none }
  steps = try first_landing(offset % theirs.stride, mine.stride, theirs.stride, width, reach)
  row = (offset + steps * mine.stride) / theirs.stride
  Collision { mine: first + steps, theirs: min(row, theirs.count - 1) }
}

// Returns the first comb with an index in `from..to` that the candidate collides with.
pub fn find_collision(candidate: Comb, combs: [Comb], from: Size, to: Size) -> (Size, Collision)? {
  proved require is_in_order(combs), to <= combs.size
  claim if result is some(found) {
    found.0 < to and found.1.is_between(candidate, combs[found.0])
  } else {
    every index in from..to { candidate.is_apart_from(combs[index]) }
  }

  (start, end, stride) = (candidate.start, candidate.end(), candidate.pattern.stride)
  for index in from..to {
    other = combs[index]
    if other.start >= end { break }
    if other.end() <= start { continue }
    if candidate.is_out_of_step(other, stride.gcd(other.pattern.stride)) { continue }
    if candidate.collision(other) is some(hit) { return (index, hit) }
  }

  none
}

// Counts the runs that come before the first with a byte at a multiple of `alignment`.
pub fn Comb.runs_before_multiple(self, alignment: Length) -> Offset {
  claim never panics except ["deep recursion"]
  claim result <= @pattern.count
  claim result > 0 or @start.round_up(alignment) < @start + @pattern.run
  claim every byte: Int {
    if @has(byte) and byte < @start + result * @pattern.stride { byte % alignment != 0 }
  }

  // A run has a multiple if its last byte is less than its length past one.
  Pattern { run, stride, count } = @pattern
  (last, reach) = (@start + run - 1, (count - 1) * stride)
  prove every byte: Int {
    if @has(byte) and byte % alignment == 0 {
      Landing { steps: @row_of(byte), laps: byte / alignment - last / alignment }.is_on(
        last % alignment,
        stride,
        alignment,
        run,
        reach,
      )
    }
  }

  first_landing(last % alignment, stride, alignment, run, reach) else count
}

// Walks around a circle of `modulus` points from `offset`, `step` at a time and at most `reach` in
// all. Returns the number of steps to the first landing on a point below `width`.
//
// This is Euclid's algorithm. Each lap starts `modulus % step` earlier than the one before, so
// finding the first lap that lands there is the same problem on a circle of `step` points.
fn first_landing(offset: Int, step: Int, modulus: Int, width: Int, reach: Int) -> Int? {
  require 0 <= offset < modulus, step >= 0, width >= 1, reach >= 0
  proved require modulus <= max_size, step <= max_size, width <= 2 * max_size, reach <= max_size
  decreases step.bit_width() + modulus.bit_width() + Int(step > modulus)
  claim never panics except ["deep recursion"]
  claim if result is some(steps) { steps >= 0 and steps * step <= reach }
  claim if result is some(steps) { (offset + steps * step) % modulus < width }
  claim every landing: Landing {
    if landing.is_on(offset, step, modulus, width, reach) {
      result is some(steps) and steps <= landing.steps
    }
  }

  if offset < width { return 0 }
  if step == 0 or step == modulus or offset + reach < modulus { return none }

  to_next_lap = modulus - offset
  spare_laps = (reach - to_next_lap) / modulus
  drift = modulus % step

  // Any landing here is also one in the smaller problem, so none is missed.
  spec next_offset = (to_next_lap + width - 1) % step
  prove every landing: Landing {
    if landing.is_on(offset, step, modulus, width, reach) {
      landing.as_laps(offset, step, modulus, width)
        .is_on(next_offset, drift, step, width, spare_laps * drift)
    }
  }

  // Two levels down, the modulus is less than half of this one, so the recursion is shallow.
  prove step > modulus or 2 * drift < modulus
  laps = try first_landing((to_next_lap + width - 1) % step, drift, step, width, spare_laps * drift)
  steps = (to_next_lap + laps * modulus).ceil_div(step)
  proof lap_lands(offset, step, modulus, width, laps, steps)
  if steps * step <= reach { steps } else { none }
}
