// The definitions and lemmas behind the claims about combs. None of this is compiled.

part of comb

pub spec fn Comb.has(self, byte: Int) -> Bool {
  @start <= byte < @start + (@pattern.count - 1) * @pattern.stride + @pattern.run
    and (byte - @start) % @pattern.stride < @pattern.run
}

pub spec fn Comb.is_apart_from(self, other: Comb) -> Bool {
  every byte: Int { not (@has(byte) and other.has(byte)) }
}

// Whether both runs exist, and overlap.
pub spec fn Collision.is_between(self, a: Comb, b: Comb) -> Bool {
  a_run = a.start + @mine * a.pattern.stride
  b_run = b.start + @theirs * b.pattern.stride
  0 <= @mine < a.pattern.count
    and 0 <= @theirs < b.pattern.count
    and a_run < b_run + b.pattern.run
    and b_run < a_run + a.pattern.run
}

// A point in `first_landing`'s walk, after some steps and some whole laps.
spec data Landing { steps: Int, laps: Int }

spec fn Landing.is_on(self, offset: Int, step: Int, modulus: Int, width: Int, reach: Int) -> Bool {
  @steps >= 0 and @steps * step <= reach and 0 <= offset + @steps * step - @laps * modulus < width
}

// The same landing, in the smaller problem whose steps are this one's laps.
spec fn Landing.as_laps(self, offset: Int, step: Int, modulus: Int, width: Int) -> Landing {
  require step > 0

  Landing {
    steps: @laps - 1,
    laps: @steps - (modulus - offset + width - 1) / step - (@laps - 1) * (modulus / step),
  }
}

// Which run a byte is in, or comes after.
spec fn Comb.row_of(self, byte: Int) -> Int { (byte - @start) / @pattern.stride }

// The landing in `collision`'s walk that stands for a byte that's in both combs.
spec fn landing_at(a: Comb, b: Comb, byte: Int, first: Int, offset: Int) -> Landing {
  Landing { steps: a.row_of(byte) - first, laps: b.row_of(byte) - offset / b.pattern.stride }
}

// A lap that the smaller problem finds does have a landing, at its first step.
proof fn lap_lands(offset: Int, step: Int, modulus: Int, width: Int, laps: Int, steps: Int) {
  require 1 <= width <= offset < modulus, step > 0, laps >= 0
  require ((modulus - offset + width - 1) % step + laps * (modulus % step)) % step < width
  require (steps - 1) * step < modulus - offset + laps * modulus <= steps * step
  claim (offset + steps * step) % modulus < width

  inner = (modulus - offset + width - 1) % step + laps * (modulus % step)
  landed = (modulus - offset + width - 1) / step + laps * (modulus / step) + inner / step
  prove landed * step == modulus - offset + laps * modulus + width - 1 - inner % step
}

// Whole strides don't change a remainder by their divisor, so only a byte's place in each run does.
proof fn shared_byte_is_in_step(a: Comb, b: Comb, divisor: Length, byte: Int) {
  require a.pattern.stride % divisor == 0, b.pattern.stride % divisor == 0

  spec gap = (a.start - b.start).floor_mod(divisor)
  claim if a.has(byte) and b.has(byte) { gap < b.pattern.run or gap > divisor - a.pattern.run }

  if a.has(byte) and b.has(byte) {
    (in_a, in_b) = ((byte - a.start) % a.pattern.stride, (byte - b.start) % b.pattern.stride)
    a_laps = a.row_of(byte) * (a.pattern.stride / divisor)
    b_laps = b.row_of(byte) * (b.pattern.stride / divisor)
    laps = b_laps - a_laps - (a.start - b.start).floor_div(divisor)
    prove gap == laps * divisor + in_b - in_a
  }
}
