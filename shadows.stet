// Works out which positions 16 combs block, all at once and without visiting their runs.
//
// Two combs can only collide if their starts have close remainders by their strides' greatest
// common divisor. They then do, if each lasts for the least common multiple, and they overlap by
// more than a slack of `multiple + divisor` less both strides. That's because every multiple of the
// divisor from the slack up is a sum of multiples of the two strides.
//
// Fractions and inverses are meant to wrap. The other wrapping operators never do, since a position
// is within 2^30 of 0 and a common multiple is under 2^27, and they keep guards out of the vectors.

part proofs/factors, proofs/shadows

import masks
import ./columns {
  has_twos, max_range, run_of, stands_for, stride_of, trailing_zeros_are_twos, twos_of,
}
import ./comb { Comb, Length, Strides, multiple_is_exact, sum_is_multiple }
import ./lanes { Lanes, Scene, max_period }

// A comb blocks some lanes from position `from` up to `until`. To find which without dividing, a
// remainder by the divisor is kept as a fraction of 2^32. A lane is blocked if
// `phase + lane * step` is at most `width`.
pub data Shadow { from: Int, until: Int, phase: u32, step: u32, width: u32 }

// The width of a shadow that blocks every lane.
pub const solid = u32.max_value()

// The shadows of a batch of combs. `from` and `until` only hold for those with a bit in `close`.
pub data Shadows {
  from: [i32; 16] = [0; 16],
  until: [i32; 16] = [0; 16],
  phase: [u32; 16] = [0; 16],
  step: [u32; 16] = [0; 16],
  width: [u32; 16] = [0; 16],
  divisor: [u32; 16] = [1; 16],
  close: u16 = 0,
}

pub inline fn Shadows.at(self, k: masks.Lane16) -> Shadow {
  Shadow { from: @from[k], until: @until[k], phase: @phase[k], step: @step[k], width: @width[k] }
}

// A comb with more slack than this isn't close, since `distant` may find it a longer range.
const short_slack = 2048

// An odd number divides x just if `x * inverse` wraps to at most `most`, and that's the quotient.
type Factor { odd: u32, inverse: u32, most: u32 }
  claim @odd % 2 == 1 and @odd * @inverse % word == 1 and @most == u32.max_value() / @odd

fn Factor.new(odd: u32) -> Factor {
  proved require odd % 2 == 1
  claim never panics
  claim result.odd == odd

  // Each of Newton's steps doubles the number of bits that are right, from 3.
  var inverse = odd
  for step in 0..4 {
    // The error is a multiple of this, and each step squares it.
    spec unit = [8, 64, 4096, 1 << 24, word][step]

    invariant (odd * inverse - 1) % unit == 0

    proof newton_step(odd, inverse, unit)
    inverse = inverse *% (2 -% odd *% inverse)
  }

  Factor { odd, inverse, most: u32.max_value() / odd }
}

// The pattern that's being placed, in the form that `cast` needs.
pub type Probe {
  stride: u32 = 0,
  twos: u32 = 0,
  reciprocal: u32 = 0,
  // The stride's odd divisors above 1, from the smallest up.
  factors: List<Factor> = [],
  alignment: u32 = 0,
  run: u32 = 0,
  count: u32 = 0,
  span: i32 = 0,
  // The remainder by the stride of the first run's last byte, in lane 0.
  lead: u32 = 0,
}
  claim @stride == 0 or (@stride <= max_period and @reciprocal == u32.max_value() / @stride)
  claim @stride == 0 or (has_twos(@stride, @twos) and are_factors_of(@factors, @stride))

pub fn Probe.new() -> Probe { Probe {} }

// Gets ready for a pattern whose lane 0 is at `first`.
pub fn Probe.aim(edit self, lanes: Lanes, first: Size) {
  proved require lanes.pattern.span() <= max_range, first <= max_range
  claim never panics
  claim @is_aimed(lanes, first)

  if @stride != u32(lanes.stride) { @factorize(u32(lanes.stride)) }
  @alignment = u32(lanes.alignment)
  @span = i32(lanes.pattern.span())
  @lead = u32((first + lanes.pattern.run - 1) % lanes.stride)

  // These are only compared with divisors of strides, so more would make no difference.
  @run = u32(min(lanes.pattern.run, max_period))
  @count = u32(min(lanes.pattern.count, max_period))
}

pub spec fn Probe.is_aimed(self, lanes: Lanes, first: Int) -> Bool {
  @stride == lanes.stride
    and @alignment == lanes.alignment
    and @span == lanes.pattern.span()
    and @span <= max_range
    and @lead == (first + lanes.pattern.run - 1) % lanes.stride
    and @run == min(lanes.pattern.run, max_period)
    and @count == min(lanes.pattern.count, max_period)
}

fn Probe.factorize(edit self, stride: u32) {
  proved require 1 <= stride <= max_period
  claim never panics
  claim @stride == stride

  (@stride, @twos, @reciprocal) = (stride, u32(stride.trailing_zeros()), u32.max_value() / stride)
  odd_part = stride >> @twos
  prove odd_part == stride / (1 << @twos) and odd_part * (1 << @twos) == stride
  list_factors(odd_part, edit @factors)

  prove every odd in 3..=Int(stride) {
    if odd % 2 == 1 and stride % odd == 0 { is_listed(@factors, odd) }
  } by {
    odd_ignores_twos(odd, odd_part, @twos)
    prove odd <= odd_part
  }
}

// Finds the divisors up to the square root, and then the rest by dividing by those.
fn list_factors(whole: u32, edit factors: List<Factor>) {
  proved require whole % 2 == 1, whole <= max_period
  claim never panics
  claim are_factors_of(factors, whole)

  factors.clear()
  root = Int(whole.isqrt())
  for odd in 3..=root by 2 {
    invariant every factor in factors {
      3 <= factor.odd < odd and factor.odd <= root and whole % factor.odd == 0
    }

    invariant every less in 3..odd {
      if less % 2 == 1 and whole % less == 0 { is_listed(factors, less) }
    }

    if whole % u32(odd) == 0 { factors.push(Factor(u32(odd))) }
  }

  spec small = factors

  for index in reverse 0..factors.size { factors.push(Factor(whole / factors[index].odd)) }

  proof mirrored_factors(whole, root, small, factors)
  if whole > 1 { factors.push(Factor(whole)) }
}

pub inline fn Probe.cast(
  self,
  starts: [i32; 16],
  ends: [i32; 16],
  shapes: [u32; 16],
  edit shadows: Shadows,
) {
  proved require @stride > 0, 1 <= @span <= max_range, 1 <= @run <= max_period
  claim never panics
  claim every k in 0..16 { @gives(starts[k], ends[k], shapes[k], shadows, k) }

  // A single run has no stride of its own, so it takes the pattern's.
  mine = @stride
  var theirs = [u32(0); 16]
  for k in 0..16 {
    invariant every j in 0..k { theirs[j] == @stride_for(shapes[j]) }

    theirs[k] = if stride_of(shapes[k]) == 0 { mine } else { stride_of(shapes[k]) }
  }

  (divisor, my_runs, unit) = @divisors(theirs, shapes)

  // If the pattern is a single run, it meets one of theirs however few they have.
  var slack = [i32(0); 16], too_short = [i32(0); 16]
  for k in 0..16 {
    invariant every j in 0..k {
      if is_split(theirs[j], divisor[j], my_runs[j], unit[j]) {
        slack[j] == my_runs[j] * @stride + divisor[j] - @stride - theirs[j]
          and too_short[j] == if @count == 1 { 0 } else { my_runs[j] * @stride - theirs[j] }
          and -(1 << 28) <= slack[j] <= 1 << 28
      }
    }

    beyond = my_runs[k] *% mine -% theirs[k]
    slack[k] = i32.wrap(beyond +% divisor[k] -% mine)
    too_short[k] = if @count == 1 { 0 } else { i32.wrap(beyond) }
  }

  shadows.close = masks.bitmask_x16(k => {
    (my_runs[k] <= @count)
      & (ends[k] -% starts[k] > too_short[k])
      & (theirs[k] <= max_period)
      & (slack[k] <= short_slack)
  })

  // Adding half a unit to the phase keeps rounding errors from reaching the next remainder. They
  // grow with the position, so that's first brought below twice the stride.
  var from = [i32(0); 16], until = [i32(0); 16]
  var phase = [u32(0); 16], step = [u32(0); 16], width = [u32(0); 16]
  for k in 0..16 {
    invariant every j in 0..k {
      if @can_read(starts[j], ends[j], shapes[j]) {
        from[j] == starts[j] + slack[j] + 1 - @span
          and until[j] == ends[j] - slack[j]
          and @gives_lanes(starts[j], run_of(shapes[j]), divisor[j], phase[j], step[j], width[j])
      }
    }

    from[k] = starts[k] +% slack[k] +% (1 -% @span)
    until[k] = ends[k] -% slack[k]
    start = u32.wrap(starts[k])
    remainder = start -% u32((u64(start) * u64(@reciprocal)) >> 32) *% mine
    phase[k] = (@lead -% remainder) *% unit[k] +% (unit[k] >> 1)
    step[k] = @alignment *% unit[k]
    meeting = run_of(shapes[k]) +% (@run -% 1)
    width[k] = if meeting >= divisor[k] { solid } else { meeting *% unit[k] }
    proof if @can_read(starts[k], ends[k], shapes[k]) {
      @wrapping_is_harmless(starts[k], remainder, run_of(shapes[k]), divisor[k], unit[k])
    }
  }

  (shadows.from, shadows.until, shadows.divisor) = (from, until, divisor)
  (shadows.phase, shadows.step, shadows.width) = (phase, step, width)
  prove every k in 0..16 { @gives(starts[k], ends[k], shapes[k], shadows, k) } by {
    if @can_read(starts[k], ends[k], shapes[k]) { multiple_is_exact(my_runs[k], divisor[k]) }
  }
}

// Returns the greatest divisor that each of their strides shares with the pattern's, their stride
// over it, and 2^32 over it. It's the largest odd factor that they share, times the shared twos.
inline fn Probe.divisors(
  self,
  theirs: [u32; 16],
  shapes: [u32; 16],
) -> ([u32; 16], [u32; 16], [u32; 16]) {
  proved require @stride > 0, every k in 0..16 { 1 <= theirs[k] < 1 << 14 }
  claim never panics
  claim every k in 0..16 {
    if @knows_twos(theirs[k], twos_of(shapes[k])) {
      result.0[k] == Int(@stride).gcd(theirs[k])
        and is_split(theirs[k], result.0[k], result.1[k], result.2[k])
    }
  }

  var divisor = [u32(1); 16], my_runs = copy theirs, unit = [u32.max_value(); 16]
  for done, factor in @factors {
    (odd, inverse, most) = (factor.odd, factor.inverse, factor.most)
    for k in 0..16 {
      invariant every j in 0..16 {
        @is_best_odd(
          if j < k { done + 1 } else { done },
          theirs[j],
          divisor[j],
          my_runs[j],
          unit[j],
        )
      }

      proof @try_factor(done, theirs[k], divisor[k], my_runs[k], unit[k])
      quotient = theirs[k] *% inverse
      divisor[k] = if quotient <= most { odd } else { divisor[k] }
      my_runs[k] = if quotient <= most { quotient } else { my_runs[k] }
      unit[k] = if quotient <= most { most } else { unit[k] }
    }
  }

  for k in 0..16 {
    invariant every j in 0..k {
      if @knows_twos(theirs[j], twos_of(shapes[j])) {
        divisor[j] == Int(@stride).gcd(theirs[j])
          and is_split(theirs[j], divisor[j], my_runs[j], unit[j])
      }
    }

    twos = Int(min(twos_of(shapes[k]), @twos) & 31)
    proof if @knows_twos(theirs[k], twos_of(shapes[k])) {
      @add_twos(theirs[k], twos_of(shapes[k]), twos, divisor[k], my_runs[k], unit[k])
    }

    (divisor[k], my_runs[k], unit[k]) = (divisor[k] <<% twos, my_runs[k] >> twos, unit[k] >> twos)
  }

  (divisor, my_runs, unit)
}
