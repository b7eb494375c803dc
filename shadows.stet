// Works out which positions 16 combs block, all at once and without visiting their runs.
//
// Two combs can only collide if their starts have close remainders by their strides' greatest
// common divisor. They then do, if each lasts for the least common multiple, and they overlap by
// more than a slack of `multiple + divisor` less both strides. That's because every multiple of the
// divisor from the slack up is a sum of multiples of the two strides.
//
// Fractions and inverses are meant to wrap. The other wrapping operators never do, since a position
// is within 2^30 of 0 and a common multiple is under 2^27, and they keep guards out of the vectors.

import masks
import ./columns { run_of, stride_of, twos_of }
import ./lanes { Lanes, max_period }

// A comb blocks some lanes from position `from` up to `until`. To find which without dividing, a
// remainder by the divisor is kept as a fraction of 2^32. A lane is blocked if
// `phase + lane * step` is at most `width`.
pub data Shadow { from: Int, until: Int, phase: u32, step: u32, width: u32 }

// The width of a shadow that blocks every lane.
pub const solid = u32.max_value()

// The shadows of a batch of combs. `from` and `until` only hold for those with a bit in `close`.
pub data Shadows {
  from: [i32; 16] = [0; 16],
  until: [i32; 16] = [0; 16],
  phase: [u32; 16] = [0; 16],
  step: [u32; 16] = [0; 16],
  width: [u32; 16] = [0; 16],
  divisor: [u32; 16] = [1; 16],
  close: u16 = 0,
}

pub inline fn Shadows.at(self, k: Size) -> Shadow {
  Shadow { from: @from[k], until: @until[k], phase: @phase[k], step: @step[k], width: @width[k] }
}

// A comb with more slack than this isn't close, since `distant` may find it a longer range.
const short_slack = 2048

// An odd number divides x just if `x * inverse` wraps to at most `most`, and that's the quotient.
data Factor { odd: u32, inverse: u32, most: u32 }

fn Factor.new(odd: u32) -> Factor {
  // Each of Newton's steps doubles the number of bits that are right, from 3.
  var inverse = odd
  for _ in 0..4 { inverse = inverse *% (2 -% odd *% inverse) }
  Factor { odd, inverse, most: u32.max_value() / odd }
}

// The pattern that's being placed, in the form that `cast` needs.
pub type Probe {
  stride: u32 = 0,
  twos: u32 = 0,
  reciprocal: u32 = 0,
  // The stride's odd divisors above 1, from the smallest up.
  factors: List<Factor> = [],
  alignment: u32 = 0,
  run: u32 = 0,
  count: u32 = 0,
  span: i32 = 0,
  // The remainder by the stride of the first run's last byte, in lane 0.
  lead: u32 = 0,
}

pub fn Probe.new() -> Probe { Probe {} }

// Gets ready for a pattern whose lane 0 is at `first`.
pub fn Probe.aim(edit self, lanes: Lanes, first: Size) {
  if @stride != u32(lanes.stride) { @factorize(u32(lanes.stride)) }
  @alignment = u32(lanes.alignment)
  @span = i32(lanes.pattern.span())
  @lead = u32((first + lanes.pattern.run - 1) % lanes.stride)

  // These are only compared with divisors of strides, so more would make no difference.
  @run = u32(min(lanes.pattern.run, max_period))
  @count = u32(min(lanes.pattern.count, max_period))
}

fn Probe.factorize(edit self, stride: u32) {
  (@stride, @twos, @reciprocal) = (stride, u32(stride.trailing_zeros()), u32.max_value() / stride)
  odd_part = stride >> @twos
  @factors.clear()
  for odd in 3..=Int(odd_part.isqrt()) by 2 {
    if odd_part % u32(odd) == 0 { @factors.push(Factor(u32(odd))) }
  }

  for index in reverse 0..@factors.size { @factors.push(Factor(odd_part / @factors[index].odd)) }
  if odd_part > 1 { @factors.push(Factor(odd_part)) }
}

pub inline fn Probe.cast(
  self,
  starts: [i32; 16],
  ends: [i32; 16],
  shapes: [u32; 16],
  edit shadows: Shadows,
) {
  // A single run has no stride of its own, so it takes the pattern's.
  mine = @stride
  var theirs = [u32(0); 16]
  for k in 0..16 {
    theirs[k] = if stride_of(shapes[k]) == 0 { mine } else { stride_of(shapes[k]) }
  }

  // The divisor is the largest odd factor that they share, times the twos that they share.
  // `my_runs` is their stride over it, and `unit` is 2^32 over it.
  var divisor = [u32(1); 16], my_runs = copy theirs, unit = [u32.max_value(); 16]
  for factor in @factors {
    (odd, inverse, most) = (factor.odd, factor.inverse, factor.most)
    for k in 0..16 {
      quotient = theirs[k] *% inverse
      divisor[k] = if quotient <= most { odd } else { divisor[k] }
      my_runs[k] = if quotient <= most { quotient } else { my_runs[k] }
      unit[k] = if quotient <= most { most } else { unit[k] }
    }
  }

  for k in 0..16 {
    twos = Int(min(twos_of(shapes[k]), @twos) & 31)
    (divisor[k], my_runs[k], unit[k]) = (divisor[k] <<% twos, my_runs[k] >> twos, unit[k] >> twos)
  }

  // If the pattern is a single run, it meets one of theirs however few they have.
  var slack = [i32(0); 16], too_short = [i32(0); 16]
  for k in 0..16 {
    beyond = my_runs[k] *% mine -% theirs[k]
    slack[k] = i32.wrap(beyond +% divisor[k] -% mine)
    too_short[k] = if @count == 1 { 0 } else { i32.wrap(beyond) }
  }

  shadows.close = masks.bitmask_x16(k => {
    (my_runs[k] <= @count)
      & (ends[k] -% starts[k] > too_short[k])
      & (theirs[k] <= max_period)
      & (slack[k] <= short_slack)
  })

  // Adding half a unit to the phase keeps rounding errors from reaching the next remainder. They
  // grow with the position, so that's first brought below twice the stride.
  var from = [i32(0); 16], until = [i32(0); 16]
  var phase = [u32(0); 16], step = [u32(0); 16], width = [u32(0); 16]
  for k in 0..16 {
    from[k] = starts[k] +% slack[k] +% (1 -% @span)
    until[k] = ends[k] -% slack[k]
    start = u32.wrap(starts[k])
    remainder = start -% u32((u64(start) * u64(@reciprocal)) >> 32) *% mine
    phase[k] = (@lead -% remainder) *% unit[k] +% (unit[k] >> 1)
    step[k] = @alignment *% unit[k]
    meeting = run_of(shapes[k]) +% (@run -% 1)
    width[k] = if meeting >= divisor[k] { solid } else { meeting *% unit[k] }
  }

  (shadows.from, shadows.until, shadows.divisor) = (from, until, divisor)
  (shadows.phase, shadows.step, shadows.width) = (phase, step, width)
}
