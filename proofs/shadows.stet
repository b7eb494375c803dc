// Why a shadow only covers positions that are blocked. None of this is compiled.

part of shadows

pub spec fn Shadow.fraction(self, lane: Int) -> Int {
  opaque

  claim result < word

  (@phase + lane * @step) % word
}

pub spec fn Shadow.has_lane(self, lane: Int) -> Bool { @fraction(lane) <= @width }

// A lane's fraction can be worked out in 32 bits, and so can that of the lane 16 further on.
pub proof fn Shadow.fractions_wrap(self, lane: u32) {
  claim @fraction(lane) == @phase +% lane *% @step
  claim @fraction(Int(lane) + 16) == (@phase +% lane *% @step) +% 16 *% @step
}

// Whether each position that the shadow covers is blocked.
pub spec fn Shadow.is_true_of(self, scene: Scene) -> Bool {
  @until <= max_range + max_period and every at in @from..@until {
    if scene.has(at) and @has_lane(scene.lane_of(at)) { scene.is_blocked(at) }
  }
}

// Whether the shadow only has the lanes that are in step with the comb.
pub spec fn Shadow.has_lanes_of(self, scene: Scene, other: Comb, divisor: Length) -> Bool {
  every at: Int {
    if scene.has(at) and @has_lane(scene.lane_of(at)) {
      scene.lanes.pattern.is_in_step(scene.base + at, other, divisor)
    }
  }
}

// What the sieve may take from a batch's shadow of this comb.
pub spec fn Shadows.tell_of(self, k: Int, scene: Scene, other: Comb) -> Bool {
  opaque

  require 0 <= k < 16

  divisor = scene.lanes.stride.gcd(other.pattern.stride)
  if has_bit(@close, k) {
    @at(k).is_true_of(scene)
  } else {
    other.pattern.stride > max_period
      or (@divisor[k] == divisor and @at(k).has_lanes_of(scene, other, divisor))
  }
}

// The stride that a comb is taken to have.
spec fn Probe.stride_for(self, shape: u32) -> u32 {
  if stride_of(shape) == 0 { @stride } else { stride_of(shape) }
}

// The comb's start, less nearly as many of the pattern's strides as it holds.
spec fn Probe.reduced(self, start: Int) -> Int { start - start * @reciprocal / word * @stride }

// What `cast` works out for one comb's range, in exact arithmetic.
spec fn Probe.gives_range(
  self,
  start: i32,
  end: i32,
  theirs: u32,
  divisor: u32,
  shadow: Shadow,
  is_close: Bool,
) -> Bool {
  opaque

  require divisor >= 1

  multiple = Int(theirs) / divisor * @stride
  slack = multiple + divisor - @stride - theirs
  shadow.from == start + slack + 1 - @span
    and shadow.until == end - slack
    and is_close
      == (theirs / divisor <= @count
        and (@count == 1 or end - start > multiple - theirs)
        and theirs <= max_period
        and slack <= short_slack)
}

// What `cast` works out for one comb's lanes, in exact arithmetic.
spec fn Probe.gives_lanes(
  self,
  start: i32,
  run: u32,
  divisor: u32,
  phase: u32,
  step: u32,
  width: u32,
) -> Bool {
  opaque

  require divisor >= 1

  unit = (word - 1) / divisor
  meeting = Int(run) + @run - 1
  phase == ((Int(@lead) - @reduced(start)) * unit + unit / 2).floor_mod(word)
    and step == Int(@alignment) * unit % word
    and width == if meeting >= divisor { word - 1 } else { meeting * unit }
}

// Whether the numbers are ones that a comb could have, and not the padding after the last.
spec fn Probe.can_read(self, start: i32, end: i32, shape: u32) -> Bool {
  0 <= start < end <= max_range
    and 1 <= run_of(shape) <= max_period
    and @knows_twos(@stride_for(shape), twos_of(shape))
}

pub spec fn Probe.gives(self, start: i32, end: i32, shape: u32, shadows: Shadows, k: Int) -> Bool {
  require 0 <= k < 16

  (theirs, divisor) = (@stride_for(shape), shadows.divisor[k])
  if @can_read(start, end, shape) {
    divisor >= 1
      and divisor == Int(@stride).gcd(theirs)
      and @gives_range(start, end, theirs, divisor, shadows.at(k), has_bit(shadows.close, k))
      and @gives_lanes(
        start,
        run_of(shape),
        divisor,
        shadows.phase[k],
        shadows.step[k],
        shadows.width[k],
      )
  } else {
    true
  }
}

// The fractions that `cast` works out in 32 bits are the exact ones, less whole turns.
proof fn Probe.wrapping_is_harmless(
  self,
  start: i32,
  remainder: u32,
  run: u32,
  divisor: u32,
  unit: u32,
) {
  spec meeting = run +% (@run -% 1)

  require @stride > 0, 1 <= @run <= max_period, 1 <= run <= max_period, 0 <= start <= max_range
  require divisor >= 1, unit == u32.max_value() / divisor
  require remainder
    == u32.wrap(start) -% u32((u64(u32.wrap(start)) * u64(@reciprocal)) >> 32) *% @stride

  claim @gives_lanes(
    start,
    run,
    divisor,
    (@lead -% remainder) *% unit +% (unit >> 1),
    @alignment *% unit,
    if meeting >= divisor { solid } else { meeting *% unit },
  )

  @reduced_is_small(start)
  prove remainder == @reduced(start)
  (exact, phase) = (Int(@lead) - remainder, (@lead -% remainder) *% unit +% (unit >> 1))
  prove phase == (Int(@lead -% remainder) * unit + unit / 2).floor_mod(word)
  if meeting < divisor { mul_monotonic(meeting, divisor, unit) }
}

proof fn Probe.reduced_is_small(self, start: Int) {
  require @stride > 0, 0 <= start <= max_range
  claim 0 <= @reduced(start) < 2 * @stride

  (laps, lost) = (start * @reciprocal / word, word - Int(@reciprocal) * @stride)
  prove 1 <= lost <= @stride
  mul_monotonic(start * @reciprocal % word, word - 1, @stride)
}

// A small number's fraction is within half a unit of its remainder's, so it's as good to compare.
proof fn fraction_is_exact(number: Int, divisor: Int, meeting: Int) {
  spec unit = (word - 1) / divisor

  require 1 <= divisor <= max_period, -2 * max_period <= number <= 2 * max_period
  require (number * unit + unit / 2).floor_mod(word) <= meeting * unit

  claim number.floor_mod(divisor) < meeting

  (laps, rest, lost) = (number.floor_div(divisor), number.floor_mod(divisor), word - unit * divisor)
  prove 1 <= lost <= divisor and unit >= 1 << 18
  prove -3 * max_period <= laps * lost <= 3 * max_period by { cases laps >= 0 }
  mul_monotonic(rest, divisor - 1, unit)

  // Each lap loses less than the divisor, which in all is far less than the half unit that's added.
  fraction = rest * unit + unit / 2 - laps * lost
  prove rest * unit < fraction < word and number * unit + unit / 2 == laps * word + fraction
}

proof fn same_remainder(a: Int, b: Int, laps: Int, divisor: Int) {
  require divisor >= 1, a == b + laps * divisor
  claim a.floor_mod(divisor) == b.floor_mod(divisor)
}

proof fn Probe.lane_is_in_step(
  self,
  scene: Scene,
  other: Comb,
  start: i32,
  run: u32,
  divisor: u32,
  shadow: Shadow,
  at: Int,
) {
  spec lanes = scene.lanes

  require @is_aimed(lanes, scene.first), divisor >= 1, @stride % divisor == 0
  require 0 <= start <= max_range,
    start == other.start - scene.base,
    run == min(other.pattern.run, max_period)
  require @gives_lanes(start, run, divisor, shadow.phase, shadow.step, shadow.width),
    scene.has(at),
    shadow.has_lane(scene.lane_of(at))

  claim lanes.pattern.lead(scene.base + at, other).floor_mod(divisor) < lanes.pattern.width(other)

  unfold @gives_lanes(start, run, divisor, shadow.phase, shadow.step, shadow.width)
  (unit, meeting, lane) = ((word - 1) / divisor, Int(run) + @run - 1, scene.lane_of(at))
  prove divisor <= @stride
  if meeting < divisor {
    lanes.split(scene.first, at)
    unfold shadow.fraction(lane)
    @reduced_is_small(start)
    number = Int(@lead) - @reduced(start) + lane * @alignment
    (phase, step) = ((Int(@lead) - @reduced(start)) * unit + unit / 2, Int(@alignment) * unit)
    wraps = phase.floor_div(word) + lane * (step / word)
    same_remainder(number * unit + unit / 2, shadow.phase + lane * shadow.step, wraps, word)
    fraction_is_exact(number, divisor, meeting)

    strides = (at - scene.first) / lanes.period * (lanes.period / lanes.stride)
      + (scene.first + lanes.pattern.run - 1) / lanes.stride
      - start * @reciprocal / word
    lead = lanes.pattern.lead(scene.base + at, other)
    same_remainder(lead, number, strides * (lanes.stride / divisor), divisor)
  }
}

// The numbers that `cast` gives for a comb are a true account of it.
pub proof fn Probe.tells_true(
  self,
  scene: Scene,
  other: Comb,
  start: i32,
  end: i32,
  shape: u32,
  shadows: Shadows,
  k: Int,
) {
  require @is_aimed(scene.lanes, scene.first), scene.combs.has(other), 0 <= k < 16
  require stands_for(start, end, shape, scene.base, other), @gives(start, end, shape, shadows, k)
  claim shadows.tell_of(k, scene, other)

  unfold shadows.tell_of(k, scene, other)
  prove @can_read(start, end, shape)
  (mine, theirs, divisor) = (scene.lanes.pattern, @stride_for(shape), shadows.divisor[k])
  (shadow, is_close) = (shadows.at(k), has_bit(shadows.close, k))
  prove divisor <= @stride and divisor <= theirs
  prove shadow.has_lanes_of(scene, other, divisor) by {
    prove every at: Int {
      if scene.has(at) and shadow.has_lane(scene.lane_of(at)) {
        mine.is_in_step(scene.base + at, other, divisor)
      }
    } by {
      @lane_is_in_step(scene, other, start, run_of(shape), divisor, shadow, at)
    }
  }

  prove if other.pattern.count == 1 { divisor == @stride and is_close }
  if is_close {
    strides = strides_for(scene.lanes, other, theirs, divisor)
    prove every at in shadow.from..shadow.until {
      if scene.has(at) and shadow.has_lane(scene.lane_of(at)) { scene.is_blocked(at) }
    } by {
      mine.meets_in_step(scene.base + at, other, strides)
    }
  }
}

// The strides by which a close comb is compared. If the pattern is a single run, it takes theirs.
spec fn strides_for(lanes: Lanes, other: Comb, theirs: u32, divisor: u32) -> Strides {
  opaque

  require theirs >= 1, divisor >= 1, divisor == lanes.stride.gcd(theirs)
  require other.pattern.stride == theirs or (other.pattern.count == 1 and theirs == lanes.stride)
  require theirs / divisor <= lanes.pattern.count
  require lanes.pattern.count == 1
    or other.pattern.span() > Int(theirs) / divisor * lanes.stride - theirs
  claim result.suit(lanes.pattern, other.pattern) and result.divisor == divisor
  claim result.slack() == Int(theirs) / divisor * lanes.stride + divisor - lanes.stride - theirs
  claim result.slack() >= 0

  (my_runs, their_runs) = (Int(theirs) / divisor, lanes.stride / divisor)
  prove my_runs >= 1 and their_runs >= 1 and my_runs * lanes.stride == their_runs * theirs
  prove if theirs == lanes.stride { divisor == theirs }
  if lanes.pattern.count == 1 {
    prove divisor == theirs and Int(theirs).gcd(theirs) == theirs
    return Strides { mine: theirs, theirs, divisor }
  }

  proof mul_nonnegative(my_runs - 1, lanes.stride - divisor)
  Strides { mine: lanes.stride, theirs, divisor }
}
