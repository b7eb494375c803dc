// Why `cast` finds the greatest common divisor without dividing. None of this is compiled.

part of shadows

const word = 1 << 32

// Whether the list has each of the stride's odd divisors above 1, and no others, in order.
spec fn are_factors_of(factors: [Factor], stride: Int) -> Bool {
  (every factor in factors { stride % factor.odd == 0 })
    and is_rising(factors)
    and every odd in 3..=stride {
      if odd % 2 == 1 and stride % odd == 0 { is_listed(factors, odd) }
    }
}

spec fn is_listed(factors: [Factor], odd: Int) -> Bool {
  any factor in factors { factor.odd == odd }
}

spec fn is_rising(factors: [Factor]) -> Bool {
  every j in 0..factors.size {
    every i in 0..j { factors[i].odd <= factors[j].odd }
  }
}

// One of Newton's steps squares the error, which is a multiple of `unit`.
proof fn newton_step(odd: u32, inverse: u32, unit: Int) {
  require unit is 8 | 64 | 4096 | 0x100_0000, (odd * inverse - 1) % unit == 0
  claim (odd * (inverse *% (2 -% odd *% inverse)) - 1) % min(unit * unit, word) == 0

  error = (odd * inverse - 1) / unit
  next = inverse *% (2 -% odd *% inverse)
  laps = (Int(inverse) * (2 - Int(odd) * inverse)).floor_div(word)
  prove next == inverse * (2 - odd * inverse) - laps * word
  prove odd * next - 1 == -(error * error) * (unit * unit) - (odd * laps) * word
}

proof fn Factor.tests_division(self, number: u32) {
  spec quotient = number *% @inverse

  claim (quotient <= @most) == (number % @odd == 0)
  claim if quotient <= @most { quotient * @odd == number }

  (error, laps) = (@odd * @inverse / word, number * @inverse / word)
  prove quotient == number * @inverse - laps * word
  prove quotient * @odd == number + (number * error - laps * @odd) * word
  if quotient <= @most {
    mul_monotonic(quotient, @most, @odd)
    prove quotient * @odd == number
  }
}

// An odd divisor of a number also divides what's left of it once some twos are taken out.
proof fn odd_ignores_twos(odd: Int, rest: Int, twos: Int) {
  require odd >= 1, odd % 2 == 1, rest >= 0, 0 <= twos < 14, (rest * (1 << twos)) % odd == 0
  decreases twos
  claim rest % odd == 0

  if twos > 0 { odd_ignores_twos(odd, rest, twos - 1) }
}

// The divisors up to the square root, followed by their cofactors in reverse, are all but the last.
proof fn mirrored_factors(whole: Int, root: Int, small: [Factor], all: [Factor]) {
  spec last = 2 * small.size - 1

  require whole % 2 == 1, root >= 0, root * root <= whole < (root + 1) * (root + 1)
  require is_rising(small),
    every factor in small { 3 <= factor.odd <= root and whole % factor.odd == 0 }
  require every odd in 3..=root {
    if odd % 2 == 1 and whole % odd == 0 { is_listed(small, odd) }
  }

  require all.size == 2 * small.size, all[..small.size] == small
  require every at in small.size..all.size { all[at].odd == whole / small[last - at].odd }

  claim is_rising(all) and every factor in all { factor.odd <= whole and whole % factor.odd == 0 }
  claim every odd in 3..whole {
    if odd % 2 == 1 and whole % odd == 0 { is_listed(all, odd) }
  }

  prove every at in small.size..all.size {
    root <= all[at].odd <= whole and whole % all[at].odd == 0
  }

  prove every j in small.size..all.size {
    every i in small.size..j { all[i].odd <= all[j].odd }
  } by {
    mul_monotonic(small[last - j].odd, small[last - i].odd, all[i].odd)
  }

  prove every odd in max(root + 1, 3)..whole {
    if odd % 2 == 1 and whole % odd == 0 { is_listed(all, odd) }
  } by {
    prove 3 <= whole / odd <= root
  }
}

// Whether `my_runs` is their stride over the divisor, and `unit` is just under 2^32 over it.
spec fn is_split(theirs: u32, divisor: u32, my_runs: u32, unit: u32) -> Bool {
  divisor >= 1 and my_runs * divisor == theirs and unit == u32.max_value() / divisor
}

// Whether the divisor is the largest of the first `done` factors that divides their stride, or 1.
spec fn Probe.is_best_odd(
  self,
  done: Int,
  theirs: u32,
  divisor: u32,
  my_runs: u32,
  unit: u32,
) -> Bool {
  opaque

  0 <= done <= @factors.size
    and is_split(theirs, divisor, my_runs, unit)
    and divisor % 2 == 1
    and @stride % divisor == 0
    and (divisor == 1 or (done > 0 and divisor <= @factors[done - 1].odd))
    and every i in 0..done { theirs % @factors[i].odd != 0 or @factors[i].odd <= divisor }
}

proof fn Probe.try_factor(self, done: Int, theirs: u32, divisor: u32, my_runs: u32, unit: u32) {
  require @stride > 0, 0 <= done < @factors.size, @is_best_odd(done, theirs, divisor, my_runs, unit)

  spec factor = @factors[done]
  spec quotient = theirs *% factor.inverse
  claim if quotient <= factor.most {
    @is_best_odd(done + 1, theirs, factor.odd, quotient, factor.most)
  } else {
    @is_best_odd(done + 1, theirs, divisor, my_runs, unit)
  }

  factor.tests_division(theirs)
}

// Whether `twos` is right for their stride. A single run takes the pattern's stride, and its twos.
spec fn Probe.knows_twos(self, theirs: u32, twos: u32) -> Bool {
  has_twos(theirs, twos) or (theirs == @stride and twos == 15)
}

// No higher power of 2 divides a number than its own count of twos.
proof fn twos_are_most(number: Int, twos: Int, other: Int) {
  require has_twos(number, twos), 0 <= other < 14
  claim (number % (1 << other) == 0) == (other <= twos)
}

// If an odd number and a power of 2 each divide a number, so does their product.
proof fn odd_times_twos(number: Int, odd: Int, twos: Int) {
  require number >= 0, odd >= 1, odd % 2 == 1, 0 <= twos < 14
  require number % odd == 0, number % (1 << twos) == 0
  claim number / (1 << twos) / odd * (odd * (1 << twos)) == number
  claim number % (odd * (1 << twos)) == 0

  rest = number / (1 << twos)
  odd_ignores_twos(odd, rest, twos)
}

// No common divisor is larger than the largest odd one times the shared twos.
proof fn Probe.is_greatest(
  self,
  theirs: u32,
  their_twos: Int,
  divisor: u32,
  my_runs: u32,
  unit: u32,
  common: u32,
) {
  require @stride > 0, has_twos(theirs, their_twos)
  require @is_best_odd(@factors.size, theirs, divisor, my_runs, unit)
  require 1 <= common <= @stride, @stride % common == 0, theirs % common == 0
  claim common <= divisor * (1 << min(their_twos, @twos))

  unfold @is_best_odd(@factors.size, theirs, divisor, my_runs, unit)
  trailing_zeros_are_twos(common)
  twos = common.trailing_zeros()
  (power, odd) = (1 << twos, Int(common) / (1 << twos))
  multiple_is_exact(power, odd)
  sum_is_multiple(common, @stride / common, 0, 0, odd)
  sum_is_multiple(common, theirs / common, 0, 0, odd)
  prove odd == 1 or is_listed(@factors, odd)

  sum_is_multiple(common, @stride / common, 0, 0, power)
  sum_is_multiple(common, theirs / common, 0, 0, power)
  twos_are_most(@stride, @twos, twos)
  twos_are_most(theirs, their_twos, twos)
  prove power <= 1 << min(their_twos, @twos)
}

proof fn Probe.add_twos(
  self,
  theirs: u32,
  their_twos: u32,
  twos: Int,
  divisor: u32,
  my_runs: u32,
  unit: u32,
) {
  require @stride > 0, 1 <= theirs < 1 << 14, @knows_twos(theirs, their_twos)
  require twos == min(their_twos, @twos),
    @is_best_odd(@factors.size, theirs, divisor, my_runs, unit)
  claim divisor <<% twos == Int(@stride).gcd(theirs)
  claim is_split(theirs, divisor <<% twos, my_runs >> twos, unit >> twos)

  true_twos: Int = if their_twos == 15 { @twos } else { their_twos }
  (whole, greatest) = (Int(divisor) * (1 << twos), Int(@stride).gcd(theirs))
  odd_times_twos(@stride, divisor, twos)
  odd_times_twos(theirs, divisor, twos)
  prove 1 <= whole <= @stride and greatest % whole == 0
  prove whole <= greatest <= @stride
  @is_greatest(theirs, true_twos, divisor, my_runs, unit, u32(greatest))

  share = Int(theirs) / (1 << twos) / divisor
  prove my_runs == share * (1 << twos)
  prove my_runs >> twos == share
  divide_twice(u32.max_value(), divisor, 1 << twos)
}

proof fn divide_twice(n: Int, a: Int, b: Int) {
  require n >= 0, a >= 1, b >= 1
  claim n / a / b == n / (a * b)
}
