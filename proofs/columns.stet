// What the columns say about their combs. None of this is compiled.

part of columns

// Whether 2 divides the number exactly this many times.
pub spec fn has_twos(number: Int, twos: Int) -> Bool {
  0 <= twos < 14 and number % (1 << twos) == 0 and number / (1 << twos) % 2 == 1
}

pub proof fn trailing_zeros_are_twos(number: u32) {
  require 1 <= number < 1 << 14
  claim has_twos(number, number.trailing_zeros())
  claim Int(number).trailing_zeros() == number.trailing_zeros()
}

pub spec fn is_shape_of(shape: u32, pattern: Pattern) -> Bool {
  run_of(shape) == min(pattern.run, max_period)
    and if pattern.count == 1 {
      stride_of(shape) == 0 and twos_of(shape) == 15
    } else {
      stride_of(shape) == min(pattern.stride, max_period + 1)
        and has_twos(stride_of(shape), twos_of(shape))
    }
}

// Whether these three numbers stand for the comb, in a stretch that starts at `base`.
pub spec fn stands_for(start: i32, end: i32, shape: u32, base: Offset, comb: Comb) -> Bool {
  opaque

  claim if result { start == comb.start - base and end == comb.end() - base }
  claim if result { 0 <= start < end <= max_range }

  start == comb.start - base
    and end == comb.end() - base
    and is_in_range(comb, base)
    and is_shape_of(shape, comb.pattern)
}

pub spec fn is_in_range(comb: Comb, base: Offset) -> Bool {
  base <= comb.start and comb.end() - base <= max_range
}
