// The definitions and lemmas behind the claims about combs. None of this is compiled.

part of comb

pub spec fn Comb.has(self, byte: Int) -> Bool {
  @start <= byte < @start + (@pattern.count - 1) * @pattern.stride + @pattern.run
    and (byte - @start) % @pattern.stride < @pattern.run
}

pub spec fn Comb.is_apart_from(self, other: Comb) -> Bool {
  every byte: Int { not (@has(byte) and other.has(byte)) }
}

pub spec fn is_in_any(combs: [Comb], byte: Int) -> Bool {
  any comb in combs { comb.has(byte) }
}

pub spec fn is_in_order(combs: [Comb]) -> Bool {
  every j in 0..combs.size {
    every i in 0..j { combs[i].start < combs[j].start }
  }
}

pub spec fn are_apart(combs: [Comb]) -> Bool {
  every j in 0..combs.size {
    every i in 0..j { combs[i].is_apart_from(combs[j]) }
  }
}

// The offset in the region of the comb's byte at this index, counting only the bytes of its runs.
pub spec fn Comb.offset_of(self, index: Int) -> Int {
  opaque

  @start + index / @pattern.run * @pattern.stride + index % @pattern.run
}

// The index of a byte that the comb has, which undoes `offset_of`.
pub spec fn Comb.index_of(self, byte: Int) -> Int {
  opaque

  @row_of(byte) * @pattern.run + (byte - @start) % @pattern.stride
}

// Each index stands for a different one of the comb's bytes.
pub proof fn offset_is_owned(comb: Comb, index: Int) {
  require 0 <= index < comb.pattern.size()

  about comb.offset_of(index)
  claim comb.has(comb.offset_of(index)) and comb.index_of(comb.offset_of(index)) == index
  claim comb.start <= comb.offset_of(index) < comb.end()
}

// Each of the comb's bytes has an index.
pub proof fn owned_has_index(comb: Comb, byte: Int) {
  require comb.has(byte)
  claim 0 <= comb.index_of(byte) < comb.pattern.size()
  claim comb.offset_of(comb.index_of(byte)) == byte
}

// A resized comb has each byte that stays at the same index, and the added ones after them.
pub proof fn Comb.keeps_offsets(self, before: Comb) {
  require @is_resized_from(before)
  claim every index in 0..@pattern.size() {
    @offset_of(index) == before.offset_of(index)
      and before.has(@offset_of(index)) == (index < before.pattern.size())
  }
}

// How many of the comb's bytes come before this one, which is at or after its start.
spec fn Comb.count_below(self, byte: Int) -> Int {
  @row_of(byte) * @pattern.run + min((byte - @start) % @pattern.stride, @pattern.run)
}

pub proof fn Comb.has_its_size(self, from: Int, to: Int) {
  require from <= @start, @end() <= to
  claim range_list(from, to).count(byte => @has(byte)) == @pattern.size()

  prove every end in @start..=@end() {
    range_list(@start, end).count(byte => @has(byte)) == @count_below(end)
  }

  prove @count_below(@end()) == @pattern.size()
}

// Whether `size` bytes make up whole runs of the comb, from the run at index `first` on.
pub spec fn Comb.has_runs(self, first: Int, size: Int) -> Bool {
  size % @pattern.run == 0 and 0 <= first <= @pattern.count - size / @pattern.run
}

// Whether the `size` bytes from offset `at` on are the comb's, from the one at `skipped + done` on.
pub spec fn Comb.is_unbroken(self, at: Int, skipped: Int, done: Int, size: Int) -> Bool {
  @start <= at <= @end() - size
    and (every i in done..done + size { @offset_of(skipped + i) == at + i - done })
    and every byte in at..at + size { @has(byte) and @index_of(byte) == skipped + done + byte - at }
}

pub proof fn Comb.run_is_unbroken(self, first: Int, index: Int) {
  spec (run, stride) = (@pattern.run, @pattern.stride)
  spec at = @start + first * stride + index * stride

  require 0 <= first, 0 <= index, first + index < @pattern.count

  claim @is_unbroken(at, first * run, index * run, run)
}

// The claims say where a comb ends as the code does, so this checks that against its bytes.
pub proof fn Comb.ends_after_its_last_byte(self) {
  claim @has(@end() - 1) and every byte: Int {
    if @has(byte) { byte < @end() }
  }
}

// A range that's longer than a comb's gaps can't overlap its span and miss its runs. This returns
// a byte that they share.
pub spec fn Comb.byte_in(self, from: Int, to: Int) -> Int {
  opaque

  require to - from > @pattern.gap(), from < @end(), @start < to
  claim from <= result < to and @has(result)

  if from <= @start { return @start }
  if @has(from) { from } else { @start + (@row_of(from) + 1) * @pattern.stride }
}

// Combs whose spans overlap share a byte, if one's span is too long for the other's gaps, and the
// other's runs are too long for its own.
pub proof fn Comb.cannot_interleave(self, other: Comb) {
  require @pattern.span() > other.pattern.gap(), other.pattern.run > @pattern.gap()
  require @start < other.end(), other.start < @end()
  claim not @is_apart_from(other)

  run_start = other.start + other.row_of(other.byte_in(@start, @end())) * other.pattern.stride
  shared = @byte_in(run_start, run_start + other.pattern.run)
  prove @has(shared) and other.has(shared)
}

// Whether both runs exist, and overlap.
pub spec fn Collision.is_between(self, a: Comb, b: Comb) -> Bool {
  a_run = a.start + @mine * a.pattern.stride
  b_run = b.start + @theirs * b.pattern.stride
  0 <= @mine < a.pattern.count
    and 0 <= @theirs < b.pattern.count
    and a_run < b_run + b.pattern.run
    and b_run < a_run + a.pattern.run
}

// A point in `first_landing`'s walk, after some steps and some whole laps.
spec data Landing { steps: Int, laps: Int }

spec fn Landing.is_on(self, offset: Int, step: Int, modulus: Int, width: Int, reach: Int) -> Bool {
  @steps >= 0 and @steps * step <= reach and 0 <= offset + @steps * step - @laps * modulus < width
}

// The same landing, in the smaller problem whose steps are this one's laps.
spec fn Landing.as_laps(self, offset: Int, step: Int, modulus: Int, width: Int) -> Landing {
  require step > 0

  Landing {
    steps: @laps - 1,
    laps: @steps - (modulus - offset + width - 1) / step - (@laps - 1) * (modulus / step),
  }
}

// Which run a byte is in, or comes after.
spec fn Comb.row_of(self, byte: Int) -> Int { (byte - @start) / @pattern.stride }

// The landing in `collision`'s walk that stands for a byte that's in both combs.
spec fn landing_at(a: Comb, b: Comb, byte: Int, first: Int, offset: Int) -> Landing {
  Landing { steps: a.row_of(byte) - first, laps: b.row_of(byte) - offset / b.pattern.stride }
}

// A lap that the smaller problem finds does have a landing, at its first step.
proof fn lap_lands(offset: Int, step: Int, modulus: Int, width: Int, laps: Int, steps: Int) {
  require 1 <= width <= offset < modulus, step > 0, laps >= 0
  require ((modulus - offset + width - 1) % step + laps * (modulus % step)) % step < width
  require (steps - 1) * step < modulus - offset + laps * modulus <= steps * step
  claim (offset + steps * step) % modulus < width

  inner = (modulus - offset + width - 1) % step + laps * (modulus % step)
  landed = (modulus - offset + width - 1) / step + laps * (modulus / step) + inner / step
  prove landed * step == modulus - offset + laps * modulus + width - 1 - inner % step
}

// Whole strides don't change a remainder by their divisor, so only a byte's place in each run does.
proof fn shared_byte_is_in_step(a: Comb, b: Comb, divisor: Length, byte: Int) {
  require a.pattern.stride % divisor == 0, b.pattern.stride % divisor == 0

  spec gap = (a.start - b.start).floor_mod(divisor)
  claim if a.has(byte) and b.has(byte) { gap < b.pattern.run or gap > divisor - a.pattern.run }

  if a.has(byte) and b.has(byte) {
    (in_a, in_b) = ((byte - a.start) % a.pattern.stride, (byte - b.start) % b.pattern.stride)
    a_laps = a.row_of(byte) * (a.pattern.stride / divisor)
    b_laps = b.row_of(byte) * (b.pattern.stride / divisor)
    laps = b_laps - a_laps - (a.start - b.start).floor_div(divisor)
    prove gap == laps * divisor + in_b - in_a
  }
}
