// A window's combs again, in the same order, with a list of 32-bit numbers for each field. That
// lets the sieve read a batch of them at a time.

part proofs/columns

import ./comb { Comb, Offset, Pattern }
import ./lanes { max_period }

// No window is longer than this.
pub const max_range = 1 << 30

// Starts and ends are counted from `base`. Each list has 15 zeros after its last comb, so that the
// last batch is a whole one.
pub type Columns {
  pub readonly base: Offset,
  starts: List<i32>,
  ends: List<i32>,
  shapes: List<u32>,
  pub readonly combs: ProofOnly<List<Comb>> = proof_only([]),
}
  claim @starts.size == @combs.size + 15
    and @ends.size == @starts.size
    and @shapes.size == @starts.size
  claim every i, comb in @combs { stands_for(@starts[i], @ends[i], @shapes[i], @base, comb) }
  claim every i in @combs.size..@ends.size { @ends[i] == 0 }

pub fn Columns.new(base: Offset, combs: [Comb]) -> Columns {
  proved require every comb in combs { is_in_range(comb, base) }
  claim never panics
  claim result.base == base and result.combs == combs

  zeros = List.filled(15, i32(0))
  var columns = Columns { base, starts: zeros, ends: zeros, shapes: List.filled(15, 0) }
  for index, comb in combs { columns.insert(index, comb) }
  columns
}

pub inline fn Columns.insert(edit self, index: Size, comb: Comb) {
  proved require index <= @combs.size, is_in_range(comb, @base)
  claim never panics
  claim @base == old @base and @combs == (old @combs)[..index] + [comb] + (old @combs)[index..]

  @starts.insert(index, i32(comb.start - @base))
  @ends.insert(index, i32(comb.end() - @base))
  @shapes.insert(index, shape_of(comb.pattern))
  @combs = proof_only(@combs[..index] + [comb] + @combs[index..])
}

inline fn shape_of(pattern: Pattern) -> u32 {
  claim never panics
  claim is_shape_of(result, pattern)

  stride = if pattern.count == 1 { 0 } else { min(pattern.stride, max_period + 1) }
  twos = min(stride.trailing_zeros(), 15)
  run = min(pattern.run, max_period)
  proof if stride > 0 { trailing_zeros_are_twos(u32(stride)) }
  u32((twos << 28) | (run << 14) | stride)
}

pub fn Columns.remove(edit self, index: Size) {
  proved require index < @combs.size
  claim never panics
  claim @base == old @base and @combs == (old @combs).without(index)

  @combs = proof_only(@combs.without(index))
  _ = @starts.remove(index)
  _ = @ends.remove(index)
  _ = @shapes.remove(index)
}

pub inline fn Columns.starts_from(self, index: Size) -> [i32; 16] {
  proved require index < @combs.size

  batch_of(@starts, index)
}

pub inline fn Columns.ends_from(self, index: Size) -> [i32; 16] {
  proved require index < @combs.size

  batch_of(@ends, index)
}

pub inline fn Columns.shapes_from(self, index: Size) -> [u32; 16] {
  proved require index < @combs.size

  batch_of(@shapes, index)
}

inline fn batch_of<T: Plain>(column: [T], index: Size) -> [T; 16] {
  proved require index + 16 <= column.size
  claim every k in 0..16 { identical(result[k], column[index + k]) }

  items = column[index..index + 16]
  var batch = [items[0]; 16]
  for k in 0..16 { batch[k] = items[k] }
  batch
}

// It's 0 for a single run, and `max_period + 1` for any stride above `max_period`.
pub inline fn stride_of(shape: u32) -> u32 { shape & 0x3fff }

// It's at most `max_period`, since a run of that length already meets every lane.
pub inline fn run_of(shape: u32) -> u32 { (shape >> 14) & 0x3fff }

// How many times 2 divides the stride. A single run gets more than any stride has.
pub inline fn twos_of(shape: u32) -> u32 { shape >> 28 }
