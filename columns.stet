// A stretch's combs again, in the same order, with a list of 32-bit numbers for each field. That
// lets the sieve read a batch of them at a time.

import ./comb { Comb, Offset }
import ./lanes { max_period }

// A longer stretch has no columns.
pub const max_range = 1 << 30

// Starts and ends are counted from `base`. Each list has 15 zeros after its last comb, so that the
// last batch is a whole one.
pub type Columns {
  pub readonly base: Offset,
  starts: List<i32>,
  ends: List<i32>,
  shapes: List<u32>,
}

pub fn Columns.new(base: Offset, combs: [Comb]) -> Columns {
  zeros = List.filled(15, i32(0))
  var columns = Columns { base, starts: zeros, ends: zeros, shapes: List.filled(15, 0) }
  for index, comb in combs { columns.insert(index, comb) }
  columns
}

pub fn Columns.insert(edit self, index: Size, comb: Comb) {
  @starts.insert(index, i32(comb.start - @base))
  @ends.insert(index, i32(comb.end() - @base))

  stride = if comb.pattern.count == 1 { 0 } else { min(comb.pattern.stride, max_period + 1) }
  twos = min(stride.trailing_zeros(), 15)
  @shapes.insert(index, u32((twos << 28) | (min(comb.pattern.run, max_period) << 14) | stride))
}

pub fn Columns.remove(edit self, index: Size) {
  _ = @starts.remove(index)
  _ = @ends.remove(index)
  _ = @shapes.remove(index)
}

pub inline fn Columns.starts_from(self, index: Size) -> [i32; 16] { batch_of(@starts, index) }
pub inline fn Columns.ends_from(self, index: Size) -> [i32; 16] { batch_of(@ends, index) }
pub inline fn Columns.shapes_from(self, index: Size) -> [u32; 16] { batch_of(@shapes, index) }

inline fn batch_of<T: Plain>(column: [T], index: Size) -> [T; 16] {
  items = column[index..index + 16]
  var batch = [items[0]; 16]
  for k in 0..16 { batch[k] = items[k] }
  batch
}

// It's 0 for a single run, and `max_period + 1` for any stride above `max_period`.
pub inline fn stride_of(shape: u32) -> u32 { shape & 0x3fff }

// It's at most `max_period`, since a run of that length already meets every lane.
pub inline fn run_of(shape: u32) -> u32 { (shape >> 14) & 0x3fff }

// How many times 2 divides the stride. A single run gets more than any stride has.
pub inline fn twos_of(shape: u32) -> u32 { shape >> 28 }
