// Slow and obvious versions to test against. They list bytes one at a time, and call nothing in the
// package.

import random

pub fn bytes_of(start: Int, run: Int, stride: Int, count: Int) -> List<Int> {
  var bytes = List<Int>()
  for row in 0..count {
    for byte in 0..run { bytes.push(start + row * stride + byte) }
  }

  bytes
}

pub data Shape { run: Int, stride: Int, count: Int, alignment: Int }

pub fn Shape.bytes_at(self, start: Int) -> List<Int> { bytes_of(start, @run, @stride, @count) }

pub fn Shape.span(self) -> Int { (@count - 1) * @stride + @run }

// Tries each position in turn, and returns the first whose bytes are all in `from..to` and free.
pub fn lowest_fit(shape: Shape, is_taken: [Bool], from: Int, to: Int) -> Int? {
  offsets = shape.bytes_at(0)
  for start in from..to {
    if start % shape.alignment != 0 { continue }
    if offsets.all(offset => start + offset < to and not is_taken[start + offset]) { return start }
  }

  none
}

// Most strides are multiples of `unit`, so that the shapes can interleave.
pub fn random_shape(edit rng: random.Rng, unit: Int, longest: Int) -> Shape {
  stride = if rng.chance(0.8) { unit * rng.between(1, 6) } else { rng.between(1, 40) }
  run = rng.between(1, if rng.chance(0.8) { min(stride, 2) } else { stride })
  count = rng.between(1, if rng.chance(0.6) { longest / stride } else { 6 })
  Shape { run, stride, count, alignment: if rng.chance(0.7) { 1 } else { rng.between(2, 8) } }
}

// An allocator that keeps a flag for each byte, and each stretch as a `(start, end)` pair.
pub data Allocator {
  is_taken: List<Bool>,
  stretches: List<(Int, Int)> = [],
  // Each view's reach, by its start.
  reaches: Map<Int, Int> = Map(),
}

pub fn Allocator.new(size: Int) -> Allocator { Allocator { is_taken: List.filled(size, false) } }

pub fn Allocator.allocate(edit self, shape: Shape) -> Int? {
  var found = @stretches.filter_map(((from, to)) => lowest_fit(shape, @is_taken, from, to)).min()
  if found is none { found = @lowest_overhang(shape, shape.span()) }
  if found is none { found = @open(shape) }
  if found is none { found = @lowest_overhang(shape, @is_taken.size) }
  start = try found
  @occupy(shape, start)
  start
}

// The lowest free position that's less than `distance` into a stretch, and runs past its end.
fn Allocator.lowest_overhang(self, shape: Shape, distance: Int) -> Int? {
  for (from, to) in @stretches {
    first = max(from, to - shape.span() + 1)
    start = lowest_fit(shape, @is_taken, first, @limit_of(from)) else continue
    if start < to and start - from < distance { return start }
  }

  none
}

fn Allocator.limit_of(self, start: Int) -> Int {
  @stretches.first_where(((from, _)) => from > start)?.0 else @is_taken.size
}

// Takes the bytes, and grows the stretch if they run past its end.
fn Allocator.occupy(edit self, shape: Shape, start: Int) {
  for byte in shape.bytes_at(start) { @is_taken[byte] = true }
  (reach, limit) = (start + shape.count * shape.stride, @limit_of(start))
  @reaches[start] = reach
  for edit stretch in @stretches {
    if stretch.0 <= start < stretch.1 < start + shape.span() { stretch.1 = min(reach, limit) }
  }
}

fn Allocator.open(edit self, shape: Shape) -> Int? {
  size = @is_taken.size
  in_stretch = List.filled_by(size, byte => @stretches.any(((from, to)) => from <= byte < to))
  span = shape.span()
  solid = Shape { run: span, stride: span, count: 1, alignment: shape.alignment }
  start = try lowest_fit(solid, in_stretch, 0, size)

  var end = start
  while end < size and end < start + shape.count * shape.stride and not in_stretch[end] { end += 1 }
  @stretches.push((start, end))
  @stretches.sort()
  start
}

pub fn Allocator.free(edit self, shape: Shape, start: Int) {
  for byte in shape.bytes_at(start) { @is_taken[byte] = false }
  _ = @reaches.swap_remove(start)
  @cut_back()
}

// Returns false if an added run would pass the stretch's limit, or take a byte that's in use.
pub fn Allocator.resize(edit self, shape: Shape, start: Int, count: Int) -> Bool {
  resized = Shape { ..shape, count }
  added = resized.bytes_at(start).filter(byte => byte >= start + shape.span())
  if added.any(byte => byte >= @limit_of(start) or @is_taken[byte]) { return false }
  for byte in shape.bytes_at(start) { @is_taken[byte] = false }
  @occupy(resized, start)
  @cut_back()
  true
}

// Ends each stretch no later than its views' furthest reach, and closes those with no views.
fn Allocator.cut_back(edit self) {
  @stretches = @stretches.filter_map(((from, to)) => {
    reaches =
      @reaches.filter_map((start, reach) => if from <= start < to { some(reach) } else { none })
    some((from, min(to, try reaches.max())))
  })
}

// Each stretch's start, its end and how many of its bytes are taken.
pub fn Allocator.summary(self) -> List<(Int, Int, Int)> {
  @stretches.map(((from, to)) => (from, to, @is_taken[from..to].count(taken => taken)))
}
