// Slow and obvious versions to test against. They list bytes one at a time, and call nothing in the
// package.

pub fn bytes_of(start: Int, run: Int, stride: Int, count: Int) -> List<Int> {
  var bytes = List<Int>()
  for row in 0..count {
    for byte in 0..run { bytes.push(start + row * stride + byte) }
  }

  bytes
}

pub data Shape { run: Int, stride: Int, count: Int, alignment: Int }

pub fn Shape.bytes_at(self, start: Int) -> List<Int> { bytes_of(start, @run, @stride, @count) }

// Tries each position in turn, and returns the first whose bytes are all in `from..to` and free.
pub fn lowest_fit(shape: Shape, is_taken: [Bool], from: Int, to: Int) -> Int? {
  offsets = shape.bytes_at(0)
  for start in from..to {
    if start % shape.alignment != 0 { continue }
    if offsets.all(offset => start + offset < to and not is_taken[start + offset]) { return start }
  }

  none
}
