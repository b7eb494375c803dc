// Slow and obvious versions to test against. They list bytes one at a time, and call nothing in the
// package.

pub fn bytes_of(start: Int, run: Int, stride: Int, count: Int) -> List<Int> {
  var bytes = List<Int>()
  for row in 0..count {
    for byte in 0..run { bytes.push(start + row * stride + byte) }
  }

  bytes
}
