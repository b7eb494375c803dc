// Times plain arrays that are too long for any of very many holes. It prints how long each job
// took, and panics if that's over its limit.

import interleave { Region, Request, StretchReport }
import ../../bench/jobs { array, mib, place, timed }

// The second channel of each stretch ends well after the first, and doesn't grow the stretch.
fn after_pairs(pairs: Int, size: Int, last_start: Int, limit: Duration) {
  var region = Region(size)
  for k in 0..pairs {
    _ = place(
      edit region,
      Request { run: 1, stride: 4096, count: 2, alignment: 16_384 },
      16_384 * k,
    )
    _ = place(edit region, Request { run: 3000, stride: 4096, count: 2 }, 16_384 * k + 1)
  }

  reports = List.filled_by(pairs, k => StretchReport {
    start: 16_384 * k,
    size: 8192,
    used: 6002,
    views: 2,
  })

  if region.stretches() != reports { panic("expected a stretch for each pair") }

  timed("{pairs.with_commas()} arrays after as many pairs of channels", () => {
    var start = 16_384 * (pairs - 1) + 7097
    for k in 0..pairs - 1 {
      start += place(edit region, array(9300 + k % 1000), start).size()
    }

    _ = place(edit region, array(9300 + (pairs - 1) % 1000), last_start)
  }, limit: limit)
}

fn main() {
  after_pairs(40_000, 1024 * mib, last_start: 1_047_320_414, limit: 1s)
  after_pairs(80_000, 2048 * mib, last_start: 2_094_660_414, limit: 2s)
}
