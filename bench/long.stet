// Times the busy logger's requests in stretches of over 1 GiB. It prints how long each job took,
// and panics if that's 2 s or more.

import interleave { Region, Request, StretchReport }
import ./jobs { mib, place, timed }
import ./logger { Logger }

// The digest may only change when the rules for placement do.
fn beside_channel(runs: Int, digest: u64) {
  timed("the logger beside a channel of {runs.with_commas()} runs", () => {
    var region = Region(2048 * mib), logger = Logger()
    _ = place(edit region, Request { run: 1, stride: 1024, count: runs }, 0)
    logger.round(region)
    if logger.digest != digest { panic("expected the same positions as ever") }
  })
}

fn past_32_bits() {
  var region = Region(4096 * mib)
  _ = place(edit region, Request { run: 4, stride: 8, count: 400_000_000 }, 0)
  _ = place(edit region, Request { run: 4, stride: 8, count: 300_000_000 }, 4)
  _ = place(edit region, Request { run: 4, stride: 8, count: 10 }, 2_400_000_004)
  _ = place(edit region, Request { run: 2, stride: 16, count: 5 }, 2_400_000_084)
  report = StretchReport { start: 0, size: 3_200_000_000, used: 2_800_000_050, views: 4 }
  if region.stretches() != [report] { panic("expected one stretch with all four") }
}

fn main() {
  timed("short channels after two of over 2 GiB", past_32_bits)
  beside_channel(1_048_576, digest: 0x41f2_7939_6a96_130c)
  beside_channel(1_048_577, digest: 0xb953_4d17_a9bc_2d4a)
}
