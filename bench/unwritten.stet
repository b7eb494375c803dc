// Gives back bytes that were never written, and panics if that brings their pages into use. The
// peak never falls, so a process does just one job, which its arguments name.

import interleave { Region, Request }
import ./jobs { check_peak, mib, place }

fn check(is_true: Bool, what: Str) {
  if not is_true { panic("expected that {what}") }
}

// Reserves two channels of 1 GiB, writes a few runs, and then trims one and frees the other.
fn trim() {
  var region = Region(1024 * mib)
  plenty = Request { run: 2, stride: 4096, count: 262_144 }
  (left, right) = (place(edit region, plenty, 0), place(edit region, plenty, 2))
  region.write(left, "L1L2")
  region.write(left, "L9", first: 200_000)
  region.write(right, "R9", first: 200_000)

  trimmed = region.resize(left, 2)
  check(region.read(trimmed) == "L1L2", "the runs that stay are kept")
  check(region.bytes()[819_200_000..819_200_002] == [0, 0], "a dropped run is wiped")
  check(region.run(right, 200_000) == "R9", "its neighbor is kept")
  region.free(right)
  check(region.bytes()[819_200_002..819_200_004] == [0, 0], "a freed run is wiped")
  check_peak(50 * mib)
}

fn main() {
  match Env.args() {
    ["trim"] => trim()
    else => panic("expected the name of a job")
  }
}
