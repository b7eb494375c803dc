// What the programs in this folder share. Those beside this file only measure. Those in limits/ are
// tests, which the scripts in test/ run, and they panic if a job takes too much time or memory.

import interleave { Region, Request, View }
import unix

pub const mib = 1 << 20

pub fn array(size: Int, alignment: Int = 1) -> Request {
  Request { run: size, stride: size, count: 1, alignment }
}

// Adds a number to a digest, which starts at 0.
pub fn digest_with(digest: u64, number: Int) -> u64 { (digest ^ u64(number)) *% 0x100_0000_01b3 }

pub fn check(is_true: Bool, what: Str) {
  if not is_true { panic("expected that {what}") }
}

// Allocates a view, which has to get this start.
pub fn place(edit region: Region, request: Request, start: Int) -> View {
  view = region.allocate(request)
  if view.start() != start {
    panic("expected a view at {start}, and not at {view.start()}")
  }

  view
}

pub fn time_of<E>(job: fn() fails E) -> Duration fails E {
  start = Clock.monotonic()
  job()
  Clock.monotonic() - start
}

pub fn timed<E>(label: Str, job: fn() fails E, limit: Duration = 2s) fails E {
  check_time(label, time_of(job), limit)
}

pub fn check_time(label: Str, taken: Duration, limit: Duration = 2s) {
  Console.print("{label.pad_end(72)} {taken.ms()} ms")
  if taken >= limit { panic("expected it to take under {limit}") }
}

// The most memory that this process has had in use.
pub fn peak() -> Int {
  :ok(_, _, bytes) = Process.resource_usage() else panic("expected to learn the peak memory")
  bytes
}

pub fn check_peak(limit: Int) {
  if peak() >= limit {
    panic("expected a peak under {limit / mib} MiB, and not {peak() / mib}")
  }
}
