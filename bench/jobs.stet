// What the jobs that have a limit on their time or memory share.

import interleave { Region, Request, View }
import unix

pub const mib = 1 << 20

pub fn place(edit region: Region, request: Request, start: Int) -> View {
  view = region.allocate(request)
  if view.start() != start {
    panic("expected a view at {start}, and not at {view.start()}")
  }

  view
}

pub fn timed<E>(label: Str, job: fn() fails E, limit: Duration = 2s) fails E {
  start = Clock.monotonic()
  job()
  check_time(label, Clock.monotonic() - start, limit)
}

pub fn check_time(label: Str, taken: Duration, limit: Duration = 2s) {
  Console.print("{label.pad_end(72)} {taken.ms()} ms")
  if taken >= limit { panic("expected it to take under {limit}") }
}

// The most memory that this process has had in use.
pub fn peak() -> Int {
  :ok(_, _, bytes) = Process.resource_usage() else panic("expected to learn the peak memory")
  bytes
}

pub fn check_peak(limit: Int) {
  if peak() >= limit {
    panic("expected a peak under {limit / mib} MiB, and not {peak() / mib}")
  }
}
