// What the jobs that have a time limit share.

import interleave { Region, Request, View }

pub fn place(edit region: Region, request: Request, start: Int) -> View {
  view = region.allocate(request)
  if view.start() != start {
    panic("expected a view at {start}, and not at {view.start()}")
  }

  view
}

pub fn timed<E>(label: Str, job: fn() fails E, limit: Duration = 2s) fails E {
  start = Clock.monotonic()
  job()
  taken = Clock.monotonic() - start
  Console.print("{label.pad_end(72)} {taken.ms()} ms")
  if taken >= limit { panic("expected it to take under {limit}") }
}
