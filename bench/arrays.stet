// Fills a region of 64 MiB with 200,000 plain arrays in several ways, and checks where each goes.
// It prints how long each job took, and panics if that's 2 s or more.

import interleave { AccessError, AllocationError, Region, Request, View }

const arrays = 200_000

fn array(size: Int, alignment: Int = 1) -> Request {
  Request { run: size, stride: size, count: 1, alignment }
}

fn place(edit region: Region, request: Request, start: Int) -> View {
  view = region.allocate(request)
  if view.start() != start {
    panic("expected a view at {start}, and not at {view.start()}")
  }

  view
}

// Fills a new region with the request, every 64 bytes, and then does the rest of the job.
fn timed(
  label: Str,
  request: Request,
  rest: fn(edit Region, [View]) fails AccessError | AllocationError,
) {
  start = Clock.monotonic()
  var region = Region(1 << 26), views = List<View>()
  for k in 0..arrays { views.push(place(edit region, request, 64 * k)) }
  rest(edit region, views)

  taken = Clock.monotonic() - start
  Console.print("{label.pad_end(48)} {taken.ms()} ms")
  if taken >= 2s { panic("expected it to take under 2 s") }
}

fn main() {
  timed("packet buffers", array(64), (edit region, _) => {
    if region.stretches().size != arrays { panic("expected a stretch for each array") }
  })

  timed("and 2,000 of them replaced", array(64), (edit region, views) => {
    for k in 0..arrays by 100 { region.free(views[k]) }
    for k in 0..=arrays by 100 { _ = place(edit region, array(64), 64 * k) }
  })

  timed("and a channel, whose gaps come before a hole", array(64), (edit region, views) => {
    _ = place(edit region, Request { run: 2, stride: 8, count: 10 }, 12_800_000)
    region.free(views[0])
    _ = place(edit region, array(4), 12_800_002)
    _ = place(edit region, array(7), 0)
  })

  timed("aligned arrays with holes between them", array(8, 64), (edit region, _) => {
    _ = place(edit region, array(56, 8), 8)
    _ = place(edit region, array(57), 12_799_944)
  })
}
