const stereo = Request { run: 2, stride: 4, count: 3 }

fn Region.fill(edit self, view: View, byte: u8) {
  for index in 0..view.count() { @run(view, index).fill(byte) }
}

test "two channels share their rows" {
  var region = Region(12)
  left = region.allocate(stereo)
  right = region.allocate(stereo)
  expect (right.start(), right.run(), right.stride(), right.count(), right.size())
    == (2, 2, 4, 3, 6)

  region.fill(left, 'l')
  region.fill(right, 'r')
  region.run(right, 1)[0] = '!'
  expect region.bytes() == "llrrll!rllrr" and region.run(right, 1) == "!r"
  expect region.allocate(Request { run: 1, stride: 1, count: 1 }) fails :no_room
}

test "freeing a view wipes its own bytes, and not its neighbor's" {
  var region = Region(12)
  left = region.allocate(stereo)
  right = region.allocate(stereo)
  region.fill(left, 7)
  region.fill(right, 9)
  region.free(left)
  expect region.bytes() == [0, 0, 9, 9, 0, 0, 9, 9, 0, 0, 9, 9]
}

test "a freed view can't reach the view that takes its place" {
  var region = Region(12)
  stale = region.allocate(stereo)
  region.free(stale)
  fresh = region.allocate(stereo)
  expect fresh.start() == stale.start() and fresh != stale
  expect region.has(fresh) and not region.has(stale)
  expect region.run(stale, 0) fails :unknown_view
  expect region.free(stale) fails :unknown_view
}

test "a view of another region can't reach across this one's views" {
  var region = Region(12), other = Region(100)
  _ = region.allocate(stereo)
  foreign = other.allocate(Request { run: 50, stride: 50, count: 2 })
  expect region.run(foreign, 0) fails :unknown_view
  expect region.free(foreign) fails :unknown_view
}

test "a run outside the view is refused" {
  var region = Region(100)
  view = region.allocate(stereo)
  expect region.run(view, each(Int.min_value(), -1, 3, Int.max_value())) fails :out_of_range
}

test "a bad request is refused with its reason" {
  var region = Region(100)
  bad = each(0, -1, Int.min_value())
  expect region.allocate(Request { ..stereo, run: bad }) fails :not_positive
  expect region.allocate(Request { ..stereo, stride: bad }) fails :not_positive
  expect region.allocate(Request { ..stereo, count: bad }) fails :not_positive
  expect region.allocate(Request { ..stereo, alignment: bad }) fails :not_positive
  expect region.allocate(Request { ..stereo, run: 5 }) fails :runs_overlap
  expect region.allocate(Request { ..stereo, count: Int.max_value() }) fails :too_large
  expect region.allocate(Request { ..stereo, stride: Int.max_value() }) fails :too_large
  expect region.allocate(Request { run: 1, stride: 1, count: (1 << 48) + 1 }) fails :too_large
  expect region.allocate(Request { run: 1, stride: 1, count: 1 << 48 }) fails :no_room
}

test "a region of no bytes has no room" {
  var region = Region(0)
  expect region.allocate(Request { run: 1, stride: 1, count: 1 }) fails :no_room
}

test "any request is either refused or met exactly" (requests: List<Request>) {
  var region = Region(300)
  for request in requests {
    view = region.allocate(request) catch _ { continue }
    expect (view.run(), view.stride(), view.count()) == (request.run, request.stride, request.count)
    expect view.start() % request.alignment == 0
    expect region.run(view, view.count() - 1).size == request.run
  }
}
