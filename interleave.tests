import random
import ./plain { Shape }

const stereo = Request { run: 2, stride: 4, count: 3 }
const samples = Request { run: 2, stride: 8, count: 3 }

// Allocates the shape run/stride/count.
fn Region.put(edit self, run: Int, stride: Int, count: Int, alignment: Int = 1) -> View {
  @allocate(Request { run, stride, count, alignment })
}

// Each stretch's start, size, used bytes and number of views.
fn Region.reports(self) -> List<(Int, Int, Int, Int)> {
  @stretches().map(report => (report.start, report.size, report.used, report.views))
}

fn Region.fill(edit self, view: View, byte: u8) {
  for index in 0..view.count() { @run(view, index).fill(byte) }
}

// Requests, and why they are refused.

test "two channels share their rows" {
  var region = Region(12)
  left = region.allocate(stereo)
  right = region.allocate(stereo)
  expect (right.start(), right.run(), right.stride(), right.count(), right.size())
    == (2, 2, 4, 3, 6)

  region.fill(left, 'l')
  region.fill(right, 'r')
  region.run(right, 1)[0] = '!'
  expect region.bytes() == "llrrll!rllrr" and region.run(right, 1) == "!r"
  expect region.allocate(Request { run: 1, stride: 1, count: 1 }) fails :no_room
}

test "any request is either refused or met exactly" (requests: List<Request>) {
  var region = Region(300)
  for request in requests {
    view = region.allocate(request) catch _ { continue }
    expect (view.run(), view.stride(), view.count()) == (request.run, request.stride, request.count)
    expect view.start() % request.alignment == 0
    expect region.run(view, view.count() - 1).size == request.run
  }
}

test "a bad request is refused with its reason" {
  var region = Region(100)
  bad = each(0, -1, Int.min_value())
  expect region.allocate(Request { ..stereo, run: bad }) fails :not_positive
  expect region.allocate(Request { ..stereo, stride: bad }) fails :not_positive
  expect region.allocate(Request { ..stereo, count: bad }) fails :not_positive
  expect region.allocate(Request { ..stereo, alignment: bad }) fails :not_positive
  expect region.allocate(Request { ..stereo, run: 5 }) fails :runs_overlap
  expect region.allocate(Request { ..stereo, count: Int.max_value() }) fails :too_large
  expect region.allocate(Request { ..stereo, stride: Int.max_value() }) fails :too_large
  expect region.allocate(Request { run: 1, stride: 1, count: (1 << 48) + 1 }) fails :too_large
  expect region.allocate(Request { run: 1, stride: 1, count: 1 << 48 }) fails :no_room
}

test "a call with two things wrong gets one error" {
  var region = Region(100), buffer = [u8(0); 3]
  expect region.put(5, 4, 0) fails :not_positive
  expect region.put(5, 4, each(1, 1 << 62)) fails :runs_overlap

  view = region.put(2, 8, 3)
  expect view.start() == 0
  expect region.write(view, "abc", 7) fails :partial_run
  expect region.read_into(view, edit buffer, 7) fails :partial_run
  expect region.write(view, "", 3) succeeds
  expect region.read_into(view, edit buffer[..0], 3) succeeds
  expect region.write(view, "", 4) fails :out_of_range
  expect region.read_into(view, edit buffer[..0], 4) fails :out_of_range
}

test "a request that finds no room leaves the stretches as they were" {
  var region = Region(16)
  _ = region.allocate(stereo)
  before = region.stretches()
  expect region.allocate(Request { run: 3, stride: 5, count: 2 }) fails :no_room
  expect region.stretches() == before and region.allocate(stereo).start() == 2
}

test "a region of no bytes has no room" {
  var region = Region(0)
  expect region.allocate(Request { run: 1, stride: 1, count: 1 }) fails :no_room
}

test "each error's message names its cause" {
  (error, cause) = each(
    (AllocationError.not_positive, "at least 1"),
    (AllocationError.runs_overlap, "overlap"),
    (AllocationError.too_large, "2^48"),
    (AllocationError.no_room, "no room"),
  )
  expect "{error}".contains(cause)
  expect "{AccessError.unknown_view}".contains("freed")
  expect "{AccessError.out_of_range}".contains("no such run")
  expect "{AccessError.partial_run}".contains("whole number")
  expect "{ResizeError.unknown_view}".contains("resized")
  expect "{ResizeError.not_positive}".contains("at least 1")
  expect "{ResizeError.too_large}".contains("2^48")
  expect "{ResizeError.no_room}".contains("added run")
}

// Where a request goes.

test "an alignment needn't be a power of two, and applies to the first run alone" {
  var region = Region(100)
  expect region.put(1, 1, 1).start() == 0
  channel = region.put(4, 6, 5, 7)
  for index in 0..5 { region.run(channel, index)[0] = 1 }
  expect channel.start() == 7 and [7, 13, 19, 25, 31].all(at => region.bytes()[at] == 1)
  expect region.put(2, 6, 4, 3).start() == 39
  expect region.reports() == [(0, 1, 1, 1), (7, 30, 20, 1), (39, 24, 8, 1)]
}

test "a long channel fits beside a short one, and the stretch follows it" {
  var region = Region(8000)
  (short, long) = (region.put(2, 8, 10), region.put(2, 8, 1000))
  expect (short.start(), long.start()) == (0, 2) and region.reports() == [(0, 8000, 2020, 2)]
  region.free(long)
  expect region.reports() == [(0, 80, 20, 1)]
}

test "a request only grows a stretch from less than its own span in, if it could open one" {
  var region = Region(1000)
  expect region.put(100, 100, 1).start() == 0 and region.put(5, 8, 1).start() == 100
  short = region.put(5, 5, 1)
  expect short.start() == 108 and region.reports().last() == (108, 5, 5, 1)
  region.free(short)
  expect region.put(6, 6, 1).start() == 105
  expect region.reports() == [(0, 100, 100, 1), (100, 11, 11, 2)]
}

test "a request that fits in no hole grows a stretch from anywhere" {
  var region = Region(110)
  expect region.put(100, 100, 1).start() == 0 and region.put(5, 8, 1).start() == 100
  expect region.put(5, 5, 1).start() == 105
  expect region.reports() == [(0, 100, 100, 1), (100, 10, 10, 2)]
}

test "a place inside a stretch comes before growing a lower one, which stops at its limit" {
  var region = Region(1000)
  views = [region.put(2, 8, 2), region.put(84, 84, 1, 16), region.put(2, 8, 50)]
  expect views.map(view => view.start()) == [0, 16, 100]
  region.free(views[1])
  expect region.put(2, 8, 5).start() == 102 and region.put(6, 8, 50).start() == 142
  expect region.reports() == [(0, 16, 4, 1), (100, 442, 410, 3)]
}

test "a request whose bytes are all free is refused if it would join two stretches" {
  var region = Region(64)
  expect region.put(2, 8, 2).start() == 0 and region.put(1, 44, 1, 20).start() == 20
  expect region.put(2, 8, 8) fails :no_room
}

test "a stride too long for the sieve doesn't hide the gaps between its runs" {
  var region = Region(2_000_000)
  _ = region.allocate(Request { run: 1, stride: 10_000, count: 3 })
  expect region.allocate(Request { run: 2, stride: 3, count: 5000 }).start() == 2
  expect region.stretches().size == 1
}

test "a run too long for the sieve's 32 bits is passed like any other" {
  var region = Region(2_000_000)
  _ = region.allocate(Request { run: 300_000, stride: 600_000, count: 2 })
  expect region.allocate(Request { run: 2, stride: 8, count: 10 }).start() == 300_000
}

// Stretches and their reports.

test "a stretch's density follows its views" {
  var region = Region(100)
  expect region.stretches().is_empty()
  left = region.allocate(stereo)
  expect region.stretches()[0].density() == 0.5
  right = region.allocate(stereo)
  _ = region.allocate(Request { run: 2, stride: 8, count: 5, alignment: 16 })
  expect region.stretches().map(stretch => stretch.density()) == [1.0, 0.25]

  region.free(left)
  expect region.stretches()[0] == StretchReport { start: 0, size: 12, used: 6, views: 1 }
  region.free(right)
  expect region.stretches() == [StretchReport { start: 16, size: 40, used: 10, views: 1 }]
}

test "a stretch keeps its start when its first view goes, so the same request fits again" {
  var region = Region(400)
  (first, second) = (region.put(2, 4, 100), region.put(2, 4, 100))
  expect (first.start(), second.start()) == (0, 2)
  region.free(first)
  expect region.reports() == [(0, 400, 200, 1)]
  expect region.put(2, 4, 100).start() == 0
}

test "what a stretch gives up joins the hole after it" {
  var region = Region(200)
  long = region.put(2, 8, 10)
  expect region.put(2, 8, 2).start() == 2 and region.put(80, 80, 1, 120).start() == 120
  region.free(long)
  expect region.reports() == [(0, 18, 4, 1), (120, 80, 80, 1)]
  expect region.put(102, 102, 1, 18).start() == 18
}

test "a stretch that was cut back grows again" {
  var region = Region(8000)
  (channel, byte) = (region.put(2, 8, 500), region.put(1, 1, 1))
  expect (channel.start(), byte.start()) == (0, 2)
  region.free(channel)
  expect region.reports() == [(0, 3, 1, 1)]
  expect region.put(2, 8, 600).start() == 0 and region.reports() == [(0, 4800, 1201, 2)]
}

test "a stretch that was cut short stays so until a view runs past its end" {
  var region = Region(200)
  (first, second) = (region.put(10, 10, 1), region.put(10, 10, 1))
  expect (first.start(), second.start()) == (0, 10)
  region.free(first)
  channel = region.put(2, 8, 2)
  expect channel.start() == 0 and region.reports() == [(0, 10, 4, 1), (10, 10, 10, 1)]

  region.free(second)
  expect region.reports() == [(0, 10, 4, 1)]
  _ = region.resize(channel, 2)
  expect region.reports() == [(0, 10, 4, 1)]
  expect region.put(1, 8, 2).start() == 2 and region.reports() == [(0, 18, 6, 2)]
}

// Reading and writing.

test "packed bytes go to the runs that were named, and come back" {
  (run, gap) = (each(1..=9), each(0, 1, 5))
  var region = Region(100), two_runs = List.filled(2 * run, u8(0))
  _ = region.allocate(Request { run: 1, stride: 1, count: 3 })
  view = region.allocate(Request { run, stride: run + gap, count: 4 })
  packed = List.filled_by(2 * run, i => u8(i + 1))
  region.write(view, packed, 1)

  var expected = List.filled(100, u8(0))
  for i, at in plain.bytes_of(3 + run + gap, run, run + gap, 2) { expected[at] = packed[i] }
  expect region.bytes() == expected

  region.read_into(view, edit two_runs, 1)
  zeros = List.filled(run, u8(0))
  expect two_runs == packed and region.read(view) == zeros + packed + zeros

  region.free(view)
  expect region.bytes().all(byte => byte == 0)
}

test "one view is copied to another by writing what's read from it" {
  var region = Region(32)
  (from, to) = (region.put(2, 8, 3), region.put(3, 16, 2))
  expect (from.start(), to.start()) == (0, 2)
  region.write(from, "A1A2A3")
  region.write(to, region.read(from))
  expect region.bytes() == "A1A1A...A2......A32A3...........".replace(".", "\0")
}

test "a run outside the view is refused" {
  var region = Region(100)
  view = region.allocate(stereo)
  expect region.run(view, each(Int.min_value(), -1, 3, Int.max_value())) fails :out_of_range
}

test "a copy that doesn't fit the view is refused, and changes nothing" {
  var region = Region(12), buffer = [u8(1); 4]
  view = region.allocate(stereo)
  first = each(Int.min_value(), -1, 2, Int.max_value())
  expect region.write(view, "abcd", first) fails :out_of_range
  expect region.write(view, "abcdefgh") fails :out_of_range
  expect region.write(view, "abc") fails :partial_run
  expect region.read_into(view, edit buffer, first) fails :out_of_range
  expect region.read_into(view, edit buffer[..3]) fails :partial_run
  expect region.write(view, "", 3) succeeds

  region.free(view)
  expect region.write(view, "ab") fails :unknown_view
  expect region.read(view) fails :unknown_view
  expect region.read_into(view, edit buffer) fails :unknown_view
  expect region.bytes().all(byte => byte == 0) and buffer == [1, 1, 1, 1]
}

// Freeing.

test "freeing a view wipes its own bytes, and not its neighbor's" {
  var region = Region(12)
  left = region.allocate(stereo)
  right = region.allocate(stereo)
  region.fill(left, 7)
  region.fill(right, 9)
  region.free(left)
  expect region.bytes() == [0, 0, 9, 9, 0, 0, 9, 9, 0, 0, 9, 9]
}

test "a freed view can't reach the view that takes its place" {
  var region = Region(12)
  stale = region.allocate(stereo)
  region.free(stale)
  fresh = region.allocate(stereo)
  expect fresh.start() == stale.start() and fresh != stale
  expect region.has(fresh) and not region.has(stale)
  expect region.run(stale, 0) fails :unknown_view
  expect region.free(stale) fails :unknown_view
}

// Resizing.

test "a resize keeps the runs that stay, adds zeros and wipes what it drops" {
  var region = Region(64)
  (original, right) = (region.allocate(samples), region.allocate(samples))
  expect (original.start(), right.start()) == (0, 2)
  region.write(original, "L1L2L3")
  region.write(right, "R1R2R3")

  var left = region.resize(original, 5)
  expect region.read(left) == "L1L2L3\0\0\0\0" and region.reports() == [(0, 40, 16, 2)]
  expect region.read(original) fails :unknown_view
  expect region.resize(left, 9) fails :no_room
  for (count, report) in [(8, (0, 64, 22, 2)), (1, (0, 26, 8, 2)), (3, (0, 26, 12, 2))] {
    expect region.read(right) == "R1R2R3"
    left = region.resize(left, count)
    expect region.reports() == [report]
  }

  expect region.read(left) == "L1\0\0\0\0" and region.read(right) == "R1R2R3"
  expect not region.has(original)
}

test "a resize is refused with the first reason that applies, and leaves the view usable" {
  var region = Region(1000), other = Region(1000, label: 1)
  first = region.allocate(samples)
  expect other.allocate(samples).start() == 0 and first.start() == 0
  expect region.put(2, 8, 10).start() == 2 and region.put(2, 2, 1, 40).start() == 40
  expect region.resize(first, 6) fails :no_room
  expect region.resize(first, each(0, -1, Int.min_value())) fails :not_positive
  expect region.resize(first, 1 << 45) fails :no_room
  expect region.resize(first, each((1 << 45) + 1, Int.max_value())) fails :too_large

  second = region.resize(first, 5)
  expect region.resize(first, 0) fails :unknown_view
  expect other.resize(second, 0) fails :unknown_view
  expect other.resize(second, 5) fails :unknown_view

  third = region.resize(second, 5)
  expect region.has(third) and not region.has(second) and region.reports() == [(0, 82, 32, 3)]
  region.free(third)
  expect region.resize(third, 5) fails :unknown_view
}

test "a resize stops at the next stretch, even if the bytes beyond are free" {
  var region = Region(1000, label: 7)
  view = region.put(2, 8, 2)
  expect view.start() == 0 and region.put(1, 100, 1, 20).start() == 20
  expect region.resize(view, 4) fails :no_room
  longer = region.resize(view, 3)
  expect (longer.start(), longer.run(), longer.stride(), longer.count(), longer.label())
    == (0, 2, 8, 3, 7)
  expect region.reports() == [(0, 20, 6, 1), (20, 100, 1, 1)]
}

test "added runs may pass a stretch's end from far into it, and dropped ones can be had again" {
  var region = Region(1000)
  expect region.put(100, 104, 1).start() == 0
  view = region.resize(region.put(4, 4, 1), 3)
  expect view.start() == 100 and region.reports() == [(0, 112, 112, 2)]
  region.fill(view, 9)
  expect region.read(region.resize(view, 2)) == List.filled(8, u8(9))
  next = region.put(4, 4, 1)
  expect next.start() == 108 and region.read(next) == [0, 0, 0, 0]
}

test "runs that are dropped in a crowd can be had again" {
  var region = Region(1 << 20), channels = List<View>()
  for k in 0..32 {
    channels.push(region.put(64, 2048, 40 + k))
    expect channels[k].start() == 64 * k
  }

  expect region.reports() == [(0, 147_392, 113_664, 32)]
  shorter = region.resize(channels[20], 3)
  expect region.put(64, 2048, 5).start() == 7424
  expect region.resize(shorter, 4) fails :no_room
  expect region.put(64, 2048, 5).start() == 17_664 and region.put(65, 2048, 5).start() == 83_968
  expect region.reports() == [(0, 147_392, 110_981, 35)]
}

test "views that cross the 1 GiB mark of a stretch are resized and freed like any others" {
  var region = Region(1 << 31)
  expect region.put(1, 1_610_612_736, 1).start() == 0
  expect region.put(1_073_741_799, 1_073_741_799, 1).start() == 1
  (first, second) = (region.put(4, 8, 10), region.put(4, 8, 10))
  expect (first.start(), second.start()) == (1_073_741_800, 1_073_741_804)

  _ = region.resize(first, 4)
  expect region.put(4, 8, 6).start() == 1_073_741_832
  region.free(second)
  expect region.put(2, 8, 10).start() == 1_073_741_804
  expect region.reports() == [(0, 1_610_612_736, 1_073_741_860, 5)]
}

// Clearing.

test "clearing leaves a region's size and label, and nothing else" {
  var region = Region(64, label: 7)
  (left, right) = (region.allocate(samples), region.allocate(samples))
  expect (left.start(), right.start()) == (0, 2)
  region.write(left, "L1L2L3")
  region.write(right, "R1R2R3")
  expect region.clear() == 2
  expect region.bytes() == List.filled(64, u8(0))
  expect region.label() == 7 and region.reports().is_empty()
  expect region.clear() == 0

  var unused = Region(each(64, 0))
  expect unused.clear() == 0
}

test "clearing counts a resized view once, and a freed or refused one not at all" {
  var region = Region(1000)
  views = [region.put(2, 8, 3), region.put(2, 8, 10), region.put(100, 100, 1)]
  expect views.map(view => view.start()) == [0, 2, 76]
  region.free(views[2])
  _ = region.resize(views[0], 5)
  expect region.put(2, 8, 1000) fails :no_room
  expect region.clear() == 2

  later = [region.put(100, 100, 1), region.put(5, 8, 1), region.put(5, 5, 1)]
  expect later.map(view => view.start()) == [0, 100, 108]
  expect region.reports() == [(0, 100, 100, 1), (100, 8, 5, 1), (108, 5, 5, 1)]
  expect region.clear() == 3
}

test "a full region has all of its bytes again once it's cleared" {
  var region = Region(400, label: -5)
  for start in [0, 2] {
    view = region.put(2, 4, 100)
    expect view.start() == start
    region.fill(view, 255)
  }

  expect region.put(1, 1, 1) fails :no_room
  expect region.clear() == 2
  expect region.put(401, 401, 1) fails :no_room
  whole = region.put(400, 400, 1)
  expect (whole.start(), whole.label()) == (0, -5) and region.read(whole) == List.filled(400, u8(0))
}

test "a view of the last recording can't reach the next one, though that's set up as before" {
  var region = Region(64), buffer = [u8(9); 6]
  stale = region.allocate(samples)
  expect region.clear() == 1 and not region.has(stale)
  fresh = region.allocate(samples)
  region.write(fresh, "N1N2N3")
  expect fresh.start() == stale.start() and fresh != stale and not region.has(stale)

  expect region.run(stale, 0) fails :unknown_view
  expect region.read(stale) fails :unknown_view
  expect region.read_into(stale, edit buffer) fails :unknown_view
  expect region.write(stale, "X1X2X3") fails :unknown_view
  expect region.resize(stale, 1) fails :unknown_view
  expect region.free(stale) fails :unknown_view
  expect region.read(fresh) == "N1N2N3"
}

test "a region of very many stretches is cleared to its last byte" {
  var region = Region(10_000)
  for _ in 0..1000 { region.fill(region.put(10, 10, 1), 1) }
  expect region.clear() == 1000 and region.bytes() == List.filled(10_000, u8(0))
}

// Several regions.

test "a view of another region can't reach across this one's views" {
  var region = Region(12), other = Region(100)
  _ = region.allocate(stereo)
  foreign = other.allocate(Request { run: 50, stride: 50, count: 2 })
  expect region.run(foreign, 0) fails :unknown_view
  expect region.free(foreign) fails :unknown_view
}

test "a view bears its region's label, which doesn't move it" (label: Int) {
  var labeled = Region(64, label), unlabeled = Region(64)
  (view, other) = (labeled.allocate(samples), unlabeled.allocate(samples))
  expect (labeled.label(), view.label(), unlabeled.label(), other.label()) == (label, label, 0, 0)
  expect view.start() == other.start() and (view == other) == (label == 0)
}

test "a region refuses the view of one that's set up alike, but has another label" {
  var front = Region(4096, label: 1), back = Region(4096, label: 2), buffer = [u8(9); 6]
  (front_view, back_view) = (front.allocate(samples), back.allocate(samples))
  expect (front_view.start(), back_view.start()) == (0, 0)
  expect (front_view.label(), back_view.label()) == (1, 2) and front_view != back_view
  front.write(front_view, "F1F2F3")
  back.write(back_view, "B1B2B3")

  expect not back.has(front_view)
  expect back.run(front_view, 0) fails :unknown_view
  expect back.read(front_view) fails :unknown_view
  expect back.read_into(front_view, edit buffer) fails :unknown_view
  expect back.write(front_view, "X1X2X3") fails :unknown_view
  expect back.free(front_view) fails :unknown_view

  expect buffer == [9, 9, 9, 9, 9, 9]
  expect front.read(front_view) == "F1F2F3" and back.read(back_view) == "B1B2B3"
  report = StretchReport { start: 0, size: 24, used: 6, views: 1 }
  expect front.stretches() == [report] and back.stretches() == [report]
}

test "a view with another label is unknown, whatever else is wrong with the call" {
  var front = Region(4096, label: 1), back = Region(4096, label: 2)
  (front_view, back_view) = (front.allocate(samples), back.allocate(samples))
  expect back.run(front_view, 7) fails :unknown_view
  expect back.write(front_view, "abc") fails :unknown_view
  expect back.run(back_view, 7) fails :out_of_range
  expect back.write(back_view, "abc") fails :partial_run
}

test "only regions with the same label accept each other's views" {
  var regions = [Region(64), Region(64, label: 0), Region(64, label: -5)], views = List<View>()
  for edit region in regions { views.push(region.allocate(samples)) }
  expect regions[0].label() == 0
  expect regions.map(region => views.map(view => region.has(view)))
    == [[true, true, false], [true, true, false], [false, false, true]]
}

test "a copy of a region keeps its label and its views" {
  var original = Region(64, label: 7)
  view = original.allocate(samples)
  original.write(view, "A1A2A3")
  var duplicate = copy original
  expect duplicate.label() == 7 and duplicate.read(view) == "A1A2A3"
  duplicate.free(view)
  expect original.read(view) == "A1A2A3"
}

test "a copy of a region goes its own way" {
  var original = Region(64, label: 7)
  view = original.allocate(samples)
  original.write(view, "A1A2A3")
  var duplicate = copy original
  shorter = duplicate.resize(view, 1)
  expect original.read(view) == "A1A2A3" and not original.has(shorter)
  expect duplicate.read(shorter) == "A1" and not duplicate.has(view)

  expect original.put(8, 8, 1).start() == 24 and duplicate.put(8, 8, 1).start() == 2
  expect original.reports() == [(0, 24, 6, 1), (24, 8, 8, 1)]
  expect duplicate.reports() == [(0, 10, 10, 2)]
}

test "clearing a region leaves an earlier copy alone" {
  var original = Region(64)
  view = original.allocate(samples)
  original.write(view, "A1A2A3")
  duplicate = copy original
  expect original.clear() == 1
  expect duplicate.read(view) == "A1A2A3" and duplicate.reports() == [(0, 24, 6, 1)]
}

// Every call together, against the allocator that keeps a flag for each byte.

data Owner { view: View, shape: Shape, contents: List<u8> }

test "each view keeps what was written to it, whatever its neighbors do" (seed: u64) {
  var rng = random.new(seed), owners = List<Owner>(), freed = List<View>()
  (size, unit) = (rng.below(500), rng.between(1, 8))
  var region = Region(size), model = plain.Allocator(size)
  clear_step = rng.below(140)
  for step in 0..70 {
    if step == clear_step {
      expect region.clear() == owners.size
      freed.extend(owners.map(owner => owner.view))
      (owners, model) = ([], plain.Allocator(size))
    } else if owners.is_empty() or rng.chance(0.5) {
      shape = plain.random_shape(edit rng, unit, 200)
      Shape { run, stride, count, alignment } = shape
      request = Request { run, stride, count, alignment }
      if model.allocate(shape) is some(start) {
        view = region.allocate(request)
        expect view.start() == start
        owners.push(Owner { view, shape, contents: List.filled(run * count, 0) })
      } else {
        expect region.allocate(request) fails :no_room
      }
    } else if rng.chance(0.4) {
      edit owner = owners[rng.below(owners.size)]
      first = rng.below(owner.shape.count)
      packed = rng.bytes(rng.between(1, owner.shape.count - first) * owner.shape.run)
      region.write(owner.view, packed, first)
      for i, byte in packed { owner.contents[first * owner.shape.run + i] = byte }
    } else if rng.chance(0.5) {
      edit owner = owners[rng.below(owners.size)]
      count = rng.between(1, owner.shape.count + 5)
      if model.resize(owner.shape, owner.view.start(), count) {
        freed.push(owner.view)
        owner.view = region.resize(owner.view, count)
        owner.shape.count = count
        owner.contents = List.filled_by(count * owner.shape.run, i => owner.contents.get(i) else 0)
      } else {
        expect region.resize(owner.view, count) fails :no_room
      }
    } else {
      owner = owners.swap_remove(rng.below(owners.size))
      region.free(owner.view)
      model.free(owner.shape, owner.view.start())
      freed.push(owner.view)
    }

    var expected = List.filled(size, u8(0)), seen = Set<Int>()
    for owner in owners {
      expect region.read(owner.view) == owner.contents
      for i, at in owner.shape.bytes_at(owner.view.start()) {
        expect not seen.has(at)
        seen.add(at)
        expected[at] = owner.contents[i]
      }
    }

    expect region.bytes() == expected and freed.all(view => not region.has(view))
    reports = region.stretches()
    expect reports.map(each => (each.start, each.start + each.size, each.used)) == model.summary()
    for report in reports {
      expect report.views
        == owners.count(owner => 0 <= owner.view.start() - report.start < report.size)
    }
  }
}
