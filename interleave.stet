// An allocator for evenly spaced runs of bytes, which threads new channels and narrow arrays
// through the gaps between the rows of existing ones.
//
//     var region = Region(4096)
//     left = region.allocate(Request { run: 2, stride: 4, count: 100 })
//     right = region.allocate(Request { run: 2, stride: 4, count: 100 })  // This starts at 2.

pub module

must only panic explicitly

import idmap { Id, IdMap }
import ./comb { Alignment, Comb, Length, Pattern, max_size }
import ./counter { next_count }
import ./layout { Layout }
import ./stretch { Stretch }
import ./strided

// Asks for `count` runs of `run` bytes, each starting `stride` bytes after the one before. The
// first starts at a multiple of `alignment`, counted from the start of the region.
pub data Request { run: Int, stride: Int, count: Int, alignment: Int = 1 }

pub type AllocationError = not_positive | runs_overlap | too_large | no_room

AllocationError is Shown {
  fn text(self) -> Text {
    match self {
      :not_positive => "the run length, stride, count and alignment must each be at least 1"
      :runs_overlap => "the stride is less than the run length, so the runs would overlap"
      :too_large => "the stride or the span is over 2^48 bytes, which is more than any region has"
      :no_room => "the region has no room for that pattern"
    }
  }
}

pub type AccessError = unknown_view | out_of_range | partial_run

AccessError is Shown {
  fn text(self) -> Text {
    match self {
      :unknown_view => "the view has been freed or resized, or belongs to another region"
      :out_of_range => "the view has no such run"
      :partial_run => "the bytes aren't a whole number of the view's runs"
    }
  }
}

pub type ResizeError = unknown_view | not_positive | too_large | no_room

ResizeError is Shown {
  fn text(self) -> Text {
    match self {
      :unknown_view => "{AccessError.unknown_view}"
      :not_positive => "the count must be at least 1"
      :too_large => "the span would be over 2^48 bytes, which is more than any region has"
      :no_room => "an added run would meet another view, the next stretch or the region's end"
    }
  }
}

// Refers to the bytes of one allocation. It can be copied and stored freely, since the region
// checks it on every use.
pub type View { label: Int, id: Id<Entry>, serial: Size, comb: Comb }

View is Equal

// A region's record of a view. The serial says how many views came before it. An IdMap never
// reuses an id either, but has no claim that says so, and the proof about freed views needs one.
data Entry { serial: Size, comb: Comb }

// The label of the region that returned the view.
pub fn View.label(self) -> Int { @label }

// The offset of the view's first byte in the region.
pub fn View.start(self) -> Int { @comb.start }
pub fn View.run(self) -> Int { @comb.pattern.run }
pub fn View.stride(self) -> Int { @comb.pattern.stride }
pub fn View.count(self) -> Int { @comb.pattern.count }

// How many bytes the view holds, not counting its gaps.
pub fn View.size(self) -> Int {
  claim result == @run() * @count()

  @comb.pattern.size()
}

// A fixed block of bytes, and the views that share it. A byte that's in no view is zero.
pub type Region {
  label: Int,
  memory: List<u8>,
  layout: Layout,
  views: IdMap<Entry>,
  allocations: Size = 0,
}
  // No byte belongs to two views.
  claim every a: Id<Entry> {
    every b: Id<Entry> {
      if a != b and @views.has(a) and @views.has(b) {
        @views.at(a).comb.is_apart_from(@views.at(b).comb)
      }
    }
  }
  claim every id: Id<Entry> {
    if @views.has(id) {
      @layout.holds(@views.at(id).comb) and @views.at(id).serial < @allocations
    }
  }
  // The layout keeps no room for a view that's gone.
  claim every comb: Comb {
    if @layout.holds(comb) {
      any id: Id<Entry> { @views.has(id) and @views.at(id).comb == comb }
    }
  }
  claim every at, byte in @memory { byte == 0 or @layout.is_taken(at) }
  claim @layout.size == @memory.size
  // The label never changes.
  claim every method except [run] { @label() == (old self).label() }
  // A view that's been freed, resized or cleared never comes back.
  claim every method except [run] {
    every view: View {
      if (old self).has_freed(view) { @has_freed(view) }
    }
  }

// The label can be any number. Each of the region's views bears it, and a region with another label
// refuses them.
pub fn Region.new(size: Int, label: Int = 0) -> Region {
  require 0 <= size <= max_size
  claim never panics
  claim result.memory.size == size and result.layout.stretches().is_empty()
  claim result.label() == label

  Region { label, memory: List.filled(size, 0), layout: Layout(size), views: IdMap.new() }
}

pub fn Region.label(self) -> Int { @label }

// The whole region, with its views interleaved.
pub fn Region.bytes(self) -> [u8] { @memory }

// Returns a view of zeros, at the lowest legal position of the first step that has one:
// 1. Wholly in a stretch.
// 2. Running past a stretch's end, from less than its own span into that stretch.
// 3. In a new stretch of `count * stride` bytes.
// 4. Running past a stretch's end, from anywhere in it.
pub fn Region.allocate(edit self, request: Request) -> View fails AllocationError {
  claim terminates
  claim never panics except [next_count, "deep recursion"]
  claim if succeeds {
    @has(result)
      and not (old self).has(result)
      and result.label() == @label()
      and result.comb.end() <= @memory.size
      and result.run() == request.run
      and result.stride() == request.stride
      and result.count() == request.count
      and result.start() % request.alignment == 0
  }

  claim every view: View {
    if fails or view != result { @has(view) == (old self).has(view) }
  }

  claim if succeeds {
    layout.is_placed_lowest(old @layout, @layout, result.comb, request.alignment)
  }

  claim (fails :not_positive) == not request.is_positive()
  claim (fails :runs_overlap) == (request.is_positive() and request.stride < request.run)
  claim if request.is_valid() {
    pattern = Pattern { run: request.run, stride: request.stride, count: request.count }
    if (old @layout).has_room(pattern, request.alignment) { succeeds } else { fails :no_room }
  } else {
    fails and not fails :no_room
  }

  claim @memory == old @memory
  claim if succeeds {
    every index in 0..result.size() { @memory.get(result.comb.offset_of(index)) == 0 }
  } else {
    @layout.is_same_as(old @layout) and identical(@views, old @views)
  }

  pattern = request.pattern()
  comb = @layout.place(pattern, request.alignment) else fail :no_room
  serial = @allocations
  @allocations = next_count(serial)
  View { label: @label, id: @views.add(Entry { serial, comb }), serial, comb }
}

spec fn Request.is_positive(self) -> Bool { min(min(@run, @stride), min(@count, @alignment)) >= 1 }

spec fn Request.is_valid(self) -> Bool {
  @is_positive() and @run <= @stride <= max_size and (@count - 1) * @stride + @run <= max_size
}

fn Request.pattern(self) -> Pattern fails AllocationError {
  if @run < 1 or @stride < 1 or @count < 1 or @alignment < 1 { fail :not_positive }
  if @stride < @run { fail :runs_overlap }
  if @stride > max_size or is_too_long(@run, @stride, @count) { fail :too_large }
  Pattern { run: @run, stride: @stride, count: @count }
}

// Whether the span would be over `max_size`. It divides, since the span itself could overflow.
inline fn is_too_long(run: Length, stride: Length, count: Int) -> Bool {
  require count >= 1

  count - 1 > (max_size - run) / stride
}

// Whether the view is still allocated here. That's never so if it has another label. A view from
// another region with the same label could match one of this one's.
pub fn Region.has(self, view: View) -> Bool {
  // Every call that takes a view claims to succeed only if the region has it.
  claim if view.label() != @label() { not result }

  view.label == @label and @views.get(view.id) == Entry { serial: view.serial, comb: view.comb }
}

// Whether the view is from an allocation that's over. No later one can make that untrue.
pub spec fn Region.has_freed(self, view: View) -> Bool {
  view.serial < @allocations and not @has(view)
}

// Lends one of a view's runs, which can be changed in place if the region can.
pub fn Region.run(self, view: View, index: Int) -> edit [u8] fails AccessError {
  start = @run_start(view, index)
  @memory[start..start + view.run()]
}

inline fn Region.run_start(self, view: View, index: Int) -> Int fails AccessError {
  claim if succeeds {
    view.comb.is_unbroken(result, index * view.run(), 0, view.run())
  }

  if not @has(view) { fail :unknown_view }
  if not 0 <= index < view.count() { fail :out_of_range }
  proof view.comb.run_is_unbroken(index, 0)
  start = view.start() + index * view.stride()

  // This is proved never to panic. The range in `run` is checked again in each program that calls
  // it, without Region's claims, and this test is what proves it there. `never` wouldn't do, since
  // those programs would have to prove that instead.
  if not 0 <= start <= @memory.size - view.run() { panic("a view lies inside its region") }
  start
}

// Returns all of a view's runs, packed together.
pub fn Region.read(self, view: View) -> List<u8> fails AccessError {
  claim never panics
  claim succeeds == @has(view)
  claim (fails :unknown_view) == not @has(view)
  claim if succeeds { result.size == view.size() and @has_bytes(view, result, 0) }

  if not @has(view) { fail :unknown_view }
  var packed = List.filled(view.size(), u8(0))
  strided.gather(@memory, view.comb, 0, edit packed)
  packed
}

// Fills `packed` with whole runs, starting from the one at index `first`.
pub fn Region.read_into(self, view: View, edit packed: [u8], first: Int = 0) fails AccessError {
  claim never panics
  claim succeeds == (@has(view) and view.comb.has_runs(first, packed.size))
  claim (fails :unknown_view) == not @has(view)
  claim if succeeds { @has_bytes(view, packed, first) } else { packed == old packed }

  @check_runs(view, first, packed.size)
  strided.gather(@memory, view.comb, first, edit packed)
}

// Spreads `packed` over whole runs, starting from the one at index `first`.
pub fn Region.write(edit self, view: View, packed: [u8], first: Int = 0) fails AccessError {
  claim never panics
  claim succeeds
    == ((old self).has(view)
      and packed.size % view.run() == 0
      and 0 <= first <= view.count() - packed.size / view.run())
  claim (fails :unknown_view) == not (old self).has(view)
  claim if succeeds { @has_written(old self, view, packed, first) }
  claim if succeeds { spares_neighbors(view, old self, self) } else { identical(self, old self) }

  @check_runs(view, first, packed.size)
  strided.scatter(edit @memory, view.comb, first, packed)
}

fn Region.check_runs(self, view: View, first: Int, size: Size) fails AccessError {
  if not @has(view) { fail :unknown_view }
  if size % view.run() != 0 { fail :partial_run }
  if not 0 <= first <= view.count() - size / view.run() { fail :out_of_range }
}

// Gives a view's bytes back, and wipes them so that the next view doesn't see them.
pub fn Region.free(edit self, view: View) fails AccessError {
  claim never panics
  claim succeeds == (old self).has(view) and not @has(view)
  claim (fails :unknown_view) == not (old self).has(view)
  claim if succeeds { @has_freed(view) }
  claim if succeeds { spares_neighbors(view, old self, self) } else { identical(self, old self) }
  claim if succeeds {
    every at, byte in @memory {
      byte == if view.comb.has(at) { 0 } else { (old @memory)[at] }
    }
  }

  claim every other: View { other == view or @has(other) == (old self).has(other) }
  claim if succeeds { @layout.follows_free(old @layout, view.comb) }
  claim every alignment: Alignment {
    if succeeds and view.start() % alignment == 0 { @layout.has_room(view.comb.pattern, alignment) }
  }

  if not @has(view) { fail :unknown_view }

  // A comb isn't apart from itself, so no other view has this one.
  prove view.comb.has(view.comb.start)
  strided.wipe(edit @memory, view.comb)
  @layout.remove(view.comb)
  _ = @views.remove(view.id)
}

// Returns a view with this count in place of the old one, which is then unknown, as if freed. Runs
// that stay keep their bytes, added runs are zeros, and dropped runs are wiped. Nothing is moved.
pub fn Region.resize(edit self, view: View, count: Int) -> View fails ResizeError {
  claim terminates
  claim never panics except [next_count, "deep recursion"]
  claim (fails :unknown_view) == not (old self).has(view)
  claim (fails :not_positive) == ((old self).has(view) and count < 1)
  claim (fails :too_large)
    == ((old self).has(view) and (count - 1) * view.stride() + view.run() > max_size)
  claim if (old self).has(view)
      and count >= 1
      and (count - 1) * view.stride() + view.run() <= max_size {
    resized = Comb { ..view.comb, pattern: Pattern { ..view.comb.pattern, count } }
    if (old @layout).can_resize(view.comb, resized) { succeeds } else { fails :no_room }
  }

  claim if succeeds {
    @has(result) and @has_freed(view) and not (old self).has(result)
  }

  claim if succeeds {
    result.label() == view.label()
      and result.start() == view.start()
      and result.run() == view.run()
      and result.stride() == view.stride()
      and result.count() == count
      and result.comb.end() <= @memory.size
  }

  claim if succeeds { @layout.follows_resize(old @layout, result.comb) }
  claim if succeeds { spares_neighbors(view, old self, self) } else { identical(self, old self) }
  claim if succeeds {
    every other: View {
      other == view or other == result or @has(other) == (old self).has(other)
    }
  }

  // The bytes that are in just one of the two views are zeros, and all others are as they were.
  claim if succeeds {
    every at, byte in @memory {
      byte == if view.comb.has(at) != result.comb.has(at) { 0 } else { (old @memory)[at] }
    }
  }

  // The new view reads as the old one did, as far as both go, and then as zeros.
  claim if succeeds {
    every index in 0..result.size() {
      @memory.get(result.comb.offset_of(index))
        == if index < view.size() { (old @memory).get(view.comb.offset_of(index)) } else { 0 }
    }
  } by {
    result.comb.keeps_offsets(view.comb)
  }

  if not @has(view) { fail :unknown_view }
  if count < 1 { fail :not_positive }
  if is_too_long(view.run(), view.stride(), count) { fail :too_large }
  comb = Comb { ..view.comb, pattern: Pattern { ..view.comb.pattern, count } }

  // Both combs have the view's first byte, so no other view has either of them.
  prove view.comb.has(view.start()) and comb.has(view.start())
  prove every id: Id<Entry> {
    if @views.has(id) and id != view.id {
      @views.at(id).comb != view.comb and @views.at(id).comb != comb
    }
  }

  if not @layout.resize(view.comb, comb) { fail :no_room }
  if view.comb.runs_beyond(comb) is some(dropped) { strided.wipe(edit @memory, dropped) }

  serial = @allocations
  @allocations = next_count(serial)
  @views.at(view.id) = Entry { serial, comb }
  View { ..view, serial, comb }
}

// Frees every view at once, and returns how many there were. The region is then as it was when it
// was made, except that those views stay unknown, even once others have taken their places.
pub fn Region.clear(edit self) -> Int {
  claim terminates
  claim never panics
  claim result == (old @views).size()
  claim @memory.size == (old @memory).size and every byte in @memory { byte == 0 }
  claim identical(@layout, Layout(@memory.size)) and @layout.stretches().is_empty()
  claim every view: View {
    not @has(view) and if (old self).has(view) { @has_freed(view) }
  }

  count = @views.size()
  strided.wipe_layout(edit @memory, @layout)

  // `allocations` counts on, so that no later view has the serial of one of these.
  (@layout, @views) = (Layout(@layout.size), IdMap.new())
  count
}

// Whether the two are the same in all that decides where a request goes.
pub spec fn Region.is_laid_out_as(self, other: Region) -> Bool { identical(@layout, other.layout) }

// Whether `packed` is what the view holds, from the start of the run at index `first` on.
pub spec fn Region.has_bytes(self, view: View, packed: [u8], first: Int) -> Bool {
  strided.is_copy(packed, @memory, view.comb, first * view.run(), packed.size)
}

// Whether the view holds `packed` from that run on, and all else is as it was `before`.
pub spec fn Region.has_written(self, before: Region, view: View, packed: [u8], first: Int) -> Bool {
  @has_bytes(view, packed, first)
    and strided.is_same_outside(before.memory, @memory, view.comb, first * view.run(), packed.size)
    and identical(@layout, before.layout)
    and identical(@views, before.views)
    and @allocations == before.allocations
    and @label == before.label
}

// Every view but this one is still there, and each of its bytes is as it was.
spec fn spares_neighbors(view: View, before: Region, after: Region) -> Bool {
  after.memory.size == before.memory.size and every other: View {
    if other != view and before.has(other) {
      after.has(other) and every at, byte in before.memory {
        if other.comb.has(at) { after.memory[at] == byte }
      }
    }
  }
}

// How full a stretch is: `views` views hold `used` of its `size` bytes.
pub data StretchReport { start: Int, size: Int, used: Int, views: Int }

// The share of the stretch's bytes that are in use, which is 1 if it has no gaps left.
pub fn StretchReport.density(self) -> F64 { F64(@used) / F64(@size) }

// Reports on each stretch, from the lowest up.
pub fn Region.stretches(self) -> List<StretchReport> {
  claim never panics
  claim result.size == @layout.stretches().size
  claim every index, report in result {
    stretch = @layout.stretches()[index]
    report.start == stretch.start and report.size == stretch.end - stretch.start
  }

  // The counts are those of the views that are allocated, each of which starts on its own byte.
  claim every index, report in result {
    bytes = range_list(report.start, report.start + report.size)
    report.used == bytes.count(byte => @has_view_over(byte))
      and report.views == bytes.count(byte => @has_view_at(byte))
  } by {
    @layout.totals_are_counts(index)
    @layout_has_the_views()
  }

  // No view is left out, or shared between two reports, and no report is empty.
  claim every view: View {
    if @has(view) {
      any report in result {
        report.start <= view.start() and view.comb.end() <= report.start + report.size
      }
    }
  }

  claim every j, report in result {
    report.views > 0 and every i in 0..j { result[i].start + result[i].size <= report.start }
  }

  @layout.map_stretches(report_on)
}

fn report_on(stretch: Stretch) -> StretchReport {
  StretchReport {
    start: stretch.start,
    size: stretch.end - stretch.start,
    used: stretch.used,
    views: stretch.combs.size,
  }
}

spec fn Region.has_view_over(self, byte: Int) -> Bool {
  any view: View { @has(view) and view.comb.has(byte) }
}

spec fn Region.has_view_at(self, start: Int) -> Bool {
  any view: View { @has(view) and view.start() == start }
}

proof fn Region.layout_has_the_views(self) {
  claim every comb: Comb {
    if @layout.holds(comb) {
      any view: View { @has(view) and view.comb == comb }
    }
  } by {
    prove every id: Id<Entry> {
      if @views.has(id) and @views.at(id).comb == comb {
        any view: View { @has(view) and view.comb == comb }
      }
    } by {
      prove @has(View { label: @label, id, serial: @views.at(id).serial, comb })
    }
  }

  claim every byte: Int { @layout.is_taken(byte) == @has_view_over(byte) }
  claim every byte: Int { @layout.has_comb_at(byte) == @has_view_at(byte) }
}
