// Laws about several calls, or about what a caller does with bytes that it's lent. This file is
// only here for its proofs, and the package's users can't import it.

import ./interleave { AccessError, Region, Request, ResizeError, View }

// A run is lent exactly when the view has it, and shows that run's bytes.
pub fn look_at_run(region: Region, view: View, index: Int) -> [u8] fails AccessError {
  claim never panics
  claim succeeds == (region.has(view) and 0 <= index < view.count())
  claim (fails :unknown_view) == not region.has(view)
  claim if succeeds {
    result.size == view.run() and region.has_bytes(view, result, index)
  }

  region.run(view, index)
}

// Whatever a caller stores in a lent run goes to that run of the view, and nowhere else.
pub fn store_in_run(edit region: Region, view: View, index: Int, bytes: [u8]) fails AccessError {
  require bytes.size == view.run()
  claim if succeeds { region.has_written(old region, view, bytes, index) }

  region.run(view, index).copy_from(bytes)
}

pub type Access = run(Int) | read | read_into(Int) | write(Int) | free

// A region never reads, changes or frees anything for a view that has another label.
pub fn use_foreign_view(edit region: Region, view: View, access: Access, edit buffer: [u8])
    fails AccessError {
  require view.label() != region.label()
  claim fails :unknown_view
  claim identical(region, old region) and buffer == old buffer

  match access {
    :run(index) => region.run(view, index).fill(1)
    :read => _ = region.read(view)
    :read_into(first) => region.read_into(view, edit buffer, first)
    :write(first) => region.write(view, buffer, first)
    :free => region.free(view)
  }
}

// Nor does it resize such a view.
pub fn resize_foreign_view(edit region: Region, view: View, count: Int) fails ResizeError {
  require view.label() != region.label()
  claim fails :unknown_view
  claim identical(region, old region)

  _ = region.resize(view, count)
}

pub proof fn labels_tell_views_apart(a: View, b: View) {
  claim if a.label() != b.label() { a != b }
}

pub type Change =
  | allocate(Request)
  | write(View, List<u8>, Int)
  | free(View)
  | resize(View, Int)
  | clear

// A freed view stays unusable, whatever happens in the region afterward.
pub fn free_then_change(edit region: Region, view: View, changes: [Change]) {
  claim if (old region).has(view) { not region.has(view) }

  region.free(view) catch _ { return }
  make_changes(edit region, changes, proof_only(view))
}

// So does a view that's been resized, even if a later change gives its count back.
pub fn resize_then_change(edit region: Region, view: View, count: Int, changes: [Change])
    fails ResizeError {
  claim if succeeds { not region.has(view) }

  _ = region.resize(view, count)
  make_changes(edit region, changes, proof_only(view))
}

// And so does a view from before the region was cleared, even if it's set up as before.
pub fn clear_then_change(edit region: Region, view: View, changes: [Change]) {
  require region.has(view)
  claim not region.has(view)

  _ = region.clear()
  make_changes(edit region, changes, proof_only(view))
}

fn make_changes(edit region: Region, changes: [Change], view: ProofOnly<View>) {
  proved require region.has_freed(view)
  claim region.has_freed(view)

  for change in changes {
    // No change can bring the view back.
    invariant region.has_freed(view)

    match change {
      :allocate(request) => _ = region.allocate(request) catch _ { continue }
      :write(other, packed, first) => region.write(other, packed, first) catch _ { continue }
      :free(other) => region.free(other) catch _ { continue }
      :resize(other, count) => _ = region.resize(other, count) catch _ { continue }
      :clear => _ = region.clear()
    }
  }
}

// A freed view's bytes can be had again, so a request of the same shape and alignment is never
// refused.
pub fn free_then_allocate(edit region: Region, view: View, alignment: Int) -> Bool {
  require alignment >= 1, view.start() % alignment == 0
  claim result == (old region).has(view)

  region.free(view) catch _ { return false }
  request = Request { run: view.run(), stride: view.stride(), count: view.count(), alignment }
  _ = region.allocate(request) catch _ { return false }
  true
}

// A cleared region places a series of requests just where a new one would, and refuses the same.
pub fn clear_then_allocate(edit region: Region, requests: [Request]) -> (List<Int?>, List<Int?>) {
  claim result.0 == result.1 and result.0.size == requests.size

  var fresh = Region(region.bytes().size, region.label())
  var starts = List<Int?>(), fresh_starts = List<Int?>()
  _ = region.clear()
  for done, request in requests {
    invariant region.is_laid_out_as(fresh) and starts == fresh_starts and starts.size == done

    starts.push(start_of(edit region, request))
    fresh_starts.push(start_of(edit fresh, request))
  }

  (starts, fresh_starts)
}

inline fn start_of(edit region: Region, request: Request) -> Int? {
  view = region.allocate(request) catch _ { return none }
  view.start()
}
