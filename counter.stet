// Counts the allocations and resizes in a region's life.

// This panics after 2^56 of them, which would take over 200 years at 100 ns each. It's a function
// of its own so that the claims that allocating never panics can leave out just this.
pub inline fn next_count(count: Size) -> Size {
  Size.of(count + 1) else panic("a region has fewer than 2^56 allocations in its life")
}
