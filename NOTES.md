# Notes

## Open questions about the spec
None.

## Rules that must always hold
1. No byte ever belongs to two views, even when their spans overlap.
2. However many stretches there are, a request takes the lowest legal position in an existing one, and otherwise the lowest hole that holds it. That outranks speed, so a search is never cut short.
3. Freeing a view leaves every byte of its neighbors unchanged.
4. A view reads and writes only its own bytes, and none at all once it's freed.
5. A view has the run length, stride, count and alignment that were asked for, and lies inside the region.
6. A call that's refused changes nothing.
7. A stretch's report counts exactly the bytes that its views hold.
8. A new view is all zeros, and a freed view's bytes can be allocated again.
9. A valid request is refused only if there's no room for it, and no request panics.
10. A region never reads, changes or frees anything for a view that has another label.

## Other rules
- A stretch keeps the size that it was opened with, so a request has to fit wholly in one stretch or wholly outside them all. In 4,096 bytes that hold only 100 runs of 2 at stride 8, a request for 500 such runs is refused.
- A new stretch needs room only for the request's span. The gap after the last run is cut short if the next stretch or the region's end comes first.
- An existing stretch comes before a hole at a lower offset.
- An alignment is any positive number, and applies to the first run alone. It's counted from the region's start, and says nothing about the machine's addresses.
- The stride has to be at least the run length, even for a single run. A plain array is one run, with its length as the stride.
- Twice as many plain arrays take about twice as long, whatever their sizes. Full stretches don't slow a request down, and nor do holes that can't take it. Any other slow case has to be listed in README.md.
