# Notes

## Open questions about the spec
- **How large is a stretch, and may it grow?** The spec doesn't say. Here the request that opens a stretch sets its size, `count * stride`, and that never changes. So a request has to fit wholly in one stretch, or wholly outside them all, and can be refused though bytes on both sides of a stretch's edge are free. In 4,096 bytes that hold only 100 runs of 2 at stride 8, a request for 500 such runs is refused, though it would fit at 2 if the stretch could grow.
- **Does the alignment apply to every run?** Here it applies to the first. The rest are aligned too if the stride is a multiple of it.
- **How quick is "quickly", and for how many views?** Here a request always gets the lowest position, however long that takes, and README.md lists the slow cases. Very many stretches would need an index over them. Unrelated strides would need a limit on the search, after which a request opens a stretch though a lower position may exist, against rule 2.

## Rules that must always hold
1. No byte ever belongs to two views, even when their spans overlap.
2. A request takes the lowest legal position in an existing stretch, and a new stretch is opened only if there's none.
3. Freeing a view leaves every byte of its neighbors unchanged.
4. A view reads and writes only its own bytes, and none at all once it's freed.
5. A view has the run length, stride, count and alignment that were asked for, and lies inside the region.
6. A call that's refused changes nothing.
7. A stretch's report counts exactly the bytes that its views hold.
8. A new view is all zeros, and a freed view's bytes can be allocated again.
9. A valid request is refused only if there's no room for it, and no request panics.
10. A region never reads, changes or frees anything for a view that has another label.

## Other rules
- A new stretch needs room only for the request's span. The gap after the last run is cut short if the next stretch or the region's end comes first.
- An existing stretch comes before a hole at a lower offset.
- An alignment is any positive number. It's counted from the region's start, and says nothing about the machine's addresses.
- The stride has to be at least the run length, even for a single run. A plain array is one run, with its length as the stride.
