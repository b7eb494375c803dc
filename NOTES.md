# Notes

## Open questions about the spec
None.

## Rules that must always hold
1. No byte ever belongs to two views, even when their spans overlap.
2. A view has the run length, stride, count and alignment that were asked for, and lies inside the region.
3. However many stretches there are, a request takes the lowest position of the first step that has one: wholly in a stretch; running past a stretch's end from less than its own span in; in a new stretch; running past a stretch's end from anywhere in it. A valid request is refused only if no step has one. That outranks speed, so a search is never cut short.
4. A freed view's shape can be had again at once, and a cleared region places every request just where a new one would.
5. Reading, writing, freeing or resizing a view never takes or touches a byte of another view. A resize keeps the bytes of every run that stays.
6. A region never reads, changes, frees or resizes anything for a view that has been freed or resized, is from before a `clear`, or has another label.
7. No byte is left behind for a later view. New views and added runs are zeros, dropped runs are wiped, and `clear` leaves nothing of the last recording.
8. A call that's refused changes nothing, and no request panics.
9. However stretches grow and shrink, they never overlap, and each view lies wholly in one. A stretch's start never moves, and stretches never merge.
10. A stretch's report counts exactly the bytes that its views hold.
11. `free`, `resize` and `clear` bring no page of the region into use that was never written.

## Other rules
- A stretch grows only when a view's last byte is past its end. It doesn't grow for a view whose reach alone passes the end, or when the stretch that had cut it short closes.
- Every slow case has to be listed in README.md.
- Channels of one stride and many lengths are quick to place at any stride and alignment, and small requests take about as long in a stretch of any length.
