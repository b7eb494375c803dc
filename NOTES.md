# Notes

## Open questions about the spec
None.

## Rules that must always hold
1. No byte ever belongs to two views, even when their spans overlap.
2. However many stretches there are, a request takes the lowest position of the first step that has one: wholly in a stretch; running past a stretch's end from less than its own span in; in a new stretch; running past a stretch's end from anywhere in it. That outranks speed, so a search is never cut short.
3. Freeing a view leaves every byte of its neighbors unchanged.
4. A view reads and writes only its own bytes, and none at all once it's freed or resized, or its region is cleared.
5. A view has the run length, stride, count and alignment that were asked for, and lies inside the region.
6. A call that's refused changes nothing.
7. A stretch's report counts exactly the bytes that its views hold.
8. A new view is all zeros, and a freed view's shape can be had again at once.
9. A valid request is refused only if none of the four steps has a place for it, and no request panics.
10. A region never reads, changes, frees or resizes anything for a view that has another label.
11. A resize keeps the bytes of every run that stays, and never takes or changes another view's byte. Added runs are zeros, and dropped runs are wiped.
12. However stretches grow and shrink, they never overlap, and each view lies wholly in one. A stretch's start never moves, and stretches never merge.
13. After `clear`, no byte of the last recording is left in the region.
14. A cleared region places every request just where a new one would.
15. `free`, `resize` and `clear` bring no page of the region into use that was never written.

## Other rules
- A stretch grows only when a view's last byte is past its end. A view whose reach alone passes the end leaves it as it is, and so does closing the stretch that had cut it short.
- A resize takes a time that doesn't depend on how many runs stay.
- An alignment is any positive number, and applies to the first run alone. It's counted from the region's start, and says nothing about the machine's addresses.
- The stride has to be at least the run length, even for a single run. A plain array is one run, with its length as the stride.
- Twice as many plain arrays take about twice as long, whatever their sizes. Full stretches don't slow a request down, and nor do holes that can't take it, but for two cases after a stretch that isn't full: its furthest view's runs are less than twice as long as the request's gaps, or the request's span would fit between that view and the next stretch, as when only its alignment keeps it out. Any other slow case has to be listed in README.md.
- Channels of one stride and many lengths are quick to place at any stride and alignment, and small requests take about as long in a stretch of any length.
