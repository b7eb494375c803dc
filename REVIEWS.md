# Reviews

## 2027-01-09, at 695c5b0
I found two bugs, one in memory and one in time. I found no wrong position, wrong byte or unexpected panic. A shape below is run/stride/count, with alignment 1 unless it says otherwise. Times are from `stet build`, on a noisy machine.

### What I tried
- 3.5 million random allocations, frees, resizes, writes and clears, against a new model written from README.md, with up to 1,478 stretches. Every position, refusal, byte and report agreed, and no old view came back.
- Every mix of 12 edge values, from the lowest Int to the highest, as a request's four numbers, and each as an index or a new count, in regions of 0, 1 and 64 bytes.
- Over 300 million timed requests with related strides, in regions of 256 MiB to 8 GiB, and a search for the slowest series of up to 12.
- The peak memory of `clear`, with up to a million arrays and with other regions in the program. Twice as many arrays of mixed sizes and alignments, up to 400,000.

### Bugs
**1. `clear` can bring a whole unwritten region into use, once the program has dropped other regions.**

```stet
const mib = 1 << 20

var region = Region(1024 * mib)
for _ in 0..3 {
  var devices = List.filled_by(70, i => Region(16 * mib, label: i + 1))
  for _ in 0..4096 { _ = region.allocate(Request { run: 2, stride: 8192, count: 100 }) }
  devices.clear()     // This drops the list's regions.
  _ = region.clear()  // Read `Process.resource_usage()` before and after this.
}
```

- Right answer: the peak doesn't rise during `region.clear()`, since nothing was ever written. The ticket and README.md both say that `clear` brings no page into use that was never written.
- What it did: the second `region.clear()` took the peak from 49 MiB to 1,024 MiB, in 0.25 to 0.8 s. Without `devices`, the peak stays at 1 MiB.
- It happens at smaller sizes too. With a region of 64 MiB, 8 devices and 100 channels, that call took the peak from under 1 MiB to 64 MiB.
- It doesn't need any views. Make a region of 1 GiB. Make a list of 70 regions of 16 MiB and drop it. Make another such list, and drop all but its last region. Clearing the empty 1 GiB region then takes the peak from 48 MiB to 1,024 MiB.

**2. Holes that can't take a request still slow it down, outside both of the exceptions in NOTES.md.**

In 1 GiB, repeat n times: ask for 1/4096/2 at alignment 16,384, and then for 3000/4096/2. Stretch k reports (16384 × k, 8192, 6002, 2), and has a hole of 8,192 bytes after it. Then ask for n plain arrays, of which array k has 9,300 + k % 1,000 bytes.

- Right answer: the arrays take milliseconds, and twice as many take about twice as long. Neither exception applies. An array has no gaps, so the furthest view's runs of 3,000 bytes can't interleave with it, and only 9,287 bytes lie between that view and the next stretch. Nor is it README.md's first slow case, since a stretch has only 2,190 unused bytes.
- What it did: the arrays took 1.0 s for n = 10,000, 4.2 s for 20,000, and 29 to 35 s for 40,000.
- With one view of 3001/4096/2 at alignment 16,384 in place of each pair, the same bytes are in use, and the 40,000 arrays take 13 ms.

### For the owner to decide
README.md names the first four. I tried each, and it could hurt a user.
- **Regions with the same label accept each other's views.** After `region = Region(64)` replaced a region, freeing the old region's view of 2/8/3 freed the new one's, with no error. The default label allows this.
- **`free` brings all of a view's pages into use.** Freeing one unwritten view of 2/4096/262144 took the peak to 1 GiB.
- **A request whose bytes are all free can be refused.** In 32 bytes, with 1/8/2 at 0 and again at 16, 1/8/4 gets `:no_room`, though every byte that it would use from 1 is free.
- **A call has no time limit.** After one-byte channels at strides 2, 4, 8 and so on in 1 GiB, the one at 2^26 took 6 s.
- **A long stride can be slow among related ones,** in a way that README.md's list doesn't clearly cover. In 1 GiB, among about 1,000 random views whose strides were all powers of two, one request for 1/16384/46098 at alignment 4 took 4.5 s, and one for 2/65536/8192 took 3 s. That was rare, and I couldn't make it take minutes. For a small case, ask for 2/1048576/41 at alignment 2, 4/1048576/4, 3/1048576/7, 27/27/1, 5/16384/17798 at alignment 8, 5/4096/20575, 1/8/34154823, 3/8192/58460, 1/8/1431 at alignment 4, 1/8/1077 and 1/8/8388608. Then 6/16384/7182 takes 80 ms.

## 2027-01-09, at 9024190
I looked where the review above didn't, and found one more bug, in time. I found no wrong position, wrong byte or panic. The code hasn't changed since that review, so its two bugs still stand.

### What I tried
- Thousands of views that share one stride, as channels of many lengths and as the tiles of an image, changing only the alignment or the stride to compare answers and times. A separate model agreed on 7,100 of those positions.
- 450,000 series of up to 20 requests with audio, video, decimal and unrelated strides, in regions of 256 MiB to 4 GiB. The slowest request took 4.7 s, among unrelated strides, which README.md lists.
- Arrays used as a queue, and shrunk in place, at 100,000 and 200,000. The time doubled. Over 20 million replacements among 2,000 arrays, the peak memory stayed at 1 MiB.
- Copying from one view to another in the same region, in six ways. The compiler refuses four, and the other two give the right bytes.
- 1,600 recordings that were written, copied and cleared, at sizes on both sides of a page and of 32 MiB. Also views that lie beyond 4 GiB, in a region of 16 GiB.

### Bug
**3. Channels with one stride and different lengths take minutes, once there are more than fit side by side.**

```stet
var region = Region(64 << 20), views = List<View>(), rng = random.new(1)
for _ in 0..3000 {
  if views.size == 2000 { region.free(views.swap_remove(rng.below(2000))) }
  views.push(region.allocate(Request { run: 4, stride: 4096, count: rng.between(100, 3000) }))
}
```

- Right answer: it takes a second or so at most. With `alignment: 4` added, every view gets the same position, and the whole job takes 0.3 s. The model, in plain Python, finds those positions in 2 s.
- What it did: 174 s in one run and 198 s in another. The first 2,000 requests took 4 s. Each later one took about 170 ms, and the slowest 1.2 s. The positions were right.
- README.md says that some requests get "a slower search", but NOTES.md has it list every slow case, and none of its list fits this one. There's a single stride, and 2,000 views in 20 MB. Its nearest figures are 70 µs among 100,000 views in one stretch, and 5 ms for a short channel among 4,000.
- It needs no frees: 4,000 channels of 2/4096/n, with n drawn as above, took 22 s to allocate. Replacing them then took 1 s each, and up to 4.5 s.
- An alignment doesn't always avoid it. Those 4,000 were as slow at alignment 2. Among 2,000 of 16/16384/n at alignment 16, a replacement took 200 ms.
- It shows with few channels too. Among 500 of 4/1028/n, 1,000 replacements took 11 s. With a stride of 1,024, they took 66 ms.

### For the owner to decide
- **A stretch that's just over 1 GiB makes ordinary requests about 70 times slower.** Run one round of bench/logger.stet in 2 GiB, after asking for one channel of 1/1024/1048576. That takes 0.3 s. With one more run in that channel, it takes 20 to 24 s. README.md gives the sieve's limit of 1 GiB, but not among its slow cases.
- **Shrinking a view brings its dropped pages into use.** Ask for 2/4096/262144 in 1 GiB, write two runs, and resize it to 2. That took 1 s, and took the peak to 1 GiB. A logger that reserves plenty and then trims would meet this. README.md says it only of `free`.
- **`region.read_into(a, edit region.run(b, i), first: i)` copies the whole region.** In 1 GiB, moving 4 bytes that way took 0.2 s each time, and took the peak to 1 GiB. The caller does get a `repeated-copy` warning. `region.write(b, region.read(a))` has no such cost.
