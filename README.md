# interleave

An allocator for evenly spaced runs of bytes, as a Stet package. Sampling hardware often wants a few bytes at a fixed spacing, which leaves comb-shaped gaps. This threads new channels and narrow arrays through those gaps.

Add it to a program with `stet add PATH/TO/interleave local/interleave`.

```stet
import local/interleave { Region, Request }

fn main() {
  var region = Region(4096)
  left = region.allocate(Request { run: 2, stride: 8, count: 3 })
  right = region.allocate(Request { run: 2, stride: 8, count: 3, alignment: 4 })
  region.write(left, "L1L2L3")
  region.write(right, "R1R2R3")  // The region now starts L1..R1..L2..R2..L3..R3..
  Console.print("{region.stretches()[0].density()}")  // 0.5

  region.free(left)
  region.run(right, 2)[1] = '!'
  Console.print(region.read(right).utf8_lossy())  // R1R2R!
}
```

demo/main.stet draws a region as it fills. Build it with `stet build demo/main.stet -o tmp/demo`.

| Call | What it does |
|-|-|
| `Region(size, label = 0)` | Makes a region of that many zero bytes. `label()` returns its label. |
| `allocate(request)` | Returns a view of `count` runs of `run` bytes, `stride` apart, that starts at a multiple of `alignment`. |
| `run(view, index)` | Lends one run, to read or change in place. |
| `read(view)` | Returns all of a view's runs, packed together. |
| `read_into(view, edit packed, first = 0)` | Fills a buffer with whole runs, from run `first` on. |
| `write(view, packed, first = 0)` | Spreads a buffer over whole runs, from run `first` on. |
| `free(view)` | Wipes a view's bytes to zero, and gives them back. |
| `has(view)` | Says whether a view is still allocated. |
| `stretches()` | Reports each stretch's `start`, `size`, `used` bytes, number of `views` and `density()`. |
| `bytes()` | Lends the whole region, to read. |

A view has `start()`, `run()`, `stride()`, `count()`, `size()` and `label()`. `allocate` fails with `:not_positive`, `:runs_overlap`, `:too_large` or `:no_room`, and the calls that reach a view's bytes with `:unknown_view`, `:out_of_range` or `:partial_run`.

## Several regions

**Give each region its own label.** It can be any whole number. A view bears the label of the region that returned it, and to a region with another label it's unknown: `has` says false, and the other calls fail with `:unknown_view` and change nothing. The label has no effect on where a request goes.

```stet
var front = Region(4096, label: 1), back = Region(4096, label: 2)
samples = Request { run: 2, stride: 8, count: 3 }
front_view = front.allocate(samples)
back_view = back.allocate(samples)
back.write(back_view, "B1B2B3")
back.free(front_view)  // This fails with :unknown_view, and the samples are still there.
```

**Regions with the same label may accept each other's views,** and do if they get the same requests. A caller who mixes them up then reads, overwrites or frees the wrong bytes with no error. That goes for two regions that were given no label, for a new region that replaces an old one, and for a copy of a region, which keeps the label and the views that it had.

## Where a request goes

A *stretch* is a part of the region that views share. A request takes the lowest aligned position at which it lies wholly in one stretch and shares no byte with another view. If there's none, it opens a stretch of `count * stride` bytes in the lowest hole that holds it. A stretch keeps its size until its last view is freed, so **ask for the longest pattern first**.

The stretches are kept in order on *shelves* of up to 256. A catalog remembers how much room each shelf has at most, in its stretches and, for each alignment in use, in its holes. So a request passes over full stretches, and over holes that can't take it, a shelf or 64 shelves at a time.

Positions that are a whole number of strides apart make up a *lane*. Another view blocks the same lanes all along its length, and the greatest common divisor of the two strides says which. So one pass over a stretch's views, 16 at a time, sieves out nearly every position. Each one that's left is checked against its neighbors by Euclid's algorithm, without visiting their rows.

The sieve takes strides up to 8,192 with up to 1,024 aligned positions in each, in stretches of up to 1 GiB. Other requests get the same answer from a slower search, which rules out a class of positions for each collision that it finds.

## Speed

bench/logger.stet is a busy data logger in 256 MiB. It allocates 5,000 views of mixed shapes, replaces 5,000, and writes and reads each one. That takes about 0.15 s on one core with AVX-512, and a fifth longer with AVX2. Nearly half of the time goes to the region's own bytes. They're also nearly all of its peak of 127 MiB, since a page takes no memory until it's written. `free` writes to all of a view's pages, even those that the view never used.

These are from bench/main.stet and bench/arrays.stet. The time to allocate usually depends on the number of views in stretches that aren't full, and not on the number of rows.

| Job | Time for each |
|-|-|
| Make a region of 256 bytes with four views | 0.7 µs |
| Allocate 64 channels that fill 1 GiB | 0.6 µs |
| Allocate 4,096 channels that fill 1 GiB | 15 µs |
| Allocate 200,000 plain arrays, of one size or many | 0.5 µs |
| Allocate 100,000 channels, two to a stretch | 0.8 µs |
| Allocate 100,000 blocks in one channel's gaps | 70 µs |
| Free and allocate among 100 views of mixed shapes | 1.5 µs |
| The same among 10,000 | 15 µs |
| Allocate 200 sparse views with unrelated strides in 1 GiB | 1.5 ms, and 0.8 s for the slowest |
| Write a 2-byte run and read it back, in bulk | 0.6 ns |

Twice as many plain arrays take about twice as long, up to a few million: 1 million take 0.7 s, 2 million 1.6 s and 8 million 12 s. Each needs about 500 bytes beside its own.

These cases are slow, and a call has no time limit:
- **Many stretches that have enough unused bytes for a request, but no place for it.** It tries each of them. With 1,000 channels whose gaps are too narrow for an array, 200,000 arrays take 2 s in all.
- **Very many views in one stretch,** such as blocks in a channel's gaps. Each takes time in proportion to the number that are there.
- **Very many different alignments in one region.** Each adds a little to every call that opens a stretch or frees a view. Replacing one of 200,000 arrays takes 2 µs with one alignment in use, 5 µs with 8 and 25 µs with 256. With 5,000 or more, a request may look at every hole.
- **Many unrelated strides in one stretch.** Their pattern may never repeat, and then the time is in proportion to the stretch's size. Among 1,000 such views in 1 GiB, the slowest request in 800 trials took 20 s.
- **A long stride whose first free lane is far along.** The lanes are tried in turn, even if the strides are related. After one-byte channels at strides 2, 4, 8 and so on, the one at 2^16 takes 4 ms, and the one at 2^26 takes 7 s.
- **Small views among thousands of channels in one stretch.** Among 4,000 with a stride of 8,192 or 16,384, an array takes about 1 ms, and a short channel 5 ms.

## What's proved, and what's tested

Proved, for every region and every series of calls:
- **No byte belongs to two views.** A new view has the run length, stride, count and alignment that were asked for, lies inside the region and is all zeros. Allocating changes no byte and no other view.
- **A request gets the lowest legal position in an existing stretch.** Only if there's none does it open a stretch, of the size given above and in the lowest hole that holds it. That covers the sieve and its 32-bit arithmetic, the slower search, what each stretch remembers of earlier searches, and the shelves and their catalog, however many stretches there are.
- **A request is refused with `:no_room` exactly when it's valid and fits in no stretch and no hole.** An invalid one gets the error that says why.
- **A view reaches its own bytes, in order, and no others.** `run` lends just the run that was named, `read` and `read_into` copy the runs that were asked for, and `write` changes just those.
- **`free` wipes the view's bytes, and leaves every other byte and view as it was.** The bytes are free for later requests, so one of the same shape then succeeds. A stretch closes when its last view goes, and no other stretch moves.
- **A region never reads, changes or frees anything for a view with another label.** The call fails with `:unknown_view`, whatever else is wrong with it, and leaves the caller's buffer as it was. A view bears its region's label, which never changes.
- **A freed view stays unusable,** whatever is allocated later.
- **A call on a view succeeds exactly when** the view is allocated and any runs that it names are whole and within the view.
- **A refused call changes no byte, view or stretch.** A refused `allocate` may update what's kept to make searches quick, which can't change a later request's position.
- **The reports on stretches count exactly the views that are allocated,** and the bytes that they hold. Each view is in just one report.
- **`allocate` always ends, and neither it nor `run`, `read`, `read_into`, `write`, `free` or `stretches` panics,** but for the cases below.

Where the proofs stop:
- `Region(size)` panics unless the size is from 0 to 2^48, which is checked at run time. Any call can run out of memory.
- `allocate` can panic after 2^56 requests to one region. It also needs stack for a recursion that's about 100 calls deep at most.
- A view from another region with the same label isn't always refused.
- The proofs take Stet's standard library on trust, and say nothing about time or memory.

Only tested:
- Whether a refused call on an allocated view gives `:out_of_range` or `:partial_run`, the errors' messages, `bytes()` and `density()`.
- That the sieve, the catalog and the search's shortcuts save work. Code that tried every position would meet the same claims. test/arrays.sh times the jobs with very many arrays.
- That a program which imports the package gets no warning about it (slow/importer.sh, which is run by hand).

The tests also compare the package with an allocator that keeps a flag for each byte, which shares no code with it or its claims.

The claims are in interleave.stet and proved.stet, and `is_placed_lowest` in layout.stet is the rule for placement. The lemmas are in proofs/. A first `stet prove` takes a minute or two, and a program that imports the package spends about a minute on it in its own first proof or release.
