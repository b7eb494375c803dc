# interleave

This Stet package is an allocator for evenly spaced runs of bytes. Sampling hardware often wants a few bytes at a fixed spacing, which leaves comb-shaped gaps that an ordinary allocator wastes. This one threads new channels and narrow arrays through those gaps, and no byte ever belongs to two of them.

## Getting started

Add the package to a program with `stet add PATH/TO/interleave local/interleave`. Make a *region*, which is a fixed block of bytes, and ask it for *views*. A view is `count` runs of `run` bytes, each of which starts `stride` bytes after the one before.

```stet
import local/interleave { Region, Request }

fn main() {
  var region = Region(4096)
  left = region.allocate(Request { run: 2, stride: 8, count: 3 })
  right = region.allocate(Request { run: 2, stride: 8, count: 3, alignment: 4 })
  region.write(left, "L1L2L3")
  region.write(right, "R1R2R3")
  Console.print(region.bytes()[..24].utf8_lossy().replace("\0", "."))
  Console.print("{region.stretches()[0].density()}")

  region.free(left)
  region.run(right, 2)[1] = '!'
  longer = region.resize(right, 4)  // From here on, `right` is unknown.
  region.write(longer, "R4", first: 3)
  Console.print(region.read(longer).utf8_lossy())
}
```

Put that in the program's src/main.stet, and `stet run src/main.stet` prints this:

```text
L1..R1..L2..R2..L3..R3..
0.5
R1R2R!R4
```

To see a region drawn as it fills, run `stet run demo/main.stet` in this folder.

## The calls

| Call | What it does |
|-|-|
| `Region(size, label = 0)` | Makes a region of that many zero bytes. `label()` returns its label. |
| `allocate(request)` | Returns a view of zeros with the request's shape, which starts at a multiple of its `alignment`. |
| `run(view, index)` | Lends one run, to read or change in place. |
| `read(view)` | Returns all of a view's runs, packed together. |
| `read_into(view, edit packed, first = 0)` | Fills a buffer with whole runs, from run `first` on. |
| `write(view, packed, first = 0)` | Spreads a buffer over whole runs, from run `first` on. |
| `free(view)` | Wipes a view's bytes to zero, and gives them back. |
| `resize(view, count)` | Returns a view with that count in the same place. The old one is then unknown. |
| `clear()` | Empties the region, and returns how many views it held. |
| `has(view)` | Says whether a view is still allocated. |
| `stretches()` | Reports the `start`, `size`, `used` bytes, number of `views` and `density()` of each stretch, which is a part of the region that views share. |
| `bytes()` | Lends the whole region, to read. |

A request's stride has to be at least its run length, even for a single run. So a plain array is one run, with its length as the stride. The alignment is 1 unless you give another. It can be any positive number, and applies to the first run alone. It's counted from the region's start, and says nothing about the machine's addresses.

A view has `start()`, `run()`, `stride()`, `count()`, `size()` and `label()`. `allocate` fails with `:not_positive`, `:runs_overlap`, `:too_large` or `:no_room`, and the calls that reach a view's bytes with `:unknown_view`, `:out_of_range` or `:partial_run`.

**To copy one view to another in the same region,** write `region.write(to, region.read(from))`, or take a block at a time through a buffer of your own with `read_into` and `write`. Don't aim `read_into` at a run of the same region, as in `region.read_into(from, edit region.run(to, i), first: i)`. That copies the whole region on each call, and the compiler warns of it with `repeated-copy`.

## Resizing a view

`resize` returns a view with the same start, run, stride and label, and never moves or copies one. Runs that stay keep their bytes, added runs are zeros, and dropped runs are wiped and can be allocated again. The time that it takes doesn't depend on how many runs stay. **Keep the view that it returns.** The old one and its copies are unknown for good, as if freed, even if the count was the same.

It fails with a `ResizeError`, which is the first of these that applies. A refusal changes nothing, and the old view stays usable.

| Error | When |
|-|-|
| `:unknown_view` | The view has been freed or resized, is from before a `clear`, or has another label. |
| `:not_positive` | The count is below 1. |
| `:too_large` | The span would be over 2^48 bytes. |
| `:no_room` | An added run would take another view's byte, or pass the next stretch's start or the region's end. |

## Starting the next recording

`clear` frees every view at once, and never fails. The region keeps its size and label, all of its bytes are zero, and it places every request just where a new one would. No other region is affected, not even a copy.

**The last recording's views are unknown for good,** even if the next one is set up in the same way. So one that's kept by mistake can't reach the new samples.

## Several regions

**Give each region its own label.** It can be any whole number. A view bears the label of the region that returned it, and to a region with another label it's unknown: `has` says false, and the other calls fail with `:unknown_view` and change nothing. The label has no effect on where a request goes.

```stet
import local/interleave { Region, Request }

fn main() {
  var front = Region(4096, label: 1), back = Region(4096, label: 2)
  samples = Request { run: 2, stride: 8, count: 3 }
  front_view = front.allocate(samples)
  back_view = back.allocate(samples)
  back.write(back_view, "B1B2B3")
  back.free(front_view) catch :unknown_view { Console.print("That's the front region's view.") }
  Console.print(back.read(back_view).utf8_lossy())
}
```

The mistaken `free` is refused, and the samples are still there:

```text
That's the front region's view.
B1B2B3
```

**Regions with the same label may accept each other's views,** and do if they get the same calls. A caller who mixes them up then reads, overwrites or frees the wrong bytes with no error. That goes for two regions that were given no label, for a new region that replaces an old one, and for a copy of a region, which keeps the label and the views that it had.

## Where a request goes

A *stretch* is a part of the region that views share. Its *limit* is the next stretch's start, or else the region's end. A view's *span* is from its first byte to its last, and its *reach* is `start + count * stride`.

A request has to be aligned, and share no byte with another view. It takes the first of these steps that has a place for it, at that step's lowest position:

1. Wholly in a stretch.
2. Starting in a stretch and running past its end, but not past its limit. Its distance from the stretch's start must be less than its own span, which keeps a busy region from becoming one huge stretch.
3. In a new stretch, in a hole that holds its span.
4. As in step 2, at any distance from the stretch's start.

A stretch opens as far as its first view's reach, and grows to the reach of a view that runs past its end. Either way, it stops at its limit. After a free or a resize, a stretch that ends beyond all of its views' reaches is cut back to the furthest one, and what it gives up joins the hole after it. It closes with its last view.

A stretch's start never moves, and stretches never merge. So **a request whose bytes are all free can still be refused,** if its span would cross the start of a stretch.

## Memory

A page of a region usually takes no memory until it's written. But **a new region can get memory that's already in use,** since the runtime may reuse a block that the program has dropped. All of that region's pages may then be in use from the start, though its bytes are still zeros.

**`free`, `resize` and `clear` bring no page into use that was never written.** They read the bytes that are given back, and zero what was written. `clear` reads each stretch whole, or just the runs of a sparse one. A page that was written stays in use until the region is dropped.

## Speed

bench/logger.stet is a busy data logger in 256 MiB. A round allocates 5,000 views of mixed shapes, replaces 5,000, and writes and reads each one. That takes about 0.17 s on one core with AVX-512. Nearly half of the time goes to the region's own bytes, which are also nearly all of its peak of 123 MiB. To time a round, run `stet build bench/logger.stet -o tmp/logger` and then `time tmp/logger 1`.

The times below are from the programs in bench/. The time to allocate usually depends on the number of views in stretches that aren't full, and not on the number of rows.

| Job | Time for each |
|-|-|
| Make a region of 256 bytes with four views | 0.7 µs |
| Allocate 64 channels that fill 1 GiB | 0.6 µs |
| Allocate 4,096 channels that fill 1 GiB | 15 µs |
| Free and allocate among 2,000 channels of one stride and many lengths | 0.1 ms |
| Allocate 200,000 plain arrays, of one size or many | 0.5 µs |
| Allocate 100,000 channels, two to a stretch | 1.1 µs |
| Lengthen one of two channels by a run, however long it is | 0.07 µs |
| Allocate 100,000 blocks in one channel's gaps | 70 µs |
| Free and allocate among 100 views of mixed shapes | 1.8 µs |
| The same among 10,000 | 20 µs |
| Free and allocate among 5,000 channels of 600 lengths, too wide to interleave | 16 µs |
| Clear 1 GiB that's full of unwritten channels | 0.16 s the first time, and then 25 ms |
| Allocate 200 sparse views with unrelated strides in 1 GiB | 2.6 ms, and 0.8 s for the slowest |
| Write a 2-byte run and read it back, in bulk | 0.6 ns |

Twice as many plain arrays take about twice as long, up to a few million: 1 million take 0.7 s, 2 million 2 s and 8 million 13 s. Each needs about 500 bytes beside its own.

These cases are slow, and a call has no time limit:
- **Many stretches that have enough unused bytes for a request, but no place for it.** A request tries each of them, unless one of the same shape did lately. Replacing one of 50,000 channels that are too wide to interleave takes 15 µs if they have one length, 25 µs with 20 lengths and 120 µs with 600.
- **Many holes that nearly suit a request, after stretches that aren't full.** These are tried in the same way, in two cases. One is that the stretch's furthest view has runs less than twice as long as the request's gaps, so that the two might interleave. The other is that the request's span would fit between that view and the next stretch, but its alignment or step 2's distance keeps it out. Allocating 20,000 padded arrays of 400 sizes, each with such a hole after it, takes 75 µs each.
- **Very many views in one stretch,** such as blocks in a channel's gaps. Allocating, freeing or resizing one takes time in proportion to the number that are there. Among 10,000, a resize takes 25 µs.
- **Very many different alignments in one region.** Each adds a little to every call that opens or grows a stretch, or frees or resizes a view. Replacing one of 200,000 arrays takes 2 µs with one alignment in use, 5 µs with 8 and 25 to 40 µs with 256. With 5,000 or more, a request may look at every hole.
- **Many unrelated strides in one stretch.** Their pattern may never repeat, and then the time is in proportion to the stretch's size. Among 1,000 such views in 1 GiB, the slowest request in 800 trials took 20 s.
- **A long stride whose first free position is far along.** The positions within one stride are tried in turn, even if the strides are related. After one-byte channels at strides 2, 4, 8 and so on, the one at 2^16 takes 4 ms, and the one at 2^26 takes 7 s.
- **A rare long stride among related ones.** Among about 1,000 views in 1 GiB whose strides were all powers of two, one request for 46,098 runs of 1 byte at a stride of 16,384 took 4.5 s. A dozen views are enough for one to take 0.1 s.
- **Small views among thousands of channels in one stretch.** Among 4,000 with a stride of 8,192 or 16,384, an array takes about 1 ms, and a short channel 5 ms. Among 2,000 of many lengths, either can take 0.1 s.
- **A stride that's unrelated to thousands of channels in one stretch.** Among 2,000 of many lengths with a stride of 4,096, one with a stride of 5,000 takes 1.5 s.

## What's proved, and what's tested

The compiler proves these rules for every region and every series of calls:
- **No byte belongs to two views.** A new view has the run length, stride, count and alignment that were asked for, lies inside the region and is all zeros. Allocating changes no byte and no other view.
- **A request gets the lowest position of the first of the four steps that has one.** None of the search's shortcuts changes that, however many stretches there are.
- **A request is refused with `:no_room` exactly when it's valid and none of the four steps has a place for it.** It's valid if its four numbers are positive, its stride is at least its run length, and neither its stride nor its span is over 2^48 bytes. Any other gets the error that says why.
- **A view reaches its own bytes, in order, and no others.** `run` lends just the run that was named, `read` and `read_into` copy the runs that were asked for, and `write` changes just those.
- **`free` wipes the view's bytes, and leaves every other byte and view as it was.** The bytes are free for later requests, so one of the same shape and alignment then succeeds.
- **`resize` keeps the bytes of every run that stays, and never takes or changes another view's byte.** The new view has the count that was asked for and is otherwise the same. Added and dropped runs are zeros. It fails exactly as the table in "Resizing a view" says.
- **After `clear`, every byte is zero, and there's no view or stretch.** The region has the same size and label.
- **A cleared region places any series of requests just where a new one would,** and refuses the same ones.
- **Stretches never overlap, and each view lies wholly in one.** A stretch grows, is cut back and closes exactly as "Where a request goes" says. Its start never moves, and a call changes no stretch but its view's.
- **A region never reads, changes, frees or resizes anything for a view with another label.** The call fails with `:unknown_view`, whatever else is wrong with it, and leaves the caller's buffer as it was. A view bears its region's label, which never changes.
- **A view that's been freed or resized, or is from before a `clear`, stays unusable,** whatever is allocated, resized or cleared later.
- **`run`, `read`, `read_into`, `write` and `free` succeed exactly when** the view is allocated and any runs that it names are whole and within the view.
- **A refused call changes no byte, view or stretch.** Nor does it change where a later request goes.
- **The reports on stretches count exactly the views that are allocated,** and the bytes that they hold. Each view is in just one report.
- **`allocate`, `resize` and `clear` always end, and neither they nor `run`, `read`, `read_into`, `write`, `free` or `stretches` panic,** but for the cases below.

The proofs have these limits:
- `Region(size)` panics unless the size is from 0 to 2^48, which is checked at run time. Any call can run out of memory.
- `allocate` and `resize` can panic after 2^56 such calls to one region, however often it's cleared. They also need stack for a recursion that's about 100 calls deep at most.
- Each rule is about one region. Another with the same label, such as a copy or a replacement, may take this one's view for its own, even after it's been freed here. The call then reaches that region's bytes with no error.
- The proofs take Stet's standard library on trust, and say nothing about time or memory.

These things are only tested:
- A refused `run`, `read_into` or `write` on an allocated view gives the right one of `:out_of_range` and `:partial_run`.
- The errors' messages, `bytes()` and `density()` are right, and `clear` returns the number of views.
- `free`, `resize` and `clear` bring no unwritten page into use. test/unwritten.sh measures that for views of many shapes, in programs that have dropped other regions.
- Requests are quick, and a resize's time doesn't depend on the runs that stay. The scripts in test/ time the jobs with very many arrays, holes, channels, stretches and resizes, and those in stretches of over 1 GiB.
- The examples on this page print what it says they do, which test/readme.sh checks.
- A program that imports the package gets no warning about it. slow/importer.sh checks that, and is run by hand.

The tests also compare the package with an allocator that keeps a flag for each byte, which shares no code with it or its claims.

The claims are in interleave.stet and proved.stet, and `is_placed_lowest` in layout.stet is the rule for placement. A first `stet prove` takes a minute or two, and a program that imports the package spends about a minute on it in its own first proof or release.

## A map of the code

You don't need this section to use the package. In the code, a request's shape is a *pattern*, and a pattern at a position is a *comb*. A call to `allocate` goes down through these files:

```
interleave       Region.allocate checks the request, and records the view.
  layout         Layout.place tries the four steps, shelf by shelf.
    shelf        Shelf.open takes a hole, and Shelf.join tries the stretches that aren't full.
      stretch    Stretch.place works out how far the comb may go, and adds it.
        finder   Finder.lowest_fit chooses one of the three searches, in next_leg.
          search_by_sieve, through windows
          search_by_strips
          search_by_bans
```

`free` and `resize` take the same way down as far as the stretch. Each level has a few files of its own:

| Level | Its files |
|-|-|
| The region | strided copies a view's bytes, and wiping zeroes them. counter numbers the views. |
| The layout | hints keeps the catalog and dead_ends in step with the shelves, and the catalog's numbers are in ceilings. census picks the lanes for plain arrays. |
| A stretch | vacancy rules a small stretch out without a search, and floors remembers how far earlier searches got. |
| The search by sieve | lanes says which requests it takes. windows holds the combs as columns, shadows and distant work out what each comb blocks, blocked records that, and sieve offers the lowest position that's left. |
| The search by strips | strips holds the positions that are left, bars says what each comb blocks, and rack finds the bars in a lane. |
| All of them | comb has the geometry, and goal says what every search promises. |

**Shelves.** The stretches are kept in order on shelves of up to 256. The *catalog* remembers how much room each shelf has at most, in its stretches and, for each alignment in use, in its holes. So a request passes over full stretches, and over holes that can't take it, a shelf or 64 shelves at a time. A request can't interleave with runs that are longer than its own gaps, so it passes a hole after those unless its whole span fits after the last one. For up to 256 recent shapes that had a long search, the layout also remembers the shelves that were *dead ends*, and passes over each until it changes.

**The three searches** all give the same answer. Positions that are a whole number of strides apart make up a *lane*. Another comb blocks the same lanes all along its length, and the greatest common divisor of the two strides says which.

1. The *sieve* rules out nearly every position in one pass over a stretch's combs, 16 at a time. Each one that's left is checked against its neighbors by Euclid's algorithm, without visiting their rows. It takes strides up to 8,192 with up to 1,024 aligned positions in each. It sees a stretch through a *window* of 1 GiB, and goes through a longer one a window at a time, for requests that span up to 512 MiB.
2. Any other channel that's in a *crowd* of combs with its stride, or a closely related one, is searched for by *strips* of neighboring lanes. Each strip is taken up past the combs that block it, and the lowest that's left is checked. That suits any stride and alignment.
3. The remaining requests get a slower search. Each collision that it finds gives a *ban*, which rules out a class of positions.

**The checks.** The tests of x.stet are in x.tests, and its lemmas are in proofs/. plain.tests has the slow models, and fixtures.tests has the helpers that tests share. The programs directly in bench/ only measure. Those in bench/limits/ are tests with limits on their time or memory, which the scripts in test/ run. To check a change, run `stet prove --thorough`, `stet test --thorough --scripts` and `sh slow/importer.sh`.
