# handleheap

This package is a heap for long-running programs in small memories. Such a program ends up with
plenty of free bytes, and no hole that's big enough for its next block. So this heap gives you a
handle to each block in place of an address, and it slides blocks together when it needs room.

You can *pin* a block, and then it never moves. You can also mark a block *discardable*, if you
could load it again. The heap drops such a block only when sliding wouldn't make enough room.

## Getting started
Add the package to your project with `stet add PATH/TO/THIS/FOLDER mem/handleheap`. Then make a
heap, allocate a block, and reach its bytes through its handle whenever you need them.

```stet
import mem/handleheap { HandleHeap }

fn main() {
  var heap = HandleHeap.new(region_size: 4096, max_handles: 16)

  cover = heap.allocate(2000)
  heap.set_discardable(cover, true)
  title = heap.allocate(4)
  if edit heap.bytes(title) is some(bytes) { bytes.copy_from("Tern") }

  // This only fits if the cover goes and the title moves.
  song = heap.allocate(3000, change => match change {
    :moved(move) => Console.print("moved {move.size} bytes from {move.from} to {move.to}")
    :dropped(_) => Console.print("dropped a block")
  })

  // A dropped block's handle is empty, and still has to be freed.
  Console.print("the cover is {heap.status(cover).name}")
  heap.free(cover)
  heap.free(song)

  // The title keeps its handle and its bytes, and gains a zero.
  heap.resize(title, 5)
  if edit heap.bytes(title) is some(bytes) { bytes[4] = 's' }
  if heap.bytes(title) is some(bytes) { Console.print(bytes.utf8_lossy()) }
}
```

The program prints this:

```text
dropped a block
moved 4 bytes from 2544 to 544
the cover is empty
Terns
```

To watch a heap slide, drop and resize its blocks, run `stet run demo/main.stet` in this folder.

## The calls
| Call | What it does |
|-|-|
| `HandleHeap.new(region_size, max_handles)` | It makes a heap in one region of memory, which has to be smaller than 4 GiB. |
| `allocate(size, report)` | It returns the handle of a block of zeros, or fails with `:no_room` or `:no_handles`. If you pass a `report`, that's called for each block that's moved or dropped. |
| `free(handle)` | It gives back the block and the handle. It refuses a pinned block. |
| `bytes(handle)` | It returns the block's bytes, which you can change in place, or none if the block was dropped or freed. |
| `status(handle)` | It returns `:resident`, or `:empty` if the block was dropped, or `:freed`. |
| `address(handle)`, `memory()` | The first returns a block's offset in the region, and the second returns the whole region to read. |
| `pin(handle)`, `unpin(handle)` | The first holds a block in place and returns its address, and the second undoes one pin. A block can have up to 65,535 pins. |
| `set_discardable(handle, is_discardable)` | It says whether the block may be dropped, which never happens while it's pinned. |
| `resize(handle, size, report)` | It changes a block's size. The block keeps its handle, pins, mark and as many bytes as fit, and new ones are zeros. The call can fail with `:no_room`, `:empty` or `:freed`. `report` is as for `allocate`, and names this block too if it moves, with its old size. |
| `duplicate(handle, report)` | It returns the handle of a new block with the same bytes, no pins and no discardable mark. The original keeps its own pins and mark. The call can fail with `:empty` or `:freed`, or else with `:no_handles` or `:no_room`. `report` is as for `allocate`, and names the original if it moves, but never the copy. |
| `free_bytes` | This field counts the bytes that no block takes up. |

The handle table takes 32 bytes of the region for each handle, and 32 more. A block has no header,
and takes its size rounded up to a multiple of 8, and at least 8. If the region's size isn't a
multiple of 8, its last few bytes go unused. The heap takes about 300 bytes outside the region.

## Warnings
- **The heap doesn't wipe the bytes that a block leaves.** After a block is freed, dropped, shrunk
  or moved, `memory()` can still show its old bytes, though no handle does. If a block holds a
  secret, pin it before you write to it, and overwrite it yourself before you shrink, unpin or free
  it.
- **Empty handles fill the table unless you free them, and no call lists them.** So keep the handle
  of every discardable block, and free it once it's empty. When the table is full, `allocate` and
  `duplicate` fail with `:no_handles` and drop nothing, however many bytes are free.
- **Use a handle only with the heap that it came from.** Any other heap, even one that replaces it,
  may take it for one of its own blocks, and read or free that block with no error.

## What's proved, and what's tested
A *stretch* is what lies between two pinned blocks, or between one and an end of the heap. It's
proved that pinned blocks stay where they are, that a block keeps its bytes until it's freed or
dropped, and that nothing is dropped if sliding within one stretch would do. It's only tested that
the heap copies the least, that it picks the best blocks to drop, and that its reports are right.

**These are proved** of the real bytes of a region of any size, after any calls since
`HandleHeap.new`:
- A new heap's region is of the size that you asked for, and all of it is free but the table and up
  to 7 bytes at the end.
- A pinned block is never moved, dropped or freed, even if it's the one that's resized. No
  allocation or duplicate changes its bytes, and nor does resizing another block.
- A block keeps every byte, however often it moves and whatever is done with other handles, writes
  and resizes included, and however often it's duplicated. The one exception is a block that's
  discardable and not pinned, which may be dropped.
- After a duplicate, both handles show the bytes that the original had, and writing to one never
  changes the other. The original keeps its pins and its mark. The copy has neither.
- A resized block has its old bytes, as many as fit, and then only zeros. It keeps its pins and its
  mark, and isn't dropped. If its own space and the hole after it are enough, as they are when it
  shrinks, the call isn't refused, nothing moves, and `free_bytes` changes by just the difference in
  the space that the block takes up.
- Nothing is dropped if sliding within one stretch would make room. With no pins, that's whenever
  `free_bytes` is enough. Nothing moves if a hole fits a new block.
- A resize isn't refused, and drops nothing, if sliding would let the block grow among its neighbors
  or move to a hole. With no pins, that covers growing by as much as all of `free_bytes`.
- A handle never shows another block's contents. Once its block is dropped or freed it shows no
  bytes, for good. An allocated block is all zeros. Its handle, like a copy's, is one that nobody
  has had.
- No block or hole overlaps another or the table, and the heap's own records never overwrite a
  block.
- `allocate` fails with `:no_room` only if no stretch would have room with all of its discardable
  blocks gone, and with `:no_handles` just when the handle table is full.
- `resize` fails with `:no_room` only if sliding wouldn't make room even with all other unpinned
  discardable blocks gone, and with `:empty` or `:freed` just when that's the handle's status.
- `duplicate` fails with `:empty` or `:freed` just when that's the handle's status, and otherwise
  with `:no_handles` just when the handle table is full. It fails with `:no_room` only if no stretch
  would have room with all of its discardable blocks gone but the original.
- A call that's refused changes nothing. `pin`, `unpin` and `set_discardable` change only that
  block's pins or mark.
- Allocating, duplicating, resizing, pinning, marking, reading and freeing take no memory from the
  system's allocator, unless your `report` does.

The claims are on the functions in handleheap.stet, and those about a series of calls are in
proved.stet. heap/terms.stet, layout.stet, stretches.stet and the end of growth.stet define their
terms, and proofs/ has the lemmas.

Your own claims can rely on these. Your project then proves the package's again, with your `report`,
which takes about a minute the first time. slow/callers.sh has examples, and checks that each can be
proved and released in a new project.

**The proofs stop in three places:**
- They're about calls that return. It isn't proved that no call panics or loops forever.
- They take it that you use a handle only with the heap that it came from.
- `allocate`, `duplicate` and `resize` are proved with no `report`, and with those that this
  repository's programs pass. Your own `report` isn't covered unless your claims rely on the call,
  but it can't reach the heap during the call.

**Some things are checked on every call.** The heap checks that the room which was found or made is
enough for the new or resized block, that a resize moves each block by a multiple of 8 and within
its holes, and that a block which moves to a hole isn't sent to the one just after it. None of these
is proved, and the proofs that blocks stay apart and keep their bytes rely on these checks. So a
mistake there would be a panic, and not a refusal or a damaged block. Most indexes and sums are
checked too.

**The rest is only tested:**
- A slide copies the least for the blocks that were dropped, and none was dropped which could have
  been kept once others had to go. tests/model.tests runs generated steps beside a plain model that
  tries every way to make room, in heaps of up to about 100 KB, with empty and freed handles among
  them.
- The heap chooses its stretch and its victims as the next section says, ties included.
  tests/stretches.tests compares the heap with a search through every run, dropping each single
  block and each of the sets that NOTES.md describes. tests/cache.tests counts a cache's misses.
- A resize takes the way that copies least, drops nothing needless, is no worse than dropping any
  one block, stays at its address in a tie, and shares the spare bytes. The model checks these
  against every way to grow. tests/stretches.tests and the examples in tests/resize.tests cover the
  other ties in NOTES.md, and tests/growing.tests adds up the copying of buffers that grow in turn.
- A duplicate picks the same hole, and slides and drops the same blocks, as an allocation would if
  the original weren't discardable. tests/model.tests compares the two, and tests/duplicate.tests
  has examples.
- `report` names just the blocks that moved or were dropped, in order of address. The other calls
  give a refused handle the right error, and there are `max_handles` handles. The model checks these
  too.
- No order of the sizes makes a search slow. test/orders.stet times it in many layouts.
- Calls end without a panic. test/largest.stet runs a million blocks in a region of 4 GiB.

## How it makes room
An allocation takes the first of these steps that applies.

1. If any hole fits, nothing moves.
2. Otherwise it slides the run of blocks that needs the least copying, in whichever stretch. That's
   usually much less than the whole stretch.
3. If no stretch has enough free bytes, it works out what it would drop in each, sparing every block
   that sliding can make up for. It then takes the stretch that's left with the least to copy.
   That's never more than dropping any one block would need, but it doesn't try every set of
   several, so it can copy far more than another set would have needed.
4. If that wouldn't be enough either, it fails, and moves and drops nothing.

Of two ways that copy the same, the one whose last block is older wins, and only then the one that
drops fewer bytes. So a large block may be dropped where a small one is newer, or would have needed
copying.

**The heap doesn't know which blocks you use.** A block's age counts from its allocation, however
often you read, pin or resize it, and a duplicate is a new block. Dropping nothing needless and
copying least come before age, so a new block can still go before an old one. A cache can then keep
missing while it holds blocks that nobody uses, if dropping those would need more copying. Free
them, or pin or unmark the ones that you're using.

Room for a duplicate is made in the same way, except that the original is never dropped, even if
it's discardable. So a duplicate can fail where an allocation of that size would succeed.

A resize needs no spare handle, and no room for a second copy.

1. If the block's own space and the hole after it are enough, nothing moves. So it can always
   shrink.
2. Otherwise it grows among its neighbors, which slide apart, or moves to a hole that's found or
   made in any stretch, whichever copies less. In a tie it stays at its address. A pinned block only
   grows where it is, by pushing up the blocks after it.
3. If neither would do, other blocks are dropped or it fails, as for an allocation.

The holes that a resize uses may have bytes to spare, and it shares them with a neighbor. **Half of
them, rounded down to a multiple of what the block grew by, go just before the block if it moves,
and otherwise just after the blocks that it pushes up.** The rest lie just after the block. All of
them stay free for any request.

Reports come in the order of the old addresses, which for a resize isn't the order of the copying.
So one block's new place may overlap the old place of one that's yet to be reported.

## Speed
Freeing takes constant time, and so does allocating from a hole, apart from zeroing it, unless the
only holes that fit are of nearly the size asked for. Making room looks at every block a few times,
whatever their sizes and order. So in a heap that stays full, twice as many blocks take four times
as long to replace. The heap is meant for up to a few thousand blocks.

A resize takes constant time, apart from zeroing, if the block's own space and the hole after it are
enough. If pushing up its neighbors copies no more than its own size, or if a hole fits and it isn't
pinned, it looks only at the nearest blocks and for that hole. Any other resize looks at every
block, even one that only drops a neighbor and moves nothing.

A duplicate costs an allocation and one copy of the bytes.

bench/main.stet frees and allocates blocks of 8 to 256 bytes. On one server core, each pair took:

| Blocks | 60% full | 97% full, with sliding | Overfull, with dropping |
|-:|-:|-:|-:|
| 400 | 90 ns | 0.6 µs | 2.1 µs |
| 8,000 | 100 ns | 12 µs | 27 µs |
| 64,000 | 470 ns | 190 µs | 180 µs |

Resizing such blocks at random took:

| Blocks | 60% full | 97% full, with sliding |
|-:|-:|-:|
| 400 | 70 ns | 1.6 µs |
| 8,000 | 100 ns | 34 µs |
| 64,000 | 390 ns | 450 µs |

Buffers that grow in turn are seldom copied, until the free bytes near them run out. Each call has
to copy the least, so five or more can then pass the last few among themselves. Growing each by 64
until 16 MiB was full copied this many times the heap's size:

| Buffers | 1 | 2 | 3 | 4 | 5 | 6 | 7 | 8 | 9 to 16 |
|-|-:|-:|-:|-:|-:|-:|-:|-:|-:|
| Copied | 0 | 0.5 | 6 | 1.5 | 45 | 6 | 98 | 6 | 29 to 244 |

## Working on the package
handleheap.stet has the public calls and their claims, and heap/ has the steps that they take.
runs.stet, plans.stet and growth.stet decide what to slide or drop. entries.stet is the handle
table, and holes.stet finds a hole that fits. NOTES.md has the rules that a change has to keep.

The tests are in four places.

| Where | What belongs there | How to run it |
|-|-|-|
| NAME.tests, beside NAME.stet | These are small tests of that one module, and can see its private names. | `stet test` |
| tests/ | These test how the whole heap makes room, through its public calls alone. They're examples, or comparisons with slow models. To lay out a heap by hand, use the `Scene` in tests/scenes.tests. | `stet test` |
| test/ | These scripts are built as programs because they need a real clock or 4 GiB of memory. | `stet test --scripts` |
| slow/ | This script uses the package from new projects, and runs the example above. It takes minutes, so .ci/run leaves it out. Run it after you change the package. | `sh slow/callers.sh` |
