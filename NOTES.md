# Notes

## Open questions
- Should the limit of 30 times the heap hold for any number of buffers that grow in turn? It does for
  two, three and eight in the ticket's heaps, but not for five, seven or many more (see README.md).
  No simple rule for the spare bytes that I tried met it while each call has to copy the least.

## Rules that must always hold
1. A pinned block stays where it is. It's never moved, dropped or freed.
2. My block keeps every byte until I free it or it's dropped, however often it moves. After a resize
   it has my old bytes, as many as fit, and then only zeros. After a duplicate, both handles show the
   bytes that mine showed before it, and writing to one never changes the other.
3. Nothing is dropped if sliding within one stretch would make room, and then only blocks that I
   marked discardable, and none that could have been kept. A block is never dropped to resize or
   duplicate it.
4. A handle never shows another block's contents. A dropped block's handle says that it's empty.
5. The heap slides the stretch that needs the least copying, given what it would drop there, and
   copies nothing if a hole fits a new block. A resize takes whichever way copies least, and copies
   nothing if the block's own space and the hole after it are enough. When the heap drops, it never
   copies more than dropping any one block would have needed.
6. I'm told of every block that moved or was dropped, in the order of their old addresses, and of no
   others.
7. A request is refused only if there's no way to meet it, and a refusal changes nothing.
8. With no pins, my block can grow by all of the free bytes, and nothing is dropped for it.

## Other rules
- Copying is counted in the bytes that blocks take up, and not in blocks. A block that's resized
  counts at its old size. It's the only one that can cross a pin, to a hole that holds its new size.
- Dropping nothing needless comes first, and then copying least. A set of several victims needn't be
  the very cheapest, and can copy far more than another would have. But the heap's way is never
  worse, ties included, than one that drops a single block or slides no discardable one.
- Dropping fewer bytes is the last tie. So one large block may be dropped where a small one would
  have needed copying, or is newer. Resizing a block doesn't change its age.
- For a resize, two more ties come before age. The way that leaves the block at its address wins,
  and then a hole that's already large enough, which is the one that an allocation would get.
- A way's last block is the highest that has to be slid or dropped before there's room.
- The step by which a resize shares its spare bytes is the change in the space that the block takes
  up. If the block's old place adjoins the hole that it moves to, they count as one.
- Four of a stretch's five sets of victims come from runs of blocks, which are judged as if all their
  discardable ones went. From the lowest address up, each is then spared if the stretch has enough
  without it. The runs are the best one; the cheapest that drops the fewest bytes; the same of those
  that take in all of the holes; and the best that has none to spare. The fifth set is the best
  single block, and of two equal blocks in one run, that's the higher. A resize tries the same sets,
  and counts the block's own space as part of the hole after it.
- Room for a duplicate is made as for an allocation in which the original isn't discardable. So the
  original may slide, which is counted and reported like any other move, and the call fails with
  `:no_room` if there would only be room with the original gone.
- Nothing is dropped for want of a handle, since an empty handle keeps its entry.
- An empty handle can't be filled again. `pin`, `unpin`, `set_discardable`, `resize` and `duplicate`
  fail on it with `:empty`, and they and `free` fail on a freed one with `:freed`.
- A block keeps its discardable mark through being pinned and unpinned.
- The last few bytes of a region whose size isn't a multiple of 8 go unused.
- Using a handle only with its own heap is the caller's duty.
- The heap has to be quick for a few thousand blocks. Making room may look at every block.
