# Notes

## Rules that must always hold
1. A pinned block stays where it is. It's never moved, dropped or freed.
2. My block keeps every byte until I free it or it's dropped, however often it moves. After a resize
   it has my old bytes, as many as fit, and then only zeros. After a duplicate, both handles show the
   bytes that mine showed before it, and writing to one never changes the other.
3. Nothing is dropped if sliding within one stretch would make room, and then only blocks that I
   marked discardable, and none that could have been kept. A block is never dropped to resize or
   duplicate it.
4. A handle never shows another block's contents. A dropped block's handle says that it's empty.
5. The heap slides the stretch that needs the least copying, given what it would drop there, and
   copies nothing if a hole fits a new block. A resize takes whichever way copies least, and copies
   nothing if the block's own space and the hole after it are enough. When the heap drops, its way
   is never worse, ties included, than one that drops a single block or slides no discardable one.
6. I'm told of every block that moved or was dropped, in the order of their old addresses, and of no
   others.
7. A request is refused only if there's no way to meet it, and a refusal changes nothing. So with no
   pins, my block can grow by all of the free bytes, and nothing is dropped for it.

## Other rules
- Copying is counted in the bytes that blocks take up, and not in blocks. A block that's resized
  counts at its old size, and a duplicate's original counts if it slides.
- Only a block that's being resized can cross a pin, and only to a hole that holds its new size.
- A way's last block, whose age breaks a tie, is the highest that has to be slid or dropped before
  there's room. If a resize has to move its block, a hole that's already large enough wins a tie
  before age does, and it's the hole that an allocation would get.
- The step by which a resize shares its spare bytes is the change in the space that the block takes
  up. If the block's old place adjoins the hole that it moves to, they count as one.
- The heap tries five sets of victims in a stretch. A resize counts the block's own space as part of
  the hole after it. The first four come from runs of blocks, which are judged as if all of their
  discardable ones went. From the lowest address up, each of those is then spared if the stretch has
  enough without it.
  1. The best run.
  2. The leanest run, which of those that copy least is the one that drops the fewest bytes.
  3. The leanest run that takes in all of the holes.
  4. The best tight run, which is one that has no block to spare.
  5. The best single block. Of two equal blocks in one run, that's the higher.
- An empty handle can't be filled again. `pin`, `unpin` and `set_discardable` fail on it with
  `:empty`, and they and `free` fail on a freed one with `:freed`.
