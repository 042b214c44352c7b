# Notes

## Open questions
- **When something has to be dropped, does dropping less or copying less come first?** SPEC.md asks
  for the least copying, and for dropping as a last resort. Dropping four blocks may need no copying
  where dropping one needs some. A dropped block is gone for good, so the heap never drops one that
  it could have kept by sliding more of that stretch, and only then looks for the least copying.
  That has two costs:
  - Finding the very cheapest such set of victims is a knapsack problem. The heap tries up to three
    sets in each stretch, so where the best set has several blocks, it can copy far more than the
    least. Say that a stretch has four discardable blocks of 8 bytes, a kept one of 1 MB, a hole of
    8, another 1 MB and two discardable blocks of 16. A request for 32 drops three of the four and
    copies 1 MB, though dropping the last two would copy nothing. If the heap could drop every
    discardable block of the run that it slides, it would always copy the least, but drop more.
  - Copying still outranks the size of what's dropped. The heap drops a block of 1 MB, where
    dropping one of 8 bytes would have meant copying 8.
- **Should a heap refuse another heap's handle?** SPEC.md says that a dropped block's handle never
  shows another block's contents, and that holds only within one heap. Given to a second heap, or
  to a new one that replaced the first, it can read or free an unrelated block, with no error. To
  refuse it, each heap needs an id, so `new` would have to take one or use `Random`.
- **How many blocks does a heap have to be quick for?** SPEC.md speaks of small memories, and making
  room looks at every block. So replacing all of a full cache takes 20 ms for 1,000 blocks, but
  about 30 s for 40,000. It's as slow to refill 40,000 holes of 80 bytes behind as many of 64. An
  index would take more of the region for each handle, and slow the other calls.

## Rules that must always hold
1. A pinned block stays where it is. It's never moved, dropped or freed.
2. My block keeps every byte until I free it or it's dropped, however often it moves.
3. Nothing is dropped if sliding within one stretch would make room, and then only blocks that I
   marked discardable, and none that could have been kept.
4. A handle never shows another block's contents. A dropped block's handle says that it's empty.
5. The heap slides the stretch that needs the least copying, given what it would drop there, and
   copies nothing if a hole fits. When it drops, it never copies more than dropping any one block
   would have needed.
6. I'm told of every block that moved or was dropped, in the order of their old addresses, and of no
   others.
7. A request is refused only if there's no way to meet it, and a refusal changes nothing.

## Other rules
- Copying is counted in the bytes that blocks take up, and not in blocks. A block never crosses a
  pin.
- Of two ways that copy the same, the one that drops fewer bytes wins, and then the one whose last
  block is older. So one large block may be dropped where a small one would have needed copying.
  Reading a block doesn't make it any safer.
- A stretch's first set of victims comes from the run of blocks that would be cheapest if all its
  discardable ones went. From the lowest address up, each is spared if the stretch has enough without
  it. If any was, a second set comes likewise from the cheapest run that takes in all of the holes.
  The third is the best single block, and of two equal blocks in one run, that's the higher.
- Nothing is dropped for want of a handle, since an empty handle keeps its entry.
- An empty handle can't be filled again. `pin`, `unpin` and `set_discardable` fail on it with
  `:empty`, and they and `free` fail on a freed one with `:freed`.
- A block keeps its discardable mark through being pinned and unpinned.
- The last few bytes of a region whose size isn't a multiple of 8 go unused.
