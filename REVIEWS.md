# Reviews

## 2027-01-06, at 01d7265
**No bug found.**

### What I tried
- 4.9 million random calls of every kind on small heaps, judged by a separate model that searches
  the ways to place the blocks. About 79,000 only moved blocks, and 83,000 dropped some. They had
  many ties, pins, empty and freed handles, full tables, and sizes of 0, around 2^32 and 2^56. Bytes,
  errors, reports and `free_bytes` were all right. No victim was needless, the copying was the least
  for those victims, and no single victim would have been better.
- The smallest regions, no handles, 2^56 handles, and a resize and a duplicate with 65,535 pins.
  test/largest.stet, with its region of 4 GiB, passes in 6 s.
- Misuse. A `report` that uses the heap or fails doesn't compile, and nor does copying a heap,
  writing to `memory()` or replacing a block's slice. Writing past a block panics in the caller.
- The README's example, added to a new project, run and released there.

### For the owner to decide
I saw each of these. None breaks a rule in NOTES.md, but each could hurt a user. Layouts start at the
lowest address, with sizes in bytes. The resize ticket already accepted the first three.

1. **Another heap's handle reaches an unrelated block.** Make two heaps, and allocate once in each.
   The first one's handle, even once it's freed, reads and frees the second's block with no error.
2. **Several victims can cost far more copying than they need to.** Four discardable blocks of 8,
   kept 1 MiB, hole 8, kept 1 MiB, two discardable blocks of 16. Allocating 32 drops three of the
   four and copies 1 MiB. Dropping the last two would copy nothing. A cheaper set with no needless
   victim existed for 314 of the 76,000 random drops for which I tried every set.
3. **A large block is dropped to save a little copying.** Discardable 1 MiB, kept 8, discardable 8,
   kept 8, hole 8. Allocating 16 drops the 1 MiB, where dropping 8 and copying 8 would do.
4. **A duplicate can fail where an allocation wouldn't.** Discardable A 32, hole 24. Duplicating A
   fails with `:no_room`. The ticket's first "must hold" calls for that, so I'd keep it.
5. **One call that drops can take quadratic time,** though the README only says that making room
   looks at every block. Take n discardable blocks of 8n, 8n - 8, and so on down to 8, then kept 8,
   and a hole of 8n + 8. Allocating 8n + 16 took 2 ms for n = 1,000, 33 ms for 4,000 and 127 ms for
   8,000. With the sizes in rising order it took 0.07, 0.3 and 0.6 ms. The answers were right. I
   don't count it as a bug, since the pause is short and the layout unusual.
