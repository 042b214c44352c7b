# Reviews

## 2027-01-06, at 01d7265
**No bug found.**

### What I tried
- 4.9 million random calls of every kind on small heaps, judged by a separate model that searches
  the ways to place the blocks. About 79,000 only moved blocks, and 83,000 dropped some. They had
  many ties, pins, empty and freed handles, full tables, and sizes of 0, around 2^32 and 2^56. Bytes,
  errors, reports and `free_bytes` were all right. No victim was needless, the copying was the least
  for those victims, and no single victim would have been better.
- The smallest regions, no handles, 2^56 handles, and a resize and a duplicate with 65,535 pins.
  test/largest.stet, with its region of 4 GiB, passes in 6 s.
- Misuse. A `report` that uses the heap or fails doesn't compile, and nor does copying a heap,
  writing to `memory()` or replacing a block's slice. Writing past a block panics in the caller.
- The README's example, added to a new project, run and released there.

### For the owner to decide
I saw each of these. None breaks a rule in NOTES.md, but each could hurt a user. Layouts start at the
lowest address, with sizes in bytes. The resize ticket already accepted the first three.

1. **Another heap's handle reaches an unrelated block.** Make two heaps, and allocate once in each.
   The first one's handle, even once it's freed, reads and frees the second's block with no error.
2. **Several victims can cost far more copying than they need to.** Four discardable blocks of 8,
   kept 1 MiB, hole 8, kept 1 MiB, two discardable blocks of 16. Allocating 32 drops three of the
   four and copies 1 MiB. Dropping the last two would copy nothing. A cheaper set with no needless
   victim existed for 314 of the 76,000 random drops for which I tried every set.
3. **A large block is dropped to save a little copying.** Discardable 1 MiB, kept 8, discardable 8,
   kept 8, hole 8. Allocating 16 drops the 1 MiB, where dropping 8 and copying 8 would do.
4. **A duplicate can fail where an allocation wouldn't.** Discardable A 32, hole 24. Duplicating A
   fails with `:no_room`. The ticket's first "must hold" calls for that, so I'd keep it.
5. **One call that drops can take quadratic time,** though the README only says that making room
   looks at every block. Take n discardable blocks of 8n, 8n - 8, and so on down to 8, then kept 8,
   and a hole of 8n + 8. Allocating 8n + 16 took 2 ms for n = 1,000, 33 ms for 4,000 and 127 ms for
   8,000. With the sizes in rising order it took 0.07, 0.3 and 0.6 ms. The answers were right. I
   don't count it as a bug, since the pause is short and the layout unusual.

## 2027-01-06, second review, at 7fdf176
**No bug found.** The first three items for the owner are costly, though.

### What I tried
I looked where the first review didn't: exact ties, long series of calls, and life as a dependency.
- 3.3 million calls of `allocate`, `resize` and `duplicate`, against a separate model of the exact
  addresses, victims and reports that NOTES.md asks for. They covered every layout of up to three
  blocks of 8, 13 or 24 bytes (kept, discardable or pinned, with holes of up to 16), and 512,000
  random ones of up to 28 blocks, some of several MiB. Ages were shuffled. About 73,000 calls tied in
  both copying and dropping, so the later tie rules decided them. All agreed, and kept every byte.
- A cache under a steady load, and from 1 to 2,000 buffers that grow in turn.
- The tests, as JavaScript and as Wasm, which pass. The demo is right, and the benchmark is no slower
  than the README's tables.
- New projects that import the package, with and without claims of their own. Error messages print
  properly there. Keeping a block's slice across an allocation doesn't compile.

### For the owner to decide
I saw each of these. Layouts start at the lowest address, with sizes in bytes.

1. **Two buffers that grow in turn copy a whole buffer on every call, even in a nearly empty heap.**
   A 64, B 64, and a hole that makes up 16 MiB. Grow A by 64, then B, and so on until the heap is
   full. That took 94 s and copied 1 TiB. In 4 MiB it took 3 s, and in 64 KiB it copied 16 MiB. One
   buffer alone fills 16 MiB in 11 ms. Growing A sends B to the very top, and growing B brings it
   back against A, so the one that grows next never has room. I don't count it as a bug, since the
   resize ticket asks for just these moves: all that's left of the holes goes after the resized
   block, and a block moves to the start of a hole.
2. **A cache can miss every time, while it keeps blocks that nobody uses.** Fill a heap with 100
   discardable blocks of 4,096, and never use them again. Then use two discardable blocks of 4,088 in
   turn, loading each again if it's empty. All of 10,000 uses missed, as each dropped the other, and
   99 of the unused blocks stayed. With two of 4,096, there were 2 misses. That follows from the
   rule that dropping fewer bytes comes before age.
3. **A program whose own claim relies on `allocate` keeping a pinned block couldn't be released.**
   In a new tool project with the package added, have `main` allocate a block, pin it and call this:

   ```stet
   pub fn load(edit heap: HandleHeap, mine: Handle, size: Size) {
     proved require heap.is_valid() and heap.block(mine).pins > 0
     claim heap.block(mine) == (old heap).block(mine)

     _ = heap.allocate(size)
   }
   ```

   That's one of `allocate`'s own claims, so it ought to pass. But `stet prove`, with or without
   `--thorough`, and `stet release` reach the search's limit at line 122 of the package's
   proofs/sliding.stet. The release fails with a `report` too. The package's own proofs pass, and so
   do `stet prove deps` and a caller's release with no such claim. I don't count it as a bug, since
   no answer is wrong and the README doesn't offer the claims for callers' proofs, but I'd mend it.
4. **"A resize that moves nothing takes constant time" holds only if it drops nothing too.** In a
   heap full of discardable blocks of 64, growing one to 128 drops its neighbor and moves nothing.
   That took 15 µs among 1,000 blocks, and 1.2 ms among 64,000. The ticket allows it, so it's only
   the README's sentence that says too much.
5. **A cache that doesn't free its empty handles stops working.** With 16 handles and 256 bytes for
   blocks, keep allocating 64 and marking it discardable. The 17th call fails with `:no_handles`, as
   NOTES.md says. No call lists the empty handles, so one that the caller has lost is gone for good.
6. **Freeing a block doesn't wipe it.** Write 24 bytes and free them, and `memory()` still shows the
   last 16. No handle shows them, but the README doesn't warn someone who keeps secrets in the heap.
