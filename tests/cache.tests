// Caches, in heaps that are full of discardable blocks.

import random
import ../handleheap { Handle, HandleHeap }

// Fills a heap with blocks that are never used again. Then uses the others in turn, allocating each
// again if it's empty, and returns how often that was.
fn misses(unused: [Size], used: [Size], uses: Int) -> Int {
  count = unused.size + used.size
  var heap = HandleHeap.new(32 * (count + 1) + unused.sum(), count)
  for size in unused { heap.set_discardable(heap.allocate(size), true) }

  var handles = List<Handle?>.filled(used.size, none), missed = 0
  for turn in 0..uses {
    at = turn % used.size
    if handles[at] is some(handle) {
      if heap.status(handle) == :resident { continue }
      heap.free(handle)
    }

    missed += 1
    handle = heap.allocate(used[at])
    heap.set_discardable(handle, true)
    handles[at] = handle
  }

  missed
}

test "two blocks that are used in turn don't drop each other, while larger old ones are there" {
  expect misses(List.filled(100, Size(4096)), [4088, 4088], 10_000) == 2
}

// Any one of the old blocks makes room with no copying, so no new one has to go.
test "a few blocks that are in use each miss only once, whatever the sizes" (seed: u64) {
  var rng = random.new(seed)
  limit = rng.between(1, 64)
  used = List.filled_by(rng.between(2, 8), _ => Size(rng.between(0, 8 * limit)))
  unused = List.filled_by(rng.between(8, 40), _ => Size(8 * rng.between(limit, 2 * limit)))
  expect misses(unused, used, 100) == used.size
}
