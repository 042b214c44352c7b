// Caches, in heaps that are full of discardable blocks.

import random
import ../handleheap { Change, Handle, HandleHeap }
import ./scenes { Scene }

// Fills a heap with blocks that are never used again. Then uses the others in turn, allocating each
// again if it's empty, and returns how often that was.
fn misses(unused: [Size], used: [Size], uses: Int) -> Int {
  count = unused.size + used.size
  var heap = HandleHeap.new(32 * (count + 1) + unused.sum(), count)
  for size in unused { heap.set_discardable(heap.allocate(size), true) }

  var handles = List<Handle?>.filled(used.size, none), missed = 0
  for turn in 0..uses {
    at = turn % used.size
    if handles[at] is some(handle) {
      if heap.status(handle) == :resident { continue }
      heap.free(handle)
    }

    missed += 1
    handle = heap.allocate(used[at])
    heap.set_discardable(handle, true)
    handles[at] = handle
  }

  missed
}

test "two blocks that are used in turn don't drop each other, while larger old ones are there" {
  expect misses(List.filled(100, Size(4096)), [4088, 4088], 10_000) == 2
}

// Any one of the old blocks makes room with no copying, so no new one has to go.
test "a few blocks that are in use each miss only once, whatever the sizes" (seed: u64) {
  var rng = random.new(seed)
  limit = rng.between(1, 64)
  used = List.filled_by(rng.between(2, 8), _ => Size(rng.between(0, 8 * limit)))
  unused = List.filled_by(rng.between(8, 40), _ => Size(8 * rng.between(limit, 2 * limit)))
  expect misses(unused, used, 100) == used.size
}

test "the oldest blocks go in turn, though a new one is smaller" {
  layout = List.filled_by(100, at => "discardable {at + 1} 4096").join(", ")
  var scene = Scene(layout, spare_handles: 2)
  expect scene.allocate("X", 4088) == "1 dropped" and scene.address("X") == 0
  scene.heap.set_discardable(scene.handle("X"), true)
  expect scene.allocate("Y", 4088) == "2 dropped"
  expect scene.address("X") == 0 and scene.address("Y") == 4088
}

test "an older block goes before a smaller one" {
  var scene = Scene("discardable A 64, B 8, discardable C 32", spare_handles: 1)
  expect scene.allocate("X", 32) == "A dropped" and scene.address("X") == 0
}

test "copying less comes before age" {
  var scene = Scene("discardable A 16, B 8, hole 8, pinned P 8, discardable C 24")
  expect scene.allocate("X", 24) == "C dropped" and scene.address("X") == 40
}

test "a block keeps its age when it's resized, pinned or marked" {
  var scene =
    Scene("discardable A 8, pinned P 8, discardable B 16, pinned Q 8, hole 16", spare_handles: 1)
  expect scene.resize("A", 16) == "A 8 from 0 to 40"
  a = scene.handle("A")
  _ = scene.heap.pin(a)
  scene.heap.unpin(a)
  scene.heap.set_discardable(a, true)
  expect scene.allocate("X", 16) == "A dropped" and scene.address("X") == 40
}

test "a copy is as new as any other block, however old its original is" {
  var scene = Scene("discardable A 16, discardable B 16, hole 16", spare_handles: 4)
  expect scene.duplicate("A") == ""
  scene.heap.set_discardable(scene.handle("copy"), true)
  expect scene.allocate("X", 16) == "A dropped"
  expect scene.allocate("Y", 16) == "B dropped"
  expect scene.allocate("Z", 16) == "copy dropped"
}

test "empty handles fill the table until they're freed" {
  var heap = HandleHeap.new(800, 16), handles = List<Handle>()
  for count in 0..16 {
    handles.push(heap.allocate(64))
    heap.set_discardable(handles[count], true)
  }

  var changes = List<Change>()
  expect heap.allocate(64, change => changes.push(change)) fails :no_handles
  expect changes.is_empty()
  for at, handle in handles {
    expect heap.status(handle) == if at < 12 { :empty } else { :resident }
  }

  heap.free(handles[0])
  _ = heap.allocate(64, change => changes.push(change))
  expect changes == [Change.dropped(handles[12])]
}
