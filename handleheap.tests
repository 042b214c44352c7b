// A heap with this many bytes for blocks.
fn heap_with(room: Size, max_handles: Size = 15) -> HandleHeap {
  HandleHeap.new((max_handles + 1) * 32 + room, max_handles)
}

fn HandleHeap.store(edit self, text: Str) -> Handle {
  handle = @allocate(text.size)
  if edit @bytes(handle) is some(bytes) { bytes.copy_from(text) }
  handle
}

fn HandleHeap.text(self, handle: Handle) -> Str? { (try @bytes(handle)).utf8() }

test "each block keeps what's written to it" {
  var heap = heap_with(64)
  gull = heap.store("gull")
  cormorant = heap.store("cormorant")
  expect heap.text(gull) == "gull" and heap.text(cormorant) == "cormorant"
  expect heap.address(gull) == 512 and heap.address(cormorant) == 520 and heap.free_bytes == 40
}

test "a freed handle doesn't show the block that takes its entry and its memory" {
  var heap = heap_with(8, max_handles: 1)
  gull = heap.store("gull")
  heap.free(gull)
  tern = heap.store("tern")
  expect heap.bytes(gull) is none and heap.address(gull) is none
  expect heap.free(gull) fails :freed
  expect heap.text(tern) == "tern"
}

test "a new block doesn't show what its memory last held" {
  var heap = heap_with(8)
  heap.free(heap.store("a secret"))
  handle = heap.allocate(8)
  expect heap.text(handle) == "\0\0\0\0\0\0\0\0"
}

test "a freed block's bytes stay in the region until they're used again" {
  var heap = HandleHeap.new(88, 1)
  first = heap.allocate(24)
  if edit heap.bytes(first) is some(bytes) { bytes.fill(7) }
  heap.free(first)
  expect heap.memory().last_items(16) == List.filled(16, u8(7))
  second = heap.allocate(24)
  expect heap.bytes(second) == List.filled(24, u8(0))[..]
}

test "holes merge, in whatever order blocks are freed" {
  var heap = heap_with(24), handles = List<Handle>()
  for _ in 0..3 { handles.push(heap.allocate(8)) }
  heap.free(handles.remove(each(0..3)))
  heap.free(handles.remove(each(0..2)))
  heap.free(handles[0])
  expect heap.allocate(24) succeeds
}

test "an empty block takes one grain" {
  var heap = heap_with(8)
  handle = heap.allocate(0)
  expect heap.text(handle) == "" and heap.free_bytes == 0
}

test "a request is refused if there's no room or no handle for it" {
  var heap = heap_with(23, max_handles: 1)
  expect heap.allocate(each(17, 1 << 32, 1 << 56)) fails :no_room
  expect heap.allocate(8) succeeds
  expect heap.allocate(8) fails :no_handles
}

test "a region has to hold its table, and fit in 32 bits" {
  expect HandleHeap.new(63, each(1, 1 << 56)) fails :table_does_not_fit
  expect HandleHeap.new(64, 1) succeeds
  expect HandleHeap.new(1 << 32, 1) fails :region_too_large
}

test "a heap may have no handles, but its table still takes 32 bytes" {
  var heap = HandleHeap.new(47, 0)
  expect heap.free_bytes == 8
  expect heap.allocate(0) fails :no_handles
  expect HandleHeap.new(31, 0) fails :table_does_not_fit
}

test "a handle that's past the table finds nothing" {
  var large = heap_with(64)
  _ = large.allocate(8)
  second = large.allocate(8)
  expect heap_with(0, max_handles: 1).bytes(second) is none
}

test "a small block goes in a small hole, and leaves the large one whole" {
  var heap = heap_with(224)
  large = heap.allocate(200)
  _ = heap.allocate(8)
  small = heap.allocate(16)
  heap.free(small)
  heap.free(large)
  expect heap.allocate(16) succeeds
  expect heap.allocate(200) succeeds
}

test "a hole that fits is found behind smaller ones of its class" {
  var heap = heap_with(240), blocks = List<Handle>()
  for size in [80, 64, 72] {
    blocks.push(heap.allocate(size))
    _ = heap.allocate(8)
  }

  address = heap.address(blocks[0])
  for block in blocks { heap.free(block) }
  handle = heap.allocate(80)
  expect heap.address(handle) == address
}

test "a pinned block can be read at its address" {
  var heap = heap_with(64)
  address = heap.pin(heap.store("gull"))
  expect heap.memory()[address..address + 4].utf8() == "gull"
}

test "a block can't be freed until its last pin is gone" {
  var heap = heap_with(64)
  gull = heap.store("gull")
  for _ in 0..2 { _ = heap.pin(gull) }
  heap.unpin(gull)
  expect heap.free(gull) fails :pinned
  heap.unpin(gull)
  expect heap.unpin(gull) fails :not_pinned
  heap.free(gull)
  expect heap.pin(gull) fails :freed
  expect heap.unpin(gull) fails :freed
}

test "the count of pins doesn't wrap around to unpinned" {
  var heap = heap_with(64)
  gull = heap.store("gull")
  for _ in 0..65_535 { _ = heap.pin(gull) }
  expect heap.pin(gull) fails :too_many_pins
  expect heap.free(gull) fails :pinned
}

test "a dropped block's handle is empty, and doesn't show the block that takes its memory" {
  var heap = heap_with(8, max_handles: 2)
  gull = heap.store("gull")
  heap.set_discardable(gull, true)
  tern = heap.store("tern")
  expect heap.status(gull) == :empty and heap.bytes(gull) is none and heap.address(gull) is none
  expect heap.pin(gull) fails :empty
  expect heap.unpin(gull) fails :empty
  expect heap.set_discardable(gull, each(false, true)) fails :empty

  // It keeps its entry until it's freed.
  expect heap.allocate(0) fails :no_handles
  heap.free(gull)
  expect heap.status(gull) == :freed and heap.text(tern) == "tern" and heap.free_bytes == 0
}

test "a discardable block is safe while it's pinned, or once its mark is taken off" {
  var heap = heap_with(8)
  gull = heap.store("gull")
  heap.set_discardable(gull, true)
  _ = heap.pin(gull)
  expect heap.allocate(8) fails :no_room
  heap.unpin(gull)
  heap.set_discardable(gull, false)
  expect heap.allocate(8) fails :no_room
}

test "a block doesn't inherit the mark of its entry's last block" {
  var heap = heap_with(8)
  gull = heap.store("gull")
  heap.set_discardable(gull, true)
  heap.free(gull)
  _ = heap.store("tern")
  expect heap.allocate(8) fails :no_room
}

test "a full cache of equal blocks drops the oldest" {
  var heap = heap_with(32), handles = List<Handle>()
  for count in 0..12 {
    var changes = List<Change>()
    handles.push(heap.allocate(8, change => changes.push(change)))
    heap.set_discardable(handles[count], true)
    if count >= 4 { expect changes == [Change.dropped(handles[count - 4])] }
  }
}

test "each error prints the same text, whichever call it comes from" {
  texts = Map.of_pairs([
    ("region_too_large", "a region has to be smaller than 4 GiB"),
    ("table_does_not_fit", "the region is too small for a table of that many handles"),
    ("no_room", "the heap can't make room for a block of that size"),
    ("no_handles", "all of the heap's max_handles handles are in use"),
    ("freed", "the block has been freed"),
    ("empty", "the block has been dropped"),
    ("pinned", "the block is pinned"),
    ("not_pinned", "the block isn't pinned"),
    ("too_many_pins", "the block already has 65535 pins"),
  ])

  for e in SetupError.all { expect texts.get(e.name) == "{e}" }
  for e in AllocationError.all { expect texts.get(e.name) == "{e}" }
  for e in ResizeError.all { expect texts.get(e.name) == "{e}" }
  for e in DuplicateError.all { expect texts.get(e.name) == "{e}" }
  for e in HandleError.all { expect texts.get(e.name) == "{e}" }
}
