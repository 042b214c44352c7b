// Heaps that are laid out by hand, for examples.

import ../handleheap { Change, Handle, HandleHeap }

// `contents` is what the block should have.
pub data Block { name: Text, handle: Handle, contents: List<u8> }

// `start` is where the table ends.
pub data Scene { heap: HandleHeap, start: Int, blocks: List<Block> }

pub type LayoutTooLarge {}

// Makes a heap with no spare memory, from a list such as "pinned A 16, hole 8, discardable B 3".
// It has a handle for each block, one for each hole below a block, and `spare_handles` more.
pub fn Scene.new(layout: Str, spare_handles: Size = 0) -> Scene {
  parts = layout.split(',').map(part => part.words().list())
  sizes = parts.map(words => words[words.size - 1].to_int() else panic("a part ends in its size"))

  // A thorough run damages these layouts, and mustn't make heaps of gigabytes from them.
  if sizes.any(size => size > 1 << 20) { fail LayoutTooLarge {} }
  count = if parts[parts.size - 1].has("hole") { parts.size - 1 } else { parts.size }
  start = 32 * (count + spare_handles + 1)
  room = sizes.sum(size => max(size.round_up(8), 8))
  var heap = HandleHeap.new(start + room, count + spare_handles)
  var blocks = List<Block>()
  for number, words in parts[..count] {
    handle = heap.allocate(sizes[number])
    contents = List.filled_by(sizes[number], at => u8(255 - (37 * number + at) % 255))
    if edit heap.bytes(handle) is some(bytes) { bytes.copy_from(contents) }
    if words.has("pinned") { _ = heap.pin(handle) }
    heap.set_discardable(handle, words.has("discardable"))
    blocks.push(Block { name: words[words.size - 2], handle, contents })
  }

  for block in blocks {
    if block.name == "hole" { heap.free(block.handle) }
  }

  Scene { heap, start, blocks }
}

pub fn Scene.handle(self, name: Str) -> Handle {
  @blocks.first_where(block => block.name == name)?.handle else panic("no block has that name")
}

pub fn Scene.address(self, name: Str) -> Int? { (try @heap.address(@handle(name))) - @start }

fn Scene.name(self, handle: Handle) -> Text {
  @blocks.first_where(block => block.handle == handle)?.name else panic("the report names no block")
}

pub fn Scene.describe(self, change: Change) -> Text {
  match change {
    :moved(it) => "{@name(it.handle)} {it.size} from {it.from - @start} to {it.to - @start}"
    :dropped(handle) => "{@name(handle)} dropped"
  }
}
