// Examples of resizing, in heaps that are laid out by hand.

import ../handleheap { Handle, HandleHeap }

// `contents` is what the block should have.
data Block { name: Text, handle: Handle, contents: List<u8> }

// `start` is where the table ends.
data Scene { heap: HandleHeap, start: Int, blocks: List<Block> }

// Makes a heap with no spare memory, from a list such as "pinned A 16, hole 8, discardable B 3".
// It has a handle for each block, and for each hole below one.
fn Scene.new(layout: Str) -> Scene {
  parts = layout.split(',').map(part => part.words().list())
  sizes = parts.map(words => words[words.size - 1].to_int() else panic("a part ends in its size"))
  count = if parts[parts.size - 1].has("hole") { parts.size - 1 } else { parts.size }
  start = 32 * (count + 1)
  var heap = HandleHeap.new(start + sizes.sum(size => size.round_up(8)), count)
  var blocks = List<Block>()
  for number, words in parts[..count] {
    handle = heap.allocate(sizes[number])
    contents = List.filled_by(sizes[number], at => u8(255 - (37 * number + at) % 255))
    if edit heap.bytes(handle) is some(bytes) { bytes.copy_from(contents) }
    if words.has("pinned") { _ = heap.pin(handle) }
    heap.set_discardable(handle, words.has("discardable"))
    blocks.push(Block { name: words[words.size - 2], handle, contents })
  }

  for block in blocks {
    if block.name == "hole" { heap.free(block.handle) }
  }

  Scene { heap, start, blocks }
}

fn Scene.handle(self, name: Str) -> Handle {
  @blocks.first_where(block => block.name == name)?.handle else panic("no block has that name")
}

fn Scene.address(self, name: Str) -> Int? { (try @heap.address(@handle(name))) - @start }

// Returns the failure if there's one, and checks every block's bytes.
fn Scene.resize(edit self, name: Str, size: Size) -> Text {
  handle = @handle(name)
  memory = copy @heap.memory()
  @heap.resize(handle, size) catch e {
    expect @heap.memory() == memory
    return e.name
  }

  for edit block in @blocks {
    if block.name == name {
      block.contents.truncate(size)
      block.contents.grow_to(size, 0)
    }

    if @heap.bytes(block.handle) is some(bytes) { expect bytes == block.contents }
  }

  ""
}

test "a block that's alone can take the whole heap, with no spare handle" {
  var scene = Scene("A 600, hole 400")
  expect scene.heap.allocate(0) fails :no_handles
  expect scene.resize("A", 1000) == ""
  expect scene.address("A") == 0 and scene.heap.free_bytes == 0
  expect scene.resize("A", each(1001, 1 << 32, 8 << 30, 1 << 56)) == "no_room"
}

test "what a block gives up is free at once, and comes back as zeros" {
  var scene = Scene(each("A 13, hole 48", "pinned A 13, hole 48"))
  a = scene.handle("A")
  edit heap = scene.heap
  if edit heap.bytes(a) is some(bytes) { bytes.fill(255) }
  heap.resize(a, 3)
  expect heap.free_bytes == 56
  heap.resize(a, 16)
  expect heap.bytes(a) == (List.filled(3, u8(255)) + List.filled(13, u8(0)))[..]
  expect heap.free_bytes == 48
  expect scene.resize("A", 0) == ""
  expect scene.heap.status(a) == :resident and scene.heap.free_bytes == 56
}

test "an empty or freed handle can't be resized" {
  var scene = Scene("hole 8, discardable A 8")
  _ = scene.heap.allocate(16)
  size = each(0, 8, 1 << 56)
  expect scene.resize("A", size) == "empty"
  scene.heap.free(scene.handle("A"))
  expect scene.resize("A", size) == "freed"
}
