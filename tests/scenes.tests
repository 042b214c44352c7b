// Heaps that are laid out by hand, for examples.

import ../handleheap { AllocationError, Change, DuplicateError, Handle, HandleHeap, ResizeError }

// `contents` is what the block should have.
data Block { name: Text, handle: Handle, contents: List<u8> }

// `start` is where the table ends.
pub data Scene { heap: HandleHeap, start: Int, blocks: List<Block> }

pub type LayoutTooLarge {}

// Makes a heap with no spare memory, from a list such as "pinned A 16, hole 8, discardable B 3".
// It has a handle for each block, one for each hole below a block, and `spare_handles` more.
pub fn Scene.new(layout: Str, spare_handles: Size = 0) -> Scene {
  parts = layout.split(',').map(part => part.words().list())
  sizes = parts.map(words => words[words.size - 1].to_int() else panic("a part ends in its size"))

  // A thorough run damages these layouts, and mustn't make heaps of gigabytes from them.
  if sizes.any(size => size > 1 << 20) { fail LayoutTooLarge {} }
  count = if parts[parts.size - 1].has("hole") { parts.size - 1 } else { parts.size }
  start = 32 * (count + spare_handles + 1)
  room = sizes.sum(size => max(size.round_up(8), 8))
  var heap = HandleHeap.new(start + room, count + spare_handles)
  var blocks = List<Block>()
  for number, words in parts[..count] {
    handle = heap.allocate(sizes[number])
    contents = List.filled_by(sizes[number], at => u8(255 - (37 * number + at) % 255))
    if edit heap.bytes(handle) is some(bytes) { bytes.copy_from(contents) }
    if words.has("pinned") { _ = heap.pin(handle) }
    heap.set_discardable(handle, words.has("discardable"))
    blocks.push(Block { name: words[words.size - 2], handle, contents })
  }

  for block in blocks {
    if block.name == "hole" { heap.free(block.handle) }
  }

  Scene { heap, start, blocks }
}

fn Scene.block(self, name: Str) -> Block {
  @blocks.first_where(block => block.name == name) else panic("no block has that name")
}

pub fn Scene.handle(self, name: Str) -> Handle { @block(name).handle }

pub fn Scene.address(self, name: Str) -> Int? { (try @heap.address(@handle(name))) - @start }

// These three return what was reported, or else the name of the failure.
pub fn Scene.allocate(edit self, name: Str, size: Size) -> Text { @make(:allocate(size), name) }

pub fn Scene.resize(edit self, name: Str, size: Size) -> Text {
  @make(:resize(@block(name), size), name)
}

// The new block is called "copy".
pub fn Scene.duplicate(edit self, name: Str) -> Text { @make(:duplicate(@block(name)), "copy") }

type Call = allocate(Size) | resize(Block, Size) | duplicate(Block)

// Makes a call whose block is to have this name, and checks every block's address and bytes.
fn Scene.make(edit self, call: Call, name: Str) -> Text {
  memory = copy @heap.memory()
  var addresses = Map.of(@blocks, block => (block.handle, @heap.address(block.handle)))
  var changes = List<Change>()
  (handle, contents) = call.make(edit @heap, edit changes) catch e {
    expect changes.is_empty() and @heap.memory() == memory
    return match e {
      AllocationError(it) => it.name
      ResizeError(it) => it.name
      DuplicateError(it) => it.name
    }
  }

  for change in changes {
    match change {
      :moved(move) => addresses[move.handle] = move.to
      :dropped(victim) => addresses[victim] = none
    }
  }

  for other, address in addresses { expect @heap.address(other) == address }
  expect @heap.status(handle) == :resident
  if call is :duplicate(original) { expect @heap.status(original.handle) == :resident }
  @blocks.retain(block => block.handle != handle)
  @blocks.push(Block { name, handle, contents })
  @expect_contents()
  changes.map(change => @describe(change)).join(", ")
}

// Returns the handle of the new or resized block, and the bytes that it should have.
fn Call.make(self, edit heap: HandleHeap, edit changes: List<Change>) -> (Handle, List<u8>) {
  match self {
    :allocate(size) => {
      handle = heap.allocate(size, change => changes.push(change))
      (handle, List.filled(size, u8(0)))
    }
    :resize(block, size) => {
      heap.resize(block.handle, size, change => changes.push(change))
      kept = block.contents.first_items(size)
      (block.handle, kept + List.filled(size - kept.size, u8(0)))
    }
    :duplicate(block) => {
      twin = heap.duplicate(block.handle, change => changes.push(change))
      (twin, block.contents)
    }
  }
}

pub fn Scene.expect_contents(self) {
  for block in @blocks {
    if @heap.bytes(block.handle) is some(bytes) { expect bytes == block.contents }
  }
}

fn Scene.name(self, handle: Handle) -> Text {
  @blocks.first_where(block => block.handle == handle)?.name else panic("the report names no block")
}

fn Scene.describe(self, change: Change) -> Text {
  match change {
    :moved(it) => "{@name(it.handle)} {it.size} from {it.from - @start} to {it.to - @start}"
    :dropped(handle) => "{@name(handle)} dropped"
  }
}
