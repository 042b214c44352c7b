// Runs the heap beside a plain list of blocks, through its public calls alone.
//
// The model doesn't say where a block has to go. It learns that from the heap's reports, and judges
// each request by the rules in NOTES.md, trying every way in which the request could have been met.

import random
import ../handleheap { Change, Handle, HandleHeap }

const max_handles = 24
const start = 32 * (max_handles + 1)
const end = start + 384

data Block {
  handle: Handle,
  address: Int,
  contents: List<u8>,
  pins: Int = 0,
  is_discardable: Bool = false,
}

// The blocks are in the order of their addresses.
data Model {
  blocks: List<Block> = [],
  dropped: List<Handle> = [],
  freed: List<Handle> = [],
  bytes_written: Int = 0,
}

data Stretch { start: Int, end: Int, blocks: List<Block> }

fn rounded(size: Int) -> Int { max(size.round_up(8), 8) }
fn Block.footprint(self) -> Int { rounded(@contents.size) }

fn stretches(blocks: [Block]) -> List<Stretch> {
  var all: List<Stretch> = [Stretch { start, end, blocks: [] }]
  for block in blocks {
    if block.pins == 0 {
      all[all.size - 1].blocks.push(block)
    } else {
      all[all.size - 1].end = block.address
      all.push(Stretch { start: block.address + block.footprint(), end, blocks: [] })
    }
  }

  all
}

// The bytes that are copied if the first few blocks are pushed below a gap and the rest above it.
fn Stretch.copying_for_gap(self, gap: Int, need: Int, below: Int) -> Int? {
  var copied = 0, low = gap, high = gap + need
  for block in reverse @blocks[..below] {
    low = min(block.address, low - block.footprint())
    if low != block.address { copied += block.footprint() }
  }

  for block in @blocks[below..] {
    if high > block.address { copied += block.footprint() }
    high = max(high, block.address) + block.footprint()
  }

  if @start <= low and high <= @end { copied } else { none }
}

// Returns none if no sliding makes room.
fn least_copying(blocks: [Block], need: Int) -> Int? {
  var ways = List<Int>()
  for stretch in stretches(blocks) {
    for gap in stretch.start..=stretch.end - need by 8 {
      for below in 0..=stretch.blocks.size {
        if stretch.copying_for_gap(gap, need, below) is some(copied) { ways.push(copied) }
      }
    }
  }

  ways.min()
}

fn Block.may_be_dropped(self) -> Bool { @is_discardable and @pins == 0 }

fn Model.allocate(edit self, edit heap: HandleHeap, size: Size) {
  need = rounded(size)
  memory = copy heap.memory()
  var changes = List<Change>()
  handle = heap.allocate(size, change => changes.push(change)) catch e {
    if @blocks.size + @dropped.size == max_handles {
      expect e == :no_handles
    } else {
      expect e == :no_room
      expect least_copying(@blocks.filter(block => not block.may_be_dropped()), need) is none
    }

    expect changes.is_empty() and heap.memory() == memory
    return
  }

  before = copy @blocks
  victims = before.filter(block => changes.has(:dropped(block.handle)))
  expect victims.all(victim => victim.may_be_dropped())
  expect victims.is_empty() == (least_copying(before, need) is not none)
  for spared in victims {
    expect least_copying(before.filter(block => block == spared or not victims.has(block)), need)
      is none
  }

  copied = @apply(changes)
  expect least_copying(before.filter(block => not victims.has(block)), need) == copied
  @add(edit heap, handle, size)
}

// Follows a report, and returns the bytes that were copied.
fn Model.apply(edit self, changes: [Change]) -> Int {
  var copied = 0
  for change in changes {
    match change {
      :moved(move) => {
        edit block = @blocks[@position(move.handle)]
        expect block.pins == 0 and move.size == block.contents.size
        expect move.from == block.address and move.to != move.from
        block.address = move.to
        copied += block.footprint()
      }
      :dropped(handle) => @dropped.push(@blocks.remove(@position(handle)).handle)
    }
  }

  copied
}

fn Model.position(self, handle: Handle) -> Int {
  @blocks.find_where(block => block.handle == handle) else panic("the report names no block")
}

// Checks a new block, and fills it with bytes that aren't like its neighbors'.
fn Model.add(edit self, edit heap: HandleHeap, handle: Handle, size: Size) {
  expect heap.bytes(handle) == List.filled(size, u8(0))[..]
  contents = List.filled_by(size, at => u8((@bytes_written + at) % 251 + 1))
  @bytes_written += size
  if edit heap.bytes(handle) is some(bytes) { bytes.copy_from(contents) }
  address = heap.address(handle) else panic("a new block has no address")
  @blocks.push(Block { handle, address, contents })
  @blocks.sort_by(block => block.address)
}

fn Model.expect_agreement(self, heap: HandleHeap) {
  var floor = start
  for block in @blocks {
    expect heap.status(block.handle) == :resident and heap.address(block.handle) == block.address
    expect heap.bytes(block.handle) == block.contents[..]
    expect block.address >= floor and block.address % 8 == 0
    floor = block.address + block.footprint()
  }

  expect floor <= end
  expect heap.free_bytes == end - start - @blocks.sum(block => block.footprint())
  expect @dropped.all(handle => heap.status(handle) == :empty and heap.bytes(handle) is none)
  expect @freed.all(handle => heap.status(handle) == :freed and heap.bytes(handle) is none)
}

type Action = free | pin | unpin | mark | unmark

// The number picks one of the blocks.
type Step = allocate(u8) | act(Action, u8) | free_dropped

fn Model.step(edit self, edit heap: HandleHeap, step: Step) {
  match step {
    :allocate(size) => @allocate(edit heap, size)
    :act(action, pick) => if not @blocks.is_empty() {
      @act(edit heap, action, Int(pick) % @blocks.size)
    }
    :free_dropped => if @dropped.pop() is some(handle) {
      heap.free(handle)
      @freed.push(handle)
    }
  }

  @expect_agreement(heap)
}

fn Model.act(edit self, edit heap: HandleHeap, action: Action, at: Int) {
  handle = @blocks[at].handle
  is_pinned = @blocks[at].pins > 0
  match action {
    :free if is_pinned => expect heap.free(handle) fails :pinned
    :free => {
      heap.free(handle)
      @freed.push(@blocks.remove(at).handle)
    }
    :pin => {
      expect heap.pin(handle) == @blocks[at].address
      @blocks[at].pins += 1
    }
    :unpin if not is_pinned => expect heap.unpin(handle) fails :not_pinned
    :unpin => {
      heap.unpin(handle)
      @blocks[at].pins -= 1
    }
    :mark | :unmark => {
      heap.set_discardable(handle, action == :mark)
      @blocks[at].is_discardable = action == :mark
    }
  }
}

test "any steps keep the rules" (steps: List<Step>) {
  var heap = HandleHeap.new(end, max_handles), model = Model {}
  for step in steps { model.step(edit heap, step) }
}

// Generated lists are seldom long enough to fill the heap and break it up.
test "a crowded heap keeps the rules" (seed: u64) {
  set_time_limit(120s)
  var heap = HandleHeap.new(end, max_handles), model = Model {}, rng = random.new(seed)
  for _ in 0..200 {
    pick = u8(rng.below(256))
    model.step(edit heap, match rng.below(30) {
      0..=5 => :allocate(pick % 25)
      6..=8 => :allocate(pick % 100)
      9..=12 => :act(:free, pick)
      13 => :act(:pin, pick)
      14..=17 => :act(:unpin, pick)
      18..=23 => :act(:mark, pick)
      24 => :act(:unmark, pick)
      else => :free_dropped
    })
  }
}
