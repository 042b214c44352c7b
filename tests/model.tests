// Runs the heap beside a plain list of blocks, through its public calls alone.
//
// The model doesn't say where a block has to go. It learns that from the heap's reports, and judges
// each request by the rules in NOTES.md, trying every way in which the request could have been met.

import random
import ../handleheap { Change, Handle, HandleError, HandleHeap }

data Block {
  handle: Handle,
  address: Int,
  contents: List<u8>,
  pins: Int = 0,
  is_discardable: Bool = false,
}

// The blocks are in the order of their addresses, from `start` up to `end`.
data Model {
  max_handles: Int,
  start: Int,
  end: Int,
  blocks: List<Block> = [],
  dropped: List<Handle> = [],
  freed: List<Handle> = [],
  bytes_written: Int = 0,
}

data Stretch { start: Int, end: Int, blocks: List<Block> }

// `room` is what the region has besides its table.
fn heap_and_model(room: Size, max_handles: Size) -> (HandleHeap, Model) {
  start = 32 * (max_handles + 1)
  model = Model { max_handles, start, end: start + room - room % 8 }
  (HandleHeap.new(start + room, max_handles), model)
}

fn rounded(size: Int) -> Int { max(size.round_up(8), 8) }
fn Block.footprint(self) -> Int { rounded(@contents.size) }

fn Model.stretches(self, blocks: [Block]) -> List<Stretch> {
  var all: List<Stretch> = [Stretch { start: @start, end: @end, blocks: [] }]
  for block in blocks {
    if block.pins == 0 {
      all[all.size - 1].blocks.push(block)
    } else {
      all[all.size - 1].end = block.address
      all.push(Stretch { start: block.address + block.footprint(), end: @end, blocks: [] })
    }
  }

  all
}

// The bytes that are copied if the first few blocks are pushed below a gap and the rest above it.
fn Stretch.copying_for_gap(self, gap: Int, need: Int, below: Int) -> Int? {
  var copied = 0, low = gap, high = gap + need
  for block in reverse @blocks[..below] {
    low = min(block.address, low - block.footprint())
    if low != block.address { copied += block.footprint() }
  }

  for block in @blocks[below..] {
    if high > block.address { copied += block.footprint() }
    high = max(high, block.address) + block.footprint()
  }

  if @start <= low and high <= @end { copied } else { none }
}

// The places to try for a gap above the first few blocks. In a short stretch that's all of them. In
// a long one it's those from which the gap can't go lower without pushing one more block.
fn Stretch.gaps(self, need: Int, below: Int) -> List<Int> {
  var gaps = List<Int>(), pushed = 0
  if @end - @start < 512 {
    for gap in @start..=@end - need by 8 { gaps.push(gap) }
    return gaps
  }

  for block in reverse @blocks[..below] {
    pushed += block.footprint()
    gaps.push(block.address + pushed)
  }

  gaps + [@start + pushed]
}

// Returns none if no sliding makes room.
fn Model.least_copying(self, blocks: [Block], need: Int) -> Int? {
  var ways = List<Int>()
  for stretch in @stretches(blocks) {
    for below in 0..=stretch.blocks.size {
      for gap in stretch.gaps(need, below) {
        if stretch.copying_for_gap(gap, need, below) is some(copied) { ways.push(copied) }
      }
    }
  }

  ways.min()
}

fn Block.may_be_dropped(self) -> Bool { @is_discardable and @pins == 0 }

fn Model.has_spare_handle(self) -> Bool { @blocks.size + @dropped.size < @max_handles }

fn Model.allocate(edit self, edit heap: HandleHeap, size: Size) {
  need = rounded(size)
  candidates = @blocks.filter(block => block.may_be_dropped())
  memory = copy heap.memory()
  var changes = List<Change>()
  handle = heap.allocate(size, change => changes.push(change)) catch e {
    expect e.name == @refusal(need, candidates)
    expect changes.is_empty() and heap.memory() == memory
    return
  }

  @make_room(need, candidates, changes)
  @add(heap, handle, [])
  @refill(edit heap, handle, size)
}

fn Model.duplicate(edit self, edit heap: HandleHeap, handle: Handle) {
  original = @blocks[@position(handle)]
  candidates = @blocks.filter(other => other.may_be_dropped() and other.handle != handle)
  memory = copy heap.memory()
  var changes = List<Change>()
  twin = heap.duplicate(handle, change => changes.push(change)) catch e {
    expect e.name == @refusal(original.footprint(), candidates)
    expect changes.is_empty() and heap.memory() == memory
    return
  }

  @make_room(original.footprint(), candidates, changes)
  @add(heap, twin, original.contents)

  // Writing to one never changes the other.
  for written in [twin, handle] {
    @expect_agreement(heap)
    @write(edit heap, written, @new_bytes(original.contents.size))
  }
}

// Why a new block has to be refused, if it does. `candidates` are the blocks that may be dropped.
fn Model.refusal(self, need: Int, candidates: [Block]) -> Str? {
  if not @has_spare_handle() { return "no_handles" }
  left = @blocks.filter(block => not candidates.has(block))
  if @least_copying(left, need) is none { "no_room" } else { none }
}

// Judges and follows the report of how room was made for a new block.
fn Model.make_room(edit self, need: Int, candidates: [Block], changes: [Change]) {
  expect @has_spare_handle()
  before = copy @blocks
  victims = before.filter(block => changes.has(:dropped(block.handle)))
  expect victims.all(victim => candidates.has(victim))
  expect victims.is_empty() == (@least_copying(before, need) is not none)
  for spared in victims {
    expect @least_copying(before.filter(block => block == spared or not victims.has(block)), need)
      is none
  }

  copied = @apply(changes)
  expect @least_copying(before.filter(block => not victims.has(block)), need) == copied
}

// What a resize costs, in README.md's order of preference: the bytes that are copied, and whether
// the block itself moves. stretches.tests and resize.tests check the later ties.
type Cost = (Int, Bool)

// Tries each address that a block could have among its neighbors.
fn Stretch.costs_of_growing(self, at: Int, need: Int) -> List<Cost> {
  block = @blocks[at]
  others = Stretch { ..self, blocks: @blocks[..at] + @blocks[at + 1..] }
  (others.gaps(need, at) + [block.address]).filter_map(address => {
    moves = address != block.address
    copied = try others.copying_for_gap(address, need, at)
    (copied + if moves { block.footprint() } else { 0 }, moves)
  })
}

// Returns none if a block can't get this much room with these victims gone.
fn Model.least_cost(self, block: Block, need: Int, victims: [Block]) -> Cost? {
  left = @blocks.filter(other => not victims.has(other))
  var costs = List<Cost>()
  for stretch in @stretches(left) {
    if stretch.blocks.find(block) is some(at) { costs += stretch.costs_of_growing(at, need) }

    if block.pins > 0
        and stretch.start == block.address + block.footprint()
        and stretch.copying_for_gap(stretch.start, need - block.footprint(), 0) is some(copied) {
      costs.push((copied, false))
    }
  }

  if block.pins == 0 and @least_copying(left, need) is some(copied) {
    costs.push((copied + block.footprint(), true))
  }

  costs.min()
}

fn Model.resize(edit self, edit heap: HandleHeap, handle: Handle, size: Size) {
  need = rounded(size)
  block = @blocks[@position(handle)]
  candidates = @blocks.filter(other => other.may_be_dropped() and other.handle != handle)
  memory = copy heap.memory()
  var changes = List<Change>()
  heap.resize(handle, size, change => changes.push(change)) catch e {
    expect e == :no_room and @least_cost(block, need, candidates) is none
    expect changes.is_empty() and heap.memory() == memory
    return
  }

  victims = @blocks.filter(other => changes.has(:dropped(other.handle)))
  for spared in victims {
    expect candidates.has(spared)
    expect @least_cost(block, need, victims.filter(victim => victim != spared)) is none
  }

  least = @least_cost(block, need, victims) else panic("the victims aren't enough")
  if not victims.is_empty() {
    for victim in candidates {
      expect least <= (@least_cost(block, need, [victim]) else least)
    }
  }

  copied = @apply(changes)
  expect (copied, heap.address(handle) != block.address) == least
  @blocks.sort_by(other => other.address)
  @refill(edit heap, handle, size)
  @expect_spare_bytes(handle, need - block.footprint(), changes)
}

fn Model.hole_before(self, at: Int) -> Int {
  @blocks[at].address - (@blocks.get(at - 1).map(it => it.address + it.footprint()) else @start)
}

fn Model.hole_after(self, at: Int) -> Int {
  (@blocks.get(at + 1)?.address else @end) - @blocks[at].address - @blocks[at].footprint()
}

// The resized block is in the middle of the spare bytes if it moved, and otherwise the blocks that
// it pushed up are. Any other block that slid is packed away from it.
fn Model.expect_spare_bytes(self, resized: Handle, step: Int, changes: [Change]) {
  at = @position(resized)
  moved =
    changes.filter_map(change => if change is :moved(it) { @position(it.handle) } else { none })
  highest = moved.max() else return
  margin = if moved.has(at) { @hole_before(at) } else { @hole_after(highest) }
  expect margin % step == 0 and margin <= @hole_after(at) < margin + 2 * step
  for slid in moved {
    if slid < at { expect @hole_before(slid) == 0 }
    if slid > at and (moved.has(at) or slid < highest) { expect @hole_after(slid) == 0 }
  }
}

// Checks a block at its new size, and fills what's new with bytes that aren't like its neighbors'.
fn Model.refill(edit self, edit heap: HandleHeap, handle: Handle, size: Size) {
  kept = copy @blocks[@position(handle)].contents.first_items(size)
  expect heap.bytes(handle) == (kept + List.filled(size - kept.size, u8(0)))[..]
  @write(edit heap, handle, kept + @new_bytes(size - kept.size))
}

fn Model.new_bytes(self, size: Size) -> List<u8> {
  List.filled_by(size, at => u8((@bytes_written + at) % 251 + 1))
}

fn Model.write(edit self, edit heap: HandleHeap, handle: Handle, contents: [u8]) {
  @bytes_written += contents.size
  if edit heap.bytes(handle) is some(bytes) { bytes.copy_from(contents) }
  @blocks[@position(handle)].contents = contents
}

// Follows a report, and returns the bytes that were copied.
fn Model.apply(edit self, changes: [Change]) -> Int {
  // It names each block once at most, in the order of their old addresses.
  positions = changes.map(change => @position(match change {
    :moved(move) => move.handle
    :dropped(handle) => handle
  }))

  expect every i in 1..positions.size { positions[i - 1] < positions[i] }

  var copied = 0
  for change in changes {
    match change {
      :moved(move) => {
        edit block = @blocks[@position(move.handle)]
        expect block.pins == 0 and move.size == block.contents.size
        expect move.from == block.address and move.to != move.from
        block.address = move.to
        copied += block.footprint()
      }
      :dropped(handle) => @dropped.push(@blocks.remove(@position(handle)).handle)
    }
  }

  copied
}

fn Model.position(self, handle: Handle) -> Int {
  @blocks.find_where(block => block.handle == handle) else panic("the report names no block")
}

fn Model.add(edit self, heap: HandleHeap, handle: Handle, contents: [u8]) {
  address = heap.address(handle) else panic("a new block has no address")
  @blocks.push(Block { handle, address, contents })
  @blocks.sort_by(block => block.address)
}

fn Model.expect_agreement(self, heap: HandleHeap) {
  var floor = @start
  for block in @blocks {
    expect heap.status(block.handle) == :resident and heap.address(block.handle) == block.address
    expect heap.bytes(block.handle) == block.contents[..]
    expect block.address >= floor and block.address % 8 == 0
    floor = block.address + block.footprint()
  }

  expect floor <= @end
  expect heap.memory()[@end..].all(byte => byte == 0)
  expect heap.free_bytes == @end - @start - @blocks.sum(block => block.footprint())
  expect @dropped.all(handle => heap.status(handle) == :empty and heap.bytes(handle) is none)
  expect @freed.all(handle => heap.status(handle) == :freed and heap.bytes(handle) is none)
  expect (@dropped + @freed).all(handle => heap.address(handle) is none)
}

type Action = free | pin | unpin | mark | unmark | duplicate

// An action's number, and a resize's first, picks one of the resident, empty or freed handles.
type Step =
  | allocate(u8)
  | allocate_large(u16)
  | resize(u8, u16)
  | grow(u8, u8)
  | act(Action, u8)
  | act_on_empty(Action, u8)
  | act_on_freed(Action, u8)
  | free_dropped

fn Model.step(edit self, edit heap: HandleHeap, step: Step) {
  match step {
    :allocate(size) => @allocate(edit heap, size)
    :allocate_large(size) => @allocate(edit heap, size)
    :resize(pick, size) => if not @blocks.is_empty() {
      @resize(edit heap, @blocks[Int(pick) % @blocks.size].handle, size)
    }
    :grow(pick, extra) => if not @blocks.is_empty() {
      block = @blocks[Int(pick) % @blocks.size]
      @resize(edit heap, block.handle, block.contents.size + extra)
    }
    :act(action, pick) => if not @blocks.is_empty() {
      @act(edit heap, action, Int(pick) % @blocks.size)
    }
    :act_on_empty(action, pick) => if not @dropped.is_empty() {
      at = Int(pick) % @dropped.size
      if action == :free {
        heap.free(@dropped[at])
        @freed.push(@dropped.remove(at))
      } else {
        expect_refusal(edit heap, action, @dropped[at], :empty)
      }
    }
    :act_on_freed(action, pick) => if not @freed.is_empty() {
      expect_refusal(edit heap, action, @freed[Int(pick) % @freed.size], :freed)
    }
    :free_dropped => if @dropped.pop() is some(handle) {
      heap.free(handle)
      @freed.push(handle)
    }
  }

  @expect_agreement(heap)
}

// The table is in the region, so this would see a pin or a mark that went to another block.
fn expect_refusal(edit heap: HandleHeap, action: Action, handle: Handle, reason: HandleError) {
  memory = copy heap.memory()
  match action {
    :free => expect heap.free(handle) fails reason
    :pin => expect heap.pin(handle) fails reason
    :unpin => expect heap.unpin(handle) fails reason
    :mark | :unmark => expect heap.set_discardable(handle, action == :mark) fails reason
    :duplicate if reason == :empty => expect heap.duplicate(handle) fails :empty
    :duplicate => expect heap.duplicate(handle) fails :freed
  }

  expect heap.memory() == memory
}

fn Model.act(edit self, edit heap: HandleHeap, action: Action, at: Int) {
  handle = @blocks[at].handle
  is_pinned = @blocks[at].pins > 0
  match action {
    :free if is_pinned => expect_refusal(edit heap, action, handle, :pinned)
    :free => {
      heap.free(handle)
      @freed.push(@blocks.remove(at).handle)
    }
    :pin => {
      expect heap.pin(handle) == @blocks[at].address
      @blocks[at].pins += 1
    }
    :unpin if not is_pinned => expect_refusal(edit heap, action, handle, :not_pinned)
    :unpin => {
      heap.unpin(handle)
      @blocks[at].pins -= 1
    }
    :mark | :unmark => {
      heap.set_discardable(handle, action == :mark)
      @blocks[at].is_discardable = action == :mark
    }
    :duplicate => @duplicate(edit heap, handle)
  }
}

fn run(room: Size, max_handles: Size, steps: [Step]) {
  var (heap, model) = heap_and_model(room, max_handles)
  for step in steps { model.step(edit heap, step) }
}

test "any steps keep the rules" (steps: List<Step>) { run(384, 24, steps) }

test "any steps keep the rules in a heap of any shape" (room: u16, handles: u8, steps: List<Step>) {
  run(room, handles, steps)
}

// Generated lists are seldom long enough to fill a heap and break it up. These steps do that to one
// that has 384 bytes for each unit of `scale`.
fn crowding_steps(seed: u64, scale: Int) -> List<Step> {
  var rng = random.new(seed)
  List.filled_by(230, _ => {
    pick = u8(rng.below(256))
    match rng.below(34) {
      0..=5 => :allocate_large(u16(rng.below(25 * scale)))
      6..=8 => :allocate_large(u16(rng.below(100 * scale)))
      9..=12 => :act(:free, pick)
      13 => :act(:pin, pick)
      14..=17 => :act(:unpin, pick)
      18..=23 => :act(:mark, pick)
      24 => :act(:unmark, pick)
      25..=26 => :act_on_empty(Action.all[rng.below(Action.all.size)], pick)
      27..=28 => :act_on_freed(Action.all[rng.below(Action.all.size)], pick)
      else => :free_dropped
    }
  })
}

test "a crowded heap keeps the rules" (seed: u64) {
  set_time_limit(120s)
  run(384, 24, crowding_steps(seed, 1))
}

// Here the holes of one size class differ, and the region's size needn't be a multiple of 8.
test "a crowded heap of large blocks keeps the rules" (seed: u64, doublings: u8, extra: u8) {
  set_time_limit(120s)
  scale = 2 << (doublings % 8)
  run(384 * scale + extra, 24, crowding_steps(seed, scale))
}

test "a crowded heap keeps the rules while its blocks are resized" (seed: u64, doublings: u8) {
  set_time_limit(120s)
  scale = 1 << (doublings % 6)
  var rng = random.new(~seed), steps = List<Step>()
  for step in crowding_steps(seed, scale) {
    steps.push(step)
    if rng.below(3) == 0 {
      steps.push(:resize(u8(rng.below(256)), u16(rng.below(80 * scale))))
    }
  }

  run(384 * scale, 24, steps)
}

test "a crowded heap keeps the rules while its blocks are duplicated" (seed: u64, doublings: u8) {
  set_time_limit(120s)
  scale = 1 << (doublings % 6)
  var rng = random.new(~seed), steps = List<Step>()
  for step in crowding_steps(seed, scale) {
    steps.push(step)
    if rng.below(4) == 0 { steps.push(:act(:duplicate, u8(rng.below(256)))) }
    if rng.below(12) == 0 {
      steps.push(:resize(u8(rng.below(256)), u16(rng.below(80 * scale))))
    }
  }

  run(384 * scale, 24, steps)
}

// The model leaves the choice of hole and victims open, so this compares two heaps with one past.
test "a duplicate makes room just as an allocation that spares the original" (seed: u64, pick: u8) {
  set_time_limit(120s)
  steps = crowding_steps(seed, 1).first_items(80)
  var (heap, model) = heap_and_model(384, 24)
  var (plain, plain_model) = heap_and_model(384, 24)
  for step in steps {
    model.step(edit heap, step)
    plain_model.step(edit plain, step)
  }

  if model.blocks.is_empty() { return }
  original = model.blocks[Int(pick) % model.blocks.size]
  plain.set_discardable(original.handle, false)
  var changes = List<Change>(), expected = List<Change>()
  added = plain.allocate(original.contents.size, change => expected.push(change)) catch _ {
    expect heap.duplicate(original.handle) fails
    return
  }

  twin = heap.duplicate(original.handle, change => changes.push(change))
  expect changes == expected and heap.address(twin) == plain.address(added)
}

// A few sizes make for many ties, and few holes for many victims.
test "a resize in a full heap of small blocks takes the best way" (seed: u64) {
  set_time_limit(120s)
  var rng = random.new(seed)
  max_grains = each(1, 2, 5)
  for _ in 0..10 {
    sizes = List.filled_by(14, _ => 8 * rng.between(1, max_grains))
    var steps = sizes.map(size => Step.allocate(u8(size)))
    for (action, most) in [(Action.mark, 14), (Action.pin, 3), (Action.free, 6)] {
      for _ in 0..rng.between(0, most) { steps.push(:act(action, u8(rng.below(256)))) }
    }

    for _ in 0..3 {
      steps.push(:grow(u8(rng.below(256)), u8(rng.below(32 * max_grains))))
    }

    run(sizes.sum(), sizes.size, steps)
  }
}
