// A heap of movable blocks in one fixed region of memory.
//
// Callers hold handles, which name entries in a table at the start of the region. When no hole fits
// a request, the heap slides blocks together between the pinned ones. Only if that isn't enough
// does it drop blocks that are marked discardable.

pub module

import ./entries { Region, Slot, entry_size, footprint_of, grain, no_slot, origin }
import ./holes { Holes }
import ./plans { Run }

// The table holds an address in 32 bits, and a count of pins in 16.
pub const max_region_size = 0xffff_ffff
pub const max_pins = 0xffff

// Refers to a block. Nothing ties it to one heap, so use it only with the heap that it came from.
pub type Handle { slot: Slot, serial: u64 }

Handle is Equal

// A handle is empty once its block has been dropped, and stays so until it's freed.
pub type Status = resident | empty | freed

// Something that an allocation did to another block.
pub type Change = moved(Move) | dropped(Handle)

// The addresses are offsets in the region.
pub data Move { handle: Handle, size: Int, from: Int, to: Int }

// It's unique because a copy would be a second region, which the same handles would fit.
pub unique type HandleHeap {
  region: Region,
  holes: Holes,
  first_vacant: Slot,
  // The last block's serial. At a billion blocks a second, it would last for 500 years.
  serial: u64,
  // The bytes that no block takes up, whether or not they could be brought together.
  pub readonly free_bytes: Int,
}

pub type SetupError = region_too_large | table_does_not_fit
pub type AllocationError = no_room | no_handles
pub type HandleError = freed | empty | pinned | not_pinned | too_many_pins

SetupError is Shown {
  fn text(self) -> Text {
    match self {
      :region_too_large => "a region has to be smaller than 4 GiB"
      :table_does_not_fit => "the region is too small for a table of that many handles"
    }
  }
}

AllocationError is Shown {
  fn text(self) -> Text {
    match self {
      :no_room => "the heap can't make room for a block of that size"
      :no_handles => "all of the heap's max_handles handles are in use"
    }
  }
}

HandleError is Shown {
  fn text(self) -> Text {
    match self {
      :freed => "the block has been freed"
      :empty => "the block has been dropped"
      :pinned => "the block is pinned"
      :not_pinned => "the block isn't pinned"
      :too_many_pins => "the block already has {max_pins} pins"
    }
  }
}

// Makes a heap in a region of this many bytes. The table takes 32 of them for each handle, and 32
// more, and the rest are for blocks.
pub fn HandleHeap.new(region_size: Size, max_handles: Size) -> HandleHeap fails SetupError {
  if region_size > max_region_size { fail :region_too_large }
  table_size = (max_handles + 1) * entry_size
  if table_size > region_size { fail :table_does_not_fit }

  var region = Region { bytes: List.filled(region_size, u8(0)), table_size }, first_vacant = no_slot
  for number in reverse 1..max_handles + 1 {
    slot = u32(number * entry_size)
    region.set(slot, :next, first_vacant)
    first_vacant = slot
  }

  free_bytes = (region_size - table_size) / grain * grain
  region.set(origin, :address, table_size)
  region.set_pins(origin, 1)
  var holes = Holes.new()
  holes.add(edit region, origin, free_bytes)
  HandleHeap { region, holes, first_vacant, serial: 0, free_bytes }
}

// Returns the handle of a new block, which is full of zeros. Calls `report` for each block that it
// moves or drops to make room, in the order of their addresses. If it fails, nothing has changed.
pub fn HandleHeap.allocate(edit self, size: Size, report: fn(Change) = ignore) -> Handle
    fails AllocationError {
  claim if fails { identical(self, old self) }

  if @first_vacant == no_slot { fail :no_handles }
  need = footprint_of(size)
  var sliding: Run? = none
  if need <= @free_bytes {
    if @holes.find(@region, u32(need)) is some(owner) { return @place(size, owner) }
    sliding = plans.cheapest_slide(@region, need)
  }

  run = sliding else plans.condemn_cheapest(edit @region, need) else fail :no_room
  owner = @slide(run, report)
  @place(size, owner)
}

// The report for a caller who doesn't need one, since handles follow their blocks anyway.
pub fn ignore(_change: Change) {}

// Drops a run's condemned blocks and slides the others down to its anchor. Returns the owner of the
// hole that this leaves.
fn HandleHeap.slide(edit self, run: Run, report: fn(Change)) -> Slot {
  var owner = run.anchor, slot = run.anchor, gap = @holes.remove(edit @region, run.anchor)
  while slot != run.last {
    slot = @region.get(owner, :next)
    hole = @holes.remove(edit @region, slot)
    if @region.has_state(slot, :condemned) {
      gap += @drop(slot)
      report(:dropped(@handle_of(slot)))
    } else {
      report(:moved(@move_down(slot, gap)))
      owner = slot
    }

    gap += hole
  }

  @holes.add(edit @region, owner, gap)
  owner
}

// Empties a block's handle, and returns the bytes that this frees.
fn HandleHeap.drop(edit self, slot: Slot) -> Int {
  require not @region.is_pinned(slot)

  footprint = @region.footprint(slot)
  @region.unlink(slot)
  @region.set_state(slot, :dropped)
  @free_bytes += footprint
  footprint
}

// A block moves down, and never as far as its own entry.
fn HandleHeap.move_down(edit self, slot: Slot, distance: Int) -> Move {
  require not @region.is_pinned(slot)
  require 0 < distance <= Int(@region.get(slot, :address)) - (Int(slot) + entry_size)
  claim @memory()[result.to..result.to + result.size]
    == (old self).memory()[result.from..result.from + result.size]

  from = Int(@region.get(slot, :address))
  to = from - distance
  size = @region.get(slot, :size)
  @region.bytes.copy_items(from, to, footprint_of(size))
  @region.set(slot, :address, to)
  Move { handle: @handle_of(slot), size, from, to }
}

// Makes a block at the start of the hole that follows owner.
fn HandleHeap.place(edit self, size: Size, owner: Slot) -> Handle {
  slot = @first_vacant
  @first_vacant = @region.get(slot, :next)
  @serial += 1

  address = @region.end(owner)
  footprint = footprint_of(size)
  hole = @holes.remove(edit @region, owner)
  @region.set_serial(slot, @serial)
  @region.set(slot, :address, address)
  @region.set(slot, :size, size)
  @region.set_state(slot, :kept)
  @holes.add(edit @region, slot, hole - footprint)
  @region.link(slot, owner)
  @region.bytes[address..address + footprint].fill(0)
  @free_bytes -= footprint
  Handle { slot, serial: @serial }
}

// Gives back a handle, and its block if it isn't empty. The handle never finds anything again. A
// pinned block is refused, since whoever pinned it may still be using its address.
pub fn HandleHeap.free(edit self, handle: Handle) fails HandleError {
  claim fails == ((old self).status(handle) == :freed or (old @region).is_pinned(handle.slot))
  claim if fails { identical(self, old self) }

  slot = @slot_of(handle) else fail :freed
  if @region.is_pinned(slot) { fail :pinned }
  if not @region.has_state(slot, :dropped) { @release(slot) }
  @region.set_serial(slot, 0)
  @region.set(slot, :next, @first_vacant)
  @first_vacant = slot
}

// Adds a block's memory, and the hole after it, to the hole before it.
fn HandleHeap.release(edit self, slot: Slot) {
  previous = @region.get(slot, :previous)
  footprint = @region.footprint(slot)
  before = @holes.remove(edit @region, previous)
  after = @holes.remove(edit @region, slot)
  @holes.add(edit @region, previous, before + footprint + after)
  @region.unlink(slot)
  @free_bytes += footprint
}

pub fn HandleHeap.status(self, handle: Handle) -> Status {
  slot = @slot_of(handle) else return :freed
  if @region.has_state(slot, :dropped) { :empty } else { :resident }
}

// Returns the block's own bytes, so "if edit heap.bytes(handle) is some(bytes)" can change them in
// place. Returns none if the block has been dropped or freed.
pub fn HandleHeap.bytes(self, handle: Handle) -> edit [u8]? {
  slot = @resident_slot(handle) catch _ { return none }
  address = Int(@region.get(slot, :address))
  @region.bytes[address..address + @region.get(slot, :size)]
}

// Returns where the block is now, as an offset in the region.
pub fn HandleHeap.address(self, handle: Handle) -> Int? {
  slot = @resident_slot(handle) catch _ { return none }
  Int(@region.get(slot, :address))
}

// Keeps a block where it is until it's unpinned, and returns its address. Pins are counted, so two
// parts of a program can each pin the same block.
pub fn HandleHeap.pin(edit self, handle: Handle) -> Int fails HandleError {
  slot = @resident_slot(handle)
  pins = @region.pins(slot)
  if pins == max_pins { fail :too_many_pins }
  @region.set_pins(slot, pins + 1)
  @region.get(slot, :address)
}

// Undoes one call of `pin`.
pub fn HandleHeap.unpin(edit self, handle: Handle) fails HandleError {
  slot = @resident_slot(handle)
  pins = @region.pins(slot)
  if pins == 0 { fail :not_pinned }
  @region.set_pins(slot, pins - 1)
}

// Says whether the heap may drop a block to make room, at any time when it isn't pinned.
pub fn HandleHeap.set_discardable(edit self, handle: Handle, is_discardable: Bool)
    fails HandleError {
  slot = @resident_slot(handle)
  @region.set_state(slot, if is_discardable { :discardable } else { :kept })
}

// Returns the whole region to read, for code that knows a pinned block only by its address.
pub fn HandleHeap.memory(self) -> [u8] { @region.bytes }

fn HandleHeap.handle_of(self, slot: Slot) -> Handle {
  Handle { slot, serial: @region.serial(slot) }
}

fn HandleHeap.resident_slot(self, handle: Handle) -> Slot fails HandleError {
  slot = @slot_of(handle) else fail :freed
  if @region.has_state(slot, :dropped) { fail :empty }
  slot
}

// Returns the handle's entry, unless it has been freed. A larger heap's handle may be past the
// table.
fn HandleHeap.slot_of(self, handle: Handle) -> Slot? {
  is_current = handle.slot < @region.table_size and @region.serial(handle.slot) == handle.serial
  if is_current { handle.slot } else { none }
}
