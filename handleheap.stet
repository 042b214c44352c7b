// A heap of movable blocks in one fixed region of memory.
//
// Callers hold handles, which name entries in a table at the start of the region. When no hole fits
// a request, the heap slides blocks together between the pinned ones. Only if that isn't enough
// does it drop blocks that are marked discardable.
//
// This file has the public calls and their claims. The claims' terms are in heap/terms.stet, and
// the steps that the calls take are in heap/room.stet, heap/moves.stet and heap/blocks.stet.

pub module

part heap/blocks, heap/messages, heap/moves, heap/room, heap/terms
part proofs/handleheap, proofs/resizing, proofs/sliding

import ./entries {
  Entry, Region, Slot, arena_has_spans, blank_entry, entry_size, footprint_of, grain, has_neighbors,
  is_copy, is_zero, linked, no_slot, origin, rounded, same_outside, span, span_is_copied,
  span_is_zero, unlinked, with_field, writes_past_table, zeros_are_blank,
}
import ./growth
import ./holes { Holes }
import ./layout {
  absorbed, absorbing_keeps_ring, emptied, emptying_keeps_apart, free_total, has_same_layout,
  is_apart, is_in_ring, is_relinked, is_resident, is_ring, is_vacant, is_write_to_block,
  keeps_contents, lists_vacant, lowered, only_moves, same_layout_keeps_ring, shifted,
  vacating_keeps_list, with_block, with_hole,
}
import ./plans { has_no_victims, holds_victims, only_condemns, unmarked }
import ./runs { NewBlock, Run }
import ./stretches { has_no_hole, is_in_run, is_reached, is_run, lacks_room, ring_is_in_order }

pub type State = entries.State

// The table holds an address in 32 bits, and a count of pins in 16.
pub const max_region_size = 0xffff_ffff
pub const max_pins = 0xffff

// Refers to a block. Nothing ties it to one heap, so use it only with the heap that it came from.
pub type Handle { slot: Slot, serial: u64 } where slot % entry_size == 0 and serial > 0

Handle is Equal

// A handle is empty once its block has been dropped, and stays so until it's freed.
pub type Status = resident | empty | freed

// Something that was done to a block to make room.
pub type Change = moved(Move) | dropped(Handle)

// The addresses are offsets in the region.
pub data Move { handle: Handle, size: Int, from: Int, to: Int }

// It's unique because a copy would be a second region, which the same handles would fit.
pub unique type HandleHeap {
  region: Region,
  holes: Holes,
  first_vacant: Slot,
  // The vacant entries, ending with the first. It takes no memory.
  vacant: ProofOnly<List<Int>>,
  // The last block's serial. At a billion blocks a second, it would last for 500 years.
  serial: u64,
  // The bytes that no block takes up, whether or not they could be brought together.
  pub readonly free_bytes: Int,
}
  claim every pub method except [bytes] {
    if (old self).is_valid() { @is_valid() }
  }

pub type SetupError = region_too_large | table_does_not_fit
pub type AllocationError = no_room | no_handles
pub type ResizeError = no_room | freed | empty
pub type DuplicateError = no_room | no_handles | freed | empty
pub type HandleError = freed | empty | pinned | not_pinned | too_many_pins

// Makes a heap in a region of this many bytes. The table takes 32 of them for each handle, and 32
// more, and the rest are for blocks.
pub fn HandleHeap.new(region_size: Size, max_handles: Size) -> HandleHeap fails SetupError {
  claim fails == (region_size >= 1 << 32 or region_size < 32 * (max_handles + 1))
  claim if succeeds {
    result.is_valid() and every handle: Handle { result.status(handle) == :freed }
  }

  // The region is of the size that was asked for, and all but the table is free.
  claim if succeeds {
    result.memory().size == region_size
      and result.free_bytes == (region_size - 32 * (max_handles + 1)) / 8 * 8
  }

  if region_size > max_region_size { fail :region_too_large }
  table_size = (max_handles + 1) * entry_size
  if table_size > region_size { fail :table_does_not_fit }

  var region = Region { bytes: List.filled(region_size, u8(0)), table_size }, first_vacant = no_slot
  proof zeros_are_blank(region)
  for number in reverse 1..max_handles + 1 {
    invariant region.entries().size == table_size and region.arena().size == region_size
    invariant is_chained_from(region.entries(), number * entry_size)
    invariant first_vacant == if number > max_handles { no_slot } else { number * entry_size }

    slot = u32(number * entry_size)
    region.set(slot, :next, first_vacant)
    first_vacant = slot
  }

  free_bytes = (region_size - table_size) / grain * grain
  region.set(origin, :address, table_size)
  region.set_pins(origin, 1)
  var holes = Holes.new()
  proof holes.start_empty(region.entries(), region.arena())
  prove is_ring(with_hole(region.entries(), origin, free_bytes), region_size)
  prove free_total(region.entries()) == 0
  holes.add(edit region, origin, free_bytes)
  proof new_table_is_listed(region.entries(), max_handles)
  HandleHeap {
    region,
    holes,
    first_vacant,
    vacant: proof_only(new_stack(max_handles)),
    serial: 0,
    free_bytes,
  }
}

// Returns the handle of a new block, which is full of zeros. Calls `report` for each block that it
// moves or drops to make room, in the order of their addresses. If it fails, nothing has changed.
pub fn HandleHeap.allocate(edit self, size: Size, report: fn(Change) = ignore) -> Handle
    fails AllocationError {
  spec before = old self
  spec is_valid = before.is_valid()

  claim if fails { identical(self, before) }
  claim if is_valid and succeeds { @has_new_block(before, result, size) }

  // Pinned blocks never move.
  claim if is_valid {
    every handle: Handle {
      before.block(handle).pins == 0 or @block(handle) == before.block(handle)
    }
  }

  // Every other handle has the bytes that it had, or else was discardable and is now empty.
  claim if is_valid and succeeds {
    every other: Handle {
      other == result or @block(other).follows(before.block(other))
    }
  }

  // Nothing is dropped if sliding within one stretch would do.
  claim if is_valid and succeeds and before.can_slide_for(size) {
    every other: Handle {
      other == result or @block(other).status == before.block(other).status
    }
  }

  // Nothing moves if a hole fits.
  claim if is_valid and succeeds and before.has_hole(size) {
    every other: Handle { other == result or @block(other) == before.block(other) }
  }

  // It's only refused if there's no way to meet it.
  claim if is_valid and fails :no_room { not before.can_drop_for(size) }
  claim if is_valid { (fails :no_handles) == not before.has_vacant_entry() }

  if @first_vacant == no_slot { fail :no_handles }
  owner = @make_hole(size, spared: none, report) else fail :no_room
  @place(size, owner)
}

// Gives back a handle, and its block if it isn't empty. The handle never finds anything again. A
// pinned block is refused, since whoever pinned it may still be using its address.
pub fn HandleHeap.free(edit self, handle: Handle) fails HandleError {
  claim fails == ((old self).status(handle) == :freed or (old @region).is_pinned(handle.slot))
  claim if fails { identical(self, old self) }
  claim if succeeds and (old self).is_valid() {
    @block(handle) == Block {} and @leaves_others(old self, handle)
  }

  spec before = self
  slot = @slot_of(handle) else fail :freed
  if @region.is_pinned(slot) { fail :pinned }
  if not @region.has_state(slot, :dropped) { @release(slot) }
  spec released = self
  @region.set_serial(slot, 0)
  @region.set(slot, :next, @first_vacant)
  @first_vacant = slot
  @vacant = proof_only(@vacant + [Int(slot)])
  proof if before.is_valid() {
    if is_resident(before.entries(), slot) {
      absorbing_keeps_ring(before.entries(), before.arena().size, slot)
    }

    keeps_layout(released, self)
    vacating_keeps_list(before.entries(), @entries(), before.first_vacant, before.vacant, slot)
  }
}

// Returns the block's own bytes, so "if edit heap.bytes(handle) is some(bytes)" can change them in
// place. Returns none if the block has been dropped or freed.
pub fn HandleHeap.bytes(self, handle: Handle) -> edit [u8]? {
  slot = @resident_slot(handle) catch _ { return none }
  address = Int(@region.get(slot, :address))
  @region.bytes[address..address + @region.get(slot, :size)]
}

pub fn HandleHeap.status(self, handle: Handle) -> Status {
  slot = @slot_of(handle) else return :freed
  if @region.has_state(slot, :dropped) { :empty } else { :resident }
}

// Returns where the block is now, as an offset in the region.
pub fn HandleHeap.address(self, handle: Handle) -> Int? {
  slot = @resident_slot(handle) catch _ { return none }
  Int(@region.get(slot, :address))
}

// Returns the whole region to read, for code that knows a pinned block only by its address.
pub fn HandleHeap.memory(self) -> [u8] { @region.bytes }

// Keeps a block where it is until it's unpinned, and returns its address. Pins are counted, so two
// parts of a program can each pin the same block.
pub fn HandleHeap.pin(edit self, handle: Handle) -> Int fails HandleError {
  spec was = (old self).block(handle)

  claim if fails { identical(self, old self) }
  claim if (old self).is_valid() { fails == (was.status != :resident or was.pins == 65_535) }

  claim if succeeds and (old self).is_valid() {
    was.address == result
      and @block(handle) == Block { ..was, pins: was.pins + 1 }
      and @leaves_others(old self, handle)
  }

  spec before = self
  slot = @resident_slot(handle)
  pins = @region.pins(slot)
  if pins == max_pins { fail :too_many_pins }
  @region.set_pins(slot, pins + 1)
  proof if before.is_valid() { pins_and_marks_change_nothing_else(before, self, handle) }
  @region.get(slot, :address)
}

// Undoes one call of `pin`.
pub fn HandleHeap.unpin(edit self, handle: Handle) fails HandleError {
  spec was = (old self).block(handle)

  claim if fails { identical(self, old self) }
  claim if (old self).is_valid() { fails == (was.pins == 0) }
  claim if succeeds and (old self).is_valid() {
    @block(handle) == Block { ..was, pins: was.pins - 1 } and @leaves_others(old self, handle)
  }

  spec before = self
  slot = @resident_slot(handle)
  pins = @region.pins(slot)
  if pins == 0 { fail :not_pinned }
  @region.set_pins(slot, pins - 1)
  proof if before.is_valid() { pins_and_marks_change_nothing_else(before, self, handle) }
}

// Says whether the heap may drop a block to make room, at any time when it isn't pinned.
pub fn HandleHeap.set_discardable(edit self, handle: Handle, is_discardable: Bool)
    fails HandleError {
  claim fails == ((old self).status(handle) != :resident)
  claim if fails { identical(self, old self) }
  claim if succeeds and (old self).is_valid() {
    @block(handle) == Block { ..(old self).block(handle), is_discardable }
      and @leaves_others(old self, handle)
  }

  spec before = self
  slot = @resident_slot(handle)
  @region.set_state(slot, if is_discardable { :discardable } else { :kept })
  proof if before.is_valid() { pins_and_marks_change_nothing_else(before, self, handle) }
}

// Changes a block's size. It keeps its handle, its pins, its mark and as many of its bytes as fit,
// and any new ones are zeros. Calls `report` for each block that it moves or drops, this one
// included, in the order of their old addresses. If it fails, nothing has changed.
pub fn HandleHeap.resize(edit self, handle: Handle, size: Size, report: fn(Change) = ignore)
    fails ResizeError {
  spec before = old self
  spec is_valid = before.is_valid()
  spec was = before.block(handle)

  claim if fails { identical(self, before) }
  claim @serial == before.serial
  claim if is_valid and succeeds { @block(handle).is_resized(was, size) }

  // Pinned blocks never move, and that goes for this one too.
  claim if is_valid {
    every pinned: Handle {
      before.block(pinned).pins == 0 or @block(pinned).address == before.block(pinned).address
    }
  }

  // Every other handle has the bytes that it had, or else was discardable and is now empty.
  claim if is_valid and succeeds {
    every other: Handle {
      other == handle or @block(other).follows(before.block(other))
    }
  }

  // Nothing moves if its own space and its hole are enough, as they are whenever it shrinks.
  claim if is_valid
      and was.status == :resident
      and (rounded(size) <= was.footprint() or before.fits_in_place(handle, size)) {
    succeeds
      and @block(handle).address == was.address
      and @leaves_others(before, handle)
      and @free_bytes == before.free_bytes + was.footprint() - rounded(size)
  }

  // Nothing is dropped if sliding would do.
  claim if is_valid and before.can_grow(handle, size, none) {
    succeeds and every other: Handle { @block(other).status == before.block(other).status }
  }

  // It's only refused if there's no way to meet it.
  claim if is_valid and fails :no_room { not before.can_grow(handle, size, :discardable) }
  claim (fails :freed) == (before.status(handle) == :freed)
  claim (fails :empty) == (before.status(handle) == :empty)

  slot = @slot_of(handle) else fail :freed
  if @region.has_state(slot, :dropped) { fail :empty }
  proof if is_valid { block_has_its_size(before, handle) }
  need = footprint_of(size)
  if need > @region.capacity(slot) { @make_room_after(slot, need, report) }
  spec roomy = self
  prove if is_valid {
    @is_valid() and @block(handle).follows(was) and @block(handle).status == :resident
  }

  @set_size(slot, size)
  proof if is_valid { resizing_keeps_blocks(roomy, self, handle, size) }
}

// Returns the handle of a new block with the same bytes, which has no pins and isn't discardable.
// Makes room and calls `report` as `allocate` does, except that the original is never dropped. It
// may be moved. If it fails, nothing has changed.
pub fn HandleHeap.duplicate(edit self, handle: Handle, report: fn(Change) = ignore) -> Handle
    fails DuplicateError {
  spec before = old self
  spec is_valid = before.is_valid()
  spec was = before.block(handle)

  claim if fails { identical(self, before) }
  claim if is_valid and succeeds {
    @has_new_handle(before, result)
      and @block(result)
        == Block { status: :resident, address: @block(result).address, bytes: was.bytes }
  }

  // The original may move, but it keeps its bytes, its pins and its mark.
  claim if is_valid and succeeds {
    @block(handle) == Block { ..was, address: @block(handle).address }
  }

  claim if is_valid and succeeds { @has_made_room(before, result, was.size()) }

  // It's only refused if there's no way to meet it.
  claim (fails :freed) == (before.status(handle) == :freed)
  claim (fails :empty) == (before.status(handle) == :empty)
  claim if is_valid {
    (fails :no_handles) == (was.status == :resident and not before.has_vacant_entry())
  }

  claim if is_valid and fails :no_room { not before.can_drop_others_for(handle, was.size()) }

  slot = @slot_of(handle) else fail :freed
  if @region.has_state(slot, :dropped) { fail :empty }
  proof if is_valid { block_has_its_size(before, handle) }
  if @first_vacant == no_slot { fail :no_handles }
  size = @region.get(slot, :size)
  owner = @make_hole(size, spared: slot, report) else fail :no_room
  twin = @place(size, owner)
  @copy_contents(handle, twin)
  twin
}

// The report for a caller who doesn't need one, since handles follow their blocks anyway.
pub fn ignore(_change: Change) {}
