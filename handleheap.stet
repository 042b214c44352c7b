// A heap of movable blocks in one fixed region of memory.
//
// Callers hold handles, which name entries in a table at the start of the region. When no hole fits
// a request, the heap slides blocks together between the pinned ones. Only if that isn't enough
// does it drop blocks that are marked discardable.

pub module

part proofs/handleheap, proofs/resizing, proofs/sliding

import ./entries {
  Entry, Region, Slot, arena_has_spans, blank_entry, entry_size, footprint_of, grain, has_neighbors,
  is_copy, is_zero, linked, no_slot, origin, rounded, same_outside, span, span_is_copied,
  span_is_zero, unlinked, with_field, writes_past_table, zeros_are_blank,
}
import ./growth
import ./holes { Holes }
import ./layout {
  absorbed, absorbing_keeps_ring, emptied, emptying_keeps_apart, free_total, has_same_layout,
  is_apart, is_in_ring, is_relinked, is_resident, is_ring, is_vacant, is_write_to_block,
  keeps_contents, lists_vacant, lowered, only_moves, same_layout_keeps_ring, shifted,
  vacating_keeps_list, with_block, with_hole,
}
import ./plans { NewBlock, Run, has_no_victims, holds_victims, only_condemns }
import ./stretches { has_no_hole, is_in_run, is_reached, is_run, lacks_room, ring_is_in_order }

pub type State = entries.State

// The table holds an address in 32 bits, and a count of pins in 16.
pub const max_region_size = 0xffff_ffff
pub const max_pins = 0xffff

// Refers to a block. Nothing ties it to one heap, so use it only with the heap that it came from.
pub type Handle { slot: Slot, serial: u64 } where slot % entry_size == 0 and serial > 0

Handle is Equal

// A handle is empty once its block has been dropped, and stays so until it's freed.
pub type Status = resident | empty | freed

// Something that was done to a block to make room.
pub type Change = moved(Move) | dropped(Handle)

// The addresses are offsets in the region.
pub data Move { handle: Handle, size: Int, from: Int, to: Int }

// It's unique because a copy would be a second region, which the same handles would fit.
pub unique type HandleHeap {
  region: Region,
  holes: Holes,
  first_vacant: Slot,
  // The vacant entries, ending with the first. It takes no memory.
  vacant: ProofOnly<List<Int>>,
  // The last block's serial. At a billion blocks a second, it would last for 500 years.
  serial: u64,
  // The bytes that no block takes up, whether or not they could be brought together.
  pub readonly free_bytes: Int,
}
  claim every pub method except [bytes] {
    if (old self).is_valid() { @is_valid() }
  }

pub type SetupError = region_too_large | table_does_not_fit
pub type AllocationError = no_room | no_handles
pub type ResizeError = no_room | freed | empty
pub type DuplicateError = no_room | no_handles | freed | empty
pub type HandleError = freed | empty | pinned | not_pinned | too_many_pins

SetupError is Shown {
  fn text(self) -> Text {
    match self {
      :region_too_large => "a region has to be smaller than 4 GiB"
      :table_does_not_fit => "the region is too small for a table of that many handles"
    }
  }
}

AllocationError is Shown {
  fn text(self) -> Text {
    match self {
      :no_room => "the heap can't make room for a block of that size"
      :no_handles => "all of the heap's max_handles handles are in use"
    }
  }
}

ResizeError is Shown {
  fn text(self) -> Text {
    match self {
      :no_room => AllocationError.no_room.text()
      :freed => HandleError.freed.text()
      :empty => HandleError.empty.text()
    }
  }
}

DuplicateError is Shown {
  fn text(self) -> Text {
    match self {
      :no_room => AllocationError.no_room.text()
      :no_handles => AllocationError.no_handles.text()
      :freed => HandleError.freed.text()
      :empty => HandleError.empty.text()
    }
  }
}

HandleError is Shown {
  fn text(self) -> Text {
    match self {
      :freed => "the block has been freed"
      :empty => "the block has been dropped"
      :pinned => "the block is pinned"
      :not_pinned => "the block isn't pinned"
      :too_many_pins => "the block already has {max_pins} pins"
    }
  }
}

// Makes a heap in a region of this many bytes. The table takes 32 of them for each handle, and 32
// more, and the rest are for blocks.
pub fn HandleHeap.new(region_size: Size, max_handles: Size) -> HandleHeap fails SetupError {
  claim fails == (region_size >= 1 << 32 or region_size < 32 * (max_handles + 1))
  claim if succeeds {
    result.is_valid() and every handle: Handle { result.status(handle) == :freed }
  }

  // The region is of the size that was asked for, and all but the table is free.
  claim if succeeds {
    result.memory().size == region_size
      and result.free_bytes == (region_size - 32 * (max_handles + 1)) / 8 * 8
  }

  if region_size > max_region_size { fail :region_too_large }
  table_size = (max_handles + 1) * entry_size
  if table_size > region_size { fail :table_does_not_fit }

  var region = Region { bytes: List.filled(region_size, u8(0)), table_size }, first_vacant = no_slot
  proof zeros_are_blank(region)
  for number in reverse 1..max_handles + 1 {
    invariant region.entries().size == table_size and region.arena().size == region_size
    invariant is_chained_from(region.entries(), number * entry_size)
    invariant first_vacant == if number > max_handles { no_slot } else { number * entry_size }

    slot = u32(number * entry_size)
    region.set(slot, :next, first_vacant)
    first_vacant = slot
  }

  free_bytes = (region_size - table_size) / grain * grain
  region.set(origin, :address, table_size)
  region.set_pins(origin, 1)
  var holes = Holes.new()
  proof holes.start_empty(region.entries(), region.arena())
  prove is_ring(with_hole(region.entries(), origin, free_bytes), region_size)
  prove free_total(region.entries()) == 0
  holes.add(edit region, origin, free_bytes)
  proof new_table_is_listed(region.entries(), max_handles)
  HandleHeap {
    region,
    holes,
    first_vacant,
    vacant: proof_only(new_stack(max_handles)),
    serial: 0,
    free_bytes,
  }
}

// Returns the handle of a new block, which is full of zeros. Calls `report` for each block that it
// moves or drops to make room, in the order of their addresses. If it fails, nothing has changed.
pub fn HandleHeap.allocate(edit self, size: Size, report: fn(Change) = ignore) -> Handle
    fails AllocationError {
  spec before = old self
  spec is_valid = before.is_valid()

  claim if fails { identical(self, before) }
  claim if is_valid and succeeds { @has_new_block(before, result, size) }

  // Pinned blocks never move.
  claim if is_valid {
    every handle: Handle {
      before.block(handle).pins == 0 or @block(handle) == before.block(handle)
    }
  }

  // Every other handle has the bytes that it had, or else was discardable and is now empty.
  claim if is_valid and succeeds {
    every other: Handle {
      other == result or @block(other).follows(before.block(other))
    }
  }

  // Nothing is dropped if sliding within one stretch would do.
  claim if is_valid and succeeds and before.can_slide_for(size) {
    every other: Handle {
      other == result or @block(other).status == before.block(other).status
    }
  }

  // Nothing moves if a hole fits.
  claim if is_valid and succeeds and before.has_hole(size) {
    every other: Handle { other == result or @block(other) == before.block(other) }
  }

  // It's only refused if there's no way to meet it.
  claim if is_valid and fails :no_room { not before.can_drop_for(size) }
  claim if is_valid { (fails :no_handles) == not before.has_vacant_entry() }

  if @first_vacant == no_slot { fail :no_handles }
  need = footprint_of(size)
  request = NewBlock { footprint: need }
  proof if is_valid { ring_is_in_order(@entries(), @arena().size) }
  var sliding: Run? = none
  if need <= @free_bytes {
    if @holes.find(@region, u32(need)) is some(owner) { return @place(size, owner) }
    sliding = plans.cheapest_slide(@region, request)
  }

  proof if is_valid and need > @free_bytes { stretches.room_is_free(@entries(), need) }

  run = sliding else plans.condemn_cheapest(edit @region, request) else fail :no_room
  spec planned = self
  proof if is_valid { plan_keeps_layout(before, planned) }
  owner = @slide(run, report)
  proof if is_valid { slide_keeps_blocks(before, planned, self, run) }
  @place(size, owner)
}

// The report for a caller who doesn't need one, since handles follow their blocks anyway.
pub fn ignore(_change: Change) {}

// Drops a run's condemned blocks and slides the others down to its anchor. Returns the owner of the
// hole that this leaves.
fn HandleHeap.slide(edit self, run: Run, report: fn(Change)) -> Slot {
  spec before = old self
  spec is_valid = before.is_laid_out() and is_run(before.entries(), run.anchor, run.last)

  claim if is_valid {
    @is_laid_out() and is_resident(@entries(), result) and @has_slid(before, run)
  }

  var owner = run.anchor, slot = run.anchor, gap = @holes.remove(edit @region, run.anchor)
  proof if is_valid { slide_starts(before, self, run, gap) }
  while slot != run.last {
    invariant if is_valid { @is_sliding(before, run, slot, owner, gap) }

    spec start = self
    spec passed = slot
    proof if is_valid { slide_has_next(before, start, run, passed, owner, gap) }
    slot = @region.get(owner, :next)
    hole = @holes.remove(edit @region, slot)
    spec unlisted = self
    if @region.has_state(slot, :condemned) {
      spec old_gap = gap
      gap += @drop(slot)
      proof if is_valid {
        slide_drops(before, start, unlisted, self, run, passed, owner, old_gap)
      }

      report(:dropped(@handle_of(slot)))
    } else {
      report(:moved(@move_down(slot, gap)))
      proof if is_valid {
        slide_moves(before, start, unlisted, self, run, passed, owner, gap)
      }

      owner = slot
    }

    gap += hole
  }

  spec slid = self
  @holes.add(edit @region, owner, gap)
  proof if is_valid { slide_ends(before, slid, self, run, owner, gap) }
  owner
}

// Empties a block's handle, and returns the bytes that this frees.
fn HandleHeap.drop(edit self, slot: Slot) -> Int {
  require not @region.is_pinned(slot)
  claim if has_neighbors(old @entries(), slot) {
    @entries() == emptied(old @entries(), slot)
      and @arena() == old @arena()
      and result == (old @entries())[slot].footprint()
      and @free_bytes == old @free_bytes + result
  }

  footprint = @region.footprint(slot)
  @region.unlink(slot)
  @region.set_state(slot, :dropped)
  @free_bytes += footprint
  footprint
}

// A block moves down, and never as far as its own entry.
fn HandleHeap.move_down(edit self, slot: Slot, distance: Int) -> Move {
  require not @region.is_pinned(slot)
  require 0 < distance <= Int(@region.get(slot, :address)) - (Int(slot) + entry_size)
  claim @memory()[result.to..result.to + result.size]
    == (old self).memory()[result.from..result.from + result.size]
  claim if is_resident(old @entries(), slot)
      and slot != origin
      and (old @entries())[slot].address - distance >= @entries().size {
    @has_moved(old self, slot, distance)
  }

  from = Int(@region.get(slot, :address))
  to = from - distance
  size = @region.get(slot, :size)
  @region.copy_bytes(from, to, footprint_of(size))
  @region.set(slot, :address, to)
  Move { handle: @handle_of(slot), size, from, to }
}

// Makes a block at the start of the hole that follows owner.
fn HandleHeap.place(edit self, size: Size, owner: Slot) -> Handle {
  spec before = old self
  spec entries = before.entries()
  spec is_valid =
    before.is_valid() and is_resident(entries, owner) and before.first_vacant != no_slot

  require @region.get(owner, :hole) >= footprint_of(size)
  claim if is_valid { @is_valid() and @has_new_block(before, result, size) }
  claim if is_valid {
    every other: Handle { other == result or @block(other) == before.block(other) }
  }

  slot = @first_vacant
  prove if is_valid { is_vacant(entries, slot) }
  @first_vacant = @region.get(slot, :next)
  @vacant = proof_only(@vacant[..max(@vacant.size - 1, 0)])
  @serial += 1
  proof if is_valid {
    layout.adding_keeps_ring(entries, @arena().size, slot, owner, size, @serial)
  }

  address = @region.end(owner)
  footprint = footprint_of(size)
  hole = @holes.remove(edit @region, owner)
  @region.set_serial(slot, @serial)
  @region.set(slot, :address, address)
  @region.set(slot, :size, size)
  @region.set_state(slot, :kept)
  proof if is_valid {
    prove @entries() == with_block(entries, slot, owner, size, @serial)
    @holes.ignore_edit(with_hole(entries, owner, 0), @entries(), @arena())
  }

  spec unlisted = @arena()
  @holes.add(edit @region, slot, hole - footprint)
  spec listed = self
  @region.link(slot, owner)
  @region.clear(address, footprint)
  @free_bytes -= footprint
  proof if is_valid {
    @holes.ignore_edit(listed.entries(), @entries(), listed.arena())
    @holes.ignore_write(@entries(), slot, listed.arena(), @arena())
    layout.write_spares_other_blocks(@entries(), slot, listed.arena(), @arena())
    layout.filling_keeps_list(entries, @entries(), slot, before.vacant)
    span_is_zero(@arena(), address, size)
    prove keeps_contents(entries, before.arena(), unlisted)
    prove keeps_contents(entries, unlisted, listed.arena())
    prove keeps_contents(entries, listed.arena(), @arena())
  }

  Handle { slot, serial: @serial }
}

// Returns the handle of a new block with the same bytes, which has no pins and isn't discardable.
// Makes room and calls `report` as `allocate` does, except that the original is never dropped. It
// may be moved. If it fails, nothing has changed.
pub fn HandleHeap.duplicate(edit self, handle: Handle, report: fn(Change) = ignore) -> Handle
    fails DuplicateError {
  spec before = old self
  spec is_valid = before.is_valid()
  spec was = before.block(handle)

  claim if fails { identical(self, before) }
  claim if is_valid and succeeds {
    @has_new_handle(before, result)
      and @block(result)
        == Block { status: :resident, address: @block(result).address, bytes: was.bytes }
  }

  // The original may move, but it keeps its bytes, its pins and its mark.
  claim if is_valid and succeeds {
    @block(handle) == Block { ..was, address: @block(handle).address }
  }

  claim if is_valid and succeeds { @has_made_room(before, result, was.size()) }

  // It's only refused if there's no way to meet it.
  claim (fails :freed) == (before.status(handle) == :freed)
  claim (fails :empty) == (before.status(handle) == :empty)
  claim if is_valid {
    (fails :no_handles) == (was.status == :resident and not before.has_vacant_entry())
  }

  claim if is_valid and fails :no_room { not before.can_drop_others_for(handle, was.size()) }

  slot = @slot_of(handle) else fail :freed
  if @region.has_state(slot, :dropped) { fail :empty }
  proof if is_valid { block_has_its_size(before, handle) }
  twin = @allocate_sparing(handle, @region.get(slot, :size), report)
  @copy_contents(handle, twin)
  twin
}

// Allocates as if one block weren't discardable.
fn HandleHeap.allocate_sparing(edit self, spared: Handle, size: Size, report: fn(Change)) -> Handle
    fails DuplicateError {
  spec before = old self
  spec was = before.block(spared)
  spec is_valid = before.is_valid() and was.status == :resident

  claim if fails {
    identical(self, before) and ((fails :no_room) or (fails :no_handles))
  }

  claim if is_valid and succeeds {
    @is_valid()
      and @has_new_block(before, result, size)
      and @has_made_room(before, result, size)
      and @block(spared).status == :resident
  }

  claim if is_valid and fails :no_room { not before.can_drop_others_for(spared, size) }
  claim if is_valid { (fails :no_handles) == not before.has_vacant_entry() }

  slot = spared.slot
  is_discardable = @region.has_state(slot, :discardable)
  if is_discardable { @region.set_state(slot, :kept) }
  spec unmarked = self
  proof if is_valid { unmarking_keeps_room(before, unmarked, spared, size) }
  added = @allocate(size, report) catch e {
    if is_discardable { @region.set_state(slot, :discardable) }
    match e {
      :no_room => fail :no_room
      :no_handles => fail :no_handles
    }
  }

  spec allocated = self
  if is_discardable { @region.set_state(slot, :discardable) }
  proof if is_valid { pins_and_marks_change_nothing_else(allocated, self, spared) }
  added
}

// Writes one block's bytes over those of another of the same size.
fn HandleHeap.copy_contents(edit self, from: Handle, to: Handle) {
  spec before = old self
  spec is_valid = before.is_valid()
    and before.block(from).status == :resident
    and before.block(to).status == :resident
    and before.block(from).size() == before.block(to).size()

  claim if is_valid {
    @is_valid()
      and @block(to) == Block { ..before.block(to), bytes: before.block(from).bytes }
      and @leaves_others(before, to)
  }

  proof if is_valid {
    block_has_its_size(before, from)
    block_has_its_size(before, to)
  }

  source = @region.get(from.slot, :address)
  target = @region.get(to.slot, :address)
  size = @region.get(from.slot, :size)
  @region.copy_bytes(source, target, size)
  proof if is_valid {
    @holes.ignore_write(@entries(), to.slot, before.arena(), @arena())
    layout.write_spares_other_blocks(@entries(), to.slot, before.arena(), @arena())
    span_is_copied(before.arena(), source, @arena(), target, size, size)
  }
}

// Changes a block's size. It keeps its handle, its pins, its mark and as many of its bytes as fit,
// and any new ones are zeros. Calls `report` for each block that it moves or drops, this one
// included, in the order of their old addresses. If it fails, nothing has changed.
pub fn HandleHeap.resize(edit self, handle: Handle, size: Size, report: fn(Change) = ignore)
    fails ResizeError {
  spec before = old self
  spec is_valid = before.is_valid()
  spec was = before.block(handle)

  claim if fails { identical(self, before) }
  claim @serial == before.serial
  claim if is_valid and succeeds { @block(handle).is_resized(was, size) }

  // Pinned blocks never move, and that goes for this one too.
  claim if is_valid {
    every pinned: Handle {
      before.block(pinned).pins == 0 or @block(pinned).address == before.block(pinned).address
    }
  }

  // Every other handle has the bytes that it had, or else was discardable and is now empty.
  claim if is_valid and succeeds {
    every other: Handle {
      other == handle or @block(other).follows(before.block(other))
    }
  }

  // Nothing moves if its own space and its hole are enough, as they are whenever it shrinks.
  claim if is_valid
      and was.status == :resident
      and (rounded(size) <= was.footprint() or before.fits_in_place(handle, size)) {
    succeeds
      and @block(handle).address == was.address
      and @leaves_others(before, handle)
      and @free_bytes == before.free_bytes + was.footprint() - rounded(size)
  }

  // Nothing is dropped if sliding would do.
  claim if is_valid and before.can_grow(handle, size, none) {
    succeeds and every other: Handle { @block(other).status == before.block(other).status }
  }

  // It's only refused if there's no way to meet it.
  claim if is_valid and fails :no_room { not before.can_grow(handle, size, :discardable) }
  claim (fails :freed) == (before.status(handle) == :freed)
  claim (fails :empty) == (before.status(handle) == :empty)

  slot = @slot_of(handle) else fail :freed
  if @region.has_state(slot, :dropped) { fail :empty }
  proof if is_valid { block_has_its_size(before, handle) }
  need = footprint_of(size)
  if need > @region.capacity(slot) { @make_room_after(slot, need, report) }
  spec roomy = self
  prove if is_valid {
    @is_valid() and @block(handle).follows(was) and @block(handle).status == :resident
  }

  @set_size(slot, size)
  proof if is_valid { resizing_keeps_blocks(roomy, self, handle, size) }
}

// Moves and drops blocks so that the growing one and its hole come to at least `need` bytes.
fn HandleHeap.make_room_after(edit self, growing: Slot, need: Int, report: fn(Change))
    fails ResizeError {
  spec before = old self
  spec entries = before.entries()
  spec is_valid = before.is_valid()
    and is_resident(entries, growing)
    and need > entries[growing].footprint() + entries[growing].hole

  claim if fails { (fails :no_room) and identical(self, before) }
  claim if is_valid and fails { not growth.can_grow(entries, growing, need, :discardable) }
  claim if is_valid and succeeds {
    @is_valid() and is_resident(@entries(), growing) and @follows(before)
  }

  claim if is_valid and growth.can_grow(entries, growing, need, none) {
    succeeds and @drops_nothing(before)
  }

  proof if is_valid { ring_is_in_order(entries, @arena().size) }
  run = growth.plan(edit @region, @holes, growing, need) else fail :no_room
  spec planned = self
  proof if is_valid { plan_keeps_layout(before, planned) }
  margin = growth.margin(@region, growing, need, run)
  @report_growth(growing, run, margin, report)
  if growing == run.anchor {
    @slide_up(growing, run.last, margin)
    proof if is_valid { slide_keeps_blocks(before, planned, self, run) }
    return
  }

  is_among = @region.is_among(growing, run.anchor, run.last)
  proof if is_valid and is_among { among_is_reached(@entries(), @arena().size, run, growing) }
  owner = if is_among { @slide_apart(growing, run) } else { @slide(run, ignore) }
  spec slid = self
  proof if is_valid {
    slide_keeps_blocks(before, planned, slid, run)
    prove is_resident(@entries(), growing), @entries()[growing].pins == 0
  }

  @move_to_hole(growing, owner, margin)
  proof if is_valid { move_keeps_blocks(before, slid, self, growing) }
}

// Reports what `make_room_after` is about to do. That can't report as it goes, since it doesn't
// move the blocks in the order of their addresses.
fn HandleHeap.report_growth(self, growing: Slot, run: Run, margin: Int, report: fn(Change)) {
  start = @region.end(run.anchor)

  // If the growing block is outside the run, it's the last to be copied into it.
  arrival = start + run.copied - @region.footprint(growing) + margin
  if @region.end(growing) < start { report(:moved(@move_of(growing, arrival))) }

  var slot = run.anchor, to = start
  while slot != run.last {
    // All of the run's free bytes but the margin end up just after the growing block.
    if slot == growing { to += @region.limit(run.last) - start - run.copied - margin }
    slot = @region.get(slot, :next)
    if slot == growing { to += margin }
    if @region.has_state(slot, :condemned) {
      report(:dropped(@handle_of(slot)))
    } else {
      report(:moved(@move_of(slot, to)))
      to += @region.footprint(slot)
    }
  }

  if @region.end(growing) > @region.end(run.last) { report(:moved(@move_of(growing, arrival))) }
}

fn HandleHeap.move_of(self, slot: Slot, to: Int) -> Move {
  Move {
    handle: @handle_of(slot),
    size: @region.get(slot, :size),
    from: @region.get(slot, :address),
    to,
  }
}

// Drops a run's condemned blocks, and slides the others away from the growing one, which stays for
// now. Returns the owner of the hole that this leaves below it.
fn HandleHeap.slide_apart(edit self, growing: Slot, run: Run) -> Slot {
  spec before = old self
  spec is_valid = before.is_laid_out()
    and is_run(before.entries(), run.anchor, run.last)
    and is_in_run(before.entries(), run.anchor, run.last, growing)
    and not before.entries()[growing].is_in(:condemned)

  claim if is_valid {
    @is_laid_out() and is_resident(@entries(), result) and @has_slid(before, run)
  }

  @slide_up(growing, run.last, margin: 0)
  spec raised = self
  proof if is_valid {
    lower_part_stays(before.entries(), @entries(), @arena().size, run, growing)
  }

  owner = @slide(Run { ..run, last: @region.get(growing, :previous) }, ignore)
  proof if is_valid {
    parts_make_a_slide(before.entries(), raised.entries(), @entries(), @arena().size, run, growing)
  }

  owner
}

// Drops the condemned blocks after `anchor`, and slides the others up until they end `margin` bytes
// short of the end of `last`'s hole.
fn HandleHeap.slide_up(edit self, anchor: Slot, last: Slot, margin: Int) {
  spec before = old self
  spec entries = before.entries()
  spec is_valid = before.is_laid_out() and is_run(entries, anchor, last)

  claim if is_valid {
    @is_laid_out() and is_slid_up(entries, @entries(), anchor, last) and @has_contents_of(before)
  }

  var slot = last, gap = margin
  while slot != anchor {
    invariant if is_valid { @is_laid_out() and @has_contents_of(before) }
    invariant if is_valid {
      is_reached(entries, anchor, last, slot) and is_slid_up(entries, @entries(), slot, last)
    }

    spec start = self
    proof if is_valid {
      sliding_up_goes_on(entries, @entries(), @arena().size, anchor, last, slot, gap)
    }

    previous = @region.get(slot, :previous)
    if @region.has_state(slot, :condemned) {
      @release(slot)
      proof if is_valid { releasing_keeps_contents(before, start, self, slot) }
    } else {
      @shift(slot, Size(@region.get(slot, :hole) - gap))
      gap = 0
    }

    slot = previous
  }
}

// Moves a block up into its own hole, or by a negative distance down into the hole before it.
fn HandleHeap.shift(edit self, slot: Slot, distance: Int) {
  spec before = old self
  spec entries = before.entries()
  spec is_valid = before.is_laid_out() and is_resident(entries, slot) and slot != origin

  require distance % grain == 0 and distance <= @region.get(slot, :hole)
  require distance + @region.get(@region.get(slot, :previous), :hole) >= 0
  claim if is_valid {
    @is_laid_out()
      and @entries() == shifted(entries, slot, distance)
      and only_moves(entries, @entries(), slot)
      and @has_contents_of(before)
  }

  proof if is_valid {
    layout.shifting_keeps_ring(entries, @arena().size, slot, distance)
  }

  previous = @region.get(slot, :previous)
  below = @take_hole(previous)
  above = @take_hole(slot)
  prove if is_valid { @may_copy(slot, entries[slot].address + distance) }
  @copy_block(slot, @region.get(slot, :address) + distance)
  prove if is_valid { @has_contents_of(before) }
  @give_hole(previous, below + distance)
  @give_hole(slot, above - distance)
}

// Moves a block to `margin` bytes past the start of the hole that follows owner, wherever that is.
fn HandleHeap.move_to_hole(edit self, slot: Slot, owner: Slot, margin: Int) {
  spec before = old self
  spec entries = before.entries()
  spec is_valid = before.is_valid()
    and is_resident(entries, slot)
    and is_resident(entries, owner)
    and entries[slot].pins == 0

  claim if is_valid {
    @is_laid_out() and only_moves(entries, @entries(), slot) and @has_contents_of(before)
  }

  if owner == @region.get(slot, :previous) {
    @shift(slot, margin - @region.get(owner, :hole))
  } else {
    @move_past_others(slot, owner, margin)
  }
}

// The same, where that changes the order of the blocks.
fn HandleHeap.move_past_others(edit self, slot: Slot, owner: Slot, margin: Int) {
  spec before = old self
  spec entries = before.entries()
  spec is_valid = before.is_laid_out()
    and is_resident(entries, slot)
    and is_resident(entries, owner)
    and slot != origin
    and owner != entries[slot].previous

  require owner != slot and margin % grain == 0
  require 0 <= margin <= @region.get(owner, :hole) - @region.footprint(slot)
  claim if is_valid {
    @is_laid_out() and only_moves(entries, @entries(), slot) and @has_contents_of(before)
  }

  proof if is_valid {
    layout.transfer_keeps_ring(entries, @arena().size, slot, owner, margin)
  }

  previous = @region.get(slot, :previous)
  vacated = @region.get(previous, :hole) + @region.capacity(slot)
  rest = @region.get(owner, :hole) - margin - @region.footprint(slot)
  @copy_to_hole(slot, owner, margin)
  spec moved = self
  @give_hole(previous, vacated)
  spec left = self
  @give_hole(owner, margin)
  spec spaced = self
  @give_hole(slot, rest)
  proof if is_valid {
    contents_carry_over(before, moved, left)
    contents_carry_over(before, left, spaced)
    contents_carry_over(before, spaced, self)
  }
}

// The first half of that, which takes away the holes that will change.
fn HandleHeap.copy_to_hole(edit self, slot: Slot, owner: Slot, margin: Int) {
  spec before = old self
  spec entries = before.entries()
  spec is_valid = before.is_laid_out() and layout.may_transfer(entries, slot, owner, margin)

  claim if is_valid {
    @entries() == layout.relinked(entries, slot, owner, margin)
      and @holes.lists_all(@entries(), @arena())
      and @has_contents_of(before)
  }

  proof if is_valid {
    layout.transfer_keeps_ring(entries, @arena().size, slot, owner, margin)
  }

  _ = @take_hole(@region.get(slot, :previous))
  spec first = self
  _ = @take_hole(slot)
  spec second = self
  _ = @take_hole(owner)
  spec unlisted = self
  prove if is_valid { @may_copy(slot, entries[owner].end() + margin) }
  @copy_block(slot, @region.end(owner) + margin)
  spec copied = self
  prove if is_valid {
    @entries() == layout.copied_to_hole(entries, slot, owner, margin)
  }

  @region.unlink(slot)
  @region.link(slot, owner)
  proof if is_valid {
    prove @entries() == layout.relinked(entries, slot, owner, margin)
    relinking_keeps_contents(copied, self)
    contents_carry_over(before, first, second)
    contents_carry_over(before, second, unlisted)
    contents_carry_over(before, unlisted, copied)
    contents_carry_over(before, copied, self)
  }
}

// These two say of the whole heap what `Holes.remove` and `Holes.add` do.
inline fn HandleHeap.take_hole(edit self, owner: Slot) -> Int {
  spec before = old self
  spec entries = before.entries()

  claim if before.holes.lists_all(entries, before.arena()) and is_resident(entries, owner) {
    result == entries[owner].hole and @has_changed_hole(before, owner, 0)
  }

  @holes.remove(edit @region, owner)
}

inline fn HandleHeap.give_hole(edit self, owner: Slot, size: Int) {
  spec before = old self
  spec entries = before.entries()
  spec is_valid = before.holes.lists_all(entries, before.arena())
    and is_resident(entries, owner)
    and entries[owner].hole == 0
    and is_apart(with_hole(entries, owner, size), before.arena().size)

  claim if is_valid { @has_changed_hole(before, owner, size) }

  @holes.add(edit @region, owner, size)
}

// Gives a block a new address, which mustn't be in any hole that's still listed.
fn HandleHeap.copy_block(edit self, slot: Slot, to: Int) {
  spec before = old self
  spec wanted = with_field(before.entries(), slot, :address, to)
  spec is_valid = before.may_copy(slot, to)

  require not @region.is_pinned(slot)
  claim if is_valid {
    @entries() == wanted and @holes.lists_all(wanted, @arena()) and @has_contents_of(before)
  }

  @region.copy_bytes(@region.get(slot, :address), to, @region.footprint(slot))
  @region.set(slot, :address, to)
  proof if is_valid { copying_keeps_contents(before, self, slot, to) }
}

// Resizes a block where it is.
fn HandleHeap.set_size(edit self, slot: Slot, size: Size) {
  spec before = old self
  spec entries = before.entries()
  spec is_valid = before.is_valid() and is_resident(entries, slot) and slot != origin

  require footprint_of(size) <= @region.capacity(slot)
  claim if is_valid { @is_laid_out() and @has_resized(before, slot, size) }

  proof if is_valid {
    layout.resizing_keeps_ring(entries, @arena().size, slot, size)
  }

  old_size = Int(@region.get(slot, :size))
  extra = footprint_of(size) - @region.footprint(slot)
  hole = @holes.remove(edit @region, slot)
  @region.set(slot, :size, size)
  spec unlisted = @arena()
  proof if is_valid {
    prove with_hole(@entries(), slot, hole - extra) == layout.with_size(entries, slot, size)
    @holes.ignore_edit(with_hole(entries, slot, 0), @entries(), @arena())
  }

  @holes.add(edit @region, slot, hole - extra)
  @free_bytes -= extra
  spec listed = self

  // This takes in the old padding, which may have bytes from before the block shrank.
  if size > old_size {
    @region.clear(@region.get(slot, :address) + old_size, size - old_size)
  }

  proof if is_valid {
    resizing_keeps_contents(before, unlisted, listed, self, slot, size)
  }
}

// Gives back a handle, and its block if it isn't empty. The handle never finds anything again. A
// pinned block is refused, since whoever pinned it may still be using its address.
pub fn HandleHeap.free(edit self, handle: Handle) fails HandleError {
  claim fails == ((old self).status(handle) == :freed or (old @region).is_pinned(handle.slot))
  claim if fails { identical(self, old self) }
  claim if succeeds and (old self).is_valid() {
    @block(handle) == Block {} and @leaves_others(old self, handle)
  }

  spec before = self
  slot = @slot_of(handle) else fail :freed
  if @region.is_pinned(slot) { fail :pinned }
  if not @region.has_state(slot, :dropped) { @release(slot) }
  spec released = self
  @region.set_serial(slot, 0)
  @region.set(slot, :next, @first_vacant)
  @first_vacant = slot
  @vacant = proof_only(@vacant + [Int(slot)])
  proof if before.is_valid() {
    if is_resident(before.entries(), slot) {
      absorbing_keeps_ring(before.entries(), before.arena().size, slot)
    }

    keeps_layout(released, self)
    vacating_keeps_list(before.entries(), @entries(), before.first_vacant, before.vacant, slot)
  }
}

// Adds a block's memory, and the hole after it, to the hole before it.
fn HandleHeap.release(edit self, slot: Slot) {
  spec entries = old @entries()
  spec is_valid =
    (old self).is_laid_out() and is_resident(entries, slot) and entries[slot].pins == 0

  claim if is_valid {
    @is_laid_out()
      and @entries() == absorbed(entries, slot)
      and keeps_contents(@entries(), old @arena(), @arena())
  }

  spec arena = @arena()
  proof if is_valid { absorbing_keeps_ring(entries, arena.size, slot) }
  previous = @region.get(slot, :previous)
  before = @holes.remove(edit @region, previous)
  after = @holes.remove(edit @region, slot)
  spec without_holes = @entries()
  spec unlisted = @arena()
  footprint = @drop(slot)
  proof if is_valid {
    emptying_keeps_apart(without_holes, arena.size, slot)
    @holes.ignore_edit(without_holes, @entries(), @arena())
    prove with_hole(@entries(), previous, before + footprint + after) == absorbed(entries, slot)
    prove keeps_contents(without_holes, arena, unlisted)
    prove keeps_contents(absorbed(entries, slot), arena, unlisted)
  }

  @holes.add(edit @region, previous, before + footprint + after)
}

pub fn HandleHeap.status(self, handle: Handle) -> Status {
  slot = @slot_of(handle) else return :freed
  if @region.has_state(slot, :dropped) { :empty } else { :resident }
}

// Returns the block's own bytes, so "if edit heap.bytes(handle) is some(bytes)" can change them in
// place. Returns none if the block has been dropped or freed.
pub fn HandleHeap.bytes(self, handle: Handle) -> edit [u8]? {
  slot = @resident_slot(handle) catch _ { return none }
  address = Int(@region.get(slot, :address))
  @region.bytes[address..address + @region.get(slot, :size)]
}

// Returns where the block is now, as an offset in the region.
pub fn HandleHeap.address(self, handle: Handle) -> Int? {
  slot = @resident_slot(handle) catch _ { return none }
  Int(@region.get(slot, :address))
}

// Keeps a block where it is until it's unpinned, and returns its address. Pins are counted, so two
// parts of a program can each pin the same block.
pub fn HandleHeap.pin(edit self, handle: Handle) -> Int fails HandleError {
  spec was = (old self).block(handle)

  claim if fails { identical(self, old self) }
  claim if (old self).is_valid() { fails == (was.status != :resident or was.pins == 65_535) }

  claim if succeeds and (old self).is_valid() {
    was.address == result
      and @block(handle) == Block { ..was, pins: was.pins + 1 }
      and @leaves_others(old self, handle)
  }

  spec before = self
  slot = @resident_slot(handle)
  pins = @region.pins(slot)
  if pins == max_pins { fail :too_many_pins }
  @region.set_pins(slot, pins + 1)
  proof if before.is_valid() { pins_and_marks_change_nothing_else(before, self, handle) }
  @region.get(slot, :address)
}

// Undoes one call of `pin`.
pub fn HandleHeap.unpin(edit self, handle: Handle) fails HandleError {
  spec was = (old self).block(handle)

  claim if fails { identical(self, old self) }
  claim if (old self).is_valid() { fails == (was.pins == 0) }
  claim if succeeds and (old self).is_valid() {
    @block(handle) == Block { ..was, pins: was.pins - 1 } and @leaves_others(old self, handle)
  }

  spec before = self
  slot = @resident_slot(handle)
  pins = @region.pins(slot)
  if pins == 0 { fail :not_pinned }
  @region.set_pins(slot, pins - 1)
  proof if before.is_valid() { pins_and_marks_change_nothing_else(before, self, handle) }
}

// Says whether the heap may drop a block to make room, at any time when it isn't pinned.
pub fn HandleHeap.set_discardable(edit self, handle: Handle, is_discardable: Bool)
    fails HandleError {
  claim fails == ((old self).status(handle) != :resident)
  claim if fails { identical(self, old self) }
  claim if succeeds and (old self).is_valid() {
    @block(handle) == Block { ..(old self).block(handle), is_discardable }
      and @leaves_others(old self, handle)
  }

  spec before = self
  slot = @resident_slot(handle)
  @region.set_state(slot, if is_discardable { :discardable } else { :kept })
  proof if before.is_valid() { pins_and_marks_change_nothing_else(before, self, handle) }
}

// Returns the whole region to read, for code that knows a pinned block only by its address.
pub fn HandleHeap.memory(self) -> [u8] { @region.bytes }

fn HandleHeap.handle_of(self, slot: Slot) -> Handle {
  Handle { slot, serial: @region.serial(slot) }
}

fn HandleHeap.resident_slot(self, handle: Handle) -> Slot fails HandleError {
  slot = @slot_of(handle) else fail :freed
  if @region.has_state(slot, :dropped) { fail :empty }
  slot
}

// Returns the handle's entry, unless it has been freed. A larger heap's handle may be past the
// table.
fn HandleHeap.slot_of(self, handle: Handle) -> Slot? {
  claim if @region.has_table() {
    result == if @is_current(handle) { some(handle.slot) } else { none }
  }

  is_current = handle.slot < @region.table_size and @region.serial(handle.slot) == handle.serial
  if is_current { handle.slot } else { none }
}

// The claims above are in terms of these definitions, which are never compiled.

// A new heap is valid, and every call leaves it so. This isn't a claim on the type, because each
// program that writes to a block through `bytes` would have to prove that again.
pub spec fn HandleHeap.is_valid(self) -> Bool {
  @is_laid_out()
    and lists_vacant(@entries(), @first_vacant, @vacant)
    and every entry in @entries() { entry.serial <= @serial and not entry.is_in(:condemned) }
}

spec fn HandleHeap.is_laid_out(self) -> Bool {
  is_ring(@entries(), @arena().size)
    and @holes.lists_all(@entries(), @arena())
    and @free_bytes == free_total(@entries())
}

spec fn HandleHeap.entries(self) -> [Entry] { @region.entries() }
spec fn HandleHeap.arena(self) -> [u8] { @region.arena() }

spec fn HandleHeap.is_current(self, handle: Handle) -> Bool {
  handle.slot < @entries().size
    and @entries()[handle.slot].role != :padding
    and @entries()[handle.slot].serial == handle.serial
}

// All that there is to know about a handle.
pub spec data Block {
  status: Status = :freed,
  address: Int? = none,
  bytes: List<u8>? = none,
  pins: Int = 0,
  is_discardable: Bool = false,
}

// What making room may do to a block: move it, or drop it if it's discardable and not pinned.
pub spec fn Block.follows(self, was: Block) -> Bool {
  self == Block { ..was, address: @address }
    or (self == Block { status: :empty } and was.is_discardable and was.pins == 0)
}

// What a resize does to the block itself, which may also move.
pub spec fn Block.is_resized(self, was: Block, size: Int) -> Bool {
  bytes = was.bytes else return false
  self == Block { ..was, address: @address, bytes: cut_or_padded(bytes, size) }
}

pub spec fn Block.size(self) -> Int {
  bytes = @bytes else return 0
  bytes.size
}

pub spec fn Block.footprint(self) -> Int {
  bytes = @bytes else return 0
  rounded(bytes.size)
}

// The first `size` of these bytes, or all of them and then zeros.
pub spec fn cut_or_padded(bytes: [u8], size: Int) -> [u8] {
  opaque

  if size <= bytes.size {
    bytes[..max(size, 0)]
  } else {
    bytes + repeated_byte(0, size - bytes.size)
  }
}

pub spec fn HandleHeap.block(self, handle: Handle) -> Block {
  if not @is_current(handle) { return Block {} }
  entry = @entries()[handle.slot]
  if entry.is_in(:dropped) { return Block { status: :empty } }
  Block {
    status: :resident,
    address: entry.address,
    bytes: entry.contents(@arena()),
    pins: entry.pins,
    is_discardable: entry.is_in(:discardable),
  }
}

// So a claim about `block` is a claim about what a caller sees.
pub proof fn HandleHeap.shows_block(self, handle: Handle) {
  claim if @is_valid() {
    @status(handle) == @block(handle).status
      and @address(handle) == @block(handle).address
      and @bytes(handle) == @block(handle).bytes
  }

  if @is_current(handle) {
    arena_has_spans(@region, @entries()[handle.slot].address, @entries()[handle.slot].size)
  }
}

// Nothing has changed for any handle but this one.
pub spec fn HandleHeap.leaves_others(self, before: HandleHeap, handle: Handle) -> Bool {
  @serial == before.serial
    and every other: Handle { other == handle or @block(other) == before.block(other) }
}

// Whether this heap has given out the handle, which it may have taken back since.
pub spec fn HandleHeap.has_issued(self, handle: Handle) -> Bool { handle.serial <= @serial }

// The handle is one that nobody has had before.
pub spec fn HandleHeap.has_new_handle(self, before: HandleHeap, handle: Handle) -> Bool {
  @serial > before.serial and @has_issued(handle) and not before.has_issued(handle)
}

// The handle is new, and its block is all zeros.
pub spec fn HandleHeap.has_new_block(self, before: HandleHeap, handle: Handle, size: Int) -> Bool {
  @has_new_handle(before, handle)
    and size >= 0
    and @block(handle)
      == Block { status: :resident, address: @block(handle).address, bytes: repeated_byte(0, size) }
}

// What adding a block of this size may do to the others, which is what `allocate` claims.
pub spec fn HandleHeap.has_made_room(self, before: HandleHeap, added: Handle, size: Int) -> Bool {
  every other: Handle {
    was = before.block(other)
    now = @block(other)
    (other == added or now.follows(was))
      and (was.pins == 0 or now == was)
      and (other == added or not before.can_slide_for(size) or now.status == was.status)
      and (other == added or not before.has_hole(size) or now == was)
  }
}

pub spec fn HandleHeap.has_vacant_entry(self) -> Bool {
  any slot in 0..@entries().size { is_vacant(@entries(), slot) }
}

pub spec fn HandleHeap.has_hole(self, size: Int) -> Bool {
  not has_no_hole(@entries(), rounded(size), only: none)
}

// Whether some run of blocks with no pin in it has enough in the holes around and between them.
pub spec fn HandleHeap.can_slide_for(self, size: Int) -> Bool {
  not lacks_room(@entries(), rounded(size), none, only: none)
}

// The same, if the run's discardable blocks are counted too.
pub spec fn HandleHeap.can_drop_for(self, size: Int) -> Bool {
  not lacks_room(@entries(), rounded(size), :discardable, only: none)
}

// The same, if one block isn't counted, whatever its mark.
pub spec fn HandleHeap.can_drop_others_for(self, spared: Handle, size: Int) -> Bool {
  entry = @entries().get(spared.slot) else return false
  unmarked = @entries().with_item_at(spared.slot, entry.without_mark())
  not lacks_room(unmarked, rounded(size), :discardable, only: none)
}

pub spec fn HandleHeap.fits_in_place(self, handle: Handle, size: Int) -> Bool {
  entry = @entries().get(handle.slot) else return false
  rounded(size) <= entry.footprint() + entry.hole
}

// Whether sliding can give a block this size, among its neighbors or in a hole, if the other blocks
// in the state `victims` are dropped.
pub spec fn HandleHeap.can_grow(self, handle: Handle, size: Int, victims: State?) -> Bool {
  @block(handle).status == :resident
    and growth.can_grow(@entries(), handle.slot, rounded(size), victims)
}

// A handle that's still in use has been issued, so `allocate` won't return it again.
pub proof fn HandleHeap.knows_its_handles(self, handle: Handle) {
  claim if @is_valid() and @block(handle).status != :freed { @has_issued(handle) }
}

// With no pins, sliding can bring all of the free bytes together.
pub proof fn HandleHeap.can_slide_all(self, size: Int) {
  claim if @is_valid() and @has_no_pins() { @can_slide_for(size) == (@free_bytes >= rounded(size)) }

  if @is_valid() and @has_no_pins() {
    ring_is_in_order(@entries(), @arena().size)
    stretches.one_stretch_has_all(@entries(), rounded(size))
  }
}

// And a block can have all of them as well as its own.
pub proof fn HandleHeap.can_grow_by_all(self, handle: Handle, size: Int) {
  require @is_valid(), @has_no_pins(), @block(handle).status == :resident
  claim @can_grow(handle, size, none) == (rounded(size) <= @block(handle).footprint() + @free_bytes)

  growth.grows_by_all(@entries(), handle.slot, rounded(size))
}

pub spec fn HandleHeap.has_no_pins(self) -> Bool {
  every slot, entry in @entries() { slot == origin or entry.pins == 0 }
}
