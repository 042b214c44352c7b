// The steps that find, make, resize and drop one block. None of them moves anything.

part of handleheap

// Returns the handle's entry, unless it has been freed. A larger heap's handle may be past the
// table.
fn HandleHeap.slot_of(self, handle: Handle) -> Slot? {
  claim if @region.has_table() {
    result == if @is_current(handle) { some(handle.slot) } else { none }
  }

  is_current = handle.slot < @region.table_size and @region.serial(handle.slot) == handle.serial
  if is_current { handle.slot } else { none }
}

fn HandleHeap.resident_slot(self, handle: Handle) -> Slot fails HandleError {
  slot = @slot_of(handle) else fail :freed
  if @region.has_state(slot, :dropped) { fail :empty }
  slot
}

fn HandleHeap.handle_of(self, slot: Slot) -> Handle {
  Handle { slot, serial: @region.serial(slot) }
}

// Makes a block at the start of the hole that follows owner.
fn HandleHeap.place(edit self, size: Size, owner: Slot) -> Handle {
  spec before = old self
  spec entries = before.entries()
  spec is_valid =
    before.is_valid() and is_resident(entries, owner) and before.first_vacant != no_slot

  require @region.get(owner, :hole) >= footprint_of(size)
  claim if is_valid { @is_valid() and @has_new_block(before, result, size) }
  claim if is_valid {
    every other: Handle { other == result or @block(other) == before.block(other) }
  }

  slot = @first_vacant
  prove if is_valid { is_vacant(entries, slot) }
  @first_vacant = @region.get(slot, :next)
  @vacant = proof_only(@vacant[..max(@vacant.size - 1, 0)])
  @serial += 1
  proof if is_valid {
    layout.adding_keeps_ring(entries, @arena().size, slot, owner, size, @serial)
  }

  address = @region.end(owner)
  footprint = footprint_of(size)
  hole = @holes.remove(edit @region, owner)
  @region.set_serial(slot, @serial)
  @region.set(slot, :address, address)
  @region.set(slot, :size, size)
  @region.set_state(slot, :kept)
  proof if is_valid {
    prove @entries() == with_block(entries, slot, owner, size, @serial)
    @holes.ignore_edit(with_hole(entries, owner, 0), @entries(), @arena())
  }

  spec unlisted = @arena()
  @holes.add(edit @region, slot, hole - footprint)
  spec listed = self
  @region.link(slot, owner)
  @region.clear(address, footprint)
  @free_bytes -= footprint
  proof if is_valid {
    @holes.ignore_edit(listed.entries(), @entries(), listed.arena())
    @holes.ignore_write(@entries(), slot, listed.arena(), @arena())
    layout.write_spares_other_blocks(@entries(), slot, listed.arena(), @arena())
    layout.filling_keeps_list(entries, @entries(), slot, before.vacant)
    span_is_zero(@arena(), address, size)
    prove keeps_contents(entries, before.arena(), unlisted)
    prove keeps_contents(entries, unlisted, listed.arena())
    prove keeps_contents(entries, listed.arena(), @arena())
  }

  Handle { slot, serial: @serial }
}

// Writes one block's bytes over those of another of the same size.
fn HandleHeap.copy_contents(edit self, from: Handle, to: Handle) {
  spec before = old self
  spec is_valid = before.is_valid()
    and before.block(from).status == :resident
    and before.block(to).status == :resident
    and before.block(from).size() == before.block(to).size()

  claim if is_valid {
    @is_valid()
      and @block(to) == Block { ..before.block(to), bytes: before.block(from).bytes }
      and @leaves_others(before, to)
  }

  proof if is_valid {
    block_has_its_size(before, from)
    block_has_its_size(before, to)
  }

  source = @region.get(from.slot, :address)
  target = @region.get(to.slot, :address)
  size = @region.get(from.slot, :size)
  @region.copy_bytes(source, target, size)
  proof if is_valid {
    @holes.ignore_write(@entries(), to.slot, before.arena(), @arena())
    layout.write_spares_other_blocks(@entries(), to.slot, before.arena(), @arena())
    span_is_copied(before.arena(), source, @arena(), target, size, size)
  }
}

// Resizes a block where it is.
fn HandleHeap.set_size(edit self, slot: Slot, size: Size) {
  spec before = old self
  spec entries = before.entries()
  spec is_valid = before.is_valid() and is_resident(entries, slot) and slot != origin

  require footprint_of(size) <= @region.capacity(slot)
  claim if is_valid { @is_laid_out() and @has_resized(before, slot, size) }

  proof if is_valid {
    layout.resizing_keeps_ring(entries, @arena().size, slot, size)
  }

  old_size = Int(@region.get(slot, :size))
  extra = footprint_of(size) - @region.footprint(slot)
  hole = @holes.remove(edit @region, slot)
  @region.set(slot, :size, size)
  spec unlisted = @arena()
  proof if is_valid {
    prove with_hole(@entries(), slot, hole - extra) == layout.with_size(entries, slot, size)
    @holes.ignore_edit(with_hole(entries, slot, 0), @entries(), @arena())
  }

  @holes.add(edit @region, slot, hole - extra)
  @free_bytes -= extra
  spec listed = self

  // This takes in the old padding, which may have bytes from before the block shrank.
  if size > old_size {
    @region.clear(@region.get(slot, :address) + old_size, size - old_size)
  }

  proof if is_valid {
    resizing_keeps_contents(before, unlisted, listed, self, slot, size)
  }
}

// Adds a block's memory, and the hole after it, to the hole before it.
fn HandleHeap.release(edit self, slot: Slot) {
  spec entries = old @entries()
  spec is_valid =
    (old self).is_laid_out() and is_resident(entries, slot) and entries[slot].pins == 0

  claim if is_valid {
    @is_laid_out()
      and @entries() == absorbed(entries, slot)
      and keeps_contents(@entries(), old @arena(), @arena())
  }

  spec arena = @arena()
  proof if is_valid { absorbing_keeps_ring(entries, arena.size, slot) }
  previous = @region.get(slot, :previous)
  below = @holes.remove(edit @region, previous)
  above = @holes.remove(edit @region, slot)
  spec without_holes = @entries()
  spec unlisted = @arena()
  footprint = @drop(slot)
  proof if is_valid {
    emptying_keeps_apart(without_holes, arena.size, slot)
    @holes.ignore_edit(without_holes, @entries(), @arena())
    prove with_hole(@entries(), previous, below + footprint + above) == absorbed(entries, slot)
    prove keeps_contents(without_holes, arena, unlisted)
    prove keeps_contents(absorbed(entries, slot), arena, unlisted)
  }

  @holes.add(edit @region, previous, below + footprint + above)
}

// Empties a block's handle, and returns the bytes that this frees.
fn HandleHeap.drop(edit self, slot: Slot) -> Int {
  require not @region.is_pinned(slot)
  claim if has_neighbors(old @entries(), slot) {
    @entries() == emptied(old @entries(), slot)
      and @arena() == old @arena()
      and result == (old @entries())[slot].footprint()
      and @free_bytes == old @free_bytes + result
  }

  footprint = @region.footprint(slot)
  @region.unlink(slot)
  @region.set_state(slot, :dropped)
  @free_bytes += footprint
  footprint
}
