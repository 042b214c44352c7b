// The steps that move blocks: first a whole run, and then one block.

part of handleheap

// Drops a run's condemned blocks and slides the others down to its anchor. Returns the owner of the
// hole that this leaves.
//
// For speed, this carries one growing hole along the run in `gap`, and lists it at the end. Calling
// `release` and `shift`, as `slide_up` does, would list and unlist a hole again for every block.
fn HandleHeap.slide(edit self, run: Run, report: fn(Change)) -> Slot {
  spec before = old self
  spec is_valid = before.is_laid_out() and is_run(before.entries(), run.anchor, run.last)

  claim if is_valid {
    @is_laid_out() and is_resident(@entries(), result) and @has_slid(before, run)
  }

  var owner = run.anchor, slot = run.anchor, gap = @holes.remove(edit @region, run.anchor)
  proof if is_valid { slide_starts(before, self, run, gap) }
  while slot != run.last {
    invariant if is_valid { @is_sliding(before, run, slot, owner, gap) }

    spec start = self
    spec passed = slot
    proof if is_valid { slide_has_next(before, start, run, passed, owner, gap) }
    slot = @region.get(owner, :next)
    hole = @holes.remove(edit @region, slot)
    spec unlisted = self
    if @region.has_state(slot, :condemned) {
      spec old_gap = gap
      gap += @drop(slot)
      proof if is_valid {
        slide_drops(before, start, unlisted, self, run, passed, owner, old_gap)
      }

      report(:dropped(@handle_of(slot)))
    } else {
      if gap == 0 { panic("a run has no block that would stay where it is") }
      move = @move_of(slot, @region.get(slot, :address) - gap)
      @copy_block(slot, move.to)
      report(:moved(move))
      proof if is_valid {
        slide_moves(before, start, unlisted, self, run, passed, owner, gap)
      }

      owner = slot
    }

    gap += hole
  }

  spec slid = self
  @holes.add(edit @region, owner, gap)
  proof if is_valid { slide_ends(before, slid, self, run, owner, gap) }
  owner
}

// Drops the condemned blocks after `anchor`, up to `last`, and slides the others up together until
// they end at `upper_end`.
fn HandleHeap.slide_up(edit self, anchor: Slot, last: Slot, upper_end: Int) {
  spec before = old self
  spec entries = before.entries()
  spec is_valid = before.is_laid_out() and is_run(entries, anchor, last)

  claim if is_valid {
    @is_laid_out() and is_slid_up(entries, @entries(), anchor, last) and @has_contents_of(before)
  }

  var slot = last, gap = @region.limit(last) - upper_end
  while slot != anchor {
    invariant if is_valid { @is_laid_out() and @has_contents_of(before) }
    invariant if is_valid {
      is_reached(entries, anchor, last, slot) and is_slid_up(entries, @entries(), slot, last)
    }

    spec start = self
    proof if is_valid {
      sliding_up_goes_on(entries, @entries(), @arena().size, anchor, last, slot, gap)
    }

    previous = @region.get(slot, :previous)
    if @region.has_state(slot, :condemned) {
      @release(slot)
      proof if is_valid { releasing_keeps_contents(before, start, self, slot) }
    } else {
      @shift(slot, Size(@region.get(slot, :hole) - gap))
      gap = 0
    }

    slot = previous
  }
}

// Drops a run's condemned blocks, and slides the others away from the growing one, which stays for
// now. Returns the owner of the hole that this leaves below it.
fn HandleHeap.slide_apart(edit self, growing: Slot, run: Run, upper_end: Int) -> Slot {
  spec before = old self
  spec is_valid = before.is_laid_out()
    and is_run(before.entries(), run.anchor, run.last)
    and is_in_run(before.entries(), run.anchor, run.last, growing)
    and not before.entries()[growing].is_in(:condemned)

  claim if is_valid {
    @is_laid_out() and is_resident(@entries(), result) and @has_slid(before, run)
  }

  @slide_up(growing, run.last, upper_end)
  spec raised = self
  proof if is_valid {
    lower_part_stays(before.entries(), @entries(), @arena().size, run, growing)
  }

  owner = @slide(Run { ..run, last: @region.get(growing, :previous) }, ignore)
  proof if is_valid {
    parts_make_a_slide(before.entries(), raised.entries(), @entries(), @arena().size, run, growing)
  }

  owner
}

// Moves a block to an address in the hole that follows owner, wherever that is.
fn HandleHeap.move_to_hole(edit self, slot: Slot, owner: Slot, to: Int) {
  spec before = old self
  spec entries = before.entries()
  spec is_valid = before.is_laid_out() and before.may_move(slot) and is_resident(entries, owner)

  claim if is_valid {
    @is_laid_out() and only_moves(entries, @entries(), slot) and @has_contents_of(before)
  }

  if owner == @region.get(slot, :previous) {
    @shift(slot, to - @region.get(slot, :address))
  } else {
    @move_past_others(slot, owner, margin: to - @region.end(owner))
  }
}

// Moves a block up into its own hole, or by a negative distance down into the hole before it.
fn HandleHeap.shift(edit self, slot: Slot, distance: Int) {
  spec before = old self
  spec entries = before.entries()
  spec is_valid = before.is_laid_out() and is_resident(entries, slot) and slot != origin

  require distance % grain == 0 and distance <= @region.get(slot, :hole)
  require distance + @region.get(@region.get(slot, :previous), :hole) >= 0
  claim if is_valid {
    @is_laid_out()
      and @entries() == shifted(entries, slot, distance)
      and only_moves(entries, @entries(), slot)
      and @has_contents_of(before)
  }

  proof if is_valid {
    layout.shifting_keeps_ring(entries, @arena().size, slot, distance)
  }

  previous = @region.get(slot, :previous)
  below = @take_hole(previous)
  above = @take_hole(slot)
  prove if is_valid { @may_copy(slot, entries[slot].address + distance) }
  @copy_block(slot, @region.get(slot, :address) + distance)
  prove if is_valid { @has_contents_of(before) }
  @give_hole(previous, below + distance)
  @give_hole(slot, above - distance)
}

// Moves a block to `margin` bytes past the start of a hole that isn't beside it, which changes the
// order of the blocks. Its old place joins the holes that were on each side of it.
fn HandleHeap.move_past_others(edit self, slot: Slot, owner: Slot, margin: Int) {
  spec before = old self
  spec entries = before.entries()
  spec is_valid = before.is_laid_out()
    and is_resident(entries, slot)
    and is_resident(entries, owner)
    and slot != origin
    and owner != entries[slot].previous

  require owner != slot and margin % grain == 0
  require 0 <= margin <= @region.get(owner, :hole) - @region.footprint(slot)
  claim if is_valid {
    @is_laid_out() and only_moves(entries, @entries(), slot) and @has_contents_of(before)
  }

  proof if is_valid {
    layout.transfer_keeps_ring(entries, @arena().size, slot, owner, margin)
  }

  previous = @region.get(slot, :previous)
  vacated = @region.get(previous, :hole) + @region.capacity(slot)
  rest = @region.get(owner, :hole) - margin - @region.footprint(slot)
  @copy_to_hole(slot, owner, margin)
  spec moved = self
  @give_hole(previous, vacated)
  spec left = self
  @give_hole(owner, margin)
  spec spaced = self
  @give_hole(slot, rest)
  proof if is_valid {
    contents_carry_over(before, moved, left)
    contents_carry_over(before, left, spaced)
    contents_carry_over(before, spaced, self)
  }
}

// Copies a block into `owner`'s hole, and puts it after `owner` in the ring. That changes three
// holes: the two beside the block, and `owner`'s. This takes them away, and `move_past_others`
// gives them back at their new sizes. They're two functions only to keep each one's proof short.
fn HandleHeap.copy_to_hole(edit self, slot: Slot, owner: Slot, margin: Int) {
  spec before = old self
  spec entries = before.entries()
  spec is_valid = before.is_laid_out() and layout.may_transfer(entries, slot, owner, margin)

  claim if is_valid {
    @entries() == layout.relinked(entries, slot, owner, margin)
      and @holes.lists_all(@entries(), @arena())
      and @has_contents_of(before)
  }

  proof if is_valid {
    layout.transfer_keeps_ring(entries, @arena().size, slot, owner, margin)
  }

  _ = @take_hole(@region.get(slot, :previous))
  spec first = self
  _ = @take_hole(slot)
  spec second = self
  _ = @take_hole(owner)
  spec unlisted = self
  prove if is_valid { @may_copy(slot, entries[owner].end() + margin) }
  @copy_block(slot, @region.end(owner) + margin)
  spec copied = self
  prove if is_valid {
    @entries() == layout.copied_to_hole(entries, slot, owner, margin)
  }

  @region.unlink(slot)
  @region.link(slot, owner)
  proof if is_valid {
    prove @entries() == layout.relinked(entries, slot, owner, margin)
    relinking_keeps_contents(copied, self)
    contents_carry_over(before, first, second)
    contents_carry_over(before, second, unlisted)
    contents_carry_over(before, unlisted, copied)
    contents_carry_over(before, copied, self)
  }
}

// Copies a block to a new address, which mustn't be in any hole that's still listed. Every move
// ends here, and it's the caller that mends the holes and the ring.
fn HandleHeap.copy_block(edit self, slot: Slot, to: Int) {
  spec before = old self
  spec from = Int(before.region.get(slot, :address))
  spec size = Int(before.region.get(slot, :size))
  spec is_valid = before.may_copy(slot, to)

  require not @region.is_pinned(slot)
  claim if to >= Int(slot) + entry_size {
    @memory()[to..to + size] == before.memory()[from..from + size]
  }

  claim if is_resident(before.entries(), slot)
      and slot != origin
      and min(from, to) >= @entries().size {
    @has_moved(before, slot, from - to)
  }

  claim if is_valid {
    @entries() == with_field(before.entries(), slot, :address, to)
      and @holes.lists_all(@entries(), @arena())
      and @has_contents_of(before)
  }

  @region.copy_bytes(@region.get(slot, :address), to, footprint_of(@region.get(slot, :size)))
  @region.set(slot, :address, to)
  proof if is_valid { copying_keeps_contents(before, self, slot, to) }
}

// The report of a move that hasn't been made yet.
fn HandleHeap.move_of(self, slot: Slot, to: Int) -> Move {
  Move {
    handle: @handle_of(slot),
    size: @region.get(slot, :size),
    from: @region.get(slot, :address),
    to,
  }
}

// These two are just `Holes.remove` and `Holes.add`. They're here for the proofs of the moves
// above, which need to know what those calls do to the whole heap.
inline fn HandleHeap.take_hole(edit self, owner: Slot) -> Int {
  spec before = old self
  spec entries = before.entries()

  claim if before.holes.lists_all(entries, before.arena()) and is_resident(entries, owner) {
    result == entries[owner].hole and @has_changed_hole(before, owner, 0)
  }

  @holes.remove(edit @region, owner)
}

inline fn HandleHeap.give_hole(edit self, owner: Slot, size: Int) {
  spec before = old self
  spec entries = before.entries()
  spec is_valid = before.holes.lists_all(entries, before.arena())
    and is_resident(entries, owner)
    and entries[owner].hole == 0
    and is_apart(with_hole(entries, owner, size), before.arena().size)

  claim if is_valid { @has_changed_hole(before, owner, size) }

  @holes.add(edit @region, owner, size)
}
