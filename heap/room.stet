// Makes room for a block, by asking plans.stet or growth.stet what to do and then doing it.

part of handleheap

// Allocates as if one block weren't discardable.
fn HandleHeap.allocate_sparing(edit self, spared: Handle, size: Size, report: fn(Change)) -> Handle
    fails DuplicateError {
  spec before = old self
  spec was = before.block(spared)
  spec is_valid = before.is_valid() and was.status == :resident

  claim if fails {
    identical(self, before) and ((fails :no_room) or (fails :no_handles))
  }

  claim if is_valid and succeeds {
    @is_valid()
      and @has_new_block(before, result, size)
      and @has_made_room(before, result, size)
      and @block(spared).status == :resident
  }

  claim if is_valid and fails :no_room { not before.can_drop_others_for(spared, size) }
  claim if is_valid { (fails :no_handles) == not before.has_vacant_entry() }

  slot = spared.slot
  is_discardable = @region.has_state(slot, :discardable)
  if is_discardable { @region.set_state(slot, :kept) }
  spec unmarked = self
  proof if is_valid { unmarking_keeps_room(before, unmarked, spared, size) }
  added = @allocate(size, report) catch e {
    if is_discardable { @region.set_state(slot, :discardable) }
    match e {
      :no_room => fail :no_room
      :no_handles => fail :no_handles
    }
  }

  spec allocated = self
  if is_discardable { @region.set_state(slot, :discardable) }
  proof if is_valid { pins_and_marks_change_nothing_else(allocated, self, spared) }
  added
}

// Moves and drops blocks so that the growing one and its hole come to at least `need` bytes.
fn HandleHeap.make_room_after(edit self, growing: Slot, need: Int, report: fn(Change))
    fails ResizeError {
  spec before = old self
  spec entries = before.entries()
  spec is_valid = before.is_valid()
    and is_resident(entries, growing)
    and need > entries[growing].footprint() + entries[growing].hole

  claim if fails { (fails :no_room) and identical(self, before) }
  claim if is_valid and fails { not growth.can_grow(entries, growing, need, :discardable) }
  claim if is_valid and succeeds {
    @is_valid() and is_resident(@entries(), growing) and @follows(before)
  }

  claim if is_valid and growth.can_grow(entries, growing, need, none) {
    succeeds and @drops_nothing(before)
  }

  proof if is_valid { ring_is_in_order(entries, @arena().size) }
  run = growth.plan(edit @region, @holes, growing, need) else fail :no_room
  spec planned = self
  proof if is_valid { plan_keeps_layout(before, planned) }
  margin = growth.margin(@region, growing, need, run)
  @report_growth(growing, run, margin, report)
  if growing == run.anchor {
    @slide_up(growing, run.last, margin)
    proof if is_valid { slide_keeps_blocks(before, planned, self, run) }
    return
  }

  is_among = @region.is_among(growing, run.anchor, run.last)
  proof if is_valid and is_among { among_is_reached(@entries(), @arena().size, run, growing) }
  owner = if is_among { @slide_apart(growing, run) } else { @slide(run, ignore) }
  spec slid = self
  proof if is_valid {
    slide_keeps_blocks(before, planned, slid, run)
    prove is_resident(@entries(), growing), @entries()[growing].pins == 0
  }

  @move_to_hole(growing, owner, margin)
  proof if is_valid { move_keeps_blocks(before, slid, self, growing) }
}

// Reports what `make_room_after` is about to do. That can't report as it goes, since it doesn't
// move the blocks in the order of their addresses.
fn HandleHeap.report_growth(self, growing: Slot, run: Run, margin: Int, report: fn(Change)) {
  start = @region.end(run.anchor)

  // If the growing block is outside the run, it's the last to be copied into it.
  arrival = start + run.copied - @region.footprint(growing) + margin
  if @region.end(growing) < start { report(:moved(@move_of(growing, arrival))) }

  var slot = run.anchor, to = start
  while slot != run.last {
    // All of the run's free bytes but the margin end up just after the growing block.
    if slot == growing { to += @region.limit(run.last) - start - run.copied - margin }
    slot = @region.get(slot, :next)
    if slot == growing { to += margin }
    if @region.has_state(slot, :condemned) {
      report(:dropped(@handle_of(slot)))
    } else {
      report(:moved(@move_of(slot, to)))
      to += @region.footprint(slot)
    }
  }

  if @region.end(growing) > @region.end(run.last) { report(:moved(@move_of(growing, arrival))) }
}
