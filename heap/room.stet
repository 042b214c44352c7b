// Makes room for a block, by asking plans.stet or growth.stet what to do and then doing it.

part of handleheap

// Returns the owner of a hole that fits a new block. If there's none, it slides blocks to make one,
// or else drops some too, but never `spared`. If even that won't do, it changes nothing.
inline fn HandleHeap.make_hole(edit self, size: Size, spared: Slot?, report: fn(Change)) -> Slot? {
  spec before = old self
  spec is_valid = before.is_valid() and is_resident(before.entries(), spared else origin)

  claim if result is none { identical(self, before) }
  claim if is_valid and result is none {
    lacks_room(unmarked(before.entries(), spared), rounded(size), :discardable, only: none)
  }

  claim if is_valid and result is some(owner) {
    @is_valid()
      and @follows(before)
      and @has_handles_of(before)
      and is_resident(@entries(), owner)
      and is_resident(@entries(), spared else origin)
  }

  claim if is_valid and before.can_slide_for(size) { @drops_nothing(before) }
  claim if is_valid and before.has_hole(size) { identical(self, before) }

  need = footprint_of(size)
  request = NewBlock { footprint: need }
  proof if is_valid { ring_is_in_order(@entries(), @arena().size) }
  var sliding: Run? = none
  if need <= @free_bytes {
    if @holes.find(@region, u32(need)) is some(owner) { return owner }
    sliding = plans.cheapest_slide(@region, request)
  }

  proof if is_valid and need > @free_bytes { stretches.room_is_free(@entries(), need) }

  run = sliding else plans.condemn_sparing(edit @region, request, spared) else return none
  spec planned = self
  proof if is_valid { plan_keeps_layout(before, planned) }
  owner = @slide(run, report)
  proof if is_valid { slide_keeps_blocks(before, planned, self, run) }
  owner
}

// Moves and drops blocks so that the growing one and its hole come to at least `need` bytes.
fn HandleHeap.make_room_after(edit self, growing: Slot, need: Int, report: fn(Change))
    fails ResizeError {
  spec before = old self
  spec entries = before.entries()
  spec is_valid = before.is_valid()
    and is_resident(entries, growing)
    and need > entries[growing].footprint() + entries[growing].hole

  claim if fails { (fails :no_room) and identical(self, before) }
  claim if is_valid and fails { not growth.can_grow(entries, growing, need, :discardable) }
  claim if is_valid and succeeds {
    @is_valid() and is_resident(@entries(), growing) and @follows(before)
  }

  claim if is_valid and growth.can_grow(entries, growing, need, none) {
    succeeds and @drops_nothing(before)
  }

  proof if is_valid { ring_is_in_order(entries, @arena().size) }
  run = growth.plan(edit @region, @holes, growing, need) else fail :no_room
  spec planned = self
  proof if is_valid { plan_keeps_layout(before, planned) }
  margin = growth.margin(@region, growing, need, run)
  @report_growth(growing, run, margin, report)
  if growing == run.anchor {
    @slide_up(growing, run.last, margin)
    proof if is_valid { slide_keeps_blocks(before, planned, self, run) }
    return
  }

  is_among = @region.is_among(growing, run.anchor, run.last)
  proof if is_valid and is_among { among_is_reached(@entries(), @arena().size, run, growing) }
  owner = if is_among { @slide_apart(growing, run) } else { @slide(run, ignore) }
  spec slid = self
  proof if is_valid {
    slide_keeps_blocks(before, planned, slid, run)
    prove is_resident(@entries(), growing), @entries()[growing].pins == 0
  }

  @move_to_hole(growing, owner, margin)
  proof if is_valid { move_keeps_blocks(before, slid, self, growing) }
}

// Reports what `make_room_after` is about to do. That can't report as it goes, since it doesn't
// move the blocks in the order of their addresses.
fn HandleHeap.report_growth(self, growing: Slot, run: Run, margin: Int, report: fn(Change)) {
  start = @region.end(run.anchor)

  // If the growing block is outside the run, it's the last to be copied into it.
  arrival = start + run.copied - @region.footprint(growing) + margin
  if @region.end(growing) < start { report(:moved(@move_of(growing, arrival))) }

  var slot = run.anchor, to = start
  while slot != run.last {
    // All of the run's free bytes but the margin end up just after the growing block.
    if slot == growing { to += @region.limit(run.last) - start - run.copied - margin }
    slot = @region.get(slot, :next)
    if slot == growing { to += margin }
    if @region.has_state(slot, :condemned) {
      report(:dropped(@handle_of(slot)))
    } else {
      report(:moved(@move_of(slot, to)))
      to += @region.footprint(slot)
    }
  }

  if @region.end(growing) > @region.end(run.last) { report(:moved(@move_of(growing, arrival))) }
}
