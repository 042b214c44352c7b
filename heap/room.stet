// Makes room for a block, by asking plans.stet or growth.stet what to do and then doing it.

part of handleheap

// Returns the owner of a hole that fits a new block. If there's none, it slides blocks to make one,
// or else drops some too, but never `spared`. If even that won't do, it changes nothing.
inline fn HandleHeap.make_hole(edit self, size: Size, spared: Slot?, report: fn(Change)) -> Slot? {
  spec before = old self
  spec is_valid = before.is_valid() and is_resident(before.entries(), spared else origin)

  claim if result is none { identical(self, before) }
  claim if is_valid and result is none {
    lacks_room(unmarked(before.entries(), spared), rounded(size), :discardable, only: none)
  }

  claim if is_valid and result is some(owner) {
    @is_valid()
      and @follows(before)
      and @has_handles_of(before)
      and is_resident(@entries(), owner)
      and is_resident(@entries(), spared else origin)
  }

  claim if is_valid and before.can_slide_for(size) { @drops_nothing(before) }
  claim if is_valid and before.has_hole(size) { identical(self, before) }

  need = footprint_of(size)
  request = NewBlock { footprint: need }
  proof if is_valid { ring_is_in_order(@entries(), @arena().size) }
  var sliding: Run? = none
  if need <= @free_bytes {
    if @holes.find(@region, u32(need)) is some(owner) { return owner }
    sliding = plans.cheapest_slide(@region, request)
  }

  proof if is_valid and need > @free_bytes { stretches.room_is_free(@entries(), need) }

  run = sliding else plans.condemn_sparing(edit @region, request, spared) else return none
  spec planned = self
  proof if is_valid { plan_keeps_layout(before, planned) }
  owner = @slide(run, report)
  proof if is_valid {
    slide_rearranges(planned, self, run)
    rearranging_keeps_blocks(before, planned, self)
  }

  owner
}

// Moves and drops blocks so that the growing one and its hole come to at least `need` bytes.
fn HandleHeap.make_room_after(edit self, growing: Slot, need: Int, report: fn(Change))
    fails ResizeError {
  spec before = old self
  spec entries = before.entries()
  spec is_valid = before.is_valid()
    and is_resident(entries, growing)
    and need > entries[growing].footprint() + entries[growing].hole

  claim if fails { (fails :no_room) and identical(self, before) }
  claim if is_valid and fails { not growth.can_grow(entries, growing, need, :discardable) }
  claim if is_valid and succeeds {
    @is_valid() and is_resident(@entries(), growing) and @follows(before)
  }

  claim if is_valid and growth.can_grow(entries, growing, need, none) {
    succeeds and @drops_nothing(before)
  }

  proof if is_valid { ring_is_in_order(entries, @arena().size) }
  run = growth.plan(edit @region, @holes, growing, need) else fail :no_room
  spec planned = self
  proof if is_valid { plan_keeps_layout(before, planned) }
  way = growth.way_of(@region, growing, run)
  margin = growth.margin(@region, growing, need, run, way)
  match way {
    :push_up => @push_up(run, margin, report)
    :spread_out => @spread_out(growing, run, margin, report)
    :move_away => @move_away(growing, run, margin, report)
  }

  proof if is_valid { rearranging_keeps_blocks(before, planned, self) }
}

// The three ways to grow follow. A run's lower blocks are those before the growing one, and its
// upper blocks are those after it.
//
// No way can report as it goes, since none moves the blocks in the order of their addresses. The
// report and the moves agree because each way works out its addresses once, and uses them for both.
// It needs only the growing block's address and one end of each group of blocks, since a slide
// leaves no hole within a group. The lower blocks always start where the anchor ends.

// Leaves the growing block, then its new hole, the upper blocks and the margin.
fn HandleHeap.push_up(edit self, run: Run, margin: Int, report: fn(Change)) {
  spec before = old self
  spec is_valid = before.may_slide(run)

  claim if is_valid { @has_rearranged(before) }

  upper_end = @region.limit(run.last) - margin
  _ = @report_slide(run.anchor, run.last, upper_end - run.slid, report)

  @slide_up(run.anchor, run.last, upper_end)
  proof if is_valid { slide_rearranges(before, self, run) }
}

// Leaves the lower blocks, then the margin, the growing block, its new hole and the upper blocks.
fn HandleHeap.spread_out(edit self, growing: Slot, run: Run, margin: Int, report: fn(Change)) {
  spec before = old self
  spec is_valid = before.may_slide(run)
    and before.may_move(growing)
    and is_in_run(before.entries(), run.anchor, run.last, growing)

  claim if is_valid { @has_rearranged(before) }

  lower_start = @region.end(run.anchor)
  lower_size = @report_slide(run.anchor, @region.get(growing, :previous), lower_start, report)
  address = lower_start + lower_size + margin
  report(:moved(@move_of(growing, address)))
  upper_size = run.slid - lower_size - @region.footprint(growing)
  upper_end = @region.limit(run.last)
  _ = @report_slide(growing, run.last, upper_end - upper_size, report)

  owner = @slide_apart(growing, run, upper_end)
  spec slid = self
  proof if is_valid { slide_rearranges(before, slid, run) }
  @move_to_hole(growing, owner, address)
  proof if is_valid { move_rearranges(before, slid, self, growing) }
}

// Leaves the run's blocks, then the margin, the growing block and its new hole.
fn HandleHeap.move_away(edit self, growing: Slot, run: Run, margin: Int, report: fn(Change)) {
  spec before = old self
  spec is_valid = before.may_slide(run) and before.may_move(growing)

  claim if is_valid { @has_rearranged(before) }

  start = @region.end(run.anchor)
  address = start + run.slid + margin
  is_below = @region.end(growing) < start
  if is_below { report(:moved(@move_of(growing, address))) }
  _ = @report_slide(run.anchor, run.last, start, report)
  if not is_below { report(:moved(@move_of(growing, address))) }

  owner = @slide(run, ignore)
  spec slid = self
  proof if is_valid { slide_rearranges(before, slid, run) }
  @move_to_hole(growing, owner, address)
  proof if is_valid { move_rearranges(before, slid, self, growing) }
}

// Reports a slide that will pack the blocks after `anchor`, up to `last`, from the address `start`.
// Returns the bytes that they'll take up.
inline fn HandleHeap.report_slide(
  self,
  anchor: Slot,
  last: Slot,
  start: Int,
  report: fn(Change),
) -> Int {
  var slot = anchor, to = start
  while slot != last {
    slot = @region.get(slot, :next)
    if @region.has_state(slot, :condemned) {
      report(:dropped(@handle_of(slot)))
    } else {
      report(:moved(@move_of(slot, to)))
      to += @region.footprint(slot)
    }
  }

  to - start
}
