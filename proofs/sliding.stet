// Why a slide keeps the heap valid, and each block's bytes.
//
// While it goes on, the hole after `owner` is in the variable `gap` and in no list. So these lemmas
// are about the table as it would be if that hole were put back.

part of handleheap

// The blocks after `anchor` and up to `last` have been dropped if they were condemned, and may have
// moved. No other block has changed.
spec fn is_slid(before: [Entry], after: [Entry], anchor: Int, last: Int) -> Bool {
  before.size == after.size and every slot, was in before {
    if is_in_run(before, anchor, last, slot) {
      expected = if was.is_in(:condemned) { was.with_state(:dropped) } else { was }
      after[slot] == Entry {
        ..expected,
        address: after[slot].address,
        hole: after[slot].hole,
        next: after[slot].next,
        previous: after[slot].previous,
      }
    } else {
      is_relinked(was, after[slot])
    }
  }
}

spec fn HandleHeap.has_contents_of(self, before: HandleHeap) -> Bool {
  @entries().size == before.entries().size
    and @arena().size == before.arena().size
    and every slot, entry in @entries() {
      if entry.is_resident() {
        entry.contents(@arena()) == before.entries()[slot].contents(before.arena())
      }
    }
}

spec fn HandleHeap.has_slid(self, before: HandleHeap, run: Run) -> Bool {
  is_slid(before.entries(), @entries(), run.anchor, run.last) and @has_contents_of(before)
}

// The slide has dealt with the blocks up to `slot`, and `owner` is the last of them that's left.
spec fn has_passed(before: [Entry], after: [Entry], run: Run, slot: Int, owner: Int) -> Bool {
  opaque

  is_run(before, run.anchor, run.last)
    and is_reached(before, run.anchor, run.last, slot)
    and is_slid(before, after, run.anchor, slot)
    and is_resident(before, owner)
    and before[owner].end() <= before[slot].end()
    and after[owner].next == before[slot].next
    and every other, was in before {
      was.end() <= before[slot].end() or after[other].next == was.next
    }
}

spec fn HandleHeap.is_sliding(
  self,
  before: HandleHeap,
  run: Run,
  slot: Int,
  owner: Int,
  gap: Int,
) -> Bool {
  opaque

  restored = with_hole(@entries(), owner, gap)
  is_ring(before.entries(), before.arena().size)
    and is_ring(restored, @arena().size)
    and is_apart(restored, @arena().size)
    and is_resident(@entries(), owner)
    and @entries()[owner].hole == 0
    and @holes.lists_all(@entries(), @arena())
    and @free_bytes == free_total(restored)
    and has_passed(before.entries(), restored, run, slot, owner)
    and @has_contents_of(before)
}

// What `Holes.remove` does.
spec fn HandleHeap.has_unlisted(self, before: HandleHeap, slot: Int) -> Bool {
  @entries() == with_hole(before.entries(), slot, 0)
    and @holes.lists_all(@entries(), @arena())
    and keeps_contents(@entries(), before.arena(), @arena())
    and @free_bytes == before.free_bytes
}

// What `copy_block` does.
spec fn HandleHeap.has_moved(self, before: HandleHeap, slot: Int, distance: Int) -> Bool {
  entry = before.entries().get(slot) else return false
  @entries() == with_field(before.entries(), slot, :address, entry.address - distance)
    and is_write_to_block(@entries(), slot, before.arena(), @arena())
    and is_copy(
      before.arena(),
      entry.address,
      @arena(),
      entry.address - distance,
      entry.footprint(),
    )
}

proof fn slide_starts(before: HandleHeap, after: HandleHeap, run: Run, gap: Int) {
  require before.is_laid_out(), is_run(before.entries(), run.anchor, run.last)
  require after.has_unlisted(before, run.anchor), gap == before.entries()[run.anchor].hole
  claim after.is_sliding(before, run, run.anchor, run.anchor, gap)
}

// The run up to `next` has just one more block than the run up to `slot`, which is `next`.
spec fn ends_one_later(entries: [Entry], anchor: Int, slot: Int, next: Int) -> Bool {
  every other in 0..entries.size {
    is_in_run(entries, anchor, next, other)
      == (other == next or is_in_run(entries, anchor, slot, other))
  }
}

proof fn passing_has_next(
  before: [Entry],
  after: [Entry],
  region_size: Int,
  run: Run,
  slot: Int,
  owner: Int,
) {
  require is_ring(before, region_size), is_ring(after, region_size), is_resident(after, owner)
  require has_passed(before, after, run, slot, owner), slot != run.last

  next = after[owner].next
  claim is_resident(after, next),
    next != origin,
    next != owner,
    after[next].pins == 0,
    after[next].previous == owner
  claim after[next].address == after[owner].limit(), has_neighbors(after, next)
  claim is_in_run(before, run.anchor, run.last, next), before[slot].end() < before[next].end()
  claim ends_one_later(before, run.anchor, slot, next), is_relinked(before[next], after[next])
  claim after[next].next == before[next].next

  ring_is_in_order(before, region_size)
  stretches.next_is_nearest(before, slot)
  prove is_in_ring(after, region_size, owner), is_in_ring(after, region_size, next)
}

proof fn dropping_passes_one(
  before: [Entry],
  start: [Entry],
  after: [Entry],
  anchor: Int,
  slot: Int,
  next: Int,
) {
  require is_slid(before, start, anchor, slot), layout.only_drops(start, after, next)
  require is_resident(before, next), before[next].is_in(:condemned)
  require not is_in_run(before, anchor, slot, next), ends_one_later(before, anchor, slot, next)
  claim is_slid(before, after, anchor, next)
}

proof fn passing_drops(
  before: [Entry],
  after: [Entry],
  region_size: Int,
  run: Run,
  slot: Int,
  owner: Int,
) {
  require is_ring(before, region_size), is_ring(after, region_size), is_resident(after, owner)
  require has_passed(before, after, run, slot, owner), slot != run.last

  next = after[owner].next

  require is_resident(after, next), after[next].is_in(:condemned)

  claim has_passed(before, absorbed(after, next), run, next, owner)

  unfold has_passed(before, after, run, slot, owner)
  passing_has_next(before, after, region_size, run, slot, owner)
  absorbing_keeps_ring(after, region_size, next)
  dropping_passes_one(before, after, absorbed(after, next), run.anchor, slot, next)
  prove every other, now in absorbed(after, next) {
    now.next == if other == owner { after[next].next } else { after[other].next }
  }

  unfold has_passed(before, absorbed(after, next), run, next, owner)
}

proof fn passing_moves(
  before: [Entry],
  after: [Entry],
  region_size: Int,
  run: Run,
  slot: Int,
  owner: Int,
) {
  require is_ring(before, region_size), is_ring(after, region_size), is_resident(after, owner)
  require has_passed(before, after, run, slot, owner), slot != run.last

  next = after[owner].next

  require is_resident(after, next), not after[next].is_in(:condemned)

  claim has_passed(before, lowered(after, next), run, next, next)

  passing_has_next(before, after, region_size, run, slot, owner)
}

proof fn slide_has_next(
  before: HandleHeap,
  heap: HandleHeap,
  run: Run,
  slot: Int,
  owner: Int,
  gap: Int,
) {
  require heap.is_sliding(before, run, slot, owner, gap), slot != run.last

  entries = heap.entries()
  next = entries[owner].next
  claim is_resident(entries, next), next != origin, has_neighbors(entries, next)
  claim entries[next].address - gap >= entries.size
  claim is_resident(entries, owner), heap.holes.lists_all(entries, heap.arena())

  restored = with_hole(entries, owner, gap)
  passing_has_next(before.entries(), restored, heap.arena().size, run, slot, owner)
}

proof fn gap_takes_in_victim(entries: [Entry], owner: Int, gap: Int, slot: Int) {
  require is_resident(entries, slot),
    is_resident(entries, owner),
    slot != owner,
    entries[slot].previous == owner

  require entries[slot].role == :handle

  entry = entries[slot]
  after = emptied(with_hole(entries, slot, 0), slot)
  claim with_hole(after, owner, gap + entry.footprint() + entry.hole)
    == absorbed(with_hole(entries, owner, gap), slot)
  claim after.size == entries.size,
    not after[slot].is_resident(),
    after[owner].hole == entries[owner].hole
  claim every other, was in entries {
    other == slot or is_relinked(was, after[other]) or not was.is_resident()
  }

  claim every other, was in entries { was.is_resident() or not after[other].is_resident() }
}

proof fn slide_drops(
  before: HandleHeap,
  start: HandleHeap,
  unlisted: HandleHeap,
  after: HandleHeap,
  run: Run,
  slot: Int,
  owner: Int,
  gap: Int,
) {
  require start.is_sliding(before, run, slot, owner, gap), slot != run.last

  next = start.entries()[owner].next

  require is_resident(start.entries(), next),
    start.entries()[next].is_in(:condemned),
    unlisted.has_unlisted(start, next)

  entry = start.entries()[next]

  require after.entries() == emptied(unlisted.entries(), next), after.arena() == unlisted.arena()
  require identical(after.holes, unlisted.holes),
    after.free_bytes == start.free_bytes + entry.footprint()

  claim after.is_sliding(before, run, next, owner, gap + entry.footprint() + entry.hole)

  restored = with_hole(start.entries(), owner, gap)
  size = start.arena().size
  unfold start.is_sliding(before, run, slot, owner, gap)
  passing_has_next(before.entries(), restored, size, run, slot, owner)
  passing_drops(before.entries(), restored, size, run, slot, owner)
  absorbing_keeps_ring(restored, size, next)
  emptying_keeps_apart(unlisted.entries(), size, next)
  after.holes.ignore_edit(unlisted.entries(), after.entries(), after.arena())
  gap_takes_in_victim(start.entries(), owner, gap, next)
  prove unlisted.has_contents_of(before)
  prove after.has_contents_of(before)
  prove is_apart(absorbed(restored, next), size), is_resident(after.entries(), owner)
}

proof fn slide_moves(
  before: HandleHeap,
  start: HandleHeap,
  unlisted: HandleHeap,
  after: HandleHeap,
  run: Run,
  slot: Int,
  owner: Int,
  gap: Int,
) {
  require start.is_sliding(before, run, slot, owner, gap), slot != run.last

  next = start.entries()[owner].next

  require is_resident(start.entries(), next),
    not start.entries()[next].is_in(:condemned),
    unlisted.has_unlisted(start, next)

  entry = start.entries()[next]

  require after.has_moved(unlisted, next, gap)
  require identical(after.holes, unlisted.holes), after.free_bytes == start.free_bytes

  claim after.is_sliding(before, run, next, next, gap + entry.hole)

  restored = with_hole(start.entries(), owner, gap)
  size = start.arena().size
  unfold start.is_sliding(before, run, slot, owner, gap)
  passing_has_next(before.entries(), restored, size, run, slot, owner)
  passing_moves(before.entries(), restored, size, run, slot, owner)
  layout.lowering_keeps_ring(restored, size, next)
  prove with_hole(after.entries(), next, gap + entry.hole) == lowered(restored, next)
  layout.inner_is_apart(after.entries(), lowered(restored, next), size)
  after.holes.ignore_edit(unlisted.entries(), after.entries(), unlisted.arena())
  after.holes.ignore_write(after.entries(), next, unlisted.arena(), after.arena())
  layout.write_spares_other_blocks(after.entries(), next, unlisted.arena(), after.arena())
  span_is_copied(
    unlisted.arena(),
    entry.address,
    after.arena(),
    entry.address - gap,
    entry.footprint(),
    entry.size,
  )
  prove unlisted.has_contents_of(before)
  prove after.has_contents_of(before)
  unfold after.is_sliding(before, run, next, next, gap + entry.hole)
}

proof fn slide_ends(
  before: HandleHeap,
  slid: HandleHeap,
  after: HandleHeap,
  run: Run,
  owner: Int,
  gap: Int,
) {
  require slid.is_sliding(before, run, run.last, owner, gap)
  require after.entries() == with_hole(slid.entries(), owner, gap),
    keeps_contents(after.entries(), slid.arena(), after.arena())
  claim after.has_slid(before, run)
}

proof fn plan_keeps_layout(before: HandleHeap, planned: HandleHeap) {
  require before.is_valid(),
    only_condemns(before.entries(), planned.entries()),
    planned.arena() == before.arena()
  require identical(planned.holes, before.holes), planned.free_bytes == before.free_bytes
  claim planned.is_laid_out()

  keeps_layout(before, planned)
}

spec fn HandleHeap.may_slide(self, run: Run) -> Bool {
  @is_laid_out() and holds_victims(@entries(), run)
}

// Every condemned block has been dropped, and any other that isn't pinned may have moved.
spec fn is_rearranged(before: [Entry], after: [Entry]) -> Bool {
  before.size == after.size and every slot, was in before {
    now = after[slot]
    expected = if was.is_in(:condemned) { was.with_state(:dropped) } else { was }
    if was.is_resident() {
      now == Entry {
        ..expected,
        address: if was.pins == 0 { now.address } else { was.address },
        hole: now.hole,
        next: now.next,
        previous: now.previous,
      }
    } else {
      now == was
    }
  }
}

spec fn HandleHeap.has_rearranged(self, before: HandleHeap) -> Bool {
  @is_laid_out() and is_rearranged(before.entries(), @entries()) and @has_contents_of(before)
}

proof fn slide_rearranges(before: HandleHeap, after: HandleHeap, run: Run) {
  require before.may_slide(run), after.is_laid_out(), after.has_slid(before, run)
  claim after.has_rearranged(before)
}

// A plan and its moves together, as the handles see them.
proof fn rearranging_keeps_blocks(before: HandleHeap, planned: HandleHeap, after: HandleHeap) {
  require before.is_valid(),
    only_condemns(before.entries(), planned.entries()),
    planned.arena() == before.arena()
  require after.has_rearranged(planned)
  require after.first_vacant == before.first_vacant,
    after.vacant == before.vacant,
    after.serial == before.serial
  claim after.is_valid()
  claim every handle: Handle { after.block(handle).follows(before.block(handle)) }
  claim every handle: Handle {
    before.block(handle).pins == 0 or after.block(handle) == before.block(handle)
  }

  claim if has_no_victims(planned.entries()) {
    every handle: Handle { after.block(handle).status == before.block(handle).status }
  }

  layout.vacant_list_stays(before.entries(), after.entries(), before.first_vacant, before.vacant)
}
