// Why a resize keeps the heap valid, and each block's bytes.

part of handleheap

// The block has no hole, and at this address it would overlap no other block or listed hole.
spec fn HandleHeap.may_copy(self, slot: Int, to: Int) -> Bool {
  @holes.lists_all(@entries(), @arena())
    and is_resident(@entries(), slot)
    and slot != origin
    and @entries()[slot].hole == 0
    and is_apart(with_field(@entries(), slot, :address, to), @arena().size)
}

proof fn copying_keeps_contents(before: HandleHeap, after: HandleHeap, slot: Int, to: Int) {
  require before.may_copy(slot, to), identical(after.holes, before.holes)

  entry = before.entries()[slot]

  require after.has_moved(before, slot, entry.address - to)

  claim after.holes.lists_all(after.entries(), after.arena()), after.has_contents_of(before)

  after.holes.ignore_write(after.entries(), slot, before.arena(), after.arena())
}

spec fn HandleHeap.has_changed_hole(self, before: HandleHeap, owner: Int, hole: Int) -> Bool {
  @entries() == with_hole(before.entries(), owner, hole)
    and @holes.lists_all(@entries(), @arena())
    and @has_contents_of(before)
}

proof fn contents_carry_over(first: HandleHeap, second: HandleHeap, third: HandleHeap) {
  require second.has_contents_of(first), third.has_contents_of(second)
  require every slot, entry in third.entries() {
    entry.is_resident() == second.entries()[slot].is_resident()
  }

  claim third.has_contents_of(first)
}

proof fn relinking_keeps_contents(before: HandleHeap, after: HandleHeap) {
  require before.holes.lists_all(before.entries(), before.arena())
  require layout.only_relinks(before.entries(), after.entries())
  require identical(after.holes, before.holes), after.arena() == before.arena()
  claim after.holes.lists_all(after.entries(), after.arena()), after.has_contents_of(before)
}

// What `set_size` does.
spec fn HandleHeap.has_resized(self, before: HandleHeap, slot: Int, size: Int) -> Bool {
  is_resident(before.entries(), slot)
    and @entries() == layout.with_size(before.entries(), slot, size)
    and @free_bytes == before.free_bytes + before.entries()[slot].footprint() - rounded(size)
    and every other, was in before.entries() {
      if was.is_resident() {
        bytes = was.contents(before.arena())
        @entries()[other].contents(@arena())
          == if other == slot { cut_or_padded(bytes, size) } else { bytes }
      }
    }
}

// `listed` has the block's first `size` bytes as they were, and `after` has any new ones cleared.
proof fn clearing_pads(before: [u8], listed: [u8], after: [u8], at: Int, old_size: Int, size: Int) {
  require 0 <= at,
    0 <= old_size,
    0 <= size,
    at + max(old_size, size) <= before.size,
    before.size == listed.size
  require span(listed, at, size) == span(before, at, size)
  require same_outside(listed, after, at + old_size, at + size),
    is_zero(after, at + old_size, at + size)
  claim span(after, at, size) == cut_or_padded(span(before, at, old_size), size)
}

proof fn resizing_keeps_contents(
  before: HandleHeap,
  unlisted: [u8],
  listed: HandleHeap,
  after: HandleHeap,
  slot: Int,
  size: Int,
) {
  require before.is_laid_out(), is_resident(before.entries(), slot), slot != origin, size >= 0

  was = before.entries()[slot]
  entries = layout.with_size(before.entries(), slot, size)

  require keeps_contents(with_hole(before.entries(), slot, 0), before.arena(), unlisted)
  require keeps_contents(entries, unlisted, listed.arena())
  require after.entries() == entries, after.holes.lists_all(entries, listed.arena())
  require after.free_bytes == before.free_bytes + was.footprint() - rounded(size)
  require same_outside(listed.arena(), after.arena(), was.address + was.size, was.address + size)
  require is_zero(after.arena(), was.address + was.size, was.address + size)

  claim after.holes.lists_all(entries, after.arena()), after.has_resized(before, slot, size)

  after.holes.ignore_write(entries, slot, listed.arena(), after.arena())
  layout.write_spares_other_blocks(entries, slot, listed.arena(), after.arena())
  clearing_pads(unlisted, listed.arena(), after.arena(), was.address, was.size, size)
}

// The blocks after `anchor` have slid, none of them down, and the way back from it is as it was.
spec fn is_slid_up(before: [Entry], after: [Entry], anchor: Int, last: Int) -> Bool {
  opaque

  is_slid(before, after, anchor, last)
    and is_resident(before, anchor)
    and every slot, was in before {
      after[slot].address >= was.address
        and (slot == origin
          or was.end() > before[anchor].end()
          or after[slot].previous == was.previous)
    }
}

proof fn sliding_up_goes_on(
  before: [Entry],
  after: [Entry],
  region_size: Int,
  anchor: Int,
  last: Int,
  slot: Int,
  gap: Int,
) {
  require is_ring(before, region_size), is_ring(after, region_size), is_run(before, anchor, last)
  require is_in_run(before, anchor, last, slot), is_slid_up(before, after, slot, last)

  previous = before[slot].previous
  claim is_resident(after, slot),
    slot != origin,
    after[slot].pins == 0,
    after[slot].previous == previous
  claim is_reached(before, anchor, last, previous)
  claim if after[slot].is_in(:condemned) {
    is_slid_up(before, absorbed(after, slot), previous, last)
  } else if gap <= after[slot].hole {
    is_slid_up(before, shifted(after, slot, after[slot].hole - gap), previous, last)
  }

  prove is_slid(before, after, slot, last), is_relinked(before[slot], after[slot])
  prove is_in_ring(after, region_size, slot),
    after[slot].previous == previous,
    after[slot].hole >= 0
  run_takes_in_anchor(before, region_size, anchor, last, slot)
  if after[slot].is_in(:condemned) {
    absorbing_keeps_ring(after, region_size, slot)

    // The dropped block joins those that have been dealt with.
    dropping_extends_slide(before, after, absorbed(after, slot), previous, slot, last)
    next = after[slot].next
    prove every other, now in absorbed(after, slot) {
      now.address == after[other].address
        and (other == next or now.previous == after[other].previous)
    }

    prove is_slid_up(before, absorbed(after, slot), previous, last)
  } else if gap <= after[slot].hole {
    prove is_slid_up(before, shifted(after, slot, after[slot].hole - gap), previous, last)
  }
}

// The run after `previous` has just one more block than the run after `slot`, which is `slot`.
spec fn is_one_longer(entries: [Entry], previous: Int, slot: Int, last: Int) -> Bool {
  every other in 0..entries.size {
    is_in_run(entries, previous, last, other)
      == (other == slot or is_in_run(entries, slot, last, other))
  }
}

proof fn run_takes_in_anchor(
  entries: [Entry],
  region_size: Int,
  anchor: Int,
  last: Int,
  slot: Int,
) {
  require is_ring(entries, region_size), is_in_run(entries, anchor, last, slot), slot != origin

  previous = entries[slot].previous
  claim is_reached(entries, anchor, last, previous), entries[previous].end() < entries[slot].end()
  claim is_one_longer(entries, previous, slot, last)
}

proof fn dropping_extends_slide(
  before: [Entry],
  start: [Entry],
  after: [Entry],
  previous: Int,
  slot: Int,
  last: Int,
) {
  require is_slid(before, start, slot, last), layout.only_drops(start, after, slot)
  require is_resident(before, slot),
    before[slot].is_in(:condemned),
    is_one_longer(before, previous, slot, last)
  claim is_slid(before, after, previous, last)
}

proof fn releasing_keeps_contents(
  before: HandleHeap,
  start: HandleHeap,
  after: HandleHeap,
  slot: Int,
) {
  require start.is_laid_out(), start.has_contents_of(before)
  require is_resident(start.entries(), slot), start.entries()[slot].pins == 0
  require after.entries() == absorbed(start.entries(), slot)
  require keeps_contents(after.entries(), start.arena(), after.arena())
  claim after.has_contents_of(before)

  absorbing_keeps_ring(start.entries(), start.arena().size, slot)
}

spec fn has_slid_upper_part(
  before: [Entry],
  after: [Entry],
  region_size: Int,
  run: Run,
  growing: Int,
) -> Bool {
  is_ring(before, region_size)
    and is_run(before, run.anchor, run.last)
    and is_in_run(before, run.anchor, run.last, growing)
    and is_slid_up(before, after, growing, run.last)
}

proof fn lower_part_stays(
  before: [Entry],
  after: [Entry],
  region_size: Int,
  run: Run,
  growing: Int,
) {
  require has_slid_upper_part(before, after, region_size, run, growing)

  below = before[growing].previous
  claim is_slid(before, after, growing, run.last), after[growing].previous == below
  claim every slot in 0..before.size {
    is_in_run(after, run.anchor, below, slot)
      == (slot != growing and is_in_run(before, run.anchor, growing, slot))
  }

  claim is_run(after, run.anchor, below)
}

proof fn parts_make_a_slide(
  before: [Entry],
  raised: [Entry],
  after: [Entry],
  region_size: Int,
  run: Run,
  growing: Int,
) {
  require has_slid_upper_part(before, raised, region_size, run, growing)
  require not before[growing].is_in(:condemned)
  require is_slid(raised, after, run.anchor, before[growing].previous)
  claim is_slid(before, after, run.anchor, run.last)
  claim every slot, entry in after {
    if entry.is_resident() { is_resident(raised, slot) }
  }

  lower_part_stays(before, raised, region_size, run, growing)
}

// What making room may do to the blocks.
spec fn HandleHeap.follows(self, before: HandleHeap) -> Bool {
  every handle: Handle {
    @block(handle).follows(before.block(handle))
      and (before.block(handle).pins == 0 or @block(handle) == before.block(handle))
  }
}

spec fn HandleHeap.drops_nothing(self, before: HandleHeap) -> Bool {
  every handle: Handle { @block(handle).status == before.block(handle).status }
}

spec fn HandleHeap.has_handles_of(self, before: HandleHeap) -> Bool {
  @first_vacant == before.first_vacant and @vacant == before.vacant and @serial == before.serial
}

spec fn HandleHeap.may_move(self, slot: Int) -> Bool {
  is_resident(@entries(), slot)
    and @entries()[slot].pins == 0
    and not @entries()[slot].is_in(:condemned)
}

proof fn move_rearranges(before: HandleHeap, slid: HandleHeap, after: HandleHeap, slot: Int) {
  require before.may_move(slot), slid.has_rearranged(before)
  require after.is_laid_out(), after.has_contents_of(slid)
  require only_moves(slid.entries(), after.entries(), slot)
  claim after.has_rearranged(before)
}

proof fn block_has_its_size(heap: HandleHeap, handle: Handle) {
  require heap.is_laid_out(), heap.block(handle).status == :resident
  claim is_resident(heap.entries(), handle.slot), handle.slot != origin
  claim heap.block(handle).footprint() == heap.entries()[handle.slot].footprint()
  claim heap.block(handle).size() == heap.entries()[handle.slot].size
  claim heap.entries()[handle.slot].hole >= 0
}

proof fn resizing_keeps_blocks(before: HandleHeap, after: HandleHeap, handle: Handle, size: Int) {
  require before.is_valid(), before.block(handle).status == :resident
  require after.is_laid_out(),
    after.has_resized(before, handle.slot, size),
    after.has_handles_of(before)

  was = before.block(handle)
  claim after.is_valid(), after.leaves_others(before, handle)
  claim after.block(handle).is_resized(was, size), after.block(handle).address == was.address
  claim after.free_bytes == before.free_bytes + was.footprint() - rounded(size)

  block_has_its_size(before, handle)
}
