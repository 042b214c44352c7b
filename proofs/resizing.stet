// Why a resize keeps the heap valid, and each block's bytes.

part of handleheap

// The block has no hole, and at this address it would overlap no other block or listed hole.
spec fn HandleHeap.may_copy(self, slot: Int, to: Int) -> Bool {
  @holes.lists_all(@entries(), @arena())
    and is_resident(@entries(), slot)
    and slot != origin
    and @entries()[slot].hole == 0
    and is_apart(with_field(@entries(), slot, :address, to), @arena().size)
}

proof fn copying_keeps_contents(before: HandleHeap, after: HandleHeap, slot: Int, to: Int) {
  require before.may_copy(slot, to), identical(after.holes, before.holes)

  entry = before.entries()[slot]

  require after.has_moved(before, slot, entry.address - to)

  claim after.holes.lists_all(after.entries(), after.arena()), after.has_contents_of(before)

  after.holes.ignore_edit(before.entries(), after.entries(), before.arena())
  after.holes.ignore_write(after.entries(), slot, before.arena(), after.arena())
  layout.write_spares_other_blocks(after.entries(), slot, before.arena(), after.arena())
  span_is_copied(before.arena(), entry.address, after.arena(), to, entry.footprint(), entry.size)
}

proof fn listing_keeps_contents(
  before: HandleHeap,
  start: HandleHeap,
  after: HandleHeap,
  owner: Int,
  hole: Int,
) {
  require start.has_contents_of(before), after.entries() == with_hole(start.entries(), owner, hole)
  require keeps_contents(after.entries(), start.arena(), after.arena())
  claim after.has_contents_of(before)
}

// What `set_size` does.
spec fn HandleHeap.has_resized(self, before: HandleHeap, slot: Int, size: Int) -> Bool {
  is_resident(before.entries(), slot)
    and @entries() == layout.with_size(before.entries(), slot, size)
    and @free_bytes == before.free_bytes + before.entries()[slot].footprint() - rounded(size)
    and every other, was in before.entries() {
      if was.is_resident() {
        bytes = was.contents(before.arena())
        @entries()[other].contents(@arena())
          == if other == slot { cut_or_padded(bytes, size) } else { bytes }
      }
    }
}

// `listed` has the block's first `size` bytes as they were, and `after` has any new ones cleared.
proof fn clearing_pads(before: [u8], listed: [u8], after: [u8], at: Int, old_size: Int, size: Int) {
  require 0 <= at,
    0 <= old_size,
    0 <= size,
    at + max(old_size, size) <= before.size,
    before.size == listed.size
  require span(listed, at, size) == span(before, at, size)
  require same_outside(listed, after, at + old_size, at + size),
    is_zero(after, at + old_size, at + size)
  claim span(after, at, size) == cut_or_padded(span(before, at, old_size), size)

  prove span(after, at, size) == after[at..at + size]
  prove span(before, at, old_size) == before[at..at + old_size]
  prove listed[at..at + size] == before[at..at + size]
}

proof fn resizing_keeps_contents(
  before: HandleHeap,
  unlisted: [u8],
  listed: HandleHeap,
  after: HandleHeap,
  slot: Int,
  size: Int,
) {
  require before.is_laid_out(), is_resident(before.entries(), slot), slot != origin, size >= 0

  was = before.entries()[slot]
  entries = layout.with_size(before.entries(), slot, size)

  require keeps_contents(with_hole(before.entries(), slot, 0), before.arena(), unlisted)
  require keeps_contents(entries, unlisted, listed.arena())
  require after.entries() == entries, after.holes.lists_all(entries, listed.arena())
  require after.free_bytes == before.free_bytes + was.footprint() - rounded(size)
  require same_outside(listed.arena(), after.arena(), was.address + was.size, was.address + size)
  require is_zero(after.arena(), was.address + was.size, was.address + size)

  claim after.holes.lists_all(entries, after.arena()), after.has_resized(before, slot, size)

  prove keeps_contents(before.entries(), before.arena(), unlisted)
  after.holes.ignore_write(entries, slot, listed.arena(), after.arena())
  layout.write_spares_other_blocks(entries, slot, listed.arena(), after.arena())
  clearing_pads(unlisted, listed.arena(), after.arena(), was.address, was.size, size)
}

proof fn run_of_one(entries: [Entry], region_size: Int, slot: Int) {
  require is_ring(entries, region_size), is_resident(entries, slot), entries[slot].pins == 0

  anchor = entries[slot].previous
  claim is_run(entries, anchor, slot)
  claim every other in 0..entries.size {
    is_in_run(entries, anchor, slot, other) == (other == slot)
  }

  prove is_resident(entries, anchor) and entries[anchor].next == slot and slot != origin
  ring_is_in_order(entries, region_size)
  stretches.next_is_nearest(entries, anchor)
}
