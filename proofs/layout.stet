// Why adding, moving, resizing and dropping a block each keep the table in order.

part of layout

pub spec fn with_hole(entries: [Entry], slot: Int, hole: Int) -> [Entry] {
  if 0 <= slot < entries.size {
    entries.with_item_at(slot, Entry { ..entries[slot], hole })
  } else {
    entries
  }
}

pub spec fn emptied(entries: [Entry], slot: Int) -> [Entry] {
  if not (0 <= slot < entries.size) { return entries }
  rest = unlinked(entries, slot)
  rest.with_item_at(slot, rest[slot].with_state(:dropped))
}

// The table once a block is dropped, and its memory and hole have gone to the hole before it.
pub spec fn absorbed(entries: [Entry], slot: Int) -> [Entry] {
  entry = entries.get(slot) else return entries
  previous = entries.get(entry.previous) else return entries
  with_hole(
    emptied(with_hole(entries, slot, 0), slot),
    entry.previous,
    previous.hole + entry.footprint() + entry.hole,
  )
}

pub spec fn only_drops(before: [Entry], after: [Entry], victim: Int) -> Bool {
  before.size == after.size and every slot, now in after {
    if not before[slot].is_resident() {
      now == before[slot]
    } else {
      now == Entry {
        ..before[slot],
        hole: now.hole,
        next: now.next,
        previous: now.previous,
        state: if slot == victim { Int(State.dropped) } else { before[slot].state },
      }
    }
  }
}

pub proof fn emptying_keeps_apart(entries: [Entry], region_size: Int, slot: Int) {
  require is_apart(entries, region_size), origin < slot < entries.size, entries[slot].hole == 0
  claim is_apart(emptied(entries, slot), region_size)
  claim has_same_holes(entries, emptied(entries, slot))
}

pub proof fn vacating_keeps_list(
  before: [Entry],
  after: [Entry],
  first: Int,
  stack: [Int],
  slot: Int,
) {
  require lists_vacant(before, first, stack), before.size == after.size <= no_slot
  require is_vacant(after, slot), not is_vacant(before, slot), after[slot].next == first
  require every other, entry in before {
    other == slot
      or (is_vacant(after, other) == is_vacant(before, other)
        and (not is_vacant(before, other) or after[other].next == entry.next))
  }

  claim lists_vacant(after, slot, stack + [slot])
}

pub proof fn vacant_list_stays(before: [Entry], after: [Entry], first: Int, stack: [Int]) {
  require lists_vacant(before, first, stack), before.size == after.size
  require every slot, entry in before {
    is_vacant(after, slot) == is_vacant(before, slot)
      and (not is_vacant(before, slot) or after[slot].next == entry.next)
  }

  claim lists_vacant(after, first, stack)
}

pub proof fn filling_keeps_list(before: [Entry], after: [Entry], first: Int, stack: [Int]) {
  require lists_vacant(before, first, stack), 0 <= first < before.size <= no_slot
  require only_adds(before, after, first), not is_vacant(after, first)
  claim lists_vacant(after, before[first].next, stack[..max(stack.size - 1, 0)])
}

pub proof fn absorbing_keeps_ring(entries: [Entry], region_size: Int, slot: Int) {
  require is_ring(entries, region_size), is_resident(entries, slot), entries[slot].pins == 0
  claim is_ring(absorbed(entries, slot), region_size)
  claim free_total(absorbed(entries, slot)) == free_total(entries) + entries[slot].footprint()
  claim only_drops(entries, absorbed(entries, slot), slot)
  claim is_in_ring(entries, region_size, slot), entries[slot].previous != slot

  prove is_in_ring(entries, region_size, slot)
  prove is_in_ring(entries, region_size, entries[slot].previous)
  prove is_in_ring(entries, region_size, entries[slot].next)
  prove is_apart(absorbed(entries, slot), region_size)
}

// A table with a new block, that's yet to get its hole and its place in the ring.
pub spec fn with_block(entries: [Entry], slot: Int, owner: Int, size: Int, serial: Int) -> [Entry] {
  if not (0 <= slot < entries.size and 0 <= owner < entries.size) { return entries }
  block = Entry { ..entries[slot].with_state(:kept), address: entries[owner].end(), size, serial }
  with_hole(entries, owner, 0).with_item_at(slot, block)
}

pub spec fn only_adds(before: [Entry], after: [Entry], added: Int) -> Bool {
  before.size == after.size
    and every slot, now in after { slot == added or is_relinked(before[slot], now) }
}

pub spec fn is_relinked(was: Entry, now: Entry) -> Bool {
  if was.is_resident() {
    now == Entry { ..was, hole: now.hole, next: now.next, previous: now.previous }
  } else {
    now == was
  }
}

// A new block takes the start of `owner`'s hole, and gets the rest of that hole as its own.
pub spec fn is_addition(
  before: [Entry],
  after: [Entry],
  slot: Int,
  owner: Int,
  size: Int,
  serial: Int,
) -> Bool {
  is_resident(before, owner) and before.size == after.size and every other, was in before {
    after[other]
      == if other == slot {
        Entry {
          role: :handle,
          address: before[owner].end(),
          size,
          hole: before[owner].hole - rounded(size),
          next: before[owner].next,
          previous: owner,
          serial,
        }
      } else {
        Entry {
          ..was,
          hole: if other == owner { 0 } else { was.hole },
          next: if other == owner { slot } else { was.next },
          previous: if other == before[owner].next { slot } else { was.previous },
        }
      }
  }
}

proof fn addition_is_ring(
  before: [Entry],
  after: [Entry],
  region_size: Int,
  slot: Int,
  owner: Int,
  size: Int,
  serial: Int,
) {
  require is_ring(before, region_size),
    is_vacant(before, slot),
    is_addition(before, after, slot, owner, size, serial)
  require size >= 0, serial > 0, rounded(size) <= before[owner].hole
  claim is_apart(after, region_size), is_ring(after, region_size), only_adds(before, after, slot)

  unfold is_ring(before, region_size)
  prove is_in_ring(before, region_size, owner)
  prove is_in_ring(before, region_size, before[owner].next)
  prove is_apart(after, region_size)
  prove every other, entry in after {
    if entry.is_resident() { is_in_ring(after, region_size, other) }
  } by {
    prove other == slot or is_in_ring(before, region_size, other)
  }
}

// Whether `inner` is `outer` with no more than some blocks gone and some holes made smaller.
pub spec fn fits_inside(inner: [Entry], outer: [Entry]) -> Bool {
  inner.size == outer.size and every slot, entry in inner {
    entry.role == outer[slot].role
      and entry.size == outer[slot].size
      and entry.address == outer[slot].address
      and (entry.hole == 0 or (entry.hole == outer[slot].hole and entry.is_resident()))
      and (outer[slot].is_resident() or not entry.is_resident())
  }
}

pub proof fn inner_is_apart(inner: [Entry], outer: [Entry], region_size: Int) {
  require is_apart(outer, region_size), fits_inside(inner, outer)
  claim is_apart(inner, region_size)
}

pub proof fn adding_keeps_ring(
  entries: [Entry],
  region_size: Int,
  slot: Int,
  owner: Int,
  size: Int,
  serial: Int,
) {
  require is_ring(entries, region_size), is_vacant(entries, slot), is_resident(entries, owner)
  require size >= 0, serial > 0, rounded(size) <= entries[owner].hole

  bare = with_block(entries, slot, owner, size, serial)
  unlinked = with_hole(bare, slot, entries[owner].hole - rounded(size))
  after = linked(unlinked, slot, owner)
  claim is_apart(bare, region_size), is_apart(unlinked, region_size), is_apart(after, region_size)
  claim is_ring(after, region_size), free_total(after) == free_total(entries) - rounded(size)
  claim only_adds(entries, after, slot), has_neighbors(unlinked, owner), entries[slot].hole == 0
  claim after[slot] == Entry {
    role: :handle,
    address: entries[owner].end(),
    size,
    hole: unlinked[slot].hole,
    next: entries[owner].next,
    previous: owner,
    serial,
  }

  claim has_same_holes(unlinked, after), has_same_holes(with_hole(entries, owner, 0), bare)

  prove is_in_ring(entries, region_size, owner), entries[slot].hole == 0, entries[slot].pins == 0

  addition_is_ring(entries, after, region_size, slot, owner, size, serial)
  inner_is_apart(unlinked, after, region_size)
  inner_is_apart(bare, unlinked, region_size)
  prove free_total(unlinked) == free_total(entries) - rounded(size)
  prove free_total(after) == free_total(unlinked)
}

pub spec fn has_same_holes(a: [Entry], b: [Entry]) -> Bool {
  a.size == b.size and every slot, entry in a {
    b[slot].hole == entry.hole and (entry.hole == 0 or b[slot].end() == entry.end())
  }
}

// No byte differs outside this block.
pub spec fn is_write_to_block(entries: [Entry], slot: Int, before: [u8], after: [u8]) -> Bool {
  is_resident(entries, slot)
    and same_outside(before, after, entries[slot].address, entries[slot].end())
}

pub proof fn write_spares_other_blocks(entries: [Entry], slot: Int, before: [u8], after: [u8]) {
  require is_apart(entries, before.size), is_write_to_block(entries, slot, before, after)
  claim every other, entry in entries {
    if other != slot and entry.is_resident() { entry.contents(after) == entry.contents(before) }
  }
}

// The table once a block has moved down to the one before it, and has taken over that one's hole.
pub spec fn lowered(entries: [Entry], slot: Int) -> [Entry] {
  entry = entries.get(slot) else return entries
  previous = entries.get(entry.previous) else return entries
  moved = Entry {
    ..entry,
    address: entry.address - previous.hole,
    hole: entry.hole + previous.hole,
  }

  with_hole(entries, entry.previous, 0).with_item_at(slot, moved)
}

pub proof fn lowering_keeps_ring(entries: [Entry], region_size: Int, slot: Int) {
  require is_ring(entries, region_size), is_resident(entries, slot), slot != origin

  after = lowered(entries, slot)
  claim is_ring(after, region_size),
    is_apart(after, region_size),
    free_total(after) == free_total(entries)

  prove is_in_ring(entries, region_size, slot)
  prove is_in_ring(entries, region_size, entries[slot].previous)
  prove is_apart(after, region_size)
  prove every other, entry in after {
    if entry.is_resident() { is_in_ring(after, region_size, other) }
  } by {
    prove is_in_ring(entries, region_size, other)
  }
}

// The table once a block has moved up into its hole, or down into the one before it.
pub spec fn shifted(entries: [Entry], slot: Int, distance: Int) -> [Entry] {
  entry = entries.get(slot) else return entries
  previous = entries.get(entry.previous) else return entries
  moved = Entry { ..entry, address: entry.address + distance, hole: entry.hole - distance }
  with_hole(entries, entry.previous, previous.hole + distance).with_item_at(slot, moved)
}

pub proof fn shifting_keeps_ring(entries: [Entry], region_size: Int, slot: Int, distance: Int) {
  require is_ring(entries, region_size), is_resident(entries, slot), slot != origin

  entry = entries[slot]

  require is_resident(entries, entry.previous), distance % grain == 0
  require -entries[entry.previous].hole <= distance <= entry.hole

  after = shifted(entries, slot, distance)
  unlisted = with_hole(with_hole(entries, entry.previous, 0), slot, 0)
  copied = with_field(unlisted, slot, :address, entry.address + distance)
  left = with_hole(copied, entry.previous, entries[entry.previous].hole + distance)
  claim entry.previous != slot, with_hole(left, slot, entry.hole - distance) == after
  claim is_ring(after, region_size), free_total(after) == free_total(entries)
  claim is_apart(after, region_size), is_apart(left, region_size), is_apart(copied, region_size)
  claim only_moves(entries, after, slot)

  prove is_in_ring(entries, region_size, slot)
  prove is_in_ring(entries, region_size, entry.previous), entry.previous != slot
  prove is_apart(after, region_size)
  inner_is_apart(left, after, region_size)
  inner_is_apart(copied, after, region_size)
  prove every other, now in after {
    if now.is_resident() { is_in_ring(after, region_size, other) }
  } by {
    prove is_in_ring(entries, region_size, other)
  }
}

// The table once a block has grown into its hole, or given some of its memory to it.
pub spec fn with_size(entries: [Entry], slot: Int, size: Int) -> [Entry] {
  entry = entries.get(slot) else return entries
  entries.with_item_at(slot, Entry {
    ..entry,
    size,
    hole: entry.footprint() + entry.hole - rounded(size),
  })
}

pub proof fn resizing_keeps_ring(entries: [Entry], region_size: Int, slot: Int, size: Int) {
  require is_ring(entries, region_size), is_resident(entries, slot), slot != origin
  require size >= 0, rounded(size) <= entries[slot].footprint() + entries[slot].hole

  after = with_size(entries, slot, size)
  unlisted = with_field(with_hole(entries, slot, 0), slot, :size, size)
  claim is_ring(after, region_size), is_apart(after, region_size), is_apart(unlisted, region_size)
  claim free_total(after) == free_total(entries) + entries[slot].footprint() - rounded(size)

  inner_is_apart(unlisted, after, region_size)
  prove every other, now in after {
    if now.is_resident() { is_in_ring(after, region_size, other) }
  }
}

// One block has a new address, and all else that has changed is holes and links.
pub spec fn only_moves(before: [Entry], after: [Entry], moved: Int) -> Bool {
  before.size == after.size and every slot, was in before {
    is_relinked(
      if slot == moved { Entry { ..was, address: after[slot].address } } else { was },
      after[slot],
    )
  }
}

// A block goes `margin` bytes into `owner`'s hole, and leaves its memory to the hole before it.
spec fn is_transfer(before: [Entry], after: [Entry], slot: Int, owner: Int, margin: Int) -> Bool {
  block = before.get(slot) else return false
  host = before.get(owner) else return false
  before.size == after.size and every other, was in before {
    after[other]
      == if other == slot {
        Entry {
          ..was,
          address: host.end() + margin,
          hole: host.hole - margin - block.footprint(),
          next: host.next,
          previous: owner,
        }
      } else {
        Entry {
          ..was,
          hole: if other == owner {
            margin
          } else if other == block.previous {
            was.hole + block.footprint() + block.hole
          } else {
            was.hole
          },
          next: if other == owner {
            slot
          } else if other == block.previous {
            block.next
          } else {
            was.next
          },
          previous: if other == host.next {
            slot
          } else if other == block.next {
            block.previous
          } else {
            was.previous
          },
        }
      }
  }
}

pub spec fn may_transfer(entries: [Entry], slot: Int, owner: Int, margin: Int) -> Bool {
  is_resident(entries, slot)
    and is_resident(entries, owner)
    and slot != origin
    and owner != slot
    and owner != entries[slot].previous
    and margin % grain == 0
    and 0 <= margin <= entries[owner].hole - entries[slot].footprint()
}

proof fn transfer_is_ring(
  before: [Entry],
  after: [Entry],
  region_size: Int,
  slot: Int,
  owner: Int,
  margin: Int,
) {
  require is_ring(before, region_size),
    may_transfer(before, slot, owner, margin),
    is_transfer(before, after, slot, owner, margin)
  claim is_apart(after, region_size), is_ring(after, region_size), only_moves(before, after, slot)

  prove is_in_ring(before, region_size, slot), is_in_ring(before, region_size, owner)
  prove is_in_ring(before, region_size, before[slot].previous)
  prove is_in_ring(before, region_size, before[slot].next)
  prove is_in_ring(before, region_size, before[owner].next)
  prove is_apart(after, region_size)
  prove every other, entry in after {
    if entry.is_resident() { is_in_ring(after, region_size, other) }
  } by {
    prove is_in_ring(before, region_size, other)
  }
}

// The table halfway through a transfer, when three holes are in no list and the ring is as it was.
pub spec fn copied_to_hole(entries: [Entry], slot: Int, owner: Int, margin: Int) -> [Entry] {
  block = entries.get(slot) else return entries
  host = entries.get(owner) else return entries
  unlisted = with_hole(with_hole(with_hole(entries, block.previous, 0), slot, 0), owner, 0)
  with_field(unlisted, slot, :address, host.end() + margin)
}

pub spec fn only_relinks(before: [Entry], after: [Entry]) -> Bool {
  before.size == after.size and every slot, now in after {
    now == Entry { ..before[slot], next: now.next, previous: now.previous }
  }
}

// The block is to leave its place in the ring for a different one.
spec fn may_relink(entries: [Entry], slot: Int, owner: Int) -> Bool {
  block = entries.get(slot) else return false
  host = entries.get(owner) else return false
  has_neighbors(entries, slot)
    and is_slot(entries, owner)
    and is_slot(entries, host.next)
    and is_slot(entries, host.previous)
    and owner != slot
    and owner != block.previous
    and block.previous != slot
    and block.next != slot
    and host.next != slot
    and host.next != block.next
}

spec fn is_relinking(before: [Entry], after: [Entry], slot: Int, owner: Int) -> Bool {
  block = before.get(slot) else return false
  host = before.get(owner) else return false
  before.size == after.size and every other, was in before {
    after[other] == Entry {
      ..was,
      next: if other == slot {
        host.next
      } else if other == owner {
        slot
      } else if other == block.previous {
        block.next
      } else {
        was.next
      },
      previous: if other == slot {
        owner
      } else if other == host.next {
        slot
      } else if other == block.next {
        block.previous
      } else {
        was.previous
      },
    }
  }
}

proof fn relinking_keeps_holes(entries: [Entry], slot: Int, owner: Int) {
  after = linked(unlinked(entries, slot), slot, owner)
  claim only_relinks(entries, after), free_total(after) == free_total(entries)

  prove only_relinks(entries, unlinked(entries, slot))
  prove only_relinks(entries, after)
}

proof fn relinking_sets_links(entries: [Entry], slot: Int, owner: Int) {
  require may_relink(entries, slot, owner)
  claim has_neighbors(unlinked(entries, slot), owner)
  claim is_relinking(entries, linked(unlinked(entries, slot), slot, owner), slot, owner)
}

// `copied_to_hole`, entry by entry.
spec fn is_copied(before: [Entry], after: [Entry], slot: Int, owner: Int, margin: Int) -> Bool {
  block = before.get(slot) else return false
  host = before.get(owner) else return false
  before.size == after.size and every other, was in before {
    after[other] == Entry {
      ..was,
      address: if other == slot { host.end() + margin } else { was.address },
      hole: if other == slot or other == owner or other == block.previous { 0 } else { was.hole },
    }
  }
}

proof fn ring_may_relink(entries: [Entry], region_size: Int, slot: Int, owner: Int, margin: Int) {
  require is_ring(entries, region_size), may_transfer(entries, slot, owner, margin)
  claim may_relink(entries, slot, owner), is_resident(entries, entries[slot].previous)
}

proof fn steps_make_a_transfer(
  before: [Entry],
  copied: [Entry],
  bare: [Entry],
  slot: Int,
  owner: Int,
  margin: Int,
) {
  require may_relink(before, slot, owner), is_copied(before, copied, slot, owner, margin)
  require is_relinking(copied, bare, slot, owner)

  block = before[slot]
  vacated = before[block.previous].hole + block.footprint() + block.hole
  spaced = with_hole(with_hole(bare, block.previous, vacated), owner, margin)
  after = with_hole(spaced, slot, before[owner].hole - margin - block.footprint())
  claim is_transfer(before, after, slot, owner, margin)
}

// The table once the ring has the block in its new place, with the three holes still in no list.
pub spec fn relinked(entries: [Entry], slot: Int, owner: Int, margin: Int) -> [Entry] {
  linked(unlinked(copied_to_hole(entries, slot, owner, margin), slot), slot, owner)
}

proof fn hole_changes_total(entries: [Entry], slot: Int, hole: Int) {
  require 0 <= slot < entries.size
  claim free_total(with_hole(entries, slot, hole))
    == free_total(entries) - entries[slot].hole + hole
}

proof fn address_keeps_total(entries: [Entry], slot: Int, address: Int) {
  claim free_total(with_field(entries, slot, :address, address)) == free_total(entries)
}

proof fn copying_unlists_holes(entries: [Entry], slot: Int, owner: Int, margin: Int) {
  require may_relink(entries, slot, owner)

  previous = entries[slot].previous
  copied = copied_to_hole(entries, slot, owner, margin)
  claim is_copied(entries, copied, slot, owner, margin), may_relink(copied, slot, owner)
  claim free_total(copied)
    == free_total(entries) - entries[previous].hole - entries[slot].hole - entries[owner].hole

  first = with_hole(entries, previous, 0)
  second = with_hole(first, slot, 0)
  hole_changes_total(entries, previous, 0)
  hole_changes_total(first, slot, 0)
  hole_changes_total(second, owner, 0)
  address_keeps_total(with_hole(second, owner, 0), slot, entries[owner].end() + margin)
}

pub proof fn transfer_keeps_ring(
  entries: [Entry],
  region_size: Int,
  slot: Int,
  owner: Int,
  margin: Int,
) {
  require is_ring(entries, region_size), may_transfer(entries, slot, owner, margin)

  block = entries[slot]
  copied = copied_to_hole(entries, slot, owner, margin)
  bare = relinked(entries, slot, owner, margin)
  vacated = entries[block.previous].hole + block.footprint() + block.hole
  rest = entries[owner].hole - margin - block.footprint()
  left = with_hole(bare, block.previous, vacated)
  spaced = with_hole(left, owner, margin)
  after = with_hole(spaced, slot, rest)
  claim is_resident(entries, block.previous), block.previous != slot
  claim has_neighbors(copied, slot),
    has_neighbors(unlinked(copied, slot), owner),
    only_relinks(copied, bare)
  claim is_resident(bare, block.previous), is_resident(left, owner), is_resident(spaced, slot)
  claim bare[block.previous].hole == 0, left[owner].hole == 0, spaced[slot].hole == 0
  claim is_apart(copied, region_size), is_apart(bare, region_size), is_apart(left, region_size)
  claim is_apart(spaced, region_size), is_apart(after, region_size)
  claim is_ring(after, region_size), only_moves(entries, after, slot)
  claim free_total(after) == free_total(entries)

  ring_may_relink(entries, region_size, slot, owner, margin)
  copying_unlists_holes(entries, slot, owner, margin)
  relinking_keeps_holes(copied, slot, owner)
  relinking_sets_links(copied, slot, owner)
  prove is_resident(bare, block.previous), is_resident(left, owner), is_resident(spaced, slot)
  prove bare[block.previous].hole == 0, left[owner].hole == 0, spaced[slot].hole == 0

  // The three holes that are given back add up to the three that were taken.
  prove free_total(after) == free_total(entries) by {
    hole_changes_total(bare, block.previous, vacated)
    hole_changes_total(left, owner, margin)
    hole_changes_total(spaced, slot, rest)
  }

  steps_make_a_transfer(entries, copied, bare, slot, owner, margin)
  transfer_is_ring(entries, after, region_size, slot, owner, margin)
  inner_is_apart(spaced, after, region_size)
  inner_is_apart(left, spaced, region_size)
  inner_is_apart(bare, left, region_size)
  inner_is_apart(copied, bare, region_size)
}

// Whether two tables differ in nothing that the ring or the lists of holes depend on.
pub spec fn has_same_layout(a: [Entry], b: [Entry]) -> Bool {
  a.size == b.size and every slot in 0..a.size {
    a[slot].role == b[slot].role
      and a[slot].hole == b[slot].hole
      and a[slot].size == b[slot].size
      and a[slot].is_resident() == b[slot].is_resident()
      and if a[slot].is_resident() {
        a[slot].address == b[slot].address
          and a[slot].next == b[slot].next
          and a[slot].previous == b[slot].previous
      } else {
        b[slot].pins == 0
      }
      and b[slot].pins >= 0
  }
}

pub proof fn same_layout_keeps_ring(a: [Entry], b: [Entry], region_size: Int) {
  require is_ring(a, region_size), has_same_layout(a, b), b[origin].pins > 0, b[origin].serial == 0
  claim is_ring(b, region_size), free_total(a) == free_total(b)
}
