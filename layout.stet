// What has to be true of the table's entries. This is all for proofs, and none of it is compiled.

import ./entries { Entry, State, grain, no_slot, origin, unlinked }

pub spec fn is_resident(entries: [Entry], slot: Int) -> Bool {
  0 <= slot < entries.size and entries[slot].is_resident()
}

// No block or hole overlaps another or the table, which is the first `entries.size` bytes.
pub spec fn is_apart(entries: [Entry], region_size: Int) -> Bool {
  0 < entries.size <= region_size <= no_slot
    and (every slot, entry in entries {
      (entry.role == :origin) == (slot == origin)
        and entry.size >= 0
        and entry.hole >= 0
        and entry.hole % grain == 0
        and if entry.is_resident() {
          entries.size <= entry.address and entry.limit() <= region_size
        } else {
          entry.hole == 0
        }
    })
    and every i, a in entries {
      every j, b in entries {
        if i != j and a.is_resident() and b.is_resident() {
          a.limit() <= b.address or b.limit() <= a.address
        }
      }
    }
}

// Every block has the same bytes in both arenas.
pub spec fn keeps_contents(entries: [Entry], before: [u8], after: [u8]) -> Bool {
  before.size == after.size and every entry in entries {
    if entry.is_resident() { entry.contents(after) == entry.contents(before) }
  }
}

pub spec fn with_hole(entries: [Entry], slot: Int, hole: Int) -> [Entry] {
  if 0 <= slot < entries.size {
    entries.with_item_at(slot, Entry { ..entries[slot], hole })
  } else {
    entries
  }
}

// Besides being apart, the blocks and holes leave no gaps, and the ring has them in address order.
pub spec fn is_ring(entries: [Entry], region_size: Int) -> Bool {
  opaque

  is_apart(entries, region_size)
    and entries[origin].address == entries.size
    and entries[origin].pins > 0
    and entries[origin].serial == 0
    and every slot, entry in entries {
      entry.pins >= 0
        and if entry.is_resident() {
          is_in_ring(entries, region_size, slot)
        } else {
          entry.pins == 0
        }
    }
}

pub spec fn is_in_ring(entries: [Entry], region_size: Int, slot: Int) -> Bool {
  require 0 <= slot < entries.size

  entry = entries[slot]
  is_resident(entries, entry.next)
    and is_resident(entries, entry.previous)
    and entries[entry.next].previous == slot
    and entries[entry.previous].next == slot
    and entry.limit()
      == if entry.next == origin {
        region_size / grain * grain
      } else {
        entries[entry.next].address
      }
}

pub spec fn is_vacant(entries: [Entry], slot: Int) -> Bool {
  0 <= slot < entries.size and entries[slot].role == :handle and entries[slot].serial == 0
}

// The list that starts at `first` has only vacant entries, and has none twice.
pub spec fn lists_vacant(entries: [Entry], first: Int) -> Bool {
  opaque

  (first == no_slot or is_vacant(entries, first))
    and (every slot, entry in entries {
      if is_vacant(entries, slot) and entry.next != no_slot {
        is_vacant(entries, entry.next) and entry.next != first
      }
    })
    and every i, a in entries {
      every j, b in entries {
        if is_vacant(entries, i)
            and is_vacant(entries, j)
            and a.next == b.next
            and a.next != no_slot {
          i == j
        }
      }
    }
}

pub spec fn free_total(entries: [Entry]) -> Int { entries.sum(entry => entry.hole) }

pub spec fn emptied(entries: [Entry], slot: Int) -> [Entry] {
  if not (0 <= slot < entries.size) { return entries }
  rest = unlinked(entries, slot)
  rest.with_item_at(slot, rest[slot].with_state(:dropped))
}

// The table once a block is dropped, and its memory and hole have gone to the hole before it.
pub spec fn absorbed(entries: [Entry], slot: Int) -> [Entry] {
  entry = entries.get(slot) else return entries
  previous = entries.get(entry.previous) else return entries
  with_hole(
    emptied(with_hole(entries, slot, 0), slot),
    entry.previous,
    previous.hole + entry.footprint() + entry.hole,
  )
}

pub spec fn only_drops(before: [Entry], after: [Entry], victim: Int) -> Bool {
  before.size == after.size and every slot, now in after {
    if not before[slot].is_resident() {
      now == before[slot]
    } else {
      now == Entry {
        ..before[slot],
        hole: now.hole,
        next: now.next,
        previous: now.previous,
        state: if slot == victim { Int(State.dropped) } else { before[slot].state },
      }
    }
  }
}

pub proof fn emptying_keeps_apart(entries: [Entry], region_size: Int, slot: Int) {
  require is_apart(entries, region_size), origin < slot < entries.size, entries[slot].hole == 0
  claim is_apart(emptied(entries, slot), region_size)
  claim every other, entry in entries {
    emptied(entries, slot)[other].hole == entry.hole
      and emptied(entries, slot)[other].end() == entry.end()
  }
}

pub proof fn vacating_keeps_list(before: [Entry], after: [Entry], first: Int, slot: Int) {
  require lists_vacant(before, first), before.size == after.size <= no_slot
  require is_vacant(after, slot), not is_vacant(before, slot), after[slot].next == first
  require every other, entry in before {
    other == slot
      or (is_vacant(after, other) == is_vacant(before, other)
        and (not is_vacant(before, other) or after[other].next == entry.next))
  }

  claim lists_vacant(after, slot)
}

pub proof fn absorbing_keeps_ring(entries: [Entry], region_size: Int, slot: Int) {
  require is_ring(entries, region_size), is_resident(entries, slot), entries[slot].pins == 0
  claim is_ring(absorbed(entries, slot), region_size)
  claim free_total(absorbed(entries, slot)) == free_total(entries) + entries[slot].footprint()
  claim only_drops(entries, absorbed(entries, slot), slot)
  claim is_in_ring(entries, region_size, slot), entries[slot].previous != slot

  prove is_in_ring(entries, region_size, slot)
  prove is_in_ring(entries, region_size, entries[slot].previous)
  prove is_in_ring(entries, region_size, entries[slot].next)
  prove is_apart(absorbed(entries, slot), region_size)
}

// Whether two tables differ in nothing that the ring or the lists of holes depend on.
pub spec fn has_same_layout(a: [Entry], b: [Entry]) -> Bool {
  a.size == b.size and every slot in 0..a.size {
    a[slot].role == b[slot].role
      and a[slot].hole == b[slot].hole
      and a[slot].size == b[slot].size
      and a[slot].is_resident() == b[slot].is_resident()
      and if a[slot].is_resident() {
        a[slot].address == b[slot].address
          and a[slot].next == b[slot].next
          and a[slot].previous == b[slot].previous
      } else {
        b[slot].pins == 0
      }
      and b[slot].pins >= 0
  }
}

pub proof fn same_layout_keeps_ring(a: [Entry], b: [Entry], region_size: Int) {
  require is_ring(a, region_size), has_same_layout(a, b), b[origin].pins > 0, b[origin].serial == 0
  claim is_ring(b, region_size), free_total(a) == free_total(b)
}
