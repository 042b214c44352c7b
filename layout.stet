// What has to be true of the table's entries. This is all for proofs, and none of it is compiled.

part proofs/layout

import ./entries {
  Entry, State, grain, has_neighbors, is_slot, linked, no_slot, origin, rounded, same_outside,
  unlinked, with_field,
}

pub spec fn is_resident(entries: [Entry], slot: Int) -> Bool {
  0 <= slot < entries.size and entries[slot].is_resident()
}

// No block or hole overlaps another or the table, which is the first `entries.size` bytes.
pub spec fn is_apart(entries: [Entry], region_size: Int) -> Bool {
  0 < entries.size <= region_size <= no_slot
    and (every slot, entry in entries {
      (entry.role == :origin) == (slot == origin)
        and entry.size >= 0
        and entry.hole >= 0
        and entry.hole % grain == 0
        and if entry.is_resident() {
          entries.size <= entry.address and entry.limit() <= region_size
        } else {
          entry.hole == 0
        }
    })
    and every i, a in entries {
      every j, b in entries {
        if i != j and a.is_resident() and b.is_resident() {
          a.limit() <= b.address or b.limit() <= a.address
        }
      }
    }
}

// Besides being apart, the blocks and holes leave no gaps, and the ring has them in address order.
pub spec fn is_ring(entries: [Entry], region_size: Int) -> Bool {
  opaque

  is_apart(entries, region_size)
    and entries[origin].address == entries.size
    and entries[origin].pins > 0
    and entries[origin].serial == 0
    and every slot, entry in entries {
      entry.pins >= 0
        and if entry.is_resident() {
          is_in_ring(entries, region_size, slot)
        } else {
          entry.pins == 0
        }
    }
}

pub spec fn is_in_ring(entries: [Entry], region_size: Int, slot: Int) -> Bool {
  require 0 <= slot < entries.size

  entry = entries[slot]
  is_resident(entries, entry.next)
    and is_resident(entries, entry.previous)
    and entries[entry.next].previous == slot
    and entries[entry.previous].next == slot
    and entry.limit()
      == if entry.next == origin {
        region_size / grain * grain
      } else {
        entries[entry.next].address
      }
}

pub spec fn is_vacant(entries: [Entry], slot: Int) -> Bool {
  0 <= slot < entries.size and entries[slot].role == :handle and entries[slot].serial == 0
}

// The list that starts at `first` has each vacant entry once, and no others. `stack` has them in
// the opposite order.
pub spec fn lists_vacant(entries: [Entry], first: Int, stack: [Int]) -> Bool {
  opaque

  claim if result {
    if first == no_slot {
      every slot in 0..entries.size { not is_vacant(entries, slot) }
    } else {
      is_vacant(entries, first)
    }
  }

  entries.size <= no_slot
    and first == (stack.last() else no_slot)
    and (every i, slot in stack {
      is_vacant(entries, slot) and entries[slot].next == if i == 0 { no_slot } else { stack[i - 1] }
    })
    and (every j in 0..stack.size {
      every i in 0..j { stack[i] != stack[j] }
    })
    and every slot in 0..entries.size {
      if is_vacant(entries, slot) { stack.has(slot) }
    }
}

pub spec fn free_total(entries: [Entry]) -> Int { entries.sum(entry => entry.hole) }

// Every block has the same bytes in both arenas.
pub spec fn keeps_contents(entries: [Entry], before: [u8], after: [u8]) -> Bool {
  before.size == after.size and every entry in entries {
    if entry.is_resident() { entry.contents(after) == entry.contents(before) }
  }
}
