// What has to be true of the table's entries. This is all for proofs, and none of it is compiled.

import ./entries { Entry, grain, no_slot, origin }

pub spec fn is_resident(entries: [Entry], slot: Int) -> Bool {
  0 <= slot < entries.size and entries[slot].is_resident()
}

// No block or hole overlaps another or the table, which is the first `entries.size` bytes.
pub spec fn is_apart(entries: [Entry], region_size: Int) -> Bool {
  0 < entries.size <= region_size <= no_slot
    and (every slot, entry in entries {
      (entry.role == :origin) == (slot == origin)
        and entry.hole >= 0
        and entry.hole % grain == 0
        and if entry.is_resident() {
          entries.size <= entry.address and entry.limit() <= region_size
        } else {
          entry.hole == 0
        }
    })
    and every i, a in entries {
      every j, b in entries {
        if i != j and a.is_resident() and b.is_resident() {
          a.limit() <= b.address or b.limit() <= a.address
        }
      }
    }
}

// Every block has the same bytes in both arenas.
pub spec fn keeps_contents(entries: [Entry], before: [u8], after: [u8]) -> Bool {
  before.size == after.size and every entry in entries {
    if entry.is_resident() { entry.contents(after) == entry.contents(before) }
  }
}

pub spec fn with_hole(entries: [Entry], slot: Int, hole: Int) -> [Entry] {
  if 0 <= slot < entries.size {
    entries.with_item_at(slot, Entry { ..entries[slot], hole })
  } else {
    entries
  }
}
