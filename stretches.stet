// What proofs say about runs of blocks, and the room that sliding them would make. Blocks are
// ordered by where they end, since the origin starts where the first block may.

part proofs/stretches

import ./entries { Entry, Slot, State, no_slot, origin }
import ./layout { free_total, has_same_layout, is_resident, is_ring }

// The ring has the blocks in the order of their addresses. That's all that a search relies on, so
// it can be given a table in which a hole is larger than it really is.
pub spec fn is_in_order(entries: [Entry]) -> Bool {
  opaque

  is_resident(entries, origin) and entries[origin].pins > 0 and every slot, entry in entries {
    entry.pins >= 0
      and entry.hole >= 0
      and if entry.is_resident() {
        is_in_line(entries, slot)
      } else {
        entry.hole == 0 and entry.pins == 0
      }
  }
}

spec fn is_in_line(entries: [Entry], slot: Int) -> Bool {
  require 0 <= slot < entries.size

  entry = entries[slot]
  0 <= entries[origin].end() <= entry.end() <= no_slot
    and is_resident(entries, entry.next)
    and is_resident(entries, entry.previous)
    and entries[entry.next].previous == slot
    and entries[entry.previous].next == slot
    and (entry.next == origin or entry.end() < entries[entry.next].end())
    and every other, it in entries {
      if it.is_resident() and other != slot {
        it.end() < entry.end()
          or (entry.next != origin
            and (other == entry.next or entries[entry.next].end() < it.end()))
      }
    }
}

pub spec fn is_in_run(entries: [Entry], anchor: Int, last: Int, slot: Int) -> Bool {
  is_resident(entries, anchor)
    and is_resident(entries, last)
    and is_resident(entries, slot)
    and entries[anchor].end() < entries[slot].end() <= entries[last].end()
}

// Where a walk along a run can be, in either direction: at its anchor, or at one of its blocks.
pub spec fn is_reached(entries: [Entry], anchor: Int, last: Int, slot: Int) -> Bool {
  is_resident(entries, anchor)
    and is_resident(entries, last)
    and (slot == anchor or is_in_run(entries, anchor, last, slot))
}

// None of the blocks after `anchor`, up to and including `last`, is pinned. There may be none.
pub spec fn is_run(entries: [Entry], anchor: Int, last: Int) -> Bool {
  is_resident(entries, anchor)
    and is_resident(entries, last)
    and entries[anchor].end() <= entries[last].end()
    and every slot, entry in entries {
      if is_in_run(entries, anchor, last, slot) { entry.pins == 0 }
    }
}

// What to add up: the holes, or the blocks that are in some state.
pub type Measure = holes | victims(State?)

pub spec fn weight(entry: Entry, measure: Measure) -> Int {
  match measure {
    :holes => max(entry.hole, 0)
    :victims(some(state)) if entry.is_in(state) => entry.footprint()
    :victims(_) => 0
  }
}

spec fn weight_up_to(entry: Entry, measure: Measure, end: Int) -> Int {
  if entry.is_resident() and entry.end() <= end { weight(entry, measure) } else { 0 }
}

pub spec fn total_up_to(entries: [Entry], measure: Measure, end: Int) -> Int {
  opaque

  entries.sum(entry => weight_up_to(entry, measure, end))
}

pub spec fn total_in(entries: [Entry], measure: Measure, anchor: Int, last: Int) -> Int {
  if not (0 <= anchor < entries.size and 0 <= last < entries.size) { return 0 }
  total_up_to(entries, measure, entries[last].end())
    - total_up_to(entries, measure, entries[anchor].end())
}

// The hole that's made by sliding a run together, and dropping its blocks in the state `victims`.
pub spec fn room_in(entries: [Entry], anchor: Int, last: Int, victims: State?) -> Int {
  entry = entries.get(anchor) else return 0
  entry.hole
    + total_in(entries, :holes, anchor, last)
    + total_in(entries, :victims(victims), anchor, last)
}

// `only` is the one anchor that will do, if there's such a limit.
pub spec fn is_allowed(only: Slot?, anchor: Int) -> Bool {
  slot = only else return true
  slot == anchor
}

// No run whose anchor ends below `end` makes a hole of this size.
pub spec fn lacks_room_below(
  entries: [Entry],
  need: Int,
  victims: State?,
  only: Slot?,
  end: Int,
) -> Bool {
  every anchor in 0..entries.size {
    every last in 0..entries.size {
      if is_run(entries, anchor, last)
          and is_allowed(only, anchor)
          and entries[anchor].end() < end {
        room_in(entries, anchor, last, victims) < need
      }
    }
  }
}

pub spec fn lacks_room(entries: [Entry], need: Int, victims: State?, only: Slot?) -> Bool {
  opaque

  every anchor in 0..entries.size {
    every last in 0..entries.size {
      if is_run(entries, anchor, last) and is_allowed(only, anchor) {
        room_in(entries, anchor, last, victims) < need
      }
    }
  }
}

pub spec fn has_no_hole(entries: [Entry], need: Int, only: Slot?) -> Bool {
  every slot, entry in entries { entry.hole < need or not is_allowed(only, slot) }
}
