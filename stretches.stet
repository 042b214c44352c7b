// What proofs say about runs of blocks, and the room that sliding them would make. Blocks are
// ordered by where they end, since the origin starts where the first block may.

part proofs/stretches

import ./entries { Entry, State, no_slot, origin }
import ./layout { free_total, has_same_layout, is_resident, is_ring }

pub spec fn is_in_run(entries: [Entry], anchor: Int, last: Int, slot: Int) -> Bool {
  is_resident(entries, anchor)
    and is_resident(entries, last)
    and is_resident(entries, slot)
    and entries[anchor].end() < entries[slot].end() <= entries[last].end()
}

// None of the blocks after `anchor`, up to and including `last`, is pinned. There may be none.
pub spec fn is_run(entries: [Entry], anchor: Int, last: Int) -> Bool {
  is_resident(entries, anchor)
    and is_resident(entries, last)
    and entries[anchor].end() <= entries[last].end()
    and every slot, entry in entries {
      if is_in_run(entries, anchor, last, slot) { entry.pins == 0 }
    }
}

// What to add up: the holes, or the blocks that are in some state.
pub type Measure = holes | victims(State?)

pub spec fn weight(entry: Entry, measure: Measure) -> Int {
  match measure {
    :holes => max(entry.hole, 0)
    :victims(some(state)) if entry.is_in(state) => entry.footprint()
    :victims(_) => 0
  }
}

spec fn weight_up_to(entry: Entry, measure: Measure, end: Int) -> Int {
  if entry.is_resident() and entry.end() <= end { weight(entry, measure) } else { 0 }
}

pub spec fn total_up_to(entries: [Entry], measure: Measure, end: Int) -> Int {
  opaque

  entries.sum(entry => weight_up_to(entry, measure, end))
}

pub spec fn total_in(entries: [Entry], measure: Measure, anchor: Int, last: Int) -> Int {
  if not (0 <= anchor < entries.size and 0 <= last < entries.size) { return 0 }
  total_up_to(entries, measure, entries[last].end())
    - total_up_to(entries, measure, entries[anchor].end())
}

// The hole that's made by sliding a run together, and dropping its blocks in the state `victims`.
pub spec fn room_in(entries: [Entry], anchor: Int, last: Int, victims: State?) -> Int {
  entry = entries.get(anchor) else return 0
  entry.hole
    + total_in(entries, :holes, anchor, last)
    + total_in(entries, :victims(victims), anchor, last)
}

// No run whose anchor ends below `end` makes a hole of this size.
pub spec fn lacks_room_below(entries: [Entry], need: Int, victims: State?, end: Int) -> Bool {
  every anchor in 0..entries.size {
    every last in 0..entries.size {
      if is_run(entries, anchor, last) and entries[anchor].end() < end {
        room_in(entries, anchor, last, victims) < need
      }
    }
  }
}

pub spec fn lacks_room(entries: [Entry], need: Int, victims: State?) -> Bool {
  opaque

  every anchor in 0..entries.size {
    every last in 0..entries.size {
      if is_run(entries, anchor, last) { room_in(entries, anchor, last, victims) < need }
    }
  }
}

pub spec fn has_no_hole(entries: [Entry], need: Int) -> Bool {
  every entry in entries { entry.hole < need }
}
