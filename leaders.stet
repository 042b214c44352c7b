// Finds the largest or the smallest discardable block of a run, as both of its ends go forward.
//
// Searching the run again whenever that block leaves it would take quadratic time if the sizes are
// in order. So a search flags each block that would lead once those below it have left, and the
// next search needn't come until the run has passed them all. The flags are in the table, so only
// one leader can be followed at a time.

import ./entries { Entry, Region, Slot, origin }
import ./layout { is_resident }
import ./stretches { is_in_order, is_in_run, is_reached, is_run }

pub type Extreme = largest | smallest

// `front` leads the blocks up to `flagged_to`, and `back` leads those from there up to `seen_to`.
pub type Leader { extreme: Extreme, front: Slot?, flagged_to: Slot, back: Slot?, seen_to: Slot }

pub fn Leader.new(extreme: Extreme, anchor: Slot) -> Leader {
  Leader { extreme, front: none, flagged_to: anchor, back: none, seen_to: anchor }
}

// Returns the leader of the blocks after `anchor`, up to and including `last`. Neither may be lower
// than it was in the last call.
pub fn Leader.find(edit self, edit region: Region, anchor: Slot, last: Slot) -> Slot? {
  spec entries = (old region).entries()
  spec is_valid =
    is_in_order(entries) and is_run(entries, anchor, last) and (old self).is_behind(entries, last)

  claim if is_valid {
    region.is_same(old region)
      and @is_behind(entries, last)
      and is_pick(entries, anchor, last, result)
  }

  if region.end(anchor) >= region.end(@flagged_to) {
    front = @flag(edit region, anchor, last)
    self = Leader { ..self, front, flagged_to: last, back: none, seen_to: last }
  }

  if @front is some(slot) and region.end(slot) <= region.end(anchor) {
    @front = first_flagged(region, anchor, @flagged_to)
  }

  while @seen_to != last {
    invariant if is_valid { @is_behind(entries, last) }

    @seen_to = region.get(@seen_to, :next)
    if region.has_state(@seen_to, :discardable) { @back = @pick(region, @back, @seen_to) }
  }

  @pick(region, @front, @back)
}

// Flags each of a run's discardable blocks that beats all of the later ones, and returns the first.
fn Leader.flag(self, edit region: Region, anchor: Slot, last: Slot) -> Slot? {
  spec entries = (old region).entries()
  spec is_valid = is_in_order(entries) and is_run(entries, anchor, last)

  claim if is_valid {
    region.is_same(old region) and is_pick(entries, anchor, last, result)
  }

  var leader: Slot? = none, slot = last
  while slot != anchor {
    invariant if is_valid {
      region.is_same(old region)
        and is_reached(entries, anchor, last, slot)
        and is_pick(entries, anchor, last, leader)
    }

    if region.has_state(slot, :discardable) {
      leader = @pick(region, slot, leader)
      region.set_search_flag(slot, leader == slot)
    }

    slot = region.get(slot, :previous)
  }

  leader
}

fn first_flagged(region: Region, anchor: Slot, last: Slot) -> Slot? {
  spec entries = region.entries()
  spec is_valid = is_in_order(entries) and is_in_run(entries, anchor, last, last)

  claim if is_valid { is_pick(entries, anchor, last, result) }

  var slot = anchor
  while slot != last {
    invariant if is_valid { is_reached(entries, anchor, last, slot) }

    slot = region.get(slot, :next)
    if region.has_state(slot, :discardable) and region.has_search_flag(slot) { return slot }
  }

  none
}

// A tie goes to the later block, which stays in the run for longer.
inline fn Leader.pick(self, region: Region, earlier: Slot?, later: Slot?) -> Slot? {
  first = earlier else return later
  second = later else return earlier
  leads = match @extreme {
    :largest => region.footprint(first) > region.footprint(second)
    :smallest => region.footprint(first) < region.footprint(second)
  }

  if leads { earlier } else { later }
}

// If there's a leader, it's one of this run's discardable blocks.
pub spec fn is_pick(entries: [Entry], anchor: Int, last: Int, leader: Slot?) -> Bool {
  slot = leader else return true
  is_in_run(entries, anchor, last, slot) and entries[slot].is_in(:discardable)
}

// It has seen no block after `last`.
pub spec fn Leader.is_behind(self, entries: [Entry], last: Int) -> Bool {
  is_resident(entries, @flagged_to)
    and is_resident(entries, @seen_to)
    and is_resident(entries, last)
    and entries[@flagged_to].end() <= entries[@seen_to].end() <= entries[last].end()
    and is_pick(entries, origin, @flagged_to, @front)
    and is_pick(entries, @flagged_to, @seen_to, @back)
}
