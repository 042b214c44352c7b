// Follows the largest or the smallest discardable block of a run, as both of its ends go forward.
//
// Searching the run again whenever that block leaves it would take quadratic time if the sizes are
// in order. So a search flags each block that would lead once those below it have left, and the
// next search needn't come until the run has passed them all. The flags are in the table, so only
// one leader can be followed at a time.

import ./entries { Region, Slot }

pub type Extreme = largest | smallest

// The flags are right up to `flagged_to`, and `recent` is the leader of the blocks after that.
pub type Leader { extreme: Extreme, pub readonly slot: Slot?, flagged_to: Slot, recent: Slot? }

// Starts with a run that has no blocks.
pub fn Leader.new(extreme: Extreme, anchor: Slot) -> Leader {
  Leader { extreme, slot: none, flagged_to: anchor, recent: none }
}

// The run has taken in one more block.
pub inline fn Leader.add(edit self, region: Region, last: Slot) {
  if not region.has_state(last, :discardable) { return }
  if not @beats(region, @slot, last) { @slot = last }
  if not @beats(region, @recent, last) { @recent = last }
}

// The run's first block has become its anchor.
pub inline fn Leader.remove(edit self, edit region: Region, anchor: Slot, last: Slot) {
  if @slot != anchor { return }
  if region.end(anchor) >= region.end(@flagged_to) { @flag(edit region, anchor, last) }
  @slot = @successor(region, anchor)
}

fn Leader.flag(edit self, edit region: Region, anchor: Slot, last: Slot) {
  var later: Slot? = none, slot = last
  while slot != anchor {
    if region.has_state(slot, :discardable) {
      leads = @beats(region, slot, later)
      region.set_flag(slot, leads)
      if leads { later = slot }
    }

    slot = region.get(slot, :previous)
  }

  (@flagged_to, @recent) = (last, none)
}

fn Leader.successor(self, region: Region, anchor: Slot) -> Slot? {
  var slot = anchor
  while slot != @flagged_to {
    slot = region.get(slot, :next)
    if region.has_state(slot, :discardable) and region.has_flag(slot) {
      return if @beats(region, slot, @recent) { slot } else { @recent }
    }
  }

  @recent
}

// A tie goes to the later block, which stays in the run for longer.
inline fn Leader.beats(self, region: Region, earlier: Slot?, later: Slot?) -> Bool {
  first = earlier else return false
  second = later else return true
  match @extreme {
    :largest => region.footprint(first) > region.footprint(second)
    :smallest => region.footprint(first) < region.footprint(second)
  }
}
