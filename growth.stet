// Chooses how to make room for a block that outgrows its own space and the hole after it.

part proofs/growth

import ./entries { Entry, Region, Slot, State, origin }
import ./holes { Holes }
import ./layout { free_total, is_resident, with_hole }
import ./plans { has_no_victims, holds_victims, only_condemns }
import ./runs { Request, Run, is_crowded }
import ./stretches { is_in_order, is_run, lacks_room }

// Each way of growing is a run, and they differ in where the growing block is.
pub type Way =
  // It's the anchor. It stays where it is, and the run's blocks slide up.
  | push_up
  // It's one of the run's blocks. Those after it slide up, and those before it slide down. Then it
  // moves down too.
  | spread_out
  // It's outside the run. The run's blocks slide down, and it moves to the hole that they leave.
  | move_away

data Growth { slot: Slot, footprint: Int, is_pinned: Bool }

Growth is Request {
  fn need(self) -> Int { @footprint }
  fn growing(self) -> Slot? { @slot }
  fn only_anchor(self) -> Slot? {
    if @is_pinned { @slot } else { none }
  }
}

// Returns the run that gives a block `need` bytes with the least copying, with its victims
// condemned if it needs any. If there's none, it changes nothing.
pub fn plan(edit region: Region, holes: Holes, slot: Slot, need: Int) -> Run? {
  spec before = old region
  spec entries = before.entries()
  spec is_valid = is_in_order(entries)
    and holes.lists_all(entries, before.arena())
    and has_no_victims(entries)
    and is_resident(entries, slot)
    and need > entries[slot].footprint() + entries[slot].hole

  claim if result is none { identical(region, before) }
  claim if is_valid and result is none { not can_grow(entries, slot, need, :discardable) }
  claim if is_valid and result is some(run) {
    region.arena() == before.arena()
      and only_condemns(entries, region.entries())
      and holds_victims(region.entries(), run)
      and region.entries()[slot] == entries[slot]
      and (entries[slot].pins == 0 or run.anchor == slot)
  }

  claim if is_valid and can_grow(entries, slot, need, none) {
    result is not none and has_no_victims(region.entries())
  }

  own = region.footprint(slot)
  if short_push_up(region, slot, need, limit: own) is some(run) { return run }
  is_pinned = region.is_pinned(slot)
  if not is_pinned and u32.of(need) is some(size) and holes.find(region, size) is some(owner) {
    return Run { anchor: owner, last: owner, slid: 0, dropped: 0, fetched: own }
  }

  // The search is an allocation's, in a table where the block's own space is part of its hole.
  request = Growth { slot, footprint: need, is_pinned }
  hole = region.get(slot, :hole)
  region.set(slot, :hole, region.capacity(slot))
  spec searched = region.entries()
  proof if is_valid {
    lending_keeps_room(entries, searched, slot, need, request.only_anchor())
    prove is_crowded(region, need, request.only_anchor()), has_no_victims(searched)
  }

  run = plans.cheapest_slide(region, request)
    else plans.condemn_sparing(edit region, request, spared: slot)
  spec planned = region.entries()
  region.set(slot, :hole, hole)
  proof if is_valid and run is some(found) {
    prove only_condemns(searched, planned), holds_victims(planned, found)
    prove region.entries() == planned.with_item_at(slot, entries[slot])
  }

  run
}

// Returns the shortest run that lets a block grow where it is, if that copies no more than `limit`.
// Any other way copies the block itself, so this saves looking at every block.
fn short_push_up(region: Region, slot: Slot, need: Int, limit: Int) -> Run? {
  spec entries = region.entries()
  spec is_valid = is_in_order(entries) and is_resident(entries, slot)

  claim if is_valid and result is some(run) {
    run.anchor == slot and is_run(entries, slot, run.last)
  }

  var last = slot, room = region.capacity(slot), slid = 0
  while room < need {
    last = region.get(last, :next)
    slid += region.footprint(last)
    if region.is_pinned(last) or slid > limit { return none }
    room += region.get(last, :hole)
  }

  Run { anchor: slot, last, slid, dropped: 0 }
}

pub fn way_of(region: Region, slot: Slot, run: Run) -> Way {
  if slot == run.anchor { return :push_up }
  if region.is_among(slot, run.anchor, run.last) { :spread_out } else { :move_away }
}

// Returns half of the bytes that a run leaves spare once the block has grown. They go just before
// the block if it moves, and otherwise just after the blocks that it pushes up. If it had all of
// them, the next block to grow would have none, and would have to take them back.
pub fn margin(region: Region, slot: Slot, need: Int, run: Run, way: Way) -> Int {
  freed = region.limit(run.last) - region.end(run.anchor) - run.slid
  own = match way {
    :push_up | :spread_out => region.footprint(slot)
    // Its old place only counts if that adjoins the new hole.
    :move_away => if region.get(run.last, :next) == slot { region.capacity(slot) } else { 0 }
  }

  // Less than a whole step would be no use to a neighbor that grows alike, and just split a hole.
  step = need - region.footprint(slot)
  (freed + own - need) / (2 * step) * step
}

// The table as the search for victims sees it: the block's space is in its hole, and it has no
// mark.
spec fn lent(entries: [Entry], slot: Int) -> [Entry] {
  entry = entries.get(slot) else return entries
  entries.with_item_at(slot, Entry { ..entry.without_mark(), hole: entry.footprint() + entry.hole })
}

// Whether some run has `need` bytes for a block, if the others in the state `victims` are dropped.
// A run that has the block's hole has its own space too. A pinned block has to be the anchor.
pub spec fn can_grow(entries: [Entry], slot: Slot, need: Int, victims: State?) -> Bool {
  entry = entries.get(slot) else return false
  not lacks_room(lent(entries, slot), need, victims, if entry.pins > 0 { slot } else { none })
}
