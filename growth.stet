// Chooses how to make room for a block that outgrows its own space and the hole after it.
//
// Either way of growing is a run. If the run takes in the block's hole, the block grows among its
// neighbors. Otherwise it moves to the hole that the run makes.

import ./entries { Region, Slot }
import ./holes { Holes }
import ./plans { Request, Run }

data Growth { slot: Slot, footprint: Int, is_pinned: Bool }

Growth is Request {
  fn need(self) -> Int { @footprint }
  fn growing(self) -> Slot? { @slot }
  fn only_anchor(self) -> Slot? {
    if @is_pinned { @slot } else { none }
  }
}

// Returns the run that gives a block `need` bytes with the least copying, with its victims
// condemned if it needs any. If there's none, it changes nothing.
pub fn plan(edit region: Region, holes: Holes, slot: Slot, need: Int) -> Run? {
  is_pinned = region.is_pinned(slot)
  if not is_pinned and u32.of(need) is some(size) and holes.find(region, size) is some(owner) {
    copied = region.footprint(slot)
    return push_up(region, slot, need, copied)
      else Run { anchor: owner, last: owner, copied, dropped: 0 }
  }

  // The search is an allocation's, in a table where the block's own space is part of its hole,
  // and the block can't be dropped.
  request = Growth { slot, footprint: need, is_pinned }
  hole = region.get(slot, :hole)
  is_discardable = region.has_state(slot, :discardable)
  region.set(slot, :hole, region.capacity(slot))
  if is_discardable { region.set_state(slot, :kept) }
  run = plans.cheapest_slide(region, request) else plans.condemn_cheapest(edit region, request)
  if is_discardable { region.set_state(slot, :discardable) }
  region.set(slot, :hole, hole)
  run
}

// Returns the shortest run that lets a block grow where it is, if that copies no more than `limit`.
// Nothing else can beat moving to a hole that fits, so this saves looking at every block.
fn push_up(region: Region, slot: Slot, need: Int, limit: Int) -> Run? {
  var last = slot, room = region.capacity(slot), copied = 0
  while room < need {
    last = region.get(last, :next)
    copied += region.footprint(last)
    if region.is_pinned(last) or copied > limit { return none }
    room += region.get(last, :hole)
  }

  Run { anchor: slot, last, copied, dropped: 0 }
}
