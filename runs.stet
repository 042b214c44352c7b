// Goes through the runs of blocks that would make room for a request, in one stretch.
//
// A stretch is the blocks and holes from one pinned block up to the next. Sliding a run of its
// blocks together joins the holes around and between them, so the cheapest slide is the cheapest
// run whose holes are enough. That's seldom the whole stretch.

part proofs/runs

import ./entries { Entry, Region, Slot, State, origin }
import ./layout { is_resident }
import ./stretches { has_no_hole, is_allowed, is_in_order, is_run, is_stretch, room_in, total_in }

// The blocks after `anchor`, up to and including `last`. The anchor stays, and those that aren't
// dropped slide down to it, or up if they're after a growing block. The counts are of bytes.
pub data Run {
  anchor: Slot,
  last: Slot,
  slid: Int,
  dropped: Int,
  // A growing block that isn't the anchor or one of the run's has to be fetched from elsewhere.
  fetched: Int = 0,
}

pub inline fn Run.copied(self) -> Int { @slid + @fetched }

// Asks for a hole of `need` bytes, for a new block or else for one that's growing. If that's
// pinned, it's the only anchor that's any use. This is a trait so that an allocation's search is
// compiled without the tests for a growing block, which would slow it by a fifth.
pub trait Request {
  need(self) -> Int
  growing(self) -> Slot?
  only_anchor(self) -> Slot?
}

pub data NewBlock { footprint: Int }

pub NewBlock is Request {
  fn need(self) -> Int { @footprint }
  fn growing(self) -> Slot? { none }
  fn only_anchor(self) -> Slot? { none }
}

// A run that a search moves along the stretch after `pin`. Both of its ends only go forward, so
// each block is looked at twice at most. The four counts are of bytes. Its steps are `inline` so
// that each search is compiled for its own `victims` and `min_holes`.
pub type Window {
  pub readonly pin: Slot,
  // The blocks in this state count as dropped.
  pub readonly victims: State?,
  pub readonly anchor: Slot,
  pub readonly last: Slot,
  // The holes from the anchor's up to the last block's.
  pub readonly holes: Int,
  pub readonly kept: Int,
  pub readonly dropped: Int,
  // The holes from the pin's up to the last block's.
  pub readonly free: Int,
}

pub inline fn Window.new(region: Region, pin: Slot, victims: State?) -> Window {
  claim result.pin == pin and result.victims == victims
  claim result.anchor == pin and result.last == pin
  claim if is_resident(region.entries(), pin) { result.is_true_to(region.entries()) }

  holes = Int(region.get(pin, :hole))
  Window { pin, victims, anchor: pin, last: pin, holes, kept: 0, dropped: 0, free: holes }
}

// Returns the next run that meets a request and takes in at least `min_holes` bytes of holes, or
// none at the end of the stretch. Each anchor has one at most, which is its shortest.
pub inline fn Window.next_run(
  edit self,
  region: Region,
  request: any Request,
  min_holes: Int? = none,
) -> Run? {
  spec before = old self
  spec entries = region.entries()
  spec only = request.only_anchor()
  spec is_valid = is_crowded(region, request.need(), only) and before.is_true_to(entries)

  claim if is_valid { @follows(before, entries) }
  claim if is_valid and result is some(run) {
    makes_room(entries, run, request.need(), @victims)
      and is_allowed(only, run.anchor)
      and is_between(entries, run, @pin, @last)
      and run.last == @last
  }

  claim if is_valid and result is none { @anchor == before.anchor and @has_ended(entries) }
  claim if is_valid and result is none and min_holes is none and is_allowed(only, @anchor) {
    @holes + @dropped < request.need()
  }

  while not @meets(request) or (min_holes is some(least) and @holes < least) {
    invariant if is_valid { @follows(before, entries) and @anchor == before.anchor }

    if not @grow(region) { return none }
  }

  // No one hole is enough, so the anchor never passes the last block.
  run = @run(region, request)
  @shrink(region)
  run
}

// Whether the window would meet a request. `victim` is the size of a kept block to drop as well.
pub inline fn Window.meets(self, request: any Request, victim: Int = 0) -> Bool {
  only = request.only_anchor()
  @holes + @dropped + victim >= request.need() and (only is none or only == @anchor)
}

// The run that the window is on now. `victim` is as for `meets`.
pub inline fn Window.run(self, region: Region, request: any Request, victim: Int = 0) -> Run {
  var fetched = 0
  if request.growing() is some(slot) and not region.is_among(slot, @anchor, @last) {
    fetched = region.footprint(slot)
  }

  Run { anchor: @anchor, last: @last, slid: @kept - victim, dropped: @dropped + victim, fetched }
}

// Takes in the next block, or returns false if that's the pin which ends the stretch.
pub inline fn Window.grow(edit self, region: Region) -> Bool {
  spec before = old self
  spec entries = region.entries()
  spec is_valid = is_in_order(entries) and before.is_true_to(entries)

  claim if is_valid { @follows(before, entries) and @anchor == before.anchor }
  claim if is_valid and not result { self == before and @has_ended(entries) }

  proof if is_valid { window_grows(entries, before) }
  next = region.get(@last, :next)
  if region.is_pinned(next) { return false }
  @last = next
  @free += region.get(next, :hole)
  @holes += region.get(next, :hole)
  footprint = region.footprint(next)
  if @drops(region, next) { @dropped += footprint } else { @kept += footprint }
  true
}

// Makes the first block the anchor.
pub inline fn Window.shrink(edit self, region: Region) {
  spec before = old self
  spec entries = region.entries()
  spec is_valid =
    is_in_order(entries) and before.is_true_to(entries) and before.anchor != before.last

  claim if is_valid { @follows(before, entries) and @last == before.last }

  proof if is_valid { window_shrinks(entries, before) }
  @holes -= region.get(@anchor, :hole)
  @anchor = region.get(@anchor, :next)
  footprint = region.footprint(@anchor)
  if @drops(region, @anchor) { @dropped -= footprint } else { @kept -= footprint }
}

inline fn Window.drops(self, region: Region, slot: Slot) -> Bool {
  @victims is some(state) and region.has_state(slot, state)
}

// The blocks are in order, and no one hole that may be used is enough.
pub spec fn is_crowded(region: Region, need: Int, only: Slot?) -> Bool {
  is_in_order(region.entries())
    and has_no_hole(region.entries(), need, only)
    and is_pin(region.entries(), only else origin)
}
