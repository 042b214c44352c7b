// Chooses which blocks to slide, or else to drop, when no hole is large enough. runs.stet finds the
// runs that would do, and this compares them.

part proofs/victims

import ./entries { Entry, Region, Slot, State, no_slot, origin }
import ./layout { has_same_layout, is_resident }
import ./leaders { Leader }
import ./runs { Request, Run, Window, counts_victims, is_between, is_crowded, is_pin, makes_room }
import ./stretches {
  has_no_hole, is_allowed, is_in_order, is_in_run, is_reached, is_run, is_stretch, lacks_room,
  lacks_room_below, passes_a_stretch, room_in, total_in, total_up_to,
}

// `free` is the size of all of the stretch's holes.
data Survey { cheapest: Run?, free: Int, next_pin: Slot }

// The discardable blocks after `anchor`, up to and including `last`. `size` is all of their bytes.
data Candidates { anchor: Slot, last: Slot, size: Int }

fn candidates_in(run: Run) -> Candidates {
  Candidates { anchor: run.anchor, last: run.last, size: run.dropped }
}

fn lone_candidate(region: Region, slot: Slot) -> Candidates {
  Candidates { anchor: region.get(slot, :previous), last: slot, size: region.footprint(slot) }
}

// A way to make room by dropping. `condemn` picks victims from `candidates` to cover the bytes that
// the stretch's holes are short by, and `run` is what has to slide then.
data Drop { candidates: Candidates, shortfall: Int, run: Run }

// Returns the run that meets a request with the least copying, in any stretch, and drops nothing.
pub fn cheapest_slide(region: Region, request: any Request) -> Run? {
  spec entries = region.entries()
  spec only = request.only_anchor()
  spec is_valid = is_crowded(region, request.need(), only)

  claim if is_valid and result is some(run) {
    is_run(entries, run.anchor, run.last) and is_allowed(only, run.anchor)
  }

  claim if is_valid and result is none { lacks_room(entries, request.need(), none, only) }

  var best: Run? = none, pin = origin
  loop {
    invariant if is_valid { is_pin(entries, pin) }

    invariant if is_valid and best is none {
      lacks_room_below(entries, request.need(), none, only, entries[pin].end())
    }

    found = survey(region, pin, request, none)
    if found.cheapest is some(run) and is_better(region, request, run, best) { best = run }
    proof if is_valid and best is none {
      passes_a_stretch(entries, request.need(), none, only, pin, found.next_pin)
    }

    pin = found.next_pin
    if pin == origin { return best }
  }
}

// For when `cheapest_slide` has found nothing. Returns the best run that drops blocks other than
// `spared`, with its victims condemned. If there's none, it changes nothing.
pub fn condemn_sparing(edit region: Region, request: any Request, spared: Slot?) -> Run? {
  spec before = old region
  spec entries = before.entries()
  spec only = request.only_anchor()
  spec is_valid = is_crowded(before, request.need(), only)
    and has_no_victims(entries)
    and is_resident(entries, spared else origin)

  claim if result is none { identical(region, before) }
  claim if is_valid and result is none {
    lacks_room(unmarked(entries, spared), request.need(), :discardable, only)
  }

  claim if is_valid and result is some(run) {
    region.arena() == before.arena()
      and only_condemns(entries, region.entries())
      and holds_victims(region.entries(), run)
      and is_allowed(only, run.anchor)
      and if spared is some(slot) { region.entries()[slot] == entries[slot] }
  }

  slot = spared else return condemn_cheapest(edit region, request)

  // Its mark is taken off during the search, so that no loop has to test for it.
  is_discardable = region.has_state(slot, :discardable)
  if is_discardable { region.set_state(slot, :kept) }
  proof if is_valid {
    stretches.order_ignores_holes_and_marks(entries, region.entries())
    prove is_crowded(region, request.need(), only), has_no_victims(region.entries())
  }

  run = condemn_cheapest(edit region, request)
  spec planned = region.entries()
  if is_discardable { region.set_state(slot, :discardable) }
  proof if is_valid and run is some(found) {
    prove region.entries() == planned.with_item_at(slot, entries[slot])
    plan_outlasts_unmarking(entries, planned, slot, found)
  }

  run
}

// Finds a way to drop in each stretch, and condemns the victims of the one that copies least.
fn condemn_cheapest(edit region: Region, request: any Request) -> Run? {
  spec before = old region
  spec entries = before.entries()
  spec only = request.only_anchor()
  spec is_valid = is_crowded(before, request.need(), only) and has_no_victims(entries)

  claim if result is none { identical(region, before) }
  claim if is_valid and result is none { lacks_room(entries, request.need(), :discardable, only) }
  claim if is_valid and result is some(run) {
    region.arena() == before.arena()
      and only_condemns(entries, region.entries())
      and holds_victims(region.entries(), run)
      and is_allowed(only, run.anchor)
  }

  var best: Drop? = none, pin = origin
  loop {
    invariant if best is none { identical(region, before) }
    invariant if is_valid { region.is_same(before) and is_pin(entries, pin) }
    invariant if is_valid and best is some(drop) { is_sound(entries, only, drop) }
    invariant if is_valid and best is none {
      lacks_room_below(entries, request.need(), :discardable, only, entries[pin].end())
    }

    found = survey(region, pin, request, :discardable)
    proof if is_valid { stretch_is_longest(entries, pin, found.next_pin, found.free) }

    // Sparing some of the run's discardable blocks can only add to the copying.
    if found.cheapest is some(run) and is_better(region, request, run, best?.run) {
      drop = plan_drop(edit region, pin, request, found.free, run)
      if is_better(region, request, drop.run, best?.run) { best = drop }
    }

    proof if is_valid and best is none {
      passes_a_stretch(entries, request.need(), :discardable, only, pin, found.next_pin)
    }

    pin = found.next_pin
    if pin == origin { break }
  }

  chosen = try best
  _ = condemn(edit region, chosen.candidates, chosen.shortfall)
  proof if is_valid { condemning_keeps_runs(entries, region.entries()) }

  chosen.run
}

// Chooses one stretch's victims, given the run that's best if all of its discardable blocks go.
//
// Finding the very cheapest set that has no needless victim is a knapsack problem, so this tries
// the five that NOTES.md lists, and the earlier of two equals wins. If some of the best run's
// blocks are spared, holes from far away have to make up for them. It may then be cheaper to find a
// run that has less or nothing to spare, to take the victims from among the holes, or to drop one
// block elsewhere.
fn plan_drop(
  edit region: Region,
  pin: Slot,
  request: any Request,
  free: Int,
  best_run: Run,
) -> Drop {
  spec entries = (old region).entries()
  spec only = request.only_anchor()
  spec is_valid = may_try(old region, pin, request.need(), only, candidates_in(best_run), free)
    and is_allowed(only, best_run.anchor)

  claim if is_valid {
    region.is_same(old region) and is_sound(entries, only, result)
  }

  // No way copies less than the best run, so a tight run that copies as little saves trying the
  // rest.
  shortfall = request.need() - free
  candidates = candidates_in(best_run)
  needed = condemn(edit region, candidates, shortfall)
  proof if is_valid { condemning_keeps_runs(entries, region.entries()) }
  pardon(edit region, candidates)
  prove if is_valid { region.is_same(old region) }
  if needed == candidates.size { return Drop { candidates, shortfall, run: best_run } }

  tight = best_tight_run(edit region, pin, request, shortfall)
  if tight is some(run) and run.copied() == best_run.copied() {
    return Drop { candidates: candidates_in(run), shortfall, run }
  }

  // 1. The best run.
  var best = try_drop(edit region, pin, request, candidates, shortfall)

  // 2. The leanest run.
  leanest = leanest_run(region, pin, request, min_holes: 0)
  best = better_drop(edit region, pin, request, best, candidates_in(leanest))

  // 3. The leanest run that takes in all of the holes.
  with_all_holes = leanest_run(region, pin, request, min_holes: free)
  best = better_drop(edit region, pin, request, best, candidates_in(with_all_holes))

  // 4. The best tight run.
  if tight is some(run) {
    best = better_drop(edit region, pin, request, best, candidates_in(run))
  }

  // 5. The best single block.
  victim = best_lone_victim(edit region, pin, request) else return best
  proof if is_valid { one_block_is_a_run(entries, victim) }
  better_drop(edit region, pin, request, best, lone_candidate(region, victim))
}

// Returns the drop from these candidates if it beats `best`, and otherwise `best`.
fn better_drop(
  edit region: Region,
  pin: Slot,
  request: any Request,
  best: Drop,
  candidates: Candidates,
) -> Drop {
  spec entries = (old region).entries()
  spec only = request.only_anchor()
  spec is_valid = is_sound(entries, only, best)
    and may_try(old region, pin, request.need(), only, candidates, request.need() - best.shortfall)

  claim result.shortfall == best.shortfall
  claim if is_valid {
    region.is_same(old region) and is_sound(entries, only, result)
  }

  drop = try_drop(edit region, pin, request, candidates, best.shortfall)
  if is_better(region, request, drop.run, best.run) { drop } else { best }
}

// Returns the leanest of a stretch's runs that take in at least `min_holes` bytes of holes.
fn leanest_run(region: Region, pin: Slot, request: any Request, min_holes: Int) -> Run {
  spec entries = region.entries()
  spec only = request.only_anchor()
  spec is_valid = is_crowded(region, request.need(), only) and is_pin(entries, pin)

  claim if is_valid { may_choose(entries, only, result) }

  var leanest: Run? = none, window = Window(region, pin, :discardable)
  while window.next_run(region, request, min_holes) is some(run) {
    invariant if is_valid {
      window.is_true_to(entries)
        and window.victims == :discardable
        and may_choose(entries, only, leanest)
    }

    if is_leaner(region, request, run, leanest) { leanest = run }
  }

  leanest else panic("the whole stretch is such a run")
}

// A run is tight if none of its discardable blocks could be spared, not even the smallest.
fn best_tight_run(edit region: Region, pin: Slot, request: any Request, shortfall: Int) -> Run? {
  spec entries = (old region).entries()
  spec only = request.only_anchor()
  spec is_valid = is_crowded(old region, request.need(), only) and is_pin(entries, pin)

  claim if is_valid {
    region.is_same(old region) and may_choose(entries, only, result)
  }

  var best: Run? = none, window = Window(region, pin, :discardable)
  var smallest = Leader(:smallest, pin)
  while window.next_run(region, request) is some(run) {
    invariant if is_valid {
      region.is_same(old region)
        and window.is_true_to(entries)
        and window.victims == :discardable
        and smallest.is_behind(entries, window.last)
        and may_choose(entries, only, best)
    }

    if is_better(region, request, run, best)
        and smallest.find(edit region, run.anchor, run.last) is some(slot)
        and run.dropped - region.footprint(slot) < shortfall {
      best = run
    }
  }

  best
}

// Returns the block that's best to drop as a stretch's only victim, if any one is enough. Only the
// largest discardable block of a run counts, so this has to move the window itself.
fn best_lone_victim(edit region: Region, pin: Slot, request: any Request) -> Slot? {
  spec entries = (old region).entries()
  spec is_valid = is_in_order(entries) and is_pin(entries, pin)

  claim if is_valid { region.is_same(old region) and may_drop(entries, result) }

  var best: Run? = none, victim: Slot? = none, window = Window(region, pin, victims: none)
  var largest = Leader(:largest, pin)
  loop {
    invariant if is_valid {
      region.is_same(old region)
        and window.is_true_to(entries)
        and largest.is_behind(entries, window.last)
    }

    // The victim may be behind the window by now, but it was once in it.
    invariant if is_valid { may_drop(entries, victim) }

    if largest.find(edit region, window.anchor, window.last) is some(slot)
        and window.meets(request, victim: region.footprint(slot)) {
      run = window.run(region, request, victim: region.footprint(slot))
      if is_better(region, request, run, best) { (best, victim) = (run, slot) }
      window.shrink(region)
    } else if not window.grow(region) {
      return victim
    }
  }
}

// Works out what dropping from these candidates would cost, and leaves the region as it was.
fn try_drop(
  edit region: Region,
  pin: Slot,
  request: any Request,
  candidates: Candidates,
  shortfall: Int,
) -> Drop {
  spec entries = (old region).entries()
  spec only = request.only_anchor()
  spec is_valid =
    may_try(old region, pin, request.need(), only, candidates, request.need() - shortfall)

  claim result.shortfall == shortfall
  claim if is_valid {
    region.is_same(old region) and is_sound(entries, only, result)
  }

  _total = condemn(edit region, candidates, shortfall)
  proof if is_valid { condemning_keeps_runs(entries, region.entries()) }
  run = survey(region, pin, request, :condemned).cheapest
    else panic("the victims cover the shortfall")
  proof if is_valid {
    run_needs_every_victim(entries, region.entries(), pin, request.need(), run, shortfall, _total)
  }

  pardon(edit region, candidates)
  Drop { candidates, shortfall, run }
}

// Condemns enough of the candidates to cover the stretch's shortfall, and returns their
// bytes. Each victim is larger than the surplus that's left, so none of them could have been kept.
fn condemn(edit region: Region, candidates: Candidates, shortfall: Int) -> Int {
  spec before = old region
  spec entries = before.entries()
  spec is_valid =
    is_in_order(entries) and has_no_victims(entries) and candidates.is_true_to(entries)

  claim if is_valid {
    region.arena() == before.arena()
      and only_condemns(entries, region.entries())
      and is_condemned_up_to(entries, region.entries(), candidates, shortfall, candidates.last)
      and result == total_up_to(region.entries(), :victims(:condemned), no_slot)
      and are_victims_larger(region.entries(), result - shortfall)
  }

  proof if is_valid {
    stretches.no_state_adds_nothing(entries, :condemned, no_slot)
  }

  var surplus = candidates.size - shortfall, slot = candidates.anchor
  while slot != candidates.last {
    invariant if is_valid {
      region.arena() == before.arena()
        and has_condemned(entries, region.entries(), candidates, shortfall, slot, surplus)
    }

    proof if is_valid {
      condemning_goes_on(entries, region.entries(), candidates, shortfall, slot, surplus)
    }

    slot = region.get(slot, :next)
    if not region.has_state(slot, :discardable) { continue }
    footprint = region.footprint(slot)
    if footprint <= surplus { surplus -= footprint } else { region.set_state(slot, :condemned) }
  }

  shortfall + surplus
}

// Undoes `condemn`.
fn pardon(edit region: Region, candidates: Candidates) {
  spec before = old region
  spec entries = before.entries()
  spec is_valid = is_in_order(entries) and is_run(entries, candidates.anchor, candidates.last)

  claim if is_valid {
    region.arena() == before.arena()
      and is_pardoned(entries, region.entries(), candidates.anchor, candidates.last)
  }

  var slot = candidates.anchor
  while slot != candidates.last {
    invariant if is_valid {
      region.arena() == before.arena()
        and is_reached(entries, candidates.anchor, candidates.last, slot)
        and is_pardoned(entries, region.entries(), candidates.anchor, slot)
    }

    slot = region.get(slot, :next)
    if region.has_state(slot, :condemned) { region.set_state(slot, :discardable) }
  }
}

// Finds the best run in the stretch that follows a pinned block, if it drops all of its blocks that
// are in the state `victims`.
inline fn survey(region: Region, pin: Slot, request: any Request, victims: State?) -> Survey {
  spec entries = region.entries()
  spec only = request.only_anchor()
  spec is_valid = is_crowded(region, request.need(), only) and is_pin(entries, pin)

  claim if is_valid { is_stretch(entries, pin, result.next_pin) }
  claim if is_valid {
    result.free == room_in(entries, pin, entries[result.next_pin].previous, none)
  }

  claim if is_valid and result.cheapest is some(run) {
    makes_room(entries, run, request.need(), victims)
      and is_allowed(only, run.anchor)
      and is_between(entries, run, pin, entries[result.next_pin].previous)
  }

  claim if is_valid and result.cheapest is none and is_allowed(only, pin) {
    room_in(entries, pin, entries[result.next_pin].previous, victims) < request.need()
  }

  var cheapest: Run? = none, window = Window(region, pin, victims)
  while window.next_run(region, request) is some(run) {
    invariant if is_valid {
      window.is_true_to(entries) and window.pin == pin and window.victims == victims
    }

    invariant if is_valid and cheapest is none { window.anchor == pin }
    invariant if is_valid and cheapest is some(best) {
      makes_room(entries, best, request.need(), victims)
        and is_allowed(only, best.anchor)
        and is_between(entries, best, pin, window.last)
    }

    if is_better(region, request, run, cheapest) { cheapest = run }
  }

  Survey { cheapest, free: window.free, next_pin: region.get(window.last, :next) }
}

// The order in which ways to make room are preferred. Age comes before the bytes that are dropped,
// and address doesn't count at all. Otherwise a full cache could keep dropping the block that it
// had just made.
fn is_better(region: Region, request: any Request, run: Run, other: Run?) -> Bool {
  claim result or other is not none

  best = other else return true
  if run.copied() != best.copied() { return run.copied() < best.copied() }

  // A growing block stays at its address only if it's the anchor.
  stays = request.growing() == run.anchor
  if stays != (request.growing() == best.anchor) { return stays }
  if run.last != best.last { return region.serial(run.last) < region.serial(best.last) }
  run.dropped < best.dropped
}

// Of two runs that copy the same, the leaner drops fewer bytes, which leaves less to spare. This
// only picks candidates, and the ways that come of them are still compared by `is_better`.
fn is_leaner(region: Region, request: any Request, run: Run, other: Run?) -> Bool {
  if other is some(best) and run.copied() == best.copied() and run.dropped != best.dropped {
    return run.dropped < best.dropped
  }

  is_better(region, request, run, other)
}

pub spec fn has_no_victims(entries: [Entry]) -> Bool {
  every entry in entries { not entry.is_in(:condemned) }
}

pub spec fn unmarked(entries: [Entry], spared: Slot?) -> [Entry] {
  slot = spared else return entries
  entry = entries.get(slot) else return entries
  entries.with_item_at(slot, entry.without_mark())
}

// Nothing has changed, except that some blocks that were discardable and not pinned are condemned.
pub spec fn only_condemns(before: [Entry], after: [Entry]) -> Bool {
  before.size == after.size and every slot, was in before {
    after[slot] == was
      or (after[slot] == was.with_state(:condemned)
        and was.is_resident()
        and was.is_in(:discardable)
        and was.pins == 0)
  }
}

// So sliding the run leaves no block condemned.
pub spec fn holds_victims(entries: [Entry], run: Run) -> Bool {
  is_run(entries, run.anchor, run.last) and every slot, entry in entries {
    if entry.is_in(:condemned) { is_in_run(entries, run.anchor, run.last, slot) }
  }
}
