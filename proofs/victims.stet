// Why trying a set of victims leaves no trace, and why the chosen run has all of its victims in it.
// A block that stayed condemned would be dropped by some later slide, which had no need to.

part of plans

spec fn Candidates.is_true_to(self, entries: [Entry]) -> Bool {
  is_run(entries, @anchor, @last)
    and @size == total_in(entries, :victims(:discardable), @anchor, @last)
}

spec fn may_choose(entries: [Entry], only: Slot?, choice: Run?) -> Bool {
  run = choice else return true
  counts_victims(entries, run, :discardable) and is_allowed(only, run.anchor)
}

// The stretch after this pin has no more than `free` bytes of holes.
spec fn has_at_most(entries: [Entry], pin: Int, free: Int) -> Bool {
  every last in 0..entries.size {
    if is_run(entries, pin, last) { room_in(entries, pin, last, none) <= free }
  }
}

spec fn may_try(
  region: Region,
  pin: Int,
  need: Int,
  only: Slot?,
  candidates: Candidates,
  free: Int,
) -> Bool {
  is_crowded(region, need, only)
    and has_no_victims(region.entries())
    and is_pin(region.entries(), pin)
    and candidates.is_true_to(region.entries())
    and has_at_most(region.entries(), pin, free)
}

// What's left of the surplus once `condemn` has passed this block.
spec fn surplus_after(entries: [Entry], candidates: Candidates, shortfall: Int, slot: Int) -> Int {
  opaque

  decreases max((entries.get(slot) else Entry {}).end(), 0)

  entry = entries.get(slot) else return 0
  if slot == candidates.anchor { return candidates.size - shortfall }
  previous = entries.get(entry.previous) else return 0
  if not (0 <= previous.end() < entry.end()) { return 0 }
  surplus = surplus_after(entries, candidates, shortfall, entry.previous)
  if entry.is_in(:discardable) and entry.footprint() <= surplus {
    surplus - entry.footprint()
  } else {
    surplus
  }
}

spec fn is_victim(entries: [Entry], candidates: Candidates, shortfall: Int, slot: Int) -> Bool {
  is_in_run(entries, candidates.anchor, candidates.last, slot)
    and entries[slot].is_in(:discardable)
    and entries[slot].footprint()
      > surplus_after(entries, candidates, shortfall, entries[slot].previous)
}

spec fn is_sound(entries: [Entry], only: Slot?, drop: Drop) -> Bool {
  drop.candidates.is_true_to(entries)
    and is_allowed(only, drop.run.anchor)
    and is_run(entries, drop.run.anchor, drop.run.last)
    and every slot in 0..entries.size {
      if is_victim(entries, drop.candidates, drop.shortfall, slot) {
        is_in_run(entries, drop.run.anchor, drop.run.last, slot)
      }
    }
}

spec fn is_condemned_up_to(
  before: [Entry],
  after: [Entry],
  candidates: Candidates,
  shortfall: Int,
  last: Int,
) -> Bool {
  before.size == after.size and every slot, was in before {
    after[slot]
      == if is_victim(before, candidates, shortfall, slot)
          and is_in_run(before, candidates.anchor, last, slot) {
            was.with_state(:condemned)
          } else {
            was
          }
  }
}

spec fn is_pardoned(before: [Entry], after: [Entry], anchor: Int, last: Int) -> Bool {
  before.size == after.size and every slot, was in before {
    after[slot]
      == if was.is_in(:condemned) and is_in_run(before, anchor, last, slot) {
        was.with_state(:discardable)
      } else {
        was
      }
  }
}

spec fn are_victims_larger(entries: [Entry], surplus: Int) -> Bool {
  every entry in entries {
    if entry.is_in(:condemned) { entry.footprint() > surplus }
  }
}

// What `condemn` has done once it has passed this block.
spec fn has_condemned(
  before: [Entry],
  after: [Entry],
  candidates: Candidates,
  shortfall: Int,
  slot: Int,
  surplus: Int,
) -> Bool {
  is_reached(before, candidates.anchor, candidates.last, slot)
    and is_condemned_up_to(before, after, candidates, shortfall, slot)
    and are_victims_larger(after, surplus)
    and surplus == surplus_after(before, candidates, shortfall, slot)
    and total_up_to(after, :victims(:condemned), no_slot) + (candidates.size - shortfall - surplus)
      == total_in(before, :victims(:discardable), candidates.anchor, slot)
}

proof fn condemning_goes_on(
  before: [Entry],
  after: [Entry],
  candidates: Candidates,
  shortfall: Int,
  slot: Int,
  surplus: Int,
) {
  require is_in_order(before), has_no_victims(before), slot != candidates.last
  require is_run(before, candidates.anchor, candidates.last)
  require has_condemned(before, after, candidates, shortfall, slot, surplus)

  next = before[slot].next
  claim is_resident(before, next), after[slot].next == next, after[next] == before[next]
  claim if not before[next].is_in(:discardable) {
    has_condemned(before, after, candidates, shortfall, next, surplus)
  } else if before[next].footprint() <= surplus {
    has_condemned(before, after, candidates, shortfall, next, surplus - before[next].footprint())
  } else {
    has_condemned(
      before,
      after.with_item_at(next, before[next].with_state(:condemned)),
      candidates,
      shortfall,
      next,
      surplus,
    )
  }

  stretches.totals_take_in_next(before, slot, :victims(:discardable))

  // A new victim adds just its own bytes to the total.
  stretches.marking_adds_one(after, next, :condemned, no_slot)
}

pub proof fn condemning_keeps_runs(before: [Entry], after: [Entry]) {
  require is_in_order(before), only_condemns(before, after)
  claim has_same_layout(before, after), is_in_order(after)
  claim every anchor in 0..before.size {
    every last in 0..before.size { is_run(after, anchor, last) == is_run(before, anchor, last) }
  }
}

proof fn stretch_is_longest(entries: [Entry], pin: Int, next_pin: Int, free: Int) {
  require is_in_order(entries), is_stretch(entries, pin, next_pin)

  tail = entries[next_pin].previous

  require free == room_in(entries, pin, tail, none)

  claim has_at_most(entries, pin, free)

  prove every last in 0..entries.size {
    if is_run(entries, pin, last) { room_in(entries, pin, last, none) <= free }
  } by {
    stretches.longer_runs_have_more(entries, none, pin, pin, last, tail)
  }
}

// Each victim is larger than the surplus, so a run that left one out would come up short.
proof fn run_needs_every_victim(
  before: [Entry],
  after: [Entry],
  pin: Int,
  need: Int,
  run: Run,
  shortfall: Int,
  total: Int,
) {
  require is_in_order(before), is_in_order(after), has_same_layout(before, after)
  require has_at_most(before, pin, need - shortfall), is_run(before, pin, run.last)
  require makes_room(after, run, need, :condemned), is_between(after, run, pin, run.last)
  require total == total_up_to(after, :victims(:condemned), no_slot),
    are_victims_larger(after, total - shortfall)
  claim every slot, entry in after {
    if entry.is_resident() and entry.is_in(:condemned) {
      is_in_run(after, run.anchor, run.last, slot)
    }
  }

  low = after[run.anchor].end()
  high = after[run.last].end()
  prove run.dropped >= shortfall by {
    stretches.longer_runs_have_more(before, none, pin, run.anchor, run.last, run.last)
    stretches.same_holes_add_up(before, after, low)
    stretches.same_holes_add_up(before, after, high)
    stretches.no_victims_add_nothing(before, low)
    stretches.no_victims_add_nothing(before, high)
  }

  stretches.totals_grow(after, :victims(:condemned), high, no_slot)
  stretches.totals_grow(after, :victims(:condemned), low, high)
  prove every slot, entry in after {
    if entry.is_resident() and entry.is_in(:condemned) {
      is_in_run(after, run.anchor, run.last, slot)
    }
  } by {
    stretches.totals_grow(after, :victims(:condemned), entry.end() - 1, low)
    stretches.totals_include(after, :victims(:condemned), entry.end() - 1, low, slot)
    stretches.totals_include(after, :victims(:condemned), high, no_slot, slot)
  }
}

spec fn may_drop(entries: [Entry], victim: Slot?) -> Bool {
  slot = victim else return true
  is_resident(entries, slot) and entries[slot].pins == 0 and entries[slot].is_in(:discardable)
}

proof fn one_block_is_a_run(entries: [Entry], slot: Slot) {
  require is_in_order(entries), may_drop(entries, slot)

  anchor = entries[slot].previous
  claim is_run(entries, anchor, slot)
  claim total_in(entries, :victims(:discardable), anchor, slot) == entries[slot].footprint()
}

// A plan that was made without a block's mark is still good once the mark has been put back.
proof fn plan_outlasts_unmarking(entries: [Entry], planned: [Entry], slot: Slot, run: Run) {
  require is_resident(entries, slot), not entries[slot].is_in(:condemned)
  require only_condemns(unmarked(entries, slot), planned), holds_victims(planned, run)

  after = planned.with_item_at(slot, entries[slot])
  claim only_condemns(entries, after), holds_victims(after, run)
}
