// How the totals over a run change as it grows, and why no run has more room than its stretch.

part of stretches

pub proof fn ring_is_in_order(entries: [Entry], region_size: Int) {
  require is_ring(entries, region_size)
  claim is_in_order(entries)
}

pub proof fn order_ignores_holes_and_marks(a: [Entry], b: [Entry]) {
  require is_in_order(a), a.size == b.size
  require every slot, now in b {
    if a[slot].is_resident() {
      now == Entry { ..a[slot], hole: now.hole, state: now.state }
        and now.is_resident()
        and now.hole >= 0
    } else {
      now == a[slot]
    }
  }

  claim is_in_order(b)
}

// The ring goes from each block to the one that ends next.
pub proof fn next_is_nearest(entries: [Entry], slot: Int) {
  require is_in_order(entries), is_resident(entries, slot)

  next = entries[slot].next
  claim is_resident(entries, next), entries[next].previous == slot
  claim if next == origin {
    entries[next].pins > 0
  } else {
    entries[slot].end() < entries[next].end()
  }

  claim every other, entry in entries {
    if entry.is_resident() and other != slot {
      entry.end() < entries[slot].end()
        or (next != origin and (other == next or entries[next].end() < entry.end()))
    }
  }
}

pub proof fn origin_is_first(entries: [Entry]) {
  require is_in_order(entries)
  claim is_resident(entries, origin), entries[origin].pins > 0
  claim every entry in entries { entry.pins >= 0 and entry.hole >= 0 }
  claim every entry in entries {
    if entry.is_resident() { entries[origin].end() <= entry.end() <= no_slot }
  }
}

proof fn adds_one(entries: [Entry], measure: Measure, low: Int, high: Int, slot: Int) {
  require low <= high
  require every other, entry in entries {
    (entry.is_resident() and low < entry.end() <= high) == (other == slot)
  }

  claim total_up_to(entries, measure, high)
    == total_up_to(entries, measure, low)
      + if 0 <= slot < entries.size { weight(entries[slot], measure) } else { 0 }
  decreases entries.size

  if entries.size > 0 {
    adds_one(entries[..entries.size - 1], measure, low, high, slot)
  }
}

pub proof fn totals_take_in_next(entries: [Entry], slot: Int, measure: Measure) {
  require is_in_order(entries), is_resident(entries, slot)

  next = entries[slot].next
  claim is_resident(entries, next)
  claim next == origin or total_in(entries, measure, slot, next) == weight(entries[next], measure)
}

pub proof fn totals_grow(entries: [Entry], measure: Measure, low: Int, high: Int) {
  claim 0 <= total_up_to(entries, measure, low)
  claim if low <= high {
    total_up_to(entries, measure, low) <= total_up_to(entries, measure, high)
  }
}

pub proof fn totals_include(entries: [Entry], measure: Measure, low: Int, high: Int, slot: Int) {
  claim if is_resident(entries, slot) and low < entries[slot].end() <= high {
    total_up_to(entries, measure, low) + weight(entries[slot], measure)
      <= total_up_to(entries, measure, high)
  }

  decreases entries.size

  if entries.size > 0 {
    totals_include(entries[..entries.size - 1], measure, low, high, slot)
  }
}

// A run makes no more room than one that it's part of.
pub proof fn longer_runs_have_more(
  entries: [Entry],
  victims: State?,
  first: Int,
  anchor: Int,
  last: Int,
  tail: Int,
) {
  require is_in_order(entries),
    is_resident(entries, first),
    is_resident(entries, anchor),
    is_resident(entries, last),
    is_resident(entries, tail)
  require entries[first].end() <= entries[anchor].end(), entries[last].end() <= entries[tail].end()
  claim room_in(entries, anchor, last, victims) <= room_in(entries, first, tail, victims)

  totals_include(entries, :holes, entries[first].end(), entries[anchor].end(), anchor)
  totals_grow(entries, :holes, entries[last].end(), entries[tail].end())
  totals_grow(entries, :victims(victims), entries[first].end(), entries[anchor].end())
  totals_grow(entries, :victims(victims), entries[last].end(), entries[tail].end())
}

pub proof fn no_victims_add_nothing(entries: [Entry], end: Int) {
  claim total_up_to(entries, :victims(none), end) == 0
}

// No run has more than all of the holes.
pub proof fn room_is_free(entries: [Entry], need: Int) {
  require is_in_order(entries), free_total(entries) < need
  claim lacks_room(entries, need, none, only: none), has_no_hole(entries, need, only: none)

  prove every anchor in 0..entries.size {
    every last in 0..entries.size {
      if is_run(entries, anchor, last) { room_in(entries, anchor, last, none) < need }
    }
  } by {
    no_victims_add_nothing(entries, entries[anchor].end())
    holes_are_free(entries, entries[last].end())
  }
}

pub proof fn one_stretch_has_all(entries: [Entry], need: Int) {
  require is_in_order(entries), every slot, entry in entries { slot == origin or entry.pins == 0 }
  claim lacks_room(entries, need, none, only: none) == (free_total(entries) < need)

  if free_total(entries) < need {
    room_is_free(entries, need)
  } else {
    tail = entries[origin].previous
    start = entries[origin].end()
    adds_one(entries, :holes, start - 1, start, origin)
    prove total_up_to(entries, :holes, start - 1) == 0
    prove total_up_to(entries, :holes, entries[tail].end()) == free_total(entries)
    no_victims_add_nothing(entries, start)
  }
}

proof fn holes_are_free(entries: [Entry], end: Int) {
  require every entry in entries { entry.hole >= 0 }
  claim total_up_to(entries, :holes, end) <= free_total(entries)
}

pub proof fn no_state_adds_nothing(entries: [Entry], state: State, end: Int) {
  require every entry in entries { not entry.is_in(state) }
  claim total_up_to(entries, :victims(state), end) == 0
}

pub proof fn marking_adds_one(entries: [Entry], slot: Int, state: State, end: Int) {
  require is_resident(entries, slot),
    not entries[slot].is_in(state),
    state != :dropped,
    entries[slot].end() <= end

  after = entries.with_item_at(slot, entries[slot].with_state(state))
  claim total_up_to(after, :victims(state), end)
    == total_up_to(entries, :victims(state), end) + entries[slot].footprint()
}

pub proof fn same_holes_add_up(a: [Entry], b: [Entry], end: Int) {
  require has_same_layout(a, b)
  claim total_up_to(a, :holes, end) == total_up_to(b, :holes, end)
}

pub proof fn sliding_ignores_marks(a: [Entry], b: [Entry], need: Int, only: Slot?) {
  require has_same_layout(a, b), every slot, entry in a { b[slot].pins == entry.pins }
  require lacks_room(a, need, none, only)
  claim lacks_room(b, need, none, only)

  prove every anchor in 0..b.size {
    every last in 0..b.size {
      if is_run(b, anchor, last) and is_allowed(only, anchor) {
        room_in(b, anchor, last, none) < need
      }
    }
  } by {
    prove is_run(a, anchor, last), room_in(a, anchor, last, none) < need
    same_holes_add_up(a, b, a[anchor].end())
    no_victims_add_nothing(a, a[anchor].end())
  }
}

// A stretch is a run from one pin up to the next.
pub spec fn is_stretch(entries: [Entry], pin: Int, next_pin: Int) -> Bool {
  is_resident(entries, next_pin)
    and entries[next_pin].pins > 0
    and is_run(entries, pin, entries[next_pin].previous)
    and entries[entries[next_pin].previous].next == next_pin
}

pub proof fn passes_a_stretch(
  entries: [Entry],
  need: Int,
  victims: State?,
  only: Slot?,
  pin: Int,
  next_pin: Int,
) {
  require is_in_order(entries), is_stretch(entries, pin, next_pin)
  require is_resident(entries, only else origin), entries[only else origin].pins > 0
  require lacks_room_below(entries, need, victims, only, entries[pin].end())
  require not is_allowed(only, pin)
    or room_in(entries, pin, entries[next_pin].previous, victims) < need
  claim if next_pin == origin {
    lacks_room(entries, need, victims, only)
  } else {
    lacks_room_below(entries, need, victims, only, entries[next_pin].end())
  }

  tail = entries[next_pin].previous
  next_is_nearest(entries, tail)
  prove every anchor in 0..entries.size {
    every last in 0..entries.size {
      if is_run(entries, anchor, last)
          and is_allowed(only, anchor)
          and entries[pin].end() <= entries[anchor].end() <= entries[tail].end() {
        room_in(entries, anchor, last, victims) < need
      }
    }
  } by {
    longer_runs_have_more(entries, victims, pin, anchor, last, tail)
  }
}
