// Why the planner misses no way to make room.

part of plans

spec fn is_pin(entries: [Entry], slot: Int) -> Bool {
  is_resident(entries, slot) and entries[slot].pins > 0
}

spec fn counts_victims(entries: [Entry], run: Run, victims: State?) -> Bool {
  is_run(entries, run.anchor, run.last)
    and run.dropped == total_in(entries, :victims(victims), run.anchor, run.last)
}

spec fn may_choose(entries: [Entry], only: Slot?, choice: Run?) -> Bool {
  run = choice else return true
  counts_victims(entries, run, :discardable) and is_allowed(only, run.anchor)
}

spec fn makes_room(entries: [Entry], run: Run, need: Int, victims: State?) -> Bool {
  counts_victims(entries, run, victims) and room_in(entries, run.anchor, run.last, victims) >= need
}

spec fn is_between(entries: [Entry], run: Run, first: Int, last: Int) -> Bool {
  is_resident(entries, first)
    and is_resident(entries, last)
    and is_resident(entries, run.anchor)
    and is_resident(entries, run.last)
    and entries[first].end() <= entries[run.anchor].end()
    and entries[run.last].end() <= entries[last].end()
}

// What `survey`'s variables stand for.
spec fn is_window(
  entries: [Entry],
  pin: Int,
  anchor: Int,
  last: Int,
  victims: State?,
  free: Int,
  holes: Int,
  dropped: Int,
) -> Bool {
  is_run(entries, pin, last)
    and is_resident(entries, anchor)
    and entries[pin].end() <= entries[anchor].end() <= entries[last].end()
    and free == entries[pin].hole + total_in(entries, :holes, pin, last)
    and holes == entries[anchor].hole + total_in(entries, :holes, anchor, last)
    and dropped == total_in(entries, :victims(victims), anchor, last)
}

proof fn window_grows(
  entries: [Entry],
  pin: Int,
  anchor: Int,
  last: Int,
  victims: State?,
  free: Int,
  holes: Int,
  dropped: Int,
) {
  require is_in_order(entries), is_window(entries, pin, anchor, last, victims, free, holes, dropped)

  next = entries[last].next
  claim is_resident(entries, next),
    entries[next].previous == last,
    free == room_in(entries, pin, last, none)
  claim if entries[next].pins > 0 {
    is_stretch(entries, pin, next)
  } else {
    entries[last].end() < entries[next].end()
      and is_window(
        entries,
        pin,
        anchor,
        next,
        victims,
        free + entries[next].hole,
        holes + entries[next].hole,
        dropped + stretches.weight(entries[next], :victims(victims)),
      )
  }

  stretches.totals_take_in_next(entries, last, :holes)
  stretches.totals_take_in_next(entries, last, :victims(victims))
  stretches.no_victims_add_nothing(entries, entries[pin].end())
}

proof fn window_shrinks(
  entries: [Entry],
  need: Int,
  pin: Int,
  anchor: Int,
  last: Int,
  victims: State?,
  free: Int,
  holes: Int,
  dropped: Int,
) {
  require is_in_order(entries), is_window(entries, pin, anchor, last, victims, free, holes, dropped)
  require entries[anchor].hole < need, holes + dropped >= need

  next = entries[anchor].next
  claim is_resident(entries, next), is_run(entries, anchor, last)
  claim is_window(
    entries,
    pin,
    next,
    last,
    victims,
    free,
    holes - entries[anchor].hole,
    dropped - stretches.weight(entries[next], :victims(victims)),
  )

  stretches.totals_take_in_next(entries, anchor, :holes)
  stretches.totals_take_in_next(entries, anchor, :victims(victims))
}
