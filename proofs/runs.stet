// Why a window's counts stay right as it moves along a stretch.

part of runs

pub spec fn is_pin(entries: [Entry], slot: Int) -> Bool {
  is_resident(entries, slot) and entries[slot].pins > 0
}

pub spec fn counts_victims(entries: [Entry], run: Run, victims: State?) -> Bool {
  is_run(entries, run.anchor, run.last)
    and run.dropped == total_in(entries, :victims(victims), run.anchor, run.last)
}

pub spec fn makes_room(entries: [Entry], run: Run, need: Int, victims: State?) -> Bool {
  counts_victims(entries, run, victims) and room_in(entries, run.anchor, run.last, victims) >= need
}

pub spec fn is_between(entries: [Entry], run: Run, first: Int, last: Int) -> Bool {
  is_resident(entries, first)
    and is_resident(entries, last)
    and is_resident(entries, run.anchor)
    and is_resident(entries, run.last)
    and entries[first].end() <= entries[run.anchor].end()
    and entries[run.last].end() <= entries[last].end()
}

// What a window's fields stand for.
pub spec fn Window.is_true_to(self, entries: [Entry]) -> Bool {
  is_run(entries, @pin, @last)
    and is_resident(entries, @anchor)
    and entries[@pin].end() <= entries[@anchor].end() <= entries[@last].end()
    and @free == entries[@pin].hole + total_in(entries, :holes, @pin, @last)
    and @holes == entries[@anchor].hole + total_in(entries, :holes, @anchor, @last)
    and @dropped == total_in(entries, :victims(@victims), @anchor, @last)
}

// It's the same search's window, and its last block is no lower.
pub spec fn Window.follows(self, before: Window, entries: [Entry]) -> Bool {
  @is_true_to(entries)
    and @pin == before.pin
    and @victims == before.victims
    and is_resident(entries, before.last)
    and entries[before.last].end() <= entries[@last].end()
}

// Its last block is the stretch's last.
pub spec fn Window.has_ended(self, entries: [Entry]) -> Bool {
  entry = entries.get(@last) else return false
  is_stretch(entries, @pin, entry.next)
    and entries[entry.next].previous == @last
    and @free == room_in(entries, @pin, @last, none)
}

proof fn window_grows(entries: [Entry], window: Window) {
  require is_in_order(entries), window.is_true_to(entries)

  last = window.last
  next = entries[last].next
  claim is_resident(entries, next)
  claim if entries[next].pins > 0 {
    window.has_ended(entries)
  } else {
    entries[last].end() < entries[next].end()
      and is_run(entries, window.pin, next)
      and total_in(entries, :holes, last, next) == entries[next].hole
      and total_in(entries, :victims(window.victims), last, next)
        == stretches.weight(entries[next], :victims(window.victims))
  }

  stretches.totals_take_in_next(entries, last, :holes)
  stretches.totals_take_in_next(entries, last, :victims(window.victims))
  stretches.no_victims_add_nothing(entries, entries[window.pin].end())
}

proof fn window_shrinks(entries: [Entry], window: Window) {
  require is_in_order(entries), window.is_true_to(entries), window.anchor != window.last

  anchor = window.anchor
  next = entries[anchor].next
  claim is_resident(entries, next)
  claim entries[anchor].end() < entries[next].end() <= entries[window.last].end()
  claim total_in(entries, :holes, anchor, next) == entries[next].hole
  claim total_in(entries, :victims(window.victims), anchor, next)
    == stretches.weight(entries[next], :victims(window.victims))

  stretches.totals_take_in_next(entries, anchor, :holes)
  stretches.totals_take_in_next(entries, anchor, :victims(window.victims))
}
