// Why a search of the table with a block's space lent to its hole gives a plan for the real one.

part of growth

// `searched` still has the block's mark, which makes no difference to sliding.
proof fn lending_keeps_room(
  entries: [Entry],
  searched: [Entry],
  slot: Slot,
  need: Int,
  only: Slot?,
) {
  require is_in_order(entries), is_resident(entries, slot)
  require searched == with_hole(entries, slot, entries[slot].footprint() + entries[slot].hole)
  claim is_in_order(searched), plans.unmarked(searched, slot) == lent(entries, slot)
  claim if lacks_room(searched, need, none, only) {
    lacks_room(lent(entries, slot), need, none, only)
  }

  stretches.order_ignores_holes_and_marks(entries, searched)
  if lacks_room(searched, need, none, only) {
    stretches.sliding_ignores_marks(searched, lent(entries, slot), need, only)
  }
}

pub proof fn grows_by_all(entries: [Entry], slot: Slot, need: Int) {
  require is_in_order(entries), is_resident(entries, slot), slot != origin
  require every other, entry in entries { other == origin or entry.pins == 0 }
  claim can_grow(entries, slot, need, none)
    == (need <= entries[slot].footprint() + free_total(entries))

  stretches.one_stretch_has_all(lent(entries, slot), need)

  // The search sees the block's own space as free.
  prove free_total(lent(entries, slot)) == free_total(entries) + entries[slot].footprint()
}
