// Why a search of the table with a block's space lent to its hole gives a plan for the real one.

part of growth

proof fn lending_keeps_order(entries: [Entry], slot: Int) {
  require is_in_order(entries), is_resident(entries, slot)
  claim is_in_order(lent(entries, slot))

  stretches.order_ignores_holes_and_marks(entries, lent(entries, slot))
}

proof fn plan_outlasts_loan(entries: [Entry], planned: [Entry], slot: Int, run: Run) {
  require is_resident(entries, slot), only_condemns(lent(entries, slot), planned)
  require holds_victims(planned, run)

  after = planned.with_item_at(slot, entries[slot])
  claim only_condemns(entries, after), holds_victims(after, run)
}

pub proof fn grows_by_all(entries: [Entry], slot: Slot, need: Int) {
  require is_in_order(entries), is_resident(entries, slot), slot != origin
  require every other, entry in entries { other == origin or entry.pins == 0 }
  claim can_grow(entries, slot, need, none)
    == (need <= entries[slot].footprint() + free_total(entries))

  stretches.one_stretch_has_all(lent(entries, slot), need)

  // The search sees the block's own space as free.
  prove free_total(lent(entries, slot)) == free_total(entries) + entries[slot].footprint()
}
