// Lemmas that tie what a handle shows to the table's entries.

part of handleheap

// A new table, whose entries from this slot on are in the vacant list.
spec fn is_chained_from(entries: [Entry], first: Int) -> Bool {
  every slot, entry in entries {
    entry == Entry {
      ..blank_entry(slot),
      next: if slot < first or slot % entry_size != 0 {
        0
      } else if slot + entry_size < entries.size {
        slot + entry_size
      } else {
        no_slot
      },
    }
  }
}

spec fn new_stack(max_handles: Int) -> [Int] {
  range_list(0, max(max_handles, 0)).map(i => (max_handles - i) * entry_size)
}

proof fn new_table_is_listed(entries: [Entry], max_handles: Int) {
  require max_handles >= 0, entries.size == (max_handles + 1) * entry_size, entries.size <= no_slot
  require every slot, entry in entries {
    is_vacant(entries, slot) == (slot > 0 and slot % entry_size == 0)
      and (not is_vacant(entries, slot)
        or entry.next == if slot + entry_size < entries.size { slot + entry_size } else { no_slot })
  }

  stack = new_stack(max_handles)
  claim lists_vacant(entries, if max_handles > 0 { entry_size } else { no_slot }, stack)

  prove every slot in 0..entries.size {
    if is_vacant(entries, slot) { stack.has(slot) }
  } by {
    prove stack[max_handles - slot / entry_size] == slot
  }
}

proof fn keeps_layout(before: HandleHeap, after: HandleHeap) {
  require before.is_laid_out(), has_same_layout(before.entries(), after.entries())
  require after.entries()[origin].pins > 0, after.entries()[origin].serial == 0
  require after.arena() == before.arena(),
    identical(after.holes, before.holes),
    after.free_bytes == before.free_bytes
  claim after.is_laid_out()

  same_layout_keeps_ring(before.entries(), after.entries(), before.arena().size)
  after.holes.ignore_edit(before.entries(), after.entries(), after.arena())
}

proof fn others_are_left(before: HandleHeap, after: HandleHeap, handle: Handle) {
  require before.is_laid_out(), after.is_laid_out(), before.entries().size == after.entries().size
  require before.serial == after.serial, before.is_current(handle)
  require after.entries()[handle.slot].serial == 0 or after.is_current(handle)
  require every slot, was in before.entries() {
    if slot != handle.slot {
      now = after.entries()[slot]
      now == Entry { ..was, hole: now.hole, next: now.next, previous: now.previous }
        and (not was.is_resident() or was.contents(after.arena()) == was.contents(before.arena()))
    }
  }

  claim after.leaves_others(before, handle)
}

proof fn pins_and_marks_change_nothing_else(before: HandleHeap, after: HandleHeap, handle: Handle) {
  require before.is_valid(), before.is_current(handle), is_resident(before.entries(), handle.slot)
  require identical(after, HandleHeap { ..before, region: after.region }),
    after.entries().size == before.entries().size

  now = after.entries()[handle.slot]

  require after.region.is_edit_of(before.region, handle.slot, Entry {
    ..before.entries()[handle.slot],
    pins: now.pins,
    state: now.state,
  })

  require now.pins >= 0, not now.is_in(:condemned), not now.is_in(:dropped)

  claim after.is_valid(), after.leaves_others(before, handle)

  keeps_layout(before, after)
  others_are_left(before, after, handle)
}

// Whatever a caller does with what `bytes` lends, it comes to this. `bytes` returns a place, so it
// can't have these claims itself.
internal fn HandleHeap.overwrite(edit self, handle: Handle, contents: [u8]) {
  spec was = (old self).block(handle)

  claim if (old self).is_valid() { @is_valid() and @leaves_others(old self, handle) }
  claim if (old self).is_valid() {
    @block(handle) == if was.status == :resident { Block { ..was, bytes: contents } } else { was }
  }

  spec before = self
  if edit @bytes(handle) is some(bytes) { bytes.copy_from(contents) }
  proof if before.is_valid() and before.block(handle).status == :resident {
    entry = before.entries()[handle.slot]
    writes_past_table(before.region, @region, entry.address, entry.address + entry.size)
    @holes.ignore_write(@entries(), handle.slot, before.arena(), @arena())
    layout.write_spares_other_blocks(@entries(), handle.slot, before.arena(), @arena())
    arena_has_spans(@region, entry.address, entry.size)
  }
}
