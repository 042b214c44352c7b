// How proofs see a region: as a list of entries and the bytes after them. Both are worked out from
// the region's real bytes, and all other proofs are in these terms.

part of entries

// `padding` stands for an offset at which no entry starts.
pub type Role = origin | handle | padding

pub spec data Entry {
  role: Role = :padding,
  address: Int = 0,
  size: Int = 0,
  hole: Int = 0,
  next: Int = 0,
  previous: Int = 0,
  pins: Int = 0,
  state: Int = 0,
  serial: Int = 0,
}

pub spec fn rounded(size: Int) -> Int {
  opaque

  claim result % grain == 0 and result >= grain and result >= size

  (max(size, 1) + grain - 1) / grain * grain
}

pub spec fn Entry.get(self, field: Field) -> Int {
  match field {
    :address => @address
    :size => @size
    :hole => @hole
    :next => @next
    :previous => @previous
  }
}

pub spec fn Entry.with_field(self, field: Field, value: Int) -> Entry {
  match field {
    :address => Entry { ..self, address: value }
    :size => Entry { ..self, size: value }
    :hole => Entry { ..self, hole: value }
    :next => Entry { ..self, next: value }
    :previous => Entry { ..self, previous: value }
  }
}

pub spec fn Entry.is_in(self, state: State) -> Bool { @state == Int(state) }

pub spec fn Entry.footprint(self) -> Int {
  if @role == :origin { 0 } else { rounded(@size) }
}

pub spec fn Entry.end(self) -> Int { @address + @footprint() }

pub spec fn is_slot(entries: [Entry], slot: Int) -> Bool {
  0 <= slot < entries.size and entries[slot].role != :padding
}

spec fn entry_at(bytes: [u8], slot: Int) -> Entry {
  opaque

  if slot < 0 or slot % entry_size != 0 or slot + entry_size > bytes.size { return Entry {} }
  Entry {
    role: if slot == origin { :origin } else { :handle },
    address: bytes.load_le32(slot + Field.address.offset),
    size: bytes.load_le32(slot + Field.size.offset),
    hole: bytes.load_le32(slot + Field.hole.offset),
    next: bytes.load_le32(slot + Field.next.offset),
    previous: bytes.load_le32(slot + Field.previous.offset),
    pins: bytes.load_le16(slot + pins_offset),
    state: bytes[slot + state_offset],
    serial: bytes.load_le64(slot + serial_offset),
  }
}

pub spec fn Region.has_table(self) -> Bool {
  @table_size % entry_size == 0 and @table_size <= @bytes.size <= no_slot
}

// The table, with an item for each of its offsets so that a slot is an index.
pub spec fn Region.entries(self) -> [Entry] {
  opaque

  claim result.size == if @has_table() { @table_size } else { 0 }

  if @has_table() {
    range_list(0, @table_size).map(slot => entry_at(@bytes, slot))
  } else {
    []
  }
}

// The region with zeros in place of its table, so that an address is an index.
pub spec fn Region.arena(self) -> [u8] {
  opaque

  claim result.size == @bytes.size

  range_list(0, @bytes.size).map(at => if at < @table_size { u8(0) } else { @bytes[at] })
}

pub spec fn Region.is_edit_of(self, before: Region, slot: Int, entry: Entry) -> Bool {
  0 <= slot < before.entries().size
    and @entries() == before.entries().with_item_at(slot, entry)
    and @arena() == before.arena()
}

pub spec fn same_outside(a: [u8], b: [u8], from: Int, to: Int) -> Bool {
  a.size == b.size and every at in 0..a.size { from <= at < to or a[at] == b[at] }
}

proof fn decodes(region: Region, slot: Int) {
  claim if 0 <= slot < region.entries().size {
    region.entries()[slot] == entry_at(region.bytes, slot)
  }

  unfold region.entries()
}

proof fn entry_is_its_bytes(a: [u8], b: [u8], slot: Int, from: Int, to: Int) {
  require same_outside(a, b, from, to),
    slot % entry_size != 0 or slot + entry_size <= from or to <= slot
  claim entry_at(a, slot) == entry_at(b, slot)

  unfold entry_at(a, slot)
  unfold entry_at(b, slot)
}

proof fn edits_one_entry(before: Region, after: Region, slot: Int) {
  require before.table_size == after.table_size
  require same_outside(before.bytes, after.bytes, slot, slot + entry_size)
  claim if is_slot(before.entries(), slot) {
    before.entries()[slot] == entry_at(before.bytes, slot)
      and after.is_edit_of(before, slot, entry_at(after.bytes, slot))
  }

  if is_slot(before.entries(), slot) {
    decodes(before, slot)
    prove slot % entry_size == 0 and slot + entry_size <= before.table_size
    prove every other in 0..before.table_size {
      after.entries()[other]
        == if other == slot { entry_at(after.bytes, slot) } else { before.entries()[other] }
    } by {
      decodes(before, other)
      decodes(after, other)
      if other != slot {
        entry_is_its_bytes(before.bytes, after.bytes, other, slot, slot + entry_size)
      }
    }

    prove after.arena() == before.arena() by {
      unfold after.arena()
      unfold before.arena()
    }
  }
}
