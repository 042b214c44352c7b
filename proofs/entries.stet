// How proofs see a region: as a list of entries and the bytes after them. Both are worked out from
// the region's real bytes, and all other proofs are in these terms.

part of entries

// `padding` stands for an offset at which no entry starts.
pub type Role = origin | handle | padding

pub spec data Entry {
  role: Role = :padding,
  address: Int = 0,
  size: Int = 0,
  hole: Int = 0,
  next: Int = 0,
  previous: Int = 0,
  pins: Int = 0,
  state: Int = 0,
  serial: Int = 0,
}

pub spec fn rounded(size: Int) -> Int {
  opaque

  claim result % grain == 0 and result >= grain and result >= size

  (max(size, 1) + grain - 1) / grain * grain
}

pub spec fn Entry.get(self, field: Field) -> Int {
  match field {
    :address => @address
    :size => @size
    :hole => @hole
    :next => @next
    :previous => @previous
  }
}

pub spec fn Entry.with_field(self, field: Field, value: Int) -> Entry {
  match field {
    :address => Entry { ..self, address: value }
    :size => Entry { ..self, size: value }
    :hole => Entry { ..self, hole: value }
    :next => Entry { ..self, next: value }
    :previous => Entry { ..self, previous: value }
  }
}

pub spec fn Entry.with_state(self, state: State) -> Entry { Entry { ..self, state: Int(state) } }
pub spec fn Entry.is_in(self, state: State) -> Bool { @state == Int(state) }

pub spec fn Entry.without_mark(self) -> Entry {
  if @is_in(:discardable) { @with_state(:kept) } else { self }
}

pub spec fn Entry.footprint(self) -> Int {
  if @role == :origin { 0 } else { rounded(@size) }
}

pub spec fn Entry.end(self) -> Int { @address + @footprint() }

// Whether it has memory. A vacant entry and a dropped block have none.
pub spec fn Entry.is_resident(self) -> Bool {
  @role == :origin or (@role == :handle and @serial != 0 and not @is_in(:dropped))
}

// Where the hole after the block ends.
pub spec fn Entry.limit(self) -> Int { @end() + @hole }

pub spec fn Entry.contents(self, arena: [u8]) -> [u8] {
  span(arena, @address, if @role == :origin { 0 } else { @size })
}

pub spec fn is_slot(entries: [Entry], slot: Int) -> Bool {
  0 <= slot < entries.size and entries[slot].role != :padding
}

pub spec fn with_field(entries: [Entry], slot: Int, field: Field, value: Int) -> [Entry] {
  if not (0 <= slot < entries.size) { return entries }
  entries.with_item_at(slot, entries[slot].with_field(field, value))
}

pub spec fn has_neighbors(entries: [Entry], slot: Int) -> Bool {
  is_slot(entries, slot)
    and is_slot(entries, entries[slot].previous)
    and is_slot(entries, entries[slot].next)
}

pub spec fn linked(entries: [Entry], slot: Int, after: Int) -> [Entry] {
  previous = entries.get(after) else return entries
  next = previous.next
  own = with_field(with_field(entries, slot, :previous, after), slot, :next, next)
  with_field(with_field(own, after, :next, slot), next, :previous, slot)
}

pub spec fn unlinked(entries: [Entry], slot: Int) -> [Entry] {
  entry = entries.get(slot) else return entries
  with_field(
    with_field(entries, entry.previous, :next, entry.next),
    entry.next,
    :previous,
    entry.previous,
  )
}

spec fn entry_at(bytes: [u8], slot: Int) -> Entry {
  opaque

  if slot < 0 or slot % entry_size != 0 or slot + entry_size > bytes.size { return Entry {} }
  Entry {
    role: if slot == origin { :origin } else { :handle },
    address: bytes.load_le32(slot + Field.address.offset),
    size: bytes.load_le32(slot + Field.size.offset),
    hole: bytes.load_le32(slot + Field.hole.offset),
    next: bytes.load_le32(slot + Field.next.offset),
    previous: bytes.load_le32(slot + Field.previous.offset),
    pins: bytes.load_le16(slot + pins_offset),
    state: bytes[slot + state_offset],
    serial: bytes.load_le64(slot + serial_offset),
  }
}

pub spec fn Region.has_table(self) -> Bool {
  @table_size % entry_size == 0 and @table_size <= @bytes.size <= no_slot
}

// The table, with an item for each of its offsets so that a slot is an index.
pub spec fn Region.entries(self) -> [Entry] {
  opaque

  claim result.size == if @has_table() { @table_size } else { 0 }

  if @has_table() {
    range_list(0, @table_size).map(slot => entry_at(@bytes, slot))
  } else {
    []
  }
}

// The region with zeros in place of its table, so that an address is an index.
pub spec fn Region.arena(self) -> [u8] {
  opaque

  claim result.size == @bytes.size

  range_list(0, @bytes.size).map(at => if at < @table_size { u8(0) } else { @bytes[at] })
}

pub spec fn Region.is_same(self, other: Region) -> Bool {
  @entries() == other.entries() and @arena() == other.arena()
}

pub spec fn Region.is_edit_of(self, before: Region, slot: Int, entry: Entry) -> Bool {
  0 <= slot < before.entries().size
    and @entries() == before.entries().with_item_at(slot, entry)
    and @arena() == before.arena()
}

pub spec fn same_outside(a: [u8], b: [u8], from: Int, to: Int) -> Bool {
  a.size == b.size and every at in 0..a.size { from <= at < to or a[at] == b[at] }
}

pub spec fn Region.is_write_to(self, before: Region, from: Int, to: Int) -> Bool {
  @entries() == before.entries() and same_outside(before.arena(), @arena(), from, to)
}

pub spec fn word_at(bytes: [u8], at: Int) -> Int {
  opaque

  if 0 <= at and at + 4 <= bytes.size { bytes.load_le32(at) } else { 0 }
}

pub spec fn span(bytes: [u8], at: Int, size: Int) -> [u8] {
  opaque

  if 0 <= at <= at + size <= bytes.size { bytes[at..at + size] } else { [] }
}

pub spec fn is_zero(bytes: [u8], from: Int, to: Int) -> Bool {
  every at, byte in bytes {
    if from <= at < to { byte == 0 }
  }
}

pub spec fn is_copy(a: [u8], from: Int, b: [u8], to: Int, size: Int) -> Bool {
  0 <= from <= from + size <= a.size
    and 0 <= to <= to + size <= b.size
    and a[from..from + size] == b[to..to + size]
}

pub proof fn span_is_copied(a: [u8], from: Int, b: [u8], to: Int, size: Int, part: Int) {
  require is_copy(a, from, b, to, size), part <= size
  claim span(a, from, part) == span(b, to, part)
}

pub proof fn span_is_zero(bytes: [u8], at: Int, size: Int) {
  require 0 <= at <= at + size <= bytes.size, is_zero(bytes, at, at + size)
  claim span(bytes, at, size) == repeated_byte(0, size)
}

pub proof fn writes_past_table(before: Region, after: Region, from: Int, to: Int) {
  require before.table_size == after.table_size, same_outside(before.bytes, after.bytes, from, to)
  claim if from >= before.table_size { after.is_write_to(before, from, to) }
}

pub spec fn blank_entry(slot: Int) -> Entry {
  Entry {
    role: if slot == origin {
      :origin
    } else if slot % entry_size == 0 {
      :handle
    } else {
      :padding
    },
  }
}

pub proof fn zeros_are_blank(region: Region) {
  require every byte in region.bytes { byte == 0 }
  claim every slot, entry in region.entries() { entry == blank_entry(slot) }
}

pub proof fn arena_has_spans(region: Region, at: Int, size: Int) {
  claim if region.table_size <= at <= at + size <= region.bytes.size {
    span(region.arena(), at, size) == region.bytes[at..at + size]
  }
}

proof fn edits_one_entry(before: Region, after: Region, slot: Int) {
  require before.table_size == after.table_size
  require same_outside(before.bytes, after.bytes, slot, slot + entry_size)
  claim if is_slot(before.entries(), slot) {
    before.entries()[slot] == entry_at(before.bytes, slot)
      and after.is_edit_of(before, slot, entry_at(after.bytes, slot))
  }
}
