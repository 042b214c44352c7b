// The handle table, which takes the first bytes of the region. The blocks come after it.
//
// Blocks have no headers. All that's known about one is in its entry, and the entries of the blocks
// that have memory form a ring, in the order of their addresses. Free memory has no entries: each
// hole belongs to the block before it, so two holes are never side by side.

part proofs/entries

// Every block starts at a multiple of this, and takes up a multiple of it.
pub const grain = 8

pub const entry_size = 32

// Names an entry by its offset in the region.
pub type Slot = u32

// This entry is never handed out. It stands for a pinned block of no bytes at the end of the table,
// which starts the ring and owns the first hole.
pub const origin: Slot = 0

// No entry has this offset, since it isn't a multiple of entry_size.
pub const no_slot: Slot = 0xffff_ffff

// An entry's 32-bit fields.
pub table Field | offset: Int {
  address       | 0
  size          | 4   // The bytes that the caller asked for.
  hole          | 8   // The free bytes between this block and the next.
  next          | 12  // In a vacant entry, this is the next vacant one.
  previous      | 16
}

// A block is condemned only while a call makes room, which either drops it or makes it discardable
// again. A dropped block's entry isn't in the ring, and waits for its handle to be freed.
pub type State = kept | discardable | condemned | dropped

const pins_offset = 20
const state_offset = 22

// A scratch byte for the search in leaders.stet. It means nothing between calls.
const search_flag_offset = 23

// A number that only this block has ever had, or 0 if the entry is vacant.
const serial_offset = 24

pub data Region { bytes: List<u8>, table_size: Size }

// The memory that a block of this size takes up. Even an empty block has an address of its own.
pub fn footprint_of(size: Size) -> Int {
  claim result % grain == 0 and result > 0 and size <= result <= size + grain
  claim result == rounded(size)

  (max(size, 1) + grain - 1) & ~(grain - 1)
}

pub inline fn Region.get(self, slot: Slot, field: Field) -> u32 {
  claim if is_slot(@entries(), slot) { result == @entries()[slot].get(field) }

  @bytes.load_le32(Int(slot) + field.offset)
}

pub inline fn Region.set(edit self, slot: Slot, field: Field, value: Int) {
  claim if is_slot((old self).entries(), slot) {
    @is_edit_of(old self, slot, (old self).entries()[slot].with_field(field, value))
  }

  spec before = self
  @bytes.store_le32(Int(slot) + field.offset, u32(value))
  proof edits_one_entry(before, self, slot)
}

pub fn Region.pins(self, slot: Slot) -> u16 {
  claim if is_slot(@entries(), slot) { result == @entries()[slot].pins }

  @bytes.load_le16(Int(slot) + pins_offset)
}

pub fn Region.set_pins(edit self, slot: Slot, pins: u16) {
  claim if is_slot((old self).entries(), slot) {
    @is_edit_of(old self, slot, Entry { ..(old self).entries()[slot], pins })
  }

  spec before = self
  @bytes.store_le16(Int(slot) + pins_offset, pins)
  proof edits_one_entry(before, self, slot)
}

pub fn Region.is_pinned(self, slot: Slot) -> Bool { @pins(slot) > 0 }

pub fn Region.has_state(self, slot: Slot, state: State) -> Bool {
  claim if is_slot(@entries(), slot) { result == @entries()[slot].is_in(state) }

  @bytes[Int(slot) + state_offset] == Int(state)
}

pub fn Region.set_state(edit self, slot: Slot, state: State) {
  claim if is_slot((old self).entries(), slot) {
    @is_edit_of(old self, slot, (old self).entries()[slot].with_state(state))
  }

  @bytes[Int(slot) + state_offset] = u8(Int(state))
}

pub fn Region.has_search_flag(self, slot: Slot) -> Bool {
  @bytes[Int(slot) + search_flag_offset] != 0
}

pub fn Region.set_search_flag(edit self, slot: Slot, flag: Bool) {
  claim if is_slot((old self).entries(), slot) { @is_same(old self) }

  @bytes[Int(slot) + search_flag_offset] = if flag { 1 } else { 0 }
}

pub fn Region.serial(self, slot: Slot) -> u64 {
  claim if is_slot(@entries(), slot) { result == @entries()[slot].serial }

  @bytes.load_le64(Int(slot) + serial_offset)
}

pub fn Region.set_serial(edit self, slot: Slot, serial: u64) {
  claim if is_slot((old self).entries(), slot) {
    @is_edit_of(old self, slot, Entry { ..(old self).entries()[slot], serial })
  }

  spec before = self
  @bytes.store_le64(Int(slot) + serial_offset, serial)
  proof edits_one_entry(before, self, slot)
}

pub fn Region.footprint(self, slot: Slot) -> Int {
  claim if is_slot(@entries(), slot) { result == @entries()[slot].footprint() }

  if slot == origin { 0 } else { footprint_of(@get(slot, :size)) }
}

// The address of the hole that follows a block.
pub fn Region.end(self, slot: Slot) -> Int { Int(@get(slot, :address)) + @footprint(slot) }

// Where that hole ends.
pub fn Region.limit(self, slot: Slot) -> Int { @end(slot) + @get(slot, :hole) }

// Whether a block's hole is one of those from `anchor`'s up to `last`'s.
pub fn Region.is_among(self, slot: Slot, anchor: Slot, last: Slot) -> Bool {
  @end(anchor) <= @end(slot) <= @end(last)
}

// How large a block can get if nothing moves: its own space and the hole after it.
pub fn Region.capacity(self, slot: Slot) -> Int { @footprint(slot) + @get(slot, :hole) }

// Reads four bytes from among the blocks.
pub inline fn Region.word(self, at: Int) -> u32 {
  claim if at >= @table_size { result == word_at(@arena(), at) }

  @bytes.load_le32(at)
}

pub inline fn Region.set_word(edit self, at: Int, value: u32) {
  claim if at >= @table_size {
    @is_write_to(old self, at, at + 4) and word_at(@arena(), at) == value
  }

  @bytes.store_le32(at, value)
}

// The two ranges may overlap.
pub inline fn Region.copy_bytes(edit self, from: Int, to: Int, size: Int) {
  claim if from >= @table_size and to >= @table_size {
    @is_write_to(old self, to, to + size) and is_copy(old @arena(), from, @arena(), to, size)
  }

  @bytes.copy_items(from, to, size)
}

pub inline fn Region.clear(edit self, at: Int, size: Int) {
  claim if at >= @table_size {
    @is_write_to(old self, at, at + size) and is_zero(@arena(), at, at + size)
  }

  @bytes[at..at + size].fill(0)
}

// Puts a block into the ring, just after another.
pub fn Region.link(edit self, slot: Slot, after: Slot) {
  claim if is_slot(old @entries(), slot) and has_neighbors(old @entries(), after) {
    @entries() == linked(old @entries(), slot, after) and @arena() == old @arena()
  }

  next = @get(after, :next)
  @set(slot, :previous, after)
  @set(slot, :next, next)
  @set(after, :next, slot)
  @set(next, :previous, slot)
}

pub fn Region.unlink(edit self, slot: Slot) {
  claim if has_neighbors((old self).entries(), slot) {
    @entries() == unlinked((old self).entries(), slot) and @arena() == (old self).arena()
  }

  previous = @get(slot, :previous)
  next = @get(slot, :next)
  @set(previous, :next, next)
  @set(next, :previous, previous)
}
