// The terms that the public calls' claims use, and that a caller's own claims can. None of this is
// compiled.

part of handleheap

// A new heap is valid, and every call leaves it so. This isn't a claim on the type, because each
// program that writes to a block through `bytes` would have to prove that again.
pub spec fn HandleHeap.is_valid(self) -> Bool {
  @is_laid_out()
    and lists_vacant(@entries(), @first_vacant, @vacant)
    and every entry in @entries() { entry.serial <= @serial and not entry.is_in(:condemned) }
}

spec fn HandleHeap.is_laid_out(self) -> Bool {
  is_ring(@entries(), @arena().size)
    and @holes.lists_all(@entries(), @arena())
    and @free_bytes == free_total(@entries())
}

spec fn HandleHeap.entries(self) -> [Entry] { @region.entries() }
spec fn HandleHeap.arena(self) -> [u8] { @region.arena() }

spec fn HandleHeap.is_current(self, handle: Handle) -> Bool {
  handle.slot < @entries().size
    and @entries()[handle.slot].role != :padding
    and @entries()[handle.slot].serial == handle.serial
}

// All that there is to know about a handle.
pub spec data Block {
  status: Status = :freed,
  address: Int? = none,
  bytes: List<u8>? = none,
  pins: Int = 0,
  is_discardable: Bool = false,
}

// What making room may do to a block: move it, or drop it if it's discardable and not pinned.
pub spec fn Block.follows(self, was: Block) -> Bool {
  self == Block { ..was, address: @address }
    or (self == Block { status: :empty } and was.is_discardable and was.pins == 0)
}

// What a resize does to the block itself, which may also move.
pub spec fn Block.is_resized(self, was: Block, size: Int) -> Bool {
  bytes = was.bytes else return false
  self == Block { ..was, address: @address, bytes: cut_or_padded(bytes, size) }
}

pub spec fn Block.size(self) -> Int {
  bytes = @bytes else return 0
  bytes.size
}

pub spec fn Block.footprint(self) -> Int {
  bytes = @bytes else return 0
  rounded(bytes.size)
}

// The first `size` of these bytes, or all of them and then zeros.
pub spec fn cut_or_padded(bytes: [u8], size: Int) -> [u8] {
  opaque

  if size <= bytes.size {
    bytes[..max(size, 0)]
  } else {
    bytes + repeated_byte(0, size - bytes.size)
  }
}

pub spec fn HandleHeap.block(self, handle: Handle) -> Block {
  if not @is_current(handle) { return Block {} }
  entry = @entries()[handle.slot]
  if entry.is_in(:dropped) { return Block { status: :empty } }
  Block {
    status: :resident,
    address: entry.address,
    bytes: entry.contents(@arena()),
    pins: entry.pins,
    is_discardable: entry.is_in(:discardable),
  }
}

// So a claim about `block` is a claim about what a caller sees.
pub proof fn HandleHeap.shows_block(self, handle: Handle) {
  claim if @is_valid() {
    @status(handle) == @block(handle).status
      and @address(handle) == @block(handle).address
      and @bytes(handle) == @block(handle).bytes
  }

  if @is_current(handle) {
    arena_has_spans(@region, @entries()[handle.slot].address, @entries()[handle.slot].size)
  }
}

// Nothing has changed for any handle but this one.
pub spec fn HandleHeap.leaves_others(self, before: HandleHeap, handle: Handle) -> Bool {
  @serial == before.serial
    and every other: Handle { other == handle or @block(other) == before.block(other) }
}

// Whether this heap has given out the handle, which it may have taken back since.
pub spec fn HandleHeap.has_issued(self, handle: Handle) -> Bool { handle.serial <= @serial }

// The handle is one that nobody has had before.
pub spec fn HandleHeap.has_new_handle(self, before: HandleHeap, handle: Handle) -> Bool {
  @serial > before.serial and @has_issued(handle) and not before.has_issued(handle)
}

// The handle is new, and its block is all zeros.
pub spec fn HandleHeap.has_new_block(self, before: HandleHeap, handle: Handle, size: Int) -> Bool {
  @has_new_handle(before, handle)
    and size >= 0
    and @block(handle)
      == Block { status: :resident, address: @block(handle).address, bytes: repeated_byte(0, size) }
}

// What adding a block of this size may do to the others, which is what `allocate` claims.
pub spec fn HandleHeap.has_made_room(self, before: HandleHeap, added: Handle, size: Int) -> Bool {
  every other: Handle {
    was = before.block(other)
    now = @block(other)
    (other == added or now.follows(was))
      and (was.pins == 0 or now == was)
      and (other == added or not before.can_slide_for(size) or now.status == was.status)
      and (other == added or not before.has_hole(size) or now == was)
  }
}

pub spec fn HandleHeap.has_vacant_entry(self) -> Bool {
  any slot in 0..@entries().size { is_vacant(@entries(), slot) }
}

pub spec fn HandleHeap.has_hole(self, size: Int) -> Bool {
  not has_no_hole(@entries(), rounded(size), only: none)
}

// Whether some run of blocks with no pin in it has enough in the holes around and between them.
pub spec fn HandleHeap.can_slide_for(self, size: Int) -> Bool {
  not lacks_room(@entries(), rounded(size), none, only: none)
}

// The same, if the run's discardable blocks are counted too.
pub spec fn HandleHeap.can_drop_for(self, size: Int) -> Bool {
  not lacks_room(@entries(), rounded(size), :discardable, only: none)
}

// The same, if one block isn't counted, whatever its mark.
pub spec fn HandleHeap.can_drop_others_for(self, spared: Handle, size: Int) -> Bool {
  spared.slot < @entries().size
    and not lacks_room(unmarked(@entries(), spared.slot), rounded(size), :discardable, only: none)
}

pub spec fn HandleHeap.fits_in_place(self, handle: Handle, size: Int) -> Bool {
  entry = @entries().get(handle.slot) else return false
  rounded(size) <= entry.footprint() + entry.hole
}

// Whether sliding can give a block this size, among its neighbors or in a hole, if the other blocks
// in the state `victims` are dropped.
pub spec fn HandleHeap.can_grow(self, handle: Handle, size: Int, victims: State?) -> Bool {
  @block(handle).status == :resident
    and growth.can_grow(@entries(), handle.slot, rounded(size), victims)
}

// A handle that's still in use has been issued, so `allocate` won't return it again.
pub proof fn HandleHeap.knows_its_handles(self, handle: Handle) {
  claim if @is_valid() and @block(handle).status != :freed { @has_issued(handle) }
}

// With no pins, sliding can bring all of the free bytes together.
pub proof fn HandleHeap.can_slide_all(self, size: Int) {
  claim if @is_valid() and @has_no_pins() { @can_slide_for(size) == (@free_bytes >= rounded(size)) }

  if @is_valid() and @has_no_pins() {
    ring_is_in_order(@entries(), @arena().size)
    stretches.one_stretch_has_all(@entries(), rounded(size))
  }
}

// And a block can have all of them as well as its own.
pub proof fn HandleHeap.can_grow_by_all(self, handle: Handle, size: Int) {
  require @is_valid(), @has_no_pins(), @block(handle).status == :resident
  claim @can_grow(handle, size, none) == (rounded(size) <= @block(handle).footprint() + @free_bytes)

  growth.grows_by_all(@entries(), handle.slot, rounded(size))
}

pub spec fn HandleHeap.has_no_pins(self) -> Bool {
  every slot, entry in @entries() { slot == origin or entry.pins == 0 }
}
