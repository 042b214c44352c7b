// This file is only here for its proofs. The package's users can't import it.
import ./entries { rounded }
import ./handleheap { Handle, HandleHeap }

// A dropped or freed handle shows no bytes. `bytes` returns a place, so it can't claim that itself.
pub fn shows_bytes(heap: HandleHeap, handle: Handle) -> Bool {
  claim result == (heap.status(handle) == :resident)

  heap.bytes(handle) is not none
}

// This claim isn't on `allocate` itself, where it would forbid a caller's `report` to allocate too.
pub fn use_a_block(edit heap: HandleHeap, size: Size, new_size: Size) {
  claim never allocates

  handle = heap.allocate(size)
  heap.resize(handle, new_size)
  heap.set_discardable(handle, true)
  _ = heap.duplicate(handle)
  _ = heap.pin(handle)
  _ = (heap.bytes(handle), heap.address(handle), heap.status(handle))
  heap.unpin(handle)
  heap.free(handle)
}

// Each call that can change a heap.
pub type Call =
  | allocate(Size)
  | duplicate(Handle)
  | resize(Handle, Size)
  | free(Handle)
  | pin(Handle)
  | unpin(Handle)
  | set_discardable(Handle, Bool)
  | write(Handle, List<u8>)

// Duplicating doesn't count, since it has to leave the original as safe as any other block.
spec fn Call.names(self, handle: Handle) -> Bool {
  match self {
    :allocate(_) | :duplicate(_) => false
    :resize(it, _) => it == handle
    :free(it) | :pin(it) | :unpin(it) | :set_discardable(it, _) | :write(it, _) => it == handle
  }
}

fn make(edit heap: HandleHeap, call: Call) {
  match call {
    :allocate(size) => _ = heap.allocate(size) catch _ { return }
    :duplicate(handle) => _ = heap.duplicate(handle) catch _ { return }
    :resize(handle, size) => heap.resize(handle, size) catch _ {}
    :free(handle) => heap.free(handle) catch _ {}
    :pin(handle) => _ = heap.pin(handle) catch _ { return }
    :unpin(handle) => heap.unpin(handle) catch _ {}
    :set_discardable(handle, mark) => heap.set_discardable(handle, mark) catch _ {}
    :write(handle, contents) => heap.overwrite(handle, contents)
  }
}

// Whatever is done with other handles, and for however long, mine shows the bytes that it did,
// unless I let it be dropped. If it's pinned, they're at the same address.
pub fn use_other_handles(edit heap: HandleHeap, mine: Handle, calls: [Call]) {
  spec was = (old heap).block(mine)

  proved require heap.is_valid() and heap.block(mine).status == :resident
  proved require every call in calls { not call.names(mine) }
  claim heap.bytes(mine) == was.bytes
    or (heap.bytes(mine) is none
      and heap.status(mine) == :empty
      and was.is_discardable
      and was.pins == 0)
  claim was.pins == 0 or heap.address(mine) == was.address

  for call in calls {
    invariant heap.is_valid() and heap.has_issued(mine) and heap.block(mine).follows(was)
    invariant was.pins == 0 or heap.block(mine) == was

    make(edit heap, call)
  }

  proof heap.shows_block(mine)
}

// Once a block has been dropped or freed, no calls at all make its handle show anything.
pub fn use_any_handles(edit heap: HandleHeap, gone: Handle, calls: [Call]) {
  proved require heap.is_valid() and heap.has_issued(gone) and heap.block(gone).status != :resident
  claim heap.bytes(gone) is none and heap.address(gone) is none

  for call in calls {
    invariant heap.is_valid() and heap.has_issued(gone) and heap.block(gone).status != :resident

    make(edit heap, call)
  }

  proof heap.shows_block(gone)
}

// Both handles show the bytes that mine did, and writing to either leaves the other so.
pub fn duplicate_and_write(
  edit heap: HandleHeap,
  mine: Handle,
  to_mine: [u8]?,
  to_twin: [u8]?,
) -> Handle {
  spec was = (old heap).block(mine)

  proved require heap.is_valid()
  claim if succeeds {
    was.bytes is not none
      and heap.bytes(mine) == (to_mine else was.bytes)
      and heap.bytes(result) == (to_twin else was.bytes)
  }

  twin = heap.duplicate(mine)
  if to_mine is some(contents) { heap.overwrite(mine, contents) }
  if to_twin is some(contents) { heap.overwrite(twin, contents) }
  proof heap.shows_block(mine)
  proof heap.shows_block(twin)
  twin
}

// With no pins, my block can grow by all of the free bytes, and nothing is dropped for it.
pub fn grow_without_pins(edit heap: HandleHeap, mine: Handle, size: Size) {
  proved require heap.is_valid() and heap.has_no_pins() and heap.block(mine).status == :resident
  proved require rounded(size) <= heap.block(mine).footprint() + heap.free_bytes
  claim succeeds and heap.block(mine).is_resized((old heap).block(mine), size)
  claim every handle: Handle { heap.block(handle).status == (old heap).block(handle).status }

  proof heap.can_grow_by_all(mine, size)
  heap.resize(mine, size)
}
