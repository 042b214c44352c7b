// This file is only here for its proofs. The package's users can't import it.
import ./handleheap { Handle, HandleHeap }

// A dropped or freed handle shows no bytes. `bytes` returns a place, so it can't claim that itself.
pub fn shows_bytes(heap: HandleHeap, handle: Handle) -> Bool {
  claim result == (heap.status(handle) == :resident)

  heap.bytes(handle) is not none
}

// This claim isn't on `allocate` itself, where it would forbid a caller's `report` to allocate too.
pub fn use_a_block(edit heap: HandleHeap, size: Size) {
  claim never allocates

  handle = heap.allocate(size)
  heap.set_discardable(handle, true)
  _ = heap.pin(handle)
  _ = (heap.bytes(handle), heap.address(handle), heap.status(handle))
  heap.unpin(handle)
  heap.free(handle)
}
