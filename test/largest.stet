// Fills the largest region that there can be, where an address needs all of its 32 bits.
import ../handleheap { Change, Handle, HandleHeap, max_region_size }
import ./checks { check }

const count = 1 << 20
const table_size = 32 * (count + 3)
const block_size = 4056

// Writes a number at both ends of a block.
fn stamp(edit heap: HandleHeap, handle: Handle, number: Int) {
  edit bytes = heap.bytes(handle) else panic("a new block is resident")
  bytes.store_le32(0, u32(number))
  bytes.store_le32(block_size - 4, u32(number))
}

fn has_stamp(heap: HandleHeap, handle: Handle, number: Int) -> Bool {
  bytes = heap.bytes(handle) else return false
  bytes.load_le32(0) == number and bytes.load_le32(block_size - 4) == number
}

fn main() {
  var heap = HandleHeap.new(max_region_size, count + 2), handles = List<Handle>()
  for number in 0..count {
    handles.push(heap.allocate(block_size))
    stamp(edit heap, handles[number], number)
  }

  top = heap.allocate(heap.free_bytes)
  top_address = heap.pin(top)
  check(top_address == table_size + count * block_size, "no memory is wasted")

  // Free every other block, and ask for all of that memory, so that all between the holes move.
  for number in 0..count by 2 { heap.free(handles[number]) }
  var moves = 0
  half = heap.allocate(count / 2 * block_size, _ => { moves += 1 })
  check(moves == count / 2 - 1, "every block moved but the last, which has no hole above it")
  for number in 1..count by 2 {
    check(has_stamp(heap, handles[number], number), "a moved block keeps its bytes")
    heap.set_discardable(handles[number], true)
  }

  // The lowest block takes all of that memory instead, so the others slide back up.
  heap.free(half)
  heap.resize(handles[1], block_size + heap.free_bytes)
  for number in 1..count by 2 {
    check(has_stamp(heap, handles[number], number), "a resize keeps every block's bytes")
  }

  // The heap is full, and an allocation would drop this very block, as the oldest that may go.
  heap.set_discardable(handles[1], false)
  var changes = List<Change>()
  twin = heap.duplicate(handles[3], change => changes.push(change))
  check(changes == [Change.dropped(handles[5])], "the next oldest is dropped for a copy")
  check(has_stamp(heap, handles[3], 3) and has_stamp(heap, twin, 3), "both have the bytes")
  heap.free(twin)
  heap.set_discardable(handles[1], true)

  whole = heap.allocate(count * block_size)
  check(heap.status(handles[count - 1]) == :empty, "the discardable blocks were dropped")
  check(heap.address(whole) == table_size, "the new block starts where they did")
  check(heap.address(top) == top_address, "the pinned block never moved")

  stamp(edit heap, top, count)
  heap.resize(whole, 0)
  heap.unpin(top)
  heap.resize(top, max_region_size / 8 * 8 - table_size - 8)
  check(has_stamp(heap, top, count) and heap.free_bytes == 0, "a block can grow to fill the heap")

  heap.resize(top, (max_region_size - table_size) / 16 * 8)
  upper = heap.duplicate(top)
  check(has_stamp(heap, upper, count) and heap.free_bytes == 0, "a copy can take half of the heap")
  check(heap.bytes(upper) == heap.bytes(top), "the largest copy has every byte")
}
