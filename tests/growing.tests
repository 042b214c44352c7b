// Buffers that grow in turn, until the heap is full.

import random
import ../handleheap { Handle, HandleHeap }

const mebibyte = 1 << 20

// Allocates `count` buffers of `step` bytes, and grows each by `step` in turn until one is refused.
// The reported moves may add up to `most` times the heap's size.
fn grow_in_turn(room: Size, count: Size, step: Size, most: Int) {
  var heap = HandleHeap.new(32 * (count + 1) + room, count), buffers = List<Handle>()
  var sizes = List.filled(count, 0), copied = 0
  for _ in 0..count { buffers.push(heap.allocate(step)) }
  for turn in 0..=room / step {
    at = turn % count
    heap.resize(buffers[at], sizes[at] + step, change => {
      if change is :moved(move) { copied += move.size }
    }) catch :no_room {
      break
    }

    expect copied <= most * room
    edit bytes = heap.bytes(buffers[at]) else panic("no buffer is discardable")
    bytes[sizes[at]..].fill(u8(turn % 251))
    sizes[at] += step
  }

  expect heap.free_bytes == room % step
  for at, buffer in buffers {
    bytes = heap.bytes(buffer) else panic("no buffer is discardable")
    for round, piece in bytes.chunks(step).list() {
      expect piece == List.filled(step, u8((round * count + at) % 251))
    }
  }
}

test "a buffer that grows alone is never moved" { grow_in_turn(mebibyte, 1, 64, most: 0) }

test "two, three or eight buffers that grow in turn copy at most 30 times the heap" {
  set_time_limit(120s)
  grow_in_turn(each(mebibyte, 16 * mebibyte), each(2, 3, 8), 64, most: 30)
}

// If each call copied a buffer, twelve of them would copy the heap at least 170 times. Five or more
// can pass the last free bytes among themselves, since each call has to copy the least.
test "buffers that grow in turn are seldom copied, whatever their number and their step" (
  seed: u64,
) {
  set_time_limit(120s)
  var rng = random.new(seed)
  count = rng.between(2, 12)
  step = 8 * rng.between(1, 16)
  room = 4096 * step + 8 * rng.below(512 * step)
  grow_in_turn(room, count, step, most: if count <= 4 { 30 } else { 100 })
}
