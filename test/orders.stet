// Checks that the order of the blocks' sizes can't make a call slow. Tests have a simulated clock,
// so this is a script. It only compares times, and takes the least of several tries.
import ../handleheap { Change, Handle, HandleHeap }

const tries = 5

type Call = allocate | resize | duplicate

fn check(condition: Bool, what: Str) {
  if not condition { panic("expected that {what}") }
}

// Discardable blocks of these sizes are followed by B 8 and a hole of 32,008. The call needs 8
// bytes more than those have, so the last discardable block goes and B moves down.
fn time_one_drop(sizes: [Size], call: Call) -> Duration {
  count = sizes.size + 3
  var heap = HandleHeap.new(32 * (count + 1) + sizes.sum() + 8 + 32_008 + 32_016, count)
  var blocks = List<Handle>()
  for size in sizes { blocks.push(heap.allocate(size)) }
  for block in blocks { heap.set_discardable(block, true) }
  b = heap.allocate(8)
  hole = heap.allocate(32_008)
  original = heap.allocate(32_016)
  _ = heap.pin(original)
  heap.free(hole)

  var changes = List<Change>()
  start = Clock.monotonic()
  match call {
    :allocate => _ = heap.allocate(32_016, change => changes.push(change))
    :resize => heap.resize(b, 32_024, change => changes.push(change))
    :duplicate => _ = heap.duplicate(original, change => changes.push(change))
  }

  elapsed = Clock.monotonic() - start
  check(
    changes is [:dropped(victim), :moved(move)]
      and victim == blocks.last()
      and move.handle == b
      and move.from - move.to == sizes.last(),
    "the last discardable block is dropped, and B moves down to its place",
  )
  elapsed
}

fn main() {
  rising = List.filled_by(4000, at => Size(8 * (at + 1)))
  for call in Call.all {
    var usual = 1h, falling = 1h
    for _ in 0..tries {
      usual = min(usual, time_one_drop(rising, call))
      falling = min(falling, time_one_drop(rising.reversed(), call))
    }

    Console.print("{call.name}: {usual} in rising order, {falling} in falling order")
    check(falling <= usual * 5, "falling sizes take at most five times as long as rising ones")
  }
}
