// Checks that the order of the blocks' sizes can't make a call slow. Tests have a simulated clock,
// so this is a script. It only compares times, and takes the least of several tries.
import random
import ../handleheap { Change, Handle, HandleHeap }
import ./checks { check }

const tries = 20

type Call = allocate | resize | duplicate

// Discardable blocks of these sizes are followed by B 8 and a hole of 32,008. The call needs a hole
// of 8 bytes more than that, so the last discardable block goes and B moves down.
fn time_one_drop(sizes: [Size], call: Call) -> Duration {
  count = sizes.size + 4
  var heap = HandleHeap.new(32 * (count + 1) + sizes.sum() + 8 + 32_008 + 32_016 + 8, count)
  var blocks = List<Handle>()
  for size in sizes { blocks.push(heap.allocate(size)) }
  for block in blocks { heap.set_discardable(block, true) }
  b = heap.allocate(8)
  hole = heap.allocate(32_008)
  original = heap.allocate(32_016)
  _ = heap.pin(original)
  growing = heap.allocate(8)
  heap.free(hole)

  var changes = List<Change>()
  start = Clock.monotonic()
  match call {
    :allocate => _ = heap.allocate(32_016, change => changes.push(change))
    :resize => heap.resize(growing, 32_016, change => changes.push(change))
    :duplicate => _ = heap.duplicate(original, change => changes.push(change))
  }

  elapsed = Clock.monotonic() - start
  check(
    changes is [:dropped(victim), :moved(move), ..]
      and changes.size == (if call == :resize { 3 } else { 2 })
      and victim == blocks.last()
      and move.handle == b
      and move.from - move.to == sizes.last(),
    "the last discardable block is dropped, and B moves down to its place",
  )
  elapsed
}

fn compare_falling_with_rising() {
  rising = List.filled_by(4000, at => Size(8 * (at + 1)))
  for call in Call.all {
    var usual = 1h, falling = 1h
    for _ in 0..tries {
      usual = min(usual, time_one_drop(rising, call))
      falling = min(falling, time_one_drop(rising.reversed(), call))
    }

    Console.print("{call.name}: {usual} in rising order, {falling} in falling order")
    check(falling <= usual * 5, "falling sizes take at most five times as long as rising ones")
  }
}

type Order = rising | falling | equal | shuffled

// The sizes repeat after `period` blocks, and some blocks are followed by a hole.
data Layout { order: Order, period: Int, hole: Size, blocks_per_hole: Int }

const block_count = 2000

fn Layout.heap(self) -> HandleHeap {
  var rng = random.new(1)
  sizes = List.filled_by(
    block_count,
    at => Size(
      8 * match @order {
        :rising => 1 + at % @period
        :falling => @period - at % @period
        :equal => @period / 2
        :shuffled => rng.between(1, @period)
      }
    ),
  )

  room = sizes.sum() + block_count / @blocks_per_hole * @hole
  var heap = HandleHeap.new(32 * (2 * block_count + 1) + room, 2 * block_count)
  var holes = List<Handle>()
  for at, size in sizes {
    heap.set_discardable(heap.allocate(size), true)
    if (at + 1) % @blocks_per_hole == 0 { holes.push(heap.allocate(@hole)) }
  }

  for hole in holes { heap.free(hole) }
  heap
}

// The time until the first report, which leaves out nearly all of the copying, or until a refusal.
fn time_search(edit heap: HandleHeap, size: Size) -> Duration {
  start = Clock.monotonic()
  var reported: MonotonicTime? = none
  _ = heap.allocate(size, _ => if reported is none { reported = Clock.monotonic() }) catch _ {}
  (reported else Clock.monotonic()) - start
}

// One refusal takes only a few microseconds, which is too few for the clock to measure.
fn time_ten_refusals(edit heap: HandleHeap) -> Duration {
  start = Clock.monotonic()
  for _ in 0..10 {
    _ = heap.allocate(heap.memory().size) catch :no_room { continue }
    panic("a block can't be as large as its region")
  }

  Clock.monotonic() - start
}

// A refusal looks at each block once, so no search should take very many times as long.
fn compare_layouts_with_a_refusal() {
  var rng = random.new(1), worst = 0
  for round in 0..120 {
    layout = Layout {
      order: Order.all[round % Order.all.size],
      period: block_count >> rng.below(3),
      hole: 8 << rng.below(10),
      blocks_per_hole: [1, 3, block_count / 2, block_count][rng.below(4)],
    }

    shortfall = 8 << rng.below(19)
    var ten_refusals = 1h, search = 1h
    for _ in 0..tries {
      var heap = layout.heap()
      ten_refusals = min(ten_refusals, time_ten_refusals(edit heap))
      search = min(search, time_search(edit heap, heap.free_bytes + shortfall))
    }

    ratio = 10 * search.micros() / max(ten_refusals.micros(), 1)
    worst = max(worst, ratio)
    check(ratio <= 60, "{layout} is searched in linear time, {shortfall} bytes short")
  }

  Console.print("The slowest search took as long as {worst} refusals.")
}

fn main() {
  compare_layouts_with_a_refusal()
  compare_falling_with_rising()
}
