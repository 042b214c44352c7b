// Times allocation when a hole fits, when blocks have to slide, and when they have to be dropped.
// It times resizing and duplicating too.
import random
import ../handleheap { Handle, HandleHeap }

// Blocks are from 8 to 256 bytes, so they take up about this much on average.
const mean_footprint = 136

data Totals { copied: Int = 0, dropped: Int = 0, refused: Int = 0, made_room: Int = 0 }

// Keeps replacing one of `count` blocks, chosen at random, in a heap that they'd fill to `percent`.
// One in 500 is pinned. If the heap is overfull, the others are discardable.
fn churn(count: Size, percent: Int, rounds: Int) {
  var heap = HandleHeap.new(32 * (count + 1) + count * mean_footprint * 100 / percent, count)
  var handles = List<Handle?>.filled(count, none), rng = random.new(1), totals = Totals {}
  var start = Clock.monotonic()
  warm_up = if percent > 100 { count } else { 4 * count }
  for round in 0..warm_up + rounds {
    if round == warm_up { (start, totals) = (Clock.monotonic(), Totals {}) }
    at = if round < count { round } else { rng.below(count) }
    if handles[at].take() is some(handle) {
      if at % 500 == 0 { heap.unpin(handle) }
      heap.free(handle)
    }

    var changes = 0
    handle = heap.allocate(rng.between(8, 256), change => {
      changes += 1
      match change {
        :moved(move) => totals.copied += move.size
        :dropped(_) => totals.dropped += 1
      }
    }) catch :no_room {
      totals.refused += 1
      continue
    }

    if changes > 0 { totals.made_room += 1 }
    if at % 500 == 0 { _ = heap.pin(handle) }
    if percent > 100 { heap.set_discardable(handle, true) }
    handles[at] = handle
  }

  nanoseconds = (Clock.monotonic() - start).micros() * 1000 / rounds
  Console.print("{count} blocks, {percent}% full: {nanoseconds} ns to free and allocate")
  Console.print(
    "  of {rounds} requests, {totals.made_room} made room and {totals.refused} were refused"
  )
  Console.print("  {totals.copied} bytes were copied, and {totals.dropped} blocks dropped")
}

// Keeps resizing one of `count` blocks, chosen at random, in a heap that they'd fill to `percent`.
fn churn_sizes(count: Size, percent: Int, rounds: Int) {
  var heap = HandleHeap.new(32 * (count + 1) + count * mean_footprint * 100 / percent, count)
  var handles = List<Handle>(), rng = random.new(1), start = Clock.monotonic(), refused = 0
  for _ in 0..count { handles.push(heap.allocate(mean_footprint)) }
  warm_up = 2 * count
  for round in 0..warm_up + rounds {
    if round == warm_up { (start, refused) = (Clock.monotonic(), 0) }
    handle = handles[rng.below(count)]
    heap.resize(handle, rng.between(8, 256)) catch :no_room { refused += 1 }
  }

  nanoseconds = (Clock.monotonic() - start).micros() * 1000 / rounds
  Console.print("{count} blocks, {percent}% full: {nanoseconds} ns to resize")
  Console.print("  of {rounds} requests, {refused} were refused")
}

// Keeps replacing the copy of one of `count / 2` blocks, chosen at random, in a heap that they and
// their copies fill to 60%. Making room is an allocation's work, which `churn` times.
fn churn_copies(count: Size, rounds: Int) {
  var heap = HandleHeap.new(32 * (count + 1) + count * mean_footprint * 100 / 60, count)
  var originals = List<Handle>(), copies = List<Handle?>.filled(count / 2, none)
  var rng = random.new(1), start = Clock.monotonic()
  for _ in 0..count / 2 { originals.push(heap.allocate(rng.between(8, 256))) }
  warm_up = 4 * count
  for round in 0..warm_up + rounds {
    if round == warm_up { start = Clock.monotonic() }
    at = rng.below(originals.size)
    if copies[at].take() is some(handle) { heap.free(handle) }
    copies[at] = heap.duplicate(originals[at])
  }

  nanoseconds = (Clock.monotonic() - start).micros() * 1000 / rounds
  Console.print("{count} blocks, 60% full: {nanoseconds} ns to free and duplicate")
}

fn main() {
  for count in [400, 8_000, 64_000] {
    churn(count, 60, 5_000_000)
    for percent in [97, 120] { churn(count, percent, 100_000_000 / count) }
    churn_sizes(count, 60, 5_000_000)
    churn_sizes(count, 97, 100_000_000 / count)
    churn_copies(count, 5_000_000)
  }
}
