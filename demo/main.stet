// A program that uses the package. A music player has 48 cells of 64 bytes, and draws them after
// each request. A block is drawn as the letter that fills it, so the picture is of its real bytes.
import ../handleheap { Change, Handle, HandleHeap }

const cell = 64
const cells = 48
const max_handles = 15
const table_size = 32 * (max_handles + 1)

unique type Player { heap: HandleHeap, names: Map<Handle, Text> = Map() }

fn Player.load(edit self, name: Str, size: Size) -> Handle {
  var changes = List<Change>()
  handle = @heap.allocate(size * cell, change => changes.push(change))
  if edit @heap.bytes(handle) is some(bytes) { bytes.fill(name[0]) }
  @names[handle] = name
  @print(changes)
  handle
}

fn Player.resize(edit self, handle: Handle, size: Size) {
  var changes = List<Change>()
  @heap.resize(handle, size * cell, change => changes.push(change))
  letter = @name(handle)[0]
  if edit @heap.bytes(handle) is some(bytes) { bytes.fill(letter) }
  @print(changes)
}

fn Player.print(self, changes: [Change]) {
  for change in changes {
    match change {
      :moved(move) => Console.print("  moved {@name(move.handle)} from {move.from} to {move.to}")
      :dropped(victim) => Console.print("  dropped {@name(victim)}")
    }
  }
}

fn Player.name(self, handle: Handle) -> Str {
  @names.get(handle) else panic("every block comes from load")
}

fn Player.draw(self) {
  var picture = List.filled(cells, u8('.'))
  for handle, _ in @names {
    bytes = @heap.bytes(handle) else continue
    address = @heap.address(handle) else continue
    for at in 0..bytes.size by cell { picture[(address + at - table_size) / cell] = bytes[at] }
  }

  Console.print("  [{picture.utf8_lossy()}]")
}

fn main() {
  var player = Player { heap: HandleHeap.new(table_size + cells * cell, max_handles) }

  Console.print("The sound card's Buffer is pinned, and the cover can be loaded again.")
  first = player.load("scratch", 4)
  index = player.load("index", 12)
  second = player.load("scratch", 4)
  buffer = player.load("Buffer", 6)
  third = player.load("scratch", 5)
  _ = player.load("queue", 3)
  fourth = player.load("scratch", 4)
  cover = player.load("cover", 10)
  _ = player.heap.pin(buffer)
  player.heap.set_discardable(cover, true)
  for scratch in [first, second, third, fourth] { player.heap.free(scratch) }
  player.draw()

  for (name, size) in [("lyrics", 8), ("menu", 8), ("wave", 11), ("video", 20)] {
    Console.print("Load {size} cells of {name}.")
    _ = player.load(name, size) catch e { Console.print("  refused: {e}") }
    player.draw()
  }

  Console.print("Shrink the index to 2 cells, and then let it grow to 9.")
  for size in [2, 9] {
    player.resize(index, size)
    player.draw()
  }

  Console.print("The cover's handle is {player.heap.status(cover).name}.")
}
