// The model checks that a slide is the cheapest for the blocks that were dropped. This checks the
// choice between stretches when each would have to drop blocks of its own.

import random
import ../handleheap { Handle, HandleHeap }

type Kind = hole | kept | discardable
data Piece { kind: Kind, size: Size }

// Returns the bytes that a request copies in a full heap of these stretches, or none if it's
// refused.
fn copying(stretches: [List<Piece>], size: Size) -> Int? {
  handles = stretches.sum(pieces => pieces.size + 1) + 1
  room = stretches.sum(pieces => pieces.sum(piece => piece.size) + 8)
  var heap = HandleHeap.new(32 * (handles + 1) + room, handles), holes = List<Handle>()
  var discardable = List<Handle>()
  for pieces in stretches {
    for piece in pieces {
      handle = heap.allocate(piece.size)
      if piece.kind == :hole { holes.push(handle) }
      if piece.kind == :discardable { discardable.push(handle) }
    }

    _ = heap.pin(heap.allocate(8))
  }

  for handle in holes { heap.free(handle) }
  for handle in discardable { heap.set_discardable(handle, true) }

  var copied = 0
  _ = heap.allocate(size, change => if change is :moved(move) {
    copied += move.size
  }) catch :no_room {
    return none
  }

  copied
}

test "no stretch would have copied less by itself" (seed: u64) {
  var rng = random.new(seed), stretches = List<List<Piece>>()
  for _ in 0..4 {
    stretches.push(List.filled_by(10, _ => Piece {
      kind: Kind.all[rng.below(3)],
      size: 8 * rng.between(1, 5),
    }))
  }

  // No stretch has this much in holes.
  free =
    stretches.map(pieces => pieces.sum(piece => if piece.kind == :hole { piece.size } else { 0 }))
  size = (try free.max()) + rng.between(1, 48)
  expect copying(stretches, size) == stretches.filter_map(pieces => copying([pieces], size)).min()
}
