// Examples of resizing, in heaps that are laid out by hand.

import ./scenes { Scene }

test "a block that's alone can take the whole heap, with no spare handle" {
  var scene = Scene("A 600, hole 400")
  expect scene.heap.allocate(0) fails :no_handles
  expect scene.resize("A", 1000) == ""
  expect scene.address("A") == 0 and scene.heap.free_bytes == 0
  expect scene.resize("A", each(1001, 1 << 32, 8 << 30, 1 << 56)) == "no_room"
}

test "what a block gives up is free at once, and comes back as zeros" {
  var scene = Scene(each("A 13, hole 48", "pinned A 13, hole 48"))
  a = scene.handle("A")
  edit heap = scene.heap
  if edit heap.bytes(a) is some(bytes) { bytes.fill(255) }
  heap.resize(a, 3)
  expect heap.free_bytes == 56
  heap.resize(a, 16)
  expect heap.bytes(a) == (List.filled(3, u8(255)) + List.filled(13, u8(0)))[..]
  expect heap.free_bytes == 48
  expect scene.resize("A", 0) == ""
  expect scene.heap.status(a) == :resident and scene.heap.free_bytes == 56
}

test "an empty or freed handle can't be resized" {
  var scene = Scene("hole 8, discardable A 8")
  _ = scene.heap.allocate(16)
  size = each(0, 8, 1 << 56)
  expect scene.resize("A", size) == "empty"
  scene.heap.free(scene.handle("A"))
  expect scene.resize("A", size) == "freed"
}

// Resizes the block that's called A.
fn resized(layout: Str, size: Size) -> Text {
  var scene = Scene(layout)
  scene.resize("A", size)
}

test "the blocks after a block slide up, unless they're pinned" {
  expect resized("A 400, B 16, hole 32", 432) == "B 16 from 400 to 432"
  expect resized("pinned A 400, B 16, hole 32", 432) == "B 16 from 400 to 432"
  expect resized("A 400, pinned B 16, hole 32", 432) == "no_room"
}

test "blocks slide both ways, and keep their marks" {
  var scene = Scene("hole 16, discardable A 24, discardable B 64, discardable C 8, hole 16")
  expect scene.resize("B", 96) == "A 24 from 16 to 0, B 64 from 40 to 24, C 8 from 104 to 120"
  _ = scene.heap.allocate(96)
  expect scene.heap.status(scene.handle("B")) == :empty
}

test "a block moves to a hole if that copies less, even across a pin" {
  var scene = Scene(each("A 16, B 200, hole 48", "A 16, pinned B 200, hole 48"))
  expect scene.resize("A", 40) == "A 16 from 0 to 216" and scene.heap.free_bytes == 24
  expect resized("hole 48, pinned B 200, A 13", 40) == "A 13 from 248 to 0"
}

test "a pinned block grows only where it is, and keeps its pins" {
  var scene = Scene("pinned A 16, B 200, hole 48")
  expect scene.resize("A", 40) == "B 200 from 16 to 64"
  scene.heap.unpin(scene.handle("A"))
  expect scene.heap.unpin(scene.handle("A")) fails :not_pinned
  expect resized("hole 64, pinned A 8, hole 8, pinned P 8, hole 64", 24) == "no_room"
}

test "a block moves to a hole that's made in another stretch, and is reported in its turn" {
  expect resized("A 16, discardable D 16, pinned P 8, hole 16, B 24, hole 16", 32)
    == "A 16 from 0 to 64, B 24 from 56 to 40"
  expect resized("hole 16, B 24, hole 16, pinned P 8, A 16", 32)
    == "B 24 from 16 to 0, A 16 from 64 to 24"
}

test "a tie leaves the block at its address" {
  expect resized("hole 16, A 32, B 32, hole 16", 48) == "B 32 from 48 to 64"
  expect resized("hole 48, pinned P 8, A 32, B 32, hole 16", 48) == "B 32 from 88 to 104"
}

test "of two ways that move the block, a hole that's there wins, and then the older last block" {
  expect resized("hole 16, A 32, pinned P 8, hole 48", 48) == "A 32 from 16 to 56"
  expect resized("hole 8, A 8, B 8, hole 8, pinned P 8, hole 8, C 8, hole 16", 24)
    == "A 8 from 8 to 0, B 8 from 16 to 24"
  expect resized("hole 8, C 8, hole 16, pinned P 8, hole 8, A 8, B 8, hole 8", 24)
    == "C 8 from 8 to 0, A 8 from 48 to 8"
}

test "the blocks that are pushed up end in the middle of the spare bytes, which stay free" {
  var scene = Scene("A 400, B 16, hole 96", spare_handles: 1)
  expect scene.resize("A", 432) == "B 16 from 400 to 464"
  expect scene.heap.allocate(64) succeeds
  expect scene.heap.free_bytes == 0
}

test "a moved or pushed block ends in the middle of the spare bytes, to within a step of growth" {
  (layout, report) = each(
    ("A 8, B 8, hole 56", "B 8 from 8 to 48"),
    ("hole 48, A 8, hole 8", "A 8 from 48 to 16"),
    ("A 8, pinned P 8, hole 64", "A 8 from 0 to 32"),
    ("hole 16, pinned P 8, hole 64, pinned Q 8, A 8", "A 8 from 96 to 40"),
  )

  var scene = Scene(layout)
  expect scene.resize("A", 24) == report
  expect scene.resize("A", 48) == ""
  expect scene.resize("A", 64).contains("from")
}

test "spare bytes that come to less than two steps all lie just after the block" {
  var scene = Scene(
    each(
      "A 8, B 8, hole 72",
      "hole 64, A 8, hole 8",
      "hole 32, B 8, hole 32, A 8, hole 8",
      "hole 32, A 8, B 8, hole 40",
    )
  )
  expect scene.resize("A", 56).contains("from")
  expect scene.resize("A", 80) == ""
}

test "the step is the change in the space that a block takes up, and not in its size" {
  expect resized("A 13, pinned P 8, hole 64", 17) == "A 13 from 0 to 40"
}

test "blocks are dropped only if that meets the request" {
  var scene = Scene("discardable A 64, discardable B 32, C 16, hole 8")
  expect scene.resize("A", 112) == "no_room"
  expect scene.resize("A", 104) == "B dropped, C 16 from 96 to 104"
  expect scene.resize("B", 8) == "empty"
  scene.heap.free(scene.handle("B"))
  expect scene.resize("B", 8) == "freed"
}

test "an older block is dropped for a resize before a smaller one" {
  var scene = Scene("discardable A 64, pinned P 8, discardable C 32, pinned Q 8, G 16, pinned R 8")
  expect scene.resize("G", 32) == "A dropped, G 16 from 112 to 16"
}

test resized {
  // The block's own space doesn't count twice.
  "discardable A 64, hole 8", 80                                   => "no_room"

  // Moving would copy less, but would drop a block that can be kept.
  "A 8, B 800, discardable C 8, discardable D 8", 16               => "B 800 from 8 to 16, C dropped"

  // A victim that's needed anyway may be large enough to move to, and so may two.
  "A 8, B 800, discardable C 16", 16                               => "A 8 from 0 to 808, C dropped"
  "A 8, B 80, discardable C 16, discardable D 16", 32              => "A 8 from 0 to 88, C dropped, D dropped"

  // Staying at the address comes before age, and before dropping fewer bytes.
  "discardable C 8, A 8, B 8, discardable D 16", 16                => "B 8 from 16 to 32, D dropped"
  "discardable C 8, A 8, B 8, discardable D 8", 16                 => "B 8 from 16 to 24, D dropped"

  // A pinned block only drops what's above it, as far as the next pin.
  "discardable C 16, pinned A 8, B 8, discardable D 8", 16         => "B 8 from 24 to 32, D dropped"
  "discardable C 16, pinned A 8, pinned P 8, discardable D 16", 16 => "no_room"
  "A 8, pinned discardable D 16", 16                               => "no_room"
}
