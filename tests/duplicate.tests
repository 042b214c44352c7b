// Examples of duplicating, in heaps that are laid out by hand.

import ./scenes { Scene }

test "a copy has the original's bytes, and keeps them whatever becomes of it" {
  var scene = Scene("A 13, hole 48", spare_handles: 1)
  a = scene.handle("A")
  contents = List.filled_by(13, at => u8(at + 1))
  edit heap = scene.heap
  if edit heap.bytes(a) is some(bytes) { bytes.copy_from(contents) }
  var reports = 0
  twin = heap.duplicate(a, _ => { reports += 1 })
  expect heap.bytes(twin) == contents[..] and heap.bytes(a) == contents[..]
  expect reports == 0 and heap.free_bytes == 32
  if edit heap.bytes(a) is some(bytes) { bytes.fill(255) }
  heap.free(a)
  expect heap.bytes(twin) == contents[..]
  expect scene.heap.address(twin) == scene.start + 16
}

test "a block of no bytes can be duplicated" {
  var scene = Scene("A 0, hole 8", spare_handles: 1)
  expect scene.duplicate("A") == ""
  expect scene.address("copy") == 8 and scene.heap.free_bytes == 0
}

test "the original keeps its pins and its mark, and the copy has neither" {
  var scene = Scene("pinned discardable A 32, hole 32", spare_handles: 2)
  expect scene.duplicate("A") == "" and scene.address("copy") == 32
  expect scene.heap.unpin(scene.handle("copy")) fails :not_pinned
  expect scene.heap.allocate(8) fails :no_room
  scene.heap.unpin(scene.handle("A"))
  _ = scene.heap.allocate(8)
  expect scene.heap.status(scene.handle("A")) == :empty and scene.address("copy") == 32
  scene.expect_contents()
}

test "a block with all of the pins that it can have is still resized and duplicated" {
  var scene = Scene("A 8, B 8, hole 24", spare_handles: 1)
  a = scene.handle("A")
  for _ in 0..65_535 { _ = scene.heap.pin(a) }
  expect scene.resize("A", 16) == "B 8 from 8 to 24"
  expect scene.duplicate("A") == "B 8 from 24 to 16" and scene.address("copy") == 24
  expect scene.heap.pin(a) fails :too_many_pins
  expect scene.heap.unpin(scene.handle("copy")) fails :not_pinned
}

test "blocks slide to make room for a copy" {
  var scene = Scene("A 32, hole 16, B 8, hole 16", spare_handles: 1)
  expect scene.duplicate("A") == "B 8 from 48 to 32" and scene.address("copy") == 40
}

test "a block is dropped for a copy, and then can't be duplicated itself" {
  // With just one spare handle, the table is full by the time that D is tried.
  var scene = Scene("A 32, discardable D 24, B 8, hole 8", spare_handles: each(1, 2))
  expect scene.duplicate("A") == "D dropped, B 8 from 56 to 32" and scene.address("copy") == 40
  expect scene.duplicate("D") == "empty"
  scene.heap.free(scene.handle("D"))
  expect scene.duplicate("D") == "freed"
}

test "nothing is dropped for a copy that won't fit anyway" {
  var scene = Scene("A 32, discardable D 16, hole 8", spare_handles: 1)
  expect scene.duplicate("A") == "no_room"
  expect scene.heap.status(scene.handle("D")) == :resident and scene.heap.free_bytes == 8
}

test "a copy needs a handle, whether or not there's room" {
  var scene = Scene(each("A 16, hole 64", "A 16, hole 8", "discardable A 16, hole 64"))
  expect scene.duplicate("A") == "no_handles"
}

test "a discardable original can still be dropped later, whether or not it was copied" {
  (hole, answer) = each((16, ""), (8, "no_room"))
  var scene = Scene("discardable A 16, hole {hole}", spare_handles: 2)
  expect scene.duplicate("A") == answer
  _ = scene.heap.allocate(16)
  expect scene.heap.status(scene.handle("A")) == :empty
}

// Duplicates the block that's called A.
fn duplicated(layout: Str) -> Text {
  var scene = Scene(layout, spare_handles: 1)
  scene.duplicate("A")
}

test duplicated {
  // The original may slide, and the copy may then land on its old place.
  "hole 16, A 32, hole 16"                                 => "A 32 from 16 to 0"
  "hole 16, discardable A 32, hole 16"                     => "A 32 from 16 to 0"
  "hole 16, pinned A 32, hole 16"                          => "no_room"

  // Sliding it counts as copying, but filling the copy doesn't, wherever that is.
  "hole 8, A 16, hole 8, pinned P 8, hole 8, B 8, hole 8"  => "B 8 from 48 to 40"
  "hole 8, A 16, hole 8, pinned P 8, hole 8, B 24, hole 8" => "A 16 from 8 to 0"

  // An older block goes before a smaller one.
  "discardable C 64, B 8, discardable D 32, pinned A 32"   => "C dropped"

  // It's never dropped, though an allocation would drop it in each of these.
  "discardable A 32"                                       => "no_room"
  "discardable A 32, discardable D 32"                     => "D dropped"
  "discardable A 32, discardable D 24, B 8, hole 8"        => "D dropped, B 8 from 56 to 32"
  "discardable C 8, discardable A 16, discardable D 8"     => "C dropped, A 16 from 8 to 0, D dropped"
}
