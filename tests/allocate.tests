// Examples of allocating, in heaps that are laid out by hand.

import ./scenes { Scene }

// Returns the failure, or else the report and then the new block's address.
fn allocated(layout: Str, size: Size) -> Text {
  var scene = Scene(layout, spare_handles: 1)
  report = scene.allocate("new", size)
  if report == "no_room" { return report }
  address = scene.address("new") else panic("a new block is resident")
  if report.is_empty() { "new at {address}" } else { "{report}, new at {address}" }
}

test "a hole that fits needs no copying" {
  expect allocated("hole 8, A 8, hole 8, B 8, hole 16, C 8", 16) == "new at 32"
}

test "only the blocks between the holes move, and a block may overlap its old place" {
  expect allocated("A 8, hole 8, B 24, hole 8, C 8", 16) == "B 24 from 16 to 8, new at 32"
  expect allocated("hole 8, A 8, B 8, hole 8, C 8, hole 8", 24)
    == "A 8 from 8 to 0, B 8 from 16 to 8, C 8 from 32 to 16, new at 24"
  expect allocated("hole 8, A 24, hole 8, B 8, hole 8, C 16, hole 8", 16)
    == "B 8 from 40 to 32, new at 40"
}

test "copying is counted in bytes, and not in blocks" {
  expect allocated("hole 8, A 24, hole 8, pinned P 8, hole 8, B 8, C 8, hole 8", 16)
    == "B 8 from 56 to 48, C 8 from 64 to 56, new at 64"
  expect allocated("hole 8, A 8, B 8, hole 8, pinned P 8, hole 8, C 24, hole 8", 16)
    == "A 8 from 8 to 0, B 8 from 16 to 8, new at 16"
}

test "holes on the two sides of a pin can't be joined" {
  expect allocated("hole 8, pinned P 8, hole 8, A 24, hole 8", 16)
    == "A 24 from 24 to 16, new at 40"
  expect allocated("hole 8, A 8, hole 8, pinned P 8, hole 8, B 8, hole 8", 24) == "no_room"
}

test "any slide is better than any drop, even in another stretch" {
  expect allocated("discardable A 16, pinned P 8, hole 8, B 32, hole 8", 16)
    == "B 32 from 32 to 24, new at 56"
  expect allocated("hole 8, discardable A 16, hole 8", 16) == "A 16 from 8 to 0, new at 16"
}

test "nothing is dropped that sliding could make up for" {
  layout = "discardable A 8, discardable B 8, discardable C 8, discardable D 8, E 8, hole 24"
  expect allocated(layout, 32) == "D dropped, E 8 from 32 to 24, new at 32"
  expect allocated("hole 16, A 16, discardable B 8, discardable C 8", 24)
    == "A 16 from 16 to 0, B dropped, new at 16"
  expect allocated("discardable A 16, discardable B 8, discardable C 16", 32)
    == "A dropped, B 8 from 16 to 0, C dropped, new at 8"
}

test "one block is dropped if that's enough, though dropping four would need no copying" {
  layout = "discardable A 8, discardable B 8, discardable C 8, discardable D 8, "
    + "E 48, hole 24, F 8, discardable G 8"
  expect allocated(layout, 32) == "F 8 from 104 to 80, G dropped, new at 88"
}

test "the stretch that copies least is chosen, and then the one whose last block is older" {
  expect allocated("discardable A 8, B 16, hole 8, pinned P 8, discardable C 8, D 8, hole 8", 16)
    == "C dropped, D 8 from 48 to 40, new at 48"
  layout = "discardable A 8, discardable B 8, C 16, hole 16, "
    + "pinned P 8, discardable D 8, E 8, hole 16"
  expect allocated(layout, 24) == "D dropped, E 8 from 64 to 56, new at 64"
  expect allocated("discardable A 24, pinned P 8, discardable B 16", 16) == "A dropped, new at 0"
}

test "one block that needs no copying is dropped, though an older pair looks as cheap" {
  expect allocated("discardable A 8, discardable B 8, C 24, hole 8, D 24, discardable E 16", 16)
    == "E dropped, new at 72"
  layout = "discardable A 8, discardable B 8, C 24, hole 8, D 24, "
    + "discardable E 16, pinned P 8, discardable F 8, G 8, discardable H 8"
  expect allocated(layout, 16) == "E dropped, new at 72"
}

test "an older pair goes if it needs no copying, though the oldest pair has a block to spare" {
  layout = "discardable A 8, discardable B 24, C 8, hole 8, "
    + "D 8, discardable E 16, discardable F 16, discardable G 32"
  expect allocated(layout, 32) == "E dropped, F dropped, new at 56"
}

test "nothing is dropped for a request that fails anyway" {
  expect allocated("discardable A 8, hole 8, pinned P 8, discardable B 8, C 8, hole 8", 24)
    == "no_room"
}
