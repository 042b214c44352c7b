// Finds a hole that fits without walking the blocks.
//
// Holes of about the same size are in one doubly linked list, and a bitmap says which lists have
// any. A hole is named by the block that owns it. Its two links are in its own first eight bytes,
// which even the smallest hole has.

import ./entries { Region, Slot, grain, no_slot }

const next_link = 0
const previous_link = 4

pub type Holes { first: [Slot; 64] = [no_slot; 64], occupied: u64 = 0 }

pub fn Holes.new() -> Holes { Holes {} }

// Each size up to seven grains has a list of its own. After that, each doubling has two.
fn size_class(bytes: u32) -> Int {
  claim 0 <= result < 63

  grains = u64(bytes / grain)
  if grains < 8 { return Int(grains) }
  shift = grains.bit_width() - 2
  2 * shift + 2 + Int(grains >> shift)
}

// This is why `find` can take a hole from a higher class without looking at its size.
pub proof fn higher_classes_are_larger(a: u32, b: u32) {
  claim if size_class(a) < size_class(b) { a < b } by bits
}

// Returns the owner of a hole of at least this size, if there's one anywhere.
pub fn Holes.find(self, region: Region, need: u32) -> Slot? {
  class = size_class(need)
  var owner = @first[class]
  if owner != no_slot and region.get(owner, :hole) >= need { return owner }

  higher = @occupied >> (class + 1)
  if higher != 0 { return @first[class + 1 + higher.trailing_zeros()] }

  // Most allocators give up here. This one would go on to copy blocks, so it's worth a search.
  while owner != no_slot {
    if region.get(owner, :hole) >= need { return owner }
    owner = region.bytes.load_le32(region.end(owner) + next_link)
  }

  none
}

// Gives a hole to a block that has none.
pub fn Holes.add(edit self, edit region: Region, owner: Slot, size: Int) {
  region.set(owner, :hole, size)
  if size == 0 { return }

  class = size_class(u32(size))
  next = replace(edit @first[class], owner)
  @occupied |= u64(1) << class
  set_link(edit region, owner, next_link, next)
  set_link(edit region, owner, previous_link, no_slot)
  if next != no_slot { set_link(edit region, next, previous_link, owner) }
}

// Takes a block's hole away, and returns its size. This has to come before the block moves or the
// hole is written over, as either would lose the links.
pub fn Holes.remove(edit self, edit region: Region, owner: Slot) -> Int {
  size = region.get(owner, :hole)
  if size == 0 { return 0 }
  region.set(owner, :hole, 0)

  start = region.end(owner)
  next = region.bytes.load_le32(start + next_link)
  previous = region.bytes.load_le32(start + previous_link)
  if next != no_slot { set_link(edit region, next, previous_link, previous) }
  if previous != no_slot {
    set_link(edit region, previous, next_link, next)
  } else {
    class = size_class(size)
    @first[class] = next
    if next == no_slot { @occupied &= ~(u64(1) << class) }
  }

  size
}

fn set_link(edit region: Region, owner: Slot, link: Int, target: Slot) {
  at = region.end(owner) + link
  region.bytes.store_le32(at, target)
}
