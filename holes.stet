// Finds a hole that fits without walking the blocks.
//
// Holes of about the same size are in one doubly linked list, and a bitmap says which lists have
// any. A hole is named by the block that owns it. Its two links are in its own first eight bytes,
// which even the smallest hole has.

part proofs/holes

import ./entries { Entry, Region, Slot, grain, no_slot, word_at }
import ./layout {
  has_same_holes, is_apart, is_resident, is_write_to_block, keeps_contents, with_hole,
}

const next_link = 0
const previous_link = 4

pub type Holes {
  first: [Slot; 64] = [no_slot; 64],
  occupied: u64 = 0,
  // What each slot's links should be. It takes no memory.
  links: ProofOnly<List<Link>> = proof_only(range_list(0, no_slot).map(_ => Link {})),
}

pub fn Holes.new() -> Holes {
  claim result.is_empty()

  Holes {}
}

// Each size up to seven grains has a list of its own. After that, each doubling has two.
fn size_class(bytes: u32) -> Int {
  claim 0 <= result < 63

  grains = u64(bytes / grain)
  if grains < 8 { return Int(grains) }
  shift = grains.bit_width() - 2
  2 * shift + 2 + Int(grains >> shift)
}

// This is why `find` can take a hole from a higher class without looking at its size.
pub proof fn higher_classes_are_larger(a: u32, b: u32) {
  claim if size_class(a) < size_class(b) { a < b } by bits
}

// Returns the owner of a hole of at least this size, if there's one anywhere.
pub fn Holes.find(self, region: Region, need: u32) -> Slot? {
  spec entries = region.entries()
  spec is_valid = @lists_all(entries, region.arena()) and need > 0

  claim if is_valid and result is some(found) {
    is_resident(entries, found) and entries[found].hole >= need
  }

  claim if is_valid and result is none {
    every entry in entries { entry.hole < need }
  }

  class = size_class(need)
  var owner = @first[class]
  if owner != no_slot and region.get(owner, :hole) >= need { return owner }

  higher = @occupied >> (class + 1)
  proof finds_higher_class(@occupied, class)
  proof classes_are_in_order(need)
  if higher != 0 { return @first[class + 1 + higher.trailing_zeros()] }

  // Most allocators give up here. This one would go on to copy blocks, so it's worth a search.
  while owner != no_slot {
    invariant if is_valid { @has_passed_only_smaller(entries, owner, need) }

    if region.get(owner, :hole) >= need { return owner }
    owner = region.word(region.end(owner) + next_link)
  }

  none
}

// Gives a hole to a block that has none.
pub fn Holes.add(edit self, edit region: Region, owner: Slot, size: Int) {
  spec before = old region
  spec wanted = with_hole(before.entries(), owner, size)
  spec is_valid = (old self).lists_all(before.entries(), before.arena())
    and is_resident(before.entries(), owner)
    and before.entries()[owner].hole == 0
    and is_apart(wanted, before.arena().size)

  claim if is_valid {
    region.entries() == wanted
      and @lists_all(wanted, region.arena())
      and keeps_contents(wanted, before.arena(), region.arena())
  }

  region.set(owner, :hole, size)
  if size == 0 { return }

  class = size_class(u32(size))
  next = replace(edit @first[class], owner)
  @occupied |= u64(1) << class
  set_link(edit region, owner, next_link, next)
  set_link(edit region, owner, previous_link, no_slot)
  if next != no_slot { set_link(edit region, next, previous_link, owner) }
  @links = proof_only(with_first(@links, owner, class, next))
  proof if is_valid { adding_keeps_lists(old self, self, owner, class) }
}

// Takes a block's hole away, and returns its size. This has to come before the block moves or the
// hole is written over, as either would lose the links.
pub fn Holes.remove(edit self, edit region: Region, owner: Slot) -> Int {
  spec before = old region
  spec wanted = with_hole(before.entries(), owner, 0)
  spec is_valid =
    (old self).lists_all(before.entries(), before.arena()) and is_resident(before.entries(), owner)

  claim if is_valid {
    result == before.entries()[owner].hole
      and region.entries() == wanted
      and @lists_all(wanted, region.arena())
      and keeps_contents(wanted, before.arena(), region.arena())
  }

  size = region.get(owner, :hole)
  if size == 0 { return 0 }
  region.set(owner, :hole, 0)

  start = region.end(owner)
  next = region.word(start + next_link)
  previous = region.word(start + previous_link)
  if next != no_slot { set_link(edit region, next, previous_link, previous) }
  if previous != no_slot {
    set_link(edit region, previous, next_link, next)
  } else {
    class = size_class(size)
    @first[class] = next
    if next == no_slot { @occupied &= ~(u64(1) << class) }
  }

  @links = proof_only(without(@links, owner))
  proof if is_valid { removing_keeps_lists(old self, self, owner) }
  size
}

fn set_link(edit region: Region, owner: Slot, link: Int, target: Slot) {
  spec entries = (old region).entries()
  spec is_valid = is_apart(entries, (old region).arena().size)
    and owner < entries.size
    and entries[owner].hole > 0
    and (link == next_link or link == previous_link)

  claim if is_valid {
    region.entries() == entries
      and keeps_contents(entries, (old region).arena(), region.arena())
      and changes_one_link(entries, (old region).arena(), region.arena(), owner, link, target)
  }

  at = region.end(owner) + link
  region.set_word(at, target)
}
