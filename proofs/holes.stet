// Why the lists hold every hole, and why their links never land on a block.

part of holes

const unlisted = -1

// A list's ranks go down, which is how a proof knows that a search passes all of its holes.
spec data Link {
  class: Int = unlisted,
  next: Int = no_slot,
  previous: Int = no_slot,
  rank: Int = 0,
}

spec fn class_of(hole: Int) -> Int {
  opaque

  claim unlisted <= result < 63
  claim (result != unlisted) == (0 < hole <= no_slot)

  if 0 < hole <= no_slot { size_class(u32(hole)) } else { unlisted }
}

spec fn has_bit(bits: u64, bit: Int) -> Bool {
  opaque
  0 <= bit < 64 and (bits >> bit) & 1 == 1
}

pub spec fn Holes.is_empty(self) -> Bool {
  @is_linked() and every link in @links { link.class == unlisted }
}

// The lists are sound, each hole is in the right one, and the region has its links.
pub spec fn Holes.lists_all(self, entries: [Entry], arena: [u8]) -> Bool {
  opaque

  claim if result { is_apart(entries, arena.size) }

  is_apart(entries, arena.size)
    and @is_linked()
    and @links.size == no_slot
    and (every slot, link in @links {
      link.class == if slot < entries.size { class_of(entries[slot].hole) } else { unlisted }
    })
    and every slot, entry in entries {
      if entry.hole > 0 {
        word_at(arena, entry.end() + next_link) == @links[slot].next
          and word_at(arena, entry.end() + previous_link) == @links[slot].previous
      }
    }
}

spec fn Holes.is_in(self, slot: Int, class: Int) -> Bool {
  0 <= slot < @links.size and @links[slot].class == class
}

spec fn Holes.is_linked(self) -> Bool {
  opaque

  @links.size == no_slot and @has_heads() and @has_neighbors() and @is_ranked()
}

spec fn Holes.has_heads(self) -> Bool {
  every class in 0..64 {
    has_bit(@occupied, class) == (@first[class] != no_slot)
      and (@first[class] == no_slot
        or (@is_in(@first[class], class) and @links[@first[class]].previous == no_slot))
  }
}

spec fn Holes.is_in_place(self, slot: Int) -> Bool {
  require 0 <= slot < @links.size

  link = @links[slot]
  0 <= link.class < 63
    and @is_in(@first[link.class], link.class)
    and link.rank <= @links[@first[link.class]].rank
    and (link.next == no_slot
      or (@is_in(link.next, link.class)
        and @links[link.next].previous == slot
        and @links[link.next].rank < link.rank))
    and if link.previous == no_slot {
      @first[link.class] == slot
    } else {
      @is_in(link.previous, link.class) and @links[link.previous].next == slot
    }
}

spec fn Holes.has_neighbors(self) -> Bool {
  every slot, link in @links { link.class == unlisted or @is_in_place(slot) }
}

// No hole is ranked between one hole and its next.
spec fn Holes.is_ranked(self) -> Bool {
  every i, a in @links {
    every j, b in @links {
      if i != j and a.class != unlisted and a.class == b.class and b.rank <= a.rank {
        b.rank < a.rank and @is_in(a.next, a.class) and b.rank <= @links[a.next].rank
      }
    }
  }
}

spec fn Holes.has_passed_only_smaller(self, entries: [Entry], owner: Int, need: Int) -> Bool {
  (owner == no_slot or @is_in(owner, class_of(need))) and every slot, entry in entries {
    if entry.hole >= need {
      owner != no_slot and @is_in(slot, class_of(need)) and @links[slot].rank <= @links[owner].rank
    }
  }
}

spec fn with_first(links: [Link], owner: Int, class: Int, next: Int) -> [Link] {
  if not (0 <= owner < links.size) { return links }
  if not (0 <= next < links.size) { return links.with_item_at(owner, Link { class }) }
  links
    .with_item_at(next, Link { ..links[next], previous: owner })
    .with_item_at(owner, Link { class, next, rank: links[next].rank + 1 })
}

spec fn without(links: [Link], owner: Int) -> [Link] {
  if not (0 <= owner < links.size) { return links }
  next = links[owner].next
  previous = links[owner].previous
  var after = links
  if 0 <= next < links.size {
    after = after.with_item_at(next, Link { ..links[next], previous })
  }

  if 0 <= previous < links.size {
    after = after.with_item_at(previous, Link { ..links[previous], next })
  }

  after.with_item_at(owner, Link {})
}

spec fn changes_one_link(
  entries: [Entry],
  before: [u8],
  after: [u8],
  owner: Int,
  link: Int,
  target: Int,
) -> Bool {
  every slot, entry in entries {
    if entry.hole > 0 {
      word_at(after, entry.end() + next_link)
          == (if slot == owner and link == next_link {
            target
          } else {
            word_at(before, entry.end() + next_link)
          })
        and word_at(after, entry.end() + previous_link)
          == (if slot == owner and link == previous_link {
            target
          } else {
            word_at(before, entry.end() + previous_link)
          })
    }
  }
}

pub proof fn Holes.start_empty(self, entries: [Entry], arena: [u8]) {
  require @is_empty(), is_apart(entries, arena.size), every entry in entries { entry.hole == 0 }
  claim @lists_all(entries, arena)
}

// The lists don't care about an edit to the table that leaves each hole where it is.
pub proof fn Holes.ignore_edit(self, before: [Entry], after: [Entry], arena: [u8]) {
  require @lists_all(before, arena), is_apart(after, arena.size), has_same_holes(before, after)
  claim @lists_all(after, arena)
}

pub proof fn Holes.ignore_write(self, entries: [Entry], slot: Int, before: [u8], after: [u8]) {
  require @lists_all(entries, before), is_write_to_block(entries, slot, before, after)
  claim @lists_all(entries, after)
}

proof fn finds_higher_class(bits: u64, class: Int) {
  require 0 <= class < 63
  claim if bits >> (class + 1) == 0 {
    every bit in 0..64 { bit <= class or not has_bit(bits, bit) }
  } by bits

  claim if bits >> (class + 1) != 0 {
    has_bit(bits, class + 1 + (bits >> (class + 1)).trailing_zeros())
  } by bits
}

proof fn classes_are_in_order(need: u32) {
  claim if need > 0 { class_of(need) == size_class(need) }
  claim every hole: u32 {
    if need > 0 and hole > 0 {
      (class_of(hole) <= class_of(need) or hole > need)
        and (class_of(hole) >= class_of(need) or hole < need)
    }
  } by {
    higher_classes_are_larger(need, hole)
  }
}

proof fn adding_keeps_lists(before: Holes, after: Holes, owner: Slot, class: Int) {
  require before.is_linked(), before.is_in(owner, unlisted), 0 <= class < 63
  require after.links == with_first(before.links, owner, class, before.first[class])
  require every other in 0..64 {
    after.first[other] == if other == class { owner } else { before.first[other] }
  }

  require after.occupied == before.occupied | (u64(1) << class)
  claim after.is_linked()

  prove after.has_heads()
}

proof fn removing_keeps_lists(before: Holes, after: Holes, owner: Slot) {
  require before.is_linked(), owner < before.links.size, 0 <= before.links[owner].class < 63

  link = before.links[owner]

  require after.links == without(before.links, owner)
  require every class in 0..64 {
    after.first[class]
      == if class == link.class and link.previous == no_slot {
        link.next
      } else {
        before.first[class]
      }
  }

  require after.occupied
    == if link.previous == no_slot and link.next == no_slot {
      before.occupied & ~(u64(1) << link.class)
    } else {
      before.occupied
    }

  claim after.is_linked()

  prove before.is_in_place(owner)

  prove after.has_neighbors()
  prove after.is_ranked()
}
