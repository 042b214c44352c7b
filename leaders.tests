import random
import ./entries { entry_size, origin }

// Blocks of 8 to 32 bytes, one after another. Their flags start with whatever a search left there.
fn region_of(blocks: [u8]) -> Region {
  table_size = entry_size * (blocks.size + 1)
  var region = Region { bytes: List.filled(table_size, u8(0)), table_size }
  for at, bits in blocks {
    slot = slot_at(at + 1)
    region.set(slot, :address, region.end(slot_at(at)))
    region.set(slot, :size, 8 * (Int(bits) % 4 + 1))
    region.set_state(slot, if bits % 5 == 0 { :kept } else { :discardable })
    region.set_search_flag(slot, bits % 3 == 0)
    region.link(slot, slot_at(at))
  }

  region
}

fn slot_at(position: Int) -> Slot { u32(entry_size * position) }

// Each step moves both ends of the run forward, by up to a few blocks.
test "the leader is the last of a run's largest or smallest blocks" (blocks: List<u8>, seed: u64) {
  extreme = each(Extreme.all)
  var region = region_of(blocks), leader = Leader(extreme, origin), rng = random.new(seed)
  var anchor = 0, last = 0
  while anchor < blocks.size {
    last = min(last + rng.below(4), blocks.size)
    anchor = min(anchor + rng.below(3), last)
    run = List.filled_by(last - anchor, at => slot_at(anchor + 1 + at))
    expected = plain_leader(region, extreme, run)
    expect leader.find(edit region, slot_at(anchor), slot_at(last)) == expected
  }
}

fn plain_leader(region: Region, extreme: Extreme, run: [Slot]) -> Slot? {
  discardable = run.filter(slot => region.has_state(slot, :discardable))
  sign = if extreme == :largest { 1 } else { -1 }
  try discardable.max_by(slot => (sign * region.footprint(slot), slot))
}
