import ./entries { entry_size, origin }

// Blocks of 8 to 32 bytes, one after another. Their flags start with whatever a search left there.
fn region_of(blocks: [u8]) -> Region {
  table_size = entry_size * (blocks.size + 1)
  var region = Region { bytes: List.filled(table_size, u8(0)), table_size }
  for at, bits in blocks {
    slot = slot_at(at + 1)
    region.set(slot, :address, region.end(slot_at(at)))
    region.set(slot, :size, 8 * (Int(bits) % 4 + 1))
    region.set_state(slot, if bits % 5 == 0 { :kept } else { :discardable })
    region.set_flag(slot, bits % 3 == 0)
    region.link(slot, slot_at(at))
  }

  region
}

fn slot_at(position: Int) -> Slot { u32(entry_size * position) }

// Each block joins the run, and then some of the earliest leave it.
test "the leader is the last of the run's largest or smallest blocks" (steps: List<(u8, u8)>) {
  extreme = each(Extreme.all)
  var region = region_of(steps.map(step => step.0)), leader = Leader(extreme, origin)
  var run = List<Slot>()
  for at, (_, leaving) in steps {
    last = slot_at(at + 1)
    run.push(last)
    leader.add(region, last)
    expect leader.slot == plain_leader(region, extreme, run)
    for _ in 0..min(Int(leaving) % 8 - 4, run.size) {
      leader.remove(edit region, run.remove(0), last)
      expect leader.slot == plain_leader(region, extreme, run)
    }
  }
}

fn plain_leader(region: Region, extreme: Extreme, run: [Slot]) -> Slot? {
  discardable = run.filter(slot => region.has_state(slot, :discardable))
  sign = if extreme == :largest { 1 } else { -1 }
  try discardable.max_by(slot => (sign * region.footprint(slot), slot))
}
