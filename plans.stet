// Chooses which blocks to slide when no hole is large enough.
//
// A stretch is the blocks and holes from one pinned block up to the next. Sliding a run of its
// blocks together joins the holes around and between them, so the cheapest slide is the cheapest
// run whose holes are enough. That's seldom the whole stretch.

import ./entries { Region, Slot, origin }

// The blocks after `anchor`, up to and including `last`. The anchor stays, and they slide down to
// it.
pub data Run { anchor: Slot, last: Slot, copied: Int }

data Survey { cheapest: Run?, next_pin: Slot }

// Returns the run that makes a hole of this size with the least copying, in any stretch.
pub fn cheapest_slide(region: Region, need: Int) -> Run? {
  var best: Run? = none, pin = origin
  loop {
    found = survey(region, pin, need)
    if found.cheapest is some(run) and is_better(run, best) { best = run }
    pin = found.next_pin
    if pin == origin { return best }
  }
}

// Finds the cheapest run in the stretch that follows a pinned block. Both ends of the run only go
// forward, so each block is looked at twice at most.
fn survey(region: Region, pin: Slot, need: Int) -> Survey {
  var cheapest: Run? = none, anchor = pin, last = pin
  var holes = Int(region.get(pin, :hole)), copied = 0
  loop {
    last = region.get(last, :next)
    if region.is_pinned(last) { return Survey { cheapest, next_pin: last } }
    holes += region.get(last, :hole)
    copied += region.footprint(last)

    // No one hole is enough, so the anchor never catches up with the last block.
    while holes >= need {
      run = Run { anchor, last, copied }
      if is_better(run, cheapest) { cheapest = run }
      holes -= region.get(anchor, :hole)
      anchor = region.get(anchor, :next)
      copied -= region.footprint(anchor)
    }
  }
}

fn is_better(run: Run, other: Run?) -> Bool {
  best = other else return true
  run.copied < best.copied
}
