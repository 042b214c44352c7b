// The model checks that a slide is the cheapest for the blocks that were dropped. This checks the
// choice between ways to make room, ties included, against a search through all of them.

import random
import ../handleheap { Change, Handle, HandleHeap }

type Kind = hole | kept | discardable

// Pieces are numbered in the order of their addresses. A lower `born` is an older block.
data Piece { number: Int, kind: Kind, size: Size, born: Int }

type Fate = moved(Int) | dropped(Int)

// The counts are of bytes, and `born` is that of the last block to be moved or dropped.
data Way { fates: List<Fate> = [], copied: Int = 0, dropped: Int = 0, born: Int = 0 }

// README.md's order of preference.
fn Way.rank(self) -> (Int, Int, Int) { (@copied, @born, @dropped) }

fn Way.add(edit self, piece: Piece, is_dropped: Bool) {
  @fates.push(if is_dropped { :dropped(piece.number) } else { :moved(piece.number) })
  if is_dropped { @dropped += piece.size } else { @copied += piece.size }
  @born = piece.born
}

// Returns what a request does in a full heap of these stretches, or none if it's refused. A resize
// is of a block that's alone after the last pin, whose own move is left out.
fn heaps_way(stretches: [List<Piece>], size: Size, is_resize: Bool = false) -> Way? {
  pieces = stretches.flat_map(stretch => stretch)
  count = pieces.size + stretches.size + 2
  room = pieces.sum(piece => piece.size) + 8 * stretches.size + 8
  var heap = HandleHeap.new(32 * (count + 1) + room, count), placeholders = Map<Int, Handle>()
  for stretch in stretches {
    for piece in stretch { placeholders[piece.number] = heap.allocate(piece.size) }
    _ = heap.pin(heap.allocate(8))
  }

  growing = heap.allocate(8)

  // The heap is full, so each block can only go where its placeholder was.
  var blocks = Map<Handle, Piece>()
  for piece in pieces.sorted_by(piece => piece.born) {
    heap.free(try placeholders.get(piece.number))
    blocks[heap.allocate(piece.size)] = piece
  }

  for handle, piece in blocks {
    if piece.kind == :hole { heap.free(handle) }
    if piece.kind == :discardable { heap.set_discardable(handle, true) }
  }

  var changes = List<Change>(), way = Way {}
  if is_resize {
    heap.resize(growing, size, change => changes.push(change)) catch :no_room { return none }
  } else {
    _ = heap.allocate(size, change => changes.push(change)) catch :no_room { return none }
  }

  for change in changes {
    handle = match change {
      :moved(move) => move.handle
      :dropped(victim) => victim
    }

    if is_resize and handle == growing { continue }
    way.add(blocks.get(handle) else panic("the report names no block"), change is :dropped(_))
  }

  way
}

fn total(pieces: [Piece]) -> Int { pieces.sum(piece => piece.size) }

fn of_kind(pieces: [Piece], kind: Kind) -> List<Piece> {
  pieces.filter(piece => piece.kind == kind)
}

fn free(pieces: [Piece]) -> Int { total(of_kind(pieces, :hole)) }

// Every run of pieces that has at least `min_free` bytes of holes, dropping the victims that are in
// it. A run takes in any hole below its first block, and stops as soon as there's room.
fn runs(stretch: [Piece], need: Int, victims: [Piece], min_free: Int = 0) -> List<Way> {
  var ways = List<Way>()
  for first in 0..stretch.size {
    if stretch.get(first - 1)?.kind == Kind.hole { continue }
    var way = Way {}, holes = 0
    for piece in stretch[first..] {
      if piece.kind == :hole { holes += piece.size } else { way.add(piece, victims.has(piece)) }
      if holes + way.dropped >= need and holes >= min_free {
        ways.push(way)
        break
      }
    }
  }

  ways
}

fn best_run(stretch: [Piece], need: Int, victims: [Piece]) -> Way? {
  try runs(stretch, need, victims).min_by(way => way.rank())
}

// The best run for each set of victims that's enough, and has none that could be kept.
fn fair_ways(stretch: [Piece], need: Int) -> List<Way> {
  var sets: List<List<Piece>> = [[]]
  for piece in of_kind(stretch, :discardable) { sets += sets.map(set => set + [piece]) }
  sets
    .filter(set => set.all(spared => free(stretch) + total(set) - spared.size < need))
    .filter_map(set => best_run(stretch, need, set))
}

// The best run for each block that would be enough as the only victim.
fn lone_ways(stretch: [Piece], need: Int) -> List<Way> {
  of_kind(stretch, :discardable).filter_map(victim => best_run(stretch, need, [victim]))
}

// Keeps each of a run's victims in turn, if the stretch has enough without it.
fn needed_victims(stretch: [Piece], need: Int, run: Way) -> List<Piece> {
  var victims = stretch.filter(piece => run.fates.has(:dropped(piece.number)))
  for piece in copy victims {
    if free(stretch) + total(victims) - piece.size >= need { victims.retain(kept => kept != piece) }
  }

  victims
}

// The best of the five sets of victims that NOTES.md describes.
fn documented_way(stretch: [Piece], need: Int) -> Way? {
  discardable = of_kind(stretch, :discardable)
  all = runs(stretch, need, discardable)
  var sources: List<Way> = [try all.min_by(run => run.rank())]
  for min_free in [0, free(stretch)] {
    choices = runs(stretch, need, discardable, min_free)
    sources.push(try choices.min_by(run => (run.copied, run.dropped, run.born)))
  }

  tight = all.filter(run => total(needed_victims(stretch, need, run)) == run.dropped)
  if tight.min_by(run => run.rank()) is some(run) { sources.push(run) }
  ways = sources.filter_map(run => best_run(stretch, need, needed_victims(stretch, need, run)))
  try (ways + lone_ways(stretch, need).reversed()).min_by(way => way.rank())
}

// Small sizes make for many ties.
fn random_stretches(edit rng: random.Rng, length: Size, max_grains: Int) -> List<List<Piece>> {
  var births = List.filled_by(4 * length, at => Int(at))
  rng.shuffle(edit births)
  List.filled_by(4, stretch => List.filled_by(length, at => Piece {
    number: stretch * length + at,
    kind: Kind.all[rng.below(3)],
    size: 8 * rng.between(1, max_grains),
    born: births[stretch * length + at],
  }))
}

fn most_free(stretches: [List<Piece>]) -> Int {
  stretches.map(stretch => free(stretch)).max() else 0
}

test "the slide that copies least wins, and then the one whose last block is older" (seed: u64) {
  var rng = random.new(seed)
  stretches = random_stretches(edit rng, 10, each(1, 3))
  need = 8 * rng.between(1, max(most_free(stretches) / 8, 1))
  if need > most_free(stretches) { return }
  best = stretches.filter_map(stretch => best_run(stretch, need, [])).min_by(way => way.rank())
  expect heaps_way(stretches, need) == best
}

// This holds whichever sets of victims the heap tries. A short stretch often has only one.
test "no stretch is better in every way than the one that's dropped from" (seed: u64) {
  var rng = random.new(seed)
  stretches = random_stretches(edit rng, each(3, 10), each(2, 5))
  need = most_free(stretches) + 8 * rng.between(1, 4)
  ways = stretches.map(stretch => fair_ways(stretch, need)).filter(list => not list.is_empty())
  chosen = heaps_way(stretches, need) else {
    expect ways.is_empty()
    return
  }

  expect ways.any(list => list.has(chosen))
  expect ways.all(list => list.any(way => chosen.rank() <= way.rank()))
}

test "no way that drops just one block is better than the heap's" (seed: u64) {
  var rng = random.new(seed)
  stretches = random_stretches(edit rng, each(10, 30), each(2, 5, 32))
  for grains in 1..=6 {
    need = most_free(stretches) + 8 * grains
    chosen = heaps_way(stretches, need)
    for way in stretches.flat_map(stretch => lone_ways(stretch, need)) {
      expect chosen is some(it) and it.rank() <= way.rank()
    }
  }
}

// So a new block isn't dropped if some older ones would do with no copying, however many that
// takes.
test "no way that slides only kept blocks is better than the heap's" (seed: u64) {
  var rng = random.new(seed)
  stretches = random_stretches(edit rng, 10, each(2, 5, 32))
  for grains in [1, 2, 4, 8, 32] {
    need = most_free(stretches) + 8 * grains
    chosen = heaps_way(stretches, need)
    for stretch in stretches {
      discardable = of_kind(stretch, :discardable)
      for way in fair_ways(stretch, need) {
        if discardable.any(piece => way.fates.has(:moved(piece.number))) { continue }
        expect chosen is some(it) and it.rank() <= way.rank()
      }
    }
  }
}

test "the victims are the best of each stretch's five sets" (seed: u64) {
  var rng = random.new(seed)
  stretches = random_stretches(edit rng, 10, each(1, 2, 5))
  need = most_free(stretches) + 8 * rng.between(1, 6)
  best = stretches.filter_map(stretch => documented_way(stretch, need)).min_by(way => way.rank())
  expect heaps_way(stretches, need) == best
  if need > 8 { expect heaps_way(stretches, need, is_resize: true) == best }
}

test "no stretch would have copied less by itself" (seed: u64) {
  var rng = random.new(seed)
  stretches = random_stretches(edit rng, 10, 5)
  size = most_free(stretches) + rng.between(1, 48)
  expect heaps_way(stretches, size)?.copied
    == stretches.filter_map(stretch => heaps_way([stretch], size)?.copied).min()
}
