import ./handleheap { Handle, HandleHeap }

// Lays out a full heap from a picture, makes one request, and returns what it did. Each character
// is eight bytes: a dot is free, and a run of one letter is a block, which is pinned if it's "P",
// and discardable if it's a digit.
fn after_request(picture: Str, size: Size) -> Text {
  parts = picture.bytes.chunks_by(letter => letter)
  var heap = HandleHeap.new(32 * (parts.size + 2) + 8 * picture.size, parts.size + 1)
  var letters = Map<Handle, u8>()
  for part in parts {
    handle = heap.allocate(8 * part.size)
    if edit heap.bytes(handle) is some(bytes) { bytes.fill(part[0]) }
    letters[handle] = part[0]
  }

  for handle, letter in letters {
    if letter == '.' { heap.free(handle) }
    if letter == 'P' { _ = heap.pin(handle) }
    if letter.is_digit() { heap.set_discardable(handle, true) }
  }

  var changes = ""
  added = heap.allocate(size, change => match change {
    :moved(move) => changes.add(", moved {Char(letters.get(move.handle) else '?')}")
    :dropped(handle) => changes.add(", dropped {Char(letters.get(handle) else '?')}")
  }) catch e {
    return "{e.name}{changes}"
  }

  if edit heap.bytes(added) is some(bytes) { bytes.fill('#') }
  letters[added] = '#'
  "{picture_of(heap, letters, picture.size)}{changes}"
}

fn picture_of(heap: HandleHeap, letters: Map<Handle, u8>, width: Size) -> Text {
  var picture = List.filled(width, u8('.'))
  for handle, letter in letters {
    bytes = heap.bytes(handle) else continue
    start = width - (heap.memory().size - (heap.address(handle) else continue)) / 8
    picture[start..start + bytes.size / 8].fill(letter)
    expect bytes.all(byte => byte == letter)
  }

  picture.utf8_lossy()
}

test after_request {
  // A hole that fits needs no copying.
  ".a.b..c", 16         => ".a.b##c"

  // Only the blocks between the holes move, and a block may overlap its old place.
  "a.bbb.c", 16         => "abbb##c, moved b"
  ".ab.c.", 24          => "abc###, moved a, moved b, moved c"
  ".aaa.b.cc.", 16      => ".aaab##cc., moved b"

  // It's the bytes that count, and not the blocks.
  ".aaa.P.bc.", 16      => ".aaa.Pbc##, moved b, moved c"
  ".bc.P.aaa.", 16      => "bc##P.aaa., moved b, moved c"

  // Holes on the two sides of a pin can't be joined.
  ".P.aaa.", 16         => ".Paaa##, moved a"
  ".a.P.b.", 24         => "no_room"

  // Any slide is better than any drop, even in another stretch.
  "11P.aaaa.", 16       => "11Paaaa##, moved a"
  ".11.", 16            => "11##, moved 1"

  // Nothing is dropped that sliding could make up for.
  "1234a...", 32        => "123a####, dropped 4, moved a"
  "..aa12", 24          => "aa###2, moved a, dropped 1"
  "11233", 32           => "2####, dropped 1, moved 2, dropped 3"

  // The four blocks would need no copying if they all went, but one is enough.
  "1234aaaaaa...b5", 32 => "1234aaaaaab####, moved b, dropped 5"

  // The stretch that copies least is chosen, and then the one whose last block is older.
  "1aa.P2b.", 16        => "1aa.Pb##, dropped 2, moved b"
  "12aa..P3b..", 24     => "12aa..Pb###, dropped 3, moved b"
  "111P22", 16          => "##.P22, dropped 1"

  // One block is enough and needs no copying, though an older pair looks as cheap.
  "12aaa.bbb33", 16     => "12aaa.bbb##, dropped 3"
  "12aaa.bbb33P4c5", 16 => "12aaa.bbb##P4c5, dropped 3"

  // An older pair needs no copying either, though the oldest pair has a block to spare.
  "1222a.b33445555", 32 => "1222a.b####5555, dropped 3, dropped 4"

  // Nothing is dropped for a request that fails anyway.
  "1.P2a.", 24          => "no_room"
}
