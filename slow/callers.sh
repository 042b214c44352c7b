#!/bin/sh
# Checks that a program whose own claims rely on the heap's can be proved and released, and
# that README.md's example prints what it says.
#
# `stet add` leaves out proofs/found, so an importer has to find every proof again. Each program
# here is a new project with an empty cache. Run this after any change to the code or its proofs.
set -eu

package=$(cd "$(dirname "$0")/.." && pwd)
work=$(mktemp -d)
trap 'rm -rf "$work"' EXIT

# Takes a name, and what the release should print. The program comes from standard input.
check_release() {
  echo "$1"
  mkdir "$work/$1"
  cd "$work/$1"
  export STET_CACHE="$work/$1.cache"
  { stet new . tool empty && stet add "$package" mem/handleheap; } </dev/null >"$work/log" 2>&1 \
    && cat >src/main.stet \
    && { stet check --fix && stet prove && stet release; } >"$work/log" 2>&1 \
    || { cat "$work/log"; exit 1; }
  [ "$(out/main)" = "$2" ] || { echo "expected $2, but got $(out/main)"; exit 1; }
}

# Takes a name, a call, what it leaves unchanged of a pinned block, and the bytes that are then free.
check_pinned() {
  check_release "$1" "$4" <<END
import mem/handleheap { Handle, HandleHeap }

pub fn load(edit heap: HandleHeap, mine: Handle) {
  proved require heap.is_valid() and heap.block(mine).pins > 0
  claim heap.block(mine)$3 == (old heap).block(mine)$3

  $2
}

fn main() {
  var heap = HandleHeap.new(4096, 16)
  mine = heap.allocate(16)
  _ = heap.pin(mine)
  load(edit heap, mine)
  Console.print("{heap.free_bytes}")
}
END
}

# Prints the lines of README.md's code block in this language.
readme_block() {
  sed -n "/^\`\`\`$1\$/,/^\`\`\`\$/p" "$package/README.md" | sed '1d;$d'
}

readme_block stet | check_release readme "$(readme_block text)"

for variant in plain reported; do
  report=""
  if [ $variant = reported ]; then report=', change => Console.print("{change is :moved(_)}")'; fi
  check_pinned "allocate-$variant" "_ = heap.allocate(100$report)" "" 3432
  check_pinned "duplicate-$variant" "_ = heap.duplicate(mine$report)" "" 3520
  check_pinned "resize-$variant" "heap.resize(heap.allocate(8), 100$report)" .address 3432
done

# This relies on every call that changes a heap, with reports that edit and that use a port.
check_release every-call "1 3352" <<'END'
import mem/handleheap { Change, Handle, HandleHeap }

pub fn use_others(edit heap: HandleHeap, mine: Handle, edit changes: List<Change>) {
  proved require heap.is_valid() and heap.block(mine).pins > 0
  claim heap.block(mine) == (old heap).block(mine)

  proof heap.knows_its_handles(mine)
  first = heap.allocate(8, change => changes.push(change))
  second = heap.duplicate(first, _ => Console.print("made room"))
  _ = heap.pin(second)
  heap.set_discardable(second, true)
  heap.unpin(second)
  heap.free(first)
}

pub fn grow(edit heap: HandleHeap, mine: Handle, size: Size) -> Int {
  proved require heap.is_valid()
  claim if succeeds { heap.block(mine).is_resized((old heap).block(mine), size) }

  var moves = 0
  heap.resize(mine, size, _ => { moves += 1 })
  moves
}

fn main() {
  var heap = HandleHeap.new(4096, 16), changes = List<Change>()
  mine = heap.allocate(16)
  _ = heap.pin(mine)
  use_others(edit heap, mine, edit changes)
  moves = grow(edit heap, mine, 192)
  Console.print("{moves} {heap.free_bytes}")
}
END
