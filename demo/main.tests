import system { FakeLog, FakeStdout }

test "the player slides the cheaper stretch first, and drops its cover last" {
  var stdout = FakeStdout.new()
  code = with Console = edit stdout, Log = FakeLog.new() { main() }
  expect code == 0
  expect stdout.out.utf8_lossy() == """
    The sound card's Buffer is pinned, and the cover can be loaded again.
      [....iiiiiiiiiiii....BBBBBB.....qqq....cccccccccc]
    Load 8 cells of lyrics.
      moved queue from 2496 to 2176
      [....iiiiiiiiiiii....BBBBBBqqqllllllll.cccccccccc]
    Load 8 cells of menu.
      moved index from 768 to 512
      [iiiiiiiiiiiimmmmmmmmBBBBBBqqqllllllll.cccccccccc]
    Load 11 cells of wave.
      dropped cover
      [iiiiiiiiiiiimmmmmmmmBBBBBBqqqllllllllwwwwwwwwwww]
    Load 20 cells of video.
      refused: the heap can't make room for a block of that size
      [iiiiiiiiiiiimmmmmmmmBBBBBBqqqllllllllwwwwwwwwwww]
    Shrink the index to 2 cells, and then let it grow to 9.
      [ii..........mmmmmmmmBBBBBBqqqllllllllwwwwwwwwwww]
      [iiiiiiiii...mmmmmmmmBBBBBBqqqllllllllwwwwwwwwwww]
    The cover's handle is empty.

    """
}
