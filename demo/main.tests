import system { FakeLog, FakeStdout }

test "the editor's window survives, hogs are shut out, and the game's window comes back" {
  var stdout = FakeStdout.new()
  code = with Console = edit stdout, Log = FakeLog.new() { main() }
  expect code == 0
  expect stdout.out.utf8_lossy().trim_end() == """
    An ordinary frame
        1 ms  'draw game' finished
        2 ms  'draw editor' finished
        2 ms  'show game' finished
        3 ms  'show editor' finished
    The editor takes 20 times the driver's patience
        4 ms  'draw game' finished
        5 ms  'show game' finished
      204 ms  'draw editor' finished
      205 ms  'show editor' finished
    The game hangs
      229 ms  drawing engine: 'draw game' is hung
      229 ms  copying engine: 'show game' is only waiting for 'draw game'
      229 ms  engine_reset: 2 jobs lost, 2 kept
      229 ms  'draw game' failed: it hung
      229 ms  'show game' failed: it needed 'draw game'
      230 ms  'draw editor' finished
      231 ms  'show editor' finished
    The game draws again
      232 ms  'draw game' finished
      233 ms  'draw editor' finished
      233 ms  'show game' finished
      234 ms  'show editor' finished
    The game would take 20 s, but its limit is 100 ms
      360 ms  drawing engine: 'draw game' has overrun
      360 ms  copying engine: 'show game' is only waiting for 'draw game'
      360 ms  engine_reset: 2 jobs lost, 2 kept
      360 ms  game is shut out
      360 ms  'draw game' failed: it overran
      360 ms  'show game' failed: it needed 'draw game'
      361 ms  'draw editor' finished
      362 ms  'show editor' finished
    The game tries again
      362 ms  game is shut out, so its window is skipped
      363 ms  'draw editor' finished
      364 ms  'show editor' finished
    The game draws on the processor instead
      364 ms  game's window is spoiled by 'draw game'
      364 ms  game's window is refilled, which clears it
      365 ms  'show game' finished
    The user forces a crawling player to quit
      367 ms  'draw player 2' failed: its program is shut out
      367 ms  'draw player 3' failed: its program is shut out
      395 ms  drawing engine: 'draw player 1' has overrun
      395 ms  engine_reset: 1 jobs lost, 0 kept
      395 ms  'draw player 1' failed: it overran
    """
}
