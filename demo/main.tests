import system { FakeLog, FakeStdout }

test "the editor's window survives the game's hang" {
  var stdout = FakeStdout.new()
  code = with Console = edit stdout, Log = FakeLog.new() { main() }
  expect code == 0
  expect stdout.out.utf8_lossy().trim_end() == """
    An ordinary frame
        1 ms  'draw game' finished
        2 ms  'draw editor' finished
        2 ms  'show game' finished
        3 ms  'show editor' finished
    The editor takes 20 times the driver's patience
        4 ms  'draw game' finished
        5 ms  'show game' finished
      204 ms  'draw editor' finished
      205 ms  'show editor' finished
    The game hangs
      229 ms  drawing engine: 'draw game' is hung
      229 ms  copying engine: 'show game' is only waiting for 'draw game'
      229 ms  engine_reset: 2 jobs lost, 2 kept
      229 ms  'draw game' failed: it hung
      229 ms  'show game' failed: it needed 'draw game'
      230 ms  'draw editor' finished
      231 ms  'show editor' finished
    The game draws again
      232 ms  'draw game' finished
      233 ms  'draw editor' finished
      233 ms  'show game' finished
      234 ms  'show editor' finished
    """
}
