import system { FakeLog, FakeStdout }

test "the demo edits a line and a pattern" {
  var stdout = FakeStdout.new()
  code = with Console = edit stdout, Log = FakeLog.new() { main() }
  expect code == 0
  expect stdout.out.utf8_lossy() == """
    open      x = x * 2 + x|  (0 moved so far)
    type (    x = (|x * 2 + x  (9 moved so far)
    type -    x = (-|x * 2 + x  (9 moved so far)
    type )    x = (-x * 2)| + x  (14 moved so far)
    rename x  sum| = (-sum * 2) + sum  (30 moved so far)
    The rename was swept backward, and moved 16 characters.
    Refused: edits 0 and 1 of the batch overlap.
    Pattern: [kick, hat, hat, snare, kick, hat]

    """
}
