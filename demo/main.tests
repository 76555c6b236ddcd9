import system { FakeLog, FakeStdout }

test "the tour shows a corner, a refused stamp and a mirrored letter" {
  var stdout = FakeStdout.new()
  code = with Console = edit stdout, Log = FakeLog.new() { main() }
  expect code == 0

  printed = stdout.out.utf8_lossy()
  expect printed.contains("\n  ? ? ? . . # # # . < ?\n")
  expect printed.contains("the pattern's item at (-2, -2) is past a corner")
  expect printed.contains("\n  . . # . . . . . . . # # # . . . . . # . . . . .\n")
}
