import system { FakeLog, FakeStdout }

test "it prints what README.md says" {
  var stdout = FakeStdout.new()
  code = with Console = edit stdout, Log = FakeLog.new() { main() }
  expect code == 0
  expect stdout.out.utf8_lossy().lines() == [
    "at minute 25: [1, 0, 1, 0]",
    "  a barge is due at lock 1 at minute 25",
    "  a barge is due at lock 3 at minute 25",
    "with the changes: [3, 101, 2, 2]",
    "without them: [2, 1, 2, 1]",
  ]
}
