import system { FakeLog, FakeStdout }

test "it prints what README.md says" {
  var stdout = FakeStdout.new()
  code = with Console = edit stdout, Log = FakeLog.new() { main() }
  expect code == 0
  expect stdout.out.utf8_lossy().lines() == [
    "by minute 80: [2, 2, 2, 2]",
    "the end can't be moved to 80, since a message that was due at 65 has been dropped, "
      + "so 65 is the latest that it can be",
  ]
}
