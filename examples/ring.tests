import system { FakeLog, FakeStdout }

test "it prints what README.md says" {
  var stdout = FakeStdout.new()
  code = with Console = edit stdout, Log = FakeLog.new() { main() }
  expect code == 0
  expect stdout.out.utf8_lossy().lines() == [
    "buffers needed: 3",
    "minute 0: barge 1 at lock 0",
    "minute 5: barge 2 at lock 2",
    "minute 25: barge 1 at lock 1",
    "minute 25: barge 2 at lock 3",
    "minute 45: barge 2 at lock 0",
    "minute 50: barge 1 at lock 2",
    "barges seen: [2, 1, 2, 1]",
  ]
}
