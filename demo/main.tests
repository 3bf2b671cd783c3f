import system { FakeLog, FakeStdout }

test "Kelp is like Otters, although nothing cites both" {
  var stdout = FakeStdout.new()
  code = with Console = edit stdout, Log = FakeLog.new() { main() }
  expect code == 0
  expect stdout.out.utf8_lossy().lines() == [
    "Most like Kelp (precise):",
    "Urchins: 0.72, ahead of the rest",
    "  0.4 from Tides and Tides",
    "  0.32 from Tides and Reefs",
    "Otters: 0.64, ahead of the rest",
    "  0.64 from Tides and Reefs",
  ]
}
