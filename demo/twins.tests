import system { FakeLog, FakeStdout }

// README.md quotes these rows.
test "the twins lose as many pages, but only the stubborn one loses updates" {
  var stdout = FakeStdout.new()
  code = with Console = edit stdout, Log = FakeLog.new() { main() }
  expect code == 0
  rows = stdout.out.utf8_lossy().trim_end().lines().last_items(17)
  expect [0, 9, 13, 14, 15, 16].map(at => rows[at]) == [
    "                  tidy  mule  visitor",
    "essentials lost      5     5        0",
    "updates             98   124        0",
    "faults              28    22        0",
    "disk ticks         109    74        0",
    "updates lost         0    38        0",
  ]
}
