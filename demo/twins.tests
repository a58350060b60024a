import system { FakeLog, FakeStdout }

// README.md quotes these lines and rows.
test "the twins lose as many pages, but only the stubborn one loses updates" {
  var stdout = FakeStdout.new()
  code = with Console = edit stdout, Log = FakeLog.new() { main() }
  expect code == 0
  output = stdout.out.utf8_lossy()
  lines = output.trim_end().lines()
  expect lines.has("122  tidy     writes back block 1 from page 1, with a count of 6")
  expect lines.has("123  tidy     surrenders page 1")
  expect lines.has("141  mule     has page 3 repossessed")
  expect lines.has("141  mule     loses 9 updates of block 0 with page 3")

  rows = lines.last_items(17)
  expect [0, 9, 13, 14, 15, 16].map(at => rows[at]) == [
    "                  tidy  mule  visitor",
    "essentials lost      5     5        0",
    "updates             98   124        0",
    "faults              28    22        0",
    "disk ticks         109    74        0",
    "updates lost         0    38        0",
  ]
}
