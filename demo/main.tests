import system { FakeLog, FakeStdout }

test "the mule runs longest, and has nothing to show for it" {
  var stdout = FakeStdout.new()
  code = with Console = edit stdout, Log = FakeLog.new() { main() }
  expect code == 0
  expect stdout.out.utf8_lossy().trim_end().lines().last_items(17) == [
    "                  tidy  mule  client  server",
    "ticks run           24    27       9      12",
    "ticks overstayed     0     9       0       0",
    "ticks deducted       0     6       0       0",
    "evictions            0     3       0       0",
    "work saved          19     0       3       8",
    "work lost            0    25       0       0",
    "surrendered          2     0       0       0",
    "repossessed          0     2       0       0",
    "essentials lost      0     2       0       0",
    "slots held           1     1       1       0",
    "pages held           3     3       4       0",
    "reads                0     0       0       0",
    "updates              0     0       0       0",
    "faults               0     0       0       0",
    "disk ticks           0     0       0       0",
    "updates lost         0     0       0       0",
  ]
}
