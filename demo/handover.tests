import lender { App }
import system { FakeLog, FakeStdout }

// README.md quotes these lines.
test "a guarantee passes from one script to another" {
  var stdout = FakeStdout.new()
  code = with Console = edit stdout, Log = FakeLog.new() { main() }
  expect code == 0
  log = stdout.out.utf8_lossy()
  words: List<Text> = ["guarantee", "asked", "surrenders"]
  expect log.lines().filter(line => words.any(word => line.contains(word))) == [
    "11  bob  is refused: the guaranteed minimums wouldn't fit in the machine",
    "22  ann  changes its guarantee to 0 slots and 1 page",
    "31  bob  changes its guarantee to 0 slots and 3 pages",
    "32  ann  is asked for a page for bob, before tick 62",
    "32  ann  is asked for a page for bob, before tick 62",
    "32  ann  is asked for a page for bob, before tick 62",
    "41  ann  surrenders page 3",
    "41  ann  surrenders page 2",
    "41  ann  surrenders page 1",
  ]
}

test "scripts that pass a guarantee between them go on saving their work" {
  (ann, bob) = (App(0), App(1))
  var machine = ann_and_bob()
  _ = machine.run(60)
  expect machine.outcome(ann).saved_work == 22 and machine.outcome(bob).saved_work == 21
}
