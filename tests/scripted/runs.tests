// What a run records, and how its log, its chart and the scoreboard are printed.

import lender { Config, Timing }
import random
import lender/scripted { Machine, Script }
import ./generators { any_config, any_scripts }
import ./helpers { doing, essential, spare }

fn mule_and_ann() -> Machine {
  config = Config {
    slots: 2,
    pages: 2,
    timing: Timing { turn: 3, warning: 1, grace: 1 },
    patience: 2,
  }

  Machine.new(config, [
    Script { ..doing("mule", 0, [essential(2)]), on_warning: :ignore },
    doing("ann", 1, [spare(2)]),
  ])
}

test "the log tells who did what, and when" {
  var machine = mule_and_ann()
  _ = machine.run(4)
  expect machine.run(3).log().lines() == [
    "5  mule  overstayed by 1 tick",
    "5  mule  is evicted",
    "5  mule  loses 3 ticks of unsaved work",
    "5  ann   gets its turn in slot 1",
    "5  mule  is asked for a page for ann, before tick 7",
    "5  ann   is refused: none is free, and nobody has one to spare",
    "7  mule  has page 0 repossessed",
    "7  mule  needed page 0, which was essential",
    "7  ann   borrows page 0",
    "7  ann   is warned that its turn is ending",
    "7  ann   saves 1 tick of work",
    "7  ann   ends its turn",
  ]
}

test "the chart wraps, and counts on from an earlier run" {
  var machine = mule_and_ann()
  _ = machine.run(1)
  expect machine.run(9).chart(6).lines()
    == ["tick  2", "mule  #w!...", "ann   ...##w", "", "tick  8", "mule  #w!", "ann   ..."]
}

test "a machine with no applications idles, and a run of no ticks prints nothing" {
  var machine = Machine.new(Config { slots: 1, pages: 0 }, [])
  expect machine.run(0).chart() == "" and machine.run(0).log() == ""
  expect machine.run(2).ticks == [:idle, :idle]
  expect machine.scoreboard().contains("work saved")
}

// The mule writes back block 4 to make room for block 5, and loses that with its page at tick 19.
test "the log, the chart and the scoreboard show paging" {
  mule = doing("mule", 0, [:read(3), spare(1), :update(4), :update(5), :update(5), :read(5)])
  config = Config { slots: 2, pages: 1, timing: Timing { turn: 16 }, patience: 2 }
  var machine = Machine.new(config, [
    Script { ..mule, disk_time: 2 },
    doing("ann", 1, [spare(1), :read(0)], guaranteed: 1),
  ])

  expect machine.run(2).log().contains("1  mule  skips its step on block 3, since it has no page")
  run = machine.run(20)
  expect run.log().lines().filter(line => line.contains("block")) == [
    " 3  mule  faults on block 4, and begins to load it into page 0",
    " 7  mule  writes back block 4 from page 0, with a count of 1",
    " 8  mule  faults on block 5, and begins to load it into page 0",
    "19  mule  loses 2 updates of block 5 with page 0",
    "19  ann   faults on block 0, and begins to load it into page 0",
  ]

  expect run.chart(10).lines() == [
    "tick  3",
    "mule  dd#dddd###",
    "ann   ..........",
    "",
    "tick  13",
    "mule  ##w.......",
    "ann   ....##ddd#",
  ]

  expect machine.scoreboard().lines().last_items(5) == [
    "reads                1    1",
    "updates              3    0",
    "faults               2    1",
    "disk ticks           6    3",
    "updates lost         2    0",
  ]
}

test "a run can be made in pieces" (seed: u32, split: u8) {
  var rng = random.new(seed)
  config = any_config(edit rng)
  var whole = Machine.new(config, any_scripts(edit rng))
  var pieces = copy whole
  expected = whole.run(255)
  (start, rest) = (pieces.run(split), pieces.run(255 - split))
  expect start.ticks + rest.ticks == expected.ticks and start.notes + rest.notes == expected.notes
}
