// Scripts that change their guarantees. demo/handover.tests has two that pass one between them.

import lender { App, Config, Guarantee }
import lender/scripted { Machine, Outcome, Script }
import ./helpers { doing, essential }

test "a script's change of guarantee takes one tick and isn't work, whether or not it's refused" {
  var machine = Machine.new(Config { slots: 1, pages: 2 }, [
    Script {
      name: "ann",
      slots: [0],
      steps: [
        :set_guarantee(Guarantee { pages: 1 << 56 }),
        :set_guarantee(Guarantee { slots: 1, pages: 2 }),
      ],
    },
  ])

  expect machine.run(3).log().lines().last_items(3) == [
    "1  ann  is refused: the guaranteed minimums wouldn't fit in the machine",
    "2  ann  changes its guarantee to 1 slot and 2 pages",
    "3  ann  is refused: the guaranteed minimums wouldn't fit in the machine",
  ]

  expect machine.outcome(App(0)) == Outcome {}
}

// The mule is asked for a page at tick 11, and tries to keep both of its pages at tick 22.
test "a stubborn script can't get out of a request by raising its guarantee" {
  var machine = Machine.new(Config { slots: 2, pages: 2, patience: 15 }, [
    doing(
      "mule",
      0,
      [essential(2), :work(8), :set_guarantee(Guarantee { pages: 2 })],
      on_request: :ignore,
    ),
    doing("ann", 1, [essential(1)]),
  ])

  log = machine.run(30).log()
  expect log.contains("22  mule  is refused: the new minimum would cover a unit that it has")
  expect log.contains("26  ann   borrows page 0")
}
