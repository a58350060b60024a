// Ann is guaranteed every page for a burst of work, and then lowers her guarantee. Bob's first try
// at raising his is refused, and his second gets the room that she gave up.

import lender { Config, Guarantee }
import lender/scripted { Machine, Script }

fn ann_and_bob() -> Machine {
  ann = Script {
    name: "ann",
    slots: [0],
    guarantee: Guarantee { pages: 4 },
    steps: [
      :hold(4, :essential, :page),
      :work(8),
      :set_guarantee(Guarantee { pages: 1 }),
      :work(1000),
    ],
  }

  three_pages = Guarantee { pages: 3 }
  bob = Script {
    name: "bob",
    slots: [1],
    steps: [
      :set_guarantee(three_pages),
      :work(7),
      :set_guarantee(three_pages),
      :hold(3, :essential, :page),
      :work(1000),
    ],
  }

  Machine.new(Config { slots: 2, pages: 4, patience: 30 }, [ann, bob])
}

fn main() {
  var machine = ann_and_bob()
  Console.print(machine.run(60).log())
}
