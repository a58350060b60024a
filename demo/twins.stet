// Two applications update the same blocks of their own disks, but tidy answers requests and mule
// ignores them. A visitor keeps coming for a page from each, and then gives them back.

import lender { Config, Guarantee }
import lender/scripted { Machine, Script }

fn main() {
  tidy = Script {
    name: "tidy",
    slots: [0],
    steps: [:hold(3, :essential, :page), :update(0), :update(1), :update(2)],
    disk_time: 2,
  }

  mule = Script { ..tidy, name: "mule", slots: [1], on_request: :ignore }
  visitor = Script {
    name: "visitor",
    slots: [2],
    guarantee: Guarantee { pages: 2 },
    steps: [:work(24), :hold(2, :essential, :page), :work(24), :hold(0, :essential, :page)],
  }

  var machine = Machine.new(Config { slots: 3, pages: 6, patience: 30 }, [tidy, mule, visitor])
  run = machine.run(900)
  Console.print(run.log())
  Console.print(run.chart(90))
  Console.print(machine.scoreboard())
}
