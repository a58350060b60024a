// Two applications run the same steps, but tidy cooperates with the kernel and mule ignores it.
// They fill the memory between them. Then a client wants its share, and donates its turns to a
// server that has no slot of its own.

import lender { Config, Guarantee, Timing }
import lender/scripted { Machine, Script }

fn scripts() -> List<Script> {
  tidy = Script {
    name: "tidy",
    slots: [0],
    guarantee: Guarantee { slots: 1, pages: 2 },
    steps: [:hold(2, :essential, :page), :hold(3, :spare, :page), :work(100)],
  }

  mule = Script { ..tidy, name: "mule", slots: [1], on_warning: :ignore, on_request: :ignore }
  client = Script {
    name: "client",
    slots: [2],
    guarantee: Guarantee { slots: 1, pages: 4 },
    steps: [:hold(4, :essential, :page), :work(1), :donate("server")],
  }

  [tidy, mule, client, Script { name: "server", steps: [:work(100)] }]
}

fn main() {
  timing = Timing { turn: 8, warning: 1, grace: 3 }
  var machine = Machine.new(Config { slots: 3, pages: 10, timing, patience: 26 }, scripts())
  run = machine.run(72)
  Console.print(run.log())
  Console.print(run.chart())
  Console.print(machine.scoreboard())
}
