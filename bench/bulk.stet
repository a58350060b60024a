// Takes over or withdraws promises on a machine of a million pages, for test/bulk_promises.sh to
// time. The argument is `takeovers` or `withdrawals`.

import lender { App, Config, Event, Guarantee }
import lender/scripted { Machine, Run, Script, Step }

const pages = 1 << 20
const half = pages / 2

const mule = App(0)
const cache = App(1)
const db = App(2)

fn check(is_right: Bool, what: Str) {
  if not is_right { panic("expected that {what}") }
}

// The mule has every page, and the cache asks for half of them before db asks for any.
fn machine_where(cache_goes_on: [Step], db_wants: Size) -> Machine {
  work: List<Step> = [:work(1000)]
  Machine.new(Config { slots: 3, pages, patience: 50 }, [
    Script {
      name: "mule",
      slots: [0],
      steps: [Step.hold(pages, :essential, :page)] + work,
      on_request: :ignore,
    },
    Script {
      name: "cache",
      slots: [1],
      steps: [Step.hold(half, :spare, :page)] + cache_goes_on + work,
    },
    Script {
      name: "db",
      slots: [2],
      guarantee: Guarantee { pages },
      steps: [Step.hold(db_wants, :essential, :page)] + work,
    },
  ])
}

// Counts the kernel's events of some kind that happened to an application, for each tick with any.
fn tally(run: Run, app: App, is_counted: fn(Event) -> Bool) -> List<(Int, Int)> {
  var counts = Map<Int, Int>()
  for note in run.notes {
    if note.app == app and note.what is :kernel(event) and is_counted(event) {
      counts.increment(note.at)
    }
  }

  counts.map((at, count) => (at, count))
}

fn take_over_all() {
  var machine = machine_where([], pages)
  run = machine.run(80)
  lost = tally(run, cache, event => event == :lost_promise(:page, db, 61))
  check(lost == [(21, half)], "db takes over all of the cache's promises at tick 21")
  lent = tally(run, db, event => event is :lent(:page, _))
  check(lent == [(61, half), (71, half)], "db gets half at tick 61, and half at tick 71")
}

fn withdraw_all() {
  var machine = machine_where([:work(7), :hold(0, :spare, :page)], half)
  run = machine.run(80)
  withdrawn = tally(run, cache, event => event is :withdrew(:page, _))
  check(withdrawn == [(41, half)], "the cache withdraws all its promises at tick 41")
  repossessed = tally(run, mule, event => event is :repossessed(_, _))
  check(repossessed == [(71, half)], "nothing is repossessed until tick 71")
  check([mule, db].all(app => machine.kernel.held(app, :page) == half), "each ends with half")
}

fn main() {
  match Env.args() {
    ["takeovers"] => take_over_all()
    ["withdrawals"] => withdraw_all()
    else => panic("usage: bulk takeovers | withdrawals")
  }
}
