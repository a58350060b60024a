// Takes over or withdraws promises on a machine of a million pages, for test/bulk_promises.sh to
// time. The argument is `takeovers`, `withdrawals`, or a seed from which to draw an order of calls.

import lender { App, Config, Event, Guarantee, Kernel }
import random
import lender/scripted { Machine, Run, Script, Step }

const pages = 1 << 20
const half = pages / 2

const mule = App(0)
const cache = App(1)
const db = App(2)

fn check(is_right: Bool, what: Str) {
  if not is_right { panic("expected that {what}") }
}

// The mule has every page, and the cache asks for half of them before db asks for any.
fn machine_where(cache_goes_on: [Step], db_wants: Size) -> Machine {
  work: List<Step> = [:work(1000)]
  Machine.new(Config { slots: 3, pages, patience: 50 }, [
    Script {
      name: "mule",
      slots: [0],
      steps: [Step.hold(pages, :essential, :page)] + work,
      on_request: :ignore,
    },
    Script {
      name: "cache",
      slots: [1],
      steps: [Step.hold(half, :spare, :page)] + cache_goes_on + work,
    },
    Script {
      name: "db",
      slots: [2],
      guarantee: Guarantee { pages },
      steps: [Step.hold(db_wants, :essential, :page)] + work,
    },
  ])
}

// Counts the kernel's events of some kind that happened to an application, for each tick with any.
fn tally(run: Run, app: App, is_counted: fn(Event) -> Bool) -> List<(Int, Int)> {
  var counts = Map<Int, Int>()
  for note in run.notes {
    if note.app == app and note.what is :kernel(event) and is_counted(event) {
      counts.increment(note.at)
    }
  }

  counts.map((at, count) => (at, count))
}

fn take_over_all() {
  var machine = machine_where([], pages)
  run = machine.run(80)
  lost = tally(run, cache, event => event == :lost_promise(:page, db, 61))
  check(lost == [(21, half)], "db takes over all of the cache's promises at tick 21")
  lent = tally(run, db, event => event is :lent(:page, _))
  check(lent == [(61, half), (71, half)], "db gets half at tick 61, and half at tick 71")
}

fn withdraw_all() {
  var machine = machine_where([:work(7), :hold(0, :spare, :page)], half)
  run = machine.run(80)
  withdrawn = tally(run, cache, event => event is :withdrew(:page, _))
  check(withdrawn == [(41, half)], "the cache withdraws all its promises at tick 41")
  repossessed = tally(run, mule, event => event is :repossessed(_, _))
  check(repossessed == [(71, half)], "nothing is repossessed until tick 71")
  check([mule, db].all(app => machine.kernel.held(app, :page) == half), "each ends with half")
}

// Makes as many calls as there are pages, in bursts of a drawn length. Each burst is one
// application's, and the clock ticks at a drawn rate.
fn in_bursts(edit kernel: Kernel, edit rng: random.Rng, call: fn(edit Kernel, Int)) {
  (burst, per_tick) = (1 << rng.below(5).pow(2), 1 << rng.below(21))
  var pick = 0
  for done in 0..pages {
    if done % burst == 0 { pick = rng.below(1 << 30) }
    if done % per_tick == 0 { _ = kernel.tick() }
    if done % 1024 == 0 { _ = kernel.take_trace() }
    call(edit kernel, pick)
  }
}

// Some waiters ask for every page that some givers hold. Then the promises are taken over, or
// withdrawn, or both of those among new requests and surrenders.
fn in_drawn_order(seed: u32) {
  var rng = random.new(seed)
  var kernel = Kernel.new(Config { slots: 1, pages, patience: u32.max_value() })
  givers = List.filled_by(1 + rng.below(3), _ => kernel.admit())
  waiters = List.filled_by(2 + rng.below(4), _ => kernel.admit())
  taker = kernel.admit()
  for page in 0..pages { kernel.borrow(givers[page % givers.size], :page, u32(page)) }

  // A waiter that's short of its minimum is never refused.
  in_bursts(edit kernel, edit rng, (edit asked, pick) => {
    waiter = waiters[pick % waiters.size]
    asked.set_guarantee(waiter, Guarantee { pages }) catch _ { panic("no other has a guarantee") }
    _ = asked.borrow_any(waiter, :page) catch _ { panic("it's short") }
    asked.set_guarantee(waiter, Guarantee {}) catch _ { panic("it's lower") }
  })

  kernel.set_guarantee(taker, Guarantee { pages })
  in_bursts(edit kernel, edit rng, (edit asked, pick) => {
    kind = if seed % 3 < 2 { Int(seed % 3) } else { pick / 64 % 5 }
    (waiter, giver) = (waiters[pick % waiters.size], givers[pick % givers.size])
    {
      match kind {
        0 => _ = asked.borrow_any(taker, :page)
        1 => asked.withdraw(waiter, :page)
        2 => asked.withdraw(taker, :page)
        3 => _ = asked.borrow_any(waiter, :page)
        else => if asked.requests(giver, :page).first() is not none {
          asked.give_back(
            giver,
            :page,
            u32((asked.held(giver, :page) - 1) * givers.size + Int(giver)),
          )
        }
      }
    } catch _ {}
  })

  left = waiters.sum(waiter => kernel.promised(waiter, :page))
  check(left < pages * 3 / 4, "many of the promises have gone")
}

fn main() {
  match Env.args() {
    ["takeovers"] => take_over_all()
    ["withdrawals"] => withdraw_all()
    [arg] if arg.to_int() is some(seed) => in_drawn_order(u32(seed))
    else => panic("usage: bulk takeovers | withdrawals | SEED")
  }
}
