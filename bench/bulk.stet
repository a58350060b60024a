// Takes over or withdraws promises on a machine of a million pages, for test/bulk_promises.sh to
// time. The argument is `takeovers`, `withdrawals`, or a seed from which to draw an order of calls.

import lender { App, Config, Event, Guarantee, Kernel }
import random
import lender/scripted { Machine, Run, Script, Step }

const pages = 1 << 20
const half = pages / 2

const mule = App(0)
const cache = App(1)
const db = App(2)

fn check(is_right: Bool, what: Str) {
  if not is_right { panic("expected that {what}") }
}

// The mule has every page, and the cache asks for half of them before db asks for any.
fn machine_where(cache_goes_on: [Step], db_wants: Size) -> Machine {
  work: List<Step> = [:work(1000)]
  Machine.new(Config { slots: 3, pages, patience: 50 }, [
    Script {
      name: "mule",
      slots: [0],
      steps: [Step.hold(pages, :essential, :page)] + work,
      on_request: :ignore,
    },
    Script {
      name: "cache",
      slots: [1],
      steps: [Step.hold(half, :spare, :page)] + cache_goes_on + work,
    },
    Script {
      name: "db",
      slots: [2],
      guarantee: Guarantee { pages },
      steps: [Step.hold(db_wants, :essential, :page)] + work,
    },
  ])
}

// Counts the kernel's events of some kind that happened to an application, for each tick with any.
fn tally(run: Run, app: App, is_counted: fn(Event) -> Bool) -> List<(Int, Int)> {
  var counts = Map<Int, Int>()
  for note in run.notes {
    if note.app == app and note.what is :kernel(event) and is_counted(event) {
      counts.increment(note.at)
    }
  }

  counts.map((at, count) => (at, count))
}

fn take_over_all() {
  var machine = machine_where([], pages)
  run = machine.run(80)
  lost = tally(run, cache, event => event == :lost_promise(:page, db, 61))
  check(lost == [(21, half)], "db takes over all of the cache's promises at tick 21")
  lent = tally(run, db, event => event is :lent(:page, _))
  check(lent == [(61, half), (71, half)], "db gets half at tick 61, and half at tick 71")
}

fn withdraw_all() {
  var machine = machine_where([:work(7), :hold(0, :spare, :page)], half)
  run = machine.run(80)
  withdrawn = tally(run, cache, event => event is :withdrew(:page, _))
  check(withdrawn == [(41, half)], "the cache withdraws all its promises at tick 41")
  repossessed = tally(run, mule, event => event is :repossessed(_, _))
  check(repossessed == [(71, half)], "nothing is repossessed until tick 71")
  check([mule, db].all(app => machine.kernel.held(app, :page) == half), "each ends with half")
}

// The rest has no scripts. A queue can be quick for one order of promises and slow for another, so
// it draws the order from a seed.

// The givers hold every page, the waiters ask for them all, and the taker is then guaranteed them.
type Shortage { kernel: Kernel, givers: List<App>, waiters: List<App>, taker: App }

type Call =
  | waiter_insists
  | waiter_asks
  | waiter_withdraws
  | taker_asks  // This is a takeover, unless a withdrawal has left a page that can be asked for.
  | taker_withdraws
  | giver_surrenders

// The ways to get rid of the promises: takeovers, withdrawals, or both among new requests and
// surrenders.
const mixes: List<List<Call>> = [
  [:taker_asks],
  [:waiter_withdraws],
  [:taker_asks, :waiter_withdraws, :taker_withdraws, :waiter_asks, :giver_surrenders],
]

fn in_drawn_order(seed: u32) {
  var rng = random.new(seed)
  var shortage = Shortage.new(giver_count: 1 + rng.below(3), waiter_count: 2 + rng.below(4))
  shortage.call_in_bursts([:waiter_insists], edit rng)
  shortage.kernel.set_guarantee(shortage.taker, Guarantee { pages })

  // The mix isn't drawn, so that a range of seeds has as many of each.
  shortage.call_in_bursts(mixes[Int(seed) % mixes.size], edit rng)

  // A run whose calls were nearly all refused would be quick, and show nothing.
  left = shortage.waiters.sum(waiter => shortage.kernel.promised(waiter, :page))
  check(left < pages * 3 / 4, "many of the promises have gone")
}

// Deals the pages round the givers. No deadline comes during a run, so nothing is repossessed.
fn Shortage.new(giver_count: Size, waiter_count: Size) -> Shortage {
  var kernel = Kernel.new(Config { slots: 1, pages, patience: u32.max_value() })
  givers = List.filled_by(giver_count, _ => kernel.admit())
  waiters = List.filled_by(waiter_count, _ => kernel.admit())
  taker = kernel.admit()
  for page in 0..pages { kernel.borrow(givers[page % givers.size], :page, u32(page)) }
  Shortage { kernel, givers, waiters, taker }
}

// Makes as many calls as there are pages, in bursts that each repeat one call. Short bursts mix the
// waiters finely in a queue, and long ones bury one's requests under another's. The clock's rate
// decides how many requests share a deadline.
fn Shortage.call_in_bursts(edit self, calls: [Call], edit rng: random.Rng) {
  burst_size = [1, 2, 16, 512, 65_536][rng.below(5)]
  calls_per_tick = 1 << rng.below(21)  // From one call up to all of them.
  for start in 0..pages by burst_size {
    // One number makes all three choices. The call comes from its higher bits, or else five waiters
    // would each be tied to one of five calls.
    drawn = rng.below(1 << 30)
    (waiter, giver) = (@waiters[drawn % @waiters.size], @givers[drawn % @givers.size])
    call = calls[(drawn >> 6) % calls.size]
    for done in start..start + burst_size {
      if done % calls_per_tick == 0 { _ = @kernel.tick() }
      if done % 1024 == 0 { _ = @kernel.take_trace() }  // Or it would pile up.
      @make(call, waiter, giver)
    }
  }
}

// The calls are drawn blindly, so one may find nothing left to ask for or to withdraw. Any other
// refusal fails the run.
fn Shortage.make(edit self, call: Call, waiter: App, giver: App) {
  match call {
    :waiter_insists => @insist(waiter)
    :waiter_asks => _ = @kernel.borrow_any(waiter, :page) catch :none_to_spare { return }
    :taker_asks => _ = @kernel.borrow_any(@taker, :page) catch :none_to_spare { return }
    :waiter_withdraws => @kernel.withdraw(waiter, :page) catch :no_promise {}
    :taker_withdraws => @kernel.withdraw(@taker, :page) catch :no_promise {}
    :giver_surrenders => @surrender_if_asked(giver)
  }
}

// An application that's short of its minimum is never refused, so the waiter is briefly guaranteed
// everything. It's left with no guarantee, so that all its promises can be taken over.
fn Shortage.insist(edit self, waiter: App) {
  @kernel.set_guarantee(waiter, Guarantee { pages })
  _ = @kernel.borrow_any(waiter, :page)
  @kernel.set_guarantee(waiter, Guarantee {})
}

// A giver always surrenders its highest page. They were dealt in turn, starting from its own
// number, so the count that it still holds says which page that is.
fn Shortage.surrender_if_asked(edit self, giver: App) {
  if @kernel.requests(giver, :page).is_empty() { return }
  highest = Int(giver) + (@kernel.held(giver, :page) - 1) * @givers.size
  @kernel.give_back(giver, :page, u32(highest))
}

fn main() {
  match Env.args() {
    ["takeovers"] => take_over_all()
    ["withdrawals"] => withdraw_all()
    [arg] if arg.to_int() is some(seed) => in_drawn_order(u32(seed))
    else => panic("usage: bulk takeovers | withdrawals | SEED")
  }
}
