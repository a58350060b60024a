// Makes the same random calls of the kernel and of the plain one, and compares them after each.

import lender { App, Config, Entry, Guarantee, Kernel, Refusal, Resource, Timing }
import random
import ./plain { PlainPool, PlainProcessor }

type Few = u32 where it < 8

// A number that stands for an application picks among those that have been admitted.
type Call =
  | tick
  | admit(Few, Few)
  | set_guarantee(Few, Few, Few)
  | borrow(Few, Resource, Few)
  | borrow_any(Few, Resource)
  | withdraw(Few, Resource)
  | give_back(Few, Resource, Few)
  | write_page(Few, Few, u64)
  | end_turn(Few)
  | donate(Few, Few)

type Pair {
  kernel: Kernel,
  pools: List<PlainPool>,
  processor: PlainProcessor,
  now: Size = 0,
  already_asked: Size = 0,  // How many changes have been refused for that reason.
}

fn Pair.new(config: Config) -> Pair {
  var pair = Pair {
    kernel: Kernel.new(config),
    pools: [PlainPool.new(config.slots), PlainPool.new(config.pages)],
    processor: PlainProcessor { timing: config.timing },
  }

  pair.admit(0, 0)
  pair
}

fn Pair.app(self, pick: Few) -> App { App(pick % u32(@processor.debts.size)) }

fn refusal_of(call: fn() fails Refusal) -> Refusal? {
  call() catch refusal { return refusal }
  none
}

fn Pair.admit(edit self, slots: Size, pages: Size) {
  fits = @pools[0].has_room_for(slots) and @pools[1].has_room_for(pages)
  refusal = refusal_of(() => { _ = @kernel.admit(Guarantee { slots, pages }) })
  expect refusal == if fits { none } else { Refusal.overcommitted }
  if fits {
    @pools[0].minimums.push(slots)
    @pools[1].minimums.push(pages)
    @processor.debts.push(0)
  }
}

// The plain kernel tries the change, and keeps it if no rule is broken.
fn Pair.set_guarantee(edit self, app: App, slots: Size, pages: Size) {
  var changed = copy @pools
  changed[0].minimums[Int(app)] = slots
  changed[1].minimums[Int(app)] = pages
  guarantee = Guarantee { slots, pages }
  if changed.any(pool => pool.is_overcommitted()) {
    expect @kernel.set_guarantee(app, guarantee) fails :overcommitted
  } else if changed.any(pool => pool.threatens_a_minimum()) {
    expect @kernel.set_guarantee(app, guarantee) fails :already_asked
    @already_asked += 1
  } else {
    @kernel.set_guarantee(app, guarantee)
    @pools = changed
  }
}

// Makes a call of both kernels, and expects the same answer and the same state.
fn Pair.make(edit self, call: Call) {
  match call {
    :tick => {
      @now += 1
      for edit pool in @pools { pool.tick(@now) }
      expect @kernel.tick() == @processor.tick(@pools[0])
    }
    :admit(slots, pages) => @admit(slots, pages)
    :set_guarantee(pick, slots, pages) => @set_guarantee(@app(pick), slots, pages)
    :borrow(pick, resource, unit) => {
      app = @app(pick)
      expected = @pools[Int(resource)].borrow(app, unit)
      expect refusal_of(() => @kernel.borrow(app, resource, unit)) == expected
    }
    :borrow_any(pick, resource) => {
      app = @app(pick)
      match @pools[Int(resource)].borrow_any(app, @now + @kernel.patience) {
        some(offer) => expect @kernel.borrow_any(app, resource) == offer
        none => expect @kernel.borrow_any(app, resource) fails :none_to_spare
      }
    }
    :withdraw(pick, resource) => {
      app = @app(pick)
      expected = @pools[Int(resource)].withdraw(app)
      expect refusal_of(() => @kernel.withdraw(app, resource)) == expected
    }
    :give_back(pick, resource, unit) => {
      app = @app(pick)
      expected = @pools[Int(resource)].give_back(app, unit)
      expect refusal_of(() => @kernel.give_back(app, resource, unit)) == expected
    }
    :write_page(pick, page, value) => {
      app = @app(pick)
      expected = @pools[1].write(app, page, value)
      expect refusal_of(() => @kernel.write_page(app, page, value)) == expected
    }
    :end_turn(pick) => {
      app = @app(pick)
      expect refusal_of(() => @kernel.end_turn(app)) == @processor.end_turn(app)
    }
    :donate(giver, taker) => {
      (from, to) = (@app(giver), @app(taker))
      expect refusal_of(() => @kernel.donate(from, to)) == @processor.donate(from, to)
    }
  }

  for number, debt in @processor.debts { expect @kernel.usage(App(u32(number))).debt() == debt }
  for resource in Resource.all { expect_same(@kernel, resource, @pools[Int(resource)]) }
  expect_same_contents(@kernel, @pools[1])
}

// Everybody tries to read every page, and one past the end.
fn expect_same_contents(kernel: Kernel, pool: PlainPool) {
  for number in 0..pool.minimums.size {
    app = App(u32(number))
    for page in 0..=u32(pool.units.size) {
      match pool.read(app, page) {
        some(value) => expect kernel.read_page(app, page) == value
        none => expect kernel.read_page(app, page) fails :not_owner
      }
    }
  }
}

fn expect_same(kernel: Kernel, resource: Resource, pool: PlainPool) {
  for (unit, owner) in pool.units { expect kernel.owner(resource, unit) == owner }
  expect kernel.free(resource) == pool.units_of(none).size
  expect pool.demands.is_empty() or kernel.free(resource) == 0
  for number in 0..pool.minimums.size {
    app = App(u32(number))
    expect kernel.minimum(app, resource) == pool.minimums[number]
    expect kernel.held(app, resource) == pool.units_of(app).size
    expect kernel.promised(app, resource) == pool.demands.count(demand => demand.waiter == app)
    requests = kernel.requests(app, resource)
    demands = pool.demands.filter(demand => demand.asked == app)
    expect requests.map(request => (request.waiter, Int(request.deadline)))
      == demands.map(demand => (demand.waiter, demand.deadline))
    expect requests.size == demands.size and requests.is_empty() == demands.is_empty()
    expect requests.count(request => request.waiter == App(0))
      == demands.count(demand => demand.waiter == App(0))
  }
}

fn config_of(sizes: [Few; 6]) -> Config {
  [slots, pages, warning, unwarned, grace, patience] = sizes
  timing = Timing { turn: warning + 1 + unwarned, warning: warning + 1, grace }
  Config { slots: slots + 1, pages, timing, patience: patience + 1 }
}

test "any calls get the plain kernel's answers" (sizes: [Few; 6], calls: List<Call>) {
  var pair = Pair.new(config_of(sizes))
  for call in calls { pair.make(call) }
}

fn few(edit rng: random.Rng) -> Few { u32(rng.below(8)) }

// Generated lists are too short to reach many deadlines.
test "long runs on a crowded machine get the plain kernel's answers" {
  set_time_limit(120s)
  var rng = random.new(1), trace = List<Entry>()
  for _ in 0..100 {
    var sizes: [Few; 6] = [0; 6]
    for edit size in sizes { size = few(edit rng) }
    var pair = Pair.new(config_of(sizes))
    for _ in 0..400 {
      (first, second, resource) = (few(edit rng), few(edit rng), Resource.all[rng.below(2)])
      pair.make(match rng.below(43) {
        0 => :admit(first / 3, second / 3)
        1..=2 => :borrow(first, resource, second)
        3..=12 => :borrow_any(first, resource)
        13..=19 => :give_back(first, resource, second)
        20..=21 => :end_turn(first)
        22..=24 => :donate(first, second)
        25..=27 => :withdraw(first, resource)
        else => :tick
      })

      pair.make(:write_page(few(edit rng), few(edit rng), u64(1 + rng.below(1000))))
    }

    trace.append(pair.kernel.take_trace())
  }

  expect trace.any(entry => entry.event is :surrendered(_, _))
  expect trace.any(entry => entry.event is :excused(_))
  expect trace.any(entry => entry.event is :repossessed(_, _))
  expect trace.any(entry => entry.event is :withdrew(_, _))
  expect trace.any(entry => entry.event is :deducted(_))
  expect trace.any(entry => entry.event is :donated(_, _))
  expect trace.any(entry => entry.event is :evicted)
}

// Every unit is guaranteed to somebody, so takeovers are common, and so are ties among them.
test "shortages in which the guarantees fill the machine get the plain kernel's answers" {
  set_time_limit(120s)
  resource = each(Resource.all)
  var rng = random.new(5), takeovers = 0
  for _ in 0..400 {
    var pair = Pair.new(Config { slots: 8, pages: 8, patience: few(edit rng) + 1 })
    for minimum in [0, 0, 1, 7] { pair.admit(minimum, minimum) }
    for _ in 0..8 { pair.make(:borrow_any(u32(rng.below(2)), resource)) }
    for _ in 0..60 {
      (pick, unit) = (few(edit rng), few(edit rng))
      pair.make(match rng.below(11) {
        0 => :tick
        1..=3 => :give_back(pick, resource, unit)
        4..=5 => :borrow_any(4, resource)
        6 => :withdraw(pick, resource)
        else => :borrow_any(pick, resource)
      })
    }

    takeovers += pair.kernel.take_trace().count(entry => entry.event is :lost_promise(_, _, _))
  }

  expect takeovers > 100
}

// Nothing is free for long, so guarantees change in the middle of requests and promises.
test "shortages in which the guarantees keep changing get the plain kernel's answers" {
  set_time_limit(120s)
  var rng = random.new(10), already_asked = 0, trace = List<Entry>()
  for _ in 0..300 {
    var pair = Pair.new(Config { slots: 8, pages: 8, patience: few(edit rng) + 1 })
    for _ in 0..3 { pair.admit(0, 0) }
    for resource in Resource.all {
      for _ in 0..8 { pair.make(:borrow_any(u32(rng.below(2)), resource)) }
    }

    for _ in 0..150 {
      (pick, unit, resource) = (few(edit rng), few(edit rng), Resource.all[rng.below(2)])
      pair.make(match rng.below(16) {
        0 => :tick
        1..=2 => :give_back(pick, resource, unit)
        3 => :withdraw(pick, resource)
        4..=8 => :set_guarantee(pick, u32(rng.below(5)), u32(rng.below(5)))
        else => :borrow_any(pick, resource)
      })
    }

    already_asked += pair.already_asked
    trace.append(pair.kernel.take_trace())
  }

  expect already_asked > 100
  expect trace.count(entry => entry.event is :guaranteed(_, _)) > 100
  expect trace.count(entry => entry.event is :lost_promise(_, _, _)) > 100
  expect trace.count(entry => entry.event is :repossessed(_, _)) > 100
}

// Three waiters' requests are mixed in two givers' long queues, and go from the middle of them.
test "takeovers and withdrawals among many requests get the plain kernel's answers" {
  set_time_limit(120s)
  var rng = random.new(14), trace = List<Entry>()
  for _ in 0..8 {
    var pair = Pair.new(Config { slots: 1, pages: 60, patience: 30 })
    for minimum in [0, 20, 20, 20, 0] { pair.admit(0, minimum) }
    for _ in 0..60 { pair.make(:borrow_any(u32(rng.below(2)), :page)) }
    for _ in 0..120 {
      pair.make(if rng.below(8) == 0 { :tick } else { :borrow_any(u32(2 + rng.below(3)), :page) })
    }

    for waiter in 2..5 { pair.set_guarantee(App(u32(waiter)), 0, 0) }
    pair.set_guarantee(App(5), 0, 60)
    for _ in 0..20 { pair.make(:borrow_any(5, :page)) }
    for _ in 0..200 {
      pick = u32(2 + rng.below(4))
      pair.make(match rng.below(10) {
        0 => :tick
        1 => :give_back(u32(rng.below(2)), :page, few(edit rng))
        2..=4 => :withdraw(pick, :page)
        5 => :borrow_any(pick, :page)
        else => :borrow_any(5, :page)
      })
    }

    trace.append(pair.kernel.take_trace())
  }

  expect trace.count(entry => entry.event is :withdrew(_, _)) > 100
  expect trace.count(entry => entry.event is :lost_promise(_, _, _)) > 100
  expect trace.count(entry => entry.event is :repossessed(_, _)) > 100
}
