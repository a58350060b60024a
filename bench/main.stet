// Times the kernel's calls on machines of several sizes.

import lender { App, Config, Guarantee, Kernel }
import unicode
import lender/scripted { Machine, Policy, Script }

const repeats = 4_000_000

// Returns the nanoseconds that `work` takes for each of `count` items.
fn time_each<E>(count: Int, work: fn() fails E) -> Text fails E {
  start = Clock.monotonic()
  work()
  (F64((Clock.monotonic() - start).micros()) * 1000.0 / F64(count)).to_fixed(1)
}

fn measure(pages: lender.UnitCount, apps: u32) -> List<Text> {
  var kernel = Kernel.new(Config { slots: apps, pages, patience: 1 })
  for slot in 0..apps { kernel.borrow(kernel.admit(), :slot, u32(slot)) }

  hog = App(0)
  borrow = time_each(pages, () => fill(edit kernel, hog))

  // A large odd stride visits the pages in an order that defeats the cache.
  check = time_each(repeats, () => {
    var owned = 0
    for n in 0..repeats {
      owned += Int(kernel.owns(hog, :page, u32((n * 2_654_435_761) & (pages - 1))))
    }

    if owned != repeats { panic("the hog owns every page") }
  })

  tick = time_each(repeats, () => {
    for n in 0..repeats {
      _ = kernel.tick()
      if n % 1024 == 0 { _ = kernel.take_trace() }
    }
  })

  // Each request has a deadline of its own, which is the slowest case.
  requests = min(pages / 2, 100_000)
  repossess = time_each(requests, () => {
    for n in 0..requests {
      _ = kernel.borrow_any(App(u32(1 + n % (apps - 1))), :page)
      _ = (kernel.tick(), kernel.take_trace())
    }
  })

  if kernel.held(hog, :page) != pages - requests { panic("each request costs the hog a page") }
  [pages.with_commas(), "{apps}", check, borrow, tick, repossess]
}

fn fill(edit kernel: Kernel, app: App) {
  while kernel.free(:page) > 0 {
    _ = kernel.borrow_any(app, :page)
    if kernel.free(:page) % 1024 == 0 { _ = kernel.take_trace() }
  }
}

// Every page has been asked for, and the promises that go are behind all the newer ones.
fn measure_promises(pages: lender.UnitCount) -> List<Text> {
  var kernel = Kernel.new(Config { slots: 1, pages })
  (hog, early, late) = (kernel.admit(), kernel.admit(), kernel.admit(Guarantee { pages }))
  fill(edit kernel, hog)
  for app in [early, late] {
    for _ in 0..pages / 2 { _ = kernel.borrow_any(app, :page) }
  }

  count = pages / 4
  take_over = time_each(count, () => {
    for _ in 0..count { _ = kernel.borrow_any(late, :page) }
  })

  withdraw = time_each(count, () => {
    for _ in 0..count { kernel.withdraw(early, :page) }
  })

  [pages.with_commas(), take_over, withdraw]
}

fn time_scripts() -> Text {
  var machine = Machine.new(Config { slots: 8, pages: 64 }, List.filled_by(8, n => Script {
    name: "app {n}",
    slots: [u32(n)],
    steps: [:hold(16, :spare, :page), :work(u32(20 + n)), :hold(2, :spare, :page), :work(9)],
    on_request: if n % 2 == 0 { :at_once } else { :ignore },
  }))

  time_each(repeats, () => {
    for _ in 0..repeats / 1000 { _ = machine.run(1000) }
  })
}

// One script updates twice as many blocks as it has pages, scattered over its disk, and flushes.
fn time_paging(pages: lender.UnitCount, policy: Policy) -> Text {
  updates = List.filled_by(2 * pages, n => scripted.Step.update(u32.wrap(n * 2_654_435_761)))
  var machine = Machine.new(Config { slots: 1, pages }, [
    Script {
      name: "pager",
      slots: [0],
      steps: [scripted.Step.hold(pages, :essential, :page)] + updates + [scripted.Step.flush],
      disk_time: 1,
      policy,
    },
  ])

  ticks = max(repeats, 16 * pages)
  time_each(ticks, () => {
    for _ in 0..ticks / 1000 { _ = machine.run(1000) }
  })
}

fn main() {
  var rows: List<List<Text>> = [
    ["pages", "apps", "owns", "borrow_any", "tick", "ask and repossess"],
  ]
  for (pages, apps) in [(1 << 10, 8), (1 << 20, 8), (1 << 24, 8), (1 << 20, 1000)] {
    rows.push(measure(pages, u32(apps)))
  }

  Console.print("Nanoseconds for each call:")
  Console.print(unicode.format_table(rows, List.filled(6, unicode.Align.right)))
  rows = [
    ["open requests", "take over", "withdraw"],
    measure_promises(1 << 10),
    measure_promises(1 << 16),
    measure_promises(1 << 20),
  ]
  Console.print(unicode.format_table(rows, List.filled(3, unicode.Align.right)))
  Console.print("A tick of eight scripts that compete for pages takes {time_scripts()} ns.")
  Console.print("\nNanoseconds for each tick of a script that pages:")
  rows = [[Text("pages")] + Policy.all.map(policy => Text(policy.name))]
  for pages in [1 << 3, 1 << 10, 1 << 20] {
    rows.push([pages.with_commas()] + Policy.all.map(policy => time_paging(pages, policy)))
  }

  Console.print(unicode.format_table(rows, List.filled(4, unicode.Align.right)))
}
