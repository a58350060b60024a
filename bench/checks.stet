// Fills a machine and makes ownership checks, reads and writes on it, for test/constant_time.sh to
// count their instructions. The arguments are the number of units of each kind, of applications and
// of rounds.

import lender { App, Config, Kernel, Resource, UnitCount }

// Deals the first half of the units round the applications, and leaves the rest free.
fn half_full(units: UnitCount, apps: Int) -> Kernel {
  var kernel = Kernel.new(Config { slots: units, pages: units })
  for _ in 0..apps { _ = kernel.admit() }
  for resource in Resource.all {
    for unit in 0..units / 2 { kernel.borrow(App(u32(unit % apps)), resource, u32(unit)) }
  }

  kernel
}

fn main() {
  [units, apps, rounds] = Env.args().filter_map(arg => arg.to_int()) else {
    panic("usage: checks UNITS APPS ROUNDS")
  }

  var kernel = half_full(units, apps)
  for round in 0..rounds {
    // A large odd stride visits units all over the machine.
    unit = round * 2_654_435_761 % (units / 2)
    (owner, other) = (App(u32(unit % apps)), App(u32((unit + 1) % apps)))
    for resource in Resource.all {
      is_right = kernel.owns(owner, resource, u32(unit))
        and not kernel.owns(other, resource, u32(unit))
        and not kernel.owns(owner, resource, u32(units / 2 + unit))  // This one is free.
        and not kernel.owns(owner, resource, u32(units + unit))      // This one doesn't exist.
        and kernel.owner(resource, u32(unit)) == owner
      if not is_right { panic("a check gave the wrong answer") }
    }

    kernel.write_page(owner, u32(unit), u64(round))
    if kernel.read_page(owner, u32(unit)) != u64(round) { panic("a page lost what was written") }
  }
}
