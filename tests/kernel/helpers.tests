// What the kernel's tests share.

import lender { App, Config, Event, Guarantee, Kernel, Resource }

// Boots a kernel with that many units of each kind and a patience of five ticks, and admits an
// application for each minimum. The first holds every unit. The minimums and the holding are only
// of the kinds that are `scarce`.
pub fn hogged(units: Size, minimums: [Size], scarce: [Resource] = Resource.all) -> Kernel {
  var kernel = Kernel.new(Config { slots: units, pages: units, patience: 5 })
  for minimum in minimums {
    _ = kernel.admit(Guarantee {
      slots: if scarce.has(:slot) { minimum } else { 0 },
      pages: if scarce.has(:page) { minimum } else { 0 },
    })
  }

  for resource in scarce { borrow_many(edit kernel, App(0), resource, units) }
  _ = kernel.take_trace()
  kernel
}

// Borrows that many free units, which come in order on a new machine.
pub fn borrow_many(edit kernel: Kernel, app: App, resource: Resource, count: Size) {
  for _ in 0..count { expect kernel.borrow_any(app, resource) is :lent(_) }
}

pub fn run_until(edit kernel: Kernel, tick: Int) {
  while kernel.now() < tick { _ = kernel.tick() }
}

// Takes the trace, without its ticks.
pub fn events(edit kernel: Kernel) -> List<(App, Event)> {
  kernel.take_trace().map(entry => (entry.app, entry.event))
}
