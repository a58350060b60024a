// Changing a guarantee, and what that does to requests and promises.

import lender { App, Config, Entry, Guarantee, Kernel, Request, Resource }
import ./helpers { borrow_many, events, hogged, run_until }

const ann = App(0)
const bob = App(1)
const cy = App(2)

fn guarantee_of(kernel: Kernel, app: App) -> Guarantee {
  Guarantee { slots: kernel.minimum(app, :slot), pages: kernel.minimum(app, :page) }
}

test "a lower guarantee leaves room for others, and only accepted changes are traced" {
  var kernel = Kernel.new(Config { slots: 4, pages: 8, patience: 5 })
  for pages in [6, 2] { _ = kernel.admit(Guarantee { slots: 1, pages }) }
  expect kernel.admit(Guarantee { pages: 3 }) fails :overcommitted
  kernel.set_guarantee(ann, Guarantee { slots: 1, pages: 3 })
  _ = kernel.admit(Guarantee { pages: 3 })

  expect kernel.set_guarantee(bob, Guarantee { slots: 2, pages: 3 }) fails :overcommitted
  expect guarantee_of(kernel, bob) == Guarantee { slots: 1, pages: 2 }
  for _ in 0..2 { kernel.set_guarantee(bob, Guarantee { slots: 3, pages: 2 }) }
  expect kernel.set_guarantee(bob, Guarantee { slots: 4 }) fails :overcommitted
  expect guarantee_of(kernel, bob) == Guarantee { slots: 3, pages: 2 }
  expect kernel.take_trace() == [
    Entry { at: 0, app: ann, event: :guaranteed(1, 3) },
    Entry { at: 0, app: bob, event: :guaranteed(3, 2) },
    Entry { at: 0, app: bob, event: :guaranteed(3, 2) },
  ]
}

test "a lower guarantee takes nothing, but lets others ask" {
  var kernel = hogged(4, [4, 0], [:page])
  expect kernel.borrow_any(bob, :page) fails :none_to_spare

  kernel.set_guarantee(ann, Guarantee { pages: 1 })
  expect kernel.held(ann, :page) == 4 and kernel.requests(ann, :page).is_empty()
  expect kernel.borrow_any(bob, :page) == :promised(5)
  expect kernel.borrow_any(bob, :page) fails :none_to_spare
  run_until(edit kernel, 5)
  expect kernel.take_trace().last_items(2) == [
    Entry { at: 5, app: ann, event: :repossessed(:page, 0) },
    Entry { at: 5, app: bob, event: :lent(:page, 0) },
  ]
}

test "a higher guarantee protects what's already held" {
  var kernel = hogged(4, [0, 0], [:page])
  kernel.write_page(ann, 0, 7)
  kernel.set_guarantee(ann, Guarantee { pages: 4 })
  expect kernel.borrow_any(bob, :page) fails :none_to_spare
  run_until(edit kernel, 10)
  expect kernel.held(ann, :page) == 4 and kernel.read_page(ann, 0) == 7
}

test "a promise outlasts its guarantee, until it's taken over under a new one" {
  var kernel = hogged(4, [3, 1, 0], [:page])
  expect kernel.borrow_any(bob, :page) == :promised(5)

  run_until(edit kernel, 2)
  kernel.set_guarantee(bob, Guarantee {})
  expect kernel.promised(bob, :page) == 1
  expect kernel.borrow_any(cy, :page) fails :none_to_spare

  kernel.set_guarantee(cy, Guarantee { pages: 1 })
  expect kernel.held(cy, :page) == 0 and kernel.promised(cy, :page) == 0
  expect kernel.borrow_any(cy, :page) == :promised(5)
  expect kernel.promised(bob, :page) == 0
  run_until(edit kernel, 4)
  expect kernel.owns(ann, :page, 0)
  run_until(edit kernel, 5)
  expect kernel.owns(cy, :page, 0)
}

test "a guarantee can be the whole machine and no more, and lends nothing" {
  too_many: Size = each(5, 1 << 32, 1 << 56)
  var kernel = Kernel.new(Config { slots: 1, pages: 4 })
  _ = kernel.admit()
  expect kernel.set_guarantee(ann, Guarantee { pages: too_many }) fails :overcommitted
  expect kernel.set_guarantee(ann, Guarantee { slots: too_many }) fails :overcommitted
  kernel.set_guarantee(ann, Guarantee { pages: 4 })
  expect kernel.minimum(ann, :page) == 4 and kernel.free(:page) == 4
}

fn with_minimum(resource: Resource, minimum: Size, other: Size) -> Guarantee {
  match resource {
    :slot => Guarantee { slots: minimum, pages: other }
    :page => Guarantee { slots: other, pages: minimum }
  }
}

test "a guarantee can't be raised over a unit that has been asked for" {
  resource = each(Resource.all)
  var kernel = hogged(4, [0, 0], [resource])
  expect kernel.borrow_any(bob, resource) == :promised(5)
  expect kernel.set_guarantee(ann, with_minimum(resource, 4, other: 1)) fails :already_asked
  expect guarantee_of(kernel, ann) == Guarantee {}
  expect events(edit kernel) == [(ann, :asked(resource, bob, 5))]

  // It can be raised right up to that unit, and the request doesn't limit the other minimum.
  kernel.set_guarantee(ann, with_minimum(resource, 3, other: 4))
  expect kernel.requests(ann, resource).first() == Request { waiter: bob, deadline: 5 }
  run_until(edit kernel, 5)
  expect kernel.held(ann, resource) == 3 and kernel.held(bob, resource) == 1
}

test "a guarantee can be raised over a unit once the request for it is closed" {
  resource = each(Resource.all)
  var kernel = hogged(4, [0, 0], [resource])
  expect kernel.borrow_any(bob, resource) == :promised(5)
  match each(0..3) {
    0 => kernel.give_back(ann, resource, 3)
    1 => kernel.withdraw(bob, resource)
    else => run_until(edit kernel, 5)
  }

  kernel.set_guarantee(ann, with_minimum(resource, 4, other: 0))
  expect kernel.minimum(ann, resource) == 4
}

test "a guarantee that wouldn't fit says so, even if it also covers a unit that's asked for" {
  resource = each(Resource.all)
  var kernel = hogged(4, [0, 0], [resource])
  expect kernel.borrow_any(bob, resource) == :promised(5)
  expect kernel.set_guarantee(ann, with_minimum(resource, 5, other: 0)) fails :overcommitted
  expect kernel.set_guarantee(ann, with_minimum(resource, 4, other: 5)) fails :overcommitted
}

// Ann will have four pages again at tick 6, but she'd be below that minimum at tick 5.
test "in raising a guarantee, a promise doesn't make up for a unit that has been asked for" {
  var kernel = Kernel.new(Config { slots: 1, pages: 10, patience: 5 })
  for pages in [0, 6, 0] { _ = kernel.admit(Guarantee { pages }) }
  borrow_many(edit kernel, ann, :page, 4)
  borrow_many(edit kernel, bob, :page, 6)
  expect kernel.borrow_any(cy, :page) == :promised(5)

  run_until(edit kernel, 1)
  kernel.set_guarantee(bob, Guarantee {})
  expect kernel.borrow_any(ann, :page) == :promised(6)
  expect kernel.set_guarantee(ann, Guarantee { pages: 4 }) fails :already_asked
}

test "requests that cross between two applications don't cancel each other" {
  var kernel = Kernel.new(Config { slots: 1, pages: 6, patience: 5 })
  _ = (kernel.admit(), kernel.admit())
  borrow_many(edit kernel, ann, :page, 4)
  borrow_many(edit kernel, bob, :page, 2)
  expect kernel.borrow_any(bob, :page) == :promised(5)

  run_until(edit kernel, 1)
  kernel.set_guarantee(ann, Guarantee { pages: 3 })
  expect kernel.borrow_any(ann, :page) == :promised(6)
  _ = kernel.take_trace()
  run_until(edit kernel, 6)
  expect kernel.take_trace() == [
    Entry { at: 5, app: ann, event: :repossessed(:page, 0) },
    Entry { at: 5, app: bob, event: :lent(:page, 0) },
    Entry { at: 6, app: bob, event: :repossessed(:page, 4) },
    Entry { at: 6, app: ann, event: :lent(:page, 4) },
  ]

  expect kernel.held(ann, :page) == 4 and kernel.held(bob, :page) == 2
}
