// What the kernel does when nothing is free: requests, deadlines, takeovers and withdrawals.

import lender { App, Config, Event, Guarantee, Kernel, Resource, Timing }
import ./helpers { borrow_many, events, hogged, run_until }

const hog = App(0)
const ann = App(1)
const bob = App(2)
const cy = App(3)

// Has an application ask once for each deadline, and expects it to be promised that one.
fn expect_promises(edit kernel: Kernel, app: App, resource: Resource, deadlines: [Size]) {
  for deadline in deadlines {
    expect kernel.borrow_any(app, resource) == :promised(deadline)
  }
}

// Lists the waiter and the deadline of each request that an application has yet to answer.
fn owed_by(kernel: Kernel, app: App, resource: Resource) -> List<(App, Int)> {
  kernel.requests(app, resource).map(request => (request.waiter, Int(request.deadline)))
}

test "an application that answers in time chooses what it loses" {
  resource = each(Resource.all)
  var kernel = hogged(6, [0, 0, 0])
  expect kernel.borrow_any(ann, resource) == :promised(5)
  expect events(edit kernel) == [(hog, :asked(resource, ann, 5))]

  run_until(edit kernel, 4)
  _ = kernel.take_trace()
  kernel.give_back(hog, resource, 4)
  expect events(edit kernel) == [(hog, :surrendered(resource, 4)), (ann, :lent(resource, 4))]

  run_until(edit kernel, 24)
  expect kernel.held(hog, resource) == 5 and kernel.promised(ann, resource) == 0
}

test "an application that stalls loses its oldest unit at each deadline, and not a tick sooner" {
  resource = each(Resource.all)
  var kernel = hogged(6, [0, 0, 0])
  _ = kernel.borrow_any(ann, resource)
  run_until(edit kernel, 1)
  expect kernel.borrow_any(bob, resource) == :promised(6)
  run_until(edit kernel, 4)
  expect kernel.held(hog, resource) == 6

  run_until(edit kernel, 5)
  expect kernel.owns(ann, resource, 0) and kernel.owns(hog, resource, 1)
  expect events(edit kernel).has((hog, :repossessed(resource, 0)))
  run_until(edit kernel, 6)
  expect kernel.owns(bob, resource, 1) and kernel.requests(hog, resource).is_empty()
}

test "open requests count against what can be spared above the minimum" {
  var kernel = hogged(6, [4, 2, 0])
  for _ in 0..2 { _ = kernel.borrow_any(ann, :page) }
  expect kernel.borrow_any(bob, :page) fails :none_to_spare
  run_until(edit kernel, 5)
  expect kernel.held(hog, :page) == 4 and kernel.held(ann, :page) == 2
}

test "two greedy applications settle on equal shares above their minimums" {
  var kernel = hogged(6, [2, 0, 0])
  for now in 0..30 {
    for app in [ann, hog] {
      _ = kernel.borrow_any(app, :page) catch :none_to_spare { continue }
    }

    run_until(edit kernel, now + 1)
  }

  expect kernel.held(hog, :page) == 4 and kernel.held(ann, :page) == 2
  expect events(edit kernel).count(((_, event)) => event is :repossessed(_, _)) == 2
}

test "a unit that somebody else gives back excuses the application that was asked" {
  var kernel = hogged(6, [0, 0, 0])
  kernel.give_back(hog, :page, 5)
  kernel.borrow(bob, :page, 5)
  _ = kernel.borrow_any(ann, :page)
  _ = kernel.take_trace()
  kernel.give_back(bob, :page, 5)
  expect events(edit kernel)
    == [(bob, :gave_back(:page, 5)), (hog, :excused(:page)), (ann, :lent(:page, 5))]

  run_until(edit kernel, 20)
  expect kernel.held(hog, :page) == 5
}

test "a minimum isn't held up by promises to others, and the trace says who lost one" {
  resource = each(Resource.all)
  var kernel = hogged(6, [0, 5, 0])
  expect_promises(edit kernel, bob, resource, [5, 5, 5])
  expect_promises(edit kernel, ann, resource, [5, 5, 5])
  _ = kernel.take_trace()
  expect_promises(edit kernel, ann, resource, [5, 5])
  expect events(edit kernel) == List.filled(2, (bob, Event.lost_promise(resource, ann, 5)))
  expect kernel.borrow_any(ann, resource) fails :none_to_spare

  run_until(edit kernel, 5)
  expect kernel.held(ann, resource) == 5 and kernel.owns(bob, resource, 0)
}

test "the longest patience doesn't wrap around to an early deadline" {
  var kernel = Kernel.new(Config { slots: 1, pages: 2, patience: 0xffff_ffff })
  _ = (kernel.admit(), kernel.admit())
  borrow_many(edit kernel, hog, :page, 2)
  run_until(edit kernel, 3)
  expect kernel.borrow_any(ann, :page) == :promised(0x1_0000_0002)
  run_until(edit kernel, 6)
  expect kernel.held(hog, :page) == 2
}

test "an application that's short of its minimum takes over promises, the latest first" {
  resource = each(Resource.all)
  var kernel = hogged(4, [0, 0, 4])
  for now in 0..2 {
    expect_promises(edit kernel, ann, resource, [now + 5])
    run_until(edit kernel, now + 1)
  }

  expect_promises(edit kernel, bob, resource, [7, 7, 6, 5])
  expect kernel.borrow_any(bob, resource) fails :none_to_spare
  expect kernel.promised(ann, resource) == 0
  expect kernel.borrow_any(ann, resource) fails :none_to_spare
  expect owed_by(kernel, hog, resource) == [(bob, 5), (bob, 6), (bob, 7), (bob, 7)]

  for (tick, held) in [(5, 1), (6, 2), (7, 4)] {
    run_until(edit kernel, tick)
    expect kernel.held(bob, resource) == held
  }
}

test "a promise is taken over from whoever is furthest above their minimum, or first admitted" {
  resource = each(Resource.all)
  var kernel = hogged(8, [0, 1, 0, 6])
  for now, app in [ann, ann, bob, bob] {
    expect_promises(edit kernel, app, resource, [now + 5])
    run_until(edit kernel, now + 1)
  }

  expect_promises(edit kernel, cy, resource, [9, 9, 9, 9, 8, 6])
  expect kernel.borrow_any(cy, resource) fails :none_to_spare
  run_until(edit kernel, 9)
  expect [hog, ann, bob, cy].map(app => kernel.held(app, resource)) == [0, 1, 1, 6]
}

test "a withdrawal cancels the latest promise, and leaves the other" {
  resource = each(Resource.all)
  var kernel = hogged(4, [0, 0])
  expect_promises(edit kernel, ann, resource, [5])
  run_until(edit kernel, 1)
  expect_promises(edit kernel, ann, resource, [6])
  _ = kernel.take_trace()
  kernel.withdraw(ann, resource)
  expect events(edit kernel) == [(ann, :withdrew(resource, 6)), (hog, :released(resource, ann, 6))]
  expect owed_by(kernel, hog, resource) == [(ann, 5)]

  run_until(edit kernel, 7)
  expect kernel.held(hog, resource) == 3 and kernel.owns(ann, resource, 0)
  _ = kernel.take_trace()
  expect kernel.withdraw(ann, resource) fails :no_promise
  expect events(edit kernel).is_empty()
}

test "a withdrawal excuses the giver from its own request, wherever that stands among the others" {
  var kernel = hogged(6, [0, 0, 0])
  for now, app in [bob, ann, bob] {
    expect_promises(edit kernel, app, :page, [now + 5])
    run_until(edit kernel, now + 1)
  }

  expect kernel.withdraw(ann, :slot) fails :no_promise
  kernel.withdraw(ann, :page)
  expect owed_by(kernel, hog, :page) == [(bob, 5), (bob, 7)]
}

// Ann has the greater margin, so she's asked before the hog.
test "of promises with one deadline, the one from the last admitted giver is withdrawn first" {
  var kernel = hogged(7, [0, 0, 0])
  for page in 0..4 {
    kernel.give_back(hog, :page, u32(page))
    kernel.borrow(ann, :page, u32(page))
  }

  expect_promises(edit kernel, bob, :page, [5, 5])
  kernel.withdraw(bob, :page)
  expect owed_by(kernel, hog, :page) == [(bob, 5)] and owed_by(kernel, ann, :page).is_empty()
}

test "the default patience is a round of overstayed turns, from 100 up to the longest there is" {
  (slots, timing, patience): (lender.UnitCount, Timing, u32) = each(
    (7, Timing {}, 100),
    (8, Timing {}, 112),
    (12, Timing {}, 168),
    (3, Timing { turn: 50, grace: 0 }, 150),
    (2, Timing { turn: 4_000_000_000 }, 4_294_967_295),
    (1, Timing { turn: 0xffff_ffff, grace: 0xffff_ffff }, 4_294_967_295),
  )

  var kernel = Kernel.new(Config { slots, pages: 1, timing })
  expect kernel.patience == patience
  _ = (kernel.admit(), kernel.admit(Guarantee { pages: 1 }))
  kernel.borrow(hog, :page, 0)
  expect kernel.borrow_any(ann, :page) == :promised(patience)
}

test "a patience that's given is in force, however short" {
  expect Kernel.new(Config { slots: 12, pages: 0, patience: 1 }).patience == 1
}

test "an application's requests are counted and indexed without the one that was withdrawn" {
  var kernel = hogged(8, [0, 0, 0])
  for now, app in [bob, ann, bob, bob] {
    expect_promises(edit kernel, app, :page, [now + 5])
    run_until(edit kernel, now + 1)
  }

  kernel.withdraw(ann, :page)
  expect owed_by(kernel, hog, :page) == [(bob, 5), (bob, 7), (bob, 8)]
  requests = kernel.requests(hog, :page)
  expect requests.size == 3 and requests.list().size == 3
  expect requests.first()?.deadline == 5 and requests.last()?.deadline == 8
  expect requests.get(1)?.deadline == 7 and requests.get(3) is none
}
