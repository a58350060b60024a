// The hold step: what it borrows, withdraws and gives back, and what becomes of its promises.

import lender { App, Config, Resource }
import random
import lender/scripted { Machine, Purpose, Script, Step }
import ./generators { any_config, any_scripts, between }
import ./helpers { doing, essential, spare, times_of }

// Where there's a mule, it's the first script. It takes most of the pages, and ignores requests.
const mule = App(0)

test "a hold of fewer slots gives the newest back" {
  steps: List<Step> = [:hold(3, :spare, :slot), :hold(1, :spare, :slot), :work(9)]
  var machine =
    Machine.new(Config { slots: 4, pages: 0 }, [Script { name: "ann", slots: [0], steps }])
  _ = machine.run(1)
  expect machine.kernel.free(:slot) == 0
  _ = machine.run(1)
  expect machine.kernel.free(:slot) == 2 and machine.kernel.owns(App(0), :slot, 1)
}

// The newcomer borrows the one free page and is promised three more, and then it wants none.
test "a hold of none gets rid of both the page that a script has and those that it awaits" {
  newcomer = App(1)
  var machine = Machine.new(Config { slots: 2, pages: 10, patience: 30 }, [
    doing("mule", 0, [essential(9)], on_request: :ignore),
    doing("newcomer", 1, [spare(4), spare(0)]),
  ])

  _ = machine.run(11)
  expect (machine.kernel.held(newcomer, :page), machine.kernel.promised(newcomer, :page)) == (1, 3)
  _ = machine.run(40)
  expect machine.kernel.held(newcomer, :page) == 0 and machine.kernel.free(:page) == 1
  expect machine.outcome(mule).repossessed == 0
}

test "a script gets its whole guarantee, though another asked first" {
  (cache, db) = (App(1), App(2))
  var machine = Machine.new(Config { slots: 3, pages: 4, patience: 50 }, [
    doing("mule", 0, [essential(4)], on_request: :ignore),
    doing("cache", 1, [spare(2)]),
    doing("db", 2, [essential(4)], guaranteed: 4),
  ])

  run = machine.run(80)
  expect not run.notes.any(note => note.what is :refused(_))
  expect times_of(run, mule, :asked(:page, db, 71)) == [21, 21]
  expect times_of(run, cache, :lost_promise(:page, db, 61)) == [21, 21]
  expect run.log().contains("21  cache  loses to db the page that it was promised by tick 61")
  for page, at in [61, 61, 71, 71] { expect times_of(run, db, :lent(:page, u32(page))) == [at] }
  for app in [mule, cache] {
    expect machine.kernel.held(app, :page) == 0 and machine.kernel.promised(app, :page) == 0
  }
}

// Ann is promised an essential page and a spare one, and db takes over one or both at tick 21. Her
// holds come round again at ticks 41 and 42, when there's nothing left for her.
test "a script that loses a promise forgoes a spare page first, and asks again at its next hold" {
  (guaranteed, asks_again_at): (Size, List<Int>) = each((3, [42]), (4, [41, 42]))
  var machine = Machine.new(Config { slots: 3, pages: 4, patience: 50 }, [
    doing("mule", 0, [essential(4)], on_request: :ignore),
    Script { name: "ann", slots: [1], steps: [essential(1), spare(1), :work(6)] },
    doing("db", 2, [essential(guaranteed)], guaranteed),
  ])

  refusals = machine.run(50).notes.filter(note => note.what is :refused(_))
  expect refusals.map(note => Int(note.at)) == asks_again_at
}

test "nothing is repossessed for a script that no longer wants it" {
  brief = App(1)
  var machine = Machine.new(Config { slots: 2, pages: 4, patience: 30 }, [
    doing("mule", 0, [essential(4)], on_request: :ignore),
    doing("brief", 1, [spare(2), :work(3), spare(0)]),
  ])

  run = machine.run(60)
  expect times_of(run, mule, :asked(:page, brief, 41)) == [11, 11]
  expect times_of(run, brief, :withdrew(:page, 41)) == [15, 15]
  expect run.log().lines().filter(line => line.starts_with("15 ")).first_items(2) == [
    "15  brief  withdraws its promise of a page by tick 41",
    "15  mule   is excused from a page due at 41, since brief withdrew",
  ]

  expect machine.outcome(mule).repossessed == 0
  expect machine.kernel.held(mule, :page) == 4 and machine.kernel.held(brief, :page) == 0
}

test "a script that wants fewer keeps the page that it has, rather than one that it awaits" {
  brief = App(1)
  var machine = Machine.new(Config { slots: 2, pages: 6, patience: 30 }, [
    doing("mule", 0, [essential(5)], on_request: :ignore),
    doing("brief", 1, [spare(3), spare(1)]),
  ])

  run = machine.run(60)
  expect times_of(run, mule, :asked(:page, brief, 41)) == [11, 11]
  expect times_of(run, brief, :lent(:page, 5)) == [11]
  expect times_of(run, brief, :withdrew(:page, 41)) == [12, 12]
  expect not run.notes.any(note => note.what is :kernel(:gave_back(_, _)))
  expect machine.kernel.owns(brief, :page, 5) and machine.kernel.held(mule, :page) == 5
}

// Ann has one spare page, and awaits another and two essential ones.
test "a hold only withdraws what it awaits for its own purpose" {
  ann = App(1)
  var machine = Machine.new(Config { slots: 2, pages: 10, patience: 30 }, [
    doing("mule", 0, [essential(9)], on_request: :ignore),
    doing("ann", 1, [spare(2), essential(2), spare(0)]),
  ])

  // The spare page that she gives back settles one of the two promises that are left.
  run = machine.run(13)
  expect run.notes.filter(note => note.at == 13).map(note => (note.app, note.what)) == [
    (ann, :kernel(:withdrew(:page, 42))),
    (mule, :kernel(:released(:page, ann, 42))),
    (ann, :kernel(:gave_back(:page, 9))),
    (mule, :kernel(:excused(:page))),
    (ann, :kernel(:lent(:page, 9))),
  ]

  _ = machine.run(40)
  expect machine.kernel.held(ann, :page) == 2 and machine.outcome(mule).repossessed == 1
}

// Ann only holds, and ignores warnings, so each tick that she runs is one step.
test "a hold ends with that many, counting its promises, unless it's refused" {
  set_time_limit(120s)

  // The slot that she boots with is essential, so it would upset a count of spare ones.
  (purpose, resource): (Purpose, Resource) =
    each((:spare, :page), (:essential, :page), (:essential, :slot))
  ann = App(0)
  var rng = random.new(3), cut_while_waiting = 0
  for _ in 0..100 {
    counts = List.filled_by(between(edit rng, 2, 5), _ => between(edit rng, 0, 7))
    var scripts = any_scripts(edit rng)
    scripts[0].steps = counts.map(count => :hold(count, purpose, resource))
    scripts[0].on_warning = :ignore
    var machine = Machine.new(any_config(edit rng), scripts)
    for _ in 0..200 {
      wanted = counts[machine.kernel.usage(ann).ran % counts.size]
      awaited = machine.kernel.promised(ann, resource)
      run = machine.run(1)
      if run.ticks[0].app() != ann { continue }

      promised = machine.kernel.promised(ann, resource)
      total = machine.kernel.held(ann, resource) + promised
      expect total <= wanted
      expect (total < wanted) == run.notes.any(note => note.what is :refused(_))

      // She only parts with a unit unasked once she awaits none, so none comes straight back.
      hers = run.notes.filter(note => note.app == ann)
      if hers.find_where(note => note.what is :kernel(:gave_back(_, _))) is some(at) {
        expect promised == 0 and not hers[at..].any(note => note.what is :kernel(:lent(_, _)))
      }

      cut_while_waiting += Int(awaited > wanted)
    }
  }

  expect cut_while_waiting > 10
}
