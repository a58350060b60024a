import lender { App, Config, Event, Guarantee, Resource, Timing }
import lender/scripted { Machine, Note, Reaction, Run, Script, Step }

const hog = App(0)
const newcomer = App(1)

// The hog fills all six pages, two of them essential, and at tick 5 the newcomer wants some. The
// hog next runs on ticks 9 to 12, and the deadline is at 12.
fn shortage(on_request: Reaction, wanted: Size) -> Machine {
  timing = Timing { turn: 4, warning: 1 }
  var machine = Machine.new(Config { slots: 2, pages: 6, timing, patience: 7 }, [
    Script {
      name: "hog",
      slots: [0],
      guarantee: Guarantee { pages: 1 },
      steps: [:hold(2, :essential, :page), :hold(4, :spare, :page), :work(1000)],
      on_request,
    },
    Script {
      name: "newcomer",
      slots: [1],
      guarantee: Guarantee { pages: 5 },
      steps: [:hold(wanted, :essential, :page), :work(1000)],
    },
  ])

  _ = machine.run(12)
  machine
}

test "an application that answers in time gives up only spare pages" {
  machine = shortage(each(Reaction.at_once, Reaction.after(6)), 2)
  outcome = machine.outcome(hog)
  expect (outcome.surrendered, outcome.repossessed, outcome.essentials_lost) == (2, 0, 0)
  expect machine.kernel.owns(newcomer, :page, 5) and machine.kernel.owns(newcomer, :page, 4)
}

test "one that's late or stubborn loses its essential pages" {
  machine = shortage(each(Reaction.ignore, Reaction.after(7)), 3)
  outcome = machine.outcome(hog)
  expect (outcome.surrendered, outcome.repossessed, outcome.essentials_lost) == (0, 3, 2)
  expect [0, 1, 2].all(page => machine.kernel.owns(newcomer, :page, u32(page)))
}

test "either kind keeps its minimum, however much is wanted" {
  machine = shortage(each(Reaction.at_once, Reaction.ignore), 1000)
  expect machine.kernel.held(hog, :page) == 1 and machine.kernel.held(newcomer, :page) == 5
}

test "an application with nothing spare surrenders an essential page" {
  machine = shortage(:at_once, 5)
  expect machine.outcome(hog).essentials_lost == 1 and machine.kernel.owns(hog, :page, 0)
}

test "holding fewer gives the newest back" {
  steps: List<Step> = [:hold(3, :spare, :slot), :hold(1, :spare, :slot), :work(9)]
  var machine =
    Machine.new(Config { slots: 4, pages: 0 }, [Script { name: "ann", slots: [0], steps }])
  _ = machine.run(1)
  expect machine.kernel.free(:slot) == 0
  _ = machine.run(1)
  expect machine.kernel.free(:slot) == 2 and machine.kernel.owns(App(0), :slot, 1)
}

// The newcomer borrows the one free page and is promised three more, and then it wants none.
test "holding none gets rid of both the page that it has and those that it awaits" {
  var machine = Machine.new(Config { slots: 2, pages: 10, patience: 30 }, [
    Script {
      name: "hog",
      slots: [0],
      steps: [:hold(9, :essential, :page), :work(1000)],
      on_request: :ignore,
    },
    Script {
      name: "newcomer",
      slots: [1],
      steps: [:hold(4, :spare, :page), :hold(0, :spare, :page), :work(1000)],
    },
  ])

  _ = machine.run(11)
  expect (machine.kernel.held(newcomer, :page), machine.kernel.promised(newcomer, :page)) == (1, 3)
  _ = machine.run(40)
  expect machine.kernel.held(newcomer, :page) == 0 and machine.kernel.free(:page) == 1
  expect machine.outcome(hog).repossessed == 0
}

// It has the first slot, and never answers a request.
fn mule(pages: Size) -> Script {
  steps: List<Step> = [:hold(pages, :essential, :page), :work(1000)]
  Script { name: "mule", slots: [0], steps, on_request: :ignore }
}

// Lists the ticks on which the kernel did something to an application.
fn times_of(run: Run, app: App, event: Event) -> List<Int> {
  run.notes
    .filter(note => note.app == app and note.what == :kernel(event))
    .map(note => Int(note.at))
}

test "a script gets its whole guarantee, though another asked first" {
  (cache, db) = (App(1), App(2))
  var machine = Machine.new(Config { slots: 3, pages: 4, patience: 50 }, [
    mule(4),
    Script { name: "cache", slots: [1], steps: [:hold(2, :spare, :page), :work(1000)] },
    Script {
      name: "db",
      slots: [2],
      guarantee: Guarantee { pages: 4 },
      steps: [:hold(4, :essential, :page), :work(1000)],
    },
  ])

  run = machine.run(80)
  expect not run.notes.any(note => note.what is :refused(_))
  expect times_of(run, hog, :asked(:page, db, 71)) == [21, 21]
  expect times_of(run, cache, :lost_promise(:page, db, 61)) == [21, 21]
  expect run.log().contains("21  cache  loses to db the page that it was promised by tick 61")
  for page, at in [61, 61, 71, 71] { expect times_of(run, db, :lent(:page, u32(page))) == [at] }
  for app in [hog, cache] {
    expect machine.kernel.held(app, :page) == 0 and machine.kernel.promised(app, :page) == 0
  }
}

// Ann is promised an essential page and a spare one, and db takes over one or both at tick 21. Her
// holds come round again at ticks 41 and 42, when there's nothing left for her.
test "a script that loses a promise forgoes a spare page first, and asks again at its next hold" {
  (guaranteed, asks_again_at): (Size, List<Int>) = each((3, [42]), (4, [41, 42]))
  var machine = Machine.new(Config { slots: 3, pages: 4, patience: 50 }, [
    mule(4),
    Script {
      name: "ann",
      slots: [1],
      steps: [:hold(1, :essential, :page), :hold(1, :spare, :page), :work(6)],
    },
    Script {
      name: "db",
      slots: [2],
      guarantee: Guarantee { pages: guaranteed },
      steps: [:hold(guaranteed, :essential, :page), :work(1000)],
    },
  ])

  refusals = machine.run(50).notes.filter(note => note.what is :refused(_))
  expect refusals.map(note => Int(note.at)) == asks_again_at
}

test "nothing is repossessed for a script that no longer wants it" {
  brief = App(1)
  steps: List<Step> = [:hold(2, :spare, :page), :work(3), :hold(0, :spare, :page), :work(1000)]
  var machine = Machine.new(Config { slots: 2, pages: 4, patience: 30 }, [
    mule(4),
    Script { name: "brief", slots: [1], steps },
  ])

  run = machine.run(60)
  expect times_of(run, hog, :asked(:page, brief, 41)) == [11, 11]
  expect times_of(run, brief, :withdrew(:page, 41)) == [15, 15]
  expect run.log().lines().filter(line => line.starts_with("15 ")).first_items(2) == [
    "15  brief  withdraws its promise of a page by tick 41",
    "15  mule   is excused from a page due at 41, since brief withdrew",
  ]

  expect machine.outcome(hog).repossessed == 0
  expect machine.kernel.held(hog, :page) == 4 and machine.kernel.held(brief, :page) == 0
}

test "a script that wants fewer keeps the page that it has, rather than one that it awaits" {
  brief = App(1)
  steps: List<Step> = [:hold(3, :spare, :page), :hold(1, :spare, :page), :work(1000)]
  var machine = Machine.new(Config { slots: 2, pages: 6, patience: 30 }, [
    mule(5),
    Script { name: "brief", slots: [1], steps },
  ])

  run = machine.run(60)
  expect times_of(run, hog, :asked(:page, brief, 41)) == [11, 11]
  expect times_of(run, brief, :lent(:page, 5)) == [11]
  expect times_of(run, brief, :withdrew(:page, 41)) == [12, 12]
  expect not run.notes.any(note => note.what is :kernel(:gave_back(_, _)))
  expect machine.kernel.owns(brief, :page, 5) and machine.kernel.held(hog, :page) == 5
}

// Ann has one spare page, and awaits another and two essential ones.
test "a hold only withdraws what it awaits for its own purpose" {
  ann = App(1)
  steps: List<Step> = [
    :hold(2, :spare, :page),
    :hold(2, :essential, :page),
    :hold(0, :spare, :page),
    :work(1000),
  ]
  var machine = Machine.new(Config { slots: 2, pages: 10, patience: 30 }, [
    mule(9),
    Script { name: "ann", slots: [1], steps },
  ])

  // The spare page that she gives back settles one of the two promises that are left.
  run = machine.run(13)
  expect run.notes.filter(note => note.at == 13).map(note => (note.app, note.what)) == [
    (ann, :kernel(:withdrew(:page, 42))),
    (hog, :kernel(:released(:page, ann, 42))),
    (ann, :kernel(:gave_back(:page, 9))),
    (hog, :kernel(:excused(:page))),
    (ann, :kernel(:lent(:page, 9))),
  ]

  _ = machine.run(40)
  expect machine.kernel.held(ann, :page) == 2 and machine.outcome(hog).repossessed == 1
}

// Tidy is asked for two pages at tick 11, and its next turn begins at tick 121.
fn tidy_and_late(config: Config) -> Machine {
  tidy = Script {
    name: "tidy",
    slots: [0],
    guarantee: Guarantee { pages: 2 },
    steps: [:hold(2, :essential, :page), :hold(2, :spare, :page), :work(1000)],
  }

  Machine.new(config, [
    tidy,
    Script { ..tidy, name: "late", slots: [1], steps: [:hold(2, :essential, :page), :work(1000)] },
  ])
}

test "by default, a cooperative script gets a turn in which to answer, even in a long vector" {
  (tidy, late) = (App(0), App(1))
  var machine = tidy_and_late(Config { slots: 12, pages: 4 })
  run = machine.run(200)
  expect machine.outcome(tidy).essentials_lost == 0
  expect times_of(run, tidy, :asked(:page, late, 179)) == [11, 11]
  expect run.notes.filter(note => note.what is :kernel(:surrendered(_, _))) == [
    Note { at: 121, app: tidy, what: :kernel(:surrendered(:page, 3)) },
    Note { at: 121, app: tidy, what: :kernel(:surrendered(:page, 2)) },
  ]
}

test "a patience that's given is used, though it's too short for that" {
  var machine = tidy_and_late(Config { slots: 12, pages: 4, patience: 100 })
  run = machine.run(200)
  for page in 0..2 {
    expect times_of(run, App(0), :repossessed(:page, u32(page))) == [111]
  }
}

// Tidy's save runs through the whole grace, and it's asked for a page as the next turn begins.
fn slow_saver(grace: u32) -> Machine {
  tidy = Script {
    name: "tidy",
    slots: [0],
    steps: [:hold(1, :essential, :page), :hold(1, :spare, :page), :work(1000)],
    save_time: 6,
  }

  db = Script {
    name: "db",
    slots: [1],
    guarantee: Guarantee { pages: 1 },
    steps: [:end_turn, :hold(1, :essential, :page), :work(1000)],
  }

  steps: List<Step> = [:end_turn, :end_turn, :work(1000)]
  ox = Script { name: "ox", slots: [3], steps, on_warning: :ignore }
  config = Config { slots: 13, pages: 2, timing: Timing { turn: 4, grace } }
  Machine.new(config, [tidy, db, Script { ..ox, name: "mule", slots: [2] }, ox])
}

test "with a grace as long as a turn, a debt can swallow the only turn before the deadline" {
  tidy = App(0)
  var machine = slow_saver(4)
  run = machine.run(200)
  expect not run.ticks[60..164].any(activity => activity.app() == tidy)
  expect times_of(run, tidy, :repossessed(:page, 0)) == [165]
}

test "with a shorter grace, some of that turn is left in which to answer" {
  (tidy, db) = (App(0), App(1))
  var machine = slow_saver(3)
  run = machine.run(200)
  expect times_of(run, tidy, :asked(:page, db, 160)) == [60]
  expect times_of(run, tidy, :deducted(3)).has(108)
  expect times_of(run, tidy, :surrendered(:page, 1)) == [108]
  expect machine.outcome(tidy).repossessed == 0
}

test "a script that answers as it's warned surrenders, saves and ends its turn, in that order" {
  (ann, bob) = (App(0), App(1))
  var machine = Machine.new(Config { slots: 2, pages: 2 }, [
    Script {
      name: "ann",
      slots: [0],
      steps: [:hold(2, :spare, :page), :work(1000)],
      on_request: :after(18),
    },
    Script { name: "bob", slots: [1], steps: [:hold(1, :essential, :page), :work(1000)] },
  ])

  run = machine.run(29)
  expect times_of(run, ann, :asked(:page, bob, 111)) == [11]
  expect run.notes.filter(note => note.at == 29).map(note => (note.app, note.what)) == [
    (ann, :kernel(:warned)),
    (ann, :kernel(:surrendered(:page, 1))),
    (bob, :kernel(:lent(:page, 1))),
    (ann, :saved_work(8)),
    (ann, :kernel(:yielded)),
  ]
}
