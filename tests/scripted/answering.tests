// What a script loses when it's asked for pages, if it answers in time and if it doesn't.

import lender { App, Config, Guarantee, Timing }
import random
import lender/scripted { Machine, Reaction, Script, Step }
import ./generators { any_pagers, between }
import ./helpers { doing, essential, spare, times_of }

const hog = App(0)
const newcomer = App(1)

// The hog fills all six pages, two of them essential, and at tick 5 the newcomer wants some. The
// hog next runs on ticks 9 to 12, and the deadline is at 12.
fn shortage(on_request: Reaction, wanted: Size) -> Machine {
  timing = Timing { turn: 4, warning: 1 }
  var machine = Machine.new(Config { slots: 2, pages: 6, timing, patience: 7 }, [
    doing("hog", 0, [essential(2), spare(4)], guaranteed: 1, on_request),
    doing("newcomer", 1, [essential(wanted)], guaranteed: 5),
  ])

  _ = machine.run(12)
  machine
}

test "a script that answers in time gives up only spare pages" {
  machine = shortage(each(Reaction.at_once, Reaction.after(6)), 2)
  outcome = machine.outcome(hog)
  expect (outcome.surrendered, outcome.repossessed, outcome.essentials_lost) == (2, 0, 0)
  expect machine.kernel.owns(newcomer, :page, 5) and machine.kernel.owns(newcomer, :page, 4)
}

test "a script that answers late or never loses its essential pages" {
  machine = shortage(each(Reaction.ignore, Reaction.after(7)), 3)
  outcome = machine.outcome(hog)
  expect (outcome.surrendered, outcome.repossessed, outcome.essentials_lost) == (0, 3, 2)
  expect [0, 1, 2].all(page => machine.kernel.owns(newcomer, :page, u32(page)))
}

test "a script keeps its minimum whether or not it answers, however much is wanted" {
  machine = shortage(each(Reaction.at_once, Reaction.ignore), 1000)
  expect machine.kernel.held(hog, :page) == 1 and machine.kernel.held(newcomer, :page) == 5
}

test "a script with nothing spare surrenders an essential page" {
  machine = shortage(:at_once, 5)
  expect machine.outcome(hog).essentials_lost == 1 and machine.kernel.owns(hog, :page, 0)
}

test "a script that answers as it's warned surrenders, saves and ends its turn, in that order" {
  (ann, bob) = (App(0), App(1))
  var machine = Machine.new(Config { slots: 2, pages: 2 }, [
    doing("ann", 0, [spare(2)], on_request: :after(18)),
    doing("bob", 1, [essential(1)]),
  ])

  run = machine.run(29)
  expect times_of(run, ann, :asked(:page, bob, 111)) == [11]
  expect run.notes.filter(note => note.at == 29).map(note => (note.app, note.what)) == [
    (ann, :kernel(:warned)),
    (ann, :kernel(:surrendered(:page, 1))),
    (bob, :kernel(:lent(:page, 1))),
    (ann, :saved_work(8)),
    (ann, :kernel(:yielded)),
  ]
}

// Ann's two essential pages are guaranteed, and she uses only two blocks. So whenever she's asked
// for a page, she has an empty spare one.
test "however slow its disk, a script with an empty spare page answers on its next tick" {
  set_time_limit(120s)
  ann = App(0)
  var rng = random.new(12), answered_while_busy = 0
  for _ in 0..200 {
    var (config, scripts) = any_pagers(edit rng)
    var steps: List<Step> = [essential(2), spare(6)]
    for _ in 0..6 {
      block = between(edit rng, 0, 1)
      steps.push([Step.read(block), :update(block), :flush, :work(block + 1)][rng.below(4)])
    }

    scripts[0] = Script {
      ..scripts[0],
      steps,
      guarantee: Guarantee { slots: 1, pages: 2 },
      disk_time: between(edit rng, 1, 30),
      on_request: :at_once,
    }

    var machine = Machine.new(Config { ..config, pages: 8, patience: none }, scripts)
    for _ in 0..400 {
      was_asked = not machine.kernel.requests(ann, :page).is_empty()
      run = machine.run(1)
      if run.ticks[0].app() != ann { continue }

      expect machine.kernel.requests(ann, :page).is_empty()
      answered_while_busy += Int(was_asked and not run.disk_ticks.is_empty())
    }

    expect machine.outcome(ann).essentials_lost == 0 and machine.outcome(ann).updates_lost == 0
  }

  expect answered_while_busy > 100
}
