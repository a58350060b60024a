// Whether the patience gives a cooperative script a turn in which to answer.

import lender { App, Config, Guarantee, Timing }
import random
import lender/scripted { Machine, Note, Script }
import ./generators { any_config, any_scripts, between }
import ./helpers { doing, essential, spare, times_of }

// Tidy is asked for two pages at tick 11, and its next turn begins at tick 121.
fn tidy_and_late(config: Config) -> Machine {
  Machine.new(config, [
    doing("tidy", 0, [essential(2), spare(2)], guaranteed: 2),
    doing("late", 1, [essential(2)], guaranteed: 2),
  ])
}

test "by default, a cooperative script gets a turn in which to answer, even in a long vector" {
  (tidy, late) = (App(0), App(1))
  var machine = tidy_and_late(Config { slots: 12, pages: 4 })
  run = machine.run(200)
  expect machine.outcome(tidy).essentials_lost == 0
  expect times_of(run, tidy, :asked(:page, late, 179)) == [11, 11]
  expect run.notes.filter(note => note.what is :kernel(:surrendered(_, _))) == [
    Note { at: 121, app: tidy, what: :kernel(:surrendered(:page, 3)) },
    Note { at: 121, app: tidy, what: :kernel(:surrendered(:page, 2)) },
  ]
}

test "a patience that's given is used, though it leaves a cooperative script no turn" {
  var machine = tidy_and_late(Config { slots: 12, pages: 4, patience: 100 })
  run = machine.run(200)
  for page in 0..2 {
    expect times_of(run, App(0), :repossessed(:page, u32(page))) == [111]
  }
}

// Tidy's save runs through the whole grace, and it's asked for a page as the next turn begins.
fn slow_saver(grace: u32) -> Machine {
  Machine.new(Config { slots: 13, pages: 2, timing: Timing { turn: 4, grace } }, [
    Script { ..doing("tidy", 0, [essential(1), spare(1)]), save_time: 6 },
    doing("db", 1, [:end_turn, essential(1)], guaranteed: 1),
    Script { ..doing("mule", 2, [:end_turn, :end_turn]), on_warning: :ignore },
    Script { ..doing("ox", 3, [:end_turn, :end_turn]), on_warning: :ignore },
  ])
}

test "with a grace as long as a turn, a debt can swallow the only turn before the deadline" {
  tidy = App(0)
  var machine = slow_saver(4)
  run = machine.run(200)
  expect not run.ticks[60..164].any(activity => activity.app() == tidy)
  expect times_of(run, tidy, :repossessed(:page, 0)) == [165]
}

test "with a grace shorter than a turn, a debt leaves some of the turn in which to answer" {
  (tidy, db) = (App(0), App(1))
  var machine = slow_saver(3)
  run = machine.run(200)
  expect times_of(run, tidy, :asked(:page, db, 160)) == [60]
  expect times_of(run, tidy, :deducted(3)).has(108)
  expect times_of(run, tidy, :surrendered(:page, 1)) == [108]
  expect machine.outcome(tidy).repossessed == 0
}

// Ann answers at once, never overstays and keeps her slot. The others may have all the other slots,
// and overstay in each.
test "with the default patience, nothing is repossessed from a script that cooperates" {
  set_time_limit(120s)
  ann = App(0)
  var rng = random.new(7), surrendered = 0
  for _ in 0..60 {
    slots = between(edit rng, 8, 40)
    timing = any_config(edit rng).timing
    var scripts = any_scripts(edit rng)
    scripts[0] = Script {
      name: "ann",
      slots: [0],
      guarantee: Guarantee { slots: 1 },
      steps: [spare(12), :work(between(edit rng, 1, 9))],
    }

    for slot in 4..slots { scripts[between(edit rng, 1, 3)].slots.push(slot) }
    var machine = Machine.new(Config { slots, pages: 12, timing }, scripts)
    _ = machine.run(1500)
    expect machine.outcome(ann).repossessed == 0
    surrendered += machine.outcome(ann).surrendered
  }

  expect surrendered > 100
}

// Ann keeps her slot, but saves so late or so slowly that she often overstays. She could be asked
// just after any tick of hers, so her next has to come within the patience.
test "the default patience gives a turn to a script that overstays, if the grace is under a turn" {
  set_time_limit(120s)
  ann = App(0)
  var rng = random.new(13), surrendered = 0, overstayed = 0
  for _ in 0..100 {
    // There are enough slots for the patience to be a round, and not just its floor of 100.
    (slots, turn) = (between(edit rng, 34, 50), between(edit rng, 3, 6))
    grace = turn - between(edit rng, 1, 2)
    timing = Timing { turn, warning: between(edit rng, 1, turn - 1), grace }
    var scripts = any_scripts(edit rng)
    scripts[0] = Script {
      ..scripts[0],
      guarantee: Guarantee { slots: 1 },
      steps: [spare(12), :work(between(edit rng, 1, 9))],
      save_time: between(edit rng, 1, 12),
      on_request: :at_once,
    }

    for slot in 4..slots { scripts[between(edit rng, 1, 3)].slots.push(slot) }
    var machine = Machine.new(Config { slots, pages: 12, timing }, scripts)
    var waited = 0
    for activity in machine.run(2000).ticks {
      waited = if activity.app() == ann { 0 } else { waited + 1 }
      expect waited < machine.kernel.patience
    }

    expect machine.outcome(ann).repossessed == 0
    surrendered += machine.outcome(ann).surrendered
    overstayed += machine.kernel.usage(ann).overstayed
  }

  expect surrendered > 100 and overstayed > 100
}
