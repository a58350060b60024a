// How scripts boot, get slots and use their turns: saving, eviction and donation.

import lender { App, Config, Guarantee, Timing }
import random
import lender/scripted { BootError, Machine, Outcome, Script }
import ./generators { any_config, any_reaction, between }
import ./helpers { doing }

const first = App(0)
const second = App(1)
const config = Config { slots: 2, pages: 0, timing: Timing { turn: 6, warning: 2, grace: 3 } }

test "a script that saves when warned keeps its work, and one that doesn't loses it all" {
  var machine =
    Machine.new(config, [doing("ann", 0), Script { ..doing("mule", 1), on_warning: :ignore }])
  _ = machine.run(15 + 12 + 1)
  expect machine.outcome(first) == Outcome { saved_work: 8, unsaved_work: 1 }
  expect machine.outcome(second) == Outcome { lost_work: 9 + 6, evictions: 2 }
}

test "a late save is kept if it ends within the grace" {
  (delay, save_time, saved): (u32, u32, Int) =
    each((0, 5, 4), (0, 6, 0), (4, 1, 8), (5, 1, 0), (2, 3, 6))
  var machine =
    Machine.new(config, [Script { ..doing("ann", 0), on_warning: :after(delay), save_time }])
  _ = machine.run(10)
  expect machine.outcome(first).saved_work == saved
  expect machine.outcome(first).evictions == Int(saved == 0)
  expect machine.kernel.usage(first).overstayed == 3
}

test "a client saves, and then its server runs on the rest of the turn" {
  client = Script { name: "client", slots: [0], steps: [:work(1), :donate("server")] }
  var machine = Machine.new(config, [client, Script { name: "server", steps: [:work(9)] }])
  run = machine.run(6)
  expect run.ticks.map(activity => activity.app()) == [first, first, second, second, second, none]
  expect machine.outcome(first).saved_work == 1 and machine.outcome(second).saved_work == 2
}

test "a donation that comes too late just ends the turn" {
  client = Script {
    name: "client",
    slots: [0],
    steps: [:work(5), :donate("server")],
    on_warning: :ignore,
  }

  var machine = Machine.new(config, [client, Script { name: "server", steps: [:work(9)] }])
  expect machine.run(7).notes.any(note => note.what == :refused(:turn_is_over))
  expect machine.kernel.usage(first).overstayed == 0 and machine.kernel.usage(second).ran == 0
}

test "a script can claim a free slot, and carries on if it's taken" {
  steps: List<scripted.Step> = [:claim_slot(1), :claim_slot(2), :end_turn]
  var machine = Machine.new(Config { ..config, slots: 3 }, [
    Script { name: "ann", slots: [0], steps },
    doing("bob", 1),
  ])
  run = machine.run(18)
  expect machine.kernel.owns(first, :slot, 2) and machine.app("bob") == second
  expect run.notes.count(note => note.what == :refused(:not_free)) == 2
  expect machine.kernel.usage(first).ran == 6
}

test "a machine that can't boot says which script is at fault" {
  ann = doing("ann", 0)
  expect Machine.new(config, [ann, doing("ann", 1)]) fails BootError {
    name: "ann",
    problem: :name_taken,
  }

  expect Machine.new(config, [ann, doing("bob", 0)]) fails BootError {
    name: "bob",
    problem: :refused(:not_free),
  }

  expect Machine.new(config, [
    Script { ..ann, guarantee: Guarantee { pages: 1 } },
  ]) fails BootError { name: "ann", problem: :refused(:overcommitted) }

  for name in ["ann", "nobody"] {
    _ = Machine.new(config, [Script { ..ann, steps: [:donate(name)] }]) catch error {
      expect "{error}" == "can't start ann: it donates to {name}, and no other script has that name"
      continue
    }

    panic("it booted")
  }
}

// The warning comes on tick 5, either as it reaches the step or while it's saving for it.
test "a warning doesn't make one end_turn give up two turns" {
  (work, save_time): (u32, u32) = each((4, 1), (3, 2))
  var machine =
    Machine.new(config, [Script { ..doing("ann", 0), steps: [:work(work), :end_turn], save_time }])
  _ = machine.run(4 * 12)
  expect machine.outcome(first) == Outcome { saved_work: 4 * work }
}

test "a guarantee lends no slot, so a script that boots with none never starts" {
  ann = Script { name: "ann", guarantee: Guarantee { slots: 1 }, steps: [:claim_slot(0)] }
  var machine = Machine.new(config, [ann])
  expect machine.run(100).ticks.all(activity => activity is :idle)
}

// The hog is guaranteed both slots for long enough to get ann's, and then gives that one back.
test "a script that surrenders its only slot never runs again, unless a guarantee protects it" {
  (slots, runs_again): (Size, Bool) = each((0, false), (1, true))
  hog = doing("hog", 0, [
    :set_guarantee(Guarantee { slots: 2 }),
    :hold(1, :spare, :slot),
    :end_turn,
    :hold(0, :spare, :slot),
    :set_guarantee(Guarantee {}),
  ])

  ann = Script { ..doing("ann", 1), guarantee: Guarantee { slots } }
  var machine = Machine.new(config, [hog, ann])
  _ = machine.run(24)
  expect machine.kernel.owner(:slot, 1) == if runs_again { second } else { none }
  expect machine.run(100).ticks.any(activity => activity.app() == second) == runs_again
}

test "claiming a slot that a script already has borrows nothing, and leaves a spare one spare" {
  ann = doing("ann", 0, [:hold(1, :spare, :slot), :claim_slot(1), :hold(0, :spare, :slot)])
  var machine = Machine.new(Config { slots: 3, pages: 0 }, [Script { ..ann, slots: [0, 0] }])
  expect machine.run(3).log().lines() == [
    "0  ann  borrows slot 0",
    "1  ann  gets its turn in slot 0",
    "1  ann  borrows slot 1",
    "3  ann  gives back slot 1",
  ]
}

test "a script can't boot with a slot past the end of the vector" {
  _ = Machine.new(Config { slots: 3, pages: 0 }, [doing("ann", 3)]) catch error {
    expect "{error}" == "can't start ann: there's no slot or page with that number"
    return
  }

  panic("it booted")
}

test "a script that's evicted while it saves for an end_turn gives up its next turn" {
  timing = Timing { turn: 6, warning: 2, grace: 1 }
  var machine = Machine.new(Config { slots: 1, pages: 0, timing }, [
    Script { ..doing("ann", 0), steps: [:work(6), :end_turn], on_warning: :ignore, save_time: 3 },
  ])

  run = machine.run(20)
  expect run.notes.filter(note => note.at == 8).map(note => note.what) == [
    :kernel(:overstayed(1)),
    :kernel(:evicted),
    :lost_work(6),
    :kernel(:turn_began(0)),
    :kernel(:deducted(1)),
    :kernel(:yielded),
  ]

  expect run.chart().lines()[1] == "ann   ####ww!#....####ww!#"
  expect machine.outcome(first) == Outcome { evictions: 2, lost_work: 12 }
}

fn work_done(machine: Machine, app: App) -> Int {
  outcome = machine.outcome(app)
  outcome.saved_work + outcome.unsaved_work + outcome.lost_work
}

// Ann works in bursts, with an end_turn after each, so she always has work for her next turn.
test "an end_turn ends one turn, however it falls against the warning" {
  set_time_limit(120s)
  ann = App(0)
  var rng = random.new(4), ended_under_warning = 0
  for _ in 0..300 {
    burst = between(edit rng, 1, 9)
    script = Script {
      name: "ann",
      slots: [0],
      steps: [:work(burst), :end_turn],
      save_time: between(edit rng, 1, 3),
      on_warning: any_reaction(edit rng),
    }

    var machine = Machine.new(Config { ..any_config(edit rng), slots: 1 }, [script])
    var has_yielded = true
    for _ in 0..100 {
      before = work_done(machine, ann)
      run = machine.run(1)
      has_worked = work_done(machine, ann) > before
      is_between_bursts = before % burst == 0

      // She wastes no turn that follows one she gave up, and starts no burst without giving one up.
      if has_yielded and run.ticks[0] is :running(_) { expect has_worked }
      if has_worked and is_between_bursts { expect has_yielded }

      if has_worked { has_yielded = false }
      if run.notes.any(note => note.what == :kernel(:yielded)) {
        has_yielded = true
        ended_under_warning += Int(is_between_bursts and run.ticks[0] is :warned(_))
      }
    }
  }

  expect ended_under_warning > 100
}
