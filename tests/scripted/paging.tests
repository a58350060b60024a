// How scripts read and update blocks: faults, policies, transfers and write-backs.

import lender { App, Config, Guarantee }
import lender/scripted {
  Block, Happening, Machine, Note, Outcome, Policy, Reaction, Run, Script, Step,
}
import ./helpers { doing, essential, spare }

const ann = App(0)
const bob = App(1)

fn reads(blocks: [Block]) -> List<Step> { blocks.map(block => :read(block)) }
fn updates(blocks: [Block]) -> List<Step> { blocks.map(block => :update(block)) }

// Lists what happened to an application's pages and blocks, and when.
fn story(run: Run, app: App) -> List<(Int, Happening)> {
  run.notes
    .filter(
      note => note.app == app and match note.what {
        :kernel(:gave_back(:page, _) | :surrendered(:page, _) | :repossessed(:page, _)) => true
        :faulted(_, _) | :wrote_back(_, _, _) | :lost_updates(_, _, _) | :skipped(_) => true
        else => false
      }
    )
    .map(note => (Int(note.at), note.what))
}

// Returns ann's row of the chart.
fn marks(run: Run) -> Text { run.chart().lines()[1].trim_prefix("ann").trim() }

test "the policies differ, and a fourth page makes first loaded worse" {
  (pages, policy, faults): (Size, Policy, Int) = each(
    (3, :least_recently_used, 10),
    (3, :most_recently_used, 7),
    (3, :first_loaded, 9),
    (4, :least_recently_used, 8),
    (4, :most_recently_used, 6),
    (4, :first_loaded, 10),
  )
  script = doing("ann", 0, [essential(pages)] + reads([1, 2, 3, 4, 1, 2, 5, 1, 2, 3, 4, 5]))
  var machine = Machine.new(Config { slots: 1, pages: 4 }, [Script { ..script, policy }])
  _ = machine.run(100)
  outcome = machine.outcome(ann)
  expect (outcome.reads, outcome.faults, outcome.disk_ticks) == (12, faults, 3 * faults)
}

test "a fault fills essential pages before spare ones, and then the policy chooses among all" {
  last = u32.max_value()
  script = doing("ann", 0, [spare(2), essential(2)] + reads([0, 1, 2, last, 0, 1, 4]))
  var machine = Machine.new(Config { slots: 1, pages: 5 }, [script])
  _ = machine.run(40)
  expect [0, 1, 2, last, 4].map(block => machine.page_of(ann, block)) == [2, 3, none, 1, 0]
  expect machine.kernel.free(:page) == 1
}

test "a load takes effect on its last tick" {
  var machine =
    Machine.new(Config { slots: 1, pages: 1 }, [doing("ann", 0, [essential(1)] + reads([7, 8]))])
  _ = machine.run(7)
  expect (machine.page_of(ann, 7), machine.page_of(ann, 8)) == (0, none)
  _ = machine.run(1)
  expect (machine.page_of(ann, 7), machine.page_of(ann, 8)) == (none, 0)
}

test "a fault never borrows, so with no page its step is skipped" {
  var machine = Machine.new(Config { slots: 1, pages: 1 }, [doing("ann", 0, reads([5, 6]))])
  run = machine.run(3)
  expect story(run, ann) == [(1, :skipped(5)), (2, :skipped(6))]
  expect machine.outcome(ann) == Outcome { unsaved_work: 1 }
}

// Ann is asked at tick 11, and her load has 7 ticks of her first turn and 3 of her second.
test "a script keeps the page that it's loading, and answers before it reads the block" {
  hold = each(essential(1), spare(1))
  var machine = Machine.new(Config { slots: 2, pages: 1 }, [
    Script { ..doing("ann", 0, [hold, :read(0)]), disk_time: 10 },
    doing("bob", 1, [essential(1), :read(0)], guaranteed: 1),
  ])

  run = machine.run(40)
  expect story(run, ann)
    == [(2, :faulted(0, 0)), (24, :kernel(:surrendered(:page, 0))), (24, :skipped(0))]
  expect story(run, bob) == [(31, :faulted(0, 0))]
}

test "a script surrenders a slot while it's loading a page" {
  var machine = Machine.new(Config { slots: 3, pages: 1 }, [
    Script { ..doing("ann", 0, [essential(1), :read(0)]), slots: [0, 2], disk_time: 30 },
    Script { ..doing("bob", 1, [:hold(2, :essential, :slot)]), guarantee: Guarantee { slots: 2 } },
  ])

  _ = machine.run(21)
  expect machine.kernel.owns(bob, :slot, 2) and machine.outcome(ann).surrendered == 1
}

// Ann's flush begins in her turn at tick 81, and has all of her next.
test "an empty spare page is surrendered, though a flush takes the whole turn" {
  steps: List<Step> = [essential(1), spare(1), :update(0), :work(2), :flush]
  var machine = Machine.new(Config { slots: 8, pages: 2 }, [
    Script { ..doing("ann", 0, steps), disk_time: 10 },
    doing("bob", 1, [:end_turn, essential(1)], guaranteed: 1),
  ])

  run = machine.run(250)
  expect run.notes.has(Note { at: 91, app: ann, what: :kernel(:asked(:page, bob, 203)) })
  expect story(run, ann)[1..]
    == [(161, :kernel(:surrendered(:page, 1))), (241, :wrote_back(0, 0, 1))]
  outcome = machine.outcome(ann)
  expect (outcome.disk_ticks, outcome.repossessed, outcome.updates_lost) == (20, 0, 0)
  expect machine.on_disk(ann, 0) == 1
}

test "a spare page with an unchanged block is surrendered during a write-back, which carries on" {
  steps: List<Step> = [essential(1), spare(1), :update(0), :read(1), :flush]
  var machine = Machine.new(Config { slots: 2, pages: 2, patience: 11 }, [
    Script { ..doing("ann", 0, steps), disk_time: 10 },
    doing("bob", 1, [:end_turn, :end_turn, :end_turn, essential(1)], guaranteed: 1),
  ])

  var run = machine.run(80)
  expect run.notes.has(Note { at: 71, app: ann, what: :kernel(:asked(:page, bob, 82)) })
  expect machine.page_of(ann, 1) == 1
  run = machine.run(20)
  expect story(run, ann) == [(81, :kernel(:surrendered(:page, 1))), (82, :wrote_back(0, 0, 1))]
  expect machine.outcome(ann).updates_lost == 0 and machine.page_of(ann, 1) is none
}

test "repossession abandons that page's load and no other" {
  (first, faults): (Step, List<(Int, Happening)>) = each(
    (essential(1), [(3, :faulted(0, 0)), (21, :faulted(0, 1))]),
    (spare(1), [(3, :faulted(0, 1))]),
  )
  second = if first == spare(1) { essential(1) } else { spare(1) }
  var machine = Machine.new(Config { slots: 2, pages: 2, patience: 5 }, [
    Script { ..doing("ann", 0, [first, second, :read(0)]), disk_time: 7 },
    doing("bob", 1, [essential(1)], guaranteed: 1),
  ])

  expect story(machine.run(30), ann).filter(entry => entry.1 is :faulted(_, _)) == faults
  expect machine.page_of(ann, 0) == 1 and machine.outcome(ann).reads == 1
}

test "a hold gives back the newest empty page, and then the policy's choice" {
  (policy, order): (Policy, List<u32>) =
    each((:least_recently_used, [1, 0]), (:most_recently_used, [0, 1]), (:first_loaded, [0, 1]))
  script = doing("ann", 0, [essential(4)] + reads([0, 1, 0]) + [essential(0)])
  var machine =
    Machine.new(Config { slots: 1, pages: 4 }, [Script { ..script, policy, disk_time: 1 }])
  expect story(machine.run(7), ann)[2..]
    == ([3, 2] + order).map(page => (7, Happening.kernel(:gave_back(:page, page))))
}

test "an updated block is written back before another takes its page" {
  script = doing("ann", 0, [essential(1), :update(0), :update(0), :read(1)])
  var machine = Machine.new(Config { slots: 1, pages: 1 }, [script])
  var in_one_run = copy machine
  expect marks(in_one_run.run(20)) == "#ddd##ddw.dddd####w."
  expect story(machine.run(10), ann) == [(2, :faulted(0, 0))]
  expect machine.on_disk(ann, 0) == 0 and machine.kernel.read_page(ann, 0) == 2
  expect story(machine.run(1), ann) == [(11, :wrote_back(0, 0, 2))]
  expect machine.on_disk(ann, 0) == 2
  expect story(machine.run(9), ann) == [(12, :faulted(1, 0))]
  expect machine.kernel.read_page(ann, 0) == 0
  expect machine.outcome(ann)
    == Outcome { reads: 1, updates: 2, faults: 2, disk_ticks: 9, saved_work: 3 }
}

// Ann has updated a block in each of the three pages when bob asks for one, at tick 11.
fn three_updated_pages(on_request: Reaction, more_steps: [Step]) -> Machine {
  script = doing("ann", 0, [essential(3)] + updates([0, 1, 2, 0]) + more_steps)
  Machine.new(Config { slots: 2, pages: 3, patience: 30 }, [
    Script { ..script, disk_time: 1, on_request },
    doing("bob", 1, [essential(1), :read(0)], guaranteed: 1),
  ])
}

test "a cooperative script writes back the policy's choice, and then surrenders it" {
  var machine = three_updated_pages(:at_once, [])
  run = machine.run(60)
  expect run.notes.has(Note { at: 11, app: ann, what: :kernel(:asked(:page, bob, 41)) })
  expect story(run, ann)[3..] == [(21, :wrote_back(1, 1, 1)), (22, :kernel(:surrendered(:page, 1)))]
  expect machine.outcome(ann).updates_lost == 0 and machine.outcome(ann).essentials_lost == 1
  expect run.notes.count(note => note.what == :nothing_spare(:page)) == 1
  expect story(run, bob) == [(31, :faulted(0, 1))]
  expect machine.on_disk(bob, 0) == 0 and machine.kernel.read_page(bob, 1) == 0
}

test "a stubborn script loses its oldest page, with the updates in it" {
  var machine = three_updated_pages(:ignore, [])
  run = machine.run(60)
  expect story(run, ann)[3..]
    == [(41, :kernel(:repossessed(:page, 0))), (41, :lost_updates(0, 0, 2))]
  expect machine.outcome(ann).updates_lost == 2 and machine.page_of(ann, 0) is none
  expect story(run, bob) == [(51, :faulted(0, 0))]
}

// Ann begins to write back her only page at tick 21, and needs three ticks.
test "a deadline doesn't wait for a write-back" {
  (patience, on_disk, ending): (u32, u64, List<(Int, Happening)>) = each(
    (
      12,
      0,
      [(23, :kernel(:repossessed(:page, 0))), (23, :lost_updates(0, 0, 2)), (23, :skipped(0))],
    ),
    (13, 2, [(23, :wrote_back(0, 0, 2)), (24, :kernel(:repossessed(:page, 0))), (24, :skipped(0))]),
    (14, 2, [(23, :wrote_back(0, 0, 2)), (24, :kernel(:surrendered(:page, 0))), (24, :skipped(0))]),
  )
  var machine = Machine.new(Config { slots: 2, pages: 1, patience }, [
    doing("ann", 0, [essential(1), :update(0), :update(0), :work(2), :read(0)]),
    doing("bob", 1, [essential(1)], guaranteed: 1),
  ])

  run = machine.run(30)
  expect marks(run).starts_with("#ddd####w...........dd")
  expect story(run, ann)[1..] == ending
  expect machine.on_disk(ann, 0) == on_disk
    and machine.outcome(ann).updates_lost == 2 - Int(on_disk)
}

test "a hold writes back what it gives back, and lasts until it has finished" {
  script = doing("ann", 0, [spare(2), essential(1), :update(0), :update(1), spare(0)])
  var machine = Machine.new(Config { slots: 1, pages: 3 }, [Script { ..script, disk_time: 2 }])
  run = machine.run(20)
  expect story(run, ann) == [
    (3, :faulted(0, 2)),
    (6, :faulted(1, 0)),
    (11, :kernel(:gave_back(:page, 1))),
    (12, :wrote_back(1, 0, 1)),
    (13, :kernel(:gave_back(:page, 0))),
  ]

  expect marks(run) == "##dd#dd#w.dd######w."
  expect (machine.on_disk(ann, 1), machine.on_disk(ann, 0)) == (1, 0)
}

test "the log has a hold's give-backs and write-backs in order, even within a tick" {
  script = doing("ann", 0, [spare(2), essential(1), :update(0), :update(1), spare(0)])
  var machine = Machine.new(Config { slots: 1, pages: 3 }, [Script { ..script, disk_time: 1 }])
  expect story(machine.run(20), ann)[2..] == [
    (7, :kernel(:gave_back(:page, 1))),
    (7, :wrote_back(1, 0, 1)),
    (8, :kernel(:gave_back(:page, 0))),
  ]
}

test "an eviction only pauses a transfer, and leaves pages alone" {
  script = Script {
    ..doing("ann", 0, [essential(1), :update(0)]),
    on_warning: :ignore,
    disk_time: 15,
  }

  var machine = Machine.new(Config { slots: 2, pages: 1 }, [script])
  expect marks(machine.run(40)) == "#dddddddww!!!!..........dd##ww!!!!......"
  expect machine.outcome(ann)
    == Outcome { updates: 1, faults: 1, disk_ticks: 15, evictions: 2, lost_work: 7 }
  expect machine.kernel.read_page(ann, 0) == 1
}

test "a write-back that has had a tick finishes, though its request is withdrawn" {
  var machine = Machine.new(Config { slots: 2, pages: 1 }, [
    Script { ..doing("ann", 0, [essential(1), :update(0)]), disk_time: 10 },
    doing("bob", 1, [:work(8), essential(1), :work(7), essential(0)], guaranteed: 1),
  ])

  run = machine.run(70)
  expect run.notes.has(Note { at: 31, app: ann, what: :kernel(:asked(:page, bob, 131)) })
  expect run.notes.has(Note { at: 51, app: bob, what: :kernel(:withdrew(:page, 131)) })
  expect marks(run)[40..] == "ddddddddw...........dd######w."
  expect story(run, ann)[1..] == [(62, :wrote_back(0, 0, 1))]
  expect machine.kernel.owns(ann, :page, 0) and machine.page_of(ann, 0) == 0
  expect machine.on_disk(ann, 0) == 1
}

// Ann is ready to answer on tick 29, just as she's warned, and bob withdraws at tick 31.
test "no write-back begins on a tick that's spent heeding a warning" {
  next_step = each(Step.work(1), Step.end_turn)
  script = doing("ann", 0, [essential(1), :update(0), :work(11), next_step])
  var machine = Machine.new(Config { slots: 2, pages: 1 }, [
    Script { ..script, on_request: :after(18) },
    doing("bob", 1, [essential(1), :work(7), essential(0)], guaranteed: 1),
  ])

  expect story(machine.run(60), ann) == [(2, :faulted(0, 0))]
  expect machine.outcome(ann).disk_ticks == 3
}

// Ann begins a write-back at tick 41, with an end_turn as her next step, and is warned at tick 49.
test "an end_turn waits for a transfer, like any other step" {
  var machine = Machine.new(Config { slots: 2, pages: 1 }, [
    Script { ..doing("ann", 0, [essential(1), :update(0), :end_turn, :end_turn]), disk_time: 9 },
    doing("bob", 1, [:work(8), essential(1)], guaranteed: 1),
  ])

  run = machine.run(70)
  yields = run.notes.filter(note => note.app == ann and note.what == :kernel(:yielded))
  expect yields.map(note => Int(note.at)) == [9, 24, 49, 62]
}

test "a stubborn script that flushes loses a page, but no update" {
  var machine = three_updated_pages(:ignore, [:flush])
  expect story(machine.run(60), ann)[3..] == [
    (21, :wrote_back(0, 0, 2)),
    (22, :wrote_back(1, 1, 1)),
    (23, :wrote_back(2, 2, 1)),
    (41, :kernel(:repossessed(:page, 0))),
  ]

  expect [0, 1, 2].map(block => machine.on_disk(ann, u32(block))) == [2, 1, 1]
  expect machine.outcome(ann).updates_lost == 0
}

test "a flush goes from the lowest block, leaves out those only read, and then takes a tick" {
  script =
    doing("ann", 0, [essential(3), :update(9), :read(1), :update(4), :flush, :flush, :read(2)])
  config = Config { slots: 1, pages: 3, timing: lender.Timing { turn: 100 } }
  var machine = Machine.new(config, [Script { ..script, disk_time: 1 }])

  // A write-back isn't a use, so block 9 is still the least recently used.
  expect story(machine.run(20), ann)[3..]
    == [(8, :wrote_back(4, 2, 1)), (9, :wrote_back(9, 0, 1)), (12, :faulted(2, 0))]
}

// Ann is asked at tick 31, while her load into page 1 is paused.
test "a request for an updated spare page waits for a load, and then for its write-back" {
  var machine = Machine.new(Config { slots: 2, pages: 2 }, [
    Script { ..doing("ann", 0, [spare(1), :update(0), essential(1), :read(1)]), disk_time: 10 },
    doing("bob", 1, [:end_turn, essential(1)], guaranteed: 1),
  ])

  expect machine.run(46).notes
    .has(Note { at: 31, app: ann, what: :kernel(:asked(:page, bob, 131)) })
  expect machine.page_of(ann, 1) is none
  _ = machine.run(1)
  expect machine.page_of(ann, 1) == 1

  run = machine.run(43)
  expect run.disk_ticks.first() == 48
  expect story(run, ann) == [(81, :wrote_back(0, 0, 1)), (82, :kernel(:surrendered(:page, 0)))]
  outcome = machine.outcome(ann)
  expect (outcome.reads, outcome.faults, outcome.disk_ticks, outcome.updates_lost) == (1, 2, 30, 0)
  expect machine.on_disk(ann, 0) == 1
}
