import lender { App, Config, Guarantee }
import lender/scripted { Block, Happening, Machine, Policy, Run, Script, Step }

const ann = App(0)
const bob = App(1)

fn ann_doing(steps: [Step]) -> Script {
  Script { name: "ann", slots: [0], steps: steps + [:work(1000)] }
}

fn bob_doing(steps: [Step]) -> Script {
  Script { ..ann_doing(steps), name: "bob", slots: [1], guarantee: Guarantee { pages: 1 } }
}

fn essential(count: Size) -> Step { :hold(count, :essential, :page) }
fn spare(count: Size) -> Step { :hold(count, :spare, :page) }
fn reads(blocks: [Block]) -> List<Step> { blocks.map(block => :read(block)) }

// Lists what happened to an application's pages and blocks, and when.
fn story(run: Run, app: App) -> List<(Int, Happening)> {
  run.notes
    .filter(
      note => note.app == app and match note.what {
        :kernel(:gave_back(:page, _) | :surrendered(:page, _) | :repossessed(:page, _)) => true
        :faulted(_, _) | :skipped(_) => true
        else => false
      }
    )
    .map(note => (Int(note.at), note.what))
}

test "the policies differ, and a fourth page makes first loaded worse" {
  (pages, policy, faults): (Size, Policy, Int) = each(
    (3, :least_recently_used, 10),
    (3, :most_recently_used, 7),
    (3, :first_loaded, 9),
    (4, :least_recently_used, 8),
    (4, :most_recently_used, 6),
    (4, :first_loaded, 10),
  )
  script = ann_doing([essential(pages)] + reads([1, 2, 3, 4, 1, 2, 5, 1, 2, 3, 4, 5]))
  var machine = Machine.new(Config { slots: 1, pages: 4 }, [Script { ..script, policy }])
  _ = machine.run(100)
  outcome = machine.outcome(ann)
  expect (outcome.reads, outcome.faults, outcome.disk_ticks) == (12, faults, 3 * faults)
}

test "a fault fills essential pages before spare ones, and then the policy chooses among all" {
  last = u32.max_value()
  script = ann_doing([spare(2), essential(2)] + reads([0, 1, 2, last, 0, 1, 4]))
  var machine = Machine.new(Config { slots: 1, pages: 5 }, [script])
  _ = machine.run(40)
  expect [0, 1, 2, last, 4].map(block => machine.page_of(ann, block)) == [2, 3, none, 1, 0]
  expect machine.kernel.free(:page) == 1
}

test "a load takes effect on its last tick" {
  var machine =
    Machine.new(Config { slots: 1, pages: 1 }, [ann_doing([essential(1)] + reads([7, 8]))])
  _ = machine.run(7)
  expect (machine.page_of(ann, 7), machine.page_of(ann, 8)) == (0, none)
  _ = machine.run(1)
  expect (machine.page_of(ann, 7), machine.page_of(ann, 8)) == (none, 0)
}

test "a fault never borrows, so with no page its step is skipped" {
  var machine = Machine.new(Config { slots: 1, pages: 1 }, [ann_doing(reads([5, 6]))])
  run = machine.run(3)
  expect story(run, ann) == [(1, :skipped(5)), (2, :skipped(6))]
  expect machine.outcome(ann) == scripted.Outcome { unsaved_work: 1 }
}

// Ann is asked at tick 11, and her load has 7 ticks of her first turn and 3 of her second.
test "a script surrenders no page during a load, and answers before it reads the block" {
  var machine = Machine.new(Config { slots: 2, pages: 1 }, [
    Script { ..ann_doing([essential(1), :read(0)]), disk_time: 10 },
    bob_doing([essential(1), :read(0)]),
  ])

  run = machine.run(40)
  expect story(run, ann)
    == [(2, :faulted(0, 0)), (24, :kernel(:surrendered(:page, 0))), (24, :skipped(0))]
  expect story(run, bob) == [(31, :faulted(0, 0))]
}

test "but it does surrender a slot" {
  var machine = Machine.new(Config { slots: 3, pages: 1 }, [
    Script { ..ann_doing([essential(1), :read(0)]), slots: [0, 2], disk_time: 30 },
    Script { ..bob_doing([:hold(2, :essential, :slot)]), guarantee: Guarantee { slots: 2 } },
  ])

  _ = machine.run(21)
  expect machine.kernel.owns(bob, :slot, 2) and machine.outcome(ann).surrendered == 1
}

test "repossession abandons that page's load and no other" {
  (first, faults): (Step, List<(Int, Happening)>) = each(
    (essential(1), [(3, :faulted(0, 0)), (21, :faulted(0, 1))]),
    (spare(1), [(3, :faulted(0, 1))]),
  )
  second = if first == spare(1) { essential(1) } else { spare(1) }
  var machine = Machine.new(Config { slots: 2, pages: 2, patience: 5 }, [
    Script { ..ann_doing([first, second, :read(0)]), disk_time: 7 },
    bob_doing([essential(1)]),
  ])

  expect story(machine.run(30), ann).filter(entry => entry.1 is :faulted(_, _)) == faults
  expect machine.page_of(ann, 0) == 1 and machine.outcome(ann).reads == 1
}

test "a hold gives back the newest empty page, and then the policy's choice" {
  (policy, order): (Policy, List<u32>) =
    each((:least_recently_used, [1, 0]), (:most_recently_used, [0, 1]), (:first_loaded, [0, 1]))
  script = ann_doing([essential(4)] + reads([0, 1, 0]) + [essential(0)])
  var machine =
    Machine.new(Config { slots: 1, pages: 4 }, [Script { ..script, policy, disk_time: 1 }])
  expect story(machine.run(7), ann)[2..]
    == ([3, 2] + order).map(page => (7, Happening.kernel(:gave_back(:page, page))))
}
