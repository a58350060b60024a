// Runs random scripts side by side, and audits the trace as an outsider would.

import lender { App, Config, Guarantee, Resource, Timing, Unit }
import random
import lender/scripted { Machine, Note, Policy, Purpose, Reaction, Script, Step }
import ./plain { PlainMachine }

const names: List<Text> = ["ann", "bob", "cy", "di"]

fn between(edit rng: random.Rng, low: Int, high: Int) -> u32 {
  u32(low + rng.below(high - low + 1))
}

fn any_reaction(edit rng: random.Rng) -> Reaction {
  match rng.below(3) {
    0 => :at_once
    1 => :after(between(edit rng, 0, 8))
    else => :ignore
  }
}

fn any_step(edit rng: random.Rng, number: Int) -> Step {
  match rng.below(8) {
    0 => :claim_slot(between(edit rng, 0, 8))
    1 => :donate(names[(number + between(edit rng, 1, 3)) % 4])
    2 => :end_turn
    3 => :work(between(edit rng, 1, 9))
    else => :hold(between(edit rng, 0, 7), Purpose.all[rng.below(2)], Resource.all[rng.below(2)])
  }
}

fn any_config(edit rng: random.Rng) -> Config {
  turn = between(edit rng, 2, 6)
  timing = Timing { turn, warning: between(edit rng, 1, turn - 1), grace: between(edit rng, 0, 8) }
  Config { slots: 8, pages: 12, timing, patience: between(edit rng, 1, 40) }
}

fn any_scripts(edit rng: random.Rng) -> List<Script> {
  List.filled_by(4, number => Script {
    name: names[number],
    slots: [u32(number)],
    guarantee: Guarantee { slots: between(edit rng, 0, 2), pages: between(edit rng, 0, 3) },
    steps: List.filled_by(between(edit rng, 1, 7), _ => any_step(edit rng, number)),
    save_time: between(edit rng, 1, 3),
    on_warning: any_reaction(edit rng),
    on_request: any_reaction(edit rng),
  })
}

fn any_machine(edit rng: random.Rng) -> Machine {
  config = any_config(edit rng)
  Machine.new(config, any_scripts(edit rng))
}

fn cross_off(edit deadlines: List<Int>, deadline: Int) {
  _ = deadlines.remove(deadlines.find(deadline) else panic("nothing is due at {deadline}"))
}

// How far above its minimum an application is, by the trace's count of its units and promises.
fn surplus(app: App, owners: Map<Unit, App>, promises: [List<Int>], minimums: [Int]) -> Int {
  owners.count((_, owner) => owner == app) + promises[Int(app)].size - minimums[Int(app)]
}

fn minimum_in(guarantee: Guarantee, resource: Resource) -> Int {
  if resource is :slot { guarantee.slots } else { guarantee.pages }
}

// Replays what the trace says of one resource.
fn audit_lending(machine: Machine, scripts: [Script], notes: [Note], audited: Resource) {
  config = machine.kernel.config
  var minimums = scripts.map(script => minimum_in(script.guarantee, audited))
  var owners = Map<Unit, App>(), deadlines = List.filled(4, List<Int>()), promises = copy deadlines
  var withdrawn: (App, Size)? = none  // The withdrawal that the next release is for.
  var closed: Int? = none  // The deadline of the request that the next unit to be lent settles.
  for note in notes {
    :kernel(event) = note.what else continue
    number = Int(note.app)
    match event {
      :lent(resource, unit) if resource == audited => {
        expect not owners.has(unit)
        owners[unit] = note.app
        if closed.take() is some(deadline) {
          expect note.at <= deadline
          cross_off(edit promises[number], deadline)
        }
      }
      :gave_back(resource, unit) if resource == audited =>
        expect owners.swap_remove(unit) == note.app
      :asked(resource, waiter, deadline) if resource == audited => {
        expect deadline == note.at + machine.kernel.patience
        deadlines[number].push(deadline)
        promises[Int(waiter)].push(deadline)
      }
      :lost_promise(resource, taker, deadline) if resource == audited => {
        expect promises[number].max() == deadline
        expect surplus(taker, owners, promises, minimums) < 0
        expect surplus(note.app, owners, promises, minimums) > deadlines[number].size
        cross_off(edit promises[number], deadline)
        promises[Int(taker)].push(deadline)
      }
      :withdrew(resource, deadline) if resource == audited => {
        expect promises[number].max() == deadline
        cross_off(edit promises[number], deadline)
        withdrawn = (note.app, deadline)
      }
      :released(resource, waiter, deadline) if resource == audited => {
        expect withdrawn.take() == (waiter, deadline)
        cross_off(edit deadlines[number], deadline)
      }
      :excused(resource) if resource == audited => closed = deadlines[number].remove(0)
      :surrendered(resource, unit) if resource == audited => {
        expect owners.swap_remove(unit) == note.app
        closed = deadlines[number].remove(0)
        expect closed is some(deadline) and note.at < deadline
      }
      :repossessed(resource, unit) if resource == audited => {
        expect owners.swap_remove(unit) == note.app
        closed = deadlines[number].remove(0)
        expect closed == note.at
        expect owners.count((_, owner) => owner == note.app) >= minimums[number]
      }
      :guaranteed(slots, pages) => {
        minimums[number] = minimum_in(Guarantee { slots, pages }, audited)
        expect minimums.sum() <= if audited is :slot { config.slots } else { config.pages }
      }
      else => {}
    }
  }

  for unit in 0..12 {
    expect machine.kernel.owner(audited, u32(unit)) == owners.get(u32(unit))
  }

  for number, minimum in minimums {
    expect machine.kernel.minimum(App(u32(number)), audited) == minimum
  }

  expect withdrawn is none
  expect promises.all(waiting => waiting.all(promised => promised > machine.kernel.now()))
}

test "whatever the scripts do, the trace shows that the rules were kept" {
  set_time_limit(120s)
  var rng = random.new(2), repossessed = 0, evictions = 0
  for _ in 0..200 {
    (config, scripts) = (any_config(edit rng), any_scripts(edit rng))
    var machine = Machine.new(config, scripts)
    run = machine.run(400)
    for resource in Resource.all { audit_lending(machine, scripts, run.notes, resource) }
    for number in 0..4 {
      app = App(u32(number))
      var deducted = 0
      for note in run.notes {
        if note.app == app and note.what is :kernel(:deducted(ticks)) { deducted += ticks }
      }

      overstayed = run.ticks.count(activity => activity == :overstaying(app))
      expect overstayed == deducted + machine.kernel.usage(app).debt()
      repossessed += machine.outcome(app).repossessed
      evictions += machine.outcome(app).evictions
    }
  }

  expect repossessed > 100 and evictions > 100
}

// The usual guarantees are too small for takeovers. Here di's is most of the machine, and she comes
// for all of it after the others have made their requests.
test "and so it does when one script's guarantee squeezes the others" {
  set_time_limit(120s)
  resource = each(Resource.all)
  var rng = random.new(6), takeovers = 0
  for _ in 0..100 {
    var scripts = any_scripts(edit rng)
    for edit script in scripts {
      script.guarantee = Guarantee { pages: between(edit rng, 0, 1) }
      script.steps.insert(0, :hold(between(edit rng, 2, 12), :spare, resource))
    }

    scripts[3].guarantee = Guarantee { slots: 8, pages: 9 }
    scripts[3].steps[0] = :hold(9, :essential, resource)
    var machine = Machine.new(any_config(edit rng), scripts)
    run = machine.run(200)
    audit_lending(machine, scripts, run.notes, resource)
    takeovers += run.notes.count(note => note.what is :kernel(:lost_promise(_, _, _)))
  }

  expect takeovers > 100
}

test "a run can be made in pieces" (seed: u32, split: u8) {
  var rng = random.new(seed)
  var whole = any_machine(edit rng)
  var pieces = copy whole
  expected = whole.run(255)
  (start, rest) = (pieces.run(split), pieces.run(255 - split))
  expect start.ticks + rest.ticks == expected.ticks and start.notes + rest.notes == expected.notes
}

// Ann only holds, and ignores warnings, so each tick that she runs is one step.
test "a hold ends with that many, counting its promises, unless it's refused" {
  set_time_limit(120s)

  // The slot that she boots with is essential, so it would upset a count of spare ones.
  (purpose, resource): (Purpose, Resource) =
    each((:spare, :page), (:essential, :page), (:essential, :slot))
  ann = App(0)
  var rng = random.new(3), cut_while_waiting = 0
  for _ in 0..100 {
    counts = List.filled_by(between(edit rng, 2, 5), _ => between(edit rng, 0, 7))
    var scripts = any_scripts(edit rng)
    scripts[0].steps = counts.map(count => :hold(count, purpose, resource))
    scripts[0].on_warning = :ignore
    var machine = Machine.new(any_config(edit rng), scripts)
    for _ in 0..200 {
      wanted = counts[machine.kernel.usage(ann).ran % counts.size]
      awaited = machine.kernel.promised(ann, resource)
      run = machine.run(1)
      if run.ticks[0].app() != ann { continue }

      promised = machine.kernel.promised(ann, resource)
      total = machine.kernel.held(ann, resource) + promised
      expect total <= wanted
      expect (total < wanted) == run.notes.any(note => note.what is :refused(_))

      // She only parts with a unit unasked once she awaits none, so none comes straight back.
      hers = run.notes.filter(note => note.app == ann)
      if hers.find_where(note => note.what is :kernel(:gave_back(_, _))) is some(at) {
        expect promised == 0 and not hers[at..].any(note => note.what is :kernel(:lent(_, _)))
      }

      cut_while_waiting += Int(awaited > wanted)
    }
  }

  expect cut_while_waiting > 10
}

fn work_done(machine: Machine, app: App) -> Int {
  outcome = machine.outcome(app)
  outcome.saved_work + outcome.unsaved_work + outcome.lost_work
}

// Ann works in bursts, with an end_turn after each, so she always has work for her next turn.
test "an end_turn ends one turn, however it falls against the warning" {
  set_time_limit(120s)
  ann = App(0)
  var rng = random.new(4), ended_under_warning = 0
  for _ in 0..300 {
    burst = between(edit rng, 1, 9)
    script = Script {
      name: "ann",
      slots: [0],
      steps: [:work(burst), :end_turn],
      save_time: between(edit rng, 1, 3),
      on_warning: any_reaction(edit rng),
    }

    var machine = Machine.new(Config { ..any_config(edit rng), slots: 1 }, [script])
    var has_yielded = true
    for _ in 0..100 {
      before = work_done(machine, ann)
      run = machine.run(1)
      has_worked = work_done(machine, ann) > before
      is_between_bursts = before % burst == 0

      // She wastes no turn that follows one she gave up, and starts no burst without giving one up.
      if has_yielded and run.ticks[0] is :running(_) { expect has_worked }
      if has_worked and is_between_bursts { expect has_yielded }

      if has_worked { has_yielded = false }
      if run.notes.any(note => note.what == :kernel(:yielded)) {
        has_yielded = true
        ended_under_warning += Int(is_between_bursts and run.ticks[0] is :warned(_))
      }
    }
  }

  expect ended_under_warning > 100
}

// Ann answers at once, never overstays and keeps her slot. The others may have all the other slots,
// and overstay in each.
test "with the default patience, nothing is repossessed from a script that cooperates" {
  set_time_limit(120s)
  ann = App(0)
  var rng = random.new(7), surrendered = 0
  for _ in 0..60 {
    slots = between(edit rng, 8, 40)
    timing = any_config(edit rng).timing
    var scripts = any_scripts(edit rng)
    scripts[0] = Script {
      name: "ann",
      slots: [0],
      guarantee: Guarantee { slots: 1 },
      steps: [:hold(12, :spare, :page), :work(between(edit rng, 1, 9))],
    }

    for slot in 4..slots { scripts[between(edit rng, 1, 3)].slots.push(slot) }
    var machine = Machine.new(Config { slots, pages: 12, timing }, scripts)
    _ = machine.run(1500)
    expect machine.outcome(ann).repossessed == 0
    surrendered += machine.outcome(ann).surrendered
  }

  expect surrendered > 100
}

// Ann keeps her slot, but saves so late or so slowly that she often overstays. She could be asked
// just after any tick of hers, so her next has to come within the patience.
test "if the grace is shorter than a turn, it gives a turn to a script that overstays too" {
  set_time_limit(120s)
  ann = App(0)
  var rng = random.new(13), surrendered = 0, overstayed = 0
  for _ in 0..100 {
    // There are enough slots for the patience to be a round, and not just its floor of 100.
    (slots, turn) = (between(edit rng, 34, 50), between(edit rng, 3, 6))
    grace = turn - between(edit rng, 1, 2)
    timing = Timing { turn, warning: between(edit rng, 1, turn - 1), grace }
    var scripts = any_scripts(edit rng)
    scripts[0] = Script {
      ..scripts[0],
      guarantee: Guarantee { slots: 1 },
      steps: [:hold(12, :spare, :page), :work(between(edit rng, 1, 9))],
      save_time: between(edit rng, 1, 12),
      on_request: :at_once,
    }

    for slot in 4..slots { scripts[between(edit rng, 1, 3)].slots.push(slot) }
    var machine = Machine.new(Config { slots, pages: 12, timing }, scripts)
    var waited = 0
    for activity in machine.run(2000).ticks {
      waited = if activity.app() == ann { 0 } else { waited + 1 }
      expect waited < machine.kernel.patience
    }

    expect machine.outcome(ann).repossessed == 0
    surrendered += machine.outcome(ann).surrendered
    overstayed += machine.kernel.usage(ann).overstayed
  }

  expect surrendered > 100 and overstayed > 100
}

const blocks: List<u32> = [0, 1, 2, 3, 1000, u32.max_value()]

fn any_paging_step(edit rng: random.Rng, number: Int) -> Step {
  match rng.below(16) {
    0..=2 => :read(blocks[rng.below(blocks.size)])
    3..=9 => :update(blocks[rng.below(blocks.size)])
    10 => :flush
    11..=12 => :hold(between(edit rng, 0, 4), Purpose.all[rng.below(2)], :page)
    else => any_step(edit rng, number)
  }
}

// There are few pages, so that the scripts have to share them.
fn any_pagers(edit rng: random.Rng) -> (Config, List<Script>) {
  var scripts = any_scripts(edit rng)
  for number in 0..4 {
    edit script = scripts[number]
    script.guarantee = Guarantee { slots: 1, pages: between(edit rng, 0, 1) }
    script.steps = List.filled_by(between(edit rng, 3, 14), _ => any_paging_step(edit rng, number))
    script.steps[0] = :hold(between(edit rng, 1, 5), Purpose.all[rng.below(2)], :page)
    script.disk_time = between(edit rng, 1, 4)
    script.policy = Policy.all[rng.below(3)]
  }

  (Config { ..any_config(edit rng), slots: 5, pages: between(edit rng, 4, 8) }, scripts)
}

// Ann's two essential pages are guaranteed, and she uses only two blocks. So whenever she's asked
// for a page, she has an empty spare one.
test "however slow its disk, a script with an empty spare page answers on its next tick" {
  set_time_limit(120s)
  ann = App(0)
  var rng = random.new(12), answered_while_busy = 0
  for _ in 0..200 {
    var (config, scripts) = any_pagers(edit rng)
    var steps: List<Step> = [:hold(2, :essential, :page), :hold(6, :spare, :page)]
    for _ in 0..6 {
      block = between(edit rng, 0, 1)
      steps.push([Step.read(block), :update(block), :flush, :work(block + 1)][rng.below(4)])
    }

    scripts[0] = Script {
      ..scripts[0],
      steps,
      guarantee: Guarantee { slots: 1, pages: 2 },
      disk_time: between(edit rng, 1, 30),
      on_request: :at_once,
    }

    var machine = Machine.new(Config { ..config, pages: 8, patience: none }, scripts)
    for _ in 0..400 {
      was_asked = not machine.kernel.requests(ann, :page).is_empty()
      run = machine.run(1)
      if run.ticks[0].app() != ann { continue }

      expect machine.kernel.requests(ann, :page).is_empty()
      answered_while_busy += Int(was_asked and not run.disk_ticks.is_empty())
    }

    expect machine.outcome(ann).essentials_lost == 0 and machine.outcome(ann).updates_lost == 0
  }

  expect answered_while_busy > 100
}

fn loses_updates(note: Note, app: App, block: u32) -> Int {
  if note.app == app and note.what is :lost_updates(lost, _, count) and lost == block {
    count
  } else {
    0
  }
}

// A block's latest count, which is in its page if it has one.
fn count_of(machine: Machine, app: App, block: u32) -> Int {
  page = machine.page_of(app, block) else return Int(machine.on_disk(app, block))
  Int(machine.kernel.read_page(app, page))
}

// It follows each script's reads, updates and skips, to know which block each update was for.
test "each update is on disk, in a page or reported lost, and only repossession loses one" {
  set_time_limit(120s)
  var rng = random.new(8), lost = 0, written = 0
  for _ in 0..300 {
    (config, scripts) = any_pagers(edit rng)
    var machine = Machine.new(config, scripts)
    var kept = List.filled(4, Map<u32, Int>()), accesses = List.filled(4, 0), notes = List<Note>()
    for _ in 0..300 {
      before = List.filled_by(4, number => machine.outcome(App(u32(number))))
      run = machine.run(1)
      for number, script in scripts {
        app = App(u32(number))
        outcome = machine.outcome(app)
        has_updated = outcome.updates > before[number].updates
        has_skipped = run.notes.any(note => note.app == app and note.what is :skipped(_))
        if has_updated {
          steps = script.steps.filter(step => step is :read(_) | :update(_))
          :update(block) = steps[accesses[number] % steps.size] else panic("it was due to read")
          kept[number].increment(block)
        }

        accesses[number] += Int(has_updated or has_skipped or outcome.reads > before[number].reads)
        for block in blocks {
          kept[number].get_or_insert(block, 0) -= run.notes.sum(
            note => loses_updates(note, app, block)
          )
          expect count_of(machine, app, block) == kept[number][block]
        }

        expect outcome.updates == kept[number].values().sum() + outcome.updates_lost
      }

      for at, note in run.notes {
        written += Int(note.what is :wrote_back(_, _, _))
        :lost_updates(_, page, _) = note.what else continue
        expect run.notes[at - 1] == Note { ..note, what: :kernel(:repossessed(:page, page)) }
        lost += 1
      }

      notes.append(run.notes)
    }

    for resource in Resource.all { audit_lending(machine, scripts, notes, resource) }
  }

  expect lost > 100 and written > 100
}

fn is_about_a_block(note: Note) -> Bool {
  note.what is :faulted(_, _) | :wrote_back(_, _, _) | :lost_updates(_, _, _) | :skipped(_)
}

test "random scripts page just as the plain player does, and log it all in the same order" {
  set_time_limit(120s)
  var rng = random.new(9), seen = Map<Text, Int>()
  for _ in 0..500 {
    (config, scripts) = any_pagers(edit rng)
    var machine = Machine.new(config, scripts), plain = PlainMachine.new(config, scripts)
    run = machine.run(400)
    for _ in 0..400 { plain.tick() }
    expect run.notes == plain.notes
    expect run.disk_ticks.map(tick => Int(tick)) == plain.disk_ticks
    for player in plain.players {
      for block in blocks {
        held = player.held.first_where(held => held.block == block)
        expect machine.page_of(player.app, block) == held?.unit
        expect machine.on_disk(player.app, block) == (player.disk.get(block) else 0)
      }
    }

    for note in run.notes.filter(is_about_a_block) { seen.increment("{note.what}".cut('(').0) }
  }

  expect seen.size == 4 and seen.all((_, count) => count > 100)
}

test "random scripts that change their guarantees keep the rules, and match the plain player" {
  set_time_limit(120s)
  var rng = random.new(11), notes = List<Note>()
  for _ in 0..700 {
    var (config, scripts) = any_pagers(edit rng)
    for edit script in scripts {
      for _ in 0..3 {
        guarantee = Guarantee { slots: between(edit rng, 0, 2), pages: between(edit rng, 0, 4) }
        script.steps.insert(rng.below(script.steps.size), :set_guarantee(guarantee))
      }
    }

    var machine = Machine.new(config, scripts), plain = PlainMachine.new(config, scripts)
    run = machine.run(400)
    for _ in 0..400 { plain.tick() }
    for resource in Resource.all { audit_lending(machine, scripts, run.notes, resource) }
    expect run.notes == plain.notes
    notes.append(run.notes)
  }

  expect notes.count(note => note.what is :kernel(:guaranteed(_, _))) > 100
  expect notes.count(note => note.what is :kernel(:repossessed(_, _))) > 100
  expect notes.count(note => note.what is :kernel(:lost_promise(_, _, _))) > 10
  expect notes.count(note => note.what == :refused(:overcommitted)) > 100
  expect notes.count(note => note.what == :refused(:already_asked)) > 100
}
