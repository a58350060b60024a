// Runs random scripts side by side, and checks from outside that the rules were kept.

import lender { App, Guarantee, Resource }
import random
import lender/scripted { Machine, Note }
import ./auditor { audit_lending }
import ./generators { any_config, any_pagers, any_scripts, between, blocks }

test "whatever the scripts do, the trace shows that the rules were kept" {
  set_time_limit(120s)
  var rng = random.new(2), repossessed = 0, evictions = 0
  for _ in 0..200 {
    (config, scripts) = (any_config(edit rng), any_scripts(edit rng))
    var machine = Machine.new(config, scripts)
    run = machine.run(400)
    for resource in Resource.all { audit_lending(machine, scripts, run.notes, resource) }
    for number in 0..4 {
      app = App(u32(number))
      var deducted = 0
      for note in run.notes {
        if note.app == app and note.what is :kernel(:deducted(ticks)) { deducted += ticks }
      }

      overstayed = run.ticks.count(activity => activity == :overstaying(app))
      expect overstayed == deducted + machine.kernel.usage(app).debt()
      repossessed += machine.outcome(app).repossessed
      evictions += machine.outcome(app).evictions
    }
  }

  expect repossessed > 100 and evictions > 100
}

// The usual guarantees are too small for takeovers. Here di's is most of the machine, and she comes
// for all of it after the others have made their requests.
test "the trace shows that the rules were kept when one script's guarantee squeezes the others" {
  set_time_limit(120s)
  resource = each(Resource.all)
  var rng = random.new(6), takeovers = 0
  for _ in 0..100 {
    var scripts = any_scripts(edit rng)
    for edit script in scripts {
      script.guarantee = Guarantee { pages: between(edit rng, 0, 1) }
      script.steps.insert(0, :hold(between(edit rng, 2, 12), :spare, resource))
    }

    scripts[3].guarantee = Guarantee { slots: 8, pages: 9 }
    scripts[3].steps[0] = :hold(9, :essential, resource)
    var machine = Machine.new(any_config(edit rng), scripts)
    run = machine.run(200)
    audit_lending(machine, scripts, run.notes, resource)
    takeovers += run.notes.count(note => note.what is :kernel(:lost_promise(_, _, _)))
  }

  expect takeovers > 100
}

fn loses_updates(note: Note, app: App, block: u32) -> Int {
  if note.app == app and note.what is :lost_updates(lost, _, count) and lost == block {
    count
  } else {
    0
  }
}

// A block's latest count, which is in its page if it has one.
fn count_of(machine: Machine, app: App, block: u32) -> Int {
  page = machine.page_of(app, block) else return Int(machine.on_disk(app, block))
  Int(machine.kernel.read_page(app, page))
}

// It follows each script's reads, updates and skips, to know which block each update was for.
test "each update is on disk, in a page or reported lost, and only repossession loses one" {
  set_time_limit(120s)
  var rng = random.new(8), lost = 0, written = 0
  for _ in 0..300 {
    (config, scripts) = any_pagers(edit rng)
    var machine = Machine.new(config, scripts)
    var kept = List.filled(4, Map<u32, Int>()), accesses = List.filled(4, 0), notes = List<Note>()
    for _ in 0..300 {
      before = List.filled_by(4, number => machine.outcome(App(u32(number))))
      run = machine.run(1)
      for number, script in scripts {
        app = App(u32(number))
        outcome = machine.outcome(app)
        has_updated = outcome.updates > before[number].updates
        has_skipped = run.notes.any(note => note.app == app and note.what is :skipped(_))
        if has_updated {
          steps = script.steps.filter(step => step is :read(_) | :update(_))
          :update(block) = steps[accesses[number] % steps.size] else panic("it was due to read")
          kept[number].increment(block)
        }

        accesses[number] += Int(has_updated or has_skipped or outcome.reads > before[number].reads)
        for block in blocks {
          kept[number].get_or_insert(block, 0) -= run.notes.sum(
            note => loses_updates(note, app, block)
          )
          expect count_of(machine, app, block) == kept[number][block]
        }

        expect outcome.updates == kept[number].values().sum() + outcome.updates_lost
      }

      for at, note in run.notes {
        written += Int(note.what is :wrote_back(_, _, _))
        :lost_updates(_, page, _) = note.what else continue
        expect run.notes[at - 1] == Note { ..note, what: :kernel(:repossessed(:page, page)) }
        lost += 1
      }

      notes.append(run.notes)
    }

    for resource in Resource.all { audit_lending(machine, scripts, notes, resource) }
  }

  expect lost > 100 and written > 100
}
