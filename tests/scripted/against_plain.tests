// Runs the same random scripts on the real player and on the plain one, and compares their logs.

import lender { Guarantee, Resource }
import random
import lender/scripted { Machine, Note }
import ./auditor { audit_lending }
import ./generators { any_pagers, between, blocks }
import ./plain { PlainMachine }

test "random scripts page just as the plain player does, and log it all in the same order" {
  set_time_limit(120s)
  var rng = random.new(9), notes = List<Note>()
  for _ in 0..500 {
    (config, scripts) = any_pagers(edit rng)
    var machine = Machine.new(config, scripts), plain = PlainMachine.new(config, scripts)
    run = machine.run(400)
    for _ in 0..400 { plain.tick() }
    expect run.notes == plain.notes
    expect run.disk_ticks.map(tick => Int(tick)) == plain.disk_ticks
    for player in plain.players {
      for block in blocks {
        held = player.held.first_where(held => held.block == block)
        expect machine.page_of(player.app, block) == held?.unit
        expect machine.on_disk(player.app, block) == (player.disk.get(block) else 0)
      }
    }

    notes.append(run.notes)
  }

  expect notes.count(note => note.what is :faulted(_, _)) > 100
  expect notes.count(note => note.what is :wrote_back(_, _, _)) > 100
  expect notes.count(note => note.what is :lost_updates(_, _, _)) > 100
  expect notes.count(note => note.what is :skipped(_)) > 100
}

test "random scripts that change their guarantees keep the rules, and match the plain player" {
  set_time_limit(120s)
  var rng = random.new(11), notes = List<Note>()
  for _ in 0..700 {
    var (config, scripts) = any_pagers(edit rng)
    for edit script in scripts {
      for _ in 0..3 {
        guarantee = Guarantee { slots: between(edit rng, 0, 2), pages: between(edit rng, 0, 4) }
        script.steps.insert(rng.below(script.steps.size), :set_guarantee(guarantee))
      }
    }

    var machine = Machine.new(config, scripts), plain = PlainMachine.new(config, scripts)
    run = machine.run(400)
    for _ in 0..400 { plain.tick() }
    for resource in Resource.all { audit_lending(machine, scripts, run.notes, resource) }
    expect run.notes == plain.notes
    notes.append(run.notes)
  }

  expect notes.count(note => note.what is :kernel(:guaranteed(_, _))) > 100
  expect notes.count(note => note.what is :kernel(:repossessed(_, _))) > 100
  expect notes.count(note => note.what is :kernel(:lost_promise(_, _, _))) > 10
  expect notes.count(note => note.what == :refused(:overcommitted)) > 100
  expect notes.count(note => note.what == :refused(:already_asked)) > 100
}
