// Checks a log against the rules of lending, as an outsider would. It works out who holds what from
// the events alone, and shares no logic with the kernel.

import lender { App, Guarantee, Resource, Unit }
import lender/scripted { Machine, Note, Script }

// Replays what the trace says of one resource.
pub fn audit_lending(machine: Machine, scripts: [Script], notes: [Note], audited: Resource) {
  config = machine.kernel.config
  var minimums = scripts.map(script => minimum_in(script.guarantee, audited))
  var owners = Map<Unit, App>(), deadlines = List.filled(4, List<Int>()), promises = copy deadlines
  var withdrawn: (App, Size)? = none  // The withdrawal that the next release is for.
  var closed: Int? = none  // The deadline of the request that the next unit to be lent settles.
  for note in notes {
    :kernel(event) = note.what else continue
    number = Int(note.app)
    match event {
      :lent(resource, unit) if resource == audited => {
        expect not owners.has(unit)
        owners[unit] = note.app
        if closed.take() is some(deadline) {
          expect note.at <= deadline
          cross_off(edit promises[number], deadline)
        }
      }
      :gave_back(resource, unit) if resource == audited =>
        expect owners.swap_remove(unit) == note.app
      :asked(resource, waiter, deadline) if resource == audited => {
        expect deadline == note.at + machine.kernel.patience
        deadlines[number].push(deadline)
        promises[Int(waiter)].push(deadline)
      }
      :lost_promise(resource, taker, deadline) if resource == audited => {
        expect promises[number].max() == deadline
        expect held_or_promised(taker, owners, promises) < minimums[Int(taker)]
        expect held_or_promised(note.app, owners, promises) - deadlines[number].size
          > minimums[number]
        cross_off(edit promises[number], deadline)
        promises[Int(taker)].push(deadline)
      }
      :withdrew(resource, deadline) if resource == audited => {
        expect promises[number].max() == deadline
        cross_off(edit promises[number], deadline)
        withdrawn = (note.app, deadline)
      }
      :released(resource, waiter, deadline) if resource == audited => {
        expect withdrawn.take() == (waiter, deadline)
        cross_off(edit deadlines[number], deadline)
      }
      :excused(resource) if resource == audited => closed = deadlines[number].remove(0)
      :surrendered(resource, unit) if resource == audited => {
        expect owners.swap_remove(unit) == note.app
        closed = deadlines[number].remove(0)
        expect closed is some(deadline) and note.at < deadline
      }
      :repossessed(resource, unit) if resource == audited => {
        expect owners.swap_remove(unit) == note.app
        closed = deadlines[number].remove(0)
        expect closed == note.at
        expect owners.count((_, owner) => owner == note.app) >= minimums[number]
      }
      :guaranteed(slots, pages) => {
        minimums[number] = minimum_in(Guarantee { slots, pages }, audited)
        expect minimums.sum() <= if audited is :slot { config.slots } else { config.pages }
      }
      else => {}
    }
  }

  for unit in 0..12 {
    expect machine.kernel.owner(audited, u32(unit)) == owners.get(u32(unit))
  }

  for number, minimum in minimums {
    expect machine.kernel.minimum(App(u32(number)), audited) == minimum
  }

  expect withdrawn is none
  expect promises.all(waiting => waiting.all(promised => promised > machine.kernel.now()))
}

fn cross_off(edit deadlines: List<Int>, deadline: Int) {
  _ = deadlines.remove(deadlines.find(deadline) else panic("nothing is due at {deadline}"))
}

fn held_or_promised(app: App, owners: Map<Unit, App>, promises: [List<Int>]) -> Int {
  owners.count((_, owner) => owner == app) + promises[Int(app)].size
}

fn minimum_in(guarantee: Guarantee, resource: Resource) -> Int {
  if resource is :slot { guarantee.slots } else { guarantee.pages }
}
