// Records a run as it happens. Each note goes on the end, so see `Machine.resume` for how the
// scripts' notes and the kernel's events come in the right order.

import ../lender { Activity, App, Entry, Tick }
import ./note { Happening, Note }
import ./run { Run }

pub type Log { now: Tick, run: Run }

// Begins a run whose first tick is the one after `now`.
pub fn Log.new(take names: List<Text>, now: Tick) -> Log {
  Log { now, run: Run { names, first_tick: now + 1, ticks: [], notes: [] } }
}

pub fn Log.begin_tick(edit self, now: Tick, activity: Activity) {
  @now = now
  @run.ticks.push(activity)
}

// Adds a script's own note of something that happened on this tick.
pub fn Log.add(edit self, app: App, what: Happening) {
  @run.notes.push(Note { at: @now, app, what })
}

pub fn Log.add_event(edit self, entry: Entry) {
  @run.notes.push(Note { at: entry.at, app: entry.app, what: :kernel(entry.event) })
}

// Records that this tick was spent on a transfer.
pub fn Log.add_disk_tick(edit self) { @run.disk_ticks.push(@now) }

pub fn Log.into_run(take self) -> Run { take @run }
