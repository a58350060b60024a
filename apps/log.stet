// Merges the kernel's trace with the applications' own notes, in the order that things happened.

import ../lender { App, Entry, Kernel }
import ./note { Happening, Note }

pub type Log {
  notes: List<Note> = [],
  undelivered: List<Entry> = [],  // They're in the notes, but their applications haven't been told.
}

pub fn Log.new() -> Log { Log {} }

// Adds an application's note, after all that the kernel has done so far.
pub fn Log.add(edit self, app: App, what: Happening, edit kernel: Kernel) {
  for entry in kernel.take_trace() {
    @add_event(entry)
    @undelivered.push(entry)
  }

  @notes.push(Note { at: kernel.now(), app, what })
}

// Passes each new event to `notice`. What that notes of a tick's events follows the one that it's
// about, and not the last of them.
pub fn Log.deliver(edit self, edit kernel: Kernel, notice: fn(Entry, edit Kernel, edit Log)) {
  for entry in replace(edit @undelivered, []) { notice(entry, edit kernel, edit self) }
  for entry in kernel.take_trace() {
    @add_event(entry)
    notice(entry, edit kernel, edit self)
  }
}

pub fn Log.into_notes(take self) -> List<Note> { take @notes }

fn Log.add_event(edit self, entry: Entry) {
  @notes.push(Note { at: entry.at, app: entry.app, what: :kernel(entry.event) })
}
