// What the tests of scripts share.

import lender { App, Event, Guarantee }
import lender/scripted { Reaction, Run, Script, Step }

// A script that boots with one slot, takes those steps, and then works for longer than a test runs.
// It's guaranteed that many pages.
pub fn doing(
  name: Str,
  slot: u32,
  steps: [Step] = [],
  guaranteed: Size = 0,
  on_request: Reaction = :at_once,
) -> Script {
  Script {
    name,
    slots: [slot],
    steps: steps + [:work(1000)],
    guarantee: Guarantee { pages: guaranteed },
    on_request,
  }
}

// These two hold that many pages.
pub fn essential(count: Size) -> Step { :hold(count, :essential, :page) }
pub fn spare(count: Size) -> Step { :hold(count, :spare, :page) }

// Lists the ticks on which the kernel did something to an application.
pub fn times_of(run: Run, app: App, event: Event) -> List<Int> {
  run.notes
    .filter(note => note.app == app and note.what == :kernel(event))
    .map(note => Int(note.at))
}
