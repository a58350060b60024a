// What the tests of scripts share.

import lender { App, Event }
import lender/scripted { Run }

// Lists the ticks on which the kernel did something to an application.
pub fn times_of(run: Run, app: App, event: Event) -> List<Int> {
  run.notes
    .filter(note => note.app == app and note.what == :kernel(event))
    .map(note => Int(note.at))
}
