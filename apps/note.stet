// The trace of a machine, which has what its applications made of the kernel's events as well.

import ../lender { App, Event, Refusal, Tick }

pub type Happening = kernel(Event) | refused(Refusal) | saved_work(Size) | lost_work(Size)

pub data Note { at: Tick, app: App, what: Happening }
