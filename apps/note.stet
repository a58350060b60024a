// The trace of a machine, which has what its applications made of the kernel's events as well.

import ../lender { App, Event, Refusal, Resource, Tick, Unit }

pub type Happening =
  | kernel(Event)
  | refused(Refusal)
  | saved_work(Size)
  | lost_work(Size)
  | nothing_spare(Resource)         // It's about to surrender an essential unit.
  | lost_essential(Resource, Unit)  // The unit that was just repossessed was essential.

pub data Note { at: Tick, app: App, what: Happening }
