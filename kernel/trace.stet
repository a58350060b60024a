// The kernel's record of what it did.

import ./ledger { App, Unit }

pub type Resource = slot | page

// A moment. The kernel boots at 0, and its first tick is 1.
pub type Tick = Size

pub type Event = lent(Resource, Unit) | gave_back(Resource, Unit)

// `app` is the application that the event happened to.
pub data Entry { at: Tick, app: App, event: Event }
