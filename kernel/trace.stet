// The kernel's clock, and its record of what it did and when.

import ./ledger { App, Unit }

pub type Resource = slot | page

// A moment. The kernel boots at 0, and its first tick is 1.
pub type Tick = Size

// A length of time.
pub type Ticks = u32

// The clock stops here, so that even the furthest deadline is a Tick.
pub const last_tick = (1 << 56) - (1 << 32)

pub type Event =
  | lent(Resource, Unit)
  | gave_back(Resource, Unit)
  | asked(Resource, App, Tick)   // For one unit, on behalf of that application, by that deadline.
  | surrendered(Resource, Unit)  // It answered a request with a unit of its own choosing.
  | excused(Resource)            // Somebody else's unit settled a request.
  | repossessed(Resource, Unit)
  | lost_promise(Resource, App, Tick)  // That application took over its promise for that deadline.
  | withdrew(Resource, Tick)  // It withdrew its promise for that deadline.
  | released(Resource, App, Tick)  // It's excused, since that waiter withdrew for that deadline.
  | turn_began(Unit)  // The slot whose turn it is.
  | deducted(Size)  // The ticks that were cut from this turn.
  | warned
  | overstayed(Size)  // The ticks in all, recorded as the application leaves the processor.
  | yielded
  | donated(App, Size)  // The recipient, and the ticks that were left.
  | evicted
  | guaranteed(u32, u32)  // It changed its guarantee to that many slots, and that many pages.

// `app` is the application that the event happened to.
pub data Entry { at: Tick, app: App, event: Event }

pub data Trace { now: Tick = 0, entries: List<Entry> = [] }

pub fn Trace.record(edit self, app: App, event: Event) {
  @entries.push(Entry { at: @now, app, event })
}
