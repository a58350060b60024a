// A script's own record of the slots and pages that it holds or awaits.

import ../lender { Resource, Unit }
import ./held { Held, Purpose }
import ./pager { Pager, Policy }
import ./shelves { Shelves }

// How many units the kernel has agreed to lend, and what they'll be for.
type Awaited { essential: Size = 0, spare: Size = 0 }

pub type Holdings {
  slots: Shelves = Shelves.new(),
  pub pages: Pager,
  awaited_slots: Awaited = Awaited {},
  awaited_pages: Awaited = Awaited {},
}

pub fn Holdings.new(policy: Policy) -> Holdings { Holdings { pages: Pager.new(policy) } }

// Counts the units that are on their way, as well as those that it has.
pub fn Holdings.count(self, purpose: Purpose, resource: Resource) -> Int {
  held = match resource {
    :slot => @slots.count(purpose)
    :page => @pages.count(purpose)
  }

  held + @awaited(purpose, resource)
}

// Records what a unit will be for, once the kernel has agreed to lend it.
pub fn Holdings.await_one(edit self, purpose: Purpose, resource: Resource) {
  @awaited(purpose, resource) += 1
}

// Stops waiting for one unit. Returns false if it awaits none for that purpose.
pub fn Holdings.stop_awaiting(edit self, purpose: Purpose, resource: Resource) -> Bool {
  if @awaited(purpose, resource) == 0 { return false }
  @awaited(purpose, resource) -= 1
  true
}

// Forgets a promise that was taken over, at the expense of the least pressing use.
pub fn Holdings.lose_promise(edit self, resource: Resource) {
  purpose: Purpose = if @awaited(:spare, resource) > 0 { :spare } else { :essential }
  @awaited(purpose, resource) -= 1
}

// Puts a unit that has arrived to the most pressing use that's waiting for one.
pub fn Holdings.receive(edit self, resource: Resource, unit: Unit) {
  purpose: Purpose = if @awaited(:essential, resource) > 0 { :essential } else { :spare }
  @awaited(purpose, resource) -= 1
  match resource {
    :slot => @slots.add(unit, purpose)
    :page => @pages.add(unit, purpose)
  }
}

// Chooses the unit to part with, among those for one purpose.
pub fn Holdings.next_to_go(self, purpose: Purpose, resource: Resource) -> Held? {
  match resource {
    :slot => @slots.newest(purpose)
    :page => @pages.next_to_go(purpose)
  }
}

// Forgets the unit that `next_to_go` chose.
pub fn Holdings.release(edit self, resource: Resource, held: Held) {
  match resource {
    :slot => @slots.remove_newest(held)
    :page => @pages.release(held)
  }
}

// Forgets a unit that was repossessed, and returns what it was.
pub fn Holdings.lose(edit self, resource: Resource, unit: Unit) -> Held {
  match resource {
    :slot => @slots.remove_oldest(unit)
    :page => @pages.lose(unit)
  }
}

fn Holdings.awaited(self, purpose: Purpose, resource: Resource) -> edit Size {
  match (resource, purpose) {
    (:slot, :essential) => @awaited_slots.essential
    (:slot, :spare) => @awaited_slots.spare
    (:page, :essential) => @awaited_pages.essential
    (:page, :spare) => @awaited_pages.spare
  }
}
