// An application's own record of what its slots, or its pages, are for. The kernel doesn't know
// this, which is why an application chooses better than it does.
//
// Once a page has a block in it, it's in the pager's records instead.

import ../lender { Unit }

// A spare unit is one that's cheap to lose, such as a page of a cache.
pub type Purpose = essential | spare

type Shelf { units: Deque<Unit> = Deque(), awaited: Size = 0 }  // The units are oldest first.

pub type Holdings { essential: Shelf = Shelf {}, spare: Shelf = Shelf {} }

pub fn Holdings.new() -> Holdings { Holdings {} }

// Counts the units that are on their way, as well as those that it has.
pub fn Holdings.count(self, purpose: Purpose) -> Int {
  @shelf(purpose).units.size + @shelf(purpose).awaited
}

pub fn Holdings.has_unit(self, purpose: Purpose) -> Bool { not @shelf(purpose).units.is_empty() }

// Records what a unit will be for, once the kernel has agreed to lend it.
pub fn Holdings.await_one(edit self, purpose: Purpose) { @shelf(purpose).awaited += 1 }

// Stops waiting for one unit. Returns false if it awaits none for that purpose.
pub fn Holdings.stop_awaiting(edit self, purpose: Purpose) -> Bool {
  if @shelf(purpose).awaited == 0 { return false }
  @shelf(purpose).awaited -= 1
  true
}

// Forgets a promise that was taken over, at the expense of the least pressing use.
pub fn Holdings.lose_promise(edit self) {
  @shelf(if @spare.awaited > 0 { :spare } else { :essential }).awaited -= 1
}

// Puts a unit that has arrived to the most pressing use that's waiting for one.
pub fn Holdings.receive(edit self, unit: Unit) {
  edit shelf = @shelf(if @essential.awaited > 0 { :essential } else { :spare })
  shelf.awaited -= 1
  shelf.units.push_back(unit)
}

pub fn Holdings.newest(self, purpose: Purpose) -> Unit? { @shelf(purpose).units.last() }

pub fn Holdings.take_newest(edit self, purpose: Purpose) -> Unit? {
  @shelf(purpose).units.pop_back()
}

// Returns the essential unit that it has held longest, or else such a spare one.
pub fn Holdings.first_to_fill(self) -> Unit? { @essential.units.first() else @spare.units.first() }

// Forgets a unit that was repossessed or filled, and says what it was for.
pub fn Holdings.take_oldest(edit self, unit: Unit) -> Purpose {
  purpose: Purpose = if @essential.units.first() == unit { :essential } else { :spare }
  if @shelf(purpose).units.pop_front() != unit { panic("the oldest is taken or filled first") }
  purpose
}

fn Holdings.shelf(self, purpose: Purpose) -> edit Shelf {
  match purpose {
    :essential => @essential
    :spare => @spare
  }
}
