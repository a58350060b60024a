// Slots, or empty pages, by what they're for and in the order in which they came.

import ../lender { Unit }
import ./held { Held, Purpose }

// Each has its oldest unit first.
pub type Shelves { essential: Deque<Unit> = Deque(), spare: Deque<Unit> = Deque() }

pub fn Shelves.new() -> Shelves { Shelves {} }

pub fn Shelves.count(self, purpose: Purpose) -> Size { @shelf(purpose).size }

pub fn Shelves.add(edit self, unit: Unit, purpose: Purpose) { @shelf(purpose).push_back(unit) }

pub fn Shelves.oldest(self, purpose: Purpose) -> Held? {
  Held { unit: try @shelf(purpose).first(), purpose }
}

pub fn Shelves.newest(self, purpose: Purpose) -> Held? {
  Held { unit: try @shelf(purpose).last(), purpose }
}

// Forgets a unit that's being given back.
pub fn Shelves.remove_newest(edit self, held: Held) {
  if @shelf(held.purpose).pop_back() != held.unit { panic("the newest is given back first") }
}

// Forgets a unit that was repossessed or filled.
pub fn Shelves.remove_oldest(edit self, unit: Unit) -> Held {
  purpose: Purpose = if @essential.first() == unit { :essential } else { :spare }
  if @shelf(purpose).pop_front() != unit { panic("the oldest is taken or filled first") }
  Held { unit, purpose }
}

fn Shelves.shelf(self, purpose: Purpose) -> edit Deque<Unit> {
  match purpose {
    :essential => @essential
    :spare => @spare
  }
}
