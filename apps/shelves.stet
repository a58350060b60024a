// Slots, or empty pages, by what they're for and in the order in which they came. The kernel
// doesn't know what a unit is for, which is why an application chooses better than it does.

import ../lender { Unit }
import ./pager { Block }

// A spare unit is one that's cheap to lose, such as a page of a cache.
pub type Purpose = essential | spare

// A slot or a page, as the script that holds it knows it.
pub data Held {
  unit: Unit,
  purpose: Purpose,
  block: Block? = none,  // A slot or an empty page has none.
  updates: Size = 0,     // Those that aren't on disk, so they need a write-back.
}

// Oldest first.
pub type Shelves { essential: Deque<Unit> = Deque(), spare: Deque<Unit> = Deque() }

pub fn Shelves.new() -> Shelves { Shelves {} }

pub fn Shelves.count(self, purpose: Purpose) -> Size { @shelf(purpose).size }

pub fn Shelves.add(edit self, unit: Unit, purpose: Purpose) { @shelf(purpose).push_back(unit) }

pub fn Shelves.oldest(self, purpose: Purpose) -> Held? {
  Held { unit: try @shelf(purpose).first(), purpose }
}

pub fn Shelves.newest(self, purpose: Purpose) -> Held? {
  Held { unit: try @shelf(purpose).last(), purpose }
}

// Forgets a unit that's being given back.
pub fn Shelves.remove_newest(edit self, held: Held) {
  if @shelf(held.purpose).pop_back() != held.unit { panic("the newest is given back first") }
}

// Forgets a unit that was repossessed or filled.
pub fn Shelves.remove_oldest(edit self, unit: Unit) -> Held {
  purpose: Purpose = if @essential.first() == unit { :essential } else { :spare }
  if @shelf(purpose).pop_front() != unit { panic("the oldest is taken or filled first") }
  Held { unit, purpose }
}

fn Shelves.shelf(self, purpose: Purpose) -> edit Deque<Unit> {
  match purpose {
    :essential => @essential
    :spare => @spare
  }
}
