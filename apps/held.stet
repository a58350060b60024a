// What a script knows of one of its units. The kernel knows none of it, which is why an application
// chooses better than the kernel does.

import ../lender { Unit }

// A spare unit is one that's cheap to lose, such as a page of a cache.
pub type Purpose = essential | spare

// The number of a block on the application's own disk.
pub type Block = u32

// A slot or a page that a script holds.
pub data Held {
  unit: Unit,
  purpose: Purpose,
  block: Block? = none,  // A slot or an empty page has none.
  updates: Size = 0,     // Those that aren't on disk, and so need a write-back.
}
