// What a script's step comes to on one tick.

import ../lender { Refusal, Unit }
import ./held { Block, Held }

pub type Progress =
  | done
  | unfinished            // It comes back to the step on its next tick.
  | needs_disk(Transfer)  // The step is unfinished, and this tick goes to that transfer.
  | refused(Refusal)      // It gives up on the step.

pub type Direction = load | write_back

// A block on its way between the disk and a page, and the ticks that it has had.
pub data Transfer { kind: Direction, block: Block, page: Unit, ticks: Size = 0 }

// Returns the write-back that a page needs, if it has updates that aren't on disk.
pub fn write_back_of(page: Held) -> Transfer? {
  if page.updates == 0 { return none }
  Transfer { kind: :write_back, block: try page.block, page: page.unit }
}
