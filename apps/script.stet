// What a scripted application does, and how well it behaves.

import ../lender { Guarantee, Resource, Ticks, Unit }
import ./held { Block, Purpose }
import ./pager { Policy }

// How long something takes.
pub type Effort = Ticks where it >= 1

// A step takes one tick, apart from work, saving and waiting for the disk or for a page.
pub type Step =
  | work(Effort)  // Work is lost if the application is evicted before it has saved.
  // Borrows, or else withdraws promises and then gives back, so as to have that many for the
  // purpose.
  | hold(Size, Purpose, Resource)
  | claim_slot(Unit)  // Borrows that slot of the vector, as an essential one, if it lacks it.
  | donate(Text)      // Saves, and gives the rest of the turn to the application with that name.
  | end_turn          // Saves, and gives up the rest of the turn.
  | read(Block)       // Reads a block, which it first loads into a page if it has to.
  | update(Block)     // Does the same, and adds 1 to the count in the page.
  | flush             // Writes back each updated block, lowest first.
  // Replaces both of its minimums, unless the kernel refuses. It borrows and gives back nothing.
  | set_guarantee(Guarantee)

// How soon an application does what the kernel wants. Until then it carries on with its steps.
pub type Reaction = at_once | after(Ticks) | ignore

pub fn Reaction.is_due(self, waited: Int) -> Bool {
  match self {
    :at_once => true
    :after(delay) => waited >= delay
    :ignore => false
  }
}

pub data Script {
  name: Text,
  steps: List<Step>,       // These repeat forever.
  slots: List<Unit> = [],  // Essential ones, lent at boot. With none, it only runs on donations.
  guarantee: Guarantee = Guarantee {},
  save_time: Effort = 1,
  disk_time: Effort = 3,  // For each transfer of a block to or from its disk.
  policy: Policy = :least_recently_used,
  on_warning: Reaction = :at_once,  // When it starts to save, so as to end its turn.
  on_request: Reaction = :at_once,  // When it surrenders a unit, which may need a write-back first.
} where steps.size >= 1
