// Borrows a script's slots and pages, and gives them back or surrenders them. Its holdings choose
// the units and keep the records, and this makes the calls.

import ../lender { App, Kernel, Refusal, Resource, Unit }
import ./held { Held, Purpose }
import ./holdings { Holdings }
import ./log { Log }
import ./progress { Progress, write_back_of }
import ./script { Reaction }

pub type Borrower {
  app: App,
  on_request: Reaction,
  pub readonly surrendered: Size = 0,
  pub readonly repossessed: Size = 0,
  pub readonly essentials_lost: Size = 0,
}

pub fn Borrower.new(app: App, on_request: Reaction) -> Borrower { Borrower { app, on_request } }

// Borrows a particular slot, unless it already has it.
pub fn Borrower.claim_slot(self, slot: Unit, edit holdings: Holdings, edit kernel: Kernel)
    fails Refusal {
  if kernel.owns(@app, :slot, slot) { return }
  kernel.borrow(@app, :slot, slot)
  holdings.await_one(:essential, :slot)
}

// Borrows, or else withdraws promises and then gives back units, until it has that many. If it's
// refused, it keeps what it has borrowed so far. A unit that it gives back may settle a promise to
// this same application and come straight back, but only for the other purpose.
pub fn Borrower.hold(
  self,
  count: Size,
  purpose: Purpose,
  resource: Resource,
  edit holdings: Holdings,
  edit kernel: Kernel,
) -> Progress fails Refusal {
  had = holdings.count(purpose, resource)
  for _ in had..count {
    _ = kernel.borrow_any(@app, resource)
    holdings.await_one(purpose, resource)
  }

  for _ in count..had {
    if holdings.stop_awaiting(purpose, resource) {
      kernel.withdraw(@app, resource) catch _ { panic("it has been promised all that it awaits") }
    } else {
      held = holdings.next_to_go(purpose, resource) else panic("it has more than that many")
      if write_back_of(held) is some(write_back) { return :needs_disk(write_back) }
      @give_back(resource, held, edit holdings, edit kernel)
    }
  }

  :done
}

// Chooses the unit to part with, if there's a request that it's ready to answer.
pub fn Borrower.next_to_surrender(
  self,
  resource: Resource,
  holdings: Holdings,
  kernel: Kernel,
) -> Held? {
  request = try kernel.requests(@app, resource).first()
  asked_at = request.deadline - kernel.patience
  if not @on_request.is_due(kernel.now() - asked_at) { return none }
  holdings.next_to_go(:spare, resource)
    else holdings.next_to_go(:essential, resource)
    else panic("it's only asked for what it holds")
}

// Answers the oldest request with the unit that `next_to_surrender` chose.
pub fn Borrower.surrender(
  edit self,
  resource: Resource,
  held: Held,
  edit holdings: Holdings,
  edit kernel: Kernel,
  edit log: Log,
) {
  if held.purpose is :essential {
    log.add(@app, :nothing_spare(resource))
    @essentials_lost += 1
  }

  @give_back(resource, held, edit holdings, edit kernel)
}

// The kernel counts any unit that's given back during a request as surrendered, even a hold's.
pub fn Borrower.notice_surrender(edit self) { @surrendered += 1 }

pub fn Borrower.notice_loss(edit self, resource: Resource, lost: Held, edit log: Log) {
  @repossessed += 1
  if lost.purpose is :essential {
    log.add(@app, :lost_essential(resource, lost.unit))
    @essentials_lost += 1
  }
}

fn Borrower.give_back(
  self,
  resource: Resource,
  held: Held,
  edit holdings: Holdings,
  edit kernel: Kernel,
) {
  holdings.release(resource, held)
  kernel.give_back(@app, resource, held.unit) catch _ { panic("it owns all that its records list") }
}
