// Lends out the units of one resource. The kernel has a pool of time slots and a pool of pages.

import ./ledger { App, Ledger, Unit, UnitCount, max_apps }
import ./refusal { Refusal }

type Account { minimum: Size }

pub type Pool { pub readonly ledger: Ledger, accounts: List<Account>, guaranteed: Size }
  claim @accounts.size == @ledger.app_count()

  // All the minimums can be met at once.
  claim @guaranteed == @accounts.sum(account => account.minimum) and @guaranteed <= @ledger.size

pub fn Pool.new(size: UnitCount) -> Pool {
  Pool { ledger: Ledger.new(size), accounts: [], guaranteed: 0 }
}

pub fn Pool.minimum(self, app: App) -> Size { @accounts[Int(app)].minimum }

pub fn Pool.can_guarantee(self, minimum: Size) -> Bool { minimum <= @ledger.size - @guaranteed }

// Opens an account for the next application.
pub fn Pool.admit(edit self, minimum: Size) {
  require @can_guarantee(minimum), @accounts.size < max_apps

  @ledger.add_app()
  @accounts.push(Account { minimum })
  @guaranteed += minimum
}

pub fn Pool.borrow(edit self, app: App, unit: Unit) fails Refusal {
  if unit >= @ledger.size { fail :no_such_unit }
  if @ledger.owner(unit) is not none { fail :not_free }
  @ledger.transfer(unit, app)
}

pub fn Pool.borrow_any(edit self, app: App) -> Unit fails Refusal {
  unit = @ledger.oldest(none) else fail :none_to_spare
  @ledger.transfer(unit, app)
  unit
}

pub fn Pool.give_back(edit self, app: App, unit: Unit) fails Refusal {
  if @ledger.owner(unit) != app { fail :not_owner }
  @ledger.transfer(unit, none)
}
