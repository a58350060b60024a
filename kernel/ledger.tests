fn ledger_for(apps: Int, size: UnitCount) -> Ledger {
  var ledger = Ledger.new(size)
  for _ in 0..apps { ledger.add_app() }
  ledger
}

test "free units are offered in order, and a freed one goes last" {
  var ledger = ledger_for(1, 2)
  expect ledger.oldest(none) == 0
  ledger.transfer(0, App(0))
  expect ledger.owner(0) == App(0) and ledger.owner(1) is none and ledger.owner(2) is none
  ledger.transfer(0, none)
  expect ledger.oldest(none) == 1 and ledger.oldest(App(0)) is none
}

test "a ledger may have no units" {
  ledger = ledger_for(1, 0)
  expect ledger.oldest(none) is none and ledger.owner(0) is none and ledger.free() == 0
}

type FewUnits = u32 where it < 5
type FewApps = u32 where it < 3

test "a ledger agrees with a list of units in order of arrival" (
  moves: List<(FewUnits, FewApps?)>,
) {
  var ledger = ledger_for(3, 5)
  var model: List<(Unit, App?)> = [(0, none), (1, none), (2, none), (3, none), (4, none)]
  owners: List<App?> = [none, App(0), App(1), App(2)]
  for (unit, number) in moves {
    to = number.map(n => App(n))
    ledger.transfer(unit, to)
    model.retain(entry => entry.0 != unit)
    model.push((unit, to))

    for (listed, owner) in model { expect ledger.owner(listed) == owner }
    for owner in owners {
      units = model.filter(entry => entry.1 == owner).map(entry => entry.0)
      expect ledger.oldest(owner) == units.first()
      expect units.size == if owner is some(app) { ledger.held(app) } else { ledger.free() }
    }
  }
}
