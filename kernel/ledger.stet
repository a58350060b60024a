// Records who holds each unit of one resource, where a unit is a time slot or a page.
//
// One table gives each unit's holder, so a check is a single load. Each holder's units are also
// linked in a ring, in the order they arrived, so finding a free unit or a victim needs no search.

// An application, numbered from 0 in the order of admission.
pub type App = distinct u32

// The application at that position in a list with an item for each. `Int(app)` is the reverse.
pub fn app_at(number: Int) -> App {
  require 0 <= number <= u32.max_value()

  App(u32(number))
}

// The number of a time slot or a page.
pub type Unit = u32

// The units and the holders share one space of 32-bit links, and each gets half of it.
pub type UnitCount = Int where 0 <= it <= 1 << 31
pub const max_apps = (1 << 31) - 1

// Holder 0 has the free units, and holder n + 1 is application n.
const nobody: u32 = 0

data Link { before: u32, after: u32 }

// A unit ranks above whatever is before it in its ring.
spec data Rank { value: Int }

// `holders` and `links` have an entry for each unit, and then one for each holder, which is where
// its ring starts and ends.
pub type Ledger {
  pub readonly size: UnitCount,
  holders: List<u32>,
  links: List<Link>,
  counts: List<Size>,
  ranks: ProofOnly<List<Rank>>,
  top_rank: ProofOnly<Rank>,
}
  claim 1 <= @counts.size <= max_apps + 1
  claim @holders.size == @size + @counts.size and @links.size == @holders.size
  claim every holder in @holders { holder < @counts.size }
  claim every holder in 0..@counts.size { @holders[@size + holder] == holder }
  claim forms_rings(@links, @holders)

  // Ranks can't rise all the way round, so no units form a ring that's cut off from their holder.
  claim @ranks.size == @links.size and every rank in @ranks { 0 <= rank.value <= @top_rank.value }
  claim every unit in 0..@size { @ranks[@links[unit].before].value < @ranks[unit].value }

  // Each count is true, and no unit is left out of the counts or counted twice.
  claim every holder, count in @counts { count == @holders[..@size].count(each => each == holder) }
  claim @counts.sum() == @size

// Every link has one that leads back, and none leaves its holder's ring.
spec fn forms_rings(links: [Link], holders: [u32]) -> Bool {
  links.size == holders.size and every at, link in links {
    link.before < links.size
      and links[link.before].after == at
      and link.after < links.size
      and links[link.after].before == at
      and holders[link.after] == holders[at]
  }
}

// Makes a ledger in which every unit is free.
pub fn Ledger.new(size: UnitCount) -> Ledger {
  claim result.size == size and result.app_count() == 0 and result.free() == size

  links = List.filled_by(size + 1, at => Link {
    before: u32(if at == 0 { size } else { at - 1 }),
    after: u32(if at == size { 0 } else { at + 1 }),
  })

  Ledger {
    size,
    holders: List.filled(size + 1, nobody),
    links,
    counts: [size],
    ranks: proof_only(
      range_list(0, size + 1).map(at => Rank { value: if at == size { 0 } else { at + 1 } })
    ),
    top_rank: proof_only(Rank { value: size }),
  }
}

pub fn Ledger.app_count(self) -> Int { @counts.size - 1 }

// Adds the next application, which holds nothing.
pub fn Ledger.add_app(edit self) {
  require @app_count() < max_apps
  claim @size == old @size and @counts == old @counts + [0]
  claim every unit: Unit { @owner(unit) == (old self).owner(unit) }

  head = u32(@links.size)
  @holders.push(u32(@counts.size))
  @links.push(Link { before: head, after: head })
  @counts.push(0)
  @ranks = proof_only(@ranks + [Rank { value: 0 }])
}

// Returns none if the unit is free or doesn't exist.
pub fn Ledger.owner(self, unit: Unit) -> App? {
  claim if result is some(app) { unit < @size and Int(app) < @app_count() }

  if unit >= @size or @holders[unit] == nobody { none } else { App(@holders[unit] - 1) }
}

pub fn Ledger.held(self, app: App) -> Size {
  require Int(app) < @app_count()
  claim never panics

  @counts[holder_of(app)]
}

pub fn Ledger.free(self) -> Size { @counts[nobody] }

// Returns the unit that `owner` has had for longest. For none, it's the one that's been free
// longest.
pub fn Ledger.oldest(self, owner: App?) -> Unit? {
  require holder_of(owner) < @counts.size
  claim if result is some(unit) { unit < @size and @owner(unit) == owner }
  claim (result is none) == (@counts[holder_of(owner)] == 0)

  prove every unit in 0..@size { @links[@size + @holders[unit]].after < @size } by {
    ring_reaches_holder(self, unit)
  }

  first = @links[@size + holder_of(owner)].after
  if first < @size { first } else { none }
}

// Gives a unit to an application as its newest, or frees it if `to` is none.
pub fn Ledger.transfer(edit self, unit: Unit, to: App?) {
  require unit < @size, holder_of(to) < @counts.size
  claim @size == old @size and @app_count() == (old self).app_count()
  claim @owner(unit) == to and dates_one_move(old self, self, unit)
  claim every other: Unit { other == unit or @owner(other) == (old self).owner(other) }
  claim every holder, count in @counts {
    count
      == (old @counts)[holder]
        + Int(holder == holder_of(to))
        - Int(holder == holder_of((old self).owner(unit)))
  }

  Link { before, after } = @links[unit]
  @links[before].after = after
  @links[after].before = before
  @counts[@holders[unit]] -= 1

  holder = holder_of(to)
  head = u32(@size + holder)
  newest = @links[head].before
  @links[unit] = Link { before: newest, after: head }
  @links[newest].after = unit
  @links[head].before = unit
  @holders[unit] = u32(holder)
  @counts[holder] += 1
  @top_rank = proof_only(Rank { value: @top_rank.value + 1 })
  @ranks = proof_only(@ranks.with_item_at(unit, @top_rank))
}

// The ledger's own time, which each transfer adds 1 to.
pub spec fn Ledger.moves(self) -> Int { @top_rank.value }

// The time at which a unit came to its holder.
pub spec fn Ledger.arrival(self, unit: Int) -> Int {
  if @ranks.get(unit) is some(rank) { rank.value } else { 0 }
}

// The application has had the unit since that time or earlier.
pub spec fn Ledger.has_had(self, app: App, unit: Int, time: Int) -> Bool {
  0 <= unit < @size and @owner(u32(unit)) == app and @arrival(unit) <= time
}

pub spec fn Ledger.held_since(self, app: App, time: Int) -> Int {
  range_list(0, @size).count(unit => @has_had(app, unit, time))
}

pub spec fn dates_one_move(before: Ledger, after: Ledger, moved: Unit) -> Bool {
  after.moves() == before.moves() + 1 and every unit in 0..before.size {
    after.arrival(unit) == if unit == moved { after.moves() } else { before.arrival(unit) }
  }
}

pub proof fn oldest_came_first(ledger: Ledger, app: App, oldest: Unit, time: Int) {
  require Int(app) < ledger.app_count(), ledger.oldest(app) == oldest
  require ledger.held_since(app, time) > 0
  claim ledger.arrival(oldest) <= time

  prove every unit in 0..ledger.size {
    ledger.owner(u32(unit)) != app or ledger.arrival(oldest) <= ledger.arrival(unit)
  } by {
    ring_reaches_holder(ledger, unit)
  }
}

// Counts by asking for each unit's owner in turn. For none, it counts the free units.
pub spec fn Ledger.count_owned_by(self, owner: App?) -> Int {
  claim if holder_of(owner) < @counts.size { result == @counts[holder_of(owner)] }

  prove range_list(0, @size).map(unit => @holders[unit]) == @holders[..@size]

  range_list(0, @size).count(unit => @owner(u32(unit)) == owner)
}

// Amounts that are each within an application's holding add up to no more than the whole ledger.
pub proof fn shares_fit(ledger: Ledger, shares: [Int]) {
  require shares.size == ledger.app_count()
  require every number, share in shares { share <= ledger.held(app_at(number)) }
  claim shares.sum() <= ledger.size

  prove every done in 0..=shares.size { shares[..done].sum() <= ledger.counts[..done + 1].sum() }
}

// The applications between them hold every unit that isn't free.
pub proof fn holdings_add_up(ledger: Ledger) {
  claim range_list(0, ledger.app_count()).sum(number => ledger.held(app_at(number)))
    == ledger.size - ledger.free()

  held = range_list(0, ledger.app_count()).map(number => ledger.held(app_at(number)))
  prove ledger.counts == [ledger.free()] + held
}

// Walking back from a unit leads to its holder's entry, so that holder's ring isn't empty.
proof fn ring_reaches_holder(ledger: Ledger, unit: Int) {
  require 0 <= unit < ledger.size
  decreases ledger.ranks[unit].value
  claim ledger.links[ledger.size + ledger.holders[unit]].after < ledger.size
  claim ledger.arrival(ledger.links[ledger.size + ledger.holders[unit]].after)
    <= ledger.arrival(unit)

  before = ledger.links[unit].before
  if before < ledger.size { ring_reaches_holder(ledger, before) }
}

fn holder_of(owner: App?) -> Int {
  if owner is some(app) { Int(app) + 1 } else { nobody }
}
