// A teaching kernel that lends raw time slots and memory pages to applications, and leaves it to
// them to decide what they're for.
//
// Passing an App that this kernel never admitted is a bug in the caller, which `has_admitted` tests
// for.

pub module

import ./kernel/ledger
import ./kernel/pool { Account, Pool }
import ./kernel/processor { Processor }
import ./kernel/queue
import ./kernel/refusal
import ./kernel/trace { Trace }

pub type Total = processor.Total

pub type App = ledger.App
pub type Unit = ledger.Unit
pub type UnitCount = ledger.UnitCount
pub type Offer = pool.Offer
pub type Request = queue.Request
pub type Requests = queue.Requests
pub type Refusal = refusal.Refusal
pub type Ticks = trace.Ticks
pub type Timing = processor.Timing
pub type Activity = processor.Activity
pub type Usage = processor.Usage
pub type Resource = trace.Resource
pub type Tick = trace.Tick
pub type Event = trace.Event
pub type Entry = trace.Entry

// Ticking past this is a bug in the caller. At 10 ns a tick, it's over 20 years away.
pub const last_tick = trace.last_tick

// So is admitting more applications than this.
pub const max_apps = ledger.max_apps

pub data Config {
  slots: UnitCount,  // The length of the time vector.
  pages: UnitCount,
  timing: Timing = Timing {},

  // The ticks from a request to its deadline. The default allows for a round of the vector in which
  // every turn is overstayed, but not for write-backs. An application can still get no turn in
  // which to answer, if it has no slot or a debt swallows its turn. See README.md's "The patience".
  patience: Ticks? = none,
} where slots >= 1 and patience != 0

const least_default_patience = 100

fn Config.default_patience(self) -> Ticks {
  longest_round = i128(@slots) * (i128(@timing.turn) + @timing.grace)
  u32(longest_round.clamp(least_default_patience, u32.max_value()))
}

// How many slots and pages the kernel will never take from an application.
pub data Guarantee { slots: Size = 0, pages: Size = 0 }

pub type Kernel {
  pub readonly config: Config,
  pub readonly patience: Ticks,  // The one that's in force, whether or not the config gives it.
  slots: Pool,
  pages: Pool,
  processor: Processor,
  trace: Trace,
}
  claim @slots.ledger.app_count() == @pages.ledger.app_count() == @processor.usage.size
  claim @slots.ledger.size == @config.slots and @pages.ledger.size == @config.pages
  claim @pages.resource is :page
  claim @processor.timing == @config.timing and @processor.is_in_step_with(@slots.ledger)
  claim every pub method { @config == old @config and @patience == old @patience }

  // A patience that's given is used exactly. Any other lasts a round, or else as long as it can.
  claim if @config.patience is some(given) {
    @patience == given
  } else {
    @patience >= 100
      and @patience
        >= min(@config.slots * (@config.timing.turn + @config.timing.grace), u32.max_value())
  }

  // The vector is late by exactly the ticks that are owed, so a deduction makes up for its
  // overstay.
  claim @trace.now == @processor.scheduled_time() and @trace.now <= last_tick

  // Nobody has run for more ticks than there have been.
  claim every usage in @processor.usage { usage.ran <= @trace.now }

  // No request outlives its deadline, or has longer to run than the patience.
  claim @slots.is_due_after(@trace.now) and @slots.is_due_by(@trace.now + @patience)
  claim @pages.is_due_after(@trace.now) and @pages.is_due_by(@trace.now + @patience)

  // Nobody else's call can end an application's turn, give it one or touch its debt.
  claim every pub method except [tick, end_turn, donate] {
    @processor.running == old @processor.running
      and @processor.left == old @processor.left
      and @processor.turns == old @processor.turns
      and (old @processor.usage).is_prefix_of(@processor.usage)
  }

  // Only a tick passes time or charges for it.
  claim every pub method except [tick] {
    @now() == (old self).now() and processor.charges((old self).processor, @processor, :idle)
  }

  // A promise stands. The calls that are left out say how they make, keep or withdraw one.
  claim every pub method except [tick, borrow_any, withdraw, give_back] {
    every resource: Resource {
      pool.keeps_requests((old self).pool(resource), @pool(resource))
    }
  }

  // Nothing is lent unasked, and only a tick takes a unit from anybody. The calls that are left out
  // say what they move, and the two borrows only move a unit that was free.
  claim every pub method except [tick, borrow, borrow_any, give_back] {
    every resource: Resource {
      pool.moves_at_most((old self).pool(resource), @pool(resource), none)
    }
  }

  // No other call alters a guarantee, and set_guarantee says whose it does.
  claim every pub method except [set_guarantee] {
    every resource: Resource {
      pool.keeps_minimums((old self).pool(resource), @pool(resource))
    }
  }

  // A page keeps its number while it keeps its owner, and a new owner finds 0. The calls that are
  // left out say which one page they change.
  claim every pub method except [write_page, give_back] {
    pool.wipes_what_moves(old @pages, @pages)
  }

  // No other call makes a request or alters one, and borrow_any says just how it does.
  claim every pub method except [borrow_any] {
    every resource: Resource {
      pool.adds_no_requests((old self).pool(resource), @pool(resource))
    }
  }

pub fn Kernel.new(config: Config) -> Kernel {
  claim never panics
  claim terminates
  claim result.config == config and result.now() == 0
  claim result.processor.turns == 0 and result.processor.usage.is_empty()
  claim result.free(:slot) == config.slots and result.free(:page) == config.pages

  Kernel {
    config,
    patience: config.patience else config.default_patience(),
    slots: Pool.new(:slot, config.slots),
    pages: Pool.new(:page, config.pages),
    processor: Processor.new(config.timing),
    trace: Trace {},
  }
}

// Adds an application, which starts with nothing. It's refused if its guarantee doesn't fit beside
// those of the others.
pub fn Kernel.admit(edit self, guarantee: Guarantee = Guarantee {}) -> App fails Refusal {
  require @app_count() < max_apps
  claim never panics
  claim terminates
  claim succeeds
    == ((old self).has_room_for(:slot, guarantee.slots)
      and (old self).has_room_for(:page, guarantee.pages))
  claim if succeeds {
    @minimum(result, :slot) == guarantee.slots
      and @minimum(result, :page) == guarantee.pages
      and Int(result) == old @processor.usage.size
      and @processor.usage == old @processor.usage + [Usage {}]
  } else {
    identical(self, old self)
  }

  if not (@slots.can_guarantee(guarantee.slots) and @pages.can_guarantee(guarantee.pages)) {
    fail :overcommitted
  }

  app = ledger.app_at(@app_count())
  @slots.admit(guarantee.slots)
  @pages.admit(guarantee.pages)
  @processor.admit()
  app
}

// Replaces an application's guarantee at once, and lends, takes and asks for nothing. It's refused
// if it doesn't fit beside those of the others, or covers a unit that's promised to somebody else.
pub fn Kernel.set_guarantee(edit self, app: App, guarantee: Guarantee) fails Refusal {
  spec fits = (old self).has_room_to_change(app, :slot, guarantee.slots)
    and (old self).has_room_to_change(app, :page, guarantee.pages)
  spec covers_a_request = (old self).is_asked_below(app, :slot, guarantee.slots)
    or (old self).is_asked_below(app, :page, guarantee.pages)

  require @has_admitted(app)
  claim never panics
  claim terminates
  claim if not fits {
    fails :overcommitted
  } else if covers_a_request {
    fails :already_asked
  } else {
    succeeds
  }

  claim if fails { identical(self, old self) }
  claim if succeeds {
    pool.sets_minimum(old @slots, @slots, app, guarantee.slots)
      and pool.sets_minimum(old @pages, @pages, app, guarantee.pages)
  }

  // Keeping what I have, or giving some of it up, is never refused.
  claim if guarantee.slots <= (old self).minimum(app, :slot)
      and guarantee.pages <= (old self).minimum(app, :page) {
    succeeds
  }

  Guarantee { slots, pages } = guarantee
  if not (@slots.can_change_to(app, slots) and @pages.can_change_to(app, pages)) {
    fail :overcommitted
  }

  if not (@slots.can_answer_above(app, slots) and @pages.can_answer_above(app, pages)) {
    fail :already_asked
  }

  @slots.set_minimum(app, slots)
  @pages.set_minimum(app, pages)
  prove slots <= @config.slots and pages <= @config.pages
  @trace.record(app, :guaranteed(u32(slots), u32(pages)))
}

pub fn Kernel.app_count(self) -> Size { @processor.usage.size }
pub fn Kernel.has_admitted(self, app: App) -> Bool { Int(app) < @app_count() }

// Returns none if the unit is free or doesn't exist.
pub fn Kernel.owner(self, resource: Resource, unit: Unit) -> App? {
  @pool(resource).ledger.owner(unit)
}

// This is one load from a table, on a machine of any size.
pub fn Kernel.owns(self, app: App, resource: Resource, unit: Unit) -> Bool {
  claim never panics
  claim never allocates

  @owner(resource, unit) == app
}

// Returns what the page's owner last wrote since it was lent the page, or else 0. Like a write, it
// takes constant time, needs no turn and isn't traced.
pub fn Kernel.read_page(self, app: App, page: Unit) -> u64 fails Refusal {
  claim never panics
  claim terminates
  claim succeeds == @owns(app, :page, page)
  claim if succeeds { result == @pages.contents[page] }

  @pages.read(app, page)
}

pub fn Kernel.write_page(edit self, app: App, page: Unit, value: u64) fails Refusal {
  claim never panics
  claim terminates
  claim succeeds == (old self).owns(app, :page, page)
  claim if fails { identical(self, old self) }
  claim if succeeds {
    @pages.contents == (old @pages.contents).with_item_at(page, value)
  }

  claim identical(@trace, old @trace)

  @pages.write(app, page, value)
}

pub fn Kernel.held(self, app: App, resource: Resource) -> Size {
  claim result == @pool(resource).ledger.count_owned_by(app)

  @pool(resource).ledger.held(app)
}

pub fn Kernel.free(self, resource: Resource) -> Size {
  claim result == @pool(resource).ledger.count_owned_by(none)

  @pool(resource).ledger.free()
}

pub fn Kernel.minimum(self, app: App, resource: Resource) -> Size {
  @account(app, resource).minimum
}

// The requests that an application has yet to answer, oldest first. Each is for one unit. They
// aren't copied, so their `size` and `first()` take constant time.
pub fn Kernel.requests(self, app: App, resource: Resource) -> Requests {
  @account(app, resource).requests.iter()
}

// How many units are on their way to an application.
pub fn Kernel.promised(self, app: App, resource: Resource) -> Size {
  claim result == pool.promised_to(@pool(resource).accounts, Int(app))

  @account(app, resource).promised
}

// Borrows one particular unit, such as a slot at a chosen place in the vector. It has to be free.
pub fn Kernel.borrow(edit self, app: App, resource: Resource, unit: Unit) fails Refusal {
  require @has_admitted(app)
  claim never panics
  claim terminates
  claim succeeds
    == (unit < (old self).pool(resource).ledger.size and (old self).owner(resource, unit) is none)
  claim if succeeds { @owns(app, resource, unit) } else { identical(self, old self) }
  claim pool.moves_at_most((old self).pool(resource), @pool(resource), unit)
  claim @keeps_other_pool(old self, resource)

  @pool(resource).borrow(app, unit, edit @trace)
}

// Borrows whichever unit has been free for longest. If none is free, the kernel asks the
// application that's furthest above its minimum for one, and promises it to the borrower. If
// nobody can be asked, a borrower that's short of its minimum takes over another's promise.
pub fn Kernel.borrow_any(edit self, app: App, resource: Resource) -> Offer fails Refusal {
  require @has_admitted(app)
  claim never panics
  claim terminates
  claim if (old self).pool(resource).is_short(app) { succeeds }
  claim if succeeds {
    pool.makes_good((old self).pool(resource), @pool(resource), app, result, @now() + @patience)
  } else {
    identical(self, old self) and @free(resource) == 0
  }

  claim if succeeds {
    moved: Unit? = if result is :lent(unit) { unit } else { none }
    pool.moves_at_most((old self).pool(resource), @pool(resource), moved)
  }

  claim @keeps_other_pool(old self, resource)

  @pool(resource).borrow_any(app, @patience, edit @trace)
}

// Withdraws one of an application's promises, the one with the latest deadline. Whoever was asked
// for it is excused.
pub fn Kernel.withdraw(edit self, app: App, resource: Resource) fails Refusal {
  require @has_admitted(app)
  claim never panics
  claim terminates
  claim succeeds == (pool.promised_to((old self).pool(resource).accounts, Int(app)) > 0)
  claim if succeeds {
    pool.withdraws((old self).pool(resource), @pool(resource), app)
  }

  claim if fails { identical(self, old self) }
  claim @keeps_other_pool(old self, resource)

  @pool(resource).withdraw(app, edit @trace)
}

// Returns a unit of the application's own choosing. If it has been asked for one, this answers the
// oldest request.
pub fn Kernel.give_back(edit self, app: App, resource: Resource, unit: Unit) fails Refusal {
  claim never panics
  claim terminates
  claim succeeds == (old self).owns(app, resource, unit)
  claim if fails { identical(self, old self) }
  claim if succeeds {
    pool.passes_on((old self).pool(resource), @pool(resource), app, unit)
  }

  claim pool.moves_at_most((old self).pool(resource), @pool(resource), unit)
  claim @keeps_other_pool(old self, resource)

  // A page is wiped even if it comes straight back.
  claim if succeeds and resource is :page { pool.wipes(old @pages, @pages, unit) }

  @pool(resource).give_back(app, unit, edit @trace)
}

pub fn Kernel.now(self) -> Tick { @trace.now }
pub fn Kernel.usage(self, app: App) -> Usage { @processor.usage[Int(app)] }

// Starts the next tick, repossesses what's overdue, and says who has the processor. Whatever is
// called before the next `tick` happens during this one.
pub fn Kernel.tick(edit self) -> Activity {
  require @now() < last_tick
  claim never panics
  claim terminates
  claim @now() == (old self).now() + 1
  claim processor.follows_the_clock(old @processor, @processor, result)
  claim processor.charges(old @processor, @processor, result)
  claim processor.gives_turns_to_owners(old @processor, @processor, @slots.ledger)
  claim processor.seats_the_owner(old @processor, @processor, @slots.ledger)
  claim every resource: Resource {
    pool.takes_only_overdue((old self).pool(resource), @pool(resource), @now())
      and pool.closes_only_overdue((old self).pool(resource), @pool(resource), @now())
      and pool.delivers_overdue((old self).pool(resource), @pool(resource), @now())
      and pool.spares_minimums((old self).pool(resource), @pool(resource))
  }

  @trace.now += 1
  @slots.repossess_overdue(edit @trace)
  @pages.repossess_overdue(edit @trace)
  @processor.tick(@slots.ledger, edit @trace)
}

// Gives up the processor after this tick. An application that doesn't call this by the last tick of
// its turn overstays. The kernel saves nothing for it either way.
pub fn Kernel.end_turn(edit self, app: App) fails Refusal {
  claim never panics
  claim terminates
  claim succeeds == (old @processor.running == app)
  claim if succeeds { processor.hands_over(old @processor, @processor, app, none) }
  claim if fails { identical(self, old self) }

  if @processor.running != app { fail :not_running }
  @processor.end_turn(app, edit @trace)
}

// Gives the rest of this turn to another application, which needs no slot of its own. If the
// recipient has a debt, it's deducted first, and if it overstays, the debt is its own.
pub fn Kernel.donate(edit self, from: App, to: App) fails Refusal {
  require @has_admitted(to)
  claim never panics except [processor.too_many_donations]
  claim terminates
  claim succeeds == (old @processor.running == from and to != from and old @processor.left > 0)
  claim if succeeds { processor.hands_over(old @processor, @processor, from, to) }
  claim if fails { identical(self, old self) }

  if @processor.running != from { fail :not_running }
  if to == from { fail :own_turn }
  if @processor.left == 0 { fail :turn_is_over }
  @processor.donate(from, to, edit @trace)
}

// Returns what has happened since the last call, oldest first. The trace grows until it's taken.
pub fn Kernel.take_trace(edit self) -> List<Entry> { replace(edit @trace.entries, []) }

spec fn Kernel.has_room_for(self, resource: Resource, minimum: Int) -> Bool {
  @pool(resource).accounts.sum(account => account.minimum) + minimum <= @pool(resource).ledger.size
}

spec fn Kernel.has_room_to_change(self, app: App, resource: Resource, minimum: Int) -> Bool {
  @has_room_for(resource, minimum - @minimum(app, resource))
}

// The application has been asked for units, and would have fewer than `minimum` without them.
spec fn Kernel.is_asked_below(self, app: App, resource: Resource, minimum: Int) -> Bool {
  asked = @requests(app, resource).size
  asked > 0 and @held(app, resource) - asked < minimum
}

// A call about one resource leaves the other's pool exactly as it was.
spec fn Kernel.keeps_other_pool(self, before: Kernel, resource: Resource) -> Bool {
  every other: Resource {
    other == resource or identical(@pool(other), before.pool(other))
  }
}

fn Kernel.account(self, app: App, resource: Resource) -> read Account {
  @pool(resource).accounts[Int(app)]
}

fn Kernel.pool(self, resource: Resource) -> edit Pool {
  match resource {
    :slot => @slots
    :page => @pages
  }
}
