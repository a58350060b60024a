// Runs the time vector. Each slot gives its owner a turn, and the vector then repeats.
//
// An application that overstays makes the whole vector late. Its later turns are shortened by as
// much, and that's what puts the vector back on time.

import ./ledger { App, Ledger, Unit }
import ./trace { Ticks, Trace, last_tick }

pub data Timing {
  turn: Ticks = 10,    // The length of a slot.
  warning: Ticks = 2,  // The running application is warned on this many of a turn's last ticks.
  grace: Ticks = 4,    // How long it may overstay before it's thrown off.
} where 1 <= warning <= turn

// Who has the processor for one tick.
pub type Activity = idle | running(App) | warned(App) | overstaying(App)

pub fn Activity.app(self) -> App? {
  match self {
    :idle => none
    :running(app) | :warned(app) | :overstaying(app) => app
  }
}

// A total of ticks that can outrun the clock, since a turn may be donated any number of times.
pub type Total = i128 where it >= 0

// One application's ticks since the kernel booted.
pub data Usage {
  given: Total = 0,      // Its own and donated turns, before any deduction.
  ran: Size = 0,         // This includes the ticks that it overstayed.
  passed_up: Total = 0,  // What was left of the turns that it ended early or donated.
  overstayed: Size = 0,
  deducted: Size = 0,
}

// The ticks that were overstayed and haven't been deducted yet.
pub fn Usage.debt(self) -> Int { @overstayed - @deducted }

pub type Processor {
  pub readonly timing: Timing,
  pub readonly usage: List<Usage> = [],
  pub readonly running: App? = none,
  pub readonly left: Size = 0,  // The ticks of this turn that are still to come.
  pub readonly is_warned: Bool = false,
  pub readonly turns: Size = 0,  // How many have begun, counting those of free slots.
  pub readonly next_slot: Unit = 0,
  donations: Size = 0,  // It limits the totals, so that they're proved not to overflow.
}
  claim if @running is some(app) { Int(app) < @usage.size }

  // These keep the totals in range. Nobody is given more than a full turn at a time.
  claim @left <= @timing.turn
  claim every usage in @usage {
    usage.given <= @most_given() and usage.overstayed <= usage.ran
  }

  // No more is deducted than was overstayed, and a debt can't pile up.
  claim every usage in @usage { 0 <= usage.debt() <= @timing.grace }

  // Nobody uses a turn while they're in debt, or reaches its end without a warning.
  claim if @running is some(app) {
    if @left > 0 { @usage[Int(app)].debt() == 0 } else { @is_warned }
  }

  // What an application has had differs from what it was given by exactly its debt.
  claim every number, usage in @usage {
    usage.ran
        + usage.passed_up
        + (if @running is some(app) and Int(app) == number { @left } else { 0 })
      == usage.given + usage.debt()
  }

pub fn Processor.new(timing: Timing) -> Processor { Processor { timing } }

pub fn Processor.admit(edit self) { @usage.push(Usage {}) }

// Decides who has the next tick, and charges it to them.
pub fn Processor.tick(edit self, slots: Ledger, edit trace: Trace) -> Activity {
  require slots.app_count() == @usage.size
  proved require @is_in_step_with(slots) and @scheduled_time() < last_tick
  proved require every usage in @usage { usage.ran < last_tick }
  claim never panics
  claim terminates
  claim follows_the_clock(old self, self, result) and charges(old self, self, result)
  claim gives_turns_to_owners(old self, self, slots) and seats_the_owner(old self, self, slots)
  claim @is_in_step_with(slots)
  claim @scheduled_time() == (old self).scheduled_time() + 1
  claim @timing == old @timing and trace.now == old trace.now

  if @left == 0 and @running is some(app) {
    edit usage = @usage[Int(app)]
    if usage.debt() < @timing.grace {
      usage.ran += 1
      usage.overstayed += 1
      return :overstaying(app)
    }

    @vacate(edit trace)
    trace.record(app, :evicted)
  }

  // A debt can swallow a turn whole, so it may take several to find a tick.
  while @left == 0 {
    decreases @usage.sum(usage => usage.overstayed - usage.deducted) + Int(@left == 0)
    invariant charges(old self, self, :idle) and @scheduled_time() == (old self).scheduled_time()
    invariant @left > 0 or @running is none
    invariant old @left == 0 or identical(self, old self)
    invariant gives_turns_to_owners(old self, self, slots) and @is_in_step_with(slots)
    invariant @left == 0 or seats_the_owner(old self, self, slots)

    prove @usage.sum(usage => usage.overstayed - usage.deducted) >= 0
    prove @turns <= @scheduled_time()
    @begin_turn(slots, edit trace)
  }

  @left -= 1
  app = @running else return :idle
  @usage[Int(app)].ran += 1
  if @left >= @timing.warning { return :running(app) }
  if not @is_warned { trace.record(app, :warned) }
  @is_warned = true
  :warned(app)
}

// Ends the running application's turn. The rest of it is idle, so that later slots keep their
// times.
pub fn Processor.end_turn(edit self, app: App, edit trace: Trace) {
  require @running == app

  @vacate(edit trace)
  trace.record(app, :yielded)
}

// Hands the rest of the running application's turn to another.
pub fn Processor.donate(edit self, from: App, to: App, edit trace: Trace) {
  require @running == from, @left > 0, Int(to) < @usage.size

  @donations = Size.of(@donations + 1) else too_many_donations()
  @vacate(edit trace)
  trace.record(from, :donated(to, @left))
  @seat(to, edit trace)
}

// At 10 ns each, that many take over 20 years.
pub fn too_many_donations() -> never { panic("there have been 2^56 donations") }

fn Processor.begin_turn(edit self, slots: Ledger, edit trace: Trace) {
  require @running is none, slots.app_count() == @usage.size

  slot = @next_slot
  @next_slot = if slot + 1 < slots.size { slot + 1 } else { 0 }
  @turns += 1
  @left = @timing.turn
  if slots.owner(slot) is some(app) {
    trace.record(app, :turn_began(slot))
    @seat(app, edit trace)
  }
}

// Gives an application what's left of this turn, less what it owes.
fn Processor.seat(edit self, app: App, edit trace: Trace) {
  require @running is none, Int(app) < @usage.size
  proved require @usage[Int(app)].given + @left <= @most_given()

  edit usage = @usage[Int(app)]
  deduction = min(usage.debt(), @left)
  usage.given += @left
  usage.deducted += deduction
  @left -= deduction
  @running = if @left > 0 { app } else { none }
  @is_warned = false
  if deduction > 0 { trace.record(app, :deducted(deduction)) }
}

// Takes the running application off the processor.
fn Processor.vacate(edit self, edit trace: Trace) {
  app = @running.take() else panic("somebody is running")
  edit usage = @usage[Int(app)]
  usage.passed_up += @left

  // It had no debt when it was seated, so all that it owes is from this turn.
  if usage.debt() > 0 { trace.record(app, :overstayed(usage.debt())) }
}

// The claims are written in these terms.

// What the time would be if every turn so far had its full length, plus the ticks that are owed.
pub spec fn Processor.scheduled_time(self) -> Int {
  @turns * @timing.turn - @left + @usage.sum(usage => usage.overstayed - usage.deducted)
}

spec fn Processor.most_given(self) -> Int { (@turns + @donations) * (1 << 32) }

// Turns are numbered from 0, and go round the slots in order.
pub spec fn Processor.is_in_step_with(self, slots: Ledger) -> Bool {
  slots.size >= 1 and @next_slot == @turns % slots.size
}

spec fn owner_of_turn(slots: Ledger, turn: Int) -> App? {
  if turn >= 0 and slots.size >= 1 { slots.owner(u32(turn % slots.size)) } else { none }
}

// Each turn that begins is given in full to its slot's owner, even one that a debt then swallows.
// Nobody is given anything else, or made to pass anything up.
pub spec fn gives_turns_to_owners(before: Processor, after: Processor, slots: Ledger) -> Bool {
  after.turns >= before.turns
    and after.usage.size == before.usage.size
    and every number, usage in before.usage {
      ticks = range_list(before.turns, after.turns).sum(turn => {
        if owner_of_turn(slots, turn) is some(app) and Int(app) == number {
          before.timing.turn
        } else {
          0
        }
      })

      after.usage[number].given == usage.given + ticks
        and after.usage[number].passed_up == usage.passed_up
    }
}

// The processor only changes hands when a turn begins, and then it goes to the slot's owner.
pub spec fn seats_the_owner(before: Processor, after: Processor, slots: Ledger) -> Bool {
  after.running
    == if after.turns == before.turns {
      before.running
    } else {
      owner_of_turn(slots, after.turns - 1)
    }
}

// The rest of a turn goes from `from` to `to`, or is idle if that's none. The recipient's debt
// comes out of it first, and nobody else gains or loses a tick.
pub spec fn hands_over(before: Processor, after: Processor, from: App, to: App?) -> Bool {
  deduction = if to is some(app) and before.usage.get(Int(app)) is some(usage) {
    min(usage.debt(), before.left)
  } else {
    0
  }

  after.turns == before.turns
    and after.left == before.left - deduction
    and after.running == (if after.left > 0 { to } else { none })
    and after.usage.size == before.usage.size
    and every number, usage in before.usage {
      receives = to is some(app) and Int(app) == number
      after.usage[number].given == usage.given + (if receives { before.left } else { 0 })
        and after.usage[number].deducted == usage.deducted + (if receives { deduction } else { 0 })
        and after.usage[number].passed_up
          == usage.passed_up + (if Int(from) == number { before.left } else { 0 })
    }
}

// Says who may have a tick, given how things stood before it.
pub spec fn follows_the_clock(before: Processor, after: Processor, activity: Activity) -> Bool {
  keeps_it = if before.running is some(app) and before.left > 0 {
    activity == :running(app) or activity == :warned(app)
  } else if before.running is some(app) and before.usage[Int(app)].debt() < before.timing.grace {
    activity == :overstaying(app)
  } else {
    activity is not :overstaying(_)
  }

  keeps_it
    and activity.app() == after.running
    and (before.left == 0 or (after.left == before.left - 1 and after.turns == before.turns))
    and (activity is :running(_))
      == (after.running is not none and after.left >= after.timing.warning)
}

// A tick is charged to the application that has it, and to no other.
pub spec fn charges(before: Processor, after: Processor, activity: Activity) -> Bool {
  after.usage.size >= before.usage.size and every number, usage in before.usage {
    has_it = activity.app() is some(app) and Int(app) == number
    after.usage[number].ran == usage.ran + Int(has_it)
      and after.usage[number].overstayed
        == usage.overstayed + Int(has_it and activity is :overstaying(_))
  }
}
