// A slow, obvious kernel that's written from the rules. It keeps no counts, and searches for
// everything.

import lender { Activity, App, Offer, Refusal, Timing, Unit }

pub data Demand { asked: App, waiter: App, deadline: Int }

pub data PlainPool {
  units: List<(Unit, App?)>,  // In the order that they last changed hands.
  minimums: List<Int> = [],
  demands: List<Demand> = [],
  writes: List<(Unit, u64)> = [],  // Those since each unit last changed hands, oldest first.
}

pub fn PlainPool.new(size: Size) -> PlainPool {
  PlainPool { units: List.filled_by(size, unit => (u32(unit), none)) }
}

pub fn PlainPool.units_of(self, owner: App?) -> List<Unit> {
  @units.filter(entry => entry.1 == owner).map(entry => entry.0)
}

pub fn PlainPool.owner(self, unit: Unit) -> App? {
  (try @units.first_where(entry => entry.0 == unit)).1
}

pub fn PlainPool.has_room_for(self, minimum: Int) -> Bool {
  @minimums.sum() + minimum <= @units.size
}

pub fn PlainPool.is_overcommitted(self) -> Bool { @minimums.sum() > @units.size }

// Says whether the open requests would take anybody below their minimum, if no promise arrived.
pub fn PlainPool.threatens_a_minimum(self) -> Bool {
  @demands.any(demand => @margin(demand.asked) < 0)
}

pub fn PlainPool.read(self, app: App, unit: Unit) -> u64? {
  if not @units_of(app).has(unit) { return none }
  if @writes.last_where(write => write.0 == unit) is some(write) { write.1 } else { 0 }
}

pub fn PlainPool.write(edit self, app: App, unit: Unit, value: u64) -> Refusal? {
  if not @units_of(app).has(unit) { return :not_owner }
  @writes.push((unit, value))
  none
}

pub fn PlainPool.borrow(edit self, app: App, unit: Unit) -> Refusal? {
  if unit >= @units.size { return :no_such_unit }
  if not @units_of(none).has(unit) { return :not_free }
  @move(unit, app)
  none
}

pub fn PlainPool.borrow_any(edit self, app: App, deadline: Size) -> Offer? {
  if @units_of(none).first() is some(unit) {
    @move(unit, app)
    return :lent(unit)
  }

  apps = List.filled_by(@minimums.size, number => App(u32(number)))
  richest = try apps.sorted_by(other => -@margin(other)).first()
  keeps = @margin(richest) - 1
  reaches = @margin(app) + @promised(app) + 1
  if keeps >= 0 and keeps >= reaches {
    @demands.push(Demand { asked: richest, waiter: app, deadline })
    return :promised(deadline)
  }

  if @units_of(app).size + @promised(app) >= @minimums[Int(app)] { return none }
  loser = apps.sorted_by(other => -(@margin(other) + @promised(other)))[0]
  @sort_demands()
  at = @demands.find_last_where(demand => demand.waiter == loser) else panic("it has no promise")
  @demands[at].waiter = app
  :promised(@demands[at].deadline)
}

pub fn PlainPool.withdraw(edit self, app: App) -> Refusal? {
  @sort_demands()
  at = @demands.find_last_where(demand => demand.waiter == app) else return :no_promise
  _ = @demands.remove(at)
  none
}

pub fn PlainPool.give_back(edit self, app: App, unit: Unit) -> Refusal? {
  if not @units_of(app).has(unit) { return :not_owner }
  @sort_demands()
  if @demands.is_empty() {
    @move(unit, none)
  } else {
    @move(unit, @demands.remove(@demands.find_where(demand => demand.asked == app) else 0).waiter)
  }

  none
}

pub fn PlainPool.tick(edit self, now: Int) {
  @sort_demands()
  due = @demands.filter(demand => demand.deadline == now)
  for demand in due { @move(@units_of(demand.asked)[0], demand.waiter) }
  @demands.retain(demand => demand.deadline != now)
}

fn PlainPool.sort_demands(edit self) {
  @demands.sort_by(demand => (demand.deadline, Int(demand.asked)))
}

// How far above its minimum an application is, less its requests and without its promises.
fn PlainPool.margin(self, app: App) -> Int {
  @units_of(app).size - @demands.count(demand => demand.asked == app) - @minimums[Int(app)]
}

fn PlainPool.promised(self, app: App) -> Int { @demands.count(demand => demand.waiter == app) }

fn PlainPool.move(edit self, unit: Unit, to: App?) {
  @units.retain(entry => entry.0 != unit)
  @units.push((unit, to))
  @writes.retain(write => write.0 != unit)
}

// It plans each turn in full, as a list of ticks, and then plays it.
pub data PlainProcessor {
  timing: Timing,
  debts: List<Int> = [],
  turns: Int = 0,
  plan: List<Activity> = [],
  holder: App? = none,
}

pub fn PlainProcessor.tick(edit self, slots: PlainPool) -> Activity {
  while @plan.is_empty() {
    @plan_turn(slots.owner(u32(@turns % slots.units.size)), @timing.turn)
    @turns += 1
  }

  activity = @plan.remove(0)
  if activity is :overstaying(app) { @debts[Int(app)] += 1 }
  activity
}

pub fn PlainProcessor.end_turn(edit self, app: App) -> Refusal? {
  if @holder != app { return :not_running }
  @plan_turn(none, @ticks_left())
  none
}

pub fn PlainProcessor.donate(edit self, from: App, to: App) -> Refusal? {
  if @holder != from { return :not_running }
  if from == to { return :own_turn }
  if @ticks_left() == 0 { return :turn_is_over }
  @plan_turn(to, @ticks_left())
  none
}

fn PlainProcessor.ticks_left(self) -> Int {
  @plan.count(activity => activity is not :overstaying(_))
}

fn PlainProcessor.plan_turn(edit self, owner: App?, length: Int) {
  @plan = List.filled(length, Activity.idle)
  @holder = none
  app = owner else return
  while @debts[Int(app)] > 0 and @plan.pop() is not none { @debts[Int(app)] -= 1 }
  if @plan.is_empty() { return }

  @holder = app
  size = @plan.size
  @plan = List.filled_by(size, at => if at < size - @timing.warning {
    :running(app)
  } else {
    :warned(app)
  })

  @plan.grow_by(@timing.grace, :overstaying(app))
}
