// Lends out the units of one resource, and gets them back when they run short. The kernel has a
// pool of time slots and a pool of pages.
//
// A request doesn't name a unit. The application that's asked chooses one, and the kernel only
// chooses for it once the deadline has come.

part pool_terms, pool_lemmas

import ./ledger { App, Ledger, Unit, UnitCount, app_at, max_apps }
import ./queue { Queue, Request }
import ./refusal { Refusal }
import ./trace { Resource, Tick, Ticks, Trace, last_tick }

// A unit now, or the tick by which one will arrive.
pub type Offer = lent(Unit) | promised(Tick)

// A request as its waiter sees it: whose it is to answer, and by when.
data Promise { giver: Size, deadline: Tick }

pub type Account {
  pub readonly minimum: Size,
  pub readonly requests: Queue = Queue.new(),  // Those it has yet to answer, oldest first.
  pub readonly promised: Size = 0,  // How many of the others' requests it's the waiter of.
}

pub type Pool {
  pub readonly resource: Resource,
  pub readonly ledger: Ledger,
  pub readonly contents: List<u64>,  // The number in each page. It's empty for slots.
  pub readonly accounts: List<Account> = [],
  guaranteed: Size = 0,
  open_requests: Size = 0,
  alarm: Tick? = none,  // No deadline is earlier, so most ticks needn't look at the accounts.
}
  claim @accounts.size == @ledger.app_count()

  // A free page has nothing in it for its next owner to find.
  claim @contents.size == if @resource is :page { @ledger.size } else { 0 }
  claim every page, value in @contents { value == 0 or @ledger.owner(u32(page)) is not none }

  // All the minimums can be met at once.
  claim @guaranteed == @accounts.sum(account => account.minimum) and @guaranteed <= @ledger.size

  // An application is only ever asked for what it holds above its minimum.
  claim every number, account in @accounts {
    account.requests.size == 0
      or @ledger.held(app_at(number)) - account.requests.size >= account.minimum
  }

  // A request is always on behalf of some other application, and the counts of them are true.
  claim every number, account in @accounts {
    every request in account.requests.items() {
      Int(request.waiter) < @accounts.size and Int(request.waiter) != number
    }
  }

  claim @open_requests == @accounts.sum(account => account.requests.size)
  claim @open_requests == @accounts.sum(account => account.promised)
  claim every number, account in @accounts { account.promised == promised_to(@accounts, number) }

  // Nobody is kept waiting, or has to give anything up, while a unit is free.
  claim @open_requests == 0 or @ledger.free() == 0

  // The oldest request is the first to fall due, and the alarm rings no later than any deadline.
  claim every account in @accounts { is_in_deadline_order(account.requests.items()) }
  claim every account in @accounts {
    every request in account.requests.items() {
      @alarm is some(alarm) and alarm <= request.deadline
    }
  }

pub fn Pool.new(resource: Resource, size: UnitCount) -> Pool {
  claim result.ledger.free() == size and result.accounts.is_empty()
  claim result.resource == resource

  contents = List.filled(if resource is :page { size } else { 0 }, u64(0))
  Pool { resource, ledger: Ledger.new(size), contents }
}

pub fn Pool.can_guarantee(self, minimum: Size) -> Bool { minimum <= @ledger.size - @guaranteed }

// Opens an account for the next application.
pub fn Pool.admit(edit self, minimum: Size) {
  require @can_guarantee(minimum), @accounts.size < max_apps

  @ledger.add_app()
  @accounts.push(Account { minimum })
  @guaranteed += minimum
}

// Says whether a minimum would fit beside the others, in place of the application's own.
pub fn Pool.can_change_to(self, app: App, minimum: Size) -> Bool {
  minimum - @accounts[Int(app)].minimum <= @ledger.size - @guaranteed
}

// Says whether it could answer its requests and still have that many. Its promises don't count,
// since they may come later or be withdrawn.
pub fn Pool.can_answer_above(self, app: App, minimum: Size) -> Bool {
  asked = @accounts[Int(app)].requests.size
  asked == 0 or @ledger.held(app) - asked >= minimum
}

pub fn Pool.set_minimum(edit self, app: App, minimum: Size) {
  proved require Int(app) < @accounts.size
  proved require @can_change_to(app, minimum) and @can_answer_above(app, minimum)

  @guaranteed += minimum - @accounts[Int(app)].minimum
  @accounts[Int(app)].minimum = minimum
}

pub fn Pool.read(self, app: App, page: Unit) -> u64 fails Refusal {
  if @ledger.owner(page) != app { fail :not_owner }
  @contents[page]
}

pub fn Pool.write(edit self, app: App, page: Unit, value: u64) fails Refusal {
  if @ledger.owner(page) != app { fail :not_owner }
  @contents[page] = value
}

pub fn Pool.borrow(edit self, app: App, unit: Unit, edit trace: Trace) fails Refusal {
  if unit >= @ledger.size { fail :no_such_unit }
  if @ledger.owner(unit) is not none { fail :not_free }
  @ledger.transfer(unit, app)
  trace.record(app, :lent(@resource, unit))
}

pub fn Pool.borrow_any(edit self, app: App, patience: Ticks, edit trace: Trace) -> Offer
    fails Refusal {
  require Int(app) < @accounts.size
  proved require @is_due_by(trace.now + patience) and trace.now <= last_tick
  claim never panics
  claim @is_due_by(trace.now + patience)
  claim if succeeds {
    makes_good(old self, self, app, result, trace.now + patience)
  }

  claim if fails {
    identical(self, old self) and @ledger.free() == 0 and not @is_short(app)
  }

  claim @contents == old @contents
  claim takes_nothing(old self, self)
    and spares_minimums(old self, self)
    and keeps_minimums(old self, self)
  claim if (old self).is_due_after(trace.now) and patience >= 1 { @is_due_after(trace.now) }
  claim trace.now == old trace.now

  if @ledger.oldest(none) is some(unit) {
    @borrow(app, unit, edit trace)
    return :lent(unit)
  }

  asked = @whom_to_ask(app) else {
    if @margin_with_promises(app) >= 0 { fail :none_to_spare }
    return :promised(@take_over(app, edit trace))
  }

  proof counts_are_small(self, Int(app))
  request = Request { waiter: app, deadline: trace.now + patience }
  @accounts[Int(asked)].requests.push_back(request)
  @accounts[Int(app)].promised += 1
  @open_requests += 1
  @alarm = min(@alarm else request.deadline, request.deadline)
  trace.record(asked, :asked(@resource, app, request.deadline))
  :promised(request.deadline)
}

// Closes the request behind an application's latest promise, and moves no unit.
pub fn Pool.withdraw(edit self, app: App, edit trace: Trace) fails Refusal {
  require Int(app) < @accounts.size
  claim never panics
  claim fails == ((old @accounts)[Int(app)].promised == 0)
  claim if succeeds {
    withdraws(old self, self, app)
  } else {
    identical(self, old self) and identical(trace, old trace)
  }

  claim identical(@ledger, old @ledger)
    and adds_no_requests(old self, self)
    and keeps_minimums(old self, self)
  claim trace.now == old trace.now

  if @accounts[Int(app)].promised == 0 { fail :no_promise }
  @update_indexes()
  Promise { giver, deadline } = @latest_promise(app) else panic("each promise has a request")
  @accounts[giver].requests.remove_newest(app)
  @accounts[Int(app)].promised -= 1
  @open_requests -= 1
  trace.record(app, :withdrew(@resource, deadline))
  trace.record(app_at(giver), :released(@resource, app, deadline))
}

pub fn Pool.give_back(edit self, app: App, unit: Unit, edit trace: Trace) fails Refusal {
  claim fails == ((old self).ledger.owner(unit) != app)
  claim if fails { identical(self, old self) and identical(trace, old trace) }
  claim if succeeds { passes_on(old self, self, app, unit) }
  claim moves_at_most(old self, self, unit)
  claim if succeeds { wipes(old self, self, unit) }
  claim adds_no_requests(old self, self) and keeps_minimums(old self, self)
  claim trace.now == old trace.now

  if @ledger.owner(unit) != app { fail :not_owner }
  if not @accounts[Int(app)].requests.is_empty() {
    trace.record(app, :surrendered(@resource, unit))
    @settle(app, unit, edit trace)
    return
  }

  trace.record(app, :gave_back(@resource, unit))
  if @most_pressed() is some(asked) {
    // If the unit were left free, another would later be taken by force for no reason.
    trace.record(asked, :excused(@resource))
    @settle(asked, unit, edit trace)
  } else {
    @wipe(unit)
    @ledger.transfer(unit, none)
  }
}

// Takes a unit for each request whose deadline has come.
pub fn Pool.repossess_overdue(edit self, edit trace: Trace) {
  claim takes_only_overdue(old self, self, trace.now) and spares_minimums(old self, self)
  claim closes_only_overdue(old self, self, trace.now) and @is_due_after(trace.now)
  claim delivers_overdue(old self, self, trace.now) and wipes_what_moves(old self, self)
  claim adds_no_requests(old self, self) and keeps_minimums(old self, self)
  claim trace.now == old trace.now

  if not (@alarm is some(alarm) and alarm <= trace.now) { return }

  for number in 0..@accounts.size {
    invariant has_repossessed(old self, self, trace.now, number) and trace.now == old trace.now
    invariant only_takes_old_units(old self, self)

    app = app_at(number)
    while @next_deadline(app) is some(deadline) and deadline <= trace.now {
      decreases @accounts[number].requests.size
      invariant has_repossessed(old self, self, trace.now, number) and trace.now == old trace.now

      // The kernel can't tell what a unit is for, so it may well take the one that matters most.
      unit = @ledger.oldest(app) else panic("nobody is asked for more than they hold")
      trace.record(app, :repossessed(@resource, unit))
      spec middle = self
      proof ledger.oldest_came_first(@ledger, app, unit, (old self).ledger.moves())
      @settle(app, unit, edit trace)
      proof one_more_is_overdue(old self, middle, self, number, unit, trace.now)
      proof one_more_old_unit_goes(old self, middle, self, number, unit)
    }
  }

  @alarm = if @most_pressed() is some(app) { @next_deadline(app) } else { none }
  proof nothing_to_settle(self, trace.now)
}

fn Pool.next_deadline(self, app: App) -> Tick? { @accounts[Int(app)].requests.first()?.deadline }

// Closes the oldest request that `asked` has, by lending `unit` to its waiter.
fn Pool.settle(edit self, asked: App, unit: Unit, edit trace: Trace) {
  proved require Int(asked) < @accounts.size and @accounts[Int(asked)].requests.size > 0
  proved require @ledger.owner(unit) is some(owner)
    and (owner == asked or @accounts[Int(owner)].requests.size == 0)
  claim settles(old self, self, Int(asked), unit)
  claim moves_at_most(old self, self, unit) and costs_only_its_owner(old self, self, unit)
  claim wipes(old self, self, unit) and ledger.dates_one_move(old @ledger, @ledger, unit)
  claim if (old self).ledger.owner(unit) == asked
      and (old @accounts)[Int(asked)].requests.items()[0].deadline <= trace.now {
    every number in 0..@accounts.size {
      @once_settled(number, trace.now) == (old self).once_settled(number, trace.now)
    }
  }

  @wipe(unit)
  request = @accounts[Int(asked)].requests.pop_front() else panic("it has been asked")
  prove @accounts[Int(asked)].requests.items() == (old @accounts)[Int(asked)].requests.items()[1..]
  prove is_in_deadline_order(@accounts[Int(asked)].requests.items())
  @accounts[Int(request.waiter)].promised -= 1
  @open_requests -= 1
  prove every number in 0..@accounts.size {
    due_to(@accounts, number, trace.now)
      == due_to(old @accounts, number, trace.now)
        - Int(Int(request.waiter) == number and request.deadline <= trace.now)
  }

  @ledger.transfer(unit, request.waiter)
  trace.record(request.waiter, :lent(@resource, unit))
}

// A page is wiped as it leaves its owner, so a free one is ready to be lent.
fn Pool.wipe(edit self, unit: Unit) {
  if @resource is :page { @contents[unit] = 0 }
}

// Makes `taker` the waiter of a request that's already open, and returns its deadline.
fn Pool.take_over(edit self, taker: App, edit trace: Trace) -> Tick {
  proved require Int(taker) < @accounts.size and @is_short(taker)
  proved require @ledger.free() == 0 and @is_all_asked_for()
  claim never panics
  claim takes_over(old self, self, Request { waiter: taker, deadline: result })
  claim identical(@ledger, old @ledger) and keeps_minimums(old self, self)
  claim trace.now == old trace.now

  loser = @best_off()
  proof somebody_has_a_margin(self, taker)
  prove @margin_with_promises(loser) > 0 and @accounts[Int(loser)].promised > 0
  @update_indexes()
  Promise { giver, deadline } = @latest_promise(loser) else panic("all of its margin is promised")
  proof counts_are_small(self, Int(taker))
  @accounts[giver].requests.hand_over_newest(loser, taker)
  @accounts[Int(loser)].promised -= 1
  @accounts[Int(taker)].promised += 1
  trace.record(loser, :lost_promise(@resource, taker, deadline))
  deadline
}

// How far above its minimum an application will be once it has answered its requests.
fn Pool.margin(self, app: App) -> Int {
  require Int(app) < @accounts.size
  claim never panics

  account = @accounts[Int(app)]
  @ledger.held(app) - account.requests.size - account.minimum
}

// How far above its minimum it will be once its promises have arrived too.
fn Pool.margin_with_promises(self, app: App) -> Int {
  require Int(app) < @accounts.size
  claim never panics

  @margin(app) + @accounts[Int(app)].promised
}

// Chooses the application with the greatest margin. It must be left no worse off than the borrower
// becomes, or the two would ask each other for the same unit forever.
fn Pool.whom_to_ask(self, borrower: App) -> App? {
  claim if result is some(app) {
    Int(app) < @accounts.size and @margin(app) > 0 and app != borrower
  } else {
    @margin_with_promises(borrower) >= 0 or @is_all_asked_for()
  }

  var richest: App? = none
  var most = max(0, @margin_with_promises(borrower) + 1)
  for number in 0..@accounts.size {
    invariant most >= 0 and most > @margin(borrower)
    invariant if richest is some(app) {
      Int(app) < number and @margin(app) > 0 and app != borrower
    } else {
      most == max(0, @margin_with_promises(borrower) + 1)
        and every earlier in 0..number { @margin(app_at(earlier)) <= most }
    }

    app = app_at(number)
    if @margin(app) > most { (richest, most) = (app, @margin(app)) }
  }

  richest
}

// Returns the application with the greatest margin once promises count, or the first admitted of
// those that tie.
fn Pool.best_off(self) -> App {
  require @accounts.size > 0
  claim Int(result) < @accounts.size
  claim every number in 0..@accounts.size {
    @margin_with_promises(app_at(number)) <= @margin_with_promises(result)
  }

  var best = App(0)
  for number in 1..@accounts.size {
    app = app_at(number)
    if @margin_with_promises(app) > @margin_with_promises(best) { best = app }
  }

  best
}

fn Pool.update_indexes(edit self) {
  claim never panics
  claim terminates
  claim differs_only_in_indexes(old self, self)
  claim every account in @accounts { account.requests.is_indexed() }

  for number in 0..@accounts.size {
    invariant differs_only_in_indexes(old self, self)

    @accounts[number].requests.update_index()
  }
}

// Finds an application's promise with the latest deadline. Of several, it's the one that would be
// repossessed last.
fn Pool.latest_promise(self, waiter: App) -> Promise? {
  proved require every account in @accounts { account.requests.is_indexed() }
  claim never panics
  claim terminates
  claim if result is some(promise) {
    @is_newest_request(promise, waiter) and is_promised_by(@accounts, waiter, promise.deadline)
  } else {
    promised_to(@accounts, Int(waiter)) == 0
  }

  var latest: Promise? = none
  for giver, account in @accounts {
    invariant if latest is some(promise) {
      @is_newest_request(promise, waiter)
    } else {
      promised_to(@accounts[..giver], Int(waiter)) == 0
    }

    invariant is_promised_by(@accounts[..giver], waiter, latest?.deadline else 0)

    request = account.requests.newest_for(waiter) else continue
    if request.deadline >= (latest?.deadline else 0) {
      latest = Promise { giver, deadline: request.deadline }
    }
  }

  latest
}

// Returns the application whose deadline is nearest, if any has been asked.
fn Pool.most_pressed(self) -> App? {
  claim if result is some(app) {
    Int(app) < @accounts.size and is_most_pressed(@accounts, Int(app), @accounts.size)
  } else {
    @open_requests == 0 and every account in @accounts { account.requests.size == 0 }
  }

  if @open_requests == 0 { return none }

  var pressed: App? = none
  var nearest = Int.max_value()
  for number, account in @accounts {
    invariant if pressed is some(app) {
      Int(app) < number
        and is_most_pressed(@accounts, Int(app), number)
        and nearest == @accounts[Int(app)].requests.items()[0].deadline
    } else {
      nearest == Int.max_value()
        and every earlier in 0..number { @accounts[earlier].requests.size == 0 }
    }

    if account.requests.first() is some(request) and request.deadline < nearest {
      (pressed, nearest) = (app_at(number), request.deadline)
    }
  }

  pressed
}
