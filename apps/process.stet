// Plays one script, using only the calls that the kernel offers to everybody.

import ../lender { Activity, App, Entry, Kernel, Refusal, Resource, Unit }
import ./holdings { Holdings, Purpose }
import ./log { Log }
import ./pager { Block, Frame, Pager }
import ./script { Script }

// How an application has fared. Work is counted in ticks.
pub data Outcome {
  saved_work: Size = 0,
  unsaved_work: Size = 0,
  lost_work: Size = 0,
  evictions: Size = 0,
  surrendered: Size = 0,  // This and the next two count slots and pages together.
  repossessed: Size = 0,
  essentials_lost: Size = 0,  // Whether they were surrendered or repossessed.
  reads: Size = 0,
  updates: Size = 0,
  faults: Size = 0,
  disk_ticks: Size = 0,
  updates_lost: Size = 0,
}

type Direction = load | write_back

// A block on its way between the disk and a page.
data Transfer { kind: Direction, block: Block, page: Unit, ticks: Size = 0 }

pub type Process {
  app: App,
  pub readonly script: Script,
  pub readonly outcome: Outcome = Outcome {},
  slots: Holdings = Holdings.new(),
  pages: Holdings = Holdings.new(),  // The empty ones, and those that it awaits.
  pub readonly pager: Pager,
  transfer: Transfer? = none,  // One that has had a tick, and needs more.
  step: Size = 0,
  ticks_into_step: Size = 0,
  ticks_into_save: Size = 0,
  ticks_since_warning: Size = 0,
}

pub fn Process.new(app: App, take script: Script) -> Process {
  Process { app, pager: Pager.new(script.policy), script }
}

// Borrows a particular slot, unless it already has it.
pub fn Process.claim_slot(edit self, slot: Unit, edit kernel: Kernel) fails Refusal {
  if kernel.owns(@app, :slot, slot) { return }
  kernel.borrow(@app, :slot, slot)
  @slots.await_one(:essential)
}

// Surrenders a unit for one request that it's ready to answer. Returns false if there's none, or if
// the answer has to wait for the disk.
pub fn Process.answer_request(edit self, edit kernel: Kernel, edit log: Log) -> Bool {
  for resource in Resource.all {
    purpose = @purpose_to_surrender(resource, kernel) else continue
    if resource is :page and @is_transferring_choice(purpose) { continue }
    if @write_back_before_release(purpose, resource) is not none { continue }

    if purpose is :essential {
      log.add(@app, :nothing_spare(resource), edit kernel)
      @outcome.essentials_lost += 1
    }

    @release(purpose, resource, edit kernel)
    return true
  }

  false
}

// Uses one tick of the processor. `apps` finds the recipient of a donation.
pub fn Process.run(
  edit self,
  activity: Activity,
  edit kernel: Kernel,
  apps: Map<Text, App>,
  edit log: Log,
) {
  is_heeding = @is_heeding(activity)
  if activity is not :running(_) { @ticks_since_warning += 1 }

  // An end_turn does just what a warning wants, so it's only put off during a transfer.
  if is_heeding and (@script.steps[@step] is not :end_turn or @transfer is not none) {
    if @save(edit kernel, edit log) { @end_turn(edit kernel) }
    return
  }

  if not is_heeding and @transfer_before_step(kernel) is some(transfer) {
    @advance(transfer, edit kernel, edit log)
    return
  }

  match @script.steps[@step] {
    :work(effort) => {
      @outcome.unsaved_work += 1
      @ticks_into_step += 1
      if @ticks_into_step < effort { return }
    }
    :hold(count, purpose, resource) => {
      if @cut_down(count, purpose, resource, edit kernel) is some(write_back) {
        @advance(write_back, edit kernel, edit log)
        return
      }

      @top_up(count, purpose, resource, edit kernel) catch refusal {
        log.add(@app, :refused(refusal), edit kernel)
      }
    }
    :claim_slot(slot) => @claim_slot(slot, edit kernel) catch refusal {
      log.add(@app, :refused(refusal), edit kernel)
    }
    :set_guarantee(guarantee) => kernel.set_guarantee(@app, guarantee) catch refusal {
      log.add(@app, :refused(refusal), edit kernel)
    }
    :donate(name) => {
      recipient = apps.get(name) else panic("the names were checked at boot")
      if not @save(edit kernel, edit log) { return }
      kernel.donate(@app, recipient) catch refusal {
        log.add(@app, :refused(refusal), edit kernel)
        @end_turn(edit kernel)
      }
    }
    :end_turn => {
      if not @save(edit kernel, edit log) { return }
      @end_turn(edit kernel)
    }
    :read(block) => if not @access(block, is_update: false, edit kernel, edit log) { return }
    :update(block) => if not @access(block, is_update: true, edit kernel, edit log) { return }
    :flush => if @pager.lowest_updated() is some(frame) {
      @advance(write_back_of(frame), edit kernel, edit log)
      return
    }
  }

  @ticks_into_step = 0
  @step = if @step + 1 < @script.steps.size { @step + 1 } else { 0 }
}

// Learns of something that the kernel did to this application.
pub fn Process.notice(edit self, entry: Entry, edit kernel: Kernel, edit log: Log) {
  match entry.event {
    :lent(resource, unit) => @holdings(resource).receive(unit)
    :surrendered(_, _) => @outcome.surrendered += 1
    :repossessed(resource, unit) => {
      @outcome.repossessed += 1
      purpose = match resource {
        :slot => @slots.take_oldest(unit)
        :page => @lose_page(unit, edit kernel, edit log)
      }

      if purpose is :essential {
        @outcome.essentials_lost += 1
        log.add(@app, :lost_essential(resource, unit), edit kernel)
      }
    }
    :lost_promise(resource, _, _) => @holdings(resource).lose_promise()
    :warned => @ticks_since_warning = 0
    :evicted => {
      lost = replace(edit @outcome.unsaved_work, 0)
      @outcome.lost_work += lost
      @outcome.evictions += 1
      @ticks_into_save = 0
      if lost > 0 { log.add(@app, :lost_work(lost), edit kernel) }
    }
    else => {}
  }
}

// Says whether it wants to save and end its turn on this tick.
fn Process.is_heeding(self, activity: Activity) -> Bool {
  activity is not :running(_) and @script.on_warning.is_due(@ticks_since_warning)
}

// Says which kind of unit has to go, if there's a request that it's ready to answer.
fn Process.purpose_to_surrender(self, resource: Resource, kernel: Kernel) -> Purpose? {
  request = try kernel.requests(@app, resource).first()
  asked_at = request.deadline - kernel.patience
  if not @script.on_request.is_due(kernel.now() - asked_at) { return none }
  has_spare =
    @holdings(resource).has_unit(:spare) or (resource is :page and @pager.count(:spare) > 0)
  if has_spare { :spare } else { :essential }
}

// Returns the transfer that's under way, or else the write-back that a request is waiting for.
fn Process.transfer_before_step(self, kernel: Kernel) -> Transfer? {
  @transfer else @write_back_before_release(try @purpose_to_surrender(:page, kernel), :page)
}

// Spends this tick on a read or an update, or on getting its block. Says whether the step is over.
fn Process.access(
  edit self,
  block: Block,
  is_update: Bool,
  edit kernel: Kernel,
  edit log: Log,
) -> Bool {
  page = @pager.page_of(block) else return not @fault(block, edit kernel, edit log)
  count = @read_page(page, kernel)
  @pager.touch(block)
  if is_update {
    @write_page(page, count + 1, edit kernel)
    @pager.update(block)
    @outcome.updates += 1
  } else {
    @outcome.reads += 1
  }

  true
}

// Spends this tick on loading a block, on making room for it, or on waiting for a page. Returns
// false if it has no page to wait for, and skips the step.
fn Process.fault(edit self, block: Block, edit kernel: Kernel, edit log: Log) -> Bool {
  transfer = if @pages.first_to_fill() is some(page) {
    Transfer { kind: :load, block, page }
  } else if @pager.choice() is some(frame) {
    if frame.updates > 0 {
      write_back_of(frame)
    } else {
      Transfer { kind: :load, block, page: frame.page }
    }
  } else {
    is_promised = kernel.promised(@app, :page) > 0
    if not is_promised { log.add(@app, :skipped(block), edit kernel) }
    return is_promised
  }

  if transfer.kind is :load {
    @outcome.faults += 1
    log.add(@app, :faulted(block, transfer.page), edit kernel)
  }

  @advance(transfer, edit kernel, edit log)
  true
}

// Spends this tick on a transfer, which takes effect if it's the last.
fn Process.advance(edit self, transfer: Transfer, edit kernel: Kernel, edit log: Log) {
  Transfer { kind, block, page, ticks } = transfer
  @outcome.disk_ticks += 1
  if ticks + 1 < @script.disk_time {
    @transfer = Transfer { ..transfer, ticks: ticks + 1 }
    return
  }

  @transfer = none
  match kind {
    :load => {
      purpose = @pager.unload(page) else @pages.take_oldest(page)
      @write_page(page, @pager.on_disk(block), edit kernel)
      @pager.load(block, page, purpose)
    }
    :write_back => {
      count = @read_page(page, kernel)
      @pager.write_back(block, count)
      log.add(@app, :wrote_back(block, page, count), edit kernel)
    }
  }
}

fn write_back_of(frame: Frame) -> Transfer {
  Transfer { kind: :write_back, block: frame.block, page: frame.page }
}

// Forgets a page that was repossessed, and says what it was for.
fn Process.lose_page(edit self, page: Unit, edit kernel: Kernel, edit log: Log) -> Purpose {
  if @transfer?.page == page { @transfer = none }
  frame = @pager.lose(page) else return @pages.take_oldest(page)
  @outcome.updates_lost += frame.updates
  if frame.updates > 0 {
    log.add(@app, :lost_updates(frame.block, page, frame.updates), edit kernel)
  }

  frame.purpose
}

// Returns the write-back that has to finish before it can release a unit, if there's one.
fn Process.write_back_before_release(self, purpose: Purpose, resource: Resource) -> Transfer? {
  if resource is :slot or @pages.has_unit(purpose) { return none }
  frame = try @pager.choice_for(purpose)
  if frame.updates > 0 { write_back_of(frame) } else { none }
}

// Says whether the page that it would release is the one that a transfer is using.
fn Process.is_transferring_choice(self, purpose: Purpose) -> Bool {
  @transfer is some(transfer)
    and (@pages.newest(purpose) else @pager.choice_for(purpose)?.page) == transfer.page
}

// Gives back the newest unit that has no block in it, or else the policy's choice of page.
fn Process.release(edit self, purpose: Purpose, resource: Resource, edit kernel: Kernel) {
  unit = @holdings(resource).take_newest(purpose) else {
    frame = @pager.choice_for(purpose) else panic("it only parts with what it holds")
    _ = @pager.unload(frame.page)
    frame.page
  }

  kernel.give_back(@app, resource, unit) catch _ { panic("it owns all that its records list") }
}

// Counts the units that it holds or awaits for a purpose.
fn Process.count(self, purpose: Purpose, resource: Resource) -> Int {
  match resource {
    :slot => @slots.count(purpose)
    :page => @pages.count(purpose) + @pager.count(purpose)
  }
}

// Withdraws promises, and then gives back units, until it has no more than that many. A unit may
// settle a promise to this same application and come straight back, but only for the other purpose.
// If it has to stop for a write-back, it returns that.
fn Process.cut_down(
  edit self,
  count: Size,
  purpose: Purpose,
  resource: Resource,
  edit kernel: Kernel,
) -> Transfer? {
  while @count(purpose, resource) > count {
    if @holdings(resource).stop_awaiting(purpose) {
      kernel.withdraw(@app, resource) catch _ { panic("it has been promised all that it awaits") }
    } else {
      if @write_back_before_release(purpose, resource) is some(write_back) { return write_back }
      @release(purpose, resource, edit kernel)
    }
  }

  none
}

// Borrows until it has that many. If it's refused, it keeps what it has borrowed so far.
fn Process.top_up(edit self, count: Size, purpose: Purpose, resource: Resource, edit kernel: Kernel)
    fails Refusal {
  while @count(purpose, resource) < count {
    _ = kernel.borrow_any(@app, resource)
    @holdings(resource).await_one(purpose)
  }
}

fn Process.holdings(self, resource: Resource) -> edit Holdings {
  match resource {
    :slot => @slots
    :page => @pages
  }
}

fn Process.read_page(self, page: Unit, kernel: Kernel) -> u64 {
  kernel.read_page(@app, page) catch _ { panic("it owns the page that it's using") }
}

fn Process.write_page(self, page: Unit, count: u64, edit kernel: Kernel) {
  kernel.write_page(@app, page, count) catch _ { panic("it owns the page that it's using") }
}

// Spends this tick on saving, and says whether everything is now saved.
fn Process.save(edit self, edit kernel: Kernel, edit log: Log) -> Bool {
  if @outcome.unsaved_work == 0 { return true }
  @ticks_into_save += 1
  if @ticks_into_save < @script.save_time { return false }

  saved = replace(edit @outcome.unsaved_work, 0)
  @outcome.saved_work += saved
  @ticks_into_save = 0
  log.add(@app, :saved_work(saved), edit kernel)
  true
}

fn Process.end_turn(self, edit kernel: Kernel) {
  kernel.end_turn(@app) catch _ { panic("a process only runs when it has the processor") }
}
