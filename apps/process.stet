// Plays one script, using only the calls that the kernel offers to everybody.

import ../lender { Activity, App, Event, Kernel, Refusal, Resource, Unit }
import ./driver { Driver }
import ./held { Held, Purpose }
import ./holdings { Holdings }
import ./log { Log }
import ./progress { Progress, Transfer, write_back_of }
import ./script { Effort, Script }
import ./work { Work }

// How an application has fared. Work is counted in ticks.
pub data Outcome {
  saved_work: Size = 0,
  unsaved_work: Size = 0,
  lost_work: Size = 0,
  evictions: Size = 0,
  surrendered: Size = 0,  // This and the next two count slots and pages together.
  repossessed: Size = 0,
  essentials_lost: Size = 0,  // Whether they were surrendered or repossessed.
  reads: Size = 0,
  updates: Size = 0,
  faults: Size = 0,
  disk_ticks: Size = 0,
  updates_lost: Size = 0,
}

pub type Process {
  app: App,
  pub readonly script: Script,
  counts: Outcome = Outcome {},
  work: Work,
  pub readonly holdings: Holdings,
  driver: Driver,
  step: Size = 0,
  ticks_into_step: Size = 0,
  ticks_since_warning: Size = 0,
}

pub fn Process.new(app: App, take script: Script) -> Process {
  Process {
    app,
    work: Work.new(app, script.save_time),
    holdings: Holdings.new(script.policy),
    driver: Driver.new(app, script.disk_time),
    script,
  }
}

pub fn Process.outcome(self) -> Outcome {
  Outcome {
    ..@counts,
    saved_work: @work.saved,
    unsaved_work: @work.unsaved,
    lost_work: @work.lost,
    evictions: @work.evictions,
    reads: @driver.reads,
    updates: @driver.updates,
    faults: @driver.faults,
    disk_ticks: @driver.disk_ticks,
    updates_lost: @driver.updates_lost,
  }
}

// Borrows a particular slot, unless it already has it.
pub fn Process.claim_slot(edit self, slot: Unit, edit kernel: Kernel) fails Refusal {
  if kernel.owns(@app, :slot, slot) { return }
  kernel.borrow(@app, :slot, slot)
  @holdings.await_one(:essential, :slot)
}

// Surrenders a unit for one request that it's ready to answer. Returns false if there's none, or if
// the answer has to wait for the disk.
pub fn Process.answer_request(edit self, edit kernel: Kernel, edit log: Log) -> Bool {
  for resource in Resource.all {
    held = @next_to_surrender(resource, kernel) else continue
    if held.updates > 0 or (resource is :page and @driver.transfer?.page == held.unit) { continue }

    if held.purpose is :essential {
      log.add(@app, :nothing_spare(resource))
      @counts.essentials_lost += 1
    }

    @give_back(resource, held, edit kernel)
    return true
  }

  false
}

// Heeds a warning, or else turns to a transfer that can't wait, or else takes its step. `apps`
// finds the recipient of a donation.
pub fn Process.play(
  edit self,
  activity: Activity,
  edit kernel: Kernel,
  apps: Map<Text, App>,
  edit log: Log,
) -> Progress {
  is_heeding = @is_heeding(activity)
  if activity is not :running(_) { @ticks_since_warning += 1 }
  if is_heeding { return @heed_warning(edit kernel, edit log) }
  if @transfer_before_step(kernel) is some(transfer) { return :needs_disk(transfer) }
  @take_step(edit kernel, apps, edit log) catch refusal { :refused(refusal) }
}

// Spends the rest of the tick as the result of `play` calls for, once its events are logged.
pub fn Process.follow_up(edit self, progress: Progress, edit kernel: Kernel, edit log: Log) {
  match progress {
    :done => @go_to_next_step()
    :unfinished => {}
    :needs_disk(transfer) => @driver.advance(transfer, edit @holdings.pages, edit kernel, edit log)
    :refused(refusal) => {
      log.add(@app, :refused(refusal))
      if @script.steps[@step] is :donate(_) { @end_turn(edit kernel) }
      @go_to_next_step()
    }
  }
}

fn Process.go_to_next_step(edit self) {
  @ticks_into_step = 0
  @step = if @step + 1 < @script.steps.size { @step + 1 } else { 0 }
}

fn Process.take_step(
  edit self,
  edit kernel: Kernel,
  apps: Map<Text, App>,
  edit log: Log,
) -> Progress fails Refusal {
  match @script.steps[@step] {
    :work(effort) => @work_toward(effort)
    :hold(count, purpose, resource) => {
      if @cut_down(count, purpose, resource, edit kernel) is some(write_back) {
        return :needs_disk(write_back)
      }

      @top_up(count, purpose, resource, edit kernel)
      :done
    }
    :claim_slot(slot) => {
      @claim_slot(slot, edit kernel)
      :done
    }
    :set_guarantee(guarantee) => {
      kernel.set_guarantee(@app, guarantee)
      :done
    }
    :donate(name) => {
      recipient = apps.get(name) else panic("the names were checked at boot")
      @save_and_donate(recipient, edit kernel, edit log)
    }
    :end_turn => @save_and_end_turn(edit kernel, edit log)
    :read(block) => @driver.read(block, edit @holdings.pages, kernel, edit log)
    :update(block) => @driver.update(block, edit @holdings.pages, edit kernel, edit log)
    :flush => driver.flush(@holdings.pages)
  }
}

fn Process.work_toward(edit self, effort: Effort) -> Progress {
  @work.add_tick()
  @ticks_into_step += 1
  if @ticks_into_step < effort { :unfinished } else { :done }
}

// Its step is put off. But an end_turn does just what a warning wants, so this completes one,
// unless a transfer has to come first.
fn Process.heed_warning(edit self, edit kernel: Kernel, edit log: Log) -> Progress {
  progress = @save_and_end_turn(edit kernel, edit log)
  if @script.steps[@step] is :end_turn and @driver.transfer is none {
    progress
  } else {
    :unfinished
  }
}

fn Process.save_and_end_turn(edit self, edit kernel: Kernel, edit log: Log) -> Progress {
  if not @work.save(edit log) { return :unfinished }
  @end_turn(edit kernel)
  :done
}

fn Process.save_and_donate(
  edit self,
  recipient: App,
  edit kernel: Kernel,
  edit log: Log,
) -> Progress fails Refusal {
  if not @work.save(edit log) { return :unfinished }
  kernel.donate(@app, recipient)
  :done
}

// Learns of something that the kernel did to this application.
pub fn Process.notice(edit self, event: Event, edit log: Log) {
  match event {
    :lent(resource, unit) => @holdings.receive(resource, unit)
    :surrendered(_, _) => @counts.surrendered += 1
    :repossessed(resource, unit) => {
      @counts.repossessed += 1
      lost = @holdings.lose(resource, unit)
      if resource is :page { @driver.notice_loss(lost, edit log) }
      if lost.purpose is :essential {
        @counts.essentials_lost += 1
        log.add(@app, :lost_essential(resource, unit))
      }
    }
    :lost_promise(resource, _, _) => @holdings.lose_promise(resource)
    :warned => @ticks_since_warning = 0
    :evicted => @work.notice_eviction(edit log)
    else => {}
  }
}

// Says whether it wants to save and end its turn on this tick.
fn Process.is_heeding(self, activity: Activity) -> Bool {
  activity is not :running(_) and @script.on_warning.is_due(@ticks_since_warning)
}

// Chooses the unit to part with, if there's a request that it's ready to answer.
fn Process.next_to_surrender(self, resource: Resource, kernel: Kernel) -> Held? {
  request = try kernel.requests(@app, resource).first()
  asked_at = request.deadline - kernel.patience
  if not @script.on_request.is_due(kernel.now() - asked_at) { return none }
  @holdings.next_to_go(:spare, resource)
    else @holdings.next_to_go(:essential, resource)
    else panic("it's only asked for what it holds")
}

// Returns the transfer that's under way, or else the write-back that a request is waiting for.
fn Process.transfer_before_step(self, kernel: Kernel) -> Transfer? {
  @driver.transfer else write_back_of(try @next_to_surrender(:page, kernel))
}

fn Process.give_back(edit self, resource: Resource, held: Held, edit kernel: Kernel) {
  @holdings.release(resource, held)
  kernel.give_back(@app, resource, held.unit) catch _ { panic("it owns all that its records list") }
}

// Withdraws promises, and then gives back units, until it has no more than that many. A unit may
// settle a promise to this same application and come straight back, but only for the other purpose.
// If it has to stop for a write-back, it returns that.
fn Process.cut_down(
  edit self,
  count: Size,
  purpose: Purpose,
  resource: Resource,
  edit kernel: Kernel,
) -> Transfer? {
  while @holdings.count(purpose, resource) > count {
    if @holdings.stop_awaiting(purpose, resource) {
      kernel.withdraw(@app, resource) catch _ { panic("it has been promised all that it awaits") }
    } else {
      held = @holdings.next_to_go(purpose, resource) else panic("it has more than that many")
      if write_back_of(held) is some(write_back) { return write_back }
      @give_back(resource, held, edit kernel)
    }
  }

  none
}

// Borrows until it has that many. If it's refused, it keeps what it has borrowed so far.
fn Process.top_up(edit self, count: Size, purpose: Purpose, resource: Resource, edit kernel: Kernel)
    fails Refusal {
  while @holdings.count(purpose, resource) < count {
    _ = kernel.borrow_any(@app, resource)
    @holdings.await_one(purpose, resource)
  }
}

fn Process.end_turn(self, edit kernel: Kernel) {
  kernel.end_turn(@app) catch _ { panic("a process only runs when it has the processor") }
}
