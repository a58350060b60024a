// Plays one script, using only the calls that the kernel offers to everybody. It decides what each
// tick goes to, and leaves the details to the script's work, borrower and driver.

import ../lender { Activity, App, Event, Kernel, Refusal, Resource, Unit }
import ./borrower { Borrower }
import ./driver { Driver }
import ./holdings { Holdings }
import ./log { Log }
import ./progress { Progress, Transfer, write_back_of }
import ./script { Effort, Reaction, Script, Step }
import ./work { Work }

// How an application has fared. Work is counted in ticks.
pub data Outcome {
  saved_work: Size = 0,
  unsaved_work: Size = 0,
  lost_work: Size = 0,
  evictions: Size = 0,
  surrendered: Size = 0,  // This and the next two count slots and pages together.
  repossessed: Size = 0,
  essentials_lost: Size = 0,  // Whether they were surrendered or repossessed.
  reads: Size = 0,
  updates: Size = 0,
  faults: Size = 0,
  disk_ticks: Size = 0,
  updates_lost: Size = 0,
}

pub type Process {
  app: App,
  steps: List<Step>,
  on_warning: Reaction,
  pub readonly holdings: Holdings,
  work: Work,
  borrower: Borrower,
  driver: Driver,
  step: Size = 0,
  ticks_into_step: Size = 0,
  ticks_since_warning: Size = 0,
}

pub fn Process.new(app: App, script: Script) -> Process {
  Process {
    app,
    steps: script.steps,
    on_warning: script.on_warning,
    holdings: Holdings.new(script.policy),
    work: Work.new(app, script.save_time),
    borrower: Borrower.new(app, script.on_request),
    driver: Driver.new(app, script.disk_time),
  }
}

pub fn Process.outcome(self) -> Outcome {
  Outcome {
    saved_work: @work.saved,
    unsaved_work: @work.unsaved,
    lost_work: @work.lost,
    evictions: @work.evictions,
    surrendered: @borrower.surrendered,
    repossessed: @borrower.repossessed,
    essentials_lost: @borrower.essentials_lost,
    reads: @driver.reads,
    updates: @driver.updates,
    faults: @driver.faults,
    disk_ticks: @driver.disk_ticks,
    updates_lost: @driver.updates_lost,
  }
}

pub fn Process.claim_slot(edit self, slot: Unit, edit kernel: Kernel) fails Refusal {
  @borrower.claim_slot(slot, edit @holdings, edit kernel)
}

// Surrenders a unit for one request that it's ready to answer. Returns false if there's none, or if
// the answer has to wait for the disk.
pub fn Process.answer_request(edit self, edit kernel: Kernel, edit log: Log) -> Bool {
  for resource in Resource.all {
    held = @borrower.next_to_surrender(resource, @holdings, kernel) else continue
    if held.updates > 0 or (resource is :page and @driver.transfer?.page == held.unit) { continue }
    @borrower.surrender(resource, held, edit @holdings, edit kernel, edit log)
    return true
  }

  false
}

// Heeds a warning, or else turns to a transfer that can't wait, or else takes its step. `apps`
// finds the recipient of a donation.
pub fn Process.play(
  edit self,
  activity: Activity,
  edit kernel: Kernel,
  apps: Map<Text, App>,
  edit log: Log,
) -> Progress {
  if activity is not :running(_) {
    is_heeding = @on_warning.is_due(@ticks_since_warning)
    @ticks_since_warning += 1
    if is_heeding { return @heed_warning(edit kernel, edit log) }
  }

  if @transfer_before_step(kernel) is some(transfer) { return :needs_disk(transfer) }
  @take_step(edit kernel, apps, edit log) catch refusal { :refused(refusal) }
}

// Spends the rest of the tick as the result of `play` calls for, once its events are logged.
pub fn Process.follow_up(edit self, progress: Progress, edit kernel: Kernel, edit log: Log) {
  match progress {
    :done => @go_to_next_step()
    :unfinished => {}
    :needs_disk(transfer) => @driver.advance(transfer, edit @holdings.pages, edit kernel, edit log)
    :refused(refusal) => {
      log.add(@app, :refused(refusal))
      if @steps[@step] is :donate(_) { @end_turn(edit kernel) }
      @go_to_next_step()
    }
  }
}

// Learns of something that the kernel did to this application.
pub fn Process.notice(edit self, event: Event, edit log: Log) {
  match event {
    :lent(resource, unit) => @holdings.receive(resource, unit)
    :surrendered(_, _) => @borrower.notice_surrender()
    :repossessed(resource, unit) => {
      lost = @holdings.lose(resource, unit)
      if resource is :page { @driver.notice_loss(lost, edit log) }
      @borrower.notice_loss(resource, lost, edit log)
    }
    :lost_promise(resource, _, _) => @holdings.lose_promise(resource)
    :warned => @ticks_since_warning = 0
    :evicted => @work.notice_eviction(edit log)
    else => {}
  }
}

// Returns the transfer that's under way, or else the write-back that a request is waiting for.
fn Process.transfer_before_step(self, kernel: Kernel) -> Transfer? {
  @driver.transfer else write_back_of(try @borrower.next_to_surrender(:page, @holdings, kernel))
}

fn Process.go_to_next_step(edit self) {
  @ticks_into_step = 0
  @step = if @step + 1 < @steps.size { @step + 1 } else { 0 }
}

fn Process.take_step(
  edit self,
  edit kernel: Kernel,
  apps: Map<Text, App>,
  edit log: Log,
) -> Progress fails Refusal {
  match @steps[@step] {
    :work(effort) => @work_toward(effort)
    :hold(count, purpose, resource) =>
      @borrower.hold(count, purpose, resource, edit @holdings, edit kernel)
    :claim_slot(slot) => {
      @claim_slot(slot, edit kernel)
      :done
    }
    :set_guarantee(guarantee) => {
      kernel.set_guarantee(@app, guarantee)
      :done
    }
    :donate(name) => {
      recipient = apps.get(name) else panic("the names were checked at boot")
      @save_and_donate(recipient, edit kernel, edit log)
    }
    :end_turn => @save_and_end_turn(edit kernel, edit log)
    :read(block) => @driver.read(block, edit @holdings.pages, kernel, edit log)
    :update(block) => @driver.update(block, edit @holdings.pages, edit kernel, edit log)
    :flush => driver.flush(@holdings.pages)
  }
}

fn Process.work_toward(edit self, effort: Effort) -> Progress {
  @work.add_tick()
  @ticks_into_step += 1
  if @ticks_into_step < effort { :unfinished } else { :done }
}

// Its step is put off. But an end_turn does just what a warning wants, so this completes one,
// unless a transfer has to come first.
fn Process.heed_warning(edit self, edit kernel: Kernel, edit log: Log) -> Progress {
  progress = @save_and_end_turn(edit kernel, edit log)
  if @steps[@step] is :end_turn and @driver.transfer is none { progress } else { :unfinished }
}

fn Process.save_and_end_turn(edit self, edit kernel: Kernel, edit log: Log) -> Progress {
  if not @work.save(edit log) { return :unfinished }
  @end_turn(edit kernel)
  :done
}

fn Process.save_and_donate(
  edit self,
  recipient: App,
  edit kernel: Kernel,
  edit log: Log,
) -> Progress fails Refusal {
  if not @work.save(edit log) { return :unfinished }
  kernel.donate(@app, recipient)
  :done
}

fn Process.end_turn(self, edit kernel: Kernel) {
  kernel.end_turn(@app) catch _ { panic("a process only runs when it has the processor") }
}
