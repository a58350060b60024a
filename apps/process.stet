// Plays one script, using only the calls that the kernel offers to everybody.

import ../lender { Activity, App, Entry, Kernel, Refusal, Resource, Unit }
import ./holdings { Holdings, Purpose }
import ./note { Happening, Note }
import ./pager { Block, Pager }
import ./script { Script }

// How an application has fared. Work is counted in ticks.
pub data Outcome {
  saved_work: Size = 0,
  unsaved_work: Size = 0,
  lost_work: Size = 0,
  evictions: Size = 0,
  surrendered: Size = 0,  // This and the next two count slots and pages together.
  repossessed: Size = 0,
  essentials_lost: Size = 0,  // Whether they were surrendered or repossessed.
  reads: Size = 0,
  faults: Size = 0,
  disk_ticks: Size = 0,
}

// A block on its way from the disk to a page.
data Transfer { block: Block, page: Unit, ticks: Size = 0 }

pub type Process {
  app: App,
  pub readonly script: Script,
  pub readonly outcome: Outcome = Outcome {},
  slots: Holdings = Holdings.new(),
  pages: Holdings = Holdings.new(),  // The empty ones, and those that it awaits.
  pub readonly pager: Pager,
  transfer: Transfer? = none,  // One that has had a tick, and needs more.
  step: Size = 0,
  ticks_into_step: Size = 0,
  ticks_into_save: Size = 0,
  ticks_since_warning: Size = 0,
}

pub fn Process.new(app: App, take script: Script) -> Process {
  Process { app, pager: Pager.new(script.policy), script }
}

// Borrows a particular slot, unless it already has it.
pub fn Process.claim_slot(edit self, slot: Unit, edit kernel: Kernel) fails Refusal {
  if kernel.owns(@app, :slot, slot) { return }
  kernel.borrow(@app, :slot, slot)
  @slots.await_one(:essential)
}

// Surrenders a unit for one request that it's ready to answer. Returns false if there's none.
pub fn Process.answer_request(edit self, edit kernel: Kernel, edit notes: List<Note>) -> Bool {
  for resource in Resource.all {
    request = kernel.requests(@app, resource).first() else continue
    asked_at = request.deadline - kernel.patience
    if not @script.on_request.is_due(kernel.now() - asked_at) { continue }
    if resource is :page and @transfer is not none { continue }

    unit = @release(:spare, resource) else {
      @note(:nothing_spare(resource), kernel, edit notes)
      @outcome.essentials_lost += 1
      @release(:essential, resource) else panic("it's only asked for what it holds")
    }

    @give_back(resource, unit, edit kernel)
    return true
  }

  false
}

// Uses one tick of the processor. `apps` finds the recipient of a donation. If it was refused a
// slot or a page, it returns why, so that the caller can note that after the events that led to it.
pub fn Process.run(
  edit self,
  activity: Activity,
  edit kernel: Kernel,
  apps: Map<Text, App>,
  edit notes: List<Note>,
) -> Refusal? {
  is_interrupted = @is_interrupted(activity)
  if activity is not :running(_) { @ticks_since_warning += 1 }
  if is_interrupted {
    if @save(kernel, edit notes) { @end_turn(edit kernel) }
    return none
  }

  if @transfer is some(transfer) {
    @advance(transfer, edit kernel)
    return none
  }

  var refused: Refusal? = none
  match @script.steps[@step] {
    :work(effort) => {
      @outcome.unsaved_work += 1
      @ticks_into_step += 1
      if @ticks_into_step < effort { return none }
    }
    :hold(count, purpose, resource) => {
      @cut_down(count, purpose, resource, edit kernel)
      @top_up(count, purpose, resource, edit kernel) catch refusal { refused = refusal }
    }
    :claim_slot(slot) => @claim_slot(slot, edit kernel) catch refusal { refused = refusal }
    :donate(name) => {
      recipient = apps.get(name) else panic("the names were checked at boot")
      if not @save(kernel, edit notes) { return none }
      kernel.donate(@app, recipient) catch refusal {
        @note(:refused(refusal), kernel, edit notes)
        @end_turn(edit kernel)
      }
    }
    :end_turn => {
      if not @save(kernel, edit notes) { return none }
      @end_turn(edit kernel)
    }
    :read(block) => if not @access(block, edit kernel, edit notes) { return none }
  }

  @ticks_into_step = 0
  @step = if @step + 1 < @script.steps.size { @step + 1 } else { 0 }
  refused
}

// Learns of something that the kernel did to this application.
pub fn Process.notice(edit self, entry: Entry, kernel: Kernel, edit notes: List<Note>) {
  match entry.event {
    :lent(resource, unit) => @holdings(resource).receive(unit)
    :surrendered(_, _) => @outcome.surrendered += 1
    :repossessed(resource, unit) => {
      @outcome.repossessed += 1
      purpose = match resource {
        :slot => @slots.take_oldest(unit)
        :page => @lose_page(unit)
      }

      if purpose is :essential {
        @outcome.essentials_lost += 1
        @note(:lost_essential(resource, unit), kernel, edit notes)
      }
    }
    :lost_promise(resource, _, _) => @holdings(resource).lose_promise()
    :warned => @ticks_since_warning = 0
    :evicted => {
      lost = replace(edit @outcome.unsaved_work, 0)
      @outcome.lost_work += lost
      @outcome.evictions += 1
      @ticks_into_save = 0
      if lost > 0 { @note(:lost_work(lost), kernel, edit notes) }
    }
    else => {}
  }
}

// Says whether it's heeding a warning on this tick, instead of taking a step. An end_turn does just
// what the warning wants, so it's only put off during a transfer, when no step can be taken.
fn Process.is_interrupted(self, activity: Activity) -> Bool {
  activity is not :running(_)
    and @script.on_warning.is_due(@ticks_since_warning)
    and (@script.steps[@step] is not :end_turn or @transfer is not none)
}

// Spends this tick on a read, or on getting its block. Says whether the step is over.
fn Process.access(edit self, block: Block, edit kernel: Kernel, edit notes: List<Note>) -> Bool {
  if @pager.page_of(block) is some(page) {
    _ = @read_page(page, kernel)
    @pager.touch(block)
    @outcome.reads += 1
    return true
  }

  page = @pages.first_to_fill() else @pager.choice()?.page else {
    if kernel.promised(@app, :page) > 0 { return false }
    @note(:skipped(block), kernel, edit notes)
    return true
  }

  @outcome.faults += 1
  @note(:faulted(block, page), kernel, edit notes)
  @advance(Transfer { block, page }, edit kernel)
  false
}

// Spends this tick on a transfer, which takes effect if it's the last.
fn Process.advance(edit self, transfer: Transfer, edit kernel: Kernel) {
  Transfer { block, page, ticks } = transfer
  @outcome.disk_ticks += 1
  if ticks + 1 < @script.disk_time {
    @transfer = Transfer { ..transfer, ticks: ticks + 1 }
    return
  }

  @transfer = none
  purpose = @pager.unload(page)?.purpose else @pages.take_oldest(page)
  @write_page(page, 0, edit kernel)
  @pager.load(block, page, purpose)
}

// Forgets a page that was repossessed, and says what it was for.
fn Process.lose_page(edit self, page: Unit) -> Purpose {
  if @transfer?.page == page { @transfer = none }
  @pager.unload(page)?.purpose else @pages.take_oldest(page)
}

// Chooses a unit to part with, and forgets it. Returns none if it holds none for that purpose.
fn Process.release(edit self, purpose: Purpose, resource: Resource) -> Unit? {
  if @holdings(resource).take_newest(purpose) is some(unit) { return unit }
  if resource is :slot { return none }
  page = (try @pager.choice_for(purpose)).page
  _ = @pager.unload(page)
  page
}

// Counts the units that it holds or awaits for a purpose.
fn Process.count(self, purpose: Purpose, resource: Resource) -> Int {
  match resource {
    :slot => @slots.count(purpose)
    :page => @pages.count(purpose) + @pager.count(purpose)
  }
}

// Withdraws promises, and then gives back units, until it has no more than that many. A unit may
// settle a promise to this same application and come straight back, but only for the other purpose.
fn Process.cut_down(
  edit self,
  count: Size,
  purpose: Purpose,
  resource: Resource,
  edit kernel: Kernel,
) {
  while @count(purpose, resource) > count {
    if @holdings(resource).stop_awaiting(purpose) {
      kernel.withdraw(@app, resource) catch _ { panic("it has been promised all that it awaits") }
    } else {
      unit = @release(purpose, resource) else panic("it holds all that it doesn't await")
      @give_back(resource, unit, edit kernel)
    }
  }
}

// Borrows until it has that many. If it's refused, it keeps what it has borrowed so far.
fn Process.top_up(edit self, count: Size, purpose: Purpose, resource: Resource, edit kernel: Kernel)
    fails Refusal {
  while @count(purpose, resource) < count {
    _ = kernel.borrow_any(@app, resource)
    @holdings(resource).await_one(purpose)
  }
}

fn Process.holdings(self, resource: Resource) -> edit Holdings {
  match resource {
    :slot => @slots
    :page => @pages
  }
}

fn Process.give_back(self, resource: Resource, unit: Unit, edit kernel: Kernel) {
  kernel.give_back(@app, resource, unit) catch _ { panic("it owns all that its holdings list") }
}

fn Process.read_page(self, page: Unit, kernel: Kernel) -> u64 {
  kernel.read_page(@app, page) catch _ { panic("it owns all the pages that its records list") }
}

fn Process.write_page(self, page: Unit, count: u64, edit kernel: Kernel) {
  kernel.write_page(@app, page, count) catch _ { panic("it owns the page that it's using") }
}

// Spends this tick on saving, and says whether everything is now saved.
fn Process.save(edit self, kernel: Kernel, edit notes: List<Note>) -> Bool {
  if @outcome.unsaved_work == 0 { return true }
  @ticks_into_save += 1
  if @ticks_into_save < @script.save_time { return false }

  saved = replace(edit @outcome.unsaved_work, 0)
  @outcome.saved_work += saved
  @ticks_into_save = 0
  @note(:saved_work(saved), kernel, edit notes)
  true
}

fn Process.end_turn(self, edit kernel: Kernel) {
  kernel.end_turn(@app) catch _ { panic("a process only runs when it has the processor") }
}

fn Process.note(self, what: Happening, kernel: Kernel, edit notes: List<Note>) {
  notes.push(Note { at: kernel.now(), app: @app, what })
}
