// Plays one script, using only the calls that the kernel offers to everybody.

import ../lender { Activity, App, Entry, Kernel, Refusal, Resource, Unit }
import ./holdings { Holdings, Purpose }
import ./note { Happening, Note }
import ./script { Script }

// How an application has fared. Work is counted in ticks.
pub data Outcome {
  saved_work: Size = 0,
  unsaved_work: Size = 0,
  lost_work: Size = 0,
  evictions: Size = 0,
  surrendered: Size = 0,  // This and the next two count slots and pages together.
  repossessed: Size = 0,
  essentials_lost: Size = 0,  // Whether they were surrendered or repossessed.
}

pub type Process {
  app: App,
  pub readonly script: Script,
  pub readonly outcome: Outcome = Outcome {},
  slots: Holdings = Holdings.new(),
  pages: Holdings = Holdings.new(),
  step: Size = 0,
  ticks_into_step: Size = 0,
  ticks_into_save: Size = 0,
  ticks_since_warning: Size = 0,
}

pub fn Process.new(app: App, take script: Script) -> Process { Process { app, script } }

// Borrows a particular slot, unless it already has it.
pub fn Process.claim_slot(edit self, slot: Unit, edit kernel: Kernel) fails Refusal {
  if kernel.owns(@app, :slot, slot) { return }
  kernel.borrow(@app, :slot, slot)
  @slots.await_one(:essential)
}

// Surrenders a unit for one request that it's ready to answer. Returns false if there's none.
pub fn Process.answer_request(edit self, edit kernel: Kernel, edit notes: List<Note>) -> Bool {
  for resource in Resource.all {
    request = kernel.requests(@app, resource).first() else continue
    asked_at = request.deadline - kernel.patience
    if not @script.on_request.is_due(kernel.now() - asked_at) { continue }

    unit = @holdings(resource).take_newest(:spare) else {
      @note(:nothing_spare(resource), kernel, edit notes)
      @outcome.essentials_lost += 1
      @holdings(resource).take_newest(:essential) else panic("it's only asked for what it holds")
    }

    @give_back(resource, unit, edit kernel)
    return true
  }

  false
}

// Uses one tick of the processor. `apps` finds the recipient of a donation. If it was refused a
// slot or a page, it returns why, so that the caller can note that after the events that led to it.
pub fn Process.run(
  edit self,
  activity: Activity,
  edit kernel: Kernel,
  apps: Map<Text, App>,
  edit notes: List<Note>,
) -> Refusal? {
  is_interrupted = @is_interrupted(activity)
  if activity is not :running(_) { @ticks_since_warning += 1 }
  if is_interrupted {
    if @save(kernel, edit notes) { @end_turn(edit kernel) }
    return none
  }

  var refused: Refusal? = none
  match @script.steps[@step] {
    :work(effort) => {
      @outcome.unsaved_work += 1
      @ticks_into_step += 1
      if @ticks_into_step < effort { return none }
    }
    :hold(count, purpose, resource) => {
      @cut_down(count, purpose, resource, edit kernel)
      @top_up(count, purpose, resource, edit kernel) catch refusal { refused = refusal }
    }
    :claim_slot(slot) => @claim_slot(slot, edit kernel) catch refusal { refused = refusal }
    :donate(name) => {
      recipient = apps.get(name) else panic("the names were checked at boot")
      if not @save(kernel, edit notes) { return none }
      kernel.donate(@app, recipient) catch refusal {
        @note(:refused(refusal), kernel, edit notes)
        @end_turn(edit kernel)
      }
    }
    :end_turn => {
      if not @save(kernel, edit notes) { return none }
      @end_turn(edit kernel)
    }
  }

  @ticks_into_step = 0
  @step = if @step + 1 < @script.steps.size { @step + 1 } else { 0 }
  refused
}

// Learns of something that the kernel did to this application.
pub fn Process.notice(edit self, entry: Entry, kernel: Kernel, edit notes: List<Note>) {
  match entry.event {
    :lent(resource, unit) => @holdings(resource).receive(unit)
    :surrendered(_, _) => @outcome.surrendered += 1
    :repossessed(resource, unit) => {
      @outcome.repossessed += 1
      if @holdings(resource).lose(unit) is :essential {
        @outcome.essentials_lost += 1
        @note(:lost_essential(resource, unit), kernel, edit notes)
      }
    }
    :lost_promise(resource, _, _) => @holdings(resource).lose_promise()
    :warned => @ticks_since_warning = 0
    :evicted => {
      lost = replace(edit @outcome.unsaved_work, 0)
      @outcome.lost_work += lost
      @outcome.evictions += 1
      @ticks_into_save = 0
      if lost > 0 { @note(:lost_work(lost), kernel, edit notes) }
    }
    else => {}
  }
}

// Says whether it's heeding a warning on this tick, instead of taking a step. An end_turn does just
// what the warning wants, so it's never put off.
fn Process.is_interrupted(self, activity: Activity) -> Bool {
  activity is not :running(_)
    and @script.on_warning.is_due(@ticks_since_warning)
    and @script.steps[@step] is not :end_turn
}

// Withdraws promises, and then gives back units, until it has no more than that many. A unit may
// settle a promise to this same application and come straight back, but only for the other purpose.
fn Process.cut_down(
  edit self,
  count: Size,
  purpose: Purpose,
  resource: Resource,
  edit kernel: Kernel,
) {
  while @holdings(resource).count(purpose) > count {
    if @holdings(resource).stop_awaiting(purpose) {
      kernel.withdraw(@app, resource) catch _ { panic("it has been promised all that it awaits") }
    } else {
      unit =
        @holdings(resource).take_newest(purpose) else panic("it holds all that it doesn't await")
      @give_back(resource, unit, edit kernel)
    }
  }
}

// Borrows until it has that many. If it's refused, it keeps what it has borrowed so far.
fn Process.top_up(edit self, count: Size, purpose: Purpose, resource: Resource, edit kernel: Kernel)
    fails Refusal {
  while @holdings(resource).count(purpose) < count {
    _ = kernel.borrow_any(@app, resource)
    @holdings(resource).await_one(purpose)
  }
}

fn Process.holdings(self, resource: Resource) -> edit Holdings {
  match resource {
    :slot => @slots
    :page => @pages
  }
}

fn Process.give_back(self, resource: Resource, unit: Unit, edit kernel: Kernel) {
  kernel.give_back(@app, resource, unit) catch _ { panic("it owns all that its holdings list") }
}

// Spends this tick on saving, and says whether everything is now saved.
fn Process.save(edit self, kernel: Kernel, edit notes: List<Note>) -> Bool {
  if @outcome.unsaved_work == 0 { return true }
  @ticks_into_save += 1
  if @ticks_into_save < @script.save_time { return false }

  saved = replace(edit @outcome.unsaved_work, 0)
  @outcome.saved_work += saved
  @ticks_into_save = 0
  @note(:saved_work(saved), kernel, edit notes)
  true
}

fn Process.end_turn(self, edit kernel: Kernel) {
  kernel.end_turn(@app) catch _ { panic("a process only runs when it has the processor") }
}

fn Process.note(self, what: Happening, kernel: Kernel, edit notes: List<Note>) {
  notes.push(Note { at: kernel.now(), app: @app, what })
}
