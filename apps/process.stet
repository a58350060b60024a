// Plays one script, using only the calls that the kernel offers to everybody.

import ../lender { Activity, App, Entry, Kernel }
import ./note { Happening, Note }
import ./script { Script }

// How an application has fared. Work is counted in ticks.
pub data Outcome {
  saved_work: Size = 0,
  unsaved_work: Size = 0,
  lost_work: Size = 0,
  evictions: Size = 0,
}

pub type Process {
  app: App,
  pub readonly script: Script,
  pub readonly outcome: Outcome = Outcome {},
  step: Size = 0,
  ticks_into_step: Size = 0,
  ticks_into_save: Size = 0,
  ticks_since_warning: Size = 0,
}

pub fn Process.new(app: App, take script: Script) -> Process { Process { app, script } }

// Uses one tick of the processor. `apps` finds the recipient of a donation.
pub fn Process.run(
  edit self,
  activity: Activity,
  edit kernel: Kernel,
  apps: Map<Text, App>,
  edit notes: List<Note>,
) {
  if activity is not :running(_) {
    is_leaving = @script.on_warning.is_due(@ticks_since_warning)
    @ticks_since_warning += 1
    if is_leaving {
      if @save(kernel, edit notes) { @end_turn(edit kernel) }
      return
    }
  }

  match @script.steps[@step] {
    :work(effort) => {
      @outcome.unsaved_work += 1
      @ticks_into_step += 1
      if @ticks_into_step < effort { return }
    }
    :claim_slot(slot) => if not kernel.owns(@app, :slot, slot) {
      kernel.borrow(@app, :slot, slot) catch refusal {
        @note(:refused(refusal), kernel, edit notes)
      }
    }
    :donate(name) => {
      recipient = apps.get(name) else panic("the names were checked at boot")
      if not @save(kernel, edit notes) { return }
      kernel.donate(@app, recipient) catch refusal {
        @note(:refused(refusal), kernel, edit notes)
        @end_turn(edit kernel)
      }
    }
    :end_turn => {
      if not @save(kernel, edit notes) { return }
      @end_turn(edit kernel)
    }
  }

  @ticks_into_step = 0
  @step = if @step + 1 < @script.steps.size { @step + 1 } else { 0 }
}

// Learns of something that the kernel did to this application.
pub fn Process.notice(edit self, entry: Entry, kernel: Kernel, edit notes: List<Note>) {
  match entry.event {
    :warned => @ticks_since_warning = 0
    :evicted => {
      lost = replace(edit @outcome.unsaved_work, 0)
      @outcome.lost_work += lost
      @outcome.evictions += 1
      @ticks_into_save = 0
      if lost > 0 { @note(:lost_work(lost), kernel, edit notes) }
    }
    else => {}
  }
}

// Spends this tick on saving, and says whether everything is now saved.
fn Process.save(edit self, kernel: Kernel, edit notes: List<Note>) -> Bool {
  if @outcome.unsaved_work == 0 { return true }
  @ticks_into_save += 1
  if @ticks_into_save < @script.save_time { return false }

  saved = replace(edit @outcome.unsaved_work, 0)
  @outcome.saved_work += saved
  @ticks_into_save = 0
  @note(:saved_work(saved), kernel, edit notes)
  true
}

fn Process.end_turn(self, edit kernel: Kernel) {
  kernel.end_turn(@app) catch _ { panic("a process only runs when it has the processor") }
}

fn Process.note(self, what: Happening, kernel: Kernel, edit notes: List<Note>) {
  notes.push(Note { at: kernel.now(), app: @app, what })
}
