// Runs scripted applications on the kernel, to show how cooperative and stubborn ones fare.

pub module

import ./apps/holdings
import ./apps/note
import ./apps/process { Process }
import ./apps/script
import ./lender { Activity, App, Config, Kernel, Refusal, Tick }

pub type Script = script.Script
pub type Step = script.Step
pub type Effort = script.Effort
pub type Purpose = holdings.Purpose
pub type Reaction = script.Reaction
pub type Outcome = process.Outcome
pub type Note = note.Note
pub type Happening = note.Happening

pub type Problem = name_taken | unknown_recipient(Text) | refused(Refusal)

// `name` is that of the script that's at fault.
pub data BootError { name: Text, problem: Problem }

BootError is Shown {
  fn text(self) -> Text {
    reason = match @problem {
      :name_taken => "another script has that name"
      :unknown_recipient(name) => "it donates to {name}, and no other script has that name"
      :refused(refusal) => "{refusal}"
    }

    "can't start {@name}: {reason}"
  }
}

// What happened during one call of `run`.
pub data Run {
  names: List<Text>,  // Indexed by each App's number.
  first_tick: Tick,
  ticks: List<Activity>,
  notes: List<Note>,
}

pub type Machine { pub readonly kernel: Kernel, processes: List<Process>, apps: Map<Text, App> }

// Admits the applications in order, and gives each its slots.
pub fn Machine.new(config: Config, scripts: [Script]) -> Machine fails BootError {
  var machine = Machine { kernel: Kernel.new(config), processes: [], apps: Map() }
  for script in scripts {
    if machine.apps.has(script.name) { fail BootError { name: script.name, problem: :name_taken } }
    machine.start(script) catch refusal {
      fail BootError { name: script.name, problem: :refused(refusal) }
    }
  }

  for script in scripts {
    for step in script.steps {
      if step is :donate(name) and (name == script.name or not machine.apps.has(name)) {
        fail BootError { name: script.name, problem: :unknown_recipient(name) }
      }
    }
  }

  machine
}

// Runs for some more ticks. The result has an item for each, so make a very long run in pieces.
pub fn Machine.run(edit self, ticks: Size) -> Run {
  var run = Run { names: @apps.keys(), first_tick: @kernel.now() + 1, ticks: [], notes: [] }
  for _ in 0..ticks {
    activity = @kernel.tick()
    run.ticks.push(activity)
    @deliver_events(edit run.notes)
    if activity.app() is some(app) {
      while @processes[Int(app)].answer_request(edit @kernel, edit run.notes) {
        @deliver_events(edit run.notes)
      }

      @processes[Int(app)].run(activity, edit @kernel, @apps, edit run.notes)
      @deliver_events(edit run.notes)
    }
  }

  run
}

// Finds an application by the name of its script.
pub fn Machine.app(self, name: Str) -> App? { @apps.get(name) }

pub fn Machine.outcome(self, app: App) -> Outcome { @processes[Int(app)].outcome }

fn Machine.start(edit self, script: Script) fails Refusal {
  app = @kernel.admit(script.guarantee)
  var process = Process.new(app, script)
  for slot in script.slots { process.claim_slot(slot, edit @kernel) }
  @apps[script.name] = app
  @processes.push(process)
}

// Moves the kernel's latest events to the notes, and tells each application of its own.
fn Machine.deliver_events(edit self, edit notes: List<Note>) {
  for entry in @kernel.take_trace() {
    notes.push(Note { at: entry.at, app: entry.app, what: :kernel(entry.event) })
    @processes[Int(entry.app)].notice(entry, @kernel, edit notes)
  }
}
