// Runs scripted applications on the kernel, to show how cooperative and stubborn ones fare.

pub module

import unicode
import ./apps/held
import ./apps/log { Log }
import ./apps/note
import ./apps/pager
import ./apps/process { Process }
import ./apps/run
import ./apps/script
import ./lender { Activity, App, Config, Kernel, Refusal, Unit }

pub type Script = script.Script
pub type Step = script.Step
pub type Effort = script.Effort
pub type Purpose = held.Purpose
pub type Reaction = script.Reaction
pub type Block = held.Block
pub type Policy = pager.Policy
pub type Outcome = process.Outcome
pub type Run = run.Run
pub type Note = note.Note
pub type Happening = note.Happening

pub type Problem = name_taken | unknown_recipient(Text) | refused(Refusal)

// `name` is that of the script that's at fault.
pub data BootError { name: Text, problem: Problem }

BootError is Shown {
  fn text(self) -> Text {
    reason = match @problem {
      :name_taken => "another script has that name"
      :unknown_recipient(name) => "it donates to {name}, and no other script has that name"
      :refused(refusal) => "{refusal}"
    }

    "can't start {@name}: {reason}"
  }
}

pub type Machine { pub readonly kernel: Kernel, processes: List<Process>, apps: Map<Text, App> }

// Admits the applications in order, and gives each its slots.
pub fn Machine.new(config: Config, scripts: [Script]) -> Machine fails BootError {
  var machine = Machine { kernel: Kernel.new(config), processes: [], apps: Map() }
  for script in scripts {
    if machine.apps.has(script.name) { fail BootError { name: script.name, problem: :name_taken } }
    machine.start(script) catch refusal {
      fail BootError { name: script.name, problem: :refused(refusal) }
    }
  }

  for script in scripts {
    for step in script.steps {
      if step is :donate(name) and (name == script.name or not machine.apps.has(name)) {
        fail BootError { name: script.name, problem: :unknown_recipient(name) }
      }
    }
  }

  machine
}

// Runs for some more ticks. The result has an item for each, so make a very long run in pieces.
pub fn Machine.run(edit self, ticks: Size) -> Run {
  var log = Log.new(@apps.keys(), @kernel.now())
  for _ in 0..ticks {
    activity = @kernel.tick()
    log.begin_tick(@kernel.now(), activity)
    @deliver_events(edit log)
    if activity.app() is some(app) { @resume(app, activity, edit log) }
  }

  log.into_run()
}

// Finds an application by the name of its script.
pub fn Machine.app(self, name: Str) -> App? { @apps.get(name) }

pub fn Machine.outcome(self, app: App) -> Outcome { @processes[Int(app)].outcome() }

// Returns none if the block isn't in any of the application's pages.
pub fn Machine.page_of(self, app: App, block: Block) -> Unit? {
  @processes[Int(app)].holdings.pages.page_of(block)
}

// Returns a block's count on the application's disk, which leaves out updates that are only in a
// page.
pub fn Machine.on_disk(self, app: App, block: Block) -> u64 {
  @processes[Int(app)].holdings.pages.on_disk(block)
}

// Sets the applications side by side, with a column for each.
pub fn Machine.scoreboard(self) -> Text {
  rows: List<List<Text>> = [
    [""] + @apps.keys(),
    @score_row("ticks run", app => @kernel.usage(app).ran),
    @score_row("ticks overstayed", app => @kernel.usage(app).overstayed),
    @score_row("ticks deducted", app => @kernel.usage(app).deducted),
    @score_row("evictions", app => @outcome(app).evictions),
    @score_row("work saved", app => @outcome(app).saved_work),
    @score_row("work lost", app => @outcome(app).lost_work),
    @score_row("surrendered", app => @outcome(app).surrendered),
    @score_row("repossessed", app => @outcome(app).repossessed),
    @score_row("essentials lost", app => @outcome(app).essentials_lost),
    @score_row("slots held", app => @kernel.held(app, :slot)),
    @score_row("pages held", app => @kernel.held(app, :page)),
    @score_row("reads", app => @outcome(app).reads),
    @score_row("updates", app => @outcome(app).updates),
    @score_row("faults", app => @outcome(app).faults),
    @score_row("disk ticks", app => @outcome(app).disk_ticks),
    @score_row("updates lost", app => @outcome(app).updates_lost),
  ]

  alignments =
    List.filled_by(@apps.size + 1, column => if column == 0 { unicode.Align.left } else { :right })
  unicode.format_table(rows, alignments)
}

fn Machine.score_row(self, title: Str, score: fn(App) -> Int) -> List<Text> {
  [Text(title)] + @apps.map((_, app) => "{score(app)}")
}

fn Machine.start(edit self, script: Script) fails Refusal {
  app = @kernel.admit(script.guarantee)
  var process = Process.new(app, script)
  for slot in script.slots { process.claim_slot(slot, edit @kernel) }
  @apps[script.name] = app
  @processes.push(process)
}

// Lets the application that has this tick answer its requests, and then take a step. Units are
// surrendered one at a time, so that it always knows what it holds.
//
// A script's notes go straight into the log, but the kernel's events wait in its trace until
// they're delivered. So each of these calls has to make its notes before it causes any event. A
// note that comes after events, such as a refusal that ends a hold, is left to `follow_up`.
fn Machine.resume(edit self, app: App, activity: Activity, edit log: Log) {
  while @processes[Int(app)].answer_request(edit @kernel, edit log) { @deliver_events(edit log) }

  progress = @processes[Int(app)].play(activity, edit @kernel, @apps, edit log)
  @deliver_events(edit log)
  @processes[Int(app)].follow_up(progress, edit @kernel, edit log)
  @deliver_events(edit log)
}

// Logs each of the kernel's latest events, and tells its application before it logs the next. So a
// note of what a repossession or an eviction cost comes right after that event.
fn Machine.deliver_events(edit self, edit log: Log) {
  for entry in @kernel.take_trace() {
    log.add_event(entry)
    @processes[Int(entry.app)].notice(entry.event, edit log)
  }
}
