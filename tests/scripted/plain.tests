// A slow, obvious player of scripts that's written from the rules. It keeps one list of what it
// holds, and searches that for everything. It runs on a real kernel, but never uses a page's
// number.

import lender { Activity, App, Config, Entry, Kernel, Resource, Unit }
import lender/scripted { Block, Happening, Note, Purpose, Script }

pub data Held {
  resource: Resource,
  unit: Unit,
  purpose: Purpose,
  block: Block? = none,
  count: u64 = 0,
  loaded_at: Int = 0,
  used_at: Int = 0,
}

// It's a write-back if it has no block to load.
data Job { page: Unit, load: Block?, ticks_left: Int }

pub data Player {
  app: App,
  script: Script,
  held: List<Held> = [],  // In the order of arrival.
  awaited: List<(Resource, Purpose)> = [],
  disk: Map<Block, u64> = Map(),
  job: Job? = none,
  steps_done: Int = 0,
  worked: Int = 0,
  unsaved: Int = 0,
  saving: Int? = none,  // The ticks that a save still needs, if there's work to save.
  warned_at: Int = 0,
}

pub data PlainMachine {
  kernel: Kernel,
  players: List<Player> = [],
  notes: List<Note> = [],
  noted: Int = 0,  // How many of the entries in the kernel's trace are among the notes already.
  disk_ticks: List<Int> = [],
}

pub fn PlainMachine.new(config: Config, scripts: [Script]) -> PlainMachine {
  var machine = PlainMachine { kernel: Kernel.new(config) }
  for script in scripts {
    app = machine.kernel.admit(script.guarantee)
    for slot in script.slots { machine.kernel.borrow(app, :slot, slot) }
    awaited = script.slots.map(_ => (Resource.slot, Purpose.essential))
    machine.players.push(Player { app, script, awaited })
  }

  machine
}

pub fn PlainMachine.tick(edit self) {
  activity = @kernel.tick()
  @catch_up()
  app = activity.app() else return
  var me = copy @players[Int(app)]
  is_heeding =
    activity is not :running(_) and me.script.on_warning.is_due(@kernel.now() - me.warned_at)

  for resource in Resource.all { me.answer(resource, edit self) }
  if is_heeding {
    if me.save(edit self) {
      @kernel.end_turn(app)
      if me.job is none and me.step() is :end_turn { me.steps_done += 1 }
    }
  } else {
    if me.job is none and me.is_asked(:page, @kernel) { me.write_back(me.to_surrender(:page)) }
    if me.job is none and me.take_step(edit self) { me.steps_done += 1 }
    if me.job is not none { me.spin_disk(edit self) }
  }

  @players[Int(app)] = me
  @catch_up()
}

fn PlainMachine.catch_up(edit self) {
  noted = replace(edit @noted, 0)
  for number, Entry { at, app, event } in @kernel.take_trace() {
    if number >= noted { @notes.push(Note { at, app, what: :kernel(event) }) }
    edit me = @players[Int(app)]
    match event {
      :lent(resource, unit) => {
        purpose = me.stop_awaiting(resource, [:essential, :spare]) else panic("it's unexpected")
        me.held.push(Held { resource, unit, purpose })
      }
      :lost_promise(resource, _, _) => _ = me.stop_awaiting(resource, [:spare, :essential])
      :repossessed(resource, unit) => {
        gone = me.held.remove(me.find(resource, unit))
        if resource is :page and me.job?.page == unit { me.job = none }
        if gone.block is some(block) and me.unwritten(gone) > 0 {
          @notes.push(Note { at, app, what: :lost_updates(block, unit, me.unwritten(gone)) })
        }

        if gone.purpose is :essential {
          @notes.push(Note { at, app, what: :lost_essential(resource, unit) })
        }
      }
      :warned => me.warned_at = at
      :evicted => {
        if me.unsaved > 0 { @notes.push(Note { at, app, what: :lost_work(me.unsaved) }) }
        (me.unsaved, me.saving) = (0, none)
      }
      else => {}
    }
  }
}

// It looks at a copy of the kernel, to see what has happened there first.
fn PlainMachine.note(edit self, app: App, what: Happening) {
  var kernel = copy @kernel
  for entry in kernel.take_trace()[@noted..] {
    @notes.push(Note { at: entry.at, app: entry.app, what: :kernel(entry.event) })
    @noted += 1
  }

  @notes.push(Note { at: @kernel.now(), app, what })
}

fn Player.step(self) -> read scripted.Step { @script.steps[@steps_done % @script.steps.size] }

fn Player.find(self, resource: Resource, unit: Unit) -> Int {
  @held.find_where(held => held.resource == resource and held.unit == unit) else panic("not held")
}

fn Player.units(self, resource: Resource, purpose: Purpose) -> List<Held> {
  @held.filter(held => held.resource == resource and held.purpose == purpose)
}

fn Player.stop_awaiting(edit self, resource: Resource, purposes: [Purpose]) -> Purpose? {
  at = try purposes.filter_map(purpose => @awaited.find((resource, purpose))).first()
  @awaited.remove(at).1
}

fn Player.unwritten(self, held: Held) -> Int {
  if held.block is some(block) { Int(held.count - (@disk.get(block) else 0)) } else { 0 }
}

fn Player.choose(self, pages: [Held]) -> Held? {
  match @script.policy {
    :least_recently_used => pages.min_by(held => held.used_at)
    :most_recently_used => pages.max_by(held => held.used_at)
    :first_loaded => pages.min_by(held => held.loaded_at)
  }
}

fn Player.to_give_back(self, resource: Resource, purpose: Purpose) -> Held? {
  units = @units(resource, purpose)
  units.last_where(held => held.block is none) else @choose(units)
}

fn Player.to_surrender(self, resource: Resource) -> Held {
  @to_give_back(resource, :spare) else @to_give_back(resource, :essential) else panic("it has none")
}

fn Player.is_asked(self, resource: Resource, kernel: Kernel) -> Bool {
  kernel.requests(@app, resource)
    .any(request => @script.on_request.is_due(kernel.now() + kernel.patience - request.deadline))
}

fn Player.answer(edit self, resource: Resource, edit machine: PlainMachine) {
  while @is_asked(resource, machine.kernel) {
    chosen = @to_surrender(resource)
    if @unwritten(chosen) > 0 or (resource is :page and @job?.page == chosen.unit) { return }
    if chosen.purpose is :essential { machine.note(@app, :nothing_spare(resource)) }
    @give_back(chosen, edit machine.kernel)
  }
}

fn Player.give_back(edit self, held: Held, edit kernel: Kernel) {
  kernel.give_back(@app, held.resource, held.unit)
  _ = @held.remove(@find(held.resource, held.unit))
}

fn Player.save(edit self, edit machine: PlainMachine) -> Bool {
  left = @saving else return true
  @saving = if left > 1 { left - 1 } else { none }
  if @saving is none { machine.note(@app, :saved_work(replace(edit @unsaved, 0))) }
  @saving is none
}

// Says whether the step is over. If it begins a transfer, that gets this tick.
fn Player.take_step(edit self, edit machine: PlainMachine) -> Bool {
  match copy @step() {
    :work(effort) => {
      @saving = @saving else @script.save_time
      @unsaved += 1
      @worked = (@worked + 1) % effort
      return @worked == 0
    }
    :hold(count, purpose, resource) => @hold(count, purpose, resource, edit machine)
    :claim_slot(slot) => {
      if machine.kernel.owns(@app, :slot, slot) { return true }
      machine.kernel.borrow(@app, :slot, slot) catch refusal {
        machine.note(@app, :refused(refusal))
        return true
      }

      @awaited.push((:slot, :essential))
    }
    :set_guarantee(guarantee) => machine.kernel.set_guarantee(@app, guarantee) catch refusal {
      machine.note(@app, :refused(refusal))
    }
    :donate(name) => {
      if not @save(edit machine) { return false }
      to = machine.players.first_where(other => other.script.name == name) else panic("who?")
      machine.kernel.donate(@app, to.app) catch refusal {
        machine.note(@app, :refused(refusal))
        machine.kernel.end_turn(@app)
      }
    }
    :end_turn => {
      if not @save(edit machine) { return false }
      machine.kernel.end_turn(@app)
    }
    :read(block) => return @use_block(block, 0, edit machine)
    :update(block) => return @use_block(block, 1, edit machine)
    :flush => {
      updated = @held.filter(held => @unwritten(held) > 0)
      if updated.min_by(held => held.block else 0) is some(lowest) { @write_back(lowest) }
    }
  }

  @job is none
}

fn Player.hold(
  edit self,
  count: Int,
  purpose: Purpose,
  resource: Resource,
  edit machine: PlainMachine,
) {
  loop {
    total = @units(resource, purpose).size + @awaited.count(each => each == (resource, purpose))
    if total == count { return }
    if total < count {
      _ = machine.kernel.borrow_any(@app, resource) catch refusal {
        return machine.note(@app, :refused(refusal))
      }

      @awaited.push((resource, purpose))
    } else if @stop_awaiting(resource, [purpose]) is not none {
      machine.kernel.withdraw(@app, resource)
    } else {
      held = @to_give_back(resource, purpose) else panic("it has too many")
      if @unwritten(held) > 0 { return @write_back(held) }
      @give_back(held, edit machine.kernel)
    }
  }
}

fn Player.use_block(edit self, block: Block, amount: u64, edit machine: PlainMachine) -> Bool {
  if edit @held.first_where(held => held.block == block) is some(held) {
    held.count += amount
    held.used_at = machine.kernel.now()
    return true
  }

  pages = @units(:page, :essential) + @units(:page, :spare)
  chosen = pages.first_where(held => held.block is none) else @choose(pages) else {
    is_skipped = not @awaited.any(each => each.0 is :page)
    if is_skipped { machine.note(@app, :skipped(block)) }
    return is_skipped
  }

  if @unwritten(chosen) > 0 {
    @write_back(chosen)
  } else {
    machine.note(@app, :faulted(block, chosen.unit))
    @job = Job { page: chosen.unit, load: block, ticks_left: @script.disk_time }
  }

  false
}

fn Player.write_back(edit self, held: Held) {
  @job = Job { page: held.unit, load: none, ticks_left: @script.disk_time }
}

fn Player.spin_disk(edit self, edit machine: PlainMachine) {
  now = machine.kernel.now()
  machine.disk_ticks.push(now)
  job = @job.take() else return
  if job.ticks_left > 1 {
    @job = Job { ..job, ticks_left: job.ticks_left - 1 }
    return
  }

  at = @find(:page, job.page)
  held = @held[at]
  if job.load is some(block) {
    @held[at] = Held { ..held, block, count: @disk.get(block) else 0, loaded_at: now, used_at: now }
  } else if held.block is some(block) {
    @disk[block] = held.count
    machine.note(@app, :wrote_back(block, held.unit, held.count))
  }
}
