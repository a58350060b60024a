// The trace of a machine, which has what its applications made of the kernel's events as well.

import ../lender { App, Event, Refusal, Resource, Tick, Unit }
import ./held { Block }

pub type Happening =
  | kernel(Event)
  | refused(Refusal)
  | saved_work(Size)
  | lost_work(Size)
  | nothing_spare(Resource)          // It's about to surrender an essential unit.
  | lost_essential(Resource, Unit)   // The unit that was just repossessed was essential.
  | faulted(Block, Unit)             // It begins to load that block into that page.
  | wrote_back(Block, Unit, u64)     // The count that's now on disk.
  | lost_updates(Block, Unit, Size)  // How many were only in the page that was just repossessed.
  | skipped(Block)                   // It has no page for that block, and none is promised.

pub data Note { at: Tick, app: App, what: Happening }

// Says what happened, as the rest of a sentence that begins with the application's name.
pub fn Happening.describe(self, names: [Text]) -> Text {
  match self {
    :kernel(event) => describe_event(event, names)
    :refused(refusal) => "is refused: {refusal}"
    :saved_work(work) => "saves {ticks(work)} of work"
    :lost_work(work) => "loses {ticks(work)} of unsaved work"
    :nothing_spare(resource) => "has no spare {resource.name}, so an essential one has to go"
    :lost_essential(resource, unit) => "needed {resource.name} {unit}, which was essential"
    :faulted(block, page) => "faults on block {block}, and begins to load it into page {page}"
    :wrote_back(block, page, count) =>
      "writes back block {block} from page {page}, with a count of {count}"
    :lost_updates(block, page, count) =>
      "loses {count.with_noun("update", "updates")} of block {block} with page {page}"
    :skipped(block) => "skips its step on block {block}, since it has no page"
  }
}

fn describe_event(event: Event, names: [Text]) -> Text {
  match event {
    :lent(resource, unit) => "borrows {resource.name} {unit}"
    :gave_back(resource, unit) => "gives back {resource.name} {unit}"
    :asked(resource, waiter, deadline) =>
      "is asked for a {resource.name} for {names[Int(waiter)]}, before tick {deadline}"
    :surrendered(resource, unit) => "surrenders {resource.name} {unit}"
    :excused(resource) => "is excused from a request, since another {resource.name} came back"
    :repossessed(resource, unit) => "has {resource.name} {unit} repossessed"
    :lost_promise(resource, taker, deadline) =>
      "loses to {names[Int(taker)]} the {resource.name} that it was promised by tick {deadline}"
    :withdrew(resource, deadline) => "withdraws its promise of a {resource.name} by tick {deadline}"
    :released(resource, waiter, deadline) =>
      "is excused from a {resource.name} due at {deadline}, since {names[Int(waiter)]} withdrew"
    :turn_began(slot) => "gets its turn in slot {slot}"
    :deducted(count) => "has {ticks(count)} deducted"
    :warned => "is warned that its turn is ending"
    :overstayed(count) => "overstayed by {ticks(count)}"
    :yielded => "ends its turn"
    :donated(recipient, count) => "donates {ticks(count)} to {names[Int(recipient)]}"
    :evicted => "is evicted"
    :guaranteed(slots, pages) =>
      "changes its guarantee to {units(slots, :slot)} and {units(pages, :page)}"
  }
}

fn ticks(count: Size) -> Text { count.with_noun("tick", "ticks") }

fn units(count: Size, resource: Resource) -> Text {
  count.with_noun(resource.name, "{resource.name}s")
}
