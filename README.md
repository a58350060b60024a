# lender
This package is a small, simulated kernel for students of operating systems. The kernel only lends.
It hands raw time slots and memory pages to applications, asks for them back openly, and takes them
by force only after a deadline. What they're used for is up to the applications, as in an exokernel.

You write a few applications as scripts, run them side by side, and see from a chart and a log how
the cooperative and the stubborn ones fare. Time is counted in *ticks*, so every run repeats
exactly.

## How the kernel works
**Time.** The processor is shared by a row of *slots*, the time vector, which repeats forever. Each
slot gives its owner a *turn*, and a slot that nobody owns is idle. An application may end its turn
early, or *donate* the rest of it to another.

On the last ticks of its turn, an application gets a *warning*. It should then save its work and end
the turn, since the kernel saves nothing for it. If it carries on past the end, it *overstays*. The
*grace* is how many ticks it may overstay before it's *evicted*, which loses its unsaved work. Every
tick that it overstays is a *debt*, which is deducted from its later turns, including donated ones.
A debt that's longer than a turn swallows it, and the rest carries over until it's paid.

**Lending.** Slots and pages are lent in the same way, and a *unit* means either. If an application
wants a unit and none is free, the kernel makes a *request* of another that can spare one. It
*promises* that unit to the first, who is the request's *waiter*. The one that's asked can
*surrender* any unit that it chooses. If it hasn't by the *deadline*, the kernel *repossesses* the
one that it has held longest. Either way the unit goes straight to the waiter. A request stays open
until a unit settles it or its waiter withdraws.

The *patience* is the time from a request to its deadline. It runs on the clock, whether or not the
application gets a turn in which to answer. An application's *guarantee* is a minimum of slots and a
minimum of pages, and the kernel never takes it below either.

A `Config` gives the number of slots and of pages, and may change these defaults:

| Setting | Default, in ticks | What it is |
|-|-|-|
| `timing.turn` | 10 | The length of a turn. |
| `timing.warning` | 2 | How many of a turn's last ticks are under warning. |
| `timing.grace` | 4 | How long an application may overstay. |
| `patience` | 100, or more for a long vector | The time to answer a request. See "The patience". |

## Your first chart
You need `stet` and a copy of this package. In an empty folder, run these commands, with the
package's folder in place of `PATH`. They start a program, and add the package to it. The package
uses no ports, so it needs no permissions.
```sh
stet new . tool empty
stet add PATH course/lender
```
Replace src/main.stet with this program. It imports both of the package's modules: the kernel, and
the player of scripts. Its two scripts each ask for three pages and then work, but tidy cooperates
with the kernel and mule ignores it.
```stet
import course/lender { Config, Timing }
import course/lender/scripted { Machine, Script }

fn main() {
  tidy = Script { name: "tidy", slots: [0], steps: [:hold(3, :spare, :page), :work(50)] }
  mule = Script { ..tidy, name: "mule", slots: [1], on_warning: :ignore, on_request: :ignore }
  timing = Timing { turn: 6, warning: 1, grace: 2 }
  var machine = Machine.new(Config { slots: 2, pages: 4, timing, patience: 20 }, [tidy, mule])
  run = machine.run(38)
  Console.print(run.chart())  // See also run.log() and machine.scoreboard().
}
```
Then run `stet run`, which prints this chart.
```text
tick  1
tidy  #####w........#####w......#####w......
mule  ......#####w!!......###w!!......###w!!
```
Each column is a tick. A `#` is one that was run, `w` is one under warning and `!` is an overstay.
The mule overstays by two ticks and is evicted with its work unsaved, and its next turn is two ticks
shorter.

Print `machine.scoreboard()` for the totals, or `run.log()` for the whole story. The log has each
event in the kernel's *trace*, along with the scripts' own notes.

There are three larger examples, which you run from this package's own folder:

| Command | What it shows |
|-|-|
| `stet run demo/main.stet` | A client asks tidy and mule for pages, and donates its turns to a server. |
| `stet run demo/twins.stet` | Repossession destroys a stubborn script's updates. See "Paging". |
| `stet run demo/handover.stet` | A guarantee passes between two scripts. See "Changing a guarantee". |

## Writing scripts
A `Script` needs a `name` and its `steps`, and has these settings too:

| Setting | Default | What it is |
|-|-|-|
| `slots` | None | The slots that it's lent at boot. |
| `guarantee` | 0 slots and 0 pages | The minimums that it starts with. |
| `save_time` | 1 | How many ticks it takes to save its work. |
| `on_warning` | `:at_once` | How soon it starts to save when it's warned, so as to end its turn. |
| `on_request` | `:at_once` | How soon it surrenders a unit when it's asked. |
| `disk_time`, `policy` | 3, `:least_recently_used` | See "Paging". |

`on_warning` and `on_request` can each be `:at_once`, `:after(ticks)` or `:ignore`.

A script holds each unit for a purpose. A `:spare` one is cheap to lose, like a page of a cache, and
an `:essential` one isn't. A script surrenders its spare units first. The kernel can't tell them
apart, so it may repossess an essential one.

The steps repeat forever:

| Step | What it does |
|-|-|
| `:work(ticks)` | Does work, which is lost if the application is evicted before it saves. |
| `:hold(count, purpose, resource)` | Borrows or gives back, so as to have that many `:essential` or `:spare` units of `:slot` or `:page`. Promised units count, and it withdraws those before it gives any back. |
| `:claim_slot(slot)` | Borrows one particular slot. |
| `:donate(name)` | Saves, and gives the rest of the turn to another application. |
| `:end_turn` | Saves, and gives up the rest of the turn. |
| `:read(block)`, `:update(block)` | Reads a block of its own disk, or adds 1 to it, once the block is in one of its pages. |
| `:flush` | Writes back each updated block, lowest first. |
| `:set_guarantee(guarantee)` | Replaces its guarantee, which takes a tick and isn't work. The log shows the new minimums or the refusal, and either way it goes on. |

A script needs the processor to ask for a slot. So one that has no slot, and hasn't been promised
one, runs only when it's donated to, even if slots are free. That goes for one that boots with none,
and for one that surrenders its last. A guarantee of one slot protects a script's last slot, but
doesn't lend it one.

## Paging
Each script has a disk with blocks 0 to 2^32 - 1, and each block is a count that starts at 0. A read
or an update takes a tick if its block is in one of the script's pages. Otherwise the script
*faults*, and loads the block into an empty page, or else into the one that its `policy` chooses:
`:least_recently_used`, `:most_recently_used` or `:first_loaded`. A fault never borrows. With no
page the step waits if one is promised, and is skipped if not.

An update is only in its page until the block is *written back*. A script does that at a `:flush`,
and before it reuses the page or gives it up, but not when it saves its work. A load or a write-back
is a *transfer*, and takes `disk_time` of the script's own ticks. The chart shows those as `d` in
place of `#`. During a transfer the script takes no step. It still surrenders the page that it
chooses for a request, unless that page needs a write-back or is the transfer's own.

The log has each fault, write-back, skipped step and loss. `machine.outcome(app)` has the
scoreboard's counts, and `machine.page_of(app, block)` and `machine.on_disk(app, block)` follow one
block.

In demo/twins.stet, tidy and mule each hold three pages and keep updating a block in each, but the
mule ignores requests. A visitor keeps coming for a page from each of them. This is part of what
`stet run demo/twins.stet` prints, without the visitor's column.
```text
122  tidy     writes back block 1 from page 1, with a count of 6
123  tidy     surrenders page 1
141  mule     has page 3 repossessed
141  mule     loses 9 updates of block 0 with page 3

                  tidy  mule
essentials lost      5     5
updates             98   124
faults              28    22
disk ticks         109    74
updates lost         0    38
```
Each loses five pages. The mule keeps its own for longer and spends less time on the disk, so it
makes more updates. But repossession destroys 38 of them and leaves it 86, while tidy keeps all 98.
Cooperating isn't always enough, since a deadline doesn't wait for a write-back.

## The kernel by itself
To write applications of your own, call `tick`, and act for whichever one it names. To run this
example, put it in src/main.stet in place of the first one.
```stet
import course/lender { Config, Guarantee, Kernel }

fn main() {
  var kernel = Kernel.new(Config { slots: 1, pages: 2, patience: 5 })
  hog = kernel.admit(Guarantee { pages: 1 })
  ann = kernel.admit(Guarantee { pages: 1 })
  kernel.borrow(hog, :slot, 0)
  for _ in 0..2 { _ = kernel.borrow_any(hog, :page) }

  Console.print("{kernel.borrow_any(ann, :page)}")  // promised(5)
  for _ in 0..10 {
    if kernel.tick() is :warned(app) { kernel.end_turn(app) }
  }

  Console.print("{kernel.owns(ann, :page, 0)}")  // true, since the hog never answered
}
```

| Call | What it does |
|-|-|
| `admit(guarantee)` | Adds an application, if all the guaranteed minimums still fit. |
| `set_guarantee(app, guarantee)` | Replaces both of the application's minimums at once. See "Changing a guarantee". |
| `borrow(app, resource, unit)` | Lends one particular slot or page, if it's free. |
| `borrow_any(app, resource)` | Lends a free one, or else asks another application for one and promises it by the deadline. If nobody can be asked, a borrower that's short of its minimum takes over another's promise, and is told that one's deadline. |
| `withdraw(app, resource)` | Cancels the application's promise with the latest deadline, and excuses whoever was asked for it. |
| `give_back(app, resource, unit)` | Returns a unit, which answers the application's oldest request if it has one. |
| `read_page(app, page)`, `write_page(app, page, value)` | Reads or writes the `u64` in a page that the application owns, at any time and untraced. A page holds 0 whenever it's lent. |
| `tick()` | Repossesses what's overdue, and says who has the processor. |
| `end_turn(app)`, `donate(from, to)` | Gives up the rest of a turn, or gives it away. |
| `requests(app, resource)` | Returns an iterator over the requests that the application has yet to answer, oldest first. It has a `size`, and `list()` copies them. |
| `owns`, `owner`, `held`, `free`, `minimum`, `promised`, `usage`, `now` | Say how things stand. |
| `app_count()`, `has_admitted(app)` | Say who has been admitted. |
| `take_trace()` | Returns the events since it was last called. They pile up until then. |

A call that's refused fails with a `Refusal`. NOTES.md has the finer rules, such as whom the kernel
asks.

## The patience
If the `Config` gives no patience, it's `slots * (turn + grace)`, so that a round of the vector fits
in it, but at least 100 and at most 2^32 - 1. One that's given is used exactly, however short.
`kernel.patience` is the one in force.

The default gives a script a turn in which to answer, even if it overstays, so long as all three of
these are true:
- The script keeps a slot of its own. One that only runs on donations may get no turn.
- The grace is shorter than a turn. Otherwise a debt can swallow that turn.
- A round fits in the limit of 2^32 - 1.

The default allows nothing for write-backs, so give a longer patience if scripts have slow disks or
many updated pages.

## Changing a guarantee
An application that needs many pages for one burst can give up its guarantee afterward, and the room
is there for the next admission or change. `kernel.set_guarantee(app, Guarantee { pages: 1 })` sets
both minimums, so here that of slots becomes 0. It needs no turn, and is traced as
`:guaranteed(slots, pages)`, even if they're the same as before.

The change lends nothing, takes nothing and asks nobody. An application that's guaranteed more than
it holds borrows the rest in the usual way, and one that holds more keeps it until somebody asks.

In demo/handover.stet, ann is guaranteed all four pages until tick 22, and bob wants three. These
are some of the lines that `stet run demo/handover.stet` prints.
```text
11  bob  is refused: the guaranteed minimums wouldn't fit in the machine
22  ann  changes its guarantee to 0 slots and 1 page
31  bob  changes its guarantee to 0 slots and 3 pages
32  ann  is asked for a page for bob, before tick 62
```
A change that's refused leaves both minimums as they were, and isn't traced. There are two reasons,
and if both apply it's given the first:
- `:overcommitted`, if either minimum wouldn't fit beside those of the others.
- `:already_asked`, if the application has open requests for slots or for pages, and answering them
  would leave it below its new minimum of that kind. Those units are promised to others, so it has
  to answer first. What it has been promised doesn't count, since that may come later or be
  withdrawn.

## Speed
These times are rough, and depend on the computer. To measure most of them on yours, run
`stet build bench/main.stet -o tmp/bench` and then `tmp/bench`.

| What | How long it takes |
|-|-|
| An ownership check, which is one load from a table | 2 ns with a thousand pages, and 20 ns with 16 million or 268 million, where it misses the cache |
| A read or a write | An ownership check, and one more load or store |
| Lending a free page, or running a tick | 10 to 30 ns |
| Changing a guarantee | 4 ns, with any number of applications |
| Asking for a page and repossessing it | 90 ns with 8 applications, and 3 µs with 1,000 |
| A takeover or a withdrawal, with a few applications | 0.1 to 0.2 µs among a thousand open requests, and 0.2 to 0.7 µs among a million, in whatever order they were made |
| The same with 1,000 applications | 5 µs |
| A tick of a script that does nothing but page | 70 ns with 8 pages, and 0.5 µs with a million |

In a shortage, each request, deadline, unasked return, takeover and withdrawal looks at every
application. The times of the last two are averages, since each first indexes the requests that have
come since the one before. A script takes over or withdraws half of a million pages in about half a
second.

A page costs 20 bytes, and there can be 2^31. A disk only takes memory for the blocks that have been
written back.

## What's proved
In short, the kernel's rules about ownership, deadlines, guarantees and debts are proved. Its
choices within those rules, its trace, its speed and nearly all of what scripts do are only tested.
To check both, run `stet prove --thorough` and `stet test --thorough --scripts` in this package's
folder.

What follows holds for the kernel after any sequence of calls. The kernel takes each call to come
from the application that it names, so nothing stops your own code from acting in another's name.

**Ownership**
- Every slot and page has one owner or is free. The counts of what's held and free are true, and add
  up to the whole machine.
- A free unit is only lent by `borrow` or `borrow_any`, and each call lends just the one that it
  names or returns.
- An ownership check can't panic, and doesn't allocate.
- A page can be read or written by its owner, and by nobody else. A read returns what the owner last
  wrote since it was lent the page, or else 0, even if the page came straight back from `give_back`.
  A write changes no other page, and isn't traced.

**Requests and promises**
- An application loses a unit only by giving that unit back, or when the deadline of a request to it
  has come. A deadline is always the full patience after the request was made.
- Each request that reaches its deadline leaves the application that was asked with exactly one unit
  fewer, and the waiter with one more. A unit that's surrendered sooner answers the oldest request.
- What's promised arrives by its deadline, unless the waiter withdraws it or it's taken over.
- The count of what an application has been promised is true, and no request is open while a unit of
  its kind is free.
- `withdraw` cancels just the caller's promise with the latest deadline, and the request behind it.
  It moves no unit. It's refused just when the caller has no promise of that kind, and then it
  changes nothing.
- The patience never changes, and one that's given is used exactly. The default is at least 100, and
  covers `slots * (turn + grace)` up to a limit of 2^32 - 1.

**Guarantees.** An application is *short* if what it holds and is promised is less than its minimum.
- A tick never takes an application below its minimum, and takes nothing from one that's already
  there.
- `borrow_any` is never refused while a unit is free, or to an application that's short.
- Only an application that's short takes over a promise, and only when nothing is free and nobody
  can be asked. The other loses its promise with the latest deadline, and isn't left short. The
  request changes only its waiter, and no other request changes.
- All the guarantees fit in the machine together, and `admit` refuses just those that wouldn't.
- Only an application's own accepted `set_guarantee` alters its minimums, and they're then the ones
  that it gave. That call moves no unit, and alters no request and nothing that a page holds.
- `set_guarantee` is refused just for the two reasons under "Changing a guarantee", in that order,
  and then it changes nothing. Keeping or lowering both minimums is never refused.

**Turns**
- Each tick is charged to the application that has it. Nobody uses a turn before their whole debt is
  deducted, and no more is deducted than was overstayed.
- The ticks that an application has run, passed up or has left in its turn add up to those that it
  was given, plus its debt. Turns run behind time by exactly the sum of the debts.
- Turns go round the slots in order. Each goes to whoever owns the slot as it begins, or is idle if
  nobody does, and a donation gives the rest of it to the recipient. Either is shortened only by the
  debt of the application that gets it, and nobody gets the processor in any other way.
- An application is warned on the last ticks of its turn. Unless it gives up the processor, it keeps
  it to the end of the turn and the grace, and no longer.

**No crashes**
- `new`, `admit`, `set_guarantee`, `borrow`, `borrow_any`, `withdraw`, `give_back`, `read_page`,
  `write_page`, `tick`, `end_turn` and `donate` always end.
- They never panic, so long as every application that's named was admitted, and three limits aren't
  passed. Those are `last_tick` (nearly 2^56), `max_apps` (2^31 - 1) and 2^56 donations. Running out
  of memory isn't covered.

**A script's record of its updates.** Each update should be on disk, only in a page, or reported
lost. Just the bookkeeping behind that rule is proved:
- The record of a block goes up by 1 when an update is recorded.
- It goes down only when its page is recorded as lost, and then by the updates that weren't on disk.
- Only a write-back changes the disk.

## What's only tested
**The kernel's choices.** The tests make random calls of the kernel and of a slow, plain one, and
compare them. That's the check on these:
- whom the kernel asks or excuses, and whether it asks at all for an application that has its
  minimum
- whose promise is taken over, and which of several promises with one deadline goes
- which unit it lends or takes
- which reason a refusal gives, apart from `set_guarantee`'s
- that `requests` and `usage` return the records that the proofs are about
- that a deadline moves just one unit for each request. The proofs fix how many each application
  ends up with, but would let two that are both overdue have other units swapped as well.

**The default patience.** The tests check that it's no longer than it has to be, and that it gives
the turn that "The patience" describes, even to scripts that overstay. That turn may be too short
for their write-backs.

**The trace, the scripts and what's printed.** The tests run random scripts side by side, audit
their traces against the rules, and check what `:hold` and `:end_turn` achieve. They also compare
the whole log, and so its order, with that of a slow, plain player.

**Paging.** The tests compare random scripts with the plain player, and account for every update on
every tick. That's the check on these:
- which page is chosen, and when each transfer happens
- that each `:update` is recorded
- that only repossession loses an update, and that the log reports each loss
- that a transfer holds up no other page's surrender

**Constant time.** test/constant_time.sh counts the instructions of an ownership check, a read and a
write with valgrind. They have to be the same with a million units and 65,536 applications as with
four and two. Without valgrind that's skipped, but a test still fails if a check scans the machine.

**Many takeovers or withdrawals.** test/bulk_promises.sh gives each of its runs 10 seconds for a
million pages, with the promises made in many orders.

## What's checked as it runs
The program panics if it finds any of these:
- A script's own records disagree with the kernel.
- A page disagrees with the script's record of its block, at a write-back.
- A script reuses a page or gives it up before its block has been written back.
- One of the three limits under "No crashes" is passed.
- An application that wasn't admitted borrows, withdraws, changes its guarantee or is donated to, or
  you ask for its counts or its requests.
