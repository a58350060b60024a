# Reviews

## 2027-01-09, of 951d70c
I found one bug, which is of speed. I found no wrong answer, no panic and no unreported loss.

### Bug: taking over or withdrawing many promises takes minutes
Both inputs have 3 slots, n = 1,048,576 pages and a patience of 50, and call `machine.run(80)`. The
scripts are mule, cache and db, in slots 0, 1 and 2. mule ignores requests, and its steps are
`[:hold(n, :essential, :page), :work(1000)]`. db is guaranteed n pages.

| | cache's steps | db's steps | Time |
|-|-|-|-|
| Takeovers | `:hold(n / 2, :spare, :page), :work(1000)` | `:hold(n, :essential, :page), :work(1000)` | 326 s |
| Withdrawals | `:hold(n / 2, :spare, :page), :work(7), :hold(0, :spare, :page), :work(1000)` | `:hold(n / 2, :essential, :page), :work(1000)` | 347 s |

Each should take seconds at most. If cache only works, the first gives db the same n pages in 0.3 s.
With `:work(1)` for `:work(7)`, so that cache withdraws before db asks, the second takes 0.08 s.

db does end with the right number of pages. Each input takes about 5 s with 131,072 pages, and 21 s
with 262,144. README.md admits this growth for takeovers. I count it because a million pages is only
a 4 GiB machine, a size that README.md itself measures paging at, and far below the limit of 2^31.

### For the owner to decide
Each follows the rules as they're written, and I saw each happen.
1. **With every default, a script that cooperates loses updates.** There are 8 slots and 4 pages.
   tidy holds all four and updates a block in each. db, guaranteed 4, asks for them at tick 251.
   tidy gets one turn, writes back two, and loses the other two updates at tick 363. Should the
   default patience allow for write-backs?
2. **It can lose an essential page while it has an empty spare one.** There are 8 slots and 2 pages.
   tidy has one of each and a disk time of 10, and is flushing when it's asked for a page at tick
   91. It surrenders nothing during a transfer, so at tick 203 it loses the essential page and its
   update. Should an empty page go at once?
3. **A brief guarantee can stop another script for good.** There are 2 slots, and no guarantees at
   boot. hog changes to 2 slots and holds both, so ann surrenders her only one at tick 11. By tick
   24 hog has given back the slot and the guarantee. The slot stays free, and ann never has a turn
   in which to ask for it. Should a script's last slot be protected, or README.md warn of this?
4. **A waiter can block a guarantee for ever** (NOTES.md's open question). A holds all 4 pages. On
   each tick B withdraws and asks again, so no deadline comes. A's change to 4 pages was refused
   1,000 times in 1,000. A can get there by surrendering a page, changing and asking for it back,
   but that wipes the page.
5. **The kernel believes whoever names an application.** Any code that has the kernel can write
   `App(0)`, and read that application's page or act for it. Scripts can't. It matters if students'
   own applications share a kernel.

### Also seen, and harmless
With a disk time of 1, a `:hold` that gives back an empty page and then writes back another logs the
write-back first. Both lines have the right tick.

### Tried, with nothing found
All but the last line ran from a separate project that had added the package.
- 200,000 random machines of 400 ticks, with 1 to 6 scripts and every kind of step. They included no
  pages, scripts with no slot, a turn of 1, a turn that's all warning, no grace, and 2^32 - 1 as a
  patience, delay, count, block, guarantee, save time or disk time. On each tick I checked that
  pages, updates and debts add up, that the minimums of pages fit, and that no page was repossessed
  below one.
- A million blocks through 500,000 pages under each policy, in order and strided in reverse (under
  1 s each), 10,000 scripts that change their guarantees, and a grace of a million with a turn of 1.
- Names that are empty, wide or have control characters, a chain of donations, a hold of 2^56, a
  repeated boot slot, three boot errors, and a withdrawal with both purposes awaited.
- README.md's two programs.
- demo/twins.stet against README.md's figures, and test/constant_time.sh.

## 2027-01-09, of 8ddfb5e
I looked where the first review didn't, and found one rare bug. I found no panic and no unreported
loss. The code hasn't changed since that review, so its bug of speed is still open.

### Bug: the default patience can give a cooperative script no turn in which to answer
The input is `Config { slots: 13, pages: 2, timing: Timing { turn: 4 } }`, so the patience is 104,
and `machine.run(200)` with these scripts in slots 0 to 3.

| Script | Settings | Steps |
|-|-|-|
| tidy | `save_time: 6` | `:hold(1, :essential, :page), :hold(1, :spare, :page), :work(1000)` |
| db | guaranteed 1 page | `:end_turn, :hold(1, :essential, :page), :work(1000)` |
| mule, ox | `on_warning: :ignore` | `:end_turn, :end_turn, :work(1000)` |

tidy should get a tick before the deadline, surrender its spare page 1 and keep page 0. README.md
says that the default patience "gives a script that cooperates a turn in which to answer", and its
only exception is write-backs. tidy heeds warnings and requests at once, keeps its slot, makes no
transfer and is never evicted. Its save does run into the grace.

It has no tick from 61 to 164, and loses its essential page just as a stubborn script would:
```text
 61  tidy  is asked for a page for db, before tick 165
109  tidy  gets its turn in slot 0
109  tidy  has 4 ticks deducted
165  tidy  has page 0 repossessed
165  tidy  needed page 0, which was essential
```
With `save_time: 5` it surrenders page 1 at tick 108. The patience is just what the owner's formula
gives (bbcea9f), so the owner may prefer to narrow the promise.

Of 30,000 random machines with the default patience, such a script had a unit repossessed in one.
That was among the 2,541 in which its save could overstay by a whole turn. It never happened with
the default timing.

### For the owner to decide
Each follows the rules as they're written, and I saw each happen. All use the default timing and
patience.
1. **A cooperative server loses an update while its client waits for it.** There are 1 slot and 2
   pages. The server has no slot, and holds an updated essential page and an empty spare one. Its
   client, guaranteed a page, has the steps `:donate("server"), :hold(1, :essential, :page),
   :read(0), :donate("server")`. It asks at tick 11, and then spends every turn waiting in the read,
   so the server can't answer. At tick 111 the server loses the essential page and its update.
   Should README.md say that the default patience does nothing for a script that has no slot?
2. **Two applications can each lose a page to the other, for nothing.** There are 8 pages, and both
   scripts ignore requests. ann holds 5. bob, guaranteed 3, holds 3 and asks for a fourth at tick
   11. bob then drops his guarantee, ann raises hers to 4, and she asks for another at tick 63. Each
   has a page repossessed and loses an update, and they end with 5 and 3 again. Should requests that
   cross cancel out?
3. **A guaranteed slot is no use to a script that boots without one.** Alone on 2 free slots, and
   guaranteed one, it had no tick in 10,000 in which to ask. Should that be a boot error?

### Also seen, and not counted
- A stubborn script whose `:hold` gives back an essential page while it's asked for one scores 1
  "surrendered" and 0 "essentials lost".
- Scripts that each want all of 1,048,576 pages take 0.2 s for their first round if there are 100 of
  them, 10 s if there are 1,000 and 148 s if there are 10,000. That's within README.md's cost for
  each request, and 10,000 such scripts is hardly a real class's machine.

### Tried, with nothing found
All but the last line ran from a separate project that had added the package.
- The kernel without scripts: 40,000 random machines of 400 calls, with late admissions, several
  donations in a tick and debts of many turns. I rebuilt the owners, requests, minimums and debts
  from the trace alone, and they matched after every call, through 2,426 takeovers.
- Asking for half of a million slots, or pages (0.1 s). Asking for a million updated pages at once
  (2 s), of which a cooperative script lost no update, and a stubborn one counted each as lost.
- The log and the chart of 5 million ticks, with widths from 1 to 2^56 (under 3 s each), and the
  scoreboard of 100,000 scripts.
- 2^27 pages, all lent and written, and then 1,000 more admissions. A page cost 20 bytes. I didn't
  try 2^31, which needs 40 GiB.
- Changing `machine.kernel`, the config, the patience or a list of requests from outside. None
  compiles.
- demo/main.stet, and bench/main.stet, whose times were at most 2.5 times README.md's.
