# Reviews

## 2027-01-09, of 951d70c
I found one bug, which is of speed. I found no wrong answer, no panic and no unreported loss.

### Bug: taking over or withdrawing many promises takes minutes
Both inputs have 3 slots, n = 1,048,576 pages and a patience of 50, and call `machine.run(80)`. The
scripts are mule, cache and db, in slots 0, 1 and 2. mule ignores requests, and its steps are
`[:hold(n, :essential, :page), :work(1000)]`. db is guaranteed n pages.

| | cache's steps | db's steps | Time |
|-|-|-|-|
| Takeovers | `:hold(n / 2, :spare, :page), :work(1000)` | `:hold(n, :essential, :page), :work(1000)` | 326 s |
| Withdrawals | `:hold(n / 2, :spare, :page), :work(7), :hold(0, :spare, :page), :work(1000)` | `:hold(n / 2, :essential, :page), :work(1000)` | 347 s |

Each should take seconds at most. If cache only works, the first gives db the same n pages in 0.3 s.
With `:work(1)` for `:work(7)`, so that cache withdraws before db asks, the second takes 0.08 s.

db does end with the right number of pages. Each input takes about 5 s with 131,072 pages, and 21 s
with 262,144. README.md admits this growth for takeovers. I count it because a million pages is only
a 4 GiB machine, a size that README.md itself measures paging at, and far below the limit of 2^31.

### For the owner to decide
Each follows the rules as they're written, and I saw each happen.
1. **With every default, a script that cooperates loses updates.** There are 8 slots and 4 pages.
   tidy holds all four and updates a block in each. db, guaranteed 4, asks for them at tick 251.
   tidy gets one turn, writes back two, and loses the other two updates at tick 363. Should the
   default patience allow for write-backs?
2. **It can lose an essential page while it has an empty spare one.** There are 8 slots and 2 pages.
   tidy has one of each and a disk time of 10, and is flushing when it's asked for a page at tick
   91. It surrenders nothing during a transfer, so at tick 203 it loses the essential page and its
   update. Should an empty page go at once?
3. **A brief guarantee can stop another script for good.** There are 2 slots, and no guarantees at
   boot. hog changes to 2 slots and holds both, so ann surrenders her only one at tick 11. By tick
   24 hog has given back the slot and the guarantee. The slot stays free, and ann never has a turn
   in which to ask for it. Should a script's last slot be protected, or README.md warn of this?
4. **A waiter can block a guarantee for ever** (NOTES.md's open question). A holds all 4 pages. On
   each tick B withdraws and asks again, so no deadline comes. A's change to 4 pages was refused
   1,000 times in 1,000. A can get there by surrendering a page, changing and asking for it back,
   but that wipes the page.
5. **The kernel believes whoever names an application.** Any code that has the kernel can write
   `App(0)`, and read that application's page or act for it. Scripts can't. It matters if students'
   own applications share a kernel.

### Also seen, and harmless
With a disk time of 1, a `:hold` that gives back an empty page and then writes back another logs the
write-back first. Both lines have the right tick.

### Tried, with nothing found
All but the last line ran from a separate project that had added the package.
- 200,000 random machines of 400 ticks, with 1 to 6 scripts and every kind of step. They included no
  pages, scripts with no slot, a turn of 1, a turn that's all warning, no grace, and 2^32 - 1 as a
  patience, delay, count, block, guarantee, save time or disk time. On each tick I checked that
  pages, updates and debts add up, that the minimums of pages fit, and that no page was repossessed
  below one.
- A million blocks through 500,000 pages under each policy, in order and strided in reverse (under
  1 s each), 10,000 scripts that change their guarantees, and a grace of a million with a turn of 1.
- Names that are empty, wide or have control characters, a chain of donations, a hold of 2^56, a
  repeated boot slot, three boot errors, and a withdrawal with both purposes awaited.
- README.md's two programs.
- demo/twins.stet against README.md's figures, and test/constant_time.sh.
