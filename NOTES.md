# Notes

## Rules that always hold
1. Every slot and page has exactly one owner, or is free.
2. Nothing is taken from me unless I was asked for it and the request's deadline has come.
3. Nothing is taken from me that would leave me below my guaranteed minimum.
4. Every tick that I overstay comes out of my later turns once, and out of nobody else's.
5. I'm warned before my turn ends, and I'm not thrown off the processor before the grace is over.
6. What I'm promised arrives by its deadline, however stubborn the others are, unless I withdraw it
   or it's taken over. A takeover never leaves me short of my minimum, counting my promises, and
   never moves a deadline.
7. Checking who owns a slot or a page takes the same few steps on a machine of any size.
8. A turn goes to its slot's owner, and then to whoever it's donated to, and to nobody else.
9. A call that names only admitted applications never stops the kernel, within README.md's limits.
10. While I'm short of my minimum, counting my promises, I'm never refused when I ask for any unit.
11. I read from a page what I last wrote since it was lent to me, or else 0. Nobody else can read or
    change it.
12. Each of my updates is counted once: it's on disk, or only in a page, or reported lost. Only
    repossession loses one.
13. All the guarantees always fit in the machine together.
14. Only my own accepted change alters my guarantee, and it moves no slot or page.
15. A transfer never delays my surrender of a chosen page that needs no write-back, unless it's the
    transfer's own page.
16. The log gives events in the order in which they happened.

## Other rules
- Slots are asked for and repossessed just as pages are. Losing a slot doesn't cut short a turn
  that has begun in it.
- The kernel asks whoever is furthest above their minimum, counting their open requests, and only
  if that leaves them at least as far above it as the borrower. A tie goes to the first admitted.
- If nobody can be asked, a borrower that's short of its minimum, counting its promises, takes over
  a promise. No other borrower does. It comes from whoever is furthest above their minimum, counting
  what they hold and are promised, less what they've been asked for. A tie goes to the first
  admitted. The request keeps its giver, its deadline and its place.
- The promise that's taken over or withdrawn is the one with the latest deadline. On a tie it's the
  one that would be repossessed last, which is the newest request to the last admitted of their
  givers.
- A unit that's surrendered or repossessed goes straight to the application it was asked for.
- A unit that's given back unasked during a shortage settles the request whose deadline is nearest,
  even if the giver is the one waiting. So nothing is repossessed while a unit is free.
- Repossession comes at the very start of the deadline's tick. Deadlines run on the clock, whether
  or not the application gets a turn in which to answer.
- An application may choose to give back units that take it below its own minimum.
- A free slot, and the rest of a turn that's ended early, are idle. Deducted ticks aren't: the next
  turn starts that much sooner.
- A donated turn is one of its recipient's later turns, so it pays off the recipient's debt.
- A debt that's longer than a turn swallows it, and the rest carries over. A debt never lapses.
- Applications never exit, and a guarantee doesn't hold units empty. Others may use them until
  they're wanted.
- An application with open requests can raise that minimum only as far as what it holds, less those
  requests. Its promises don't count, since they may come later or be withdrawn. That holds even if
  a waiter keeps withdrawing and asking again. Once the requests are closed, it can have any minimum
  that fits.
- Requests that cross between two applications don't cancel out.
- A change that wouldn't fit is refused as `:overcommitted`, even if either minimum also covers a
  unit that has been asked for.
- A change leaves every request and promise as it is. A promise that's above a lowered minimum can
  be taken over, like any other.
- The kernel lets any application borrow, withdraw, give back or change its guarantee at any time. A
  script only does so while it has the processor.
- A `:hold` counts promised units as its own. If it has too many, it first withdraws what it awaits
  for that purpose, and only then gives back units. The kernel can't tell what a promise is for, so
  the latest goes, even if it was asked for with the other purpose in mind.
- A script whose promise is taken over awaits one fewer, spare before essential, and asks again at
  its next `:hold`.
- A script that heeds a warning puts off its step until its next turn, even a `:donate`. But if the
  step is `:end_turn`, ending the turn completes it, unless a transfer is under way. No step is
  taken then, so the `:end_turn` comes after the transfer, in a later turn.
- A script that's refused goes on to its next step. If its donation is refused, it ends its turn.
- A script's `:set_guarantee` isn't checked at boot. One that can never fit is refused each time
  that it comes round.
- A script's slots from boot and from `:claim_slot` are essential. Claiming one that it already has
  as a spare leaves it spare.
- An eviction loses a script's unsaved work, but not its place in its steps. So one that's evicted
  at an `:end_turn` gives up its next turn.
- A script that heeds warnings at once takes no step but `:end_turn` in a turn that's no longer than
  the warning.
- A fault loads into an empty page, essential before spare and then the longest held. With none
  empty, the policy chooses among all the script's pages, whatever they're for.
- Loads, reads and updates are uses, and a load counts on its last tick. A write-back isn't a use.
- Spare pages go before essential ones, whatever they hold. Within the purpose, the newest empty
  page goes, or else the policy's choice, written back first if it's updated. A `:hold` gives back
  in the same way, and lasts until it has finished. If it loses pages meanwhile, it may end by
  borrowing.
- A transfer takes effect on its last tick, so the block that a load replaces is in its page until
  then. On its next tick the script answers requests first, and chooses afresh.
- During a transfer, even a paused one, a script takes no step, but answers requests as at any other
  time. If the page that it chooses needs a write-back or is the transfer's own, the request waits,
  and it chooses afresh on its next tick. A surrender takes no tick, and the transfer carries on.
- A transfer that has had a tick carries on, even if it's no longer needed. None begins on a tick
  that's spent heeding a warning, though a page that needs no write-back is still surrendered then.
- A write-back that a request needs comes before the script's step, even in the middle of its work.
- Repossession abandons that page's transfer and no other. The ticks that it had still count as disk
  ticks, and a load that has to start again is another fault.
- A read or update that's skipped isn't counted as one. A flush never waits and is never skipped.
