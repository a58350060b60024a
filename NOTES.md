# Notes

## Rules that always hold
Here "I" is any application.

1. Every slot and page has exactly one owner, or is free.
2. Nothing is taken from me unless I was asked for it and the request's deadline has come.
3. Nothing is taken from me that would leave me below my guaranteed minimum.
4. Every tick that I overstay comes out of my later turns once, and out of nobody else's.
5. I'm warned before my turn ends, and I'm not thrown off the processor before the grace is over.
6. What I'm promised arrives by its deadline, however stubborn the others are, unless I withdraw it
   or it's taken over. A takeover never leaves me short of my minimum, counting my promises, and
   never moves a deadline.
7. Checking who owns a slot or a page takes the same few steps on a machine of any size.
8. A turn goes to its slot's owner, and then to whoever it's donated to, and to nobody else.
9. A call that names only admitted applications never stops the kernel, within README.md's limits.
10. While I'm short of my minimum, counting my promises, I'm never refused when I ask for any unit.
11. I read from a page what I last wrote since it was lent to me, or else 0. Nobody else can read or
    change it.
12. Each of my updates is counted once: it's on disk, or only in a page, or reported lost. Only
    repossession loses one.
13. All the guarantees always fit in the machine together.
14. Only my own accepted change alters my guarantee, and it moves no slot or page.
15. A transfer, even a paused one, never delays my surrender of a slot, or of a chosen page that
    needs no write-back and isn't the transfer's own. A surrender takes no tick, and the transfer
    carries on.
16. The log gives events in the order in which they happened.

## Other rules
These are the ones that neither SPEC.md nor README.md gives.

### Lending
- The kernel lets any application borrow, withdraw or give back at any time, even if giving back
  takes it below its own minimum. Losing a slot doesn't cut short a turn that has begun in it.
- Applications never exit, and a guarantee doesn't hold units empty. Others may use them until
  they're wanted.
- An application's margin is what it holds, less its open requests and its minimum. The kernel asks
  whoever has the greatest margin, and only if that leaves them with no less of one than the
  borrower will have once its promises arrive. A promise is taken over from whoever has the greatest
  margin with their promises added. In both cases a tie goes to the first admitted.
- If several of a waiter's promises share the latest deadline, the one that's taken over or
  withdrawn is the newest request to the last admitted of their givers.
- A unit that's given back unasked during a shortage settles the request whose deadline is nearest,
  even if the application that gives it back is the one waiting.
- Repossession comes at the very start of the deadline's tick.

### Turns
- The rest of a turn that's ended early is idle. Deducted ticks aren't, so the next turn starts that
  much sooner.
- A script only calls the kernel while it has the processor.
- A script that heeds a warning puts off its step until its next turn, even a `:donate`. But if the
  step is `:end_turn`, ending the turn completes it, unless a transfer is under way. So one that
  heeds at once takes no other step in a turn that's no longer than the warning.
- An eviction loses a script's unsaved work, but not its place in its steps. So one that's evicted
  at an `:end_turn` gives up its next turn.
- A script that's refused goes on to its next step. If its donation is refused, it ends its turn.
  A `:set_guarantee` isn't checked at boot, so one that can never fit is refused each time.

### What a script holds
- A script's slots from boot and from `:claim_slot` are essential. Claiming one that it already has
  changes nothing, so a spare one stays spare.
- A `:hold` only withdraws as many promises as it awaits for its own purpose. The kernel can't tell
  what a promise is for, so the latest goes, even if it was asked for with the other purpose in
  mind.
- A script whose promise is taken over awaits one fewer, spare before essential, and asks again at
  its next `:hold`.
- Of its units for one purpose, a script surrenders or gives back its newest slot or its newest
  empty page, or else the policy's choice of page. Spare pages are surrendered first, whatever they
  hold.
- A `:hold` lasts until its write-backs have finished. If it loses pages meanwhile, it may end by
  borrowing.

### Paging
- A fault loads into an empty page, essential before spare and then the longest held. With none
  empty, the policy chooses among all the script's pages, whatever they're for.
- Loads, reads and updates are uses, and a load counts on its last tick. A write-back isn't a use.
- A transfer takes effect on its last tick, so the block that a load replaces is in its page until
  then. One that has had a tick carries on, even if it's no longer needed.
- On each of its ticks a script answers requests first, and chooses their pages afresh. A write-back
  that a request needs comes before its step, even in the middle of its work.
- No transfer begins on a tick that's spent heeding a warning, though a page that needs no
  write-back is still surrendered then.
- Repossession abandons that page's transfer and no other. The ticks that it had still count as disk
  ticks, and a load that has to start again is another fault.
- A read or update that's skipped isn't counted as one. A flush never waits and is never skipped.
