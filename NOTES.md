# Notes

## Open questions
- **Does a guaranteed minimum also promise that an application can get that much?** SPEC.md only
  makes it a floor for repossession. Here the minimums must fit in the machine together, and an
  application that's below its own is served at another's expense. It can still be refused while
  everything that others could spare has already been asked for, and then it has to try again.
- **Is a donated turn one of an application's "later turns"?** Here it is, or an application with
  no slots and a generous friend could overstay for free.

## Rules that always hold
1. Every slot and page has exactly one owner, or is free.
2. Nothing is taken from me unless I was asked for it and the request's deadline has come.
3. Nothing is taken from me that would leave me below my guaranteed minimum.
4. Every tick that I overstay comes out of my later turns once, and out of nobody else's.
5. I'm warned before my turn ends, and I'm not thrown off the processor before the grace is over.
6. What I'm promised arrives by its deadline, however stubborn the others are.
7. Checking who owns a slot or a page takes the same few steps on a machine of any size.
