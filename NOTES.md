# Notes

## Open questions
- The spec lists four verdicts, and then speaks of runs that are out of time. That is taken as a fifth.
- The spec doesn't say what a run is called if its belt first repeats just as the allowance ends. The allowance is taken as an exact line: a repeat at its last step is looping, and one a step later is out of time.
- The spec doesn't say who fixes the number of plates that the chef takes. Each puzzle does, and in free play the player does.

## What must always hold
1. Plates leave the belt in the order they arrived. None is lost or overwritten, even when the belt wraps round or fills.
2. I'm only told that my rules loop when the belt has truly repeated itself.
3. A run that merely uses up its steps is out of time, and gets no other verdict.
4. An order is served only when the chef stops with exactly the plates that were wanted, and overflows only when the plates really don't fit.
5. Every puzzle can be solved: it comes with a solution that passes its own orders.
6. Tens of millions of steps take seconds, and a long run keeps only a couple of copies of the belt.
