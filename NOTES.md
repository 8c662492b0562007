# Notes

## Open questions
- The spec lists four verdicts, and then speaks of runs that are out of time. That is taken as a fifth.
- The spec doesn't say what a run is called if its belt first repeats just as the allowance ends. The allowance is taken as an exact line: a repeat at its last step is looping, and one a step later is out of time.
- The spec allows "a couple of copies of the belt". A run keeps up to three while it goes on. They're packed, and together usually take less room than one plain belt. At its end, or to be watched, it may write up to two out in full. With the whole menu on the largest belt, that comes to about two and a half plain belts.
- The spec doesn't say who fixes the number of plates that the chef takes. Each puzzle does, and in free play the player does.
- The spec doesn't say how long a rule may be, which line endings count, or whether a long result is printed whole. REVIEWS.md has what happens now, and the alternatives.

## What must always hold
1. Plates leave the belt in the order they arrived. None is lost or overwritten, even when the belt wraps round or fills.
2. I'm only told that my rules loop when the belt has truly repeated itself.
3. A run that merely uses up its steps is out of time, and gets no other verdict.
4. An order is served only when the chef stops with exactly the plates that were wanted, and overflows only when the plates really don't fit.
5. Every puzzle can be solved: it comes with a solution that passes its own orders.
6. Tens of millions of steps take seconds, and a long run keeps only a couple of copies of the belt.

## Other rules
- The handful comes off before the new plates go on, so a full belt can still be worked. A step that doesn't fit isn't made.
- A chef who stops right after the last allowed step is in time. An overflow that would come a step later is out of time.
- To tell a late repeat from none, a run that uses up its steps is followed a little further, and at worst for about as many steps again.
- A belt holds at most 100,000,000 plates, and no rule or order may be longer than that. An allowance is at most 10^15 steps. In free play, an order that doesn't fit on its belt is refused.
- Names of dishes are in lower case, and their letters are capitals. A second rule for a dish is refused.
- A puzzle may be named by its number. Any puzzle may be played at any time, and no progress is saved.
- `watch` shows the first order that isn't served, or else the first order. It shows 100 steps unless `--lines` says otherwise, and a `--from` past the end shows the last belt. In free play, those two options do nothing without `--watch`.
- A belt of more than 44 plates is drawn without its middle, and a long row in a verdict is cut short with `...`.
- Plates are colored on a terminal, unless NO_COLOR is set.
