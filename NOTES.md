# Notes

## What must always hold
1. Plates leave the belt in the order they arrived. None is lost or overwritten, even when the belt wraps round or fills.
2. I'm only told that my rules loop when the belt has truly repeated itself. A run that merely uses up its steps is out of time, and gets no other verdict.
3. An order is served only when the chef stops with exactly the plates that were wanted, and overflows only when the plates really don't fit.
4. What I'm told about the plates is exact. `--whole` spells just those that the chef stopped with, in their order, and the plate that a verdict names is the first that differs.
5. Every puzzle can be solved: it comes with a solution that passes its own orders. No command accepts a puzzle file whose solution doesn't serve all of them, within its limits.
6. A file's orders have exactly the plates that it spells, and each ends as it would in free play with the same limits.
7. What an order wants never depends on my rules. A `?` stands for the plates that the puzzle's own solution stops with, and the puzzle plays exactly as it would with those spelled out.
8. The same rules, or the same puzzle, give the same answer, whichever line endings their file has.
9. Tens of millions of steps take seconds, whichever plates are on the belt.
10. Memory doesn't grow with the steps. A run keeps about two and a half plain belts at most, so the largest belt takes at most 260 MB. That holds with `--whole`, with 26 rules of 100,000 plates each, with `?`, however many of a puzzle's orders fill the belt, and however the rules and the puzzle are spelled, comments included.

## Other rules
- The handful comes off before the new plates go on, so a full belt can still be worked. A step that doesn't fit isn't made.
- The allowance is an exact line. A stop or a repeat right after the last allowed step is in time. An overflow or a repeat that would come a step later is out of time.
- To tell a late repeat from none, a run that uses up its steps is followed a little further, and at worst for about as many steps again.
- A long rule, even an unused one, may slow a run of billions of steps.
- A rule that's over its limit is refused even if it would never be used. One that's within it, and doesn't fit on the belt, overflows.
- Rules of too many bytes are refused for that, whatever other mistakes they have.
- No progress is saved, so any puzzle may be played at any time.
- A puzzle file is refused before the player's rules are read, with nothing on standard output. Its solution is only tried once the rest of it is sound.
- In an `orders` line, the range has no spaces in it, and parentheses may nest to any depth. A count that can't be worked out or a row that doesn't fit is reported with the lowest n that it happens for, even if it happens for every n.
- A `task`, `hint` or `solution` with nothing after its colon adds an empty line, so a solution may have no rules.
- Orders are numbered and counted without commas, as in `Served 1000 of 1000 orders.`
- If every order is served, `watch` shows the first. A `--from` past the end shows the last belt. In free play, `--from` and `--lines` do nothing without `--watch`.
- A belt of more than 44 plates is drawn without its middle, even with `--whole`.
- On a terminal, control characters in a task, a hint or a puzzle's name, other than tabs and line feeds, are shown as U+FFFD. Advice with such a name only runs as it's printed to a pipe or a file.
- Plates are colored on a terminal, unless NO_COLOR is set.
