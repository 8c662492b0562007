# Notes

## Open questions
- A puzzle whose name begins with `-`, as in `sushi show -- -x.puzzle`, gets advice such as `sushi check -x.puzzle FILE`, which is read as an option. The ticket's rule for quotes leaves that name as it is. Should advice write `./-x.puzzle`?

## What must always hold
1. Plates leave the belt in the order they arrived. None is lost or overwritten, even when the belt wraps round or fills.
2. I'm only told that my rules loop when the belt has truly repeated itself.
3. A run that merely uses up its steps is out of time, and gets no other verdict.
4. An order is served only when the chef stops with exactly the plates that were wanted, and overflows only when the plates really don't fit.
5. Every puzzle can be solved: it comes with a solution that passes its own orders. No command accepts a puzzle file whose solution doesn't serve all of them, within its limits.
6. Tens of millions of steps take seconds, whichever plates are on the belt, and a long run keeps only a couple of copies of the belt. Two and a half plain belts count as a couple, so long as memory doesn't grow with the steps.
7. The same rules, or the same puzzle, give the same answer, whichever line endings their file has.
8. `--whole` spells exactly the plates that the chef stopped with, in their order.
9. The largest belt takes at most 260 MB, also with `--whole`, also with 26 rules of 100,000 plates each, however many of a puzzle's orders fill it, and however the rules and the puzzle are spelled, comments included.
10. A file's orders have exactly the plates that it spells, and each ends as it would in free play with the same limits.
11. A wanted side of `?` stands for the plates that the puzzle's own solution stops with, and the puzzle plays exactly as it would with those spelled out in its file. That includes rule 9.
12. What an order wants never depends on my rules.
13. The plate that a verdict names is the first that differs.

## Other rules
- Each puzzle fixes the handful, and in free play the player does.
- The handful comes off before the new plates go on, so a full belt can still be worked. A step that doesn't fit isn't made.
- Out of time is a fifth verdict, and the allowance is an exact line. A stop or a repeat right after the last allowed step is in time. An overflow or a repeat that would come a step later is out of time.
- Only tens of millions of steps have to be fast. A long rule, even an unused one, may slow a run of billions.
- To tell a late repeat from none, a run that uses up its steps is followed a little further, and at worst for about as many steps again.
- A belt holds at most 100,000,000 plates, and no order may be longer than that. An allowance is at most 10^15 steps. In free play, an order that doesn't fit on its belt is refused.
- A rule that's over its limit is refused even if it would never be used. One that's within it, and doesn't fit on the belt, overflows.
- Rules of too many bytes are refused for that, whatever other mistakes they have.
- Names of dishes are in lower case, and their letters are capitals. A second rule for a dish is refused.
- A puzzle may be named by its number. Any puzzle may be played at any time, and no progress is saved.
- A puzzle file is refused before the player's rules are read, with exit code 2 and nothing on standard output. Its solution is only tried once the rest of it is sound.
- In an `orders` line, a count that can't be worked out or a row that doesn't fit is reported with the lowest n that it happens for, even if it happens for every n. Parentheses may nest to any depth.
- The plates for a `?` aren't kept, since they may fill the belt. The solution is run again whenever my chef stops on such an order, so `check` and `watch` take that much longer.
- A `task`, `hint` or `solution` with nothing after its colon adds an empty line, so a solution may have no rules. A range has no spaces in it.
- Orders are numbered and counted without commas, as in `Served 1000 of 1000 orders.`
- `watch` shows the first order that isn't served, or else the first order. It shows 100 steps unless `--lines` says otherwise, and a `--from` past the end shows the last belt. In free play, those two options do nothing without `--watch`.
- A belt of more than 44 plates is drawn without its middle, and a long row in a verdict is cut short with `...`. `run --whole` changes only the verdict of a chef who stopped, and no exit code or drawn belt.
- On a terminal, control characters in a task, a hint or a puzzle's name, other than tabs and line feeds, are shown as U+FFFD. Advice with such a name only runs as it's printed to a pipe or a file.
- Plates are colored on a terminal, unless NO_COLOR is set.
