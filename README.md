# Sushi Belt Puzzles

This is a puzzle game for the terminal, in which you write small programs for a tag system. You run a sushi bar, and each order arrives as a row of plates on a belt that only holds so many. At each step the chef looks at the front plate, takes a fixed handful of plates off, and appends whatever your rule for that dish says. The chef stops when the front dish has no rule, or less than a handful is left, and what's on the belt then goes to the table.

There are 15 puzzles, and you can write your own. Each asks for a small computation, such as halving a row of rolls, and tries your rules on many orders. Each order gets one of five verdicts:

- It's **served** if the chef stopped with exactly the wanted plates.
- It's the **wrong dish** if the chef stopped with any others.
- It **overflowed** if a step's plates didn't fit on the belt.
- It's **looping** if the belt repeated itself, so that the chef would never stop.
- It's **out of time** if the chef used up the allowed steps without any of those.

## Playing a puzzle

Build the game, and put it on your path:

    stet build -o tmp/sushi
    export PATH="$PWD/tmp:$PATH"

`sushi` by itself explains how to play and prints the menu, and `sushi list` lists the puzzles. Read one by its name or its number. `R` is a roll, `T` is a tuna, and `R*7` is seven rolls.

    $ sushi show halves
    Serve a tuna for every two rolls, rounding down.

    The chef takes 2 plates at a time, and the belt holds 32.
    There are 30 orders, with 1,000 steps allowed for each. Some of them:

     #  order   wanted
     1  RR      T
     2  RRR     T
     3  RRRR    TT
     4  RRRRR   TT
     5  RRRRRR  TTT
     6  R*7     TTT
    16  R*17    T*8
    30  R*31    T*15

    Write your rules in a file, and try them: sushi check halves FILE

Write a first try in a file, and check it. That prints a verdict for each order, and these are its last lines:

    $ echo 'roll -> tuna tuna' > tmp/my.rules
    $ sushi check halves tmp/my.rules | tail -n 5
    30  R*31    T*15    wrong dish: got T*31

    Served 0 of 30 orders. Not solved yet.
    To see the first that went wrong: sushi watch halves FILE
    For a nudge: sushi hint halves

Watch an order to see what went wrong. The brackets hold the plates that the chef is about to take, and each dot is an empty place.

    $ sushi watch halves tmp/my.rules --order 3
    Order 3 of 30 wants TT.

    step  plates  belt                                chef
       0       4  [RR]RR............................  R -> TT
       1       4  [RR]TT............................  R -> TT
       2       4   TTTT............................   stops: no rule for tuna
    wrong dish: got TTTT

The chef takes two rolls in each step, so the rule should only append one tuna:

    $ echo 'roll -> tuna' > tmp/my.rules
    $ sushi check halves tmp/my.rules | tail -n 3
    30  R*31    T*15    served in 16 steps

    Served 30 of 30 orders. Solved! Next: sushi show leftovers

If you're stuck, `sushi hint halves` gives a nudge, and `sushi solution halves` prints rules that work.

Without `--order`, `watch` shows the first order that isn't served. It shows 100 steps from the start, unless `--lines` and `--from` say otherwise.

A long row is cut short with `...`. If that happens to a wrong dish or to the wanted one, the verdict ends with the first plate that differs, counted from 1 at the front, as in `(plate 41: got F, wanted M)`. A row that has already ended has `nothing` there.

The exit code is 0 if every order was served, or in free play if the chef stopped. Otherwise it's 1, or 2 for a mistake in the command, the puzzle or the rules.

## Writing rules

    roll -> tuna tuna egg    # dishes by name
    S -> TTE                 # or by their capitals
    G -> RT*3                # RTRTRT
    wasabi ->                # append nothing

The menu has a dish for each letter. Names are in lower case, and letters are capitals. A dish may have only one rule, which may append at most 100,000 plates, counted over all its words.

Write one rule on each line, or put `;` between them. A `#` starts a comment. Lines may end in LF, CR LF or CR, in any mix. To read rules from standard input, name the file `-`. Either way they may have up to 32,000,000 bytes, comments included.

## Free play

`sushi run` tries any rules on an order of your own, which is spelled like the plates in a rule.

    $ sushi run examples/collatz.rules AAA
    stopped after 24 steps with A
    $ sushi run examples/post.rules 'TRR*24' --take 3
    looping: after step 4,346,275 the belt is as it was after step 4,346,269
    $ sushi run examples/collatz.rules 'A*77031' --belt 11000000 --steps 200000000
    stopped after 148,176,728 steps with A

| Option | What it sets | Range | Default |
|-|-|-|-|
| `--take` | the handful | 1 to 100,000,000 | 2 |
| `--belt` | how many plates fit | 1 to 100,000,000 | 1,000,000 |
| `--steps` | how many steps are allowed | 0 to 10^15 | 100,000,000 |

An order that doesn't fit on the belt is refused. Add `--watch` to see the steps, or `--whole` to print all of the plates that the chef stopped with.

## Writing a puzzle

For `show`, `check`, `watch`, `hint` and `solution`, a name that ends in `.puzzle` is a file, of up to 1,000,000 bytes. One comes with the game, so you can try `sushi show examples/triples.puzzle`. Here is another:

    task: Serve a tuna for every three rolls.
    take: 3
    belt: 40
    steps: 1000
    order: R*39 => T*13
    orders 1..12: R*(3*n) => T*n
    hint: One rule will do.
    solution: roll -> tuna

Line endings, comments and blank lines work as in rules, so `#` starts a comment in a task or a hint too. The keys come in any order, and only `hint` is optional.

- `take`, `belt` and `steps` come once each, in digits. The first two go from 1 to 100,000,000, and `steps` from 0 to 10^15.
- `task`, `hint` and `solution` may repeat, and each adds a line to its text.
- `order` gives the starting plates and the wanted ones, spelled as in free play. Either side may be empty, and both must fit on the belt.
- `orders A..B` gives an order for each n from A to B, where 0 <= A <= B <= 10^18. A puzzle has 1 to 1,000 orders in all, numbered as they come.
- In either, the wanted side may be a lone `?`, as in `orders 1..40: R*n => ?`. It stands for the plates that the solution stops with on that order, which may be none, and the order then plays as if they were spelled out.

In `orders`, a count may also be `n`, or a formula in parentheses, without spaces. It has whole numbers, `n`, more parentheses, and these operators, tightest first: `^` (from the right); `*`, `/` and `%`; `+` and `-`. Division rounds down, and 0^0 is 1. Dividing by zero is a mistake, and so is any value along the way below 0 or above 10^18.

A file with a mistake is refused, and so is one whose solution doesn't serve every order, or loops, overflows or runs out of time on a `?`.

Write a file's name that begins with `-` as `./-x.puzzle`, so that it isn't read as an option. The commands that `show` and `check` suggest give the name as you typed it, in single quotes if it has anything but ASCII letters, digits, `.`, `_`, `-` and `/`.

## Time and memory

Tens of millions of steps take seconds, whichever plates are on the belt, and most runs are far faster. The 148 million steps above take about a millisecond. Post's example makes about ten billion steps a second on a processor with AVX-512, and half that without.

Each command tries a puzzle file's solution first, so a puzzle whose solution takes long is slow to open. A puzzle of many very large orders may take minutes to open, even if its solution makes no steps. On an order with `?`, `check` and `watch` run the solution again whenever your chef stops.

Memory doesn't grow with the steps. The largest belt, of 100,000,000 plates, takes under 8 MB if it's a few repeating patterns and isn't watched. Otherwise the game takes at most 260 MB, for any rules, puzzle and options within the limits above.

## What's proved

These hold for any rules, order and limits, and for the code that the command runs. Each run is measured against the same game on a plain list of plates (`Shift.ends_with` in src/shift.stet).

**The belt.** Plates leave in the order they arrived, and none is lost or overwritten, even when the belt wraps round or fills. When `watch` skips to a step, it starts from exactly the plates that the belt had then. No run is given a rule of more than 100,000 plates.

**How a run ends.** A run has only one right ending, and every way of making it gives that one.

- A stop is reported only if the chef stopped in time, with the plates that are reported, and an overflow only if a step's plates didn't fit.
- A run is called a loop only if two of its steps had exactly the same plates, and such a run would never have ended. The repeat that's reported is the first.
- A run is out of time only if it made every step that it was allowed, and hadn't stopped or repeated itself. So no repeat within the allowance is missed.
- Every run reaches an ending, and however long it is, it keeps at most 4,096 short notes on its earlier belts.

**Verdicts.** An order is served if the chef stopped in time with exactly the wanted plates, and only then. Each other verdict matches the ending, too. For a wrong dish, the plate that's found is the first that differs, with what each row has there.

**Puzzle files.** A file is accepted only if it has 1 to 1,000 orders, and its solution serves each of them within its limits. That's checked each time that a file is read, and the check is proved right.

- Trying the solution drops no order that was read, and changes none.
- A lone `?` wants exactly the plates that the solution stops with, whatever the player's rules are. Every other order wants the plates that were read for it.
- Each operator in a formula gives the exact result. It's refused just when that's below 0 or above 10^18, or it divides by zero.

## What's only tested

The proofs allow a run to crash or to be slow, but not to give a wrong verdict. They also leave out the work before and after it.

**Reading.** Tests show that sound rules, orders and puzzle files are accepted, and that they have the plates that they spell. Generated files mix the three line endings, and are compared with plain lists of plates. Generated formulas show which operator goes first.

**The commands.** Tests show that every command has a puzzle file checked, and that the player's rules are judged on the right order, limits and wanted plates. Generated puzzles are compared with free play, and played both with `?` and with those plates spelled out. Each built-in puzzle's solution is tried on all of its orders.

**Printing.** All that's printed is only tested, including the wanted plates, the count of served orders, `Solved!` and the exit code. Generated rows show that `--whole` reads back, and that a verdict names its plate whenever a row is cut short. Generated names show that a shell reads advice back. test/readme.sh runs the examples on this page that begin with `$`.

**Crashes.** Indexes and sums are checked as the program runs, and it panics if a step that it has made once can't be made again. Generated games try every way of making a run, with the allowance on both sides of their last step. They cross each of the packed run's thresholds, both scaled down and at the real size.

**Time.** test/run.sh requires some long runs to finish within a minute, and to be watched at their last step in that time. It also shows that a long loop is found in mid-run. test/speed.sh requires tens of millions of steps to take seconds on belts that nearly repeat, or that suddenly grow long. The other speeds above were measured by hand.

**Memory.** The scripts test/memory_of_*.sh, which need GNU time, measure the worst cases that have been found:

- They make billions of steps, and try every ending on the largest belt, also watched and with `--whole`.
- They give the whole menu rules of 100,000 plates.
- They fill the belt in up to 1,000 orders of a puzzle, with and without `?`.
- They draw rules out to 32,000,000 bytes by names, comments, empty words and mistakes.

## Finding your way in the code

`Shift.run`, in src/shift.stet, makes a run in one of two ways.

- While the belt is a few repeating patterns, such as `A*77031`, the chef works through each pattern in one move (src/patterns.stet). The time and the memory then don't depend on how often the patterns repeat. This needs every rule, and each word of the order, to have at most 256 plates.
- Any other belt is packed down to the plates that the chef looks at, at one to five bits each, and tables make many steps at a time (src/packed.stet). Loops are looked for between stretches of steps. When all of the plates are needed, src/rebuild.stet works them out again.

`watch` skips to its first step in one of those ways, and makes the steps that it shows on a ring (src/belt.stet). src/puzzle.stet gives the verdicts, and src/memory.stet explains what keeps the 260 MB.

The rest only checks the command. src/plain/ makes a run one step at a time, for the tests to compare with. src/proofs/ has the lemmas, and src/commands/ has the tests of whole commands, by subject. bench/load.sh is the load that the program was tuned on.

To check a change, run `stet prove --thorough`, and then `stet test --thorough --scripts`. Without `--thorough`, the scripts get a development build, which doesn't keep to 260 MB.
