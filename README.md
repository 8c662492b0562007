# Sushi Belt Puzzles

A terminal puzzle game about tag systems. You run a sushi bar whose belt is a bounded queue. At each step the chef looks at the front plate, takes a handful of plates off, and appends whatever your rule for that dish says. The chef stops when the front dish has no rule, or less than a handful is left, and what's on the belt then goes to the table.

There are 15 puzzles. Each tries your rules on many orders, and each order is **served**, the **wrong dish**, **overflowed**, **looping** or **out of time**.

## Playing

    stet build -o tmp/sushi
    export PATH="$PWD/tmp:$PATH"

    sushi                  # how to play, and the menu
    sushi list
    sushi show halves
    echo 'roll -> tuna' > tmp/my.rules
    sushi check halves tmp/my.rules
    sushi watch halves tmp/my.rules --order 4

The last of those prints:

    Order 4 of 30 wants TT.

    step  plates  belt                                chef
       0       5  [RR]RRR...........................  R -> T
       1       4  [RR]RT............................  R -> T
       2       3  [RT]T.............................  R -> T
       3       2   TT..............................   stops: no rule for tuna
    served in 3 steps

A puzzle may be named by its number, too. Without `--order`, `watch` shows the first order that isn't served. It shows 100 steps unless `--lines` says otherwise.

If you're stuck, there are `sushi hint halves` and `sushi solution halves`.

Write one rule on each line, or put `;` between them. Lines may end in LF, CR LF or CR, in any mix. The menu has a dish for each letter. Names are in lower case, and letters are capitals. A dish has at most one rule. A rule may append at most 100,000 plates, counted over all its words. To read rules from standard input, name the file `-`. Either way they may have up to 32,000,000 bytes, comments included.

    roll -> tuna tuna egg    # dishes by name
    S -> TTE                 # or by their capitals
    G -> RT*3                # RTRTRT
    wasabi ->                # append nothing

`sushi run` is free play, with your own order and limits:

    sushi run examples/collatz.rules AAA --watch
    sushi run examples/post.rules 'TRR*24' --take 3    # loops after 4 million steps
    sushi run examples/collatz.rules 'A*77031' --belt 11000000 --steps 200000000

A belt holds at most 100,000,000 plates, the order has to fit on it, and at most 10^15 steps may be allowed. The last one takes 148 million steps, in about a millisecond.

A long result is cut short with `...`. To print all of the plates that the chef stopped with, add `--whole`. If a wrong dish or the wanted one is cut short, the verdict ends with the first plate that differs, counted from 1 at the front, as in `(plate 41: got F, wanted M)`. A row that has already ended has `nothing` there.

The exit code is 0 if every order was served, or in free play if the chef stopped. Otherwise it's 1, or 2 for a mistake in the command, the puzzle or the rules.

## Writing a puzzle

For `show`, `check`, `watch`, `hint` and `solution`, a name that ends in `.puzzle` is a file, of up to 1,000,000 bytes. One comes with the game: try `sushi show examples/triples.puzzle`. In the commands that `show` and `check` suggest, the name is as you typed it, and in single quotes if it has anything but ASCII letters, digits, `.`, `_`, `-` and `/`. Write a name that begins with `-` as `./-x.puzzle`, so that it isn't read as an option.

    task: Serve a tuna for every three rolls.
    take: 3
    belt: 40
    steps: 1000
    order: R*39 => T*13
    orders 1..12: R*(3*n) => T*n
    hint: One rule will do.
    solution: roll -> tuna

Line endings, comments and blank lines work as in rules, so `#` starts a comment in a task or a hint too. The keys come in any order, and only `hint` is optional.

- `take`, `belt` and `steps` come once each, in digits. The first two go from 1 to 100,000,000, and `steps` from 0 to 10^15.
- `task`, `hint` and `solution` may repeat, and each adds a line to its text.
- `order` gives the starting plates and the wanted ones, spelled as in free play. Either side may be empty, and both must fit on the belt.
- `orders A..B` gives an order for each n from A to B, where 0 <= A <= B <= 10^18. A puzzle has 1 to 1,000 orders in all, numbered as they come.
- In either, the wanted side may be a lone `?`, as in `orders 1..40: R*n => ?`. It stands for the plates that the solution stops with on that order, which may be none, and the order then plays as if they were spelled out.

In `orders`, a count may also be `n`, or a formula in parentheses, without spaces. It has whole numbers, `n`, more parentheses, and these operators, tightest first: `^` (from the right); `*`, `/` and `%`; `+` and `-`. Division rounds down, and 0^0 is 1. Dividing by zero is a mistake, and so is any value along the way below 0 or above 10^18.

A file with a mistake is refused, and so is one whose solution doesn't serve every order, or loops, overflows or runs out of time on a `?`. Each command tries the solution first, so a puzzle whose solution takes long is slow to open. A puzzle of many very large orders may take minutes to open, even if its solution makes no steps.

## How a run is made

- While the belt is a few repeating patterns, such as `A*77031`, the chef works through each pattern in one move (src/patterns.stet). The time and the memory then don't depend on how often the patterns repeat. This needs every rule, and each word of the order, to have at most 256 plates.
- Any other belt is packed down to the plates that the chef looks at, at one to five bits each (src/packed.stet). Tables make many steps at a time: about ten billion a second for Post's example on a processor with AVX-512, and half that without. Loops are looked for between stretches of steps, with a few packed belts and up to 4,096 short notes on earlier ones, however long the run goes on. A search takes about as long as making its steps and reading the belt, whichever plates it has (src/matcher.stet).
- The plain run, in src/plain/, makes one step at a time on a ring with a byte for each plate. Only the tests call it.
- `watch` skips to the first step that it shows by patterns or on a packed belt, and makes the steps that it shows on the ring.
- To judge an order with `?`, the solution is run again, and its plates are compared with the player's as they're appended. So `check` and `watch` take that much longer.

bench/load.sh has the load that the program was tuned on.

## What's proved

These hold for any rules, order and limits, and for the code that the command runs. Each run is measured against the same game on a plain list of plates (`Shift.ends_with` in src/shift.stet). The lemmas are in src/proofs/.

- Plates leave in the order they arrived, and none is lost or overwritten, even when the belt wraps round or fills. That holds for each way of making a run that's described above.
- A run is called a loop only if two of its steps had exactly the same plates, and such a run would never have ended. The repeat that's reported is the first.
- A run is out of time only if it made every step that it was allowed, and hadn't stopped or repeated itself. So no repeat within the allowance is missed.
- A stop is reported only if the chef stopped in time, with the plates that are reported, and an overflow only if a step's plates didn't fit.
- A run has only one right ending, so the fast ways of making it can't disagree with the plain one.
- An order is served if the chef stopped in time with exactly the wanted plates, and only then. Each other verdict matches the ending, too.
- For a wrong dish, the plate that's found is the first that differs, with what each row has there. Putting it into words is only tested.
- When `watch` skips to a step, it starts from exactly the plates that the belt had then.
- A run never goes on forever. However long it is, it keeps at most 4,096 short notes on earlier belts. The rest of its memory is only tested.
- No run is given a rule of more than 100,000 plates.
- A puzzle file is accepted only if it has 1 to 1,000 orders, and its solution serves each of them within its limits. That's checked each time that a file is read, and the check is proved right.
- Trying the solution drops no order that was read, and changes none. Only a lone `?` takes its plates from the solution, and every other order wants the plates that were read for it.
- An order with `?` wants exactly the plates that the solution stops with, so what it wants doesn't depend on the player's rules.
- Each operator in a formula gives the exact result. It's refused just when that's below 0 or above 10^18, or it divides by zero.

The proofs allow a run to crash or to be slow, but not to give a wrong verdict. They leave out the work before and after it, which is only tested:

- Reading rules, orders and puzzle files, and accepting every sound one. That includes which operator in a formula goes first.
- That every command has a puzzle file checked, and that the player's rules are judged on the right order, limits and wanted plates.
- All that's printed, including the wanted plates, the count of served orders and `Solved!`, and the exit code.

## What's only tested

- That nothing crashes. Indexes and sums are checked as the program runs. When a run is replayed, to find where its loop began, to read its plates off or to show it, the program panics if a step can't be made. Generated games try every way of making a run, with the allowance on both sides of their last step. They cross each of the packed run's thresholds, both scaled down and at the real size.
- That each built-in puzzle's solution serves all of its orders. Every order is tried.
- Reading and printing, as listed above. Generated files mix the three line endings, and the spelling for `--whole` is compared with a plain one, and read back.
- That a puzzle file's orders have the plates that it spells, and end as they do in free play. Generated files are compared with plain lists of plates and with `run`, and generated formulas with their trees.
- That a puzzle with `?` prints what it would with those plates spelled out. Generated puzzles are played both ways.
- That a verdict names its plate whenever a row is cut short, and that a shell reads a suggested command's name back. Generated rows and names are tried.
- That a long loop is found in mid-run, and not only when the allowance ends.
- Memory, through the built program (test/memory_of_*.sh, which need GNU time). It stays level over billions of steps. The largest belt, of 100,000,000 plates, takes under 8 MB as a few patterns, unless it's watched. Otherwise it takes under 260 MB in the worst cases that were found, however the run ends, also with `--whole`, and also with 26 rules of 100,000 plates each. That goes for a puzzle file too, since only one of its orders is held at a time, and the plates for a `?` aren't kept. It also goes for rules that are drawn out to 32,000,000 bytes by names, comments or empty words, and for their refusal if they have a mistake.
- That some long runs finish within a minute, and can be watched at their last step in that time (test/run.sh). That tens of millions of steps take seconds on belts that nearly repeat, or that suddenly grow long (test/speed.sh). The speeds above were measured by hand.
