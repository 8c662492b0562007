# Sushi Belt Puzzles

A terminal puzzle game about tag systems. You run a sushi bar whose belt is a bounded queue. At each step the chef looks at the front plate, takes a handful of plates off, and appends whatever your rule for that dish says. The chef stops when the front dish has no rule, or less than a handful is left, and what's on the belt then goes to the table.

There are 15 puzzles. Each tries your rules on many orders, and each order is **served**, the **wrong dish**, **overflowed**, **looping** or **out of time**.

## Playing

    stet build -o tmp/sushi
    export PATH="$PWD/tmp:$PATH"

    sushi                  # how to play, and the menu
    sushi list
    sushi show halves
    echo 'roll -> tuna' > tmp/my.rules
    sushi check halves tmp/my.rules
    sushi watch halves tmp/my.rules --order 4

The last of those prints:

    Order 4 of 30 wants TT.

    step  plates  belt                                chef
       0       5  [RR]RRR...........................  R -> T
       1       4  [RR]RT............................  R -> T
       2       3  [RT]T.............................  R -> T
       3       2   TT..............................   stops: no rule for tuna
    served in 3 steps

If you're stuck, there are `sushi hint halves` and `sushi solution halves`.

Write one rule on each line, or put `;` between them. The menu has a dish for each letter. To read rules from standard input, name the file `-`.

    roll -> tuna tuna egg    # dishes by name
    S -> TTE                 # or by their capitals
    G -> RT*3                # RTRTRT
    wasabi ->                # append nothing

`sushi run` is free play, with your own order and limits:

    sushi run examples/collatz.rules AAA --watch
    sushi run examples/post.rules 'TRR*24' --take 3    # loops after 4 million steps
    sushi run examples/collatz.rules 'A*77031' --belt 11000000 --steps 200000000

The last one takes 148 million steps, in about a millisecond.

The exit code is 0 if every order was served, or in free play if the chef stopped. Otherwise it's 1, or 2 for a mistake in the command or the rules' spelling.

## How a run is made

- While the belt is a few repeating patterns, such as `A*77031`, the chef works through each pattern in one move (src/patterns.stet). The time and the memory then don't depend on how long the patterns are.
- Any other belt is packed down to the plates that the chef looks at, at one to five bits each (src/packed.stet). Tables make many steps at a time: about ten billion a second for Post's example on a processor with AVX-512, and half that without. Loops are looked for between stretches of steps, with a few packed belts and up to 4,096 short notes on earlier ones, however long the run goes on.
- The plain run, `Shift.plain_run`, makes one step at a time on a ring with a byte for each plate. It says what the answers have to be, and only the tests call it. `watch` replays a run on the same ring, at some 200 million steps a second.

bench/load.sh has the load that the program was tuned on.

## What's proved

These hold for any rules, order and limits.

- On the ring, plates leave in the order they arrived. None is lost or overwritten when it wraps round or fills.
- The plain run calls a run a loop only if two of its steps had exactly the same plates, and such a run would never have ended.
- The plain run reports a stop only if the chef stopped in time, with the plates that it reports, and an overflow only if a step's plates didn't fit.
- The plain run is out of time only if it made every step that it was allowed, and still hadn't stopped.
- The plain run never goes on forever.
- An order is served only if its run reported a stop, with a row that compares equal to the wanted one. Each other verdict matches what the run reported, too.

## What's only tested

- **That the fast runs, which give every verdict that you see, end as the plain run does.** They're compared on generated games, and on long runs with the allowance on both sides of their last step. So for the command itself, the rules above about loops, stops, overflows and time are tested and not proved, as is the order of the plates on its packed belt and in its patterns.
- That every repeat within the allowance is noticed, and that the one reported is the first. Short runs are compared with a version that remembers every belt.
- Comparing two rows, and spelling out a row's patterns.
- That each puzzle's solution serves all of its orders. Every order is tried.
- Reading the rules, passing a puzzle's limits to the run, and all that's printed.
- That nothing crashes. When a run is replayed, to find where its loop began, to read its plates off or to show it, the program panics if a step can't be made.
- Long runs and the largest belt, through the built program. Speed and memory were measured by hand.
