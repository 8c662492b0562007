# Sushi Belt Puzzles

A terminal puzzle game about tag systems. You run a sushi bar whose belt is a bounded queue. At each step the chef looks at the front plate, takes a handful of plates off, and appends whatever your rule for that dish says. The chef stops when the front dish has no rule, or less than a handful is left, and what's on the belt then goes to the table.

There are 15 puzzles. Each tries your rules on many orders, and each order is **served**, the **wrong dish**, **overflowed**, **looping** or **out of time**.

## Playing

    stet build -o tmp/sushi
    export PATH="$PWD/tmp:$PATH"

    sushi                  # how to play, and the menu
    sushi list
    sushi show halves
    echo 'roll -> tuna' > tmp/my.rules
    sushi check halves tmp/my.rules
    sushi watch halves tmp/my.rules --order 4

The last of those prints:

    Order 4 of 30 wants TT.

    step  plates  belt                                chef
       0       5  [RR]RRR...........................  R -> T
       1       4  [RR]RT............................  R -> T
       2       3  [RT]T.............................  R -> T
       3       2   TT..............................   stops: no rule for tuna
    served in 3 steps

If you're stuck, there are `sushi hint halves` and `sushi solution halves`.

Write one rule on each line, or put `;` between them. The menu has a dish for each letter. To read rules from standard input, name the file `-`.

    roll -> tuna tuna egg    # dishes by name
    S -> TTE                 # or by their capitals
    G -> RT*3                # RTRTRT
    wasabi ->                # append nothing

`sushi run` is free play, with your own order and limits:

    sushi run examples/collatz.rules AAA --watch
    sushi run examples/post.rules 'TRR*24' --take 3    # loops after 4 million steps
    sushi run examples/collatz.rules 'A*77031' --belt 11000000 --steps 200000000

The last one takes 148 million steps, in about a second. A run keeps the order, the rules and two belts, at a byte for each plate, however long it goes on.

The exit code is 0 if every order was served, or in free play if the chef stopped. Otherwise it's 1, or 2 for a mistake in the command or the rules' spelling.

## What's proved

These hold for any rules, order and limits.

- Plates leave the belt in the order they arrived. None is lost or overwritten when the belt wraps round or fills.
- A run is called a loop only if two of its steps had exactly the same plates, and such a run would never have ended.
- An order is served only if the chef stopped in time with exactly the plates that were wanted. It's the wrong dish only if the chef stopped with others, and it overflows only if a step's plates didn't fit.
- A run is out of time only if it made every step that it was allowed, and still hadn't stopped.
- No run goes on forever.

## What's only tested

- That every repeat within the allowance is noticed, and that the one reported is the first. Runs are compared with a plain version that remembers every belt.
- That each puzzle's solution serves all of its orders. Every order is tried.
- Reading the rules, passing a puzzle's limits to the run, and all that's printed.
- That nothing crashes. When a run is replayed, to find where its loop began or to show it, each step is checked as it's made, and the program panics if one can't be.
- Long runs and the largest belt, through the built program. Speed and memory were measured by hand.
