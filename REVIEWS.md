# Reviews

## 2027-01-06: independent review

### What was tried
- 39,000 random games through the built program, against a separate model that remembers every belt. Verdicts, step counts, served plates and watched belts all agreed.
- 5,800 random games on the largest belt, with 50 million steps allowed. None crashed or took over six seconds.
- Links, pipes, folders, closed input, a full disk, odd encodings and options at their limits.
- What the main claims permit. They leave one verdict for each run, but allow any time and memory, and that's where the bugs were.

### Bugs, all fixed
1. Watching a late step took far longer than the run. `R -> R*10000; T -> R*10000 T*10000` on `T*10000 --take 10000 --belt 100000000 --steps 20000000` ran in half a second, but with `--watch --from 20000000` it didn't finish in a minute.
2. Some endings took over three and a half copies of the belt, where the spec allows a couple. On the largest belt, with the whole menu, a loop that began a lap in with `--take 2` took 353 MB, and watching a run that stopped took 287 MB. test/memory.sh has both inputs.
3. README.md promised under 95 MB with four dishes, and such runs took up to 164 MB. The sentence was corrected.

### For the owner to decide
The owner has since decided all of these, and NOTES.md and README.md have the rules.
- **Should rules be limited to fewer plates?** They're written out in full, even if they can't fit on the belt. `R -> T*100000000` takes 19 s in `check halves`, and 26 such rules take 32 s and 4.3 GB in free play. The alternatives are a lower limit, or keeping rules as patterns.
- **Do runs of many billions of steps have to be fast?** One rule of over 256 plates turns patterns off, even if it's never used. `R -> R; T -> RT` on `R*9999 T --take 1` makes 10^12 steps in half a second, but with `Z -> Z*300` it was stopped after 40 s. Tens of millions of steps still take seconds.
- **Should a lone carriage return end a line?** Only LF and CR LF do. In a file with just CRs, the first comment hides every rule after it, with no warning. Such a file could be accepted, or refused.
- **Should free play print its whole result?** A verdict is cut at about 30 characters, and a drawn belt at 44 plates, so a longer irregular result can't be read. An option could print it.
- **Are two and a half copies "a couple"?** The worst case found now takes 237 MB when watched, where a plain belt takes 95. Less would mean comparing belts without writing them out.

## 2027-01-07: review after puzzle files and `?`

### What was tried
- 116,000 random puzzle files with `?`, formulas, shuffled keys and mixed line endings, through the built program, against a separate model that remembers every belt. 50,000 were sound, and were checked and watched. Refusals, wanted plates, verdicts and watched belts all agreed.
- 1,580 random puzzles with `?` on the largest belt, with handfuls of up to 30,000,000. None crashed, or took over 20 seconds or 233 MB.
- About 150 runs aimed at the 260 MB rule, with late loops, orders of many words and rules files of up to 60 MB. That's where the bug is.
- A misplaced `?`, ranges and formulas at their limits, control characters, odd file names, links, a folder, a file cut short, and each solution piped into `check`.

No wrong verdict was found.

### Bug, since fixed
1. **Checking a puzzle file can take 304 MB, where 260 is the limit.** It was seen when the player's long rules are spelled by name, and the puzzle has orders of many words that fill the belt and loop.

   ```sh
   # Usage: try DISH NAME PAIRS
   try() {
     others=$(echo ABCDEFGHIJKLMNOPQRSUVWXY | tr -d $1)
     { echo "$1 -> $1; T -> T; Z -> $1"
       for dish in $(echo $others | sed 's/./& /g'); do
         echo "$dish ->" $(yes $2 | head -n 99999) tuna
       done; } > big.rules
     printf 'task:\nbelt: 100000000\nsteps: 300000000\ntake: 1\nsolution:\n' > big.puzzle
     echo "orders 1..2:" $(yes "$1 T" | head -n $3) "$others*30 $1T*15000000 Z*12 => ?" >> big.puzzle
     env time -f '%M KB' sushi check big.puzzle big.rules
   }
   try X xiaolongbao 249000   # 304 MB, with 28 MB of rules and a 996 KB puzzle
   try X X 249000             # 259 MB, with the same rules spelled in capitals
   try A avocado 50000        # 270 MB, with 18 MB of rules and a 200 KB puzzle
   try A A 50000              # 234 MB
   ```

   - **The right answer:** at most 260 MB, of 1,024 KB each. Rule 9 in NOTES.md promises that "also with 26 rules of 100,000 plates each, and however many of a puzzle's orders fill it", and README.md says that it holds for a puzzle file. Both files are within every limit.
   - **What it did:** it said that both orders loop, and peaked as shown, each time that it was run.
   - **Also seen:** with the rules in capitals, and padded to 30 MB by a comment, such a puzzle took 313 MB. `watch` reached 302 MB on a similar one. An order of just three words took 263 MB, with 17 MB of rules that were mostly a comment. Free play stayed under 230 MB in the eight cases that were tried.

### For the owner to decide
The owner has since decided all of these, and README.md has the rules.
- **Should a player be able to read all that an order wants?** With the solution `R -> T` and `order: R AB*20 => ?`, at a handful of 1, the rules `R -> E` get "wrong dish". But `check` and `watch` cut the wanted plates and the served ones to the same `ABABABABABABABABABABABABABABAB ...`. With `?` the plates aren't in the file either, so the only way to see them is to run the solution in free play. The verdict could name the first plate that differs, or `--whole` could work here too.
- **Does a puzzle of 1,000 large orders have to open quickly?** The solution needn't make a single step for it to be slow. With `orders 1..1000: Z*n A B A B … => ?`, of 498,000 words, and no rule for Z, `hint` took 133 s, and `check` was stopped after 200. With 25 rules of 100,000 plates and `orders 1..1000: A Z*n => ?`, which is one step each, `hint` took 13 s and `check` 45. Nobody is likely to write those by hand, but a shared file could have them.
- **Should `#` start a comment in a task or a hint?** It does, as the ticket asked. So `task: Puzzle #3: serve the rolls` is shown as `Puzzle`, with no warning, and there's no way to write a `#`.

## 2027-01-07: second review, of time and long runs

The review above looked at puzzle files and memory, so this one looked elsewhere. The code hadn't changed since.

### What was tried
- Inputs aimed at the shortcuts in looking for a loop. The proofs allow those to take any time, and that's where the bugs are.
- 5,500 random games of 20,000 to 3,000,000 steps, against a separate model. Each was also run with the allowance at its last step, one less and one more. Verdicts, `--whole` and a watched belt all agreed. About 290 of the games ran under valgrind, which has no AVX-512.
- 9,600 games with 30 million steps allowed, in a random search for slow ones. None crashed, or took over two seconds.
- 25 games that make billions of steps at once by patterns. Each could be watched at its end and in the middle.
- Output on a terminal, options at their limits, odd spaces in rules, a file given twice over or in the wrong place, and the 15 tasks against their sample orders.

No wrong verdict was found.

### Bugs, since fixed
Both break the spec's "tens of millions of steps in seconds", which is rule 6 in NOTES.md. Both inputs were built for the purpose, and no random game came near them.

1. **A loop of three million steps takes four minutes, and the time grows with the square of its length.** The order is the first 1,024 plates of the Thue-Morse sequence, in rolls and tuna, and then a row of salmon. Every plate just goes round.

   ```sh
   word=R
   for i in $(seq 10); do word=$word$(echo $word | tr RT TR); done
   echo 'R -> R; S -> S; T -> T' > keep.rules
   sushi run keep.rules "$word S*300000" --take 1                       # 2.3 s
   sushi run keep.rules "$word S*1000000" --take 1 --belt 30000000      # 26 to 36 s
   sushi run keep.rules "$word S*3000000" --take 1 --belt 30000000      # 251 s
   sushi run keep.rules "$word S*20000000" --take 1 --belt 30000000     # stopped after 300 s
   sushi run keep.rules "T${word#R} S*20000000" --take 1 --belt 30000000   # 0.4 s
   ```

   - **The right answer:** `looping: after step 20,001,024 the belt is as it was at the start`, within seconds. The last line differs by one plate, and gets that answer at once.
   - **What it did:** it gave the right verdict where it finished, in the times shown. At that rate, the 20 million steps would take about three hours. `check` is as slow on a puzzle file with such an order: 36 s with `S*1000000`.

2. **96 million steps take a minute, when a long count on a short belt is followed by a very long belt.** These rules count in binary for 92 million steps on about 500 plates, and then put 96 million salmon on the belt.

   ```sh
   cat > counter.rules <<RULES
   Z -> P Q*22; O -> U V*23; M -> X N*23
   P -> O*25; Q -> Z*25; U -> Z*24; V -> O*24; N -> M*24
   X -> B*23976; B -> S*96000; S -> S*24
   RULES
   sushi run counter.rules 'Z*504 M*24' --take 24 --belt 100000000 --steps 92000000    # 0.3 s
   sushi run counter.rules 'Z*504 M*24' --take 24 --belt 100000000 --steps 96000000    # 57 s
   sushi run counter.rules 'Z*504 M*24' --take 24 --belt 100000000 --steps 97000000    # 11 s
   sushi run counter.rules 'O*504 M*24' --take 24 --belt 100000000 --steps 100000000   # 1.8 s
   ```

   - **The right answer:** out of time, within seconds. The first line is the count alone, and the last skips the count and makes more steps on the long belt, so the two together need about two seconds.
   - **What it did:** it said out of time, in the times shown. With `Z*480 M*24`, 45 million steps took 11 s.

### For the owner to decide
The owner has since decided this, and NOTES.md and README.md have the rules.
- **Should `check` make a puzzle's file name safe to print?** When a puzzle isn't solved, its advice has the name as it is. A name with an escape sequence in it, such as one that clears the screen, reaches the terminal, though `show` replaces it with U+FFFD. That could matter for a stranger's file that's named by `*.puzzle`. And for `my first.puzzle`, the advice is `sushi hint my first.puzzle`, which can't be run as it's written.
