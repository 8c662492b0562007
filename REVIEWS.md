# Reviews

## 2027-01-06: independent review

### What was tried
- 39,000 random games through the built program, against a separate model that remembers every belt. Verdicts, step counts, served plates and watched belts all agreed.
- 5,800 random games on the largest belt, with 50 million steps allowed. None crashed or took over six seconds.
- Links, pipes, folders, closed input, a full disk, odd encodings and options at their limits.
- What the main claims permit. They leave one verdict for each run, but allow any time and memory, and that's where the bugs were.

### Bugs, all fixed
1. Watching a late step took far longer than the run. `R -> R*10000; T -> R*10000 T*10000` on `T*10000 --take 10000 --belt 100000000 --steps 20000000` ran in half a second, but with `--watch --from 20000000` it didn't finish in a minute.
2. Some endings took over three and a half copies of the belt, where the spec allows a couple. On the largest belt, with the whole menu, a loop that began a lap in with `--take 2` took 353 MB, and watching a run that stopped took 287 MB. test/memory.sh has both inputs.
3. README.md promised under 95 MB with four dishes, and such runs took up to 164 MB. The sentence was corrected.

### For the owner to decide
The owner has since decided all of these, and NOTES.md and README.md have the rules.
- **Should rules be limited to fewer plates?** They're written out in full, even if they can't fit on the belt. `R -> T*100000000` takes 19 s in `check halves`, and 26 such rules take 32 s and 4.3 GB in free play. The alternatives are a lower limit, or keeping rules as patterns.
- **Do runs of many billions of steps have to be fast?** One rule of over 256 plates turns patterns off, even if it's never used. `R -> R; T -> RT` on `R*9999 T --take 1` makes 10^12 steps in half a second, but with `Z -> Z*300` it was stopped after 40 s. Tens of millions of steps still take seconds.
- **Should a lone carriage return end a line?** Only LF and CR LF do. In a file with just CRs, the first comment hides every rule after it, with no warning. Such a file could be accepted, or refused.
- **Should free play print its whole result?** A verdict is cut at about 30 characters, and a drawn belt at 44 plates, so a longer irregular result can't be read. An option could print it.
- **Are two and a half copies "a couple"?** The worst case found now takes 237 MB when watched, where a plain belt takes 95. Less would mean comparing belts without writing them out.
