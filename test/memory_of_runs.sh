#!/bin/sh
# Tests that memory doesn't grow with a run's steps, and that no ending of free play on the largest
# belt takes more than 260 MB.
. "$(dirname "$0")/memory_helpers.sh"

# Usage: stays_level SHORT LONG RULES ORDER [OPTION...]
# A run of LONG steps may take only a megabyte more than one of SHORT steps.
stays_level() {
  short=$1
  long=$2
  rules=$3
  shift 3
  echo "$rules" | fits 260 1 '^out of time' run - "$@" --steps "$short"
  first=$(last_peak)
  echo "$rules" | fits 260 1 '^out of time' run - "$@" --steps "$long"
  if [ "$(last_peak)" -gt $((first + 1024)) ]; then
    echo "$rules: $first KB for $short steps, but $(last_peak) KB for $long"
    exit 1
  fi
}

# There's a case for each way to make steps: sweeps, leaps and patterns, and one that's watched.
post='R -> RR; T -> TTRT'
stays_level 2000000 3000000000 "$post" 'TRR*110' --take 3
stays_level 2000000 1000000000 "$post; A -> RR; B -> RR; C -> RR" 'TAB TCR TRR*108' --take 3
stays_level 2000000 1000000000000 'R -> R; T -> RT' 'R*9999 T' --take 1 --belt 100000000
stays_level 2000000 100000000 "$post" 'TRR*110' --take 3 --watch --from 100000000

# The largest belt is 95 MB at a byte for each plate. A few patterns take next to nothing, and
# watching takes two copies.
run_fits 8 'looping' 'R -> R; T -> T' 'R*99999999 T' --take 1
run_fits 210 'looping' 'R -> R; T -> T' 'R*99999999 T' --take 1 --watch

# These words are too long for a pattern. With four dishes, a whole run takes less than one copy.
word=$(seq 1000 1099 | tr -d '\n' | tr 0-9 RTSRTERTRT)
run_fits 95 'looping' 'R -> R; T -> T; S -> S; E -> E' "$word*249999 R*400" --take 1

# With the whole menu, any ending takes up to two and a half copies or so. Z is left out of the word
# and the rules, so that it can stop the chef.
use_dishes 25
twice=$(rules_for "$letters" '&*2')
run_fits 260 'looping' "$once" "$word*249999 R*400" --take 1
run_fits 260 'looping' "$twice" "$word*249999 R*400" --take 2
run_fits 260 'out of time' "$once" "$word*249999 R*400" --take 1 --steps 99999999
run_fits 260 'stopped' "$once" "$word*249999 Z*400" --take 1
run_fits 260 'stopped' "$twice" "$word*249999 Z*400" --take 2
run_fits 260 'overflowed' "$twice" "$word" --take 1

# A loop that begins a whole lap in, with plates that the chef never sees, and a stop that's watched.
run_fits 260 'looping' "$twice Z -> AA" "$word*249999 Z*400" --take 2
run_fits 260 'stopped' "$once" "$word*249999 Z*400" --take 1 --watch --from 99999000

# Each ending, whether or not the chef sees every plate. The run replaces nearly all of the order's
# plates, and is then watched at its end.
for take in 1 2; do
  rules=$(rules_for "$letters" "&*$take")
  lap=$((100000000 / take))
  while IFS='|' read -r ending last_rule steps; do
    run_fits 260 "$ending" "$rules $last_rule" "$word*249999 Z*400" --take "$take" \
      --steps "$steps" --watch --from "$steps"
  done <<CASES
stopped||$lap
overflowed|Z -> Z*9|$lap
out of time|Z -> A*$take|$((2 * lap - 1))
looping|Z -> A*$take|$((2 * lap))
CASES
done
