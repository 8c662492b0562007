#!/bin/sh
# Tests the built program, $PROGRAM, on long runs and large belts. It starts in an empty folder.
set -eu

# Usage: expect CODE OUTPUT RULES ORDER [OPTION...]
# Each run takes a few seconds at most, so the time limit only catches a change in how it scales.
# Whatever can be run can be watched, so its last belt has to be shown in that time, too.
expect() {
  expected="$1 $2"
  rules=$3
  shift 3
  code=0
  output=$(echo "$rules" | timeout 60 "$PROGRAM" run - "$@") || code=$?
  if [ "$code $output" != "$expected" ]; then
    echo "$rules on $*: expected '$expected', but got '$code $output'"
    exit 1
  fi

  code=0
  echo "$rules" | timeout 60 "$PROGRAM" run - "$@" --watch --from 1000000000000000 > film || code=$?
  if [ "$code $(tail -n +3 film)" != "$expected" ]; then
    echo "$rules on $*: expected one belt and '$expected', but watching gave '$code $(cat film)'"
    exit 1
  fi
}

collatz='A -> BC; B -> A; C -> AAA'
post='R -> RR; T -> TTRT'

# The step counts here were worked out by a separate program.
expect 0 'stopped after 148,176,728 steps with A' "$collatz" 'A*77031' --belt 20000000 --steps 1000000000
expect 1 'looping: after step 4,346,275 the belt is as it was after step 4,346,269' \
  "$post" 'TRR*24' --take 3
expect 1 'out of time: still working after 50,000,000 steps' \
  "$post" 'TRR*110' --take 3 --steps 50000000

# Every belt in this loop has the same size and nearly the same plates as every other.
expect 1 'looping: after step 20,000,000 the belt is as it was at the start' \
  'R -> R; T -> T' 'R*19999999 T' --take 1 --belt 20000000

# The largest belt fills exactly, and then overflows.
expect 1 'overflowed: step 100,000,000 needs room for more than 100,000,000 plates' \
  'R -> RR' R --take 1 --belt 100000000

# The load that the program was tuned on, with the answers that the plain run gave.
expect 0 'stopped after 494,471,572 steps with A' "$collatz" 'A*26623' --belt 60000000 --steps 1000000000
expect 1 'looping: after step 12,752,138 the belt is as it was after step 12,752,132' \
  "$post" 'TRR*53' --take 3
expect 0 'stopped after 1,262,754 steps with RR' "$post" 'TRR*106' --take 3
expect 1 'out of time: still working after 300,000,000 steps' \
  "$post" 'TRR*110' --take 3 --steps 300000000

# A word this long isn't kept as a pattern, so these run on the largest packed belt.
word=$(seq 1000 1099 | tr -d '\n' | tr 0-9 RTSRTERTRT)
expect 1 'looping: after step 100,000,000 the belt is as it was at the start' \
  'R -> R; T -> T; S -> S; E -> E' "$word*249999 R*400" --take 1 --belt 100000000
expect 1 'out of time: still working after 99,999,999 steps' \
  'R -> R; T -> T; S -> S; E -> E' "$word*249999 R*400" --take 1 --belt 100000000 --steps 99999999
expect 1 'overflowed: step 99,999,601 needs room for more than 100,000,000 plates' \
  'R -> RT; T -> SE; S -> ER; E -> TR' "$word" --take 1 --belt 100000000

# Five dishes are too many for vector lanes, so this run is made by the largest table of leaps.
expect 1 'looping: after step 4,346,275 the belt is as it was after step 4,346,269' \
  "$post; A -> RR; B -> RR; C -> RR" 'TAB TCR TRR*22' --take 3

# A loop that's far too long for the quick search has to be found in mid-run, since this allowance
# would take weeks to use up. It's found on the large table, and after the trail has been thinned.
expect 1 'looping: after step 60,000,001 the belt is as it was after step 1' \
  'R -> T; T -> S; S -> R; E -> E; A -> E' "A $word*49999 R*399" --take 1 --belt 20000000 \
  --steps 1000000000000000

# Moving these plates one by one would take minutes or hours: a large handful on a packed belt and
# on patterns, and a great many steps.
expect 1 'out of time: still working after 20,000,000 steps' \
  'R -> R*10000; T -> R*10000 T*10000' 'T*10000' --take 10000 --belt 100000000 --steps 20000000
expect 1 'out of time: still working after 100,000,000,000 steps' \
  'R -> R*10; T -> R*10 T*10' 'R*1000000 T*10' --take 10 --belt 100000000 --steps 100000000000
expect 1 'out of time: still working after 1,000,000,000,000 steps' \
  'R -> R; T -> RT' 'R*9999 T' --take 1 --belt 100000000 --steps 1000000000000
