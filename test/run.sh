#!/bin/sh
# Tests the built program, $PROGRAM, on long runs and large belts. It starts in an empty folder.
set -eu

# Usage: expect CODE OUTPUT RULES ORDER [OPTION...]
# Each run takes about a second at most, so the time limit only catches a change in how it scales.
expect() {
  expected="$1 $2"
  rules=$3
  shift 3
  code=0
  output=$(echo "$rules" | timeout 60 "$PROGRAM" run - "$@") || code=$?
  if [ "$code $output" != "$expected" ]; then
    echo "$rules on $*: expected '$expected', but got '$code $output'"
    exit 1
  fi
}

collatz='A -> BC; B -> A; C -> AAA'
post='R -> RR; T -> TTRT'

# The step counts here were worked out by a separate program.
expect 0 'stopped after 148,176,728 steps with A' "$collatz" 'A*77031' --belt 20000000 --steps 1000000000
expect 1 'looping: after step 4,346,275 the belt is as it was after step 4,346,269' \
  "$post" 'TRR*24' --take 3
expect 1 'out of time: still working after 50,000,000 steps' \
  "$post" 'TRR*110' --take 3 --steps 50000000

# Every belt in this loop has the same size and nearly the same plates as every other.
expect 1 'looping: after step 20,000,000 the belt is as it was at the start' \
  'R -> R; T -> T' 'R*19999999 T' --take 1 --belt 20000000

# The largest belt fills exactly, and then overflows.
expect 1 'overflowed: step 100,000,000 needs room for more than 100,000,000 plates' \
  'R -> RR' R --take 1 --belt 100000000
