#!/bin/sh
# The load that the program, $PROGRAM, is tuned on: long runs with a few short rules. It prints
# every verdict, so that two builds can be compared:
#
#   stet profile OLD NEW --in-turns --command 'sh bench/load.sh'
#
# To run only some of its parts, name them.
set -u

examples=$(dirname "$0")/../examples

collatz() {
  "$PROGRAM" run "$examples/collatz.rules" 'A*26623' --belt 60000000 --steps 1000000000
}

post() {
  for n in $(seq 110); do
    "$PROGRAM" run "$examples/post.rules" "TRR*$n" --take 3 --steps 300000000
  done
}

round() {
  "$PROGRAM" run - 'R*50000000 T' --take 1 --belt 50000001 <<RULES
R -> R; T -> T
RULES
}

check_banquet() {
  "$PROGRAM" check banquet - <<RULES
$1
RULES
}

banquet() {
  solution=$("$PROGRAM" solution banquet)
  for _ in $(seq 10); do check_banquet "$solution"; done

  # The large orders overflow,
  check_banquet 'R -> AB; A -> RRRR; B -> TT'
  check_banquet 'R -> AB; A -> RRR; B -> RRR'
  check_banquet 'R -> AB; A -> AAB; B -> A'
  # or loop,
  check_banquet 'R -> AB; A -> RR; B -> TT'
  check_banquet 'R -> AB; A -> RRR; B -> R'
  check_banquet 'R -> AB; A -> RAB; B -> R'
  # or use up their steps.
  check_banquet 'R -> AB; A -> RRR; B -> A'
  check_banquet 'R -> AB; A -> RRA; B -> RB'
  check_banquet 'R -> AB; A -> ARBR; B -> BT'
  check_banquet 'R -> RRB; A -> AA; B -> BB'
}

[ $# -gt 0 ] || set -- collatz post round banquet
for part; do "$part"; done
exit 0
