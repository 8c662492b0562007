#!/bin/sh
# Tests that tens of millions of steps take the built program, $PROGRAM, seconds, on belts that make
# it hard to look for a loop. It starts in an empty folder.
set -eu

# Usage: expect TEXT RULES ARGUMENT...
# Each command takes a second or so, and the time limit leaves room for a slow, busy machine.
expect() {
  expected=$1
  rules=$2
  shift 2
  output=$(echo "$rules" | timeout 20 "$PROGRAM" "$@") || true
  case $output in
    *"$expected"*) ;;
    *) echo "$rules on $*: expected '$expected' within 20 s, but got '$output'"; exit 1 ;;
  esac
}

keep='R -> R; S -> S; T -> T'
thue_morse=R
for _ in $(seq 10); do thue_morse=$thue_morse$(echo "$thue_morse" | tr RT TR); done
verdict='looping: after step 20,001,024 the belt is as it was at the start'
expect "$verdict" "$keep" run - "$thue_morse S*20000000" --take 1 --belt 30000000
printf 'task:\ntake: 1\nbelt: 30000000\nsteps: 100000000\nsolution:\norder: %s => ?\n' \
  "$thue_morse S*20000000" > round.puzzle
expect "$verdict" "$keep" check round.puzzle -
