#!/bin/sh
# Tests that orders which want ? don't take the built program, $PROGRAM, past 260 MB, though the
# solution leaves the largest belt full of plates with no short pattern. It starts in an empty
# folder.
set -eu

if ! env time -f %M -o peak true 2> /dev/null; then
  echo "measuring memory needs GNU time" > "$SKIP_FILE"
  exit 0
fi

code=0

# Usage: write TAKE SOLUTION ORDER_LINES
write() {
  printf 'task:\nbelt: 100000000\nsteps: 300000000\ntake: %s\nsolution: %s\n%s\n' "$@" > big.puzzle
}

# Usage: fits TEXT RULES COMMAND [OPTION...]
# The output has to have the text, so that a run can't pass by ending early.
fits() {
  expected=$1
  rules=$2
  command=$3
  shift 3
  echo "$rules" \
    | timeout 120 env time -f %M -o peak "$PROGRAM" "$command" big.puzzle - "$@" > output || true
  peak=$(tail -n 1 peak)
  if ! grep -q "$expected" output || [ "$peak" -gt $((260 * 1024)) ]; then
    echo "$command: expected '$expected' within 260 MB, but got this in $((peak / 1024)):"
    tail -n 4 output
    code=1
  fi
}

# A thousand answers that fill the belt with a few patterns.
write 1 'R -> T' 'orders 1..1000: R*(10^8-n) S*n => ?'
fits 'Served 1000 of 1000 orders' 'R -> T' check

# Answers that fill it with most of the menu. The player gets them right, gets one plate wrong,
# or loops.
letters=$(echo ABCDEFGHIJKLMNOPQRST | sed 's/./& /g')
word=$(for _ in $(seq 20); do echo "$letters"; done | tr -d ' \n')
once=$(for dish in $letters; do printf '%s -> %s; ' "$dish" "$dish"; done)
write 1 "$once U -> V" "orders 1..2: $word*(250000-n) U Z*(400*n-1) => ?"
fits 'Served 2 of 2 orders' "$once U -> V" check
fits 'wrong dish' "$once U -> W" watch --order 1 --from 100000000
fits 'looping' "$once U -> A; Z -> A" watch --order 1

# The order has as many words as a file has room for, and the solution has long rules. With the
# larger handful, most of those words are still on the belt when the chef stops.
unused=$(for dish in V W X Y; do printf '%s -> A*100000; ' "$dish"; done)
words=$(yes "$letters" | head -n 24500 | tr '\n' ' ' | tr -s ' ')
solution="$once $unused U -> $word*250"
write 1 "$solution" "order: $words U*700 $word*73000 Z*12 => ?"
fits 'Served 1 of 1 order' "$solution" check
fits '^ 1 .* looping' "$solution; Z -> A" check
write 2 "$solution" "order: U*1980 Z*12 $words => ?"
fits 'served in 990 steps' "$solution" watch --from 1000

# The worst case that was found: all of the solution's rules are long, and are held while the
# player's, from a long file, end in a late loop.
longest=$(for dish in ${letters#A} U V W X Y Z; do printf '%s -> T*100000; ' "$dish"; done)
write 1 "$longest" "order: $word*1668 Z*12 => ?
order: $word*70487 Z*12 => ?
order: $words U*700 $word*73000 Z*12 => ?"
fits '^ 3 .* looping' "$solution; Z -> A $(head -c 15000000 /dev/zero | tr '\0' '#')" check
exit "$code"
