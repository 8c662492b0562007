#!/bin/sh
# Tests that puzzle files for the largest belt don't take the built program, $PROGRAM, past 260 MB.
# It starts in an empty folder.
set -eu

if ! env time -f %M -o peak true 2> /dev/null; then
  echo "measuring memory needs GNU time" > "$SKIP_FILE"
  exit 0
fi

code=0

# Usage: write TAKE STEPS SOLUTION ORDER_LINES
write() {
  printf 'task: Fill the belt.\nbelt: 100000000\ntake: %s\nsteps: %s\nsolution: %s\n%s\n' "$@" \
    > big.puzzle
}

# Usage: fits TEXT RULES COMMAND [OPTION...]
# The output has to have the text, so that a run can't pass by ending early.
fits() {
  expected=$1
  rules=$2
  command=$3
  shift 3
  echo "$rules" \
    | timeout 120 env time -f %M -o peak "$PROGRAM" "$command" big.puzzle - "$@" > output || true
  peak=$(tail -n 1 peak)
  if ! grep -q "$expected" output || [ "$peak" -gt $((260 * 1024)) ]; then
    echo "$command: expected '$expected' within 260 MB, but got this in $((peak / 1024)):"
    tail -n 4 output
    code=1
  fi
}

letters=$(echo ABCDEFGHIJKLMNOPQRSTUVWXY | sed 's/./& /g')
word=$(for _ in $(seq 16); do echo "$letters"; done | tr -d ' \n')
once=$(for dish in $letters; do printf '%s -> %s; ' "$dish" "$dish"; done)

# A thousand orders that fill the belt with a few patterns.
write 1 100000000 'R -> T' 'orders 1..1000: R*(10^8-n) S*n => S*n T*(10^8-n)'
fits 'Served 1000 of 1000 orders' 'R -> T' check
fits 'served in 99,999,000 steps' 'R -> T' watch --order 1000

# A thousand orders of one long word, which would take 400 MB if they were all kept.
long=$(printf 'RST%.0s' $(seq 67000))
write 1 0 '' "orders 1..1000: $long => $long"
fits 'Served 1000 of 1000 orders' '' check

# Several orders that fill it with the whole menu, and end in a full belt.
write 1 100000000 "$once" "orders 1..3: $word*(250000-n) Z*(400*n) => Z*(400*n) $word*(250000-n)"
fits 'Served 3 of 3 orders' "$once" check
fits 'served in 99,999,600 steps' "$once" watch --from 100000000
fits 'wrong dish' "$(echo "$once" | sed 's/-> A/-> B/')" watch --from 100000000

# The last order has as many words as a file has room for, and ends in a late loop. The player's
# rules are long, and so is their file.
letters=$(echo ABCDEFGHIJKLMNOPQRST | sed 's/./& /g')
word=$(for _ in $(seq 20); do echo "$letters"; done | tr -d ' \n')
clearing=$(for dish in $letters U Z; do printf '%s ->; ' "$dish"; done)
rules="$(for dish in $letters; do printf '%s -> %s; ' "$dish" "$dish"; done) Z -> A; U -> $word*250
$(for dish in V W X Y; do printf '%s -> A*100000; ' "$dish"; done)
$(head -c 15000000 /dev/zero | tr '\0' '#')"
for words in "$(yes "$letters" | head -n 24500)" "$(yes 'A*n T B*n S' | head -n 82000)"; do
  write 1 300000000 "$clearing" "order: $word*1668 Z*12 =>
order: $word*70487 Z*12 =>
orders 2..2: $(echo "$words" | tr '\n' ' ' | tr -s ' ') U*700 $word*73000 Z*12 =>"
  fits '^ 3 .* looping' "$rules" check
done
exit "$code"
