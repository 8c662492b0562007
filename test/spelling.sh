#!/bin/sh
# Tests that the way rules and puzzles are spelled doesn't take the built program, $PROGRAM, past
# 260 MB. It starts in an empty folder.
set -eu

if ! env time -f %M -o peak true 2> /dev/null; then
  echo "measuring memory needs GNU time" > "$SKIP_FILE"
  exit 0
fi

code=0

# Usage: fits CODE TEXT ARGUMENT...
# What's printed has to have the text, so that a run can't pass by ending early.
fits() {
  expected_code=$1
  expected=$2
  shift 2
  actual=0
  timeout 120 env time -f %M -o peak "$PROGRAM" "$@" > output 2>&1 || actual=$?
  peak=$(tail -n 1 peak)
  if [ "$actual" != "$expected_code" ] || ! grep -q "$expected" output \
    || [ "$peak" -gt $((260 * 1024)) ]; then
    echo "$*: expected '$expected' within 260 MB, but got $actual and this in $((peak / 1024)):"
    tail -n 4 output | cut -c -200
    code=1
  fi
}

# Usage: repeat COUNT TEXT
repeat() { yes "$2" | head -n "$1" | tr -d '\n'; }

# Usage: comment SIZE
comment() { head -c "$1" /dev/zero | tr '\0' '#'; }

# Rules have up to 32,000,000 bytes, from a file or from standard input.
refusal='^sushi: the rules are over 32,000,000 bytes$'
{ comment 31999993; printf '\nR -> T'; } > big.rules
fits 0 'stopped after 1 step with T' run big.rules RR
fits 0 'Solved' check halves - < big.rules
echo >> big.rules
for command in 'check halves' 'watch halves'; do fits 2 "$refusal" $command big.rules; done
fits 2 "$refusal" run - RR < big.rules
mkfifo pipe
comment 300000000 > pipe 2> /dev/null &
fits 2 "$refusal" run - RR < pipe
wait

# 28 MB of rules that are spelled by name, on orders of many words that end in a late loop.
others=ABCDEFGHIJKLMNOPQRSUVWY
{
  echo 'X -> X; T -> T; Z -> X'
  for dish in $(echo $others | sed 's/./& /g'); do
    echo "$dish -> $(repeat 99999 'xiaolongbao ')tuna"
  done
} > big.rules
printf 'task:\nbelt: 100000000\nsteps: 300000000\ntake: 1\nsolution:\n' > big.puzzle
echo "orders 1..2: $(repeat 249000 'X T ')$others*30 XT*15000000 Z*12 => ?" >> big.puzzle
fits 1 '^ 2 .* looping' check big.puzzle big.rules
fits 1 '^looping' watch big.puzzle big.rules
exit "$code"
