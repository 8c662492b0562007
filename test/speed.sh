#!/bin/sh
# Tests that tens of millions of steps take the built program, $PROGRAM, seconds, on belts that make
# it hard to look for a loop. It starts in an empty folder.
set -eu

# Usage: expect TEXT RULES ARGUMENT...
# Each command takes a second or so, and the time limit leaves room for a slow, busy machine.
expect() {
  expected=$1
  rules=$2
  shift 2
  output=$(echo "$rules" | timeout 20 "$PROGRAM" "$@") || true
  case $output in
    *"$expected"*) ;;
    *) echo "$rules on $*: expected '$expected' within 20 s, but got '$output'"; exit 1 ;;
  esac
}

keep='R -> R; S -> S; T -> T'
thue_morse=R
for _ in $(seq 10); do thue_morse=$thue_morse$(echo "$thue_morse" | tr RT TR); done
verdict='looping: after step 20,001,024 the belt is as it was at the start'
expect "$verdict" "$keep" run - "$thue_morse S*20000000" --take 1 --belt 30000000
printf 'task:\ntake: 1\nbelt: 30000000\nsteps: 100000000\nsolution:\norder: %s => ?\n' \
  "$thue_morse S*20000000" > round.puzzle
expect "$verdict" "$keep" check round.puzzle -

# A long count in binary on a short belt, and then 96 million salmon.
counter='Z -> P Q*22; O -> U V*23; M -> X N*23
P -> O*25; Q -> Z*25; U -> Z*24; V -> O*24; N -> M*24'
expect 'out of time: still working after 96,000,000 steps' \
  "$counter; X -> B*23976; B -> S*96000; S -> S*24" \
  run - 'Z*504 M*24' --take 24 --belt 100000000 --steps 96000000

# The other cases are drawn. Set SEED to draw different ones.
seed=${SEED:-1}

# Usage: draw CHOICE...
draw() {
  seed=$(((seed * 1103515245 + 12345) % 2147483648))
  shift $((seed / 65536 % $#))
  drawn=$1
}

# Usage: with_commas NUMBER
with_commas() { echo "$1" | sed -e :a -e 's/\([0-9]\)\([0-9]\{3\}\)\($\|,\)/\1,\2\3/' -e ta; }

# Usage: odd_word KIND DOUBLINGS
# Words in R and T that resemble themselves at every scale.
odd_word() {
  word=R
  last=T
  for _ in $(seq "$2"); do
    case $1 in
      thue_morse) word=$word$(echo "$word" | tr RT TR) ;;
      doubling) word=$(echo "$word" | sed 's/R/rt/g; s/T/rr/g' | tr rt RT) ;;
      fibonacci) next=$word$last; last=$word; word=$next ;;
    esac
  done
  echo "$word"
}

# This rule is never used, but it's too long for patterns, so the run is made on a packed belt.
packing_rule='Z -> Z*300'

# Belts that look almost the same at nearly every step: long rows of one pattern, with an odd word
# after each. The plates just go round, and the last row is the longest, so the loop is one lap. It
# starts a step late.
for kind in thue_morse doubling fibonacci; do
  for pattern in S SSSE SESSESESSESSE; do
    for doublings in 2 11; do
      odd=$(odd_word "$kind" "$doublings")
      draw 1 2 3 40
      row_count=$drawn
      order=W
      lap=1
      for row in $(seq "$row_count"); do
        draw 1 1 1 2 1000
        copies=$((20000000 / row_count / ${#pattern} / drawn))
        [ "$row" -lt "$row_count" ] || copies=$((20000000 / row_count / ${#pattern} + 2))
        order="$order $pattern*$copies $odd"
        lap=$((lap + ${#pattern} * copies + ${#odd}))
      done

      rules="$keep; E -> E; W -> S; $packing_rule"
      verdict="looping: after step $(with_commas $((lap + 1))) the belt is as it was after step 1"
      draw $((lap + 1)) $((lap * 3 / 2)) 1000000000000000
      expect "$verdict" "$rules" run - "$order" --take 1 --belt "$lap" --steps "$drawn"
      draw $lap $((lap - 1000))
      expect 'out of time' "$rules" run - "$order" --take 1 --belt "$lap" --steps "$drawn"
    done
  done
done

# Belts that suddenly change their length. Each count ends after the given step, and the belt then
# grows to millions of plates that nearly repeat. The allowance ends at any point after that.
while read -r digits count_end; do
  for row in 'S*96000' 'SSSEE*19200'; do
    for later in 1000000 4000000 7000000; do
      draw 100 500 999
      rules="$counter; X -> B*$((24 * drawn)); B -> $row"
      draw 1 2 3 4 5
      steps=$((count_end + later * drawn / 5))
      expect "out of time: still working after $(with_commas $steps) steps" \
        "$rules; S -> S*24; E -> E*24" \
        run - "Z*$((24 * digits)) M*24" --take 24 --belt 100000000 --steps "$steps"
    done
  done
done <<COUNTS
20 44040191
21 92274687
COUNTS
