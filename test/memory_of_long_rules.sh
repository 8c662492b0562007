#!/bin/sh
# Tests that rules of 100,000 plates don't take free play past 260 MB on the largest belt, however
# the run ends.
. "$(dirname "$0")/memory_helpers.sh"

# A rule that's too long is refused before it's written out, in one word or in many.
refusal='sushi: line 1 of the rules: a rule may append at most 100,000 plates'
run_fits 8 "$refusal" 'R -> T*100000000' RR
run_fits 8 "$refusal" "R -> $(repeat 1000 'TE*50000 ')" RR

# A late loop on a belt that one long rule has filled, with four more that are never used.
use_dishes 20
run_fits 260 'looping' "$(rules_for "$letters" '&*2') $unused U -> $word*250; Z -> AA" \
  "$word*239 U*1998 Z*12" --take 2 --steps 1000000000

# A belt that starts half full, so that it outgrows its first tapes.
run_fits 260 'looping' "$once U -> $word*250; Z -> A" "U*500 $word*124989 Z*12" --take 1 \
  --steps 250000000

# Usage: watch_whole VERDICT RULES ORDER TAKE STEPS
# The run is watched at its end, and has --whole.
watch_whole() { run_fits 260 "$1" "$2" "$3" --take "$4" --steps "$5" --watch --from "$5" --whole; }

# The whole menu has rules of the largest size, which are spelled out a dish at a time.
names=$(repeat 25000 'tuna roll egg xiaolongbao ')
longest=$(for dish in $letters U V W X Y Z; do echo "$dish -> $names"; done)
watch_whole 'overflowed' "$longest" "$word" 1 2000
watch_whole 'out of time' "$longest" "$word*249000 UVWXYZ" 1 3
watch_whole 'looping' "$longest" "$word*250000" 100000 5000
watch_whole 'stopped' "$longest" "$word*250000" 100000000 1

# A long rule fills all or half of the belt, which outgrows its first tapes, and short rules then
# take it round.
for take in 1 2; do
  rules="$(rules_for "$letters" "&*$take") $unused U -> $word*250;"
  for uses in 999 500; do
    order="$word*$(((1000 - uses) * 250 - 11)) U*$((uses * take)) Z*12"
    watch_whole 'stopped' "$rules" "$order" "$take" 1000000000
    watch_whole 'overflowed' "$rules Z -> Z*100000" "$order" "$take" 1000000000
    watch_whole 'out of time' "$rules Z -> A*$take" "$order" "$take" 100000000
    watch_whole 'looping' "$rules Z -> A*$take" "$order" "$take" 1000000000
  done
done
