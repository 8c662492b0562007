#!/bin/sh
# Tests that rules of 100,000 plates don't take the built program, $PROGRAM, past 260 MB on the
# largest belt, however the run ends. Each run is watched at its end, and has --whole. It starts in
# an empty folder.
set -eu

if ! env time -f %M -o peak true 2> /dev/null; then
  echo "measuring memory needs GNU time" > "$SKIP_FILE"
  exit 0
fi

code=0

# Usage: fits ENDING RULES ORDER TAKE STEPS
fits() {
  verdict=$(echo "$2" \
    | timeout 120 env time -f %M -o peak "$PROGRAM" run - "$3" --take "$4" --belt 100000000 \
      --steps "$5" --watch --from "$5" --whole \
    | cut -c -80 | tail -n 1)
  peak=$(tail -n 1 peak)
  if [ "${verdict#"$1"}" = "$verdict" ] || [ "$peak" -gt $((260 * 1024)) ]; then
    echo "--take $4: expected '$1' within 260 MB, but got '$verdict' in $((peak / 1024))"
    code=1
  fi
}

letters=$(echo ABCDEFGHIJKLMNOPQRST | sed 's/./& /g')
word=$(for _ in $(seq 20); do echo "$letters"; done | tr -d ' \n')

# The whole menu has rules of the largest size, which are spelled out a dish at a time.
names=$(printf 'tuna roll egg xiaolongbao %.0s' $(seq 25000))
longest=$(for dish in $letters U V W X Y Z; do echo "$dish -> $names"; done)
fits 'overflowed' "$longest" "$word" 1 2000
fits 'out of time' "$longest" "$word*249000 UVWXYZ" 1 3
fits 'looping' "$longest" "$word*250000" 100000 5000
fits 'stopped' "$longest" "$word*250000" 100000000 1

# A long rule fills all or half of the belt, which outgrows its first tapes, and short rules then
# take it round.
unused=$(for dish in V W X Y; do printf '%s -> A*100000; ' "$dish"; done)
for take in 1 2; do
  rules=$(for dish in $letters; do printf '%s -> %s*%s; ' "$dish" "$dish" "$take"; done)
  rules="$rules $unused U -> $word*250;"
  for uses in 999 500; do
    order="$word*$(((1000 - uses) * 250 - 11)) U*$((uses * take)) Z*12"
    fits 'stopped' "$rules" "$order" "$take" 1000000000
    fits 'overflowed' "$rules Z -> Z*100000" "$order" "$take" 1000000000
    fits 'out of time' "$rules Z -> A*$take" "$order" "$take" 100000000
    fits 'looping' "$rules Z -> A*$take" "$order" "$take" 1000000000
  done
done
exit "$code"
