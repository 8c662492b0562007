#!/bin/sh
# Tests that no ending takes the built program, $PROGRAM, more than 260 MB, whether or not the chef
# sees every plate. Each run has the whole menu on the largest belt, replaces nearly all of the
# order's plates, and is then watched at its end. It starts in an empty folder.
set -eu

if ! env time -f %M -o peak true 2> /dev/null; then
  echo "measuring memory needs GNU time" > "$SKIP_FILE"
  exit 0
fi

letters=$(echo ABCDEFGHIJKLMNOPQRSTUVWXY | sed 's/./& /g')
word=$(for _ in $(seq 16); do echo "$letters"; done | tr -d ' \n')
code=0
for take in 1 2; do
  rules=$(for dish in $letters; do printf '%s -> %s*%s; ' "$dish" "$dish" "$take"; done)
  lap=$((100000000 / take))
  while IFS='|' read -r ending last_rule steps; do
    verdict=$(echo "$rules $last_rule" \
      | timeout 120 env time -f %M -o peak "$PROGRAM" run - "$word*249999 Z*400" --take "$take" \
        --belt 100000000 --steps "$steps" --watch --from "$steps" \
      | tail -n 1)
    peak=$(tail -n 1 peak)
    if [ "${verdict#"$ending"}" = "$verdict" ] || [ "$peak" -gt $((260 * 1024)) ]; then
      echo "--take $take: expected '$ending' within 260 MB, but got '$verdict' in $((peak / 1024))"
      code=1
    fi
  done <<CASES
stopped||$lap
overflowed|Z -> Z*9|$lap
out of time|Z -> A*$take|$((2 * lap - 1))
looping|Z -> A*$take|$((2 * lap))
CASES
done
exit "$code"
