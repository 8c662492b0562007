#!/bin/sh
# Plays every puzzle through the built program, $PROGRAM: first with no rules, and then with its
# own solution. It starts in an empty folder.
set -eu

"$PROGRAM" list > puzzles
test -s puzzles
: > no.rules
while read -r _ name _; do
  code=0
  "$PROGRAM" check "$name" no.rules > marks || code=$?
  [ "$code" = 1 ] || { echo "$name: expected exit code 1 with no rules, but got $code"; exit 1; }

  "$PROGRAM" solution "$name" > my.rules
  "$PROGRAM" check "$name" my.rules > marks || { cat marks; exit 1; }
  "$PROGRAM" watch "$name" my.rules --order 12 --lines 10000 > film || { tail film; exit 1; }
  tail -n 2 film | grep -q 'stops: ' || { tail film; exit 1; }
done < puzzles
