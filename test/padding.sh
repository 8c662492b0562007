#!/bin/sh
# Tests that no way of drawing rules out to their limit takes the built program, $PROGRAM, past
# 260 MB. It starts in an empty folder.
set -eu

if ! env time -f %M -o peak true 2> /dev/null; then
  echo "measuring memory needs GNU time" > "$SKIP_FILE"
  exit 0
fi

code=0

# Usage: fits CODE TEXT ARGUMENT...
# What's printed has to have the text, so that a run can't pass by ending early.
fits() {
  expected_code=$1
  expected=$2
  shift 2
  actual=0
  timeout 120 env time -f %M -o peak "$PROGRAM" "$@" > output 2>&1 || actual=$?
  peak=$(tail -n 1 peak)
  if [ "$actual" != "$expected_code" ] || ! grep -q "$expected" output \
    || [ "$peak" -gt $((260 * 1024)) ]; then
    echo "$*: expected '$expected' within 260 MB, but got $actual and this in $((peak / 1024)):"
    tail -n 4 output | cut -c -200
    code=1
  fi
}

# Usage: repeat COUNT TEXT
repeat() { yes "$2" | head -n "$1" | tr -d '\n'; }

# Usage: pad TEXT [END]
# Prints $rules, and then the text over and over, up to about the most bytes that rules may have.
pad() {
  printf '%s' "$rules"
  repeat $(((31999990 - ${#rules}) / $(printf "$1" | wc -c))) "$(printf "$1")"
  printf '%s' "${2:-}"
}

# Each part of the notation can be drawn out without changing what it means, and that mustn't change
# what's printed either. The puzzle has long rules too, an order that leaves a belt of middling
# size, and then as many words as it has room for. Those go round to a late loop, or stay on the
# belt.
letters=$(echo ABCDEFGHIJKLMNOPQRST | sed 's/./& /g')
word=$(repeat 20 ABCDEFGHIJKLMNOPQRST)
for take in 1 2; do
  solution="$(for dish in $letters; do printf '%s -> %s*%s; ' "$dish" "$dish" "$take"; done)"
  solution="$solution U -> $word*250$(printf '; %s -> A*100000' V W X Y)"
  cat > big.puzzle <<PUZZLE
task:
belt: 100000000
steps: 400000000
take: $take
solution: $solution
order: U*$((300 * take)) Z*12 => ?
order: U*$((990 * take)) Z*12 $(repeat 24900 "$letters") => ?
PUZZLE
  if [ "$take" = 1 ]; then
    rules="$solution; Z -> A"
    set -- 1 '^ 2 .* looping' check big.puzzle big.rules
  else
    rules=$solution
    set -- 0 '^served' watch big.puzzle big.rules --order 2 --from 990
  fi

  printf '%s' "$rules" > big.rules
  fits "$@"
  mv output plain
  while IFS='|' read -r name start text end; do
    (rules=$rules$start; pad "$text" "$end") > big.rules
    fits "$@"
    cmp -s output plain || { echo "$*: $name changed what's printed"; code=1; }
  done <<'SPELLINGS'
a comment that isn't UTF-8| #|\377|
words of no plates|| T*0|
a long word of no plates| |T|*0
a long count| T*|0|
spaces and empty rules|| ;|
SPELLINGS
done

# So can each kind of mistake, and a refusal may quote all of it.
while IFS='|' read -r message rules text end; do
  pad "$text" "$end" > big.rules
  fits 2 "^sushi: line 1 of the rules: .*$message" check big.puzzle big.rules
done <<'MISTAKES'
exactly one dish||R T |->
exactly one dish||T|->
at most 100,000 plates|R -> |R T |
at most 100,000 plates|R -> |T|
needs an arrow||\377|
isn't on the menu|R -> |\377|
isn't on the menu|R -> |\001|
needs a whole number|R -> T*|\001|
MISTAKES
exit "$code"
