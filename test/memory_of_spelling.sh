#!/bin/sh
# Tests that no way of spelling rules and puzzles, up to their limits, takes more than 260 MB.
. "$(dirname "$0")/memory_helpers.sh"

# Rules have up to 32,000,000 bytes, from a file or from standard input.
refusal='^sushi: the rules are over 32,000,000 bytes$'
{ comment 31999993; printf '\nR -> T'; } > big.rules
fits 260 0 'stopped after 1 step with T' run big.rules RR
fits 260 0 'Solved' check halves - < big.rules
echo >> big.rules
for command in check watch; do fits 260 2 "$refusal" $command halves big.rules; done
fits 260 2 "$refusal" run - RR < big.rules
comment 300000000 2> /dev/null | fits 260 2 "$refusal" run - RR

# 28 MB of rules that are spelled by name, on orders of many words that end in a late loop.
others=ABCDEFGHIJKLMNOPQRSUVWY
{
  echo 'X -> X; T -> T; Z -> X'
  for dish in $(spaced $others); do echo "$dish -> $(repeat 99999 'xiaolongbao ')tuna"; done
} > big.rules
write_puzzle 1 300000000 '' "orders 1..2: $(repeat 249000 'X T ')$others*30 XT*15000000 Z*12 => ?"
fits 260 1 '^ 2 .* looping' check big.puzzle big.rules
fits 260 1 '^looping' watch big.puzzle big.rules

# Usage: pad START TEXT END
# Writes big.rules, with the text over and over, up to about the most bytes that rules may have.
pad() {
  printf '%s' "$1"
  repeat $(((31999990 - ${#1}) / $(printf "$2" | wc -c))) "$(printf "$2")"
  printf '%s' "$3"
} > big.rules

# Each part of the notation can be drawn out without changing what it means, and that mustn't change
# what's printed either. The puzzle has long rules too, an order that leaves a belt of middling
# size, and then as many words as it has room for. Those go round to a late loop, or stay on the
# belt.
use_dishes 20
for take in 1 2; do
  solution="$(rules_for "$letters" "&*$take") U -> $word*250; ${unused%; }"
  write_puzzle $take 400000000 "$solution" "order: U*$((300 * take)) Z*12 => ?
order: U*$((990 * take)) Z*12 $(repeat 24900 "$letters") => ?"
  if [ "$take" = 1 ]; then
    rules="$solution; Z -> A"
    set -- 1 '^ 2 .* looping' check big.puzzle big.rules
  else
    rules=$solution
    set -- 0 '^served' watch big.puzzle big.rules --order 2 --from 990
  fi

  printf '%s' "$rules" > big.rules
  fits 260 "$@"
  mv output plain
  while IFS='|' read -r name start text end; do
    pad "$rules$start" "$text" "$end"
    fits 260 "$@" && cmp output plain || { echo "The rules were padded with $name."; exit 1; }
  done <<'SPELLINGS'
a comment that isn't UTF-8| #|\377|
words of no plates|| T*0|
a long word of no plates| |T|*0
a long count| T*|0|
spaces and empty rules|| ;|
SPELLINGS
done

# So can each kind of mistake, and a refusal may quote all of it.
while IFS='|' read -r message start text end; do
  pad "$start" "$text" "$end"
  fits 260 2 "^sushi: line 1 of the rules: .*$message" check big.puzzle big.rules
done <<'MISTAKES'
exactly one dish||R T |->
exactly one dish||T|->
at most 100,000 plates|R -> |R T |
at most 100,000 plates|R -> |T|
needs an arrow||\377|
isn't on the menu|R -> |\377|
isn't on the menu|R -> |\001|
needs a whole number|R -> T*|\001|
MISTAKES
