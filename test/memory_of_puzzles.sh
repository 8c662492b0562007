#!/bin/sh
# Tests that puzzle files for the largest belt don't take more than 260 MB.
. "$(dirname "$0")/memory_helpers.sh"

# A thousand orders that fill the belt with a few patterns.
write_puzzle 1 100000000 'R -> T' 'orders 1..1000: R*(10^8-n) S*n => S*n T*(10^8-n)'
echo 'R -> T' | fits 260 0 'Served 1000 of 1000 orders' check big.puzzle -
echo 'R -> T' | fits 260 0 'served in 99,999,000 steps' watch big.puzzle - --order 1000

# A thousand orders of one long word, which would take 400 MB if they were all kept.
long=$(repeat 67000 RST)
write_puzzle 1 0 '' "orders 1..1000: $long => $long"
echo | fits 260 0 'Served 1000 of 1000 orders' check big.puzzle -

# Several orders that fill it with the whole menu, and end in a full belt.
use_dishes 25
write_puzzle 1 100000000 "$once" \
  "orders 1..3: $word*(250000-n) Z*(400*n) => Z*(400*n) $word*(250000-n)"
echo "$once" | fits 260 0 'Served 3 of 3 orders' check big.puzzle -
echo "$once" | fits 260 0 'served in 99,999,600 steps' watch big.puzzle - --from 100000000
echo "$once" | sed 's/-> A/-> B/' | fits 260 1 'wrong dish' watch big.puzzle - --from 100000000

# The last order has as many words as a file has room for, and ends in a late loop. The player's
# rules are long, and so is their file.
use_dishes 20
rules="$once Z -> A; U -> $word*250
$unused
$(comment 15000000)"
for words in "$(repeat 24500 "$letters")" "$(repeat 82000 'A*n T B*n S ')"; do
  write_puzzle 1 300000000 "$(rules_for "$letters U Z" '')" "order: $word*1668 Z*12 =>
order: $word*70487 Z*12 =>
orders 2..2: $words U*700 $word*73000 Z*12 =>"
  echo "$rules" | fits 260 1 '^ 3 .* looping' check big.puzzle -
done
