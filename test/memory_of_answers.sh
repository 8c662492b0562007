#!/bin/sh
# Tests that orders which want ? don't take more than 260 MB, though the solution leaves the largest
# belt full of plates with no short pattern.
. "$(dirname "$0")/memory_helpers.sh"

steps=300000000

# A thousand answers that fill the belt with a few patterns.
write_puzzle 1 $steps 'R -> T' 'orders 1..1000: R*(10^8-n) S*n => ?'
echo 'R -> T' | fits 260 0 'Served 1000 of 1000 orders' check big.puzzle -

# Answers that fill it with most of the menu. The player gets them right, gets one plate wrong,
# or loops.
use_dishes 20
write_puzzle 1 $steps "$once U -> V" "orders 1..2: $word*(250000-n) U Z*(400*n-1) => ?"
echo "$once U -> V" | fits 260 0 'Served 2 of 2 orders' check big.puzzle -
echo "$once U -> W" | fits 260 1 'wrong dish' watch big.puzzle - --order 1 --from 100000000
echo "$once U -> A; Z -> A" | fits 260 1 'looping' watch big.puzzle - --order 1

# The order has as many words as a file has room for, and the solution has long rules. With the
# larger handful, most of those words are still on the belt when the chef stops.
words=$(repeat 24500 "$letters")
solution="$once $unused U -> $word*250"
write_puzzle 1 $steps "$solution" "order: $words U*700 $word*73000 Z*12 => ?"
echo "$solution" | fits 260 0 'Served 1 of 1 order' check big.puzzle -
echo "$solution; Z -> A" | fits 260 1 '^ 1 .* looping' check big.puzzle -
write_puzzle 2 $steps "$solution" "order: U*1980 Z*12 $words => ?"
echo "$solution" | fits 260 0 'served in 990 steps' watch big.puzzle - --from 1000

# All of the solution's rules are long, and are held while the player's, from a long file, end in a
# late loop.
write_puzzle 1 $steps "$(rules_for "${letters#A} UVWXYZ" 'T*100000')" "order: $word*1668 Z*12 => ?
order: $word*70487 Z*12 => ?
order: $words U*700 $word*73000 Z*12 => ?"
echo "$solution; Z -> A $(comment 15000000)" | fits 260 1 '^ 3 .* looping' check big.puzzle -
