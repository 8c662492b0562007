#!/bin/sh
# Tests the peak memory of the built program, $PROGRAM. It starts in an empty folder.
set -eu

if ! env time -f %M -o peak true 2> /dev/null; then
  echo "measuring memory needs GNU time" > "$SKIP_FILE"
  exit 0
fi

# Usage: measure OUTPUT RULES ORDER [OPTION...]
# Sets $peak, in KB. The output has to begin as given, so that a run can't pass by ending early.
measure() {
  expected=$1
  rules=$2
  shift 2
  output=$(echo "$rules" | timeout 120 env time -f %M -o peak "$PROGRAM" run - "$@" 2>&1 \
    | tail -n 1)
  case $output in
    "$expected"*) peak=$(tail -n 1 peak) ;;
    *) echo "$rules: expected '$expected', but got '$output'"; exit 1 ;;
  esac
}

# Usage: stays_level SHORT LONG RULES ORDER [OPTION...]
# A run of LONG steps may take only a megabyte more than one of SHORT steps.
stays_level() {
  short=$1
  long=$2
  shift 2
  measure 'out of time' "$@" --steps "$short"
  first=$peak
  measure 'out of time' "$@" --steps "$long"
  if [ "$peak" -gt $((first + 1024)) ]; then
    echo "$1: $first KB for $short steps, but $peak KB for $long"
    exit 1
  fi
}

# Usage: fits MEGABYTES OUTPUT RULES ORDER [OPTION...]
fits() {
  limit=$1
  shift
  measure "$@" --belt 100000000
  if [ "$peak" -gt $((limit * 1024)) ]; then
    echo "$1: took $((peak / 1024)) MB, and the limit is $limit"
    exit 1
  fi
}

# There's a case for each way to make steps: sweeps, leaps and patterns, and one that's watched.
post='R -> RR; T -> TTRT'
stays_level 2000000 3000000000 "$post" 'TRR*110' --take 3
stays_level 2000000 1000000000 "$post; A -> RR; B -> RR; C -> RR" 'TAB TCR TRR*108' --take 3
stays_level 2000000 1000000000000 'R -> R; T -> RT' 'R*9999 T' --take 1 --belt 100000000
stays_level 2000000 100000000 "$post" 'TRR*110' --take 3 --watch --from 100000000

# The largest belt is 95 MB at a byte for each plate. A few patterns take next to nothing, and
# watching takes two copies.
fits 8 'looping' 'R -> R; T -> T' 'R*99999999 T' --take 1
fits 210 'looping' 'R -> R; T -> T' 'R*99999999 T' --take 1 --watch

# A rule that's too long is refused before it's written out, in one word or in many.
refusal='sushi: line 1 of the rules: a rule may append at most 100,000 plates'
fits 8 "$refusal" 'R -> T*100000000' RR
fits 8 "$refusal" "R -> $(printf 'TE*50000 %.0s' $(seq 1000))" RR

# These words are too long for a pattern. With four dishes, a whole run takes less than one copy.
word=$(seq 1000 1099 | tr -d '\n' | tr 0-9 RTSRTERTRT)
fits 95 'looping' 'R -> R; T -> T; S -> S; E -> E' "$word*249999 R*400" --take 1

# The whole menu needs the widest codes, and any ending then takes up to two and a half copies or
# so. Z is left out of the word and the rules, so that it can stop the chef.
letters=$(echo ABCDEFGHIJKLMNOPQRSTUVWXY | sed 's/./& /g')
word=$(for _ in $(seq 16); do echo "$letters"; done | tr -d ' \n')
once=$(for dish in $letters; do printf '%s -> %s; ' "$dish" "$dish"; done)
twice=$(for dish in $letters; do printf '%s -> %s*2; ' "$dish" "$dish"; done)
fits 260 'looping' "$once" "$word*249999 R*400" --take 1
fits 260 'looping' "$twice" "$word*249999 R*400" --take 2
fits 260 'out of time' "$once" "$word*249999 R*400" --take 1 --steps 99999999
fits 260 'stopped' "$once" "$word*249999 Z*400" --take 1
fits 260 'stopped' "$twice" "$word*249999 Z*400" --take 2
fits 260 'overflowed' "$twice" "$word" --take 1

# A loop that begins a whole lap in, with plates that the chef never sees, and a stop that's watched.
fits 260 'looping' "$twice Z -> AA" "$word*249999 Z*400" --take 2
fits 260 'stopped' "$once" "$word*249999 Z*400" --take 1 --watch --from 99999000

# A late loop on a belt that one long rule has filled, with four more that are never used.
letters=$(echo ABCDEFGHIJKLMNOPQRST | sed 's/./& /g')
word=$(for _ in $(seq 20); do echo "$letters"; done | tr -d ' \n')
twice=$(for dish in $letters; do printf '%s -> %s*2; ' "$dish" "$dish"; done)
unused=$(for dish in V W X Y; do printf '%s -> A*100000; ' "$dish"; done)
fits 260 'looping' "$twice $unused U -> $word*250; Z -> AA" "$word*239 U*1998 Z*12" --take 2 \
  --steps 1000000000

# A belt that starts half full, so that it outgrows its first tapes.
once=$(for dish in $letters; do printf '%s -> %s; ' "$dish" "$dish"; done)
fits 260 'looping' "$once U -> $word*250; Z -> A" "U*500 $word*124989 Z*12" --take 1 \
  --steps 250000000
