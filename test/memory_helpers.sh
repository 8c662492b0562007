# What the memory_of_*.sh scripts share. They test the peak memory of the built program, $PROGRAM,
# and each starts in an empty folder. A new case goes in the script for what makes it large:
#
#   memory_of_runs.sh        many steps, or a full belt with short rules
#   memory_of_long_rules.sh  rules of many plates, in free play
#   memory_of_puzzles.sh     a puzzle file whose orders spell the wanted plates
#   memory_of_answers.sh     a puzzle file whose orders want ?
#   memory_of_spelling.sh    text that says no more than a shorter one would
#
# The limits are for an optimized build, so run them with `stet test --thorough --scripts`.
set -eu

if ! env time -f %M -o peak true 2> /dev/null; then
  echo "measuring memory needs GNU time" > "$SKIP_FILE"
  exit 0
fi

# Usage: fits MEGABYTES CODE PATTERN ARGUMENT...
# Runs the program on this function's standard input, and leaves what it printed in the file output.
# It has to end with the exit code and a verdict that matches the pattern, so that a run can't pass
# by ending early. The verdict is the last line, or for check any line.
fits() {
  limit=$1
  expected_code=$2
  pattern=$3
  shift 3
  code=0
  timeout 120 env time -f %M -o peak "$PROGRAM" "$@" > output 2>&1 || code=$?
  if [ "$1" = check ]; then cat output; else tail -n 1 output; fi > verdicts
  if [ "$code" != "$expected_code" ] || ! grep -q "$pattern" verdicts \
    || [ "$(last_peak)" -gt $((limit * 1024)) ]; then
    printf '%.40s ' "$@"
    echo "should give $expected_code and '$pattern' within $limit MB."
    echo "It gave $code and this in $(($(last_peak) / 1024)) MB:"
    tail -n 4 output | cut -c -200
    return 1
  fi
}

# Prints how many KB the latest run took.
last_peak() { tail -n 1 peak; }

# Usage: run_fits MEGABYTES VERDICT RULES ORDER [OPTION...]
# This is `fits` for free play on the largest belt. The verdict's first words give its exit code.
run_fits() {
  run_limit=$1
  verdict=$2
  run_rules=$3
  shift 3
  case $verdict in
    stopped*) run_code=0 ;;
    sushi:*) run_code=2 ;;
    *) run_code=1 ;;
  esac

  echo "$run_rules" | fits "$run_limit" "$run_code" "^$verdict" run - "$@" --belt 100000000
}

# Usage: write_puzzle TAKE STEPS SOLUTION ORDER_LINES
# Writes big.puzzle, for the largest belt.
write_puzzle() {
  printf 'task: Fill the belt.\nbelt: 100000000\ntake: %s\nsteps: %s\nsolution: %s\n%s\n' "$@" \
    > big.puzzle
}

# Usage: repeat COUNT TEXT
repeat() { yes "$2" | head -n "$1" | tr -d '\n'; }

# Usage: comment SIZE
comment() { head -c "$1" /dev/zero | tr '\0' '#'; }

# Usage: spaced LETTERS
spaced() { echo "$1" | sed 's/./& /g'; }

# Usage: rules_for DISHES PLATES
# Prints a rule for each dish. An & in the plates stands for that dish.
rules_for() { printf '%s' "$1" | tr -d ' ' | sed "s/./& ->${2:+ }$2; /g"; }

# Usage: use_dishes COUNT
# Sets $letters to that many of the menu's first dishes, and $word to 400 plates of them, which is
# too long for a pattern. The rules in $once just send each of them round again. Over 16 dishes need
# the widest codes.
use_dishes() {
  dishes=$(echo ABCDEFGHIJKLMNOPQRSTUVWXY | cut -c "-$1")
  letters=$(spaced "$dishes")
  word=$(repeat $((400 / $1)) "$dishes")
  once=$(rules_for "$dishes" '&')
}

# Rules of the largest size, for dishes that `use_dishes 20` leaves out.
unused=$(rules_for VWXY 'A*100000')
