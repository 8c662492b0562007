#!/bin/sh
# Tests that README.md's examples print what it shows, through the built program, $PROGRAM. An
# example is an indented block that begins with $. It starts in an empty folder.
set -eu

project=$(dirname "$0")/..
cp -R "$project/examples" .
mkdir tmp
ln -s "$PROGRAM" tmp/sushi
PATH=$PWD/tmp:$PATH

awk '
  /^    \$ / { in_example = 1 }
  /^[^ ]/ { in_example = 0; gap = "" }
  in_example && /^$/ { gap = "\n"; next }
  in_example { print gap substr($0, 5); gap = "" }
' "$project/README.md" > shown
test -s shown

sed -n 's/^\$ //p' shown | while read -r command; do
  echo "\$ $command"
  sh -c "$command" < /dev/null || true
done > printed
diff shown printed
