#!/bin/sh
# Runs the commands in README.md with the built program, $PROGRAM, and checks that each prints what's
# shown. It runs in an empty folder.
set -eu

project=$(dirname "$0")/..
mkdir tmp
cp "$PROGRAM" tmp/whatran
cp -R "$project/examples" examples

# An example starts at a line that begins with "$ ", and goes on to the end of its block.
awk '/^```/ { is_example = 0 } /^\$ / { is_example = 1 } is_example' "$project/README.md" > shown
[ -s shown ]

sed -n 's/^\$ //p' shown | while IFS= read -r command; do
  printf '$ %s\n' "$command"
  sh -c "$command" < /dev/null 2>&1 || true
done > printed

diff shown printed
