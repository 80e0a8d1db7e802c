#!/bin/sh
# Tests the output and exit codes of the built program, $PROGRAM. It runs in an empty folder.
set -eu

# Runs a command, saves what it prints in the files out and err, and checks its exit code.
expect_exit() {
  expected_code=$1
  shift
  code=0
  "$@" > out 2> err || code=$?
  if [ "$code" != "$expected_code" ]; then
    echo "$*: expected exit code $expected_code, but got $code: $(cat err)"
    exit 1
  fi
}

expect_text() {
  grep -qF -- "$2" "$1" || { echo "expected '$2' in $1, but got: $(cat "$1")"; exit 1; }
}

# This is the example in README.md.
examples=$(dirname "$0")/../examples
expect_exit 0 "$PROGRAM" "$examples/power.csv" --labels "$examples/labels.csv" --last-night
diff "$examples/last-night.txt" out

expect_exit 0 "$PROGRAM" - --labels "$examples/labels.csv" --last-night < "$examples/power.csv"
diff "$examples/last-night.txt" out

# So is this: teach it once, and then ask about a log of just the last night.
expect_exit 0 "$PROGRAM" "$examples/power.csv" --labels "$examples/labels.csv" --known home.csv --learn
expect_text out 'Learned 6 new examples.'
expect_text home.csv 'dishwasher,2005,980 2410 660'
expect_exit 0 "$PROGRAM" "$examples/night.csv" --known home.csv --last-night
expect_text out '22:39-23:45  dishwasher  1 h 06 min  2,004 W    874 Wh  2 bursts'

expect_exit 2 "$PROGRAM" "$examples/power.csv" --labels "$examples/labels.csv" --known no/home.csv --learn
[ ! -s out ]

expect_exit 1 "$PROGRAM" "$examples/labels.csv"
expect_text err 'line 1: the header should name the columns time and watts'

expect_exit 2 "$PROGRAM" missing
expect_text err 'no such file or folder'

# Not every system has a device that's always full.
if [ -w /dev/full ]; then
  expect_exit 3 sh -c '"$0" "$1" > /dev/full' "$PROGRAM" "$examples/power.csv"
  expect_text err 'the output is incomplete'
fi

expect_exit 0 "$PROGRAM" --help
expect_text out usage
