#!/bin/sh
# Plays the example with the built program, $PROGRAM, and checks its exit codes.
set -eu
example="$(dirname "$0")/../examples/plan-change.txt"

# Runs a command, saves what it prints in the files out and err, and checks its exit code.
expect_exit() {
  expected_code=$1
  shift
  code=0
  "$@" > out 2> err || code=$?
  if [ "$code" != "$expected_code" ]; then
    echo "$*: expected exit code $expected_code, but got $code: $(cat err)"
    exit 1
  fi
}

expect_text() {
  grep -qF -- "$2" "$1" || { echo "expected '$2' in $1, but got: $(cat "$1")"; exit 1; }
}

expect_exit 0 "$PROGRAM" init db east west north
expect_exit 1 "$PROGRAM" init db east
expect_text err 'already a store'

expect_exit 0 "$PROGRAM" run db "$example"
expect_text out 'west is behind: it lacks east:2'
expect_text out 'north holds back west:1: it lacks east:2'
expect_text out 'laptop is declined'
expect_text out 'north applies west:1, which it held back'

# Each of Ann's four reads finds the new plan. The lines from `show` are indented further.
[ "$(grep -c 'ms  plan is' out)" = 4 ]
[ "$(grep -c 'ms  plan is "gold"' out)" = 4 ]

echo 'phone at north: get plan' | expect_exit 0 "$PROGRAM" run db
expect_text out 'plan is "gold"'
echo 'phone at south: get plan' | expect_exit 2 "$PROGRAM" run db
expect_text err 'line 1, column 10'

expect_exit 0 "$PROGRAM" --help
expect_text out usage
