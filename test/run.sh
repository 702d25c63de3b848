#!/bin/sh
# Tests the output and exit codes of the built program, $PROGRAM. It runs in an empty folder.
set -eu

# Runs a command, saves what it prints in the files out and err, and checks its exit code.
expect_exit() {
  expected_code=$1
  shift
  code=0
  "$@" > out 2> err || code=$?
  if [ "$code" != "$expected_code" ]; then
    echo "$*: expected exit code $expected_code, but got $code: $(cat err)"
    exit 1
  fi
}

expect_text() {
  grep -qF -- "$2" "$1" || { echo "expected '$2' in $1, but got: $(cat "$1")"; exit 1; }
}

example=$(dirname "$0")/../example

expect_exit 1 "$PROGRAM" plan "$example" --out plan.csv
expect_text out 'Placed 9 of 10 flights'
expect_text out "can't be placed"

expect_exit 1 "$PROGRAM" replan "$example" plan.csv "$example/delays.csv"
expect_text out 'Changes: 1 moved to another stand, 0 lost a stand'
expect_text out 'This plan is proven best'

expect_exit 2 "$PROGRAM" plan missing
expect_text err 'no such file or folder'

# A restrictions.csv that can't be read must never pass for one that isn't there.
mkdir day
cp "$example"/*.csv day
expect_unreadable() {
  expect_exit 2 "$PROGRAM" plan day
  expect_text err day/restrictions.csv
  rm -r day/restrictions.csv
}

mkdir day/restrictions.csv
expect_unreadable
printf 'stand,from,until,only,reason\nA1,,,,caf\351\n' > day/restrictions.csv
expect_unreadable
ln -s gone.csv day/restrictions.csv
expect_unreadable
echo stand,from,until,only,reason > shared.csv
ln -s ../shared.csv day/restrictions.csv
expect_unreadable

expect_exit 0 "$PROGRAM" --help
expect_text out usage
