#!/bin/sh
# Tests the output and exit codes of the built program, $PROGRAM. It runs in an empty folder.
set -eu

# Runs a command, saves what it prints in the files out and err, and checks its exit code.
expect_exit() {
  expected_code=$1
  shift
  code=0
  "$@" > out 2> err || code=$?
  if [ "$code" != "$expected_code" ]; then
    echo "$*: expected exit code $expected_code, but got $code: $(cat err)"
    exit 1
  fi
}

expect_text() {
  grep -qF -- "$2" "$1" || { echo "expected '$2' in $1, but got: $(cat "$1")"; exit 1; }
}

printf 'well,contaminant,date,result\nMW-1,lead,2020-01-01,21\n' > in
expect_exit 0 "$PROGRAM" in --alpha 0.05 --limit lead=15
expect_text out 'insufficient data'

printf 'well,contaminant,date,result\nMW-1,lead,2020-01-01,ND\n' > bad
expect_exit 1 "$PROGRAM" bad --alpha 0.05 --limit lead=15
expect_text err 'line 2: "ND" isn'
test ! -s out

# Standard output is open only for reading, so the report can't be written.
with_unwritable_output() { "$@" 1< in; }
expect_exit 3 with_unwritable_output "$PROGRAM" in --alpha 0.05 --limit lead=15
expect_text err 'the report is incomplete'

# The disk fills up, on a system that can pretend that it has.
with_full_disk() { "$@" > /dev/full; }
if [ -c /dev/full ]; then
  expect_exit 3 with_full_disk "$PROGRAM" in --alpha 0.05 --limit lead=15
  expect_text err 'the report is incomplete'
fi

expect_exit 2 "$PROGRAM" missing --alpha 0.05
expect_text err 'no such file or folder'

expect_exit 0 "$PROGRAM" --help
expect_text out usage
