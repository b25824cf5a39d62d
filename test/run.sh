#!/bin/sh
# Tests the output and exit codes of the built program, $PROGRAM. It runs in an empty folder.
set -eu
examples=$(dirname "$0")/../examples

# Runs a command, saves what it prints in the files out and err, and checks its exit code.
expect_exit() {
  expected_code=$1
  shift
  code=0
  "$@" > out 2> err || code=$?
  if [ "$code" != "$expected_code" ]; then
    echo "$*: expected exit code $expected_code, but got $code: $(cat err)"
    exit 1
  fi
}

expect_text() {
  grep -qF -- "$2" "$1" || { echo "expected '$2' in $1, but got: $(cat "$1")"; exit 1; }
}

expect_exit 0 "$PROGRAM" "$examples/strip.json"
expect_text out 'Supply: 650 of the 1,200 m3/day requested. No plan supplies more.'

sed 's/"limit_mm": 100/"limit_mm": 60/' "$examples/strip.json" > strict.json
expect_exit 1 "$PROGRAM" strict.json
expect_text err Coast
test ! -s out

expect_exit 2 "$PROGRAM" missing
expect_text err 'no such file or folder'

# Every write to /dev/full fails, as on a full disk. Not every system has it.
if [ -c /dev/full ]; then
  to_full_disk() { "$@" > /dev/full; }
  expect_exit 3 to_full_disk "$PROGRAM" "$examples/strip.json"
  expect_text err 'the output is incomplete'
  expect_exit 3 to_full_disk "$PROGRAM" "$examples/jakarta.json" --json
fi

expect_exit 0 "$PROGRAM" --help
expect_text out usage
