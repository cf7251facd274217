#!/bin/sh
# Tests the output and exit codes of the built program, $PROGRAM. It runs in an empty folder.
set -eu

# Runs a command, saves what it prints in the files out and err, and checks its exit code.
expect_exit() {
  expected_code=$1
  shift
  code=0
  "$@" > out 2> err || code=$?
  if [ "$code" != "$expected_code" ]; then
    echo "$*: expected exit code $expected_code, but got $code: $(cat err)"
    exit 1
  fi
}

expect_text() {
  grep -qF -- "$2" "$1" || { echo "expected '$2' in $1, but got: $(cat "$1")"; exit 1; }
}

here=$(dirname "$0")
sample=$here/../samples/computing.txt

# src/main.tests expects the same reports from code that runs one lane at a time.
expect_exit 0 "$PROGRAM" "$sample" -n 300 --top 3
diff "$here/computing.out" out
expect_exit 0 "$PROGRAM" "$here/../samples/electives.txt" -n 300 --top 3
diff "$here/electives.out" out

sed 's/^course  Programming1 .*/& needs Capstone2/' "$sample" > circular
expect_exit 1 "$PROGRAM" circular
expect_text err 'circular prerequisites: Programming1 needs Capstone2 needs Capstone1'

expect_exit 2 "$PROGRAM" missing
expect_text err 'no such file or folder'

if [ -c /dev/full ]; then
  expect_exit 3 sh -c '"$0" "$1" -n 1 > /dev/full' "$PROGRAM" "$sample"
  expect_text err 'the report is incomplete'
fi

expect_exit 0 "$PROGRAM" --help
expect_text out usage
