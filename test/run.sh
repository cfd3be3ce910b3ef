#!/bin/sh
# Tests the output and exit codes of the built program, $PROGRAM. It runs in an empty folder.
set -eu

# Runs a command, saves what it prints in the files out and err, and checks its exit code.
expect_exit() {
  expected_code=$1
  shift
  code=0
  "$@" > out 2> err || code=$?
  if [ "$code" != "$expected_code" ]; then
    echo "$*: expected exit code $expected_code, but got $code: $(cat err)"
    exit 1
  fi
}

expect_text() {
  grep -qF -- "$2" "$1" || { echo "expected '$2' in $1, but got: $(cat "$1")"; exit 1; }
}

# The text starts with a byte order mark.
printf '\357\273\2771 kāla  \r\n2 kala' > text
printf '[[kāla]] Time.\n' > notes
printf '\357\273\2771 kāla  \r\n  ┌ «kāla» — notes, line 1\n  │ Time.\n2 kala' > expected
expect_exit 0 "$PROGRAM" text notes
cmp expected out
expect_text err '1 comment: 1 attached, 0 unplaced'

expect_exit 2 "$PROGRAM" text missing
expect_text err 'no such file or folder'

if [ -w /dev/full ]; then
  expect_exit 3 sh -c '"$PROGRAM" text notes > /dev/full'
  expect_text err 'the edition is incomplete'
fi

expect_exit 0 "$PROGRAM" --help
expect_text out usage
