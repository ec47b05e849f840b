#!/bin/sh
# Tests the output and exit codes of the built program, $PROGRAM. It runs in an empty folder.
set -eu

# Runs a command, saves what it prints in the files out and err, and checks its exit code.
expect_exit() {
  expected_code=$1
  shift
  code=0
  "$@" > out 2> err || code=$?
  if [ "$code" != "$expected_code" ]; then
    echo "$*: expected exit code $expected_code, but got $code: $(cat err)"
    exit 1
  fi
}

expect_text() {
  grep -qF -- "$2" "$1" || { echo "expected '$2' in $1, but got: $(cat "$1")"; exit 1; }
}

printf '%s\n' XZZXI IXZZX XIXZZ ZXIXZ > five
expect_exit 0 "$PROGRAM" five
expect_text out '10*p^2 - 200/9*p^3 + 160/9*p^4 - 128/27*p^5'

printf '%s\n' XI ZI > clash
expect_exit 1 "$PROGRAM" < clash
expect_text err 'checks XI (line 1) and ZI (line 2) conflict'

expect_exit 2 "$PROGRAM" missing
expect_text err 'no such file or folder'

without_output() { "$@" >&-; }
expect_exit 3 without_output "$PROGRAM" five
expect_text err 'the output is incomplete'

expect_exit 0 "$PROGRAM" --help
expect_text out usage
