#!/bin/sh
# Tests the output and exit codes of the built program, $PROGRAM. It runs in an empty folder.
set -eu

# Runs the program, saves what it prints in the files out and err, and checks its exit code.
expect_exit() {
  expected_code=$1
  shift
  code=0
  "$PROGRAM" "$@" > out 2> err || code=$?
  if [ "$code" != "$expected_code" ]; then
    echo "$*: expected exit code $expected_code, but got $code: $(cat err)"
    exit 1
  fi
}

expect_text() {
  grep -qF -- "$2" "$1" || { echo "expected '$2' in $1, but got: $(cat "$1")"; exit 1; }
}

printf '0 0\n0 20\n10 20\n10 8\n14 8\n14 20\n30 20\n30 0\n' > slotted
expect_exit 0 path slotted --radius 2
expect_text out 'line 12 20 12 10'

expect_exit 1 path slotted --radius 3
expect_text err 'the slot between lines 3 and 6 is too narrow'
test ! -s out

expect_exit 2 path missing --radius 3
expect_text err 'no such file or folder'

expect_exit 0 compare slotted --radius 3
expect_text out 'old: at line 4 (10, 8) it cuts 2 mm into the part'
expect_text out 'new: the slot between lines 3 and 6 is too narrow'

expect_exit 0 survey --radius 3 --seeds 20
expect_text out 'Of 140 outlines'
expect_exit 2 survey --radius 3 --seeds 0
