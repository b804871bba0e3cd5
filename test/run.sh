#!/bin/sh
# Tests the output and exit codes of the built program, $PROGRAM. It runs in an empty folder.
set -eu

# Runs a command, saves what it prints in the files out and err, and checks its exit code.
expect_exit() {
  expected_code=$1
  shift
  code=0
  "$@" > out 2> err || code=$?
  if [ "$code" != "$expected_code" ]; then
    echo "$*: expected exit code $expected_code, but got $code: $(cat err)"
    exit 1
  fi
}

expect_text() {
  grep -qF -- "$2" "$1" || { echo "expected '$2' in $1, but got: $(cat "$1")"; exit 1; }
}

printf 'repeat 10m\ndepart out 9:00\narrive in 9:08\ngap out in 7m\ngap in out 2m +1\n' > shuttle
expect_exit 0 "$PROGRAM" check shuttle
expect_text out 'No gap is broken'

sed 's/7m/9m/' shuttle > broken
expect_exit 1 "$PROGRAM" check broken
expect_text err 'in at 09:08:00 has to be at least 9m after out at 09:00:00'

expect_exit 2 "$PROGRAM" check missing
expect_text err 'no such file or folder'

if [ -w /dev/full ]; then
  expect_exit 3 sh -c '"$PROGRAM" check shuttle > /dev/full'
  expect_exit 3 sh -c '"$PROGRAM" chains shuttle > /dev/full'
  expect_text err 'the disk is full'
fi
