#!/bin/sh
# Tests the output and exit codes of the built program, $PROGRAM. It runs in an empty folder.
set -eu

# Runs the program, saves what it prints in the files out and err, and checks its exit code.
expect_exit() {
  expected_code=$1
  shift
  code=0
  "$PROGRAM" "$@" > out 2> err || code=$?
  if [ "$code" != "$expected_code" ]; then
    echo "$*: expected exit code $expected_code, but got $code: $(cat err)"
    exit 1
  fi
}

expect_text() {
  grep -qF -- "$2" "$1" || { echo "expected '$2' in $1, but got: $(head -n 20 "$1")"; exit 1; }
}

expect_exit 0 --min-altitude 600 --max-altitude 800 --max-days 16 --swath 185
expect_text out '233/16    699.58  98.186'

expect_exit 1 --min-altitude 7000 --max-altitude 8000 --max-days 16 --swath 185
expect_text err 'the bulge is too weak'

expect_exit 2 --min-altitude 600
expect_text err 'is needed'

# Every write to /dev/full fails, as on a full disk.
if [ -e /dev/full ]; then
  code=0
  "$PROGRAM" --min-altitude 600 --max-altitude 800 --max-days 16 --swath 185 > /dev/full 2> err || code=$?
  [ "$code" = 3 ] || { echo "expected exit code 3 for lost output, but got $code"; exit 1; }
  expect_text err 'the output is incomplete'
fi

expect_exit 0 --help
expect_text out usage
