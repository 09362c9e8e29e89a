#!/bin/sh
# Sizes large fleets, and turns down hopeless ones, each within 10 s.
set -eu

# Runs the program with the other arguments, and checks the first line that it prints.
expect_line() {
  expected=$1
  shift
  timeout 10 "$PROGRAM" "$@" > out 2>&1 || [ $? = 1 ] || { echo "$*: too slow, or crashed"; exit 1; }
  [ "$(head -n 1 out)" = "$expected" ] || { echo "$*: got $(head -n 1 out)"; exit 1; }
}

fewest='Fewest satellites for full coverage:'
no_fleet='orbit: no fleet of up to'
month='--min-altitude 450 --max-altitude 650 --max-days 30'

expect_line "$no_fleet 1000 gives that overlap" $month --swath 24 --min-overlap 25 --max-satellites 1000
expect_line "$fewest 425" $month --swath 24 --min-overlap 24.3 --max-satellites 1000
expect_line "$no_fleet 424 gives that overlap" $month --swath 24 --min-overlap 24.3 --max-satellites 424
expect_line "$fewest 856" $month --swath 0.1 --max-satellites 1000
expect_line "$no_fleet 855 gives full coverage" $month --swath 0.1 --max-satellites 855
expect_line "$no_fleet 1000 gives that overlap" \
  --min-altitude 400 --max-altitude 1000 --max-days 16 --swath 185 --min-overlap 200 --max-satellites 1000
