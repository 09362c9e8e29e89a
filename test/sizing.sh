#!/bin/sh
# Sizes large fleets, and turns down hopeless ones, each within 10 s.
set -eu

# Runs the program with the other arguments, and checks the first line that it prints.
expect_line() {
  expected=$1
  shift
  timeout 10 "$PROGRAM" "$@" > out 2>&1 || [ $? = 1 ] || { echo "$*: too slow, or crashed"; exit 1; }
  [ "$(head -n 1 out)" = "$expected" ] || { echo "$*: got $(head -n 1 out)"; exit 1; }
}

fewest='Fewest satellites for full coverage:'
no_fleet='orbit: no fleet of up to'
month='--min-altitude 450 --max-altitude 650 --max-days 30'

expect_line "$no_fleet 1000 gives that overlap" $month --swath 24 --min-overlap 25 --max-satellites 1000
expect_line "$fewest 425" $month --swath 24 --min-overlap 24.3 --max-satellites 1000
expect_line "$no_fleet 424 gives that overlap" $month --swath 24 --min-overlap 24.3 --max-satellites 424
expect_line "$fewest 856" $month --swath 0.1 --max-satellites 1000
expect_line "$no_fleet 855 gives full coverage" $month --swath 0.1 --max-satellites 855
expect_line "$no_fleet 1000 gives that overlap" \
  --min-altitude 400 --max-altitude 1000 --max-days 16 --swath 185 --min-overlap 200 --max-satellites 1000

# Whatever the planet, the range and the camera, the wait doesn't grow with the sizes that won't do.
# The fewest has a full orbit with the overlap, and the size below it has none.
expect_sized() {
  timeout 10 "$PROGRAM" "$@" --top 1 --max-satellites 1000 > out 2>&1 || [ $? = 1 ] ||
    { echo "$*: too slow, or crashed"; exit 1; }
  size=$(sed -n "s/^$fewest //p" out)
  if [ -n "$size" ]; then
    grep -q '% full' out || { echo "$*: $size satellites have gaps"; exit 1; }
  else
    grep -q "^$no_fleet 1000 " out || { echo "$*: got $(head -n 1 out)"; exit 1; }
    size=1001
  fi

  [ "$size" = 1 ] || "$PROGRAM" "$@" --top 1 --satellites $((size - 1)) > below 2>&1 || [ $? = 1 ]
  [ "$size" = 1 ] || ! grep -q '% full' below || { echo "$*: fewer than $size will do"; exit 1; }
}

mars='--gm 42828.37 --radius 3396.19 --j2 0.00195545 --rotation 24.622962 --year 686.9726'
uranus='--gm 5793939 --radius 25559 --j2 0.00334343 --rotation -17.24 --year 30688.5'
for search in \
  '--min-altitude 400 --max-altitude 1000 --max-days 14' \
  '--min-altitude 400 --max-altitude 1000 --max-days 14 --rotation -24' \
  '--min-altitude 100 --max-altitude 10000 --max-days 4' \
  "--min-altitude 250 --max-altitude 450 --max-days 20 $mars" \
  "--min-altitude 1000 --max-altitude 200000 --max-days 5 $uranus"
do
  for camera in '--swath 0.01' '--swath 0.25' '--fov 0.02' '--swath 24 --min-overlap 24.21' \
    '--fov 60 --min-overlap 2000' '--swath 24000 --min-overlap 25000'
  do
    expect_sized $search $camera
  done
done
