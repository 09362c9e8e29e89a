#!/bin/sh
# Plans the largest fleet, and sizes a large one, and checks the printed rules.
set -eu

request="--min-altitude 450 --max-altitude 650 --max-days 30"

"$PROGRAM" $request --swath 0.2 --satellites 1000 > out

awk '
  function gcd(a, b) { return b ? gcd(b, a % b) : a }
  function refuse(why) { print why ": " $0; failed = 1; exit 1 }

  /^Found/ { found = $2; gsub(",", "", found) }
  /% (full|gaps)/ {
    split($2, pair, "/")
    if (gcd(pair[1], pair[2]) != 1) refuse("not in lowest terms")
    if (cycles[$2]++) refuse("listed twice")
    if ($3 > 30 || $5 < 450 || $5 > 650) refuse("outside the request")
    if (gcd($4, $3) != 1 || $4 * pair[2] != 1000 * pair[1] * $3) refuse("wrong tracks or revisit")

    # At these tilts, a pass takes in less than 1.03 swaths of the equator.
    if ($11 == "full" && $4 * 0.2 * 1.03 < 40075) refuse("too few strips to be full")
    if (!rows++) { orbits = pair[1]; days = pair[2]; revisit = $3; tracks = $4; best = $11 }
  }
  /^  Day .*:/ {
    for (field = 5; field <= NF; field++) {
      if ($field < 1 || $field > tracks + 0 || strips[$field]++) refuse("a wrong strip")
      turn = (($2 - 1) * tracks + $field - 1) / revisit
      if (turn % 1000 != $4 - 1) refuse("that satellite is somewhere else")
      passes++
    }
  }
  END {
    if (failed) exit 1
    if (rows != found + 0 || rows < 180000 || best != "full") refuse("rows are missing")
    if (passes != tracks + 0) refuse("strips are missing")
  }
' out

# It takes about 39,400 strips of 1 km. Here 85 satellites have at most 39,181, and 86 have 39,643.
"$PROGRAM" $request --swath 1 --max-satellites 1000 --top 5 > sized
"$PROGRAM" $request --swath 1 --satellites 86 --top 5 > planned
{ echo 'Fewest satellites for full coverage: 86'; cat planned; } | cmp - sized

# Asking for an overlap leaves just the rows that show as much, in order and unchanged but for rank.
"$PROGRAM" $request --swath 0.2 --satellites 1000 --min-overlap 0.1 > left
awk '/% (full|gaps)/ && $9 + 0 >= 0.1 { $1 = ++rank; print }' out > expected
[ "$(wc -l < expected)" -lt "$(grep -c '% full' out)" ] || { echo 'no full orbit is left out'; exit 1; }
awk '/% (full|gaps)/ { $1 = $1; print }' left | cmp - expected
