#!/bin/sh
# Searches all of Earth's altitudes for cycles of up to a year, and checks the printed rules.
set -eu

"$PROGRAM" --min-altitude 100 --max-altitude 10000 --max-days 365 --swath 10 > out

awk '
  function gcd(a, b) { return b ? gcd(b, a % b) : a }
  function refuse(why) { print why ": " $0; failed = 1; exit 1 }

  /^Found/ { found = $2; gsub(",", "", found) }
  /% (full|gaps)/ {
    split($2, pair, "/")
    if (gcd(pair[1], pair[2]) != 1) refuse("not in lowest terms")
    if (cycles[$2]++) refuse("listed twice")
    if (pair[2] > 365 || $3 < 100) refuse("outside the request")
    if (($9 == "full") != ($7 ~ /^\+/)) refuse("the label disagrees with the overlap")
    if (($9 == "full") != ($8 == "100.0%")) refuse("the label disagrees with the share")
    if (rows && $8 + 0 > share) refuse("ranked below less coverage")
    if (rows && $9 == "full" && $3 + 0 < altitude) refuse("ranked below a coarser orbit")
    if (!rows++) tracks = pair[1]
    share = $8 + 0
    altitude = $3 + 0
  }
  /^  Day .*:/ {
    for (field = 3; field <= NF; field++) {
      if ($field < 1 || $field > tracks + 0 || strips[$field]++) refuse("a wrong strip")
      passes++
    }
  }
  END {
    if (failed) exit 1
    if (rows != found + 0 || rows < 400000) refuse("rows are missing")
    if (passes != tracks + 0) refuse("strips are missing")
  }
' out
