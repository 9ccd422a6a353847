#!/bin/sh
# A full set that's offered a volume at a time is judged in README.md's 15 seconds, though the other
# sets have scattered gaps. This allows 60, for a slow or busy machine.
set -eu

# Writes h.csv and w.csv. A holds volumes 1-1000 and offers each in a row of its own, and each of 99
# other libraries lacks about 30% of them.
awk 'BEGIN {
  print "holding,library,volumes,gaps,bound,grade\nA,A,1-1000,,,good" > "h.csv"
  print "holding,volumes" > "w.csv"
  seed = 1
  for (n = 1; n < 100; n++) {
    gaps = ""
    for (v = 1; v <= 1000; v++) if ((seed = seed * 16807 % 2147483647) % 10 < 3) gaps = gaps ";" v
    print "H" n ",L" n ",1-1000," substr(gaps, 2) ",,good" > "h.csv"
  }
  for (v = 1; v <= 1000; v++) print "A," v > "w.csv"
}'

code=0
timeout 60 "$PROGRAM" withdraw h.csv w.csv --volumes 1-1000 -k 6 > out || code=$?
[ "$code" = 1 ] || { echo "exit code $code, not 1 (124 means over 60 s)"; exit 1; }
grep -q "^Cancel lines $(seq -s ', ' 97 1001), and" out
[ "$(grep -c '^  After lines .* together, a complete run takes at least 7 switches\.$' out)" = 905 ]
