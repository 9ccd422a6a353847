#!/bin/sh
# A long batch of withdrawals is judged in seconds. This takes about 2.
set -eu

# 20 libraries hold all 500 volumes, and each withdraws about 3 in 10 of them, a row for each.
awk 'BEGIN {
  print "holding,library,volumes,gaps,bound,grade" > "h.csv"
  print "holding,volumes" > "w.csv"
  seed = 1
  for (n = 0; n < 20; n++) {
    print "H" n ",L" n ",1-500,,,good" > "h.csv"
    for (v = 1; v <= 500; v++) {
      seed = seed * 16807 % 2147483647
      if (seed % 100 < 30) print "H" n "," v > "w.csv"
    }
  }
}'

code=0
timeout 30 "$PROGRAM" withdraw h.csv w.csv --volumes 1-500 -k 3 > out || code=$?
[ "$code" = 1 ] || { echo "exit code $code, not 1 (124 means that it took over 30 s)"; exit 1; }
