#!/bin/sh
# A full set that's offered a volume at a time is judged in README.md's 15 seconds, however the other
# sets are scattered. This allows 60, for a slow or busy machine.
. "$(dirname "$0")/helpers.sh"
time_limit=60

# Writes h.csv and w.csv, from SEED. A holds volumes 1-1000, and offers each in a row of its own, in
# ORDER of volume or random. Each of 99 other libraries lacks about TENTHS of the volumes, and binds
# the last two of each BOUND, unless that's 0.
draw() {
  awk -v seed="$1" -v order="$2" -v tenths="$3" -v bound="$4" "$awk_below"'
    BEGIN {
      print "holding,library,volumes,gaps,bound,grade\nA,A,1-1000,,,good" > "h.csv"
      for (n = 1; n < 100; n++) {
        gaps = books = ""
        for (v = 1; v <= 1000; v++) {
          if (below(10) < tenths) gaps = gaps ";" v
          if (bound && v > 1 && (v + n) % bound == 0) books = books ";" v - 1 "-" v
        }
        print "H" n ",L" n ",1-1000," substr(gaps, 2) "," substr(books, 2) ",good" > "h.csv"
      }
      for (v = 1; v <= 1000; v++) print (order == "volume" ? v : below(1000000)), "A," v
    }' | sort -n | cut -d ' ' -f 2 > rows
  { echo holding,volumes; cat rows; } > w.csv
}

# Takes draw's arguments, and then the switch limit. Each line to cancel ends a fatal group, and the
# rest are safe together.
check() {
  echo "$*"
  draw "$@"
  expect_advice_works --volumes 1-1000 -k "$5"
  sed -n 's/^  After .* \([0-9]*\) together, .*/\1/p' unsafe | sort -nu | cmp - canceled
}

check 1 volume 3 0 6
seq 97 1001 | cmp - canceled
[ "$(grep -c 'together, a complete run takes at least 7 switches\.$' unsafe)" = 905 ]

awk "$awk_below"'
  BEGIN {
    seed = 1
    for (n = 0; n < 4; n++) {
      bound = n < 2 ? 0 : 3 + below(5)
      print 1 + below(1000), (n % 2 ? "volume" : "random"), 1 + below(5), bound, 6 + below(10)
    }
  }' > shapes
while read -r shape; do check $shape; done < shapes
