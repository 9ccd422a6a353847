#!/bin/sh
# A long batch of withdrawals is judged in seconds, whatever its shape. Each of these takes 1 to 3.
. "$(dirname "$0")/helpers.sh"
time_limit=30

# Writes h.csv and w.csv, for a journal of 500 volumes. Each of the LIBRARIES holds a stretch of
# HELD volumes, and withdraws about PERCENT of them, in rows of up to WIDTH volumes. The rows are
# in ORDER of holding, of volume or random.
draw() {
  awk -v libraries="$1" -v held="$2" -v percent="$3" -v width="$4" -v order="$5" "$awk_below"'
    BEGIN {
      print "holding,library,volumes,gaps,bound,grade" > "h.csv"
      seed = 1
      for (n = 0; n < libraries; n++) {
        first = 1 + int(n * (500 - held) / (libraries - 1))
        last = first + held - 1
        print "H" n ",L" n "," first "-" last ",,,good" > "h.csv"
        for (v = first; v <= last; v = end + 1) {
          end = width == 1 ? v : v + below(width)
          if (end > last) end = last
          if (below(100) >= percent) continue
          place = order == "holding" ? ++rows : order == "volume" ? v : below(1000000)
          print place, "H" n "," v "-" end
        }
      }
    }' | sort -n | cut -d ' ' -f 2 > rows
  { echo holding,volumes; cat rows; } > w.csv
}

# Takes draw's arguments, and then the switch limit.
check() {
  echo "$*"
  draw "$@"
  expect_advice_works --volumes 1-500 -k "$6"
}

check 20 500 30 1 holding 3
check 20 500 30 1 random 3
check 20 500 30 1 volume 3
check 60 150 30 1 holding 15
check 60 300 50 8 random 6
check 100 150 80 150 random 15
