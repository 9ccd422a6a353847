#!/bin/sh
# With 1,000 volumes, 100 libraries, 15 switches and every holding offered, trim and withdraw
# --copies 3 each finish in about 15 seconds or less. Each command here takes under 8.
. "$(dirname "$0")/helpers.sh"
time_limit=30

# Writes h.csv, and w.csv to offer all of it. H0 is a complete set. Each of the other 99 libraries
# holds a stretch of HELD volumes, and lacks about PERCENT of them.
draw() {
  echo "$*"
  awk -v held="$1" -v percent="$2" "$awk_below"'
    BEGIN {
      print "holding,library,volumes,gaps,bound,grade\nH0,L0,1-1000,,,good" > "h.csv"
      print "holding,volumes\nH0," > "w.csv"
      seed = 1
      for (n = 1; n < 100; n++) {
        first = 1 + int((n - 1) * (1000 - held) / 98)
        gaps = ""
        for (v = first; v < first + held; v++) if (below(100) < percent) gaps = gaps ";" v
        print "H" n ",L" n "," first "-" first + held - 1 "," substr(gaps, 2) ",,good" > "h.csv"
        print "H" n "," > "w.csv"
      }
    }'
}

options="--volumes 1-1000 -k 15 --copies 3"

# All but the last three complete sets can go.
draw 1000 0
expect_exit 1 withdraw h.csv w.csv $options
grep -q '^Cancel lines 99, 100, 101, and' out
expect_exit 0 trim h.csv w.csv $options
grep -q '^Volumes that can go: 97,000 of 100,000$' out

# The others have so many gaps that much of H0 stays for the run.
draw 1000 15
expect_exit 0 trim h.csv w.csv $options
grep -q '^ *2  H0 .*-1000$' out

draw 300 3
expect_exit 1 withdraw h.csv w.csv $options
expect_exit 0 trim h.csv w.csv $options --csv
mv out trimmed.csv
expect_exit 0 withdraw h.csv trimmed.csv $options

# Only wanted volumes stay, so what's safe for part of the journal isn't safe for all of it.
only="--only 101-500 --only 601-900"
expect_exit 1 withdraw h.csv w.csv $options $only
expect_exit 0 trim h.csv w.csv $options $only --csv
mv out trimmed.csv
expect_exit 0 withdraw h.csv trimmed.csv $options $only
expect_exit 1 withdraw h.csv trimmed.csv $options
grep -q '^Volumes that the batch leaves short: 1-100, 501-600, 901-1000$' out
