#!/bin/sh
# Runs each command on a large consortium: 1,000 volumes, and 100 libraries that hold 300 each.
. "$(dirname "$0")/helpers.sh"

awk 'BEGIN {
  print "holding,library,volumes,gaps,bound,grade" > "h.csv"
  print "holding,volumes" > "w.csv"
  for (n = 0; n < 100; n++) {
    first = 1 + int(n * 700 / 99)
    bound = ""
    for (v = first + 1; v < first + 290; v += 7 + n % 5) bound = bound ";" v "-" v + 2
    print "H" n ",L" n "," first "-" first + 299 "," first + 2 "," substr(bound, 2) ",good" > "h.csv"
    if (n % 2 == 1) print "H" n "," > "w.csv"
  }
  print "X,Extra,1-1000,500,,fair" > "h.csv"
  print "X,900-1000" > "w.csv"
}'

options="--volumes 1-1000 -k 15"
start=$(date +%s)
expect_exit 0 count h.csv $options
expect_exit 0 list h.csv $options
mv out list
expect_exit 0 depends h.csv $options
mv out depends
expect_exit 1 withdraw h.csv w.csv $options
mv out withdraw
echo "the four commands took $(( $(date +%s) - start )) s"

# Only X and H99 have the last eight volumes, and filling X's gap takes a switch out and one back.
grep -q '^  After lines 51, 52 together, no library has a copy of volumes 993-1000\.$' withdraw
grep -q '^With the fewest, 2 switches' list
[ "$(grep -c '^H[0-9]' depends)" = 100 ]
