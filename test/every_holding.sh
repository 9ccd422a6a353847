#!/bin/sh
# With 1,000 volumes, 100 libraries, 15 switches and every holding offered, trim and withdraw
# --copies 3 each finish in about 15 seconds or less. Each command here takes under 8.
set -eu

# Writes h.csv, and w.csv to offer all of it. H0 is a complete set. Each of the other 99 libraries
# holds a stretch of HELD volumes, and lacks about PERCENT of them.
draw() {
  echo "$*"
  awk -v held="$1" -v percent="$2" '
    function below(n) { seed = seed * 16807 % 2147483647; return seed % n }
    BEGIN {
      print "holding,library,volumes,gaps,bound,grade\nH0,L0,1-1000,,,good" > "h.csv"
      print "holding,volumes\nH0," > "w.csv"
      seed = 1
      for (n = 1; n < 100; n++) {
        first = 1 + int((n - 1) * (1000 - held) / 98)
        gaps = ""
        for (v = first; v < first + held; v++) if (below(100) < percent) gaps = gaps ";" v
        print "H" n ",L" n "," first "-" first + held - 1 "," substr(gaps, 2) ",,good" > "h.csv"
        print "H" n "," > "w.csv"
      }
    }'
}

# Takes the exit code to expect, and then the command. Saves what it prints in the file out.
run() {
  expected=$1
  shift
  code=0
  timeout 30 "$PROGRAM" "$@" --volumes 1-1000 -k 15 --copies 3 > out || code=$?
  [ "$code" = "$expected" ] || { echo "$*: exit code $code (124 means over 30 s)"; exit 1; }
}

# All but the last three complete sets can go.
draw 1000 0
run 1 withdraw h.csv w.csv
grep -q '^Cancel lines 99, 100, 101, and' out
run 0 trim h.csv w.csv
grep -q '^Volumes that can go: 97,000 of 100,000$' out

# The others have so many gaps that much of H0 stays for the run.
draw 1000 15
run 0 trim h.csv w.csv
grep -q '^ *2  H0 .*-1000$' out

draw 300 3
run 1 withdraw h.csv w.csv
run 0 trim h.csv w.csv --csv
mv out trimmed.csv
run 0 withdraw h.csv trimmed.csv

# Only wanted volumes stay, so what's safe for part of the journal isn't safe for all of it.
only="--only 101-500 --only 601-900"
run 1 withdraw h.csv w.csv $only
run 0 trim h.csv w.csv $only --csv
mv out trimmed.csv
run 0 withdraw h.csv trimmed.csv $only
run 1 withdraw h.csv trimmed.csv
grep -q '^Volumes that the batch leaves short: 1-100, 501-600, 901-1000$' out
