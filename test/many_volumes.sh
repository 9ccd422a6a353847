#!/bin/sh
# A file may hold 10,000,000 volumes, and one more is refused in a few seconds.
set -eu
options="--volumes 1-99999999999 --unpublished 8 --only 1-3 -k 0"

refused_at() {
  code=0
  timeout 30 "$PROGRAM" count h.csv $options 2> err || code=$?
  [ "$code" = 2 ] || { echo "exit code $code (124 means over 30 s)"; exit 1; }
  grep -q "line $1: .* 10,000,000 volumes$" err
}

awk 'BEGIN {
  print "holding,library,volumes,gaps,bound,grade"
  for (n = 0; n < 10000; n++) print "H" n ",L" n ",1-1002,7," (n % 2 ? "1-500" : "") ",good"
}' > h.csv
"$PROGRAM" count h.csv $options > out
grep -q '^Complete runs of volumes 1-3 with at most 0 switches: 10,000$' out

echo X,Extra,2000,,,poor >> h.csv
refused_at 10002

# It's as quick if each row has thousands of gaps.
awk 'BEGIN {
  print "holding,library,volumes,gaps,bound,grade"
  for (v = 2; v <= 100000; v += 10) gaps = gaps ";" v
  for (n = 0; n < 120; n++) print "H" n ",L" n ",1-100000," substr(gaps, 2) ",,good"
}' > h.csv
refused_at 113
