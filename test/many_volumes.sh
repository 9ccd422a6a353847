#!/bin/sh
# A file may hold 10,000,000 volumes, and one more is refused in a few seconds.
. "$(dirname "$0")/helpers.sh"
options="--volumes 1-99999999999 --unpublished 8 --only 1-3 -k 0"

refused_at() {
  expect_exit 2 count h.csv $options
  grep -q "line $1: .* 10,000,000 volumes$" err
}

awk 'BEGIN {
  print "holding,library,volumes,gaps,bound,grade"
  for (n = 0; n < 10000; n++) print "H" n ",L" n ",1-1002,7," (n % 2 ? "1-500" : "") ",good"
}' > h.csv
expect_exit 0 count h.csv $options
grep -q '^Complete runs of volumes 1-3 with at most 0 switches: 10,000$' out

time_limit=30
echo X,Extra,2000,,,poor >> h.csv
refused_at 10002

# It's as quick if each row has thousands of gaps.
awk 'BEGIN {
  print "holding,library,volumes,gaps,bound,grade"
  for (v = 2; v <= 100000; v += 10) gaps = gaps ";" v
  for (n = 0; n < 120; n++) print "H" n ",L" n ",1-100000," substr(gaps, 2) ",,good"
}' > h.csv
refused_at 113
