#!/bin/sh
# However the books are bound, a file gets its exact answer or a prompt refusal that names a book to
# blame. Each of these takes under 5 seconds.
. "$(dirname "$0")/helpers.sh"
time_limit=30

# Writes h.csv, and sets `last` to its last volume. LIBRARIES bind each of SHARED volumes with its
# supplement, and LOOSE more hold them unbound. BETWEEN other volumes come before the supplements.
# The journal starts with SOLE volumes that only S holds, with supplements that are harmless.
draw() {
  offset=$(($5 + $2 + $4))
  last=$((offset + $5 + $2))
  awk -v libraries="$1" -v shared="$2" -v loose="$3" -v sole="$5" -v offset=$offset -v last=$last '
    function books(first, count,  v) {
      for (v = first; v < first + count; v++) printf "%s%d+%d", (v > first ? ";" : ""), v, v + offset
      print ",good"
    }
    BEGIN {
      print "holding,library,volumes,gaps,bound,grade"
      theirs = offset + 1 "-" offset + sole
      if (sole) { printf "S,L0,1-%d;%s,,", sole, theirs; books(1, sole) }
      for (n = 0; n < libraries + loose; n++) {
        printf "H%d,L%d,%d-%d,%s,", n, n, sole + 1, last, (sole ? theirs : "")
        books(sole + 1, n < libraries ? shared : 0)
      }
    }' > h.csv
}

# The message in err ends as "H3 has volumes 2, 108 bound together" does. That holding's row has to
# have the book, as 2+108.
expect_a_shared_book_is_blamed() {
  sed -n 's/.* \(H[0-9]*\) has volumes \([0-9]*\), \([0-9]*\) bound.*/\1 \2+\3/p' err > blamed
  read -r holding book < blamed && grep -q "^$holding,.*[,;]$book[,;]" h.csv ||
    fail "the wrong book is blamed: $(cat err)"
}

# Counts the runs in h.csv. Takes draw's arguments, and then "answered", "refused" or "either".
expect_outcome() {
  echo "$*"
  libraries=$1 loose=$3 sole=$5 outcome=$6
  run count h.csv --volumes 1-$last -k 0
  if [ "$code" = 0 ] && [ "$outcome" != refused ]; then
    # Each library that has the whole journal has one run with no switch.
    runs=$((sole > 0 ? 1 : libraries + loose))
    [ "$(head -n 1 out | tr -d ,)" = "Complete runs with at most 0 switches: $runs" ]
  elif [ "$code" = 2 ] && [ "$outcome" != answered ]; then
    [ ! -s out ]
    grep -q 'number each supplement next to its volume' err
    expect_a_shared_book_is_blamed
  else
    fail "exit code $code: $(cat err)"
  fi
}

check() {
  draw "$@"
  expect_outcome "$@"
}

check 4 6 0 94 0 answered
check 4 8 0 92 0 refused
check 4 6 0 1000 0 refused    # Few books, but a long way to their supplements.
check 100 1 0 1000 0 refused
check 1000 3 0 0 0 refused    # A billion combinations at a single volume.
check 1 5000 1 0 0 refused
check 2 40 0 10 2000 refused  # Each combination has thousands of books.
check 1 1 0 100 2000 answered
check 100 0 0 1000 40 answered
check 4000 0 0 1000 0 answered

# A hundred very thick books are tried with each combination, and clash only at their last volume.
draw 2 13 0 8001 0
for n in $(seq 100); do echo "T$n,T$n,14-$last,,14-8013+$last,good"; done >> h.csv
expect_outcome 2 13 0 8001 0 refused

# Shapes of every size, on both sides of the limit.
awk "$awk_below"'
  function up_to(most) { return int(most ^ (below(101) / 100)) }
  BEGIN {
    seed = 1
    for (n = 0; n < 12; n++) print up_to(50), up_to(50), below(3), up_to(2000) - 1, up_to(500) - 1
  }' > shapes
while read -r shape; do check $shape either; done < shapes
