# What the scripts in this folder share. Each starts in an empty folder, with the built program's
# path in $PROGRAM. This file has no #! line, so it isn't run as a test.
set -eu

# A script sets this to the seconds that each run may take. With 0 there's no limit.
time_limit=0

# Start an awk program with this, and set `seed`, for random numbers that are the same everywhere.
awk_below='function below(n) { seed = seed * 16807 % 2147483647; return seed % n }'

fail() {
  echo "$*"
  exit 1
}

# Runs the program, saves what it prints in the files out and err, and sets `code` to its exit code.
run() {
  code=0
  timeout "$time_limit" "$PROGRAM" "$@" > out 2> err || code=$?
  [ "$code" != 124 ] || fail "$*: took over $time_limit s"
}

# Takes the exit code to expect, and then the program's arguments.
expect_exit() {
  expected=$1
  shift
  run "$@"
  [ "$code" = "$expected" ] || fail "$*: exit code $code, not $expected: $(cat err)"
}

# Takes withdraw's options. The batch in w.csv is unsafe for h.csv, but not once the advised lines
# are canceled. Leaves the first report in the file unsafe, and those lines' numbers in canceled.
expect_advice_works() {
  expect_exit 1 withdraw h.csv w.csv "$@"
  mv out unsafe
  grep '^Cancel' unsafe | grep -o '[0-9][0-9]*' > canceled
  awk 'NR == FNR { canceled[$1]; next } !(FNR in canceled)' canceled w.csv > rest.csv
  expect_exit 0 withdraw h.csv rest.csv "$@"
}
