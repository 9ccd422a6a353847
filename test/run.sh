#!/bin/sh
# Tests the output and exit codes of the built program, $PROGRAM. It runs in an empty folder.
set -eu

# Runs the program, saves what it prints in the files out and err, and checks its exit code.
expect_exit() {
  expected=$1
  shift
  code=0
  "$PROGRAM" "$@" > out 2> err || code=$?
  [ "$code" = "$expected" ] || { echo "$*: exit code $code, not $expected: $(cat err)"; exit 1; }
}

expect_text() {
  grep -qF -- "$2" "$1" || { echo "expected '$2' in $1, but got: $(cat "$1")"; exit 1; }
}

printf 'holding,library,volumes,gaps,bound,grade\r\nA,Ash,1-4,,1-2,good\r\nB,Bay,1-4,,,fair\r\n' > h.csv
expect_exit 0 count h.csv --volumes 1-4 --unpublished 3 -k 2
expect_text out 'at most 2 switches: 4'

printf 'holding,volumes\nA,4\n' > one.csv
expect_exit 0 withdraw h.csv one.csv --volumes 1-4 -k 2
printf 'holding,volumes\nA,4\nB,\n' > both.csv
expect_exit 1 withdraw h.csv both.csv --volumes 1-4 -k 2
expect_text out 'After lines 2, 3 together, no library has a copy of volume 4.'

# A name can't send an escape code to the terminal, in a table or in a message.
printf 'holding,library,volumes,gaps,bound,grade\nA\033[2J,Ash,1,,,good\n' > escape.csv
expect_exit 0 list escape.csv --volumes 1 -k 0
mv out table
printf 'holding,volumes\nB\033[2J,\n' > escape-withdrawal.csv
expect_exit 2 withdraw escape.csv escape-withdrawal.csv --volumes 1 -k 0
if grep -q "$(printf '\033')" table err; then echo "an escape code was printed"; exit 1; fi

printf '\377\n' > binary.csv
expect_exit 2 count binary.csv --volumes 1 -k 0
expect_exit 0 --help
expect_text out withdraw

# It fails if it can't write its answer.
if [ -c /dev/full ]; then
  code=0
  "$PROGRAM" count h.csv --volumes 1-4 -k 2 > /dev/full 2> err || code=$?
  [ "$code" = 3 ]
fi
