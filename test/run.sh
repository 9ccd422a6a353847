#!/bin/sh
# Tests the output and exit codes of the built program.
. "$(dirname "$0")/helpers.sh"

expect_text() {
  grep -qF -- "$2" "$1" || fail "expected '$2' in $1, but got: $(cat "$1")"
}

printf 'holding,library,volumes,gaps,bound,grade\r\nA,Ash,1-4,,1-2,good\r\nB,Bay,1-4,,,fair\r\n' > h.csv
expect_exit 0 count h.csv --volumes 1-4 --unpublished 3 -k 2
expect_text out 'at most 2 switches: 4'

printf 'holding,volumes\nA,4\n' > one.csv
expect_exit 0 withdraw h.csv one.csv --volumes 1-4 -k 2
printf 'holding,volumes\nA,4\nB,\n' > both.csv
expect_exit 1 withdraw h.csv both.csv --volumes 1-4 -k 2
expect_text out 'After lines 2, 3 together, no library has a copy of volume 4.'

# A name can't send an escape code to the terminal, in a table or in a message.
printf 'holding,library,volumes,gaps,bound,grade\nA\033[2J,Ash,1,,,good\n' > escape.csv
expect_exit 0 list escape.csv --volumes 1 -k 0
mv out table
printf 'holding,volumes\nB\033[2J,\n' > escape-withdrawal.csv
expect_exit 2 withdraw escape.csv escape-withdrawal.csv --volumes 1 -k 0
if grep -q "$(printf '\033')" table err; then fail "an escape code was printed"; fi

printf '\377\n' > binary.csv
expect_exit 2 count binary.csv --volumes 1 -k 0
expect_exit 0 --help
expect_text out withdraw

# It fails if it can't write its answer.
if [ -c /dev/full ]; then
  ln -sf /dev/full out
  expect_exit 3 count h.csv --volumes 1-4 -k 2
  rm out
fi
