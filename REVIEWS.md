# Reviews

## 2027-01-08, at 4af0cee
I found no wrong count, run or verdict. Two commands can take minutes, and messages can carry an
escape code.

### What I tried
- About 18,000 random files against a model of my own, with up to 40 volumes and 22 withdrawals:
  all five commands, with `--only`, `--copies`, grades and skipping books. All agreed.
- The largest volume number, `-k`, `--top` and `--copies`. Empty, repeated and stray options.
- Files that are empty, cut short, swapped, linked, or not UTF-8. Byte-order marks, odd line ends,
  quotes and names. `trim --csv` piped into `withdraw`, and a full or closed output.
- Both sides of each entry in README.md's table of bindings. All are as it says.
- About 80 timings, mostly at 1,000 volumes and 100 libraries, with batches of many shapes.

### Bugs
**1. `withdraw` takes minutes if its rows name volumes that are far apart.** Each row here withdraws
three odd volumes, as in `H0,1;441;881`:

    awk 'BEGIN { print "holding,library,volumes,gaps,bound,grade"
      for (n = 0; n < 100; n++) print "H" n ",L" n ",1-1000,,,good" }' > h.csv
    awk 'BEGIN { print "holding,volumes"
      for (n = 0; n < 100; n++) for (i = 1; i <= 20; i++)
        print "H" n "," n+i ";" 440+n+i ";" 880+n+i }' > w.csv
    tmp/main withdraw h.csv w.csv --volumes 1-1000 -k 15

- Right: SAFE within seconds. README.md gives 2 to 15 seconds at this size, "even for a batch of
  9,000 rows". This has 2,000, and is none of the slow cases that it lists.
- Seen: SAFE after **215 s**, with nothing printed until then. The same books with a row each (6,000
  rows) take 0.7 s, and `trim` takes 0.3 s. 3,000 such rows took 322 s.
- Two more inputs of this size miss those 15 seconds, by less. `withdraw` takes 59 s if all of h.csv
  is offered in shuffled rows of 12 volumes (8,400 rows). `depends` takes 45 s if each library's set
  is split into four rows by grade, as README.md advises, in stretches of 1 to 20 volumes.

**2. `trim` takes minutes on a very long series.** Few series have 15,000 volumes, but nothing
limits the length or warns of this:

    awk 'BEGIN { print "holding,library,volumes,gaps,bound,grade\nH0,L0,1-15000,,,good"
      print "holding,volumes\nH0," > "w.csv"
      for (n = 1; n < 10; n++) {
        gaps = ""
        for (v = 1 + n; v <= 15000; v += 97) gaps = gaps ";" v
        print "H" n ",L" n ",1-15000," substr(gaps, 2) ",,good"
        print "H" n "," > "w.csv"
      } }' > h.csv
    tmp/main trim h.csv w.csv --volumes 1-15000 -k 15

- Right: an answer within seconds. `withdraw` takes 2.6 s on these files, and `trim` took under 4 s
  on each file that I tried with about as many books over 1,000 volumes.
- Seen: **120 to 134 s**.

**3. A message can send a file's escape code to the terminal.** With any good holdings file:

    printf 'holding,volumes\n\033[8mQ,1\n' > w.csv
    tmp/main withdraw examples/holdings.csv w.csv --volumes 1-30 -k 3 2>&1 | cat -v

- Right: the code is replaced or spelled out, as `ESC[2J` is. NOTES.md says "Tables and messages
  show no escape code."
- Seen: `there's no holding called "^[[8mQ"`, with the raw code, which tells a terminal to hide all
  the text that follows. Color codes get through too, in a grade or a holding's name.

### For the owner to decide
Each of these follows the rules as written, but could cost a needed book.
- **Two library names that look the same can count as two copies.** README.md says to check the
  spelling, but "Ashford" with a pasted zero-width space after it can't be told from "Ashford", even
  in `depends`. With both, `--copies 2` calls it SAFE to withdraw the only other library's set. A
  doubled space inside a name does the same.
- **A slip in `--unpublished` hides the loss of a last copy.** If only A lists volume 5, even as
  `1-4;5;6-10`, withdrawing A is SAFE with `--unpublished 5`. Nothing says that a library claims to
  hold a volume that was never published.
- **A slip in `--only` does too, and `trim --csv` doesn't show what was wanted.** For a journal of
  1-1100, `--only 1-1,200` means volumes 1 and 200, and the file lets the only copy of all the others
  go. With `1-1,050` it's refused.
- **Ditto marks in a hand-typed notes column swallow a row.** The lines `B,2,"` and `B,1,"` are
  valid CSV for one row with a two-line note. So the second isn't judged, and a batch that takes the
  last copy of volume 1 is SAFE. The only sign is that its line isn't in the table.
- **A line with no flag can still be fatal with others,** as README.md says. Give A, B and C the
  whole journal, and withdraw `A,1`, `B,1`, `A,2`, `B,2` and `C,1-2`. The rows for volume 2 of A and
  B have no flag, so canceling `A,1` looks like enough, but it still loses volume 2.
- **The last `--copies`, `--min-grade` or `-k` wins without a word,** though repeated ranges add up.
  `--copies 2 --copies 1` calls a batch SAFE that `--copies 2` doesn't.
