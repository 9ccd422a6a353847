# Reviews

## 2027-01-08, at 4af0cee
I found no wrong count, run or verdict. Two commands can take minutes, and messages can carry an
escape code.

### What I tried
- About 18,000 random files against a model of my own, with up to 40 volumes and 22 withdrawals:
  all five commands, with `--only`, `--copies`, grades and skipping books. All agreed.
- The largest volume number, `-k`, `--top` and `--copies`. Empty, repeated and stray options.
- Files that are empty, cut short, swapped, linked, or not UTF-8. Byte-order marks, odd line ends,
  quotes and names. `trim --csv` piped into `withdraw`, and a full or closed output.
- Both sides of each entry in README.md's table of bindings. All are as it says.
- About 80 timings, mostly at 1,000 volumes and 100 libraries, with batches of many shapes.

### Bugs
**1. `withdraw` takes minutes if its rows name volumes that are far apart.** Each row here withdraws
three odd volumes, as in `H0,1;441;881`:

    awk 'BEGIN { print "holding,library,volumes,gaps,bound,grade"
      for (n = 0; n < 100; n++) print "H" n ",L" n ",1-1000,,,good" }' > h.csv
    awk 'BEGIN { print "holding,volumes"
      for (n = 0; n < 100; n++) for (i = 1; i <= 20; i++)
        print "H" n "," n+i ";" 440+n+i ";" 880+n+i }' > w.csv
    tmp/main withdraw h.csv w.csv --volumes 1-1000 -k 15

- Right: SAFE within seconds. README.md gives 2 to 15 seconds at this size, "even for a batch of
  9,000 rows". This has 2,000, and is none of the slow cases that it lists.
- Seen: SAFE after **215 s**, with nothing printed until then. The same books with a row each (6,000
  rows) take 0.7 s, and `trim` takes 0.3 s. 3,000 such rows took 322 s.
- Two more inputs of this size miss those 15 seconds, by less. `withdraw` takes 59 s if all of h.csv
  is offered in shuffled rows of 12 volumes (8,400 rows). `depends` takes 45 s if each library's set
  is split into four rows by grade, as README.md advises, in stretches of 1 to 20 volumes.

**2. `trim` takes minutes on a very long series.** Few series have 15,000 volumes, but nothing
limits the length or warns of this:

    awk 'BEGIN { print "holding,library,volumes,gaps,bound,grade\nH0,L0,1-15000,,,good"
      print "holding,volumes\nH0," > "w.csv"
      for (n = 1; n < 10; n++) {
        gaps = ""
        for (v = 1 + n; v <= 15000; v += 97) gaps = gaps ";" v
        print "H" n ",L" n ",1-15000," substr(gaps, 2) ",,good"
        print "H" n "," > "w.csv"
      } }' > h.csv
    tmp/main trim h.csv w.csv --volumes 1-15000 -k 15

- Right: an answer within seconds. `withdraw` takes 2.6 s on these files, and `trim` took under 4 s
  on each file that I tried with about as many books over 1,000 volumes.
- Seen: **120 to 134 s**.

**3. A message can send a file's escape code to the terminal.** With any good holdings file:

    printf 'holding,volumes\n\033[8mQ,1\n' > w.csv
    tmp/main withdraw examples/holdings.csv w.csv --volumes 1-30 -k 3 2>&1 | cat -v

- Right: the code is replaced or spelled out, as `ESC[2J` is. NOTES.md says "Tables and messages
  show no escape code."
- Seen: `there's no holding called "^[[8mQ"`, with the raw code, which tells a terminal to hide all
  the text that follows. Color codes get through too, in a grade or a holding's name.

### For the owner to decide
Each of these follows the rules as written, but could cost a needed book.
- **Two library names that look the same can count as two copies.** README.md says to check the
  spelling, but "Ashford" with a pasted zero-width space after it can't be told from "Ashford", even
  in `depends`. With both, `--copies 2` calls it SAFE to withdraw the only other library's set. A
  doubled space inside a name does the same.
- **A slip in `--unpublished` hides the loss of a last copy.** If only A lists volume 5, even as
  `1-4;5;6-10`, withdrawing A is SAFE with `--unpublished 5`. Nothing says that a library claims to
  hold a volume that was never published.
- **A slip in `--only` does too, and `trim --csv` doesn't show what was wanted.** For a journal of
  1-1100, `--only 1-1,200` means volumes 1 and 200, and the file lets the only copy of all the others
  go. With `1-1,050` it's refused.
- **Ditto marks in a hand-typed notes column swallow a row.** The lines `B,2,"` and `B,1,"` are
  valid CSV for one row with a two-line note. So the second isn't judged, and a batch that takes the
  last copy of volume 1 is SAFE. The only sign is that its line isn't in the table.
- **A line with no flag can still be fatal with others,** as README.md says. Give A, B and C the
  whole journal, and withdraw `A,1`, `B,1`, `A,2`, `B,2` and `C,1-2`. The rows for volume 2 of A and
  B have no flag, so canceling `A,1` looks like enough, but it still loses volume 2.
- **The last `--copies`, `--min-grade` or `-k` wins without a word,** though repeated ranges add up.
  `--copies 2 --copies 1` calls a batch SAFE that `--copies 2` doesn't.

## 2027-01-09, at 6c28fcd
A second look at the same code, so the bugs above are still open. I found one wrong SAFE, and three
more ways for `withdraw` to take minutes. Times varied by up to half between runs.

### What I tried
- Larger random consortia than before, with bound books, gaps, grades, `--only` and `--copies`.
  On 11,000 with 150 volumes and 30 libraries, I gave `withdraw` its own advice, the last group
  that it blamed, and `trim`'s file. It never contradicted itself, and had no internal error.
- 400 more with 1,000 volumes, 100 libraries and up to 9,000 rows, timed. `withdraw` took over 15 s
  on 11 of them, which led to bugs 2 and 3.
- The program from before `--only` (453957a) against this one, on 454 files with all five commands.
  The output was the same, and so was the time, within about 2%.
- Twelve tangled files that aren't in README.md's table. Each was refused within 1 s and 310 MB.
- Options on both sides of the command, names in other languages, notes with line breaks, and
  journals with many unpublished numbers or up to 1,000 libraries.

### Bugs
**1. A Turkish name in capitals counts as another library, so a batch is wrongly SAFE.**

    printf '%s\n' holding,library,volumes,gaps,bound,grade \
      A,Boğaziçi,1-5,,,good B,BOĞAZİÇİ,1-5,,,good C,Ankara,1-5,,,good > h.csv
    printf 'holding,volumes\nC,\n' > w.csv
    tmp/main withdraw h.csv w.csv --volumes 1-5 -k 0 --copies 2

- Right: UNSAFE, since only one library is left. Both names are spelled correctly, as İ is the
  Turkish capital of i. NOTES.md says that names "match whatever their case", and README.md says
  that case doesn't matter where it tells you to check the spelling for `--copies`.
- Seen: **SAFE**, with no volume short, and `trim --csv` lets all of C go. With the misspelled
  `BOĞAZIÇI` it's UNSAFE.

**2. `withdraw` takes minutes if the only full set is offered a volume at a time, and the other sets
have scattered gaps.** Each of the others lacks 30% of the volumes:

    awk 'BEGIN { print "holding,library,volumes,gaps,bound,grade\nA,A,1-1000,,,good"
      print "holding,volumes" > "w.csv"; s = 1
      for (n = 1; n < 100; n++) {
        gaps = ""
        for (v = 1; v <= 1000; v++) if ((s = s * 16807 % 2147483647) % 10 < 3) gaps = gaps ";" v
        print "H" n ",L" n ",1-1000," substr(gaps, 2) ",,good"
      }
      for (v = 1; v <= 1000; v++) print "A," v > "w.csv" }' > h.csv
    tmp/main withdraw h.csv w.csv --volumes 1-1000 -k 6

- Right: an answer in README.md's 2 to 15 seconds. There are just 1,000 rows and no fatal pair, so
  it's none of the slow cases listed there. `trim` takes 3 s on these files.
- Seen: UNSAFE after **162 to 185 s**, with 905 groups of four. It takes 69 s with `-k 15`, and 68 s
  if the others lack only 10%. Unlike the first review's bug 1, no row names more than one volume.

**3. In a large consortium, fatal pairs take about 60 times as long as README.md says.** Two
libraries have full sets, and each offers its first 100 volumes:

    awk 'BEGIN { print "holding,library,volumes,gaps,bound,grade"
      print "A,A,1-1000,,,good\nB,B,1-1000,,,good"
      for (n = 2; n < 100; n++) print "H" n ",L" n "," n "-" 898+n ",,,good" }' > h.csv
    awk 'BEGIN { print "holding,volumes"
      for (v = 1; v <= 100; v++) print "A," v "\nB," v }' > w.csv
    tmp/main withdraw h.csv w.csv --volumes 1-1000 -k 0

- Right: seconds. This has 10,000 fatal pairs, and README.md says "160,000 of them take 15 seconds".
  It takes 2 s with just A and B in h.csv, and the other libraries are in no run.
- Seen: **105 to 114 s** for these 200 rows. With 400 volumes each, the 160,000 pairs took
  **16 minutes**.

**4. `withdraw` takes minutes if many numbers were never published.** This journal has 1,000
volumes, numbered by twos, as it might be to leave room for each supplement next to its volume:

    awk 'BEGIN { print "holding,library,volumes,gaps,bound,grade\nA,A,1-2000,,,good"
      for (n = 1; n < 100; n++) print "H" n ",L" n "," 2*n+1 "-2000,,,good" }' > h.csv
    { echo holding,volumes; seq -f A,%g 1 2 1999; } > w.csv
    tmp/main withdraw h.csv w.csv --volumes 1-2000 -k 0 --unpublished "$(seq -s ';' 2 2 2000)"

- Right: about 9 s, which is what the same books and rows take if they're numbered 1-1000.
- Seen: **187 to 283 s**, for 1,000 lines that are each fatal alone.

### For the owner to decide
- **"Cancel line 5" may not be the spreadsheet's row 5.** A line break in a notes cell adds a line,
  but not a row. Withdraw `B2,,"two⏎lines"`, `C1,25-30,`, `D1,28-30,` and `B1,7-10,` from the example
  holdings, under the headings `holding,volumes,note`. The advice is to cancel line 5, which is D1.
  Row 5 is B1, and canceling that still loses volumes 28-30. The table does show each line's holding.
- **A file with no supplements can be told to renumber its supplements.** NOTES.md says that the
  limit on bindings applies to books that only lack middle volumes. I reached it with 500 libraries
  that bind 1,000 volumes in fours and lack 10% of them. The advice is then "number each supplement
  next to its volume", which leaves nothing to change, though rule 8 promises that.
- **`depends` is slow with many libraries, even for a short journal.** With 200 volumes and `-k 3`,
  it takes 13 s for 500 nearly full sets, and 55 s for 1,000. README.md's Speed section doesn't say.
