# runs

No library in a consortium owns every volume of an old journal, though together they may. `runs` is
a command for the consortium's collections officer. It counts the ways that the libraries' holdings
can be joined into a complete run, and shows which planned withdrawals would remove the last ones.

## An example

Four libraries hold parts of a journal. It has volumes 1-30, but 15-18 were never published. The
file examples/holdings.csv says which volumes each library has, which it lacks, which are bound
together, and what condition they're in:

    holding,library,volumes,gaps,bound,grade
    A1,Ashford,1-12,,"1-4, 5-8",good
    B1,Bayview,7-24,21,11-13,fine
    B2,Bayview,1-3,,,poor
    C1,Corwin,19-30,,22-24,good
    D1,Dunmore,12-30,20,,fair

The file examples/withdrawals.csv is the batch that they plan to withdraw. A blank cell means the
whole holding:

    holding,volumes
    B2,
    C1,25-30
    B1,7-10
    D1,28-30

From this folder, build the program, and ask whether the batch would leave a complete run that
changes library at most three times:

    stet build
    tmp/main withdraw examples/holdings.csv examples/withdrawals.csv \
      --volumes 1-30 --unpublished 15-18 --max-switches 3

It prints:

    UNSAFE: these withdrawals would destroy the last complete run.
    Complete runs with at most 3 switches: 165
    Left after the whole batch: 0

    Line  Holding  Library  Volumes  Runs left if alone
       2  B2       Bayview  1-3                     165
       3  C1       Corwin   25-30                    45  fatal with others
       4  B1       Bayview  7-10                     91
       5  D1       Dunmore  28-30                    49  fatal with others

    What destroys the last run:
      After lines 3, 5 together, no library has a copy of volumes 28-30.

    Cancel line 5, and any others can go ahead. This run would remain:
      1-10          Ashford  A1  good
      11-14, 19-20  Bayview  B1  fine
      21-30         Dunmore  D1  fair

Each withdrawal is harmless alone, but Corwin and Dunmore would together give up the last copies of
volumes 28-30. If Dunmore keeps its copies, the rest of the batch is safe.

Every withdrawal that's fatal alone is named, and so is every pair that's fatal only together. Larger
groups can be too many to list, so just enough are shown to explain each cancellation. A line with no
flag may still be in one, so if you cancel other lines than it advises, check the batch again.

## The files

Both files are CSV in UTF-8, with a row of headings. The holdings file has these columns:

| Column | What it has |
|-|-|
| `holding` | a name that no other row has, such as a shelfmark |
| `library` | who owns it |
| `volumes` | its ranges, such as `1-12; 20` |
| `gaps` | volumes in those ranges that it lacks, if any |
| `bound` | its bound books, if any. `1-4; 5-8` is two books, and `1-4+9` is one |
| `grade` | `poor`, `fair`, `good` or `fine` |

Give a library several rows for second copies, or for volumes in different condition.

The withdrawals file has the columns `holding` and `volumes`. Leave `volumes` blank to withdraw the
whole holding.

Other columns are ignored in both files. In a spreadsheet, format the cells as text, or it may turn
1-12 into a date. Separate ranges with commas or semicolons, and write a volume such as 1005 without
a comma.

**Don't type ditto marks into a file by hand.** Two bare ditto marks (`"`) in a notes column make
one long note. The second mark's row, and any between the two, aren't judged.

A **line** in a report or a message is the spreadsheet's row. Blank rows count, and a line break
inside a cell doesn't. Only a file that isn't valid CSV is reported by its line of text.

The holdings may have **10,000,000 volumes** in all. That counts every volume of each row, bound or
loose, less its gaps and any that were never published, and `--only` doesn't lower it. Every command
refuses a file with more, and gives the line that passes the limit. `--volumes` itself may be as
long as you like.

Names of libraries, holdings and columns needn't be typed alike to match:
- Case doesn't matter, and nor does whether an accented letter was typed as one character or two.
  The letters i, I, İ and ı are all one.
- White space at either end is ignored. Inside a name, any stretch of it is one space, no-break
  spaces included.
- The invisible characters U+00AD, U+200B to U+200F, U+202A to U+202E, U+2060 and U+FEFF are
  ignored. A name with nothing else is blank.

Any other difference, even an accent, makes another name.

## The commands

A **run** is a set of books that has every wanted volume exactly once, and it takes all of a bound
book or none of it. It **switches** wherever one wanted volume and the next come from different
libraries. All the published volumes are **wanted**, unless you give `--only`.

| Command | What it shows |
|-|-|
| `count` | how many runs keep within `--max-switches` (or `-k`), for each number of switches |
| `list` | the runs that tie for the fewest switches, up to `--top` of them (10 by default) |
| `depends` | how many runs use each holding, and which holdings are essential |
| `withdraw` | whether the whole batch is safe, and if not, what's to blame and what to cancel |
| `trim` | which of the batch's books can go, and why the others stay |

You can try the other four on the example's files:

    journal="--volumes 1-30 --unpublished 15-18 --max-switches 3"
    tmp/main count examples/holdings.csv $journal
    tmp/main list examples/holdings.csv $journal --top 2
    tmp/main depends examples/holdings.csv $journal --min-grade fair
    tmp/main trim examples/holdings.csv examples/withdrawals.csv $journal

`--min-grade` leaves out holdings in worse condition, and without it every grade counts. If
`--copies`, `--min-grade` or `-k` is given twice, the last one wins.

The program exits with 1 if there's no run or `withdraw` calls the batch unsafe, 2 for bad input or
bindings that are too tangled, 3 if it couldn't write its answer, and otherwise 0.

## Part of a journal

Every command takes `--only RANGES`, and then just the published volumes in RANGES are wanted.
`--volumes` still gives the whole journal, so your files needn't change:

    tmp/main count examples/holdings.csv $journal --only 1-8,11

- A run needs and shows just the wanted volumes, and the count's line names them. A change of
  library is a switch even across a stretch that isn't wanted.
- Only a wanted volume can be missing, short, or in too few libraries today.
- Withdrawals may name the other volumes, and `trim` lists and counts them with the rest. A book
  with no wanted volume can always go, even if it's the last copy.
- A bound book that's partly wanted still goes or stays whole. A run may use two books that share a
  volume that isn't wanted.
- `depends` lists every holding with all its ranges. One with no wanted volume has 0 runs.

`--only` is written like `--unpublished`, and may be repeated. It's refused if it has no published
volume, or goes outside `--volumes` other than into `--unpublished`.

**A slip in `--unpublished` or `--only` can let a last copy go with no warning.** In a journal of
1,100 volumes, `--only 1-1,200` means volumes 1 and 200, so no other volume is protected.

## Spare copies

`withdraw` and `trim` take `--copies N`, which is 1 by default. A library counts once for a volume,
and only with a copy that meets `--min-grade`. Withdrawals leave a wanted volume **short** if it
ends up in fewer than N libraries, and in fewer than today. A batch is **safe** just if a run
survives and no volume is short, and a line or a group of lines is **fatal** if it isn't safe.

With N above 1, `withdraw` also gives the volumes that are in fewer than N libraries today, and
those that the batch leaves short. It still shows every line and pair that it would without
`--copies`.

**Check how the libraries' names are spelled before you rely on `--copies`.** Case and spacing
don't matter (see "The files"), but "Ashford" and "Ashfrod" count as two libraries, and so do
"Université" and "Universite". So with `--copies 2` or more, a typo can make `withdraw` call a batch
safe when it isn't, or `trim` let a needed book go.

## Trimming a batch

`trim` takes the lines in order, and each line's books by their first volume. A book goes if that's
safe together with all that went before it. Otherwise it stays whole: for copies if it would leave a
volume short, and else for the run. A book that several lines name belongs to the first. For the
example's files, it prints:

    Complete runs with at most 3 switches: 165
    Volumes that can go: 13 of 16

    Line  Holding  Library  Can go  Stays for copies  Stays for the run
       2  B2       Bayview  1-3     -                 -
       3  C1       Corwin   25-30   -                 -
       4  B1       Bayview  7-10    -                 -
       5  D1       Dunmore  -       28-30             -

    This run would remain:
      1-10          Ashford  A1  good
      11-14, 19-20  Bayview  B1  fine
      21-30         Dunmore  D1  fair

With `--csv`, it prints just a withdrawals file of what can go, which `withdraw` calls safe with the
same options. No book that stays could be added to it, though another order of lines might let more
go. If there's no run today, NOT JUDGED goes to standard error.

## The limit on bindings

A bound book **skips** any wanted volume between its first and last that it doesn't have, so
`1+101` skips 2-100. Books that skip the same volume multiply the work. A file that would take more
than **3,500,000 points** of it is refused by every command, within a few seconds and in under 1 GB.
The message names a book to blame. To mend that, number each supplement next to its volume.

Points depend only on the holdings and on which volumes are wanted, and not on `-k` or
`--min-grade`. For each wanted volume, take each combination of bound books that a run could have
started but not finished on reaching it. If any of them skips the volume, the combination costs 4
points. If they all do, it costs one more for each book, loose or bound, that starts there. It pays
all that again for each full 100 volumes in its books. With `--only`, each book counts as if it had
just its wanted volumes.

So where some libraries hold the whole journal, and bind the same volumes with their supplements,
this many supplements are accepted:

| Volumes between the last of those and the first supplement | 10 | 100 | 1,000 |
|-|-:|-:|-:|
| 2 libraries | 15 | 12 | 9 |
| 4 libraries | 7 | 6 | 4 |
| 10 libraries | 4 | 3 | 2 |
| 100 libraries | 1 | 1 | 0 |

- Books that skip nothing cost nothing, however many there are.
- A book multiplies nothing if it has the only copy of its first volume. One library can have 6,000
  such supplements, with 100 volumes between.
- A book that lacks a middle volume costs about a point for each library there. With 1,000 volumes,
  100 libraries can have over 19,000 such books, and 1,000 libraries over 7,000.
- A huge consortium whose books only lack middle volumes can still be refused as tangled. The
  message then gives advice about supplements that it doesn't have.

## Speed

With 1,000 volumes, 100 libraries and 15 switches, `count` and `list` take a tenth of a second, and
`depends` and `withdraw` 2 to 15 seconds, even for a batch of 9,000 rows. With every holding
offered, `withdraw --copies 3` takes 1 to 14 seconds, and `trim` under 7. A full set that's offered
a volume at a time takes about 6 seconds with `-k 6`, if the other sets lack a scattered 30%. Other
inputs are slower:
- At the size above, `depends` takes about 25 seconds if each set is split into four rows by grade.
- `depends` and `withdraw` are slow if most libraries have second copies of the whole journal. They
  take about 50 seconds if each of the 100 has two full sets.
- Bindings that are near the limit can take about 4 GB, up to `-k 15`. `depends`, `withdraw` and
  `trim` can then take minutes if there are many holdings. Second copies of a long journal make the
  counts longer, so it takes 6 GB if 29 libraries each have two sets of 1,000 volumes.
- A very high switch limit is costly. At the size above, `depends` takes 15 seconds with `-k 100`,
  and over 8 GB with `-k 999`.
- Each fatal pair is checked and listed. 10,000 of them take 30 seconds at the size above, and
  160,000 take 10 seconds with 400 volumes in two libraries.
- A full set that's offered a volume at a time is slow to judge if the others are mostly gaps and
  the switch limit is low. With `-k 6` it takes 30 seconds if they lack 90%, and with `-k 4`, 50 if
  they lack 70%.
- `withdraw` is slow if thousands of rows each name volumes that are far apart. It takes over 3
  minutes on 2,000 rows like `1;441;881`, but under a second if each book has its own row.
- Thousands of holdings are slow, and so is a very long series. `depends` takes about a minute for
  1,000 nearly full sets of 200 volumes, and `trim` takes 30 seconds if ten sets of 15,000 are all
  offered. One set of 10,000,000 takes each command 10 to 20 seconds, and 3 to 4 GB.

## What's proved, and what's tested

The counts, the verdicts and `trim`'s decisions are proved right. Reading the files and the options,
and printing the reports, are only tested. `stet prove` checks the proofs, and `stet test --scripts`
runs the tests.

The proofs start from a file's cells, once they've been read as ranges, and stop at the numbers, runs
and verdicts that go into a report. They cover consortia of any size, but don't say that a command
finishes, or that it can't stop with an internal error. "The number of runs" means what you'd get by
trying every book for every wanted volume (src/all_runs.stet). Only books that meet `--min-grade`
count towards a run or a copy.

These things are proved:
- A holding's books have each of its volumes once, less its gaps and any that were never published,
  and are bound just as its row says.
- The wanted volumes are exactly the published ones in `--only`, or all of them without it.
- A withdrawal takes exactly those books of its holding that its ranges name, and never part of one.
  A blank cell takes them all.
- The count is exactly the number of runs within the switch limit, and so is the count for each
  number of switches. If a command finds no run within that limit, there is none.
- The number beside a holding in `depends` is exactly how many runs would be lost without it. That's
  0 if it has no wanted volume.
- The runs that one withdrawal would lose are counted exactly too. `withdraw` shows the runs that
  are left, and that subtraction is only tested.
- A batch goes unjudged just if there's no run today. Otherwise it's unsafe just if it would leave
  no run, or leave a volume short. What's left after the advised cancellations has no volume short.
- Every withdrawal that's fatal alone is flagged, and so is every pair that's fatal only together,
  or that destroys the last run only together. Each single line or pair that's shown as fatal is so.
  An unsafe batch has at least one flagged group.
- It's never wrong about whether the batch, or a flagged group, destroys the last run.
- It finds exactly the volumes that a batch or a group leaves short, and exactly those that are in
  too few libraries today. All of those are wanted.
- With `--copies 1`, withdrawals are fatal just if they destroy the last run.
- `trim` decides on every offered book, under the first line that names it. The book goes just if
  that's safe with all that went before, and stays for copies just if it would leave a volume short.
- All that `trim` lets go is safe together, and wouldn't be with any one book that stays. A book
  with no wanted volume never stays.
- The volumes that it finds missing are exactly the wanted ones that no library has a copy of. So
  one that was never published, or is outside `--only`, is never among them.
- A file whose books skip no wanted volume is never refused as too tangled. For a file that isn't
  refused, the limit on bindings cuts nothing short, so all of the above holds for it.

These things are checked on every call, by a check that's proved to let nothing else through:
- Each run that's shown has every wanted volume once, meets the grade and keeps within the switch
  limit. If it uses a bound book, it takes all of that book's wanted volumes from it.
- No run has fewer switches than the ones that `list` shows.
- Nothing is called safe without such a run in hand that needs none of the withdrawn books. That
  goes for a batch, for what's left after the advised cancellations, and for what `trim` lets go.
  The proofs above rely on this check wherever they say that a run survives.
- Each flagged group of three or more is fatal, and wouldn't be without any one of its lines.
- No cancellation is needless: each is in a fatal group whose other lines all go ahead.

If a search ever failed its check, or couldn't produce a run that it knew of, the command would
stop with an internal error. That it never does is only tested.

These things are only tested. The tests compare each command's whole output and exit code with those
of a slow, plain model, on random files of up to 18 volumes, 14 holdings and 8 withdrawals, both
with `--only` and without.
- Every row of a file is read, and the options, ranges, bindings, grades and library names are read
  correctly.
- The reports put the right numbers, runs and flags in the right places, including "Left after the
  whole batch" and "Runs left if alone", and the exit code matches.
- The right reason is given for there being no run, and the shares in `depends` are right.
- `trim` takes each line's books in order, and its totals are right. `--csv` writes the right books,
  and `withdraw` reads that file back, whatever the names, and calls it safe.
- `list` leaves out no tied run, and lists them in order. The right ones of the larger fatal groups
  are shown.
- The run shown under "This run would remain" has the fewest switches of those that are left.

No proof says that a good file is accepted. It's tested on random input that other columns and blank
rows change nothing, that a number such as `1,005` is refused, and that a file is too tangled just if
its points are over the limit. So are the rules for matching names, the line numbers, the limit on
volumes, and that a message spells out an escape code. Only examples test which other files and
options are refused, which of a row's mistakes is reported, which book is blamed, how the tables
line up and the speed. Memory was measured by hand.
