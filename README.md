# runs

No library in a consortium owns every volume of an old journal, though together they may. `runs`
counts the ways that their holdings can be joined into a complete run, and shows which planned
withdrawals would remove the last ones.

A **run** is a set of books that has every published volume exactly once, so it takes all of a bound
book or none of it. It **switches** wherever one published volume and the next come from different
libraries.

## Running it

Build it with `stet build`, which writes tmp/main. Then:

    journal="--volumes 1-30 --unpublished 15-18 --max-switches 3"
    tmp/main count examples/holdings.csv $journal
    tmp/main list examples/holdings.csv $journal --top 2
    tmp/main depends examples/holdings.csv $journal --min-grade fair
    tmp/main withdraw examples/holdings.csv examples/withdrawals.csv $journal

| Command | Shows |
|-|-|
| `count` | how many runs keep within `--max-switches` (or `-k`), for each number of switches |
| `list` | the runs that tie for the fewest switches, up to `--top` of them (10 by default) |
| `depends` | how many runs use each holding, and which holdings are essential |
| `withdraw` | whether a run survives the whole batch, and if not, what's to blame and what to cancel |

`--min-grade` leaves out holdings in worse condition. The last example prints:

    UNSAFE: these withdrawals would destroy the last complete run.
    Complete runs with at most 3 switches: 165
    Left after the whole batch: 0

    Line  Holding  Library  Volumes  Runs left if alone
       2  B2       Bayview  1-3                     165
       3  C1       Corwin   25-30                    45  fatal with others
       4  B1       Bayview  7-10                     91
       5  D1       Dunmore  28-30                    49  fatal with others

    What destroys the last run:
      After lines 3, 5 together, no library has a copy of volumes 28-30.

    Cancel line 5, and any others can go ahead. This run would remain:
      1-10          Ashford  A1  good
      11-14, 19-20  Bayview  B1  fine
      21-30         Dunmore  D1  fair

Every withdrawal that's fatal alone is named, and so is every pair that's fatal only together. Larger
groups can be too many to list, so just enough are shown to explain each cancellation.

It exits with 0 if there's a run (after any withdrawals), 1 if there's none, 2 for bad input, and 3
if it couldn't write its answer.

## The files

Both are CSV in UTF-8, with a row of headings. Other columns are ignored. In a spreadsheet, format
the cells as text, or it may turn 1-12 into a date. Separate ranges with commas or semicolons.

| Holdings column | Has |
|-|-|
| `holding` | a name that no other row has, such as a shelfmark |
| `library` | who owns it |
| `volumes` | its ranges, such as `1-12; 20` |
| `gaps` | volumes in those ranges that it lacks, if any |
| `bound` | its bound books, if any. `1-4; 5-8` is two books, and `1-4+9` is one |
| `grade` | `poor`, `fair`, `good` or `fine` |

Give a library several rows for second copies, or for volumes in different condition.

The withdrawals file has the columns `holding` and `volumes`. Leave `volumes` blank to withdraw the
whole holding.

## Speed

With 1,000 volumes, 100 libraries and 15 switches, `count` and `list` take a tenth of a second, and
`depends` and `withdraw` 3 to 11 seconds. One kind of input is much slower: bound books that skip
published volumes, when many of them reach across the same volume and have none in common. Each
doubles the time and the memory, and with 16 of them `count` takes several seconds.

## What's proved, and what's tested

The program lays the books out as a graph, in which each path should be one run. **That the paths
are exactly the runs is only tested,** against a model that tries every set of books on small random
consortia.

Proved:
- The count for each number of switches is exactly the number of such paths.
- No path has fewer switches than the fewest that it finds, and if it finds no way through, there's
  no path.
- The volumes that it finds missing are exactly the published ones that no acceptable book has, so
  one that was never published is never among them.

Checked on every call, by a check that's proved to let nothing else through:
- Each run that it finds has every published volume once, splits no bound book, meets the grade, and
  has no more switches than the limit or any other path.
- A batch is judged safe only with such a run in hand that needs none of the withdrawn books. The
  same goes for what's left after the advised cancellations.

Only tested:
- Against the model: the numbers that `depends` shows, that `list` leaves out no tied run, which
  withdrawals are flagged, and that no cancellation is needless.
- Mostly by examples: reading the two files, and the wording of the reports.
