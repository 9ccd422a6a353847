# Notes

## Open questions about the spec
None.

## Rules that must always hold
README.md says what **wanted**, **short** and **fatal** mean.

1. A run that I'm shown has every wanted volume exactly once, and never splits a bound book.
2. The count is exact: every complete run within my switch limit is counted once, and nothing else.
3. No run has fewer switches than the ones that are listed.
4. The number beside a holding is exactly how many runs I'd lose without it.
5. A batch of withdrawals is never called safe unless a complete run survives all of it, and it
   leaves no volume short of copies.
6. Two withdrawals that jointly destroy the last run are flagged, even if each is harmless alone.
7. A volume that was never published, or isn't wanted, is never a gap.
8. However my books are bound, I get the exact answer or a prompt refusal that tells me what to
   change. A file that's too tangled never gets a partial count, "no run", SAFE or UNSAFE.
9. `withdraw`, with the same options, always accepts the file that `trim` gives me and calls it
   safe, but would call it unsafe if I added any one book that stays.
10. Respelling a name in a way that's ignored changes no count or verdict.
11. A line that I'm told to cancel is that row of my spreadsheet.

## Other rules
These are the ones that neither SPEC.md nor README.md gives.

### Runs
- Two runs differ if they use different physical books. So a library's second copy of a volume makes
  more runs, but no switch.
- A run may use a bound book that lacks a middle volume, and take that volume from another.
- Tied runs are listed by the first volume where they differ, with the higher row of the file first.
- A run depends on a holding even if it uses only part of it.
- `depends` puts the most used holding first, and rounds shares down, so only an essential holding
  shows 100%.

### Withdrawals
- "The last run" is the last within the switch limit and grade. A batch that leaves only runs with
  more switches is unsafe.
- NOT JUDGED is worded the same for any `--copies`.
- A copy counts towards `--copies` even if it's in a book that no run could use.
- No group is shown if a part of it is fatal, except a pair that destroys the last run only together.
- A fatal group of three or more is shown only for a cancellation that no single line or pair
  explains. Given a choice, it blames the withdrawals that start at earlier volumes.
- The advice lets earlier withdrawals go ahead first, though another order might cancel fewer.
- A book that several lines name counts once in `trim`'s totals.
- `trim` keeps the last copy of a volume "for copies", even without `--copies`. A book that's below
  `--min-grade` can always go.
- `trim --csv` writes names exactly as in the holdings, even with an escape code or a leading `=`.
  A message spells the escape character out as `\x1b`, and a table shows U+FFFD in its place.

### Part of a journal
- The count's line names the volumes in `--only` even if they're the whole journal.
- A run may use a bound book that's only partly wanted. `trim` counts all of such a book's volumes,
  and a message names them all.
- Where books or withdrawals are taken in order of their first volume, it needn't be a wanted one.
- `--only` excuses no mistake in a file, even in a row with no wanted volume.

### Ranges and names
- Volumes are whole numbers from 0 up. Parts, supplements and new series need numbers of their own,
  which are best given in shelf order.
- Any range may name volumes that were never published, and they're ignored.
- `--volumes` and `--unpublished` may be repeated, and their ranges add up.
- In a cell, `--unpublished` or `--only`, a number such as `1,005` is refused if the journal goes up
  to 1005, since it could be one volume or two. In `--volumes`, a comma always separates.
- A library is shown as its first row spells it.
- A typo in a library's name adds switches, so it can lose runs or make a batch unsafe.
- Invisible characters aren't ignored in a range or a grade.

### Files that are refused
- The first mistake in a file stops the command, which gives its line.
- Each of a file's columns has to be there just once, even if it's blank. Other headings may repeat.
- A wholly blank row is skipped, even above the headings. Any other needs a cell for each heading.
- A holding is refused if it goes outside `--volumes` or has no published volume, if a gap or a bound
  book goes outside its own ranges, or if a volume is in two of its bound books.
- A withdrawal is refused if it takes part of a bound book, goes outside its holding's ranges or
  takes nothing. It may pass over the holding's gaps, and may overlap another withdrawal.
- A file that's too tangled is refused before the withdrawals are read. The book that's named is the
  one that cost the most points, though the only copy of a first volume is named only as a last
  resort.
- Points stop at the first volume that no run can get past. If they're within the limit that far,
  the answer is "no run", whatever is bound after it.
