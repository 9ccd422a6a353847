# Notes

## Open questions about the spec
None.

## Rules that must always hold
The **wanted** volumes are the published ones in `--only`, or all the published ones without it.

1. A run that I'm shown has every wanted volume exactly once, and never splits a bound book.
2. The count is exact: every complete run within my switch limit is counted once, and nothing else.
3. No run has fewer switches than the ones that are listed.
4. The number beside a holding is exactly how many runs I'd lose without it.
5. A batch of withdrawals is never called safe unless a complete run survives all of it.
6. Two withdrawals that jointly destroy the last run are flagged, even if each is harmless alone.
7. A volume that was never published, or isn't wanted, is never a gap.
8. However my books are bound, I get the exact answer or a prompt refusal that tells me what to
   change.
9. A file that's too tangled to work through never gets a partial count, "no run", SAFE or UNSAFE.
10. A batch is never called safe if it leaves a volume short of copies.
11. `withdraw`, with the same options, always accepts the file that `trim` gives me, and calls it
    safe.
12. Nothing stays needlessly: adding any one book that stays to that file would make it unsafe.
13. If I don't give `--only`, it changes no answer and slows none.
14. Respelling a name in a way that's ignored changes no count or verdict.
15. A line that I'm told to cancel is that row of my spreadsheet.

## Other rules
- Two runs differ if they use different physical books. So a library's second copy of a volume makes
  more runs, but no switch.
- Grade is a floor: holdings below `--min-grade` are left out, and by default every grade counts.
- "The last run" is the last within the switch limit and grade. A batch that leaves only runs with
  more switches is unsafe.
- A run depends on a holding even if it uses only part of it.
- A bound book may lack a volume in its middle. A run may use it, and take that volume from another.
- A run may use a bound book that has other volumes besides wanted ones, and shows just the wanted
  ones. The book is still withdrawn, kept, counted by `trim` and named in messages as a whole.
- A book with no wanted volume is in no run, and can always go.
- With `--only`, the count's line names the wanted volumes, even if they're the whole journal.
- `--only` excuses no mistake in a file, even in a row with no wanted volume.
- Where books or withdrawals are taken in order of their first volume, it needn't be a wanted one.
- Only wanted volumes count towards the limit on bindings.
- A file that's too tangled is refused before the withdrawals are read. The book that's named is the
  one that cost the most points, though the only copy of a first volume is named only as a last
  resort.
- The limit on bindings wins even for a huge consortium whose books only lack middle volumes, and
  for which `count` could have answered.
- Points stop at the first volume that no run can get past. If they're within the limit that far,
  the answer is "no run", whatever is bound after it.
- Volumes are whole numbers from 0 up. Parts, supplements and new series need numbers of their own,
  which are best given in shelf order.
- In a cell, `--unpublished` or `--only`, a number such as `1,005` is refused if the journal goes up
  to 1005, since it could be one volume or two. In `--volumes`, a comma always separates.
- A typo in a library's name adds switches, so it can lose runs or make a batch unsafe.
- A library is shown as its first row spells it. Two holdings whose names match are refused.
- Invisible characters are ignored only in names, and not in a range or a grade.
- Each of a file's columns has to be there just once, even if it's blank. Other headings may repeat.
- A wholly blank row is skipped, even above the headings. Any other needs a cell for each heading.
- The first mistake in a file stops the command, which gives its line.
- A holding is refused if it goes outside `--volumes` or has no published volume, if a gap or a bound
  book goes outside its own ranges, or if a volume is in two of its bound books.
- Any range may name volumes that were never published, and they're ignored.
- A withdrawal is refused if it takes part of a bound book, goes outside its holding's ranges or
  takes nothing. It may pass over the holding's gaps, and may overlap another withdrawal.
- If there's no run before the withdrawals, the batch isn't judged, and the exit code is 1. That
  answer is the same for any `--copies`.
- A library counts once towards `--copies` if it has the volume in a book that meets `--min-grade`,
  even a book that no run could use.
- A wanted volume is short if it ends up in fewer than `--copies` libraries, and in fewer than
  today. No other volume is ever short, or in too few libraries today.
- A batch, or a group of its lines, is fatal if it leaves a volume short or destroys the last run.
- A pair that destroys the last run, though neither line does alone, is shown for any `--copies`,
  even if one or both are fatal alone. No other group is shown if a part of it is fatal.
- `trim` takes the lines in order, and each line's books by their first volume. A book belongs to
  the first line that names it, and counts once among those offered.
- `trim` keeps the last copy of a volume "for copies", even without `--copies`. A book that's below
  `--min-grade` can always go.
- `trim --csv` writes names exactly as in the holdings, even with an escape code or a leading `=`.
  A message spells the escape character out as `\x1b`, and a table shows U+FFFD in its place.
- The advice lets earlier withdrawals go ahead first. No cancellation in it is needless, but another
  order might need fewer.
- A fatal group of three or more is shown only for a cancellation that no single line or pair
  explains. Given a choice, it blames the withdrawals that start at earlier volumes.
- Tied runs are listed by the first volume where they differ, with the higher row of the file first.
- `depends` puts the most used holding first, and rounds shares down, so only an essential holding
  shows 100%.
- `--volumes`, `--unpublished` and `--only` may be repeated, and their ranges add up.
