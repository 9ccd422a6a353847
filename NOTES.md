# Notes

## Open questions about the spec
- **What makes two runs different?** Taken as: they use different physical books. A library's second
  copy of a volume therefore makes more runs, but no switch.
- **What do condition grades do?** Taken as: the officer may set a lowest acceptable grade, and
  worse holdings are then left out. By default every grade counts.
- **What is "the last run"?** Taken as: the last one within the chosen switch limit and grade. A
  batch that leaves only runs with more switches is flagged.
- **Does a run depend on a holding if it uses only part of it?** Taken as yes.
- **Can a bound book lack a volume in its middle?** Taken as yes. A run may use it, and fetch the
  missing volume from another book.
- **Do libraries bind far-apart volumes together, such as each with its supplement?** Taken as rare.
  A dozen such books in four libraries can use up the memory (README.md, "Speed"). No method is quick
  for every binding, but the command could refuse early, or be made quicker for low switch limits.
- **Is "any number of switches" needed for a very large consortium?** Taken as no. `-k 999` stands in
  for it, but then `depends` and `withdraw` can need many gigabytes.
- **Should every line that's in some fatal group be flagged?** Taken as no, beyond singles and pairs.
  If three libraries hold 1-2, and one withdraws its volumes in two rows and the others withdraw
  everything, only one of those two rows is flagged. The verdict and the advice are still right.
- **Should library names that nearly match be queried?** Taken as no. A typo, a doubled space or an
  invisible character makes another library. That adds switches, so it can lose runs or make a batch
  unsafe, but can't make one safe.

## Rules that must always hold
1. A run that I'm shown has every published volume exactly once, and never splits a bound book.
2. The count is exact: every complete run within my switch limit is counted once, and nothing else.
3. No run has fewer switches than the ones that are listed.
4. The number beside a holding is exactly how many runs I'd lose without it.
5. A batch of withdrawals is never called safe unless a complete run survives all of it.
6. Two withdrawals that jointly destroy the last run are flagged, even if each is harmless alone.
7. A volume that was never published is never a gap.

## Other rules
- Volumes are whole numbers from 0 up. Parts, supplements and new series need numbers of their own,
  which are best given in shelf order.
- In a cell or in `--unpublished`, a number such as `1,005` is refused if the journal goes up to
  1005, since it could be one volume or two. In `--volumes`, a comma always separates.
- Names of libraries, holdings and columns match whatever their case and surrounding spaces.
- Each of a file's columns has to be there just once, even if it's blank. Other headings may repeat.
- A wholly blank row is skipped, even above the headings. Any other needs a cell for each heading.
- The first mistake in a file stops the command, which gives its line.
- A holding is refused if it goes outside `--volumes` or has no published volume, if a gap or a bound
  book goes outside its own ranges, or if a volume is in two of its bound books.
- Any range may name volumes that were never published, and they're ignored.
- A withdrawal is refused if it takes part of a bound book, goes outside its holding's ranges or
  takes nothing. It may pass over the holding's gaps, and may overlap another withdrawal.
- If there's no run before the withdrawals, the batch isn't judged, and the exit code is 1.
- The advice lets earlier withdrawals go ahead first. No cancellation in it is needless, but another
  order might need fewer.
- A fatal group of three or more is shown only for a cancellation that no single line or pair
  explains. Given a choice, it blames the withdrawals that start at earlier volumes.
- Tied runs are listed by the first volume where they differ, with the higher row of the file first.
- `depends` puts the most used holding first, and rounds shares down, so only an essential holding
  shows 100%.
- `--volumes` and `--unpublished` may be repeated, and their ranges add up.
