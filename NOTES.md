# Notes

## Open questions about the spec
- **Which wins when a huge consortium's missing middle volumes alone would pass about 4 GB?** Taken
  as: the limit on bindings, so it's refused, though `count` could have answered. That takes
  thousands of such books among many hundreds of libraries (README.md, "The limit on bindings").

## Rules that must always hold
1. A run that I'm shown has every published volume exactly once, and never splits a bound book.
2. The count is exact: every complete run within my switch limit is counted once, and nothing else.
3. No run has fewer switches than the ones that are listed.
4. The number beside a holding is exactly how many runs I'd lose without it.
5. A batch of withdrawals is never called safe unless a complete run survives all of it.
6. Two withdrawals that jointly destroy the last run are flagged, even if each is harmless alone.
7. A volume that was never published is never a gap.
8. However my books are bound, I get the exact answer or a prompt refusal that tells me what to
   change.
9. A file that's too tangled to work through never gets a partial count, "no run", SAFE or UNSAFE.

## Other rules
- Two runs differ if they use different physical books. So a library's second copy of a volume makes
  more runs, but no switch.
- Grade is a floor: holdings below `--min-grade` are left out, and by default every grade counts.
- "The last run" is the last within the switch limit and grade. A batch that leaves only runs with
  more switches is unsafe.
- A run depends on a holding even if it uses only part of it.
- A bound book may lack a volume in its middle. A run may use it, and take that volume from another.
- A file that's too tangled is refused before the withdrawals are read. The book that's named is the
  one that cost the most points, though the only copy of a first volume is named only as a last
  resort.
- Points stop at the first volume that no run can get past. If they're within the limit that far,
  the answer is "no run", whatever is bound after it.
- Volumes are whole numbers from 0 up. Parts, supplements and new series need numbers of their own,
  which are best given in shelf order.
- In a cell or in `--unpublished`, a number such as `1,005` is refused if the journal goes up to
  1005, since it could be one volume or two. In `--volumes`, a comma always separates.
- Names of libraries, holdings and columns match whatever their case and surrounding spaces. Any
  other difference, even a typo, makes another library. That adds switches, so it can lose runs or
  make a batch unsafe, but can't make one safe.
- Each of a file's columns has to be there just once, even if it's blank. Other headings may repeat.
- A wholly blank row is skipped, even above the headings. Any other needs a cell for each heading.
- The first mistake in a file stops the command, which gives its line.
- A holding is refused if it goes outside `--volumes` or has no published volume, if a gap or a bound
  book goes outside its own ranges, or if a volume is in two of its bound books.
- Any range may name volumes that were never published, and they're ignored.
- A withdrawal is refused if it takes part of a bound book, goes outside its holding's ranges or
  takes nothing. It may pass over the holding's gaps, and may overlap another withdrawal.
- If there's no run before the withdrawals, the batch isn't judged, and the exit code is 1.
- The advice lets earlier withdrawals go ahead first. No cancellation in it is needless, but another
  order might need fewer.
- A fatal group of three or more is shown only for a cancellation that no single line or pair
  explains. Given a choice, it blames the withdrawals that start at earlier volumes.
- Tied runs are listed by the first volume where they differ, with the higher row of the file first.
- `depends` puts the most used holding first, and rounds shares down, so only an essential holding
  shows 100%.
- `--volumes` and `--unpublished` may be repeated, and their ranges add up.
