# Notes

## Open questions about the spec

1. **What if a table entry has more places than the contract keeps?** The spec wants the entry
   unchanged, and also each stage rounded. The table returns the entry unchanged, the stage then
   rounds it, and the sheet prints both. Leaving it unrounded would break the contract, and could
   make a tank hold less one millimetre deeper. The depth is rounded as well, before the volume
   table is read. So if it's rounded to 5, a level dip of 1002 misses an entry at 1002, and a dip
   on a last entry at 6003 is refused as 6005. The alternative is not to round a depth that's on an
   entry.
2. **How does tilt enter the figures?** As trim and list. Each has a table whose correction is added
   to the depth, or else the volume table has a column for each trim. A list table that corrects
   the volume, in cubic metres, isn't supported.
3. **Which reading does "one reading step" mean?** Every one: each depth, temperature, density,
   trim and list is moved a step each way, one at a time. The contract gives the steps.
4. **Which line is "first"?** The first in the order that the figures are worked out, whatever order
   the customer wrote them in, so that it's the cause and not a consequence.
5. **May a tank be left out of both gaugings?** It may, with no warning, since a delivery needn't
   touch every tank. But forgetting 1S in the example, or writing it as `# 1S`, which is a comment,
   gives 364.41 t for 727.15 t and exits with 0. The alternatives are to list the tanks that weren't
   gauged on the sheet, or to require them all.
6. **How is an emptied tank entered?** A dip of 0 with the barge down by the stern corrects to below
   the volume table, so the whole delivery is refused. The alternative is a word for "empty", with
   a volume that the contract agrees.
7. **Is a partial worksheet an agreement?** It is, with exit code 0, even if it has only the trim or
   was cut short, and the verdict says how many lines were compared. The alternative is to require
   its delivered figure.
8. **Should the customer's names be matched loosely?** They aren't, so their `1s` for 1S, or a row
   `Total,959.40`, is reported as a tank that we didn't gauge, ahead of any real difference. The
   alternative is to ignore case, and refuse tanks whose names differ only by it.

## Rules that must always hold

1. A reading outside a table is refused, and never extrapolated.
2. A reading exactly on a table entry returns that entry unchanged.
3. A reading between entries gets the straight-line value, which is never beyond those entries.
4. Each stage is rounded once, as the contract directs, and the next stage uses the printed figure.
5. The delivered figure is the printed opening total minus the printed closing total.
6. The customer is never said to agree when a figure of theirs differs, and the line that's named
   is the first that does.
7. The effect shown for a reading step is what I'd get by entering that reading and running again.
8. Each figure is on the sheet once, under its own label, in the order that they're worked out.
9. A delivery that can be worked out by these rules is never refused.

## Other rules

- Both tilt corrections are looked up at the depth as it was dipped.
- The volume table is read at the corrected depth after that's rounded. If the corrected depth is
  outside the table, it's refused, even for an empty tank. It isn't taken as zero or as full.
- A dip that's outside the volume table is refused, unless its tilt corrections bring it inside.
  Rounding the corrected depth can't bring it in.
- A tank with no table for trim, or for list, is refused unless that tilt is 0.
- A tank can't have both a trim table and a volume table with trim columns.
- Every tank in the readings has to be in both gaugings, and is printed in the order that it first
  appears. A tank that's only in the tables is left out.
- Readings are used as they're entered, and needn't be multiples of their steps.
- A density of 1.1 or less is refused, since it's probably in kg/L.
- A table is refused if it has a blank entry, a volume that's negative or falls as the depth rises,
  or a volume correction factor that isn't above 0.
- A row is also a comment if its first cell is `#`, or is quoted and starts with `# `, since that's
  how a spreadsheet saves one.
- The last line needn't be ended, so a file that's cut off inside its last number is read as it is.
- A line ends with LF or CR LF. Any other line break inside one, such as a lone CR or U+2028, is
  refused, even in a comment.
- A stage or a total that reaches a million is refused.
- A refusal prints no figures at all.
- If the barge gained fuel, the delivered figure is negative, with a warning, and the exit code is 0.
- If a stepped reading would be refused, its effect is shown as "refused", and the sheet stands.
- The customer's figures are compared as numbers, with no tolerance, so 491.8 agrees with 491.800.
  They may have any number of places, but an exponent of more than three digits is refused.
- A line that the customer leaves out is no disagreement, and the verdict says how much was
  compared. A worksheet with no figures is refused.
- One worksheet is compared in a run, so a second `--customer` is refused.
- A tank of the customer's that we didn't gauge is reported ahead of any line.
- Tank names are matched exactly, including case. A tank can't be called tank, trim, list, total or
  delivered, or have a name that reads as a comment or a heading.
