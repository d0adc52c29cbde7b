# Notes

## Open questions about the spec

1. **What if a table entry has more places than the contract keeps?** The spec wants the entry
   unchanged, and also each stage rounded. The table returns the entry unchanged, the stage then
   rounds it, and the sheet prints both. Leaving it unrounded would break the contract, and could
   make a tank hold less one millimetre deeper.
2. **How does tilt enter the figures?** As trim and list. Each has a table whose correction is added
   to the depth, or else the volume table has a column for each trim. A list table that corrects
   the volume, in cubic metres, isn't supported.
3. **Which reading does "one reading step" mean?** Every one: each depth, temperature, density,
   trim and list is moved a step each way, one at a time. The contract gives the steps.
4. **Which line is "first"?** The first in the order that the figures are worked out, whatever order
   the customer wrote them in, so that it's the cause and not a consequence.

## Rules that must always hold

1. A reading outside a table is refused, and never extrapolated.
2. A reading exactly on a table entry returns that entry unchanged.
3. A reading between entries gets the straight-line value, which is never beyond those entries.
4. Each stage is rounded once, as the contract directs, and the next stage uses the printed figure.
5. The delivered figure is the printed opening total minus the printed closing total.
6. The customer is never said to agree when a figure of theirs differs, and the line that's named
   is the first that does.
7. The effect shown for a reading step is what I'd get by entering that reading and running again.
