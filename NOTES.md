# Notes

## Open questions about the spec

None.

## Rules that must always hold

1. A reading outside a table is refused, and never extrapolated.
2. A reading exactly on a table entry returns that entry unchanged.
3. A reading between entries gets the straight-line value, which is never beyond those entries.
4. Each stage is rounded once, as the contract directs, and the next stage uses the printed figure.
5. The delivered figure is the printed opening total minus the printed closing total.
6. The customer is never said to agree when a figure that they give for a line of our sheet differs
   from ours, and the line that's named is the first that does.
7. The effect shown for a reading step is what I'd get by entering that reading and running again.
8. Each figure is on the sheet once, under its own label, in the order that they're worked out.
9. A delivery that can be worked out by these rules is never refused.
10. Every tank in the tables is either on the sheet or named as not gauged, and never both.
11. An empty tank adds nothing to its gauging's total, and changes no figure of another tank.
12. A reconciliation's worths add up exactly to its change. It ends on the customer's own delivered
    figure, whenever they give one that's below a million with at most six places.
13. If the verdict names a line, that's the first departure. A worksheet that agrees has none.
14. No worth comes from reading outside a table.
15. With `--by-tank`, every tank on the sheet has exactly one row, and its figure comes from its own two
    masses alone.
16. That column adds up exactly, as it's printed, and ends on the delivered figure of rule 5.
17. `--by-tank` changes nothing else that's printed, nor the exit code.
18. No figure is printed from a vcf table with an entry that's below 0.5, above 1.5, or greater than
    the one above it.
19. No figure is printed from a contract that rounds a volume, a mass or a total to a step above 1, or
    the vcf or wcf to a step of 1 or more.
20. A tank is named as having gained exactly when its printed mass rose.
21. Nothing inside a comment is ever read as a figure.

## Other rules

These are the ones that neither SPEC.md nor README.md gives.

### Files

- A line ends with LF or CR LF. Any other line break inside one, such as a lone CR or U+2028, is
  refused, even in a comment. The last line needn't be ended, so a file that's cut off inside its last
  number is read as it is.
- A row is also a comment if its first cell is just `#`, or has spaces before its `# `.
- A cell starts with a quote only if no space comes before it. So `# he said, "wait` is a comment of
  one line.
- A tank can't be called tank, trim, list, total or delivered, or have a name that reads as a comment
  or starts with `[`. So no tank can be taken for the `[rounding]` row.

### Tables

- A table is refused if it has a blank entry, or a volume that's negative or falls as the depth rises.
- A vcf that rises is refused at the warmer row's line, though the slip may be in the row above.
- A tank's trim is allowed for by a trim table or by its volume table's trim columns, and never both.
  A tank with no table for trim, or for list, is refused unless that tilt is 0.
- A list table that corrects the volume, in cubic metres, isn't supported.
- A corrected depth outside the volume table is refused, even for a dip of 0, and isn't taken as empty
  or as full. Rounding can take a depth off an entry or past the end: at a step of 5, a level dip of
  1002 misses an entry at 1002, and one on a last entry at 6003 is refused as 6005.

### Readings and the sheet

- Readings are used as they're entered, and needn't be multiples of their steps.
- A density of 1.1 or less is refused, since it's probably in kg/L.
- A temperature or density that's entered for an empty tank has to be a number like any other, though
  it isn't used.
- The sheet has the tanks in the order that they first appear in the readings. Those that weren't
  gauged are in the order that the tables file first names them, in a table of any kind.
- If the barge gained fuel, the delivered figure is negative, with a warning, and the exit code is 0.
- What a tank gave is rounded with its sign, so `floor` takes a gain of 29.71 to -29.8 at a step of 0.1.

### The customer's worksheet

- One worksheet is compared in a run, so a second `--customer` is refused.
- Their figures are compared as numbers, with no tolerance, so 491.8 agrees with 491.800. They may have
  any number of places, but an exponent of more than three digits is refused.
- Tank names are matched exactly, including case, and a tank of theirs that we didn't gauge is reported
  ahead of any line. That includes their `1s` for 1S, or a row `Total,959.40`.
- A figure that a reconciliation puts in needn't be plausible: a negative vcf or mass gets a worth.
- A departure is tried with our own later readings. So their trim is `refused` if it takes our dip
  outside a table, even where their own dip, further down, would be inside.

### Reaching a million

- A stage, a total or a figure that a reconciliation puts in is refused if it reaches a million with
  either sign. The customer's figure is rounded to six places first, so 999999.9999995 is `refused`. The
  temperature and density that come with their dip for our `empty` are rounded too, and either can get
  that dip refused. The running delivered figure, what a tank gave and `[rounding]` have no such limit.
