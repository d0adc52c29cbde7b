# Notes

## Open questions about the spec

None.

## Rules that must always hold

1. A reading outside a table is refused, and never extrapolated.
2. A reading exactly on a table entry returns that entry unchanged.
3. A reading between entries gets the straight-line value, which is never beyond those entries.
4. Each stage is rounded once, as the contract directs, and the next stage uses the printed figure.
5. The delivered figure is the printed opening total minus the printed closing total.
6. The customer is never said to agree when a figure that they give for a line of our sheet differs
   from ours, and the line that's named is the first that does.
7. The effect shown for a reading step is what I'd get by entering that reading and running again.
8. Each figure is on the sheet once, under its own label, in the order that they're worked out.
9. A delivery that can be worked out by these rules is never refused.
10. Every tank in the tables is either on the sheet or named as not gauged, and never both.
11. An empty tank adds nothing to its gauging's total, and changes no figure of another tank.
12. A reconciliation's worths add up exactly to its change. It ends on the customer's own delivered
    figure, whenever they give one that's below a million with at most six places.
13. If the verdict names a line, that's the first departure. A worksheet that agrees has none.
14. No worth comes from reading outside a table.
15. With `--by-tank`, every tank on the sheet has exactly one row, and its figure comes from its own two
    masses alone.
16. That column adds up exactly, as it's printed, and ends on the delivered figure of rule 5.
17. `--by-tank` changes nothing else that's printed, nor the exit code.
18. No figure is printed from a vcf table with an entry that's below 0.5, above 1.5, or greater than
    the one above it.
19. No figure is printed from a contract that rounds a volume, a mass or a total to a step above 1, or
    the vcf or wcf to a step of 1 or more.
20. A tank is named as having gained exactly when its printed mass rose.
21. Nothing inside a comment is ever read as a figure.

## Other rules

- A table entry with more places than the contract keeps is rounded by its stage, and the sheet
  prints both.
- A list table corrects the depth. One that corrects the volume, in cubic metres, isn't supported.
- Both tilt corrections are looked up at the depth as it was dipped.
- The volume table is read at the corrected depth after that's rounded. If the corrected depth is
  outside the table, it's refused, even for a dip of 0. It isn't taken as empty or as full.
- A depth that's on an entry is rounded like any other. If it's rounded to 5, a level dip of 1002
  misses an entry at 1002, and a dip on a last entry at 6003 is refused as 6005.
- A dip that's outside the volume table is refused, unless its tilt corrections bring it inside.
  Rounding the corrected depth can't bring it in.
- A tank with no table for trim, or for list, is refused unless that tilt is 0.
- A tank can't have both a trim table and a volume table with trim columns.
- Every tank in the readings has to be in both gaugings, and is printed in the order that it first
  appears.
- A tank that's only in the tables isn't counted. It's named below the delivered figure, in the order
  that the tables file first names it, in a table of any kind.
- Only a depth may be `empty`, and only in lower case. No table is read for that tank in that
  gauging, and it has four lines and no step effects there.
- An empty tank's temperature and density are optional. One that's given in the readings has to be a
  number below a million with at most six places, though it isn't used.
- Readings are used as they're entered, and needn't be multiples of their steps.
- A density of 1.1 or less is refused, since it's probably in kg/L.
- A table is refused if it has a blank entry, or a volume that's negative or falls as the depth rises.
- A vcf that rises is refused at the warmer row's line, though the slip may be in the row above.
- A row is also a comment if its first cell is `#`, or is quoted and starts with `# `, since that's
  how a spreadsheet saves one.
- A cell starts with a quote only if no space comes before it. So `# he said, "wait` is a comment of
  one line.
- A comment's quoted first cell has to end at its closing quote. If text follows that quote, it's
  refused at the line where it opened, since the quote may belong to a later row.
- The last line needn't be ended, so a file that's cut off inside its last number is read as it is.
- A line ends with LF or CR LF. Any other line break inside one, such as a lone CR or U+2028, is
  refused, even in a comment.
- A stage or a total that reaches a million is refused.
- A refusal prints no figures at all.
- If the barge gained fuel, the delivered figure is negative, with a warning, and the exit code is 0.
- Every reading on the sheet but `empty` is moved a step each way, one at a time.
- If a stepped reading would be refused, its effect is shown as "refused", and the sheet stands.
- The "first" line that differs is the first to be worked out, whatever order the customer wrote in.
- The customer's figures are compared as numbers, with no tolerance, so 491.8 agrees with 491.800.
  They may have any number of places, but an exponent of more than three digits is refused.
- `empty` agrees only with `empty`, and not with 0, whichever side wrote it.
- For a tank that we have as empty, the customer's figures beyond its four lines have to be numbers,
  but the verdict neither compares nor counts them.
- A line that the customer leaves out is no disagreement, and the verdict says how much was
  compared. A worksheet with no figures is refused, and so is one whose only figures are those that
  are passed over for our empty tanks.
- An agreement with no delivered figure says that the quantity isn't agreed yet, and exits with 0.
- One worksheet is compared in a run, so a second `--customer` is refused.
- A tank of the customer's that we didn't gauge is reported ahead of any line. That includes
  their `1s` for 1S, or a row `Total,959.40`.
- Tank names are matched exactly, including case. A tank can't be called tank, trim, list, total or
  delivered, or have a name that reads as a comment or a heading.
- A customer's figure reaches a million if it does so with either sign, once it's rounded to six
  places. So 999999.9999995 is `refused` in a reconciliation.
- The temperature and density that come with their dip for our `empty` are rounded to six places
  too, and the dip is `refused` if either reaches a million.
- A figure that's put in needn't be plausible: a negative vcf or mass gets a worth. The running
  delivered figure is neither a stage nor a total, so it may pass a million.
- A departure is tried with our own later readings. So their trim is `refused` if it takes our dip
  outside a table, even where their own dip, further down, would be inside.
- In a reconciliation, the customer's reading is inside or outside a table as it's put in, at six
  places. So for a table that ends at 60, their 60.0000004 has a worth, and 60.0000005 is `refused`.
- The `[rounding]` row is there only if it isn't 0. It has brackets because a tank may be called
  rounding, but no tank's name can start with `[`.
- What a tank gave is rounded with its sign, so `floor` takes a gain of 29.71 to -29.8 at a step of 0.1.
  It's neither a stage nor a total, so it's printed even if it rounds to a million, as is `[rounding]`.
