# Reviews

## 2027-01-08, at 410ac21

**No bug found.**

### What was tried

- Numbers in about 50 spellings and sizes, in the readings and the customer's worksheet.
- Files with a BOM, CR LF, padding or the wrong encoding, and files that are empty, doubled, swapped,
  cut short, linked or piped in. The program's own output as a worksheet. Output that can't be written.
- Odd tank names, dips at each end of a table, and empty, forgotten and gaining tanks, some with
  `--reconcile` or `--by-tank`.
- test/model.py on 2,000 new barges, with rounding steps from 0.000001 to 100. All matched.
- 24 tanks with 10,001 rows by 12 trims (0.4 s), and 20,000 tanks with every line disputed (1.5 s).

### For the owner to decide

README.md or NOTES.md allows each of these, but each could hurt a user. The inputs are the files in
example/, which deliver 727.15 t, with the changes given. NOTES.md already asks about `[rounding]`.

1. **A file that's cut off inside its last number gives a wrong figure, with no warning.** With depth
   as the readings' last column, and the final `1367` cut to `136`, it delivers 833.60 t and exits with
   0. With 1P opening at 58 °C, cutting the tables' final `0.9692` to `0.96` turns 722.86 t into
   722.02 t. Should a last line that isn't ended get a warning?
2. **A nearly dry tank can't be entered as it was dipped.** With 1P closing at 40, the corrected depth
   is -14, so it's refused. The officer's way out is `empty`, which counts 0 though the table has
   0.412 m3 at a depth of 0. The customer is then billed for what's left in the tank.
3. **Exit code 0 doesn't mean that the delivery is complete or agreed.** Only the text warns.
   - Leaving 1S out of both gaugings delivers 364.41 t, with a "Not gauged" line.
   - The customer's worksheet, cut off just before its first vcf, "agrees on all that it gives: 7 of
     51 lines", with the quantity not agreed yet.
4. **The customer can show fuel in a tank that we have as empty, and still agree.** With 1P closing
   `empty`, a worksheet with just a closing trim of 1.6 and a 1P `corrected_depth` of 1353 "agrees on
   all that it gives", and exits with 0. That depth is 118 t, and nothing says that it was passed over.
5. **Rounding a tilt correction can bring a dip into the volume table.** Extend 1P's trim and list
   tables by changing their last depth to 6100, and open 1P at 6001 with trim 0.02 and list 0. The
   correction of about -0.86 is rounded to -1, so the depth is 6000, the last entry, and it's accepted.
   Unrounded, it's 6000.14 and outside. Is the printed correction the one that should count?
6. **A reading on an entry doesn't always put that entry on the sheet,** though SPEC.md says
   "unchanged". With `observed_volume` rounded to 0.1, 478.118 becomes 478.1, and the sheet says so.
   With that entry moved to 5002 and `corrected_depth` rounded to 5, a level dip of 5002 gives 477.921.
7. **A list table in cubic metres is taken for one that corrects the depth.** With 1P's list entries a
   tenth of their size, as such a table might have, it delivers 726.68 t. The file doesn't name its unit,
   so the program can't tell.
8. **A slip in a name hides the first line that differs.** With `Total` for `total`, or `1s` for `1S`,
   the customer's worksheet "first disagrees at a tank that we didn't gauge", and the verdict doesn't
   name line 10.
9. **The customer's trim can be `refused` though their own sheet is inside the tables.** We close 1P at
   60, and they have 170 with a trim of 2. Their trim is tried with our dip, so it gets no worth, and
   the reconciliation ends on a figure that still has our trim.
