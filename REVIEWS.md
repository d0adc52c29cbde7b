# Reviews

## 2027-01-08, at 410ac21

**No bug found.**

### What was tried

- Numbers in about 50 spellings and sizes, in the readings and the customer's worksheet.
- Files with a BOM, CR LF, padding or the wrong encoding, and files that are empty, doubled, swapped,
  cut short, linked or piped in. The program's own output as a worksheet. Output that can't be written.
- Odd tank names, dips at each end of a table, and empty, forgotten and gaining tanks, some with
  `--reconcile` or `--by-tank`.
- test/model.py on 2,000 new barges, with rounding steps from 0.000001 to 100. All matched.
- 24 tanks with 10,001 rows by 12 trims (0.4 s), and 20,000 tanks with every line disputed (1.5 s).

### For the owner to decide

README.md or NOTES.md allows each of these, but each could hurt a user. The inputs are the files in
example/, which deliver 727.15 t, with the changes given. NOTES.md already asks about `[rounding]`.

1. **A file that's cut off inside its last number gives a wrong figure, with no warning.** With depth
   as the readings' last column, and the final `1367` cut to `136`, it delivers 833.60 t and exits with
   0. With 1P opening at 58 °C, cutting the tables' final `0.9692` to `0.96` turns 722.86 t into
   722.02 t. Should a last line that isn't ended get a warning?
2. **A nearly dry tank can't be entered as it was dipped.** With 1P closing at 40, the corrected depth
   is -14, so it's refused. The officer's way out is `empty`, which counts 0 though the table has
   0.412 m3 at a depth of 0. The customer is then billed for what's left in the tank.
3. **Exit code 0 doesn't mean that the delivery is complete or agreed.** Only the text warns.
   - Leaving 1S out of both gaugings delivers 364.41 t, with a "Not gauged" line.
   - The customer's worksheet, cut off just before its first vcf, "agrees on all that it gives: 7 of
     51 lines", with the quantity not agreed yet.
4. **The customer can show fuel in a tank that we have as empty, and still agree.** With 1P closing
   `empty`, a worksheet with just a closing trim of 1.6 and a 1P `corrected_depth` of 1353 "agrees on
   all that it gives", and exits with 0. That depth is 118 t, and nothing says that it was passed over.
5. **Rounding a tilt correction can bring a dip into the volume table.** Extend 1P's trim and list
   tables by changing their last depth to 6100, and open 1P at 6001 with trim 0.02 and list 0. The
   correction of about -0.86 is rounded to -1, so the depth is 6000, the last entry, and it's accepted.
   Unrounded, it's 6000.14 and outside. Is the printed correction the one that should count?
6. **A reading on an entry doesn't always put that entry on the sheet,** though SPEC.md says
   "unchanged". With `observed_volume` rounded to 0.1, 478.118 becomes 478.1, and the sheet says so.
   With that entry moved to 5002 and `corrected_depth` rounded to 5, a level dip of 5002 gives 477.921.
7. **A list table in cubic metres is taken for one that corrects the depth.** With 1P's list entries a
   tenth of their size, as such a table might have, it delivers 726.68 t. The file doesn't name its unit,
   so the program can't tell.
8. **A slip in a name hides the first line that differs.** With `Total` for `total`, or `1s` for `1S`,
   the customer's worksheet "first disagrees at a tank that we didn't gauge", and the verdict doesn't
   name line 10.
9. **The customer's trim can be `refused` though their own sheet is inside the tables.** We close 1P at
   60, and they have 170 with a trim of 2. Their trim is tried with our dip, so it gets no worth, and
   the reconciliation ends on a figure that still has our trim.

## 2027-01-08, at 78f1249

A second review, which looked where the first didn't. **One minor bug, and no wrong figure.**

### Bug

1. **A spreadsheet's comment is refused if its cell has two lines.**
   - Input: the files in example/, with this row put at the top of readings.csv. It's how a cell with a
     line break is saved as CSV.

         "# Barge A
         Voyage 12",,,

   - Right answer: the usual sheet, with 727.15 t and exit code 0. README.md says that the files are CSV,
     "so a spreadsheet can save them". NOTES.md says that a row is a comment if its first cell "is quoted
     and starts with `# `", and refuses only line breaks other than LF and CR LF.
   - The program prints no sheet, exits with 2, and says `readings.csv:1: a quote isn't closed`, though
     it is closed. The other three files are refused in the same way.

### What was tried

- test/model.py on 1,500 barges of kinds that it doesn't draw: tables with one row or column, negative
  and six-place headings up to a million, and tanks called `mass` or `empty`. On the 979 that weren't
  refused, each line's number, places, unit and note were checked too. All matched.
- 10,338 one-character slips in the four files. None panicked. In our three, only a lost digit, point or
  sign changed the output without a refusal.
- 4,000 customer's figures at or near ours, a tie or a million, with up to 1,200 zeros at each end and
  exponents up to ±999. Each was compared and put in correctly.
- Files with every cell quoted, with semicolons or tabs, or padded to 16,384 columns or a million rows.
  Split sections, repeated columns, and 20 odd command lines.
- A vcf table of 801 rows by 931 columns (0.1 s), and one with 100,000 columns (0.6 s).

### For the owner to decide

As above, each of these is allowed, and starts from the files in example/, which deliver 727.15 t.

1. **A count of places is taken as a rounding step.** `round,mass,3,half_up` delivers 729.00 t, and
   `round,vcf,4,half_up` makes every vcf 0 and delivers 0.00 t. Both exit with 0, and the sheet doesn't
   say how it was rounded.
2. **A slip in copying a vcf or tilt table gets no warning.** The vcf `0.9759` typed as `0.9579` delivers
   720.78 t, and as `9.759`, 3816.22 t from a barge that holds 1,151 m3. 1P's trim entry `-43` without its
   sign delivers 731.70 t. Should a vcf that's far from 1, or rises with the temperature, be refused?
3. **One tank can gain fuel with no warning.** With 1P's opening `5230` typed as `523`, it delivers
   287.64 t. The warning is only for the barge as a whole, though `--by-tank` shows a negative row.
4. **A customer's row can be taken for a comment, and they then agree.** Call our tank `#1P`. Their copy
   of our readings, with it written `# 1P` and opening at 5130, "agrees on all that it gives: 10 of 51
   lines", and exits with 0.
5. **Text inside a comment's cell can be taken for figures,** if the cell's last line starts with `# `.
   Put this one CSV row above a copy of our readings, as the customer's worksheet. It agrees on 17 lines
   and not 16, and loses the warning that the quantity isn't agreed.

       # Remarks,"Their first offer:
       [delivery]
       delivered,727.15
       # withdrawn"

6. **A reconciliation can end on "a change of 0.00 t" with 118 t in dispute.** We close 1P `empty`, and
   their worksheet has just its volumes, 122.04 and 119.611. Both departures are worth 0.00. With just
   their dip of 1412, that's `refused`, and the last line is the same. Both exit with 1.
7. **A vcf that the customer extrapolated gets a worth.** They open 1P at 65 °C, with a vcf of 0.9656.
   The temperature is `refused`, but the vcf is put in, and "Our 727.15 t becomes 720.49 t".
8. **A no-break space after a name makes it another tank,** though a plain space doesn't. With one after
   their `1S`, the customer disagrees at "a tank that we didn't gauge", whose name looks just like ours.
   In our opening readings, it's refused as "opening 1S depth is missing".
