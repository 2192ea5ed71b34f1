# Notes

## Open questions
None.

## Rules that must always hold
1. Every wheel that ends up on the vehicle, a spare's too, is cut by at least what the table asks
   for its flange, and by at least its skim.
2. After the plan, every axle, every bogie and the vehicle are within their limits, and no wheel is
   below the minimum diameter. That includes the replacement wheels.
3. No wheel loses more metal than it has to, given the wheels that end up on the vehicle.
4. A wheel is condemned only if no plan could keep it, and a wheel that leaves is never cut.
5. With `--spares`, wheelsets are changed whole, no spare is fitted twice, and no allowed choice of
   wheelsets costs less than the plan's.
6. Every wheel is in the report, the reason beside it is true, and the rules that the report lists
   are the ones that its plan used.
7. A skim that's no larger than what its wheel's flange needs changes nothing in the report.
8. Files with a mistake in them give an error, and never a plan. It's a mistake to name more than
   one vehicle, or not to fit the rules' layout or range. Those three checks never refuse a file
   that fits, and never change its plan.
9. Ditto marks never hide a row, or give a wheel another's figures.

## Other rules
These are the ones that neither SPEC.md nor README.md gives.

### The plan
- A wheel exactly on the minimum, or a difference exactly on a limit, is allowed.
- All three limits apply to two wheels on an axle, so a wider scope's limit wins if it's tighter.
- There's no largest cut, and no largest skim.
- A replacement that's smaller than its neighbors forces cuts on them.
- `change costs 0` is allowed. An axle is then changed if that saves any metal at all.
- A spare that can't be fitted isn't a mistake, and isn't named. It counts toward the 200.

### The report
- A condemned wheel that's already below the minimum is only said to be that. Otherwise its reason
  names the tread if the skim is the larger, even if the flange alone would condemn the wheel.
- If wear beyond the table is what condemns a wheel, the report says so, in case it's a typo. It
  names the tread instead if the skim is larger than the last row's cut. If such wear stops the
  plan, the error names the wheel.
- The metal that's cut has no mark for thousands, and leaves out what `change costs` adds.

### The rules file
- Lines may come in any order. A repeated setting, a table in which more wear costs less, and two
  different losses for the same wear are all errors.
- The replacement diameter can't be below the minimum.
- Without `--spares`, `change costs` is checked, but has no effect.

### The measurements and the stock
- Columns may come in any order. Case and surrounding spaces are ignored in headings, names and
  sides. A side may be L or R.
- In a name, invisible and control characters are ignored, and any run of spaces counts as one. That
  goes for vehicles' names too, for the `vehicle` and `skim` headings, and for a heading that only
  contains "skim". The report uses a name's first spelling.
- An axle's name is local to its bogie. Names aren't numbers, so bogies 1 and 01 are different.
- A cell is blank if it has only spaces and invisible characters. Blank rows at the end may have any
  number of cells. One before a wheel is an error, but an empty line is always skipped.
- Spaces and invisible characters don't hide the `#` of a comment in the stock, or stop a cell from
  being only a line break. Any other `#` in these two files is ordinary text.
- The error for a missing column gives the header's line in the stock, and no line in the
  measurements.

### Any file
- Lines end with LF or CR LF. A lone CR between two lines is an error. So is any other kind of line
  break in the rules, such as a form feed or U+2028. In the checks for ditto marks, all of those
  count as line breaks.
- A third decimal place is an error even if it's 0, since 1.170 may mean 1,170. So is an exponent.
- If `--rules` or `--spares` is given more than once, the last one wins.

### Which mistake is reported
- Only the first mistake is reported. The rules come first, and then a mistake in a row of the
  measurements, such as a diameter outside the range or a wheel with no partner. Then come a wrong
  layout, a stock that can't be read, a mistake in the stock, too many axles, and wear beyond the
  table.
- In the rules, a replacement that's below the minimum comes before a range that leaves out the
  minimum, and that before a range that leaves out the replacement.
- A cell or a heading that holds a line break and a comma is reported at the line where its row
  starts. It comes before the row's other mistakes, except broken CSV.
- In a header, a missing or repeated column comes before a heading that only contains "skim". The
  first such heading is quoted.
- In a row, a comment in the stock comes before a wrong count of cells, and that before a cell
  that's only a line break. Too many spares is a mistake in the row that names the 201st.
