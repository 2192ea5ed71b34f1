# Notes

## Open questions
None.

## Rules that must always hold
1. Every worn flange that ends up on the vehicle, a spare's too, gets at least the cut that the
   table asks for.
2. After the plan, every axle, every bogie and the vehicle are within their limits, counting the
   replacement wheels.
3. No wheel loses more metal than it has to, given the wheels that end up on the vehicle.
4. No wheel goes back into service below the minimum diameter.
5. A wheel is condemned only if no plan could keep it, and a wheel that leaves is never cut.
6. Every wheel is in the report, and the reason beside it is true.
7. Files with a mistake in them give an error, and never a plan.
8. There's a plan only if the file names at most one vehicle, and fits the layout and the range that
   the rules give.
9. Those checks never refuse a file that fits, and never change its plan.
10. With `--spares`, no allowed choice of wheelsets costs less than the plan's.
11. With `--spares`, wheelsets are changed whole, and no spare is fitted twice.
12. Every wheel that ends up on the vehicle, a spare's too, is cut by at least its skim.
13. A skim that's no larger than what its wheel's flange needs changes nothing in the report.
14. Ditto marks never hide a row, or give a wheel another's figures.
15. The rules that a report lists are the ones that its plan used.

## Other rules
- A condemned wheel doesn't condemn its neighbors. It leaves the vehicle, so they're matched to
  its replacement. What forces a condemnation is always the wheel's own diameter, wear and skim.
- A skim that would leave a wheel below the minimum condemns it, and keeps a spare from being
  fitted. The reason names the tread if the skim is the larger, even if the flange alone would
  condemn the wheel. One that's already below the minimum is only said to be that.
- Wear between two rows takes the next row up. A depot that wants finer steps can add rows.
- Wear beyond the table condemns a wheel that's scrap anyway, which is one that its skim or the last
  row's cut would leave below the minimum. Otherwise it stops the plan, however large the skim, with
  an error that names the wheel, unless the wheel leaves with a condemned partner. If such wear is
  what condemns a wheel, the report says so, in case it's a typo. It names the tread instead if the
  skim is larger than the last row's cut.
- There's no largest cut, and no largest skim.
- A flange with no wear costs nothing. To leave slight wear alone too, add a row that loses 0.
- Lines in the rules may come in any order. A repeated setting, a table in which more wear costs
  less, and two different losses for the same wear are all errors.
- The replacement diameter is needed even if nothing is condemned, and can't be below the minimum.
  There's one size, in any quantity. If it's smaller than its neighbors, it forces cuts on them.
- A `diameter range` has to include the minimum, and then the replacement diameter. A replacement
  that's below the minimum is reported as that, before either.
- Without `--spares`, a wheel is condemned and replaced alone, and its partner on the axle stays.
  `change costs` is then checked, but has no effect.
- `change costs 0` is allowed. An axle is then changed if that saves any metal at all.
- A spare that can't be fitted isn't a mistake, and isn't named. It counts toward the 200.
- A row of the stock whose first cell begins with `#`, after any spaces and invisible characters, is
  an error. That's checked just after ditto marks, and so before the count of cells. The stock's
  header, its other cells and the measurements may use `#`.
- A `vehicle` column in the stock is ignored like any other, so spares may come from many vehicles.
- A wheel exactly on the minimum, or a difference exactly on a limit, is allowed.
- All three limits apply to two wheels on an axle, so a wider scope's limit wins if it's tighter.
- If reasons tie, the wheel's own flange comes first, then its tread, then the neighbor that's
  earliest in the file, and then the narrowest scope that holds both.
- Lines end with LF or CR LF. A lone CR between two lines is an error, in any file. So is any
  other kind of line break in the rules, such as a form feed or U+2028.
- A cell or a heading that holds a comma and any of those line breaks is an error, at the line where
  its row starts. It comes before the row's other mistakes, except broken CSV.
- A blank heading that holds a line break is an error too, unless it's the last. Otherwise ditto
  marks that end the header and start the next row would turn that row into headings. So is such a
  cell in a row whose cells hold as many commas as the header has between its columns. That's checked
  just after the count of cells.
- A third decimal place is an error even if it's 0, since 1.170 may mean 1,170. So is an exponent.
- Columns may come in any order, and extra ones are ignored. So are case and surrounding spaces, in
  headings, names and sides. A side may be L or R.
- In a name, invisible and control characters are ignored, and any run of spaces counts as one. The
  report uses a name's first spelling.
- Vehicles' names are compared as bogies' are, and so are the `vehicle` and `skim` headings. The
  report doesn't show the vehicle.
- In a file with no `skim` column, a heading that contains "skim" is an error, whatever its case and
  invisible characters. The first one is quoted. A missing or repeated column is reported before it.
- An axle's name is local to its bogie. Names aren't numbers, so bogies 1 and 01 are different.
- The totals count the wheels that were measured, so a replacement's cut isn't among those "to cut".
  The metal that's cut has no mark for thousands, and leaves out what `change costs` adds.
- Rows of blank cells after the last wheel are skipped, however many cells they have. One before a
  wheel is an error, but an empty line is always skipped. A cell is blank if it has only spaces and
  invisible characters.
- The report lists the wheels in the file's order. Only the first mistake in the files is reported,
  and the rules are checked before the measurements. A mistake in a row, such as a diameter outside
  the range or a wheel with no partner, comes before a wrong layout. Then come a stock that can't be
  read, a mistake in the stock, too many axles, and wear beyond the table. Too many spares is a
  mistake in the row that names the 201st.
- If `--rules` or `--spares` is given more than once, the last one wins.
