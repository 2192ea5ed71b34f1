# Reviews

## 2027-01-06, at 04e0e77
**No bug found.**

### What was tried
All of this ran through the built program.
- 12,000 random vehicles against a separate brute-force planner, comparing the rows, the reasons, and
  the totals of cuts, changes and metal. They had skims, up to 12 spares, many ties, shuffled rows,
  limits of 0, a wider limit that's tighter, and wear beyond the table. All agreed, and the 24 given
  cases pass.
- Skims that end on the minimum and 0.01 below it, about 30 odd spellings of a skim, odd and repeated
  headings, the largest sizes, a byte-order mark, CR LF, UTF-16, and control characters in names.
- Each file cut short at every byte, the same content twice, a link, a pipe, a folder, the report fed
  back in, and a full or closed output.
- 1,226 mixes of six axles and 200 spares, of which the slowest took 0.6 s. 10,000 wheels took 0.4 s.

### For the owner to decide
Each of these exits with 0 and no warning, and could hurt. The worst is first. They use the files in
examples/, with both recommended settings. Only 3 and 4 aren't yet in README.md or NOTES.md.

1. **A skim under a near heading is dropped.** Give B 2 right 1.5 under `skim (mm)`, and it "needs no
   cut", so the flat goes back into service. `skims` is ignored too. In the stock, a spare that needs
   3 is fitted with a cut of 0.50. The report has no skim column, so none of its figures looks wrong.
   Should a heading that contains "skim" be refused?
2. **A file that's cut short can lose its last skim.** `B,2,right,854,0.9,1.5`, cut after its last
   comma, has a blank skim, and the wheel "needs no cut". Should the last row have to end its line?
3. **Spares can drop out of the stock unseen.** Add a `note` column to spares.csv, with a ditto mark
   (`"`) on W17 right and W22 right. CSV reads all between them as one cell, so W22 is gone. W31 is
   fitted, and the healthy axle B 1 loses 12.00 and 8.50 in place of 3.00 and 0.00. A stock that's cut
   short after W17 cuts 81.50 in all, in place of 42.00. `layout` catches this in the measurements,
   but nothing does in the stock. Should the report say how many spares were read?
4. **A decimal comma can turn wear into a skim.** If `skim` is the last column and its blank cell is
   left off, `B,1,right,857.5,2,5` is wear of 2 and a skim of 5. The wheel loses 5.00, where wear of
   2.5 needs 6.50. Without the column, that row has too many cells.
5. **A slipped point can condemn a good wheel.** A skim of 150 for 1.50 condemns B 2 right, and wear
   of 40 for 0.40 condemns A 2 right. The report does show the figure. Should a skim have a range?
6. **The range doesn't check the replacement diameter.** 9200 for 920 plans a cut of 8345.00.

The gaps that the owner has already accepted behave as described. `change costs 0.01` renewed four
axles to save 0.08 mm, and the last `--rules` wins. A believable wrong figure, a flat's depth given as
its skim, swapped axles, and two vehicles under a `car` heading all get a plan.

### What README.md calls proved
Each statement was read against its claims. None is false, but two could mislead:
- The command's claims don't say that it ever succeeds. In a copy that refused every vehicle with
  eight wheels, they were all still proved. So it's only tested that good files get a report.
- "Changing this axle costs less than keeping it" holds with the other axles' wheelsets as planned.
  With axles of 860 and 880 in a bogie, a spare of each size and `change costs 10`, changing either
  costs the same, and the one that's later in the file gets that reason.

## 2027-01-06, at 601af77
**No bug found.** This review looked where the one above didn't.

### What was tried
All of this ran through the built program.
- The choice from large stocks, where the last tie rule isn't proved. 5,206 vehicles of four to six
  axles, with 30 to 200 spares, many ties and shuffled rows, got the same wheelsets and cost as from
  a separate exact search. 1,336 had six axles and 200 spares. Another 458 were too slow for that
  search, and weren't tried.
- A search that kept changing the stock, layout and limits to make planning slower. The slowest of
  3,276 runs took 0.8 s. A wear table of 20,000 rows, with 200 spares, took 0.3 s.
- All 127 mixes of seven kinds of mistake. Each gave the one that NOTES.md puts first, with its exit
  code and no plan.
- Mistyped and damaged rules, wrong and swapped arguments, accented and look-alike names, notes of
  several lines, extra columns among the needed ones, and one file as both measurements and stock.

### For the owner to decide
Each of these exits with 0 and no warning, and could hurt. The worst is first. They use the files in
examples/, with both recommended settings.

1. **Ditto marks can give a spare another spare's figures.** This is worse than 3 above, where spares
   only drop out. It happens if the notes come before the sizes, as in this stock:

   ```text
   wheelset,side,note,diameter,wear
   W1,left,ok,856,0
   W1,right,",862,0
   W2,left,ok,856,0
   W2,right,",856,0
   ```

   W1 is fitted, and its right wheel is shown as 856.00 and "needs no cut". It measured 862, so the
   axle would run 6 mm apart against a limit of 1. With `ok` for each mark, W2 is fitted. It isn't
   counted as a bug only because the file is valid CSV, with one note of three lines. Should a cell
   that has a line break be refused?
2. **A slip in the wear table's last row isn't caught,** since no later row contradicts it. With
   `wear 60` for `wear 6`, wear of 9 on A 1 left gets 14.00 and "restores its flange", where it should
   stop the plan. Nothing in the report shows the slip. `loses 140` for 14 condemns A 1 left.
3. **A wrong minimum may not show in the report.** With 804 for 840, B 2 left is turned to 839.00 and
   goes back into service. README.md says to check the report's figures, but the minimum is printed
   only beside a condemned wheel. Should the report list the rules that it used? That would show 2 too.
4. **A spare that's marked as gone is still fitted.** W22 is chosen with `#` before its rows, as in
   the rules, or with `fitted` in a `status` column. It's chosen for B 2 even if a `wheelset` column in
   the measurements says that it's on B 1. README.md does say to take a fitted spare off the stock.
5. **A decimal comma can slip through under any extra last column,** and not only `skim` as in 4
   above. With `note` last and its blank cell left off, `B,1,right,857,5,0.3` has wear of 5. That
   healthy wheel loses 14.00, and its partner 17.00 in place of 3.00.
6. **Rules that are cut short can still give a plan.** Cut inside `wear 3 loses 6.5`, they give wear
   of 2.5 a cut of 6.00, if no wheel has more than 3. A last line of `change costs 40`, cut to 4,
   changes all four wheelsets in place of one. README.md warns of this only with an example of wear.
