# Wheel reprofiling planner

`reprofile` is a command for a rail depot's planner, who runs it before sending a vehicle to the
lathe. It plans the smallest cuts that restore the vehicle's worn wheels and keep their diameters
matched. It prints each wheel's cut, its final diameter and the reason.

A train wheel runs on its **tread**, and has a **flange**, which is the lip that keeps it on the
track. Restoring a worn flange means cutting the whole wheel smaller, which is called turning it. An
axle with its two wheels is a **wheelset**, and a **bogie** is a frame that holds several axles
under the vehicle. Diameters may differ only so much on one axle, in one bogie and across the
vehicle, so cutting one wheel can force cuts on its healthy neighbors. A wheel that would end up
below the minimum diameter is **condemned**, which means that it's marked for replacement.

## Planning a vehicle
You need a file of your depot's rules, and a file of the vehicle's measurements. To build the
command and try it on the examples, run these lines from the top of the project:

    stet build -o tmp/reprofile
    tmp/reprofile examples/coach.csv --rules examples/depot.rules

```text
Bogie  Axle  Side        Diameter  Wear    Cut   Final  Reason
A      1     left          860.00  5.20  14.00  846.00  restores its flange
A      1     right         860.50  0.80  13.50  847.00  axle limit: 1.00 above bogie A axle 1 left
A      2     left          858.00  1.60   7.00  851.00  bogie limit: 5.00 above bogie A axle 1 left (its flange needs 4.00)
A      2     right         850.50  0.40   0.00  850.50  needs no cut
B      1     left          861.00  0.50   3.00  858.00  vehicle limit: 12.00 above bogie A axle 1 left
B      1     right         857.50  0.30   0.00  857.50  needs no cut
B      2     left          853.00  5.50      -       -  CONDEMNED: its flange needs 14.00, which would take it below the minimum diameter of 840.00
B      2     left (new)    920.00     -  65.00  855.00  axle limit: 1.00 above bogie B axle 2 right
B      2     right         854.00  0.90   0.00  854.00  needs no cut

8 wheels on 4 axles in 2 bogies: 4 to cut, 3 to leave, 1 condemned.
Sizes are in mm. A cut is what comes off the diameter, so its depth is half that.

Rules used: minimum diameter 840.00, replacement diameter 920.00, axle limit 1.00, bogie limit 5.00, vehicle limit 12.00.
Wear table: 1.00 loses 0.00, 2.00 loses 4.00, 3.00 loses 6.50, 4.00 loses 9.00, 6.00 loses 14.00.
```

The wheels are in the order of the measurements. The reason in the second row says that this wheel
may end at most 1.00 mm above the wheel that's named. A condemned wheel is never cut. Its
replacement has the next row, and is turned down to match the rest like any other wheel. The line of
totals counts only the wheels that were measured.

The report ends with the rules that the plan used, so **check those for a slip.** The wear table has
the rows that you gave, in order of wear, and a repeated row once. The layout and the range aren't
listed.

In every file, sizes are in millimeters, with up to two decimal places and no mark for thousands.

### The rules
The rules need the minimum diameter, the diameter of a new replacement wheel, all three limits, and
at least one `wear` row. A `#` starts a comment. This is examples/depot.rules:

```text
# Made-up figures, in millimeters. Use your own fleet's.
minimum diameter      840
replacement diameter  920

# What a whole vehicle looks like
layout 2 2
diameter range 800 to 925

# The largest differences in diameter
axle limit     1
bogie limit    5
vehicle limit  12

# Flange wear up to the first figure takes the second off the diameter.
wear 1  loses 0
wear 2  loses 4
wear 3  loses 6.5
wear 4  loses 9
wear 6  loses 14
```

The `wear` rows are the wear table. Wear between two rows takes the next row up, so add rows if you
want finer steps. A flange with no wear costs nothing, and a row that loses 0 leaves slight wear
alone too. Wear beyond the last row is an error, unless that row's cut or the wheel's skim (see
below) would already condemn the wheel.

The `layout` and the `diameter range` are optional, but **we recommend both.** Without one, its
check isn't made.
- `layout` gives each bogie's count of axles, in any order, and a vehicle with other counts is
  refused. That catches an axle that's left out, or is listed under a misspelled bogie.
- `diameter range` refuses a measured diameter outside it, such as 8600 or 86 for 860. Its ends are
  allowed, and it has to include both the minimum and the replacement diameter. Start it below the
  minimum, so that a wheel that has worn too small is condemned and not refused.

### The measurements
The measurements are CSV, with a row for each wheel of one vehicle. Every axle needs a left and a
right wheel. A bogie may have any number of axles, and you choose the names. Extra columns are
ignored, and rows of blank cells after the last wheel are skipped.

```text
bogie,axle,side,diameter,wear
A,1,left,860,5.2
A,1,right,860.5,0.8
```

A `vehicle` column is optional. If there's one, its cells that aren't blank must all name the same
vehicle.

A `skim` column is optional too, and is for a wheel that has slid and got a flat spot on its tread.
The **skim** is the millimeters that must come off the wheel's diameter to clear that, which is
**twice the flat's depth**. So a flat that's 0.75 deep has a skim of 1.5. A blank cell means 0. If
there's no `skim` column, any heading that contains "skim", such as `Skim (mm)`, is refused. Beside
a real one, others such as `last skimmed` are ignored.

```text
bogie,axle,side,diameter,wear,skim
A,1,left,860,0,1.5
A,1,right,860,0,
```

One cut does both jobs, so a wheel loses its skim or what its flange needs, whichever is larger, and
then whatever matching takes. Where the skim is the larger, the reason is `clears its tread`, or if
a limit takes more, it ends like `(its tread needs 1.50)`. A skim that would take a wheel below the
minimum condemns it.

### Exit codes
The command exits with 0 for a plan, even one that condemns wheels. It exits with 1 for a mistake in
a file, 2 for a wrong option or a file that can't be read as UTF-8 text, and 3 if the plan couldn't
be written. A closed pipe ends it quietly with 141.

## Changing whole wheelsets
Ordinarily a condemned wheel is replaced alone, by a new one, and those never run out. If you give
the depot's stock of spare wheelsets with `--spares`, its axle is changed whole instead, for a spare
or a new wheelset. The other wheel on that axle, its **partner**, is then removed with it.

    tmp/reprofile examples/coach.csv --rules examples/depot.rules --spares examples/spares.csv

```text
Bogie  Axle  Side               Diameter  Wear    Cut   Final  Reason
A      1     left                 860.00  5.20  14.00  846.00  restores its flange
A      1     right                860.50  0.80  13.50  847.00  axle limit: 1.00 above bogie A axle 1 left
A      2     left                 858.00  1.60   7.00  851.00  bogie limit: 5.00 above bogie A axle 1 left (its flange needs 4.00)
A      2     right                850.50  0.40   0.00  850.50  needs no cut
B      1     left                 861.00  0.50   3.00  858.00  vehicle limit: 12.00 above bogie A axle 1 left
B      1     right                857.50  0.30   0.00  857.50  needs no cut
B      2     left                 853.00  5.50      -       -  CONDEMNED: its flange needs 14.00, which would take it below the minimum diameter of 840.00
B      2     left (spare W22)     860.00  1.50   4.00  856.00  restores its flange
B      2     right                854.00  0.90      -       -  REMOVED: its partner is condemned
B      2     right (spare W22)    857.50  0.20   0.50  857.00  axle limit: 1.00 above spare W22 left

8 wheels on 4 axles in 2 bogies: 4 to cut, 2 to leave, 1 condemned, 1 removed.
Wheelsets changed: 1. Metal cut: 42.00, of which 20.00 is for matching.
Sizes are in mm. A cut is what comes off the diameter, so its depth is half that.

Rules used: minimum diameter 840.00, replacement diameter 920.00, axle limit 1.00, bogie limit 5.00, vehicle limit 12.00.
Wear table: 1.00 loses 0.00, 2.00 loses 4.00, 3.00 loses 6.50, 4.00 loses 9.00, 6.00 loses 14.00.
Spares read: 3.
```

The metal in the totals includes what's cut from the wheelsets that are fitted. `Spares read` counts
all the stock's wheelsets, including those that can't be fitted, so a stock that's cut short shows
there.

With `--spares`, more than six axles or 200 spares is refused, with exit code 1.

### The stock
The stock is CSV, with a row for each wheel. Every wheelset needs a left and a right wheel. It's
read as the measurements are, with the range and the optional `skim`, and any other column is
ignored. This is examples/spares.csv:

```text
wheelset,side,diameter,wear
W17,left,880,0
W17,right,880,0
W22,left,860,1.5
W22,right,857.5,0.2
W31,left,844,0
W31,right,844,0
```

A header alone is an empty stock. The stock can't have comments, so a row below the header whose
first cell begins with `#` is refused. To take a spare off, delete its rows.

### How wheelsets are chosen
Spares are fitted the way round that they're listed, and turned like any other wheels. One with a
wheel that would be condemned, or has wear beyond the table, is never fitted. New wheelsets, with
both wheels at the replacement diameter, never run out. A condemned wheel's partner leaves too, so
its wear may be beyond the table.

Other axles are changed only if the rules have a line such as `change costs 40`, which is the
millimeters that a change must save to be worth the work. A plan's cost is its metal cut for
matching, plus that figure for each axle changed. Metal cut for matching is each cut less that
wheel's skim or what its flange needs, whichever is larger. The plan is the cheapest for the whole
vehicle. If plans tie, it has the fewest changes. Then each axle, in the order of the measurements,
prefers to be kept, then the earliest spare, and then a new wheelset.

If `change costs` is set, it ends the report's line of rules, as in `change costs 40.00`.

**Don't set `change costs` too low.** A new wheelset costs the same as a spare, and new ones all
match each other. So a very small `change costs` can renew every axle to save a little metal.

## Ditto marks and line breaks in CSV
Don't use ditto marks (`"`) in the measurements or the stock, since CSV takes all that's between two
of them for one cell. Any cell or heading that holds both a line break and a comma is refused. A
note may have one or the other. But a cell before the last that's only a line break is refused in
the header, and in a row whose other cells hold enough commas to make a second row.

## What still can't be caught
Even with a layout and a range, these mistakes can give a wrong plan, so check the report's figures
before you cut:
- A wrong figure that's believable, such as 868 for 886, or 0.5 of wear for 5.0.
- A flat's depth given as its skim, or skims under a heading that doesn't contain "skim", such as
  `flat`. That column is ignored like any extra one, and so is a `skim mm` beside a real `skim`.
- A file that's cut short inside its last figure, so that wear of 5.5 is read as 5.
- A last skim that's been cut off. If the file ends just after its comma, it's blank, which means 0.
- A decimal comma in a row that's also a cell short. With a blank `skim` left off the end, wear of
  `2,5` is read as wear of 2 and a skim of 5.
- Wheels or axles that are mixed up in a way that still fits the layout, such as two axles swapped
  between bogies, or left swapped with right.
- The wrong vehicle's measurements. So too for rows from two vehicles that together fit the layout,
  unless a column headed `vehicle` names them both.
- A stock that's out of date. The command never changes it, so take a spare off it once it's fitted.
- A spare that's marked as gone in another column, such as `status`. That column is ignored, so the
  spare may still be fitted.

## Speed
The time grows with the square of the number of wheels, and is under a second for 10,000. Choosing
for six axles from 200 spares took under a second on every stock that we tried.

## What's proved
The compiler proves each of these statements for every input, from claims that are written beside
the code. None of them rests on the program checking its own answer at run time. They're about the
rules, wheels and spares as the program has read them.

### The plan
These claims are in src/planner.stet and src/wear.stet.
- Planning always finishes, and gives a plan for every wheel, except in two cases. One is a stock
  used with more than six axles. The other is wear beyond the table, on a wheel that isn't condemned
  and isn't leaving with a condemned partner.
- Each wheel that stays, and each spare that's fitted, is cut by at least what the table gives for
  its wear, and by at least its skim.
- The final diameters keep every axle, bogie and vehicle limit, and none is below the minimum. That
  includes the replacements.
- No other way of turning those wheels that restores the flanges, clears the treads and keeps the
  limits leaves any wheel larger. A vehicle with no wear and no skims, that's within its limits and
  has no wheel below the minimum, is left alone.
- A wheel is condemned exactly when restoring its own flange or clearing its own tread would leave
  it below the minimum. Wear beyond the table is taken to cost no less than any row.
- If a wheel loses any metal for matching, its reason names a limit and a neighbor. It ends exactly
  that limit above that neighbor, which itself loses nothing for matching.
- If reasons tie, the wheel's own flange is given, then its tread, and then the neighbor that's
  earliest in the file. If limits tie, the axle's is given, then the bogie's, and then the
  vehicle's.

### The choice of wheelsets
These claims are in src/planner.stet and src/wheelsets.stet.
- Without a stock, only condemned wheels leave, and their replacements are new.
- With one, wheelsets are changed whole, and no spare is fitted twice. An axle with a condemned
  wheel is always changed, and any other only if the rules have `change costs`.
- A spare that's fitted has the stock's figures for each side, and neither of its wheels would be
  condemned or has wear beyond the table.
- No allowed choice of wheelsets, however it's turned, costs less than the plan's. None that costs
  the same has fewer changes.

### The report
These claims are in src/report.stet and src/wear.stet.
- Its table has a row for every wheel, in order, and one for each replacement. Each row has the
  plan's figures, and that of a wheel that leaves has no cut.
- The words in the Reason column are true, apart from one reason that's listed as only tested. For
  instance, "already below" is said only of a wheel that measured below the minimum, and "needs no
  cut" only beside a cut of 0. A wheel that's removed is said to have a condemned partner exactly
  when it has one.
- A skim that's no larger than what its wheel's flange needs, on the vehicle or in the stock,
  changes no byte of the report, nor whether there's a plan. For wear beyond the table, that covers
  skims up to the table's largest cut.
- It ends with a listing that's made from the same rules and stock as its plan.
- The wear table, once it's put in order for that listing, has each of your rows once and no others.
  It gives the same cut as the plan's table for any wear.

### The files
These claims are in src/rules_file.stet, src/wheels_file.stet and src/spares_file.stet.
- Reading their text always finishes.
- A wear table that's accepted has a row, and in it no wear costs nothing, the same wear costs the
  same, and more wear never costs less.
- A diameter range that's accepted includes the minimum and the replacement diameter.
- A vehicle that's accepted has an axle, and each axle has exactly one wheel on each side.
- A stock that's accepted has every diameter in the range.

### The layout and the range
These claims are in src/depot.stet and src/main.stet.
- A vehicle is planned only if its bogies have the layout's counts of axles, in some order, and
  every measured diameter is in the range.
- The layout's check never refuses a vehicle that fits, and the range's never refuses a diameter
  that's in it.

### The command
These claims are in src/main.stet.
- No input crashes it, as long as memory lasts.
- Apart from its help, it prints nothing to standard output until all the files have been accepted
  and planned. A run that then succeeds has printed exactly the report of that plan.
- If a file is refused or the plan can't be written, the exit code isn't 0.

## What's only tested
Nothing in this list is proved.

- **Reading the files.** It's only tested that the rules, wheels and spares that are read are what
  your files say, with no row or skim left out. The same goes for accepting a good file, and for
  taking spellings such as A and a as one name.
- **Refusing mistakes.** The refusals that aren't listed as proved are only tested. Those include a
  file that names two vehicles, a spare with a wheel that's missing or repeated, a skim that isn't a
  size or is under a near heading, and a comment in the stock. So is which mistake is reported
  first.
- **Ditto marks.** It's only tested that they never hide a row, or give a wheel another's figures.
- **The layout and the range.** It's only tested that a file that fits has the same report with
  these settings as without them.
- **Ties.** It's only tested which plan is taken when two have the same cost and the same number of
  changes.
- **One reason.** "Changing this axle costs less than keeping it" has no proof of its own. It
  follows from what's proved of the choice, if the other axles have the wheelsets that the plan
  gives them. Changing another axle instead may cost the same.
- **The rest of the report.** The totals below the table, including the metal cut, are only tested.
  So are the headings, the lining up of the columns, and how a size or a neighbor's name is written
  out. It's also only tested that the listing's words have each figure in its place, and leave none
  out.
- **The command.** It's only tested that good files get a report and an exit code of 0. So are the
  other exit codes' values, the error messages, and which argument names which file.

The tests compare every byte of the report with a slow model's (src/model.tests), on generated
vehicles, limits and wear tables, in hundredths of a millimeter. They do the same for plans and
refusals with generated layouts, ranges, vehicle columns and skims, and with stocks of up to three
spares, for which the model tries every choice. The search alone is compared with every choice from
larger stocks. They plan again from just the rules that a report lists, and feed the command damaged
files.

To check it all, run `stet prove --thorough` and then `stet test --thorough --scripts`. Each
module's tests are beside it in src/, and those of the whole command are in src/main.tests and
src/command/.
