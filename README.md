# Wheel reprofiling planner

`reprofile` plans the smallest lathe cuts that restore one vehicle's worn flanges and keep its wheel
diameters matched across each axle, each bogie and the vehicle. It prints each wheel's cut, its
final diameter and the reason, and condemns a wheel that would end up below the minimum.

    stet build -o tmp/reprofile
    tmp/reprofile examples/coach.csv --rules examples/depot.rules

```text
Bogie  Axle  Side        Diameter  Wear    Cut   Final  Reason
A      1     left          860.00  5.20  14.00  846.00  restores its flange
A      1     right         860.50  0.80  13.50  847.00  axle limit: 1.00 above bogie A axle 1 left
A      2     left          858.00  1.60   7.00  851.00  bogie limit: 5.00 above bogie A axle 1 left (its flange needs 4.00)
A      2     right         850.50  0.40   0.00  850.50  needs no cut
B      1     left          861.00  0.50   3.00  858.00  vehicle limit: 12.00 above bogie A axle 1 left
B      1     right         857.50  0.30   0.00  857.50  needs no cut
B      2     left          853.00  5.50      -       -  CONDEMNED: its flange needs 14.00, which would take it below the minimum diameter of 840.00
B      2     left (new)    920.00     -  65.00  855.00  axle limit: 1.00 above bogie B axle 2 right
B      2     right         854.00  0.90   0.00  854.00  needs no cut

8 wheels on 4 axles in 2 bogies: 4 to cut, 3 to leave, 1 condemned.
Sizes are in mm. A cut is what comes off the diameter, so its depth is half that.
```

The last cell of the second row says that this wheel may end at most 1.00 mm above the wheel that's
named. A condemned wheel is never cut. Its replacement has the next row, and is turned down to match
the rest like any other wheel.

## The two files
Sizes are in millimeters, with up to two decimal places.

**The measurements** are CSV, with a row for each wheel of one vehicle. Every axle needs a left and a
right wheel. A bogie may have any number of axles, and you choose the names.

```text
bogie,axle,side,diameter,wear
A,1,left,860,5.2
A,1,right,860.5,0.8
```

**The rules** need all five settings, and at least one `wear` row. Wear between two rows takes the
next row up, and wear beyond the last row is an error.

```text
# Made-up figures, in millimeters. Use your own fleet's.
minimum diameter      840
replacement diameter  920

# The largest differences in diameter
axle limit     1
bogie limit    5
vehicle limit  12

# Flange wear up to the first figure takes the second off the diameter.
wear 1  loses 0
wear 2  loses 4
wear 3  loses 6.5
wear 4  loses 9
wear 6  loses 14
```

It exits with 0 for a plan, even one that condemns wheels, 1 for a mistake in a file, 2 for a wrong
option or a file that can't be read as UTF-8 text, and 3 if the plan couldn't be written.

## What's proved, and what's only tested
Proved, for any rules and measurements once they've been read (src/planner.stet):
- Planning always finishes, without crashing. It gives a plan for every wheel, unless one has wear
  beyond the table.
- Each wheel that stays is cut by at least what the table gives for its wear.
- The final diameters keep every axle, bogie and vehicle limit, and none is below the minimum. That
  includes the replacements.
- No other way of turning those wheels that restores the flanges and keeps the limits leaves any
  wheel larger.
- A wheel is condemned exactly when restoring its own flange would leave it below the minimum.
- A wheel that loses more than its flange needs has a limit and a wheel as its reason. It ends
  exactly that limit above that wheel, which no other wheel holds down.

Only tested: reading the two files and refusing their mistakes, the wording and figures of the
printed report, and the exit codes. The tests compare the printed cuts with a slow model's on
generated vehicles, and feed the command damaged files.

The time grows with the square of the number of wheels, and is under a second for 10,000.
