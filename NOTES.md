# Notes

## Open questions
- **Should a condemned wheel take its neighbors with it?** We say no. It leaves the vehicle, so the
  others are matched to its replacement and not to the diameter that it would have had. Matching
  never takes a wheel below the smallest one that stays, so what forces a condemnation is always the
  wheel's own diameter and wear, against the minimum diameter. The report gives those figures.
- **What if a wheel is more worn than the table's last row?** We refuse to plan, and name the wheel.
  Guessing a cut could leave the flange unrestored, and condemning could scrap a good wheel.
- **Should wear between two rows be interpolated?** We take the next row up, which is never too
  small a cut. A depot that wants finer steps can add rows.

## Rules that must always hold
1. Every worn flange that stays on the vehicle gets at least the cut that the table asks for.
2. After the plan, every axle, every bogie and the vehicle are within their limits, counting the
   replacement wheels.
3. No wheel loses more metal than it has to.
4. No wheel goes back into service below the minimum diameter.
5. A wheel is condemned only if no plan could keep it, and a condemned wheel is never cut.
6. Every wheel is in the report, and the reason beside it is true.
7. Files with a mistake in them give an error, and never a plan.
