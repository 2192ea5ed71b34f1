// The depot's rules, which are the same for every vehicle of a class.
import ./length { Length }
import ./matching { Limits }
import ./wear
import ./wheel { Wheel, axle_counts }

// Each bogie's count of axles, in any order.
pub type Layout = List<Int> where it.size > 0 and it.all(axles => axles >= 1)

pub data Rules {
  minimum: Length,      // the smallest diameter that may go back into service
  replacement: Length,  // the diameter of a replacement wheel, before it's turned
  limits: Limits,
  wear_table: List<wear.Row>,
  layout: Layout? = none,
} where replacement >= minimum

// The vehicle has a bogie for each of the layout's counts, and no others.
pub spec fn fits_layout(rules: Rules, wheels: [Wheel]) -> Bool {
  layout = rules.layout else return true
  is_permutation(axle_counts(wheels).values(), layout)
}
