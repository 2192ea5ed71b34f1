// The depot's rules, which are the same for every vehicle of a class.
import ./length { Length }
import ./matching { Limits }
import ./wear

// Each bogie's count of axles, in any order.
pub type Layout = List<Int> where it.size > 0 and it.all(axles => axles >= 1)

pub data Rules {
  minimum: Length,      // the smallest diameter that may go back into service
  replacement: Length,  // the diameter of a replacement wheel, before it's turned
  limits: Limits,
  wear_table: List<wear.Row>,
  layout: Layout? = none,
} where replacement >= minimum
