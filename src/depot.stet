// The depot's rules, which are the same for every vehicle of a class.
import ./input { Mistake }
import ./length { Length }
import ./matching { Limits }
import ./wear
import ./wheel { Figures, Wheel, axle_counts }

// Each bogie's count of axles, in any order.
pub type Layout = List<Int> where it.size > 0 and it.all(axles => axles >= 1)

// The diameters that a wheel could believably measure, including both ends.
pub data DiameterRange { low: Length, high: Length }

pub DiameterRange is Shown {
  fn text(self) -> Text { "{@low} to {@high}" }
}

pub fn DiameterRange.includes(self, diameter: Length) -> Bool { @low <= diameter <= @high }

pub data Rules {
  minimum: Length,      // the smallest diameter that may go back into service
  replacement: Length,  // the diameter of a replacement wheel, before it's turned
  limits: Limits,
  wear_table: List<wear.Row>,
  layout: Layout? = none,
  diameter_range: DiameterRange? = none,
  change_cost: Length? = none,  // the metal that changing a wheelset must save to be worth the work
} where replacement >= minimum

// Whether the wear table has a cut for this much wear.
pub fn Rules.covers(self, flange_wear: Length) -> Bool {
  wear.diameter_lost(@wear_table, flange_wear) is not none
}

// For wear beyond the table, this is the least that the loss could be.
pub fn Rules.flange_loss(self, flange_wear: Length) -> Length {
  claim match wear.diameter_lost(@wear_table, flange_wear) {
    some(listed) => result == listed
    none => every row in @wear_table { row.loss <= result }
      and (result == 0 or any row in @wear_table { row.loss == result })
  }

  wear.diameter_lost(@wear_table, flange_wear) else wear.largest_loss(@wear_table)
}

// What a wheel loses before it's matched. One cut both restores its flange and clears its tread.
pub fn Rules.own_cut(self, figures: Figures) -> Length {
  max(@flange_loss(figures.wear), figures.skim)
}

// Returns a wheel's diameter after its own cut, or none if that would condemn it.
pub fn Rules.restored(self, figures: Figures) -> Length? {
  remaining = figures.diameter - @own_cut(figures)
  if remaining < @minimum { none } else { remaining }
}

// A mistyped diameter would get a huge cut, force cuts on the rest, or condemn a good wheel.
pub fn check_diameter(diameter: Length, range: DiameterRange?, line: Int) {
  claim fails == (range is some(ends) and not (ends.low <= diameter <= ends.high))

  if range is some(ends) and not ends.includes(diameter) {
    fail Mistake { line, message: "the diameter {diameter} is outside the range {ends}" }
  }
}

pub data WrongLayout { expected: Layout, found: Map<Text, Int> }

pub WrongLayout is Shown {
  fn text(self) -> Text {
    expected = @expected.map(axles => "{axles}").join(" ")
    found = @found.map((bogie, axles) => "bogie {bogie} with {axles.with_noun("axle", "axles")}")
    "expected the layout {expected}, but found {found.join(", ")}"
  }
}

// An axle that's missing, or is under the wrong bogie, would escape the limits that it should keep.
pub fn Rules.check_layout(self, wheels: [Wheel]) {
  claim terminates
  claim fails == not fits_layout(self, wheels)

  expected = @layout else return
  found = axle_counts(wheels)
  if found.values().sorted() != expected.sorted() { fail WrongLayout { expected, found } }
}

// The vehicle has a bogie for each of the layout's counts, and no others.
pub spec fn fits_layout(rules: Rules, wheels: [Wheel]) -> Bool {
  layout = rules.layout else return true
  is_permutation(axle_counts(wheels).values(), layout)
}

// Clearing this wheel's tread or restoring its flange would leave it below the minimum. Wear beyond
// the table is taken to cost no less than any row.
pub spec fn is_scrap(rules: Rules, wheel: Wheel) -> Bool {
  figures = wheel.figures
  if figures.diameter - figures.skim < rules.minimum { return true }
  match wear.diameter_lost(rules.wear_table, figures.wear) {
    some(loss) => figures.diameter - loss < rules.minimum
    none => figures.diameter < rules.minimum
      or any row in rules.wear_table { figures.diameter - row.loss < rules.minimum }
  }
}

pub spec fn fits_range(range: DiameterRange?, wheels: [Wheel]) -> Bool {
  ends = range else return true
  every wheel in wheels { ends.low <= wheel.figures.diameter <= ends.high }
}
