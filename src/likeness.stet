// Terms for claiming that a skim changes nothing if its flange's cut covers it. Two inputs are
// alike if they differ only in such skims.
import ./depot { Rules }
import ./stock { Spare }
import ./wheel { Figures, Wheel }

// The figures are the same, or else they differ in two skims, of which neither is larger than what
// the flange needs.
pub spec fn are_like_figures(rules: Rules, a: Figures, b: Figures) -> Bool {
  loss = rules.flange_loss(a.wear)
  a == Figures { ..b, skim: a.skim } and (a.skim == b.skim or (a.skim <= loss and b.skim <= loss))
}

pub spec fn are_like_wheels(rules: Rules, a: Wheel, b: Wheel) -> Bool {
  a.position == b.position and are_like_figures(rules, a.figures, b.figures)
}

pub spec fn are_like_vehicles(rules: Rules, a: [Wheel], b: [Wheel]) -> Bool {
  a.size == b.size and every i in 0..a.size { are_like_wheels(rules, a[i], b[i]) }
}

pub spec fn are_like_stocks(rules: Rules, a: [Spare], b: [Spare]) -> Bool {
  a.size == b.size and every i in 0..a.size {
    a[i].name == b[i].name
      and are_like_figures(rules, a[i].left, b[i].left)
      and are_like_figures(rules, a[i].right, b[i].right)
  }
}
