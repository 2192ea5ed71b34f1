// Terms for claiming that a skim changes nothing if its flange's cut covers it. Two inputs are
// alike if they differ only in such skims.
import ./depot { Rules }
import ./length { Length }
import ./stock { Spare, SpareWheel }
import ./wheel { Wheel }

// Two skims for the same wheel are equal, or else neither is larger than what its flange needs.
pub spec fn are_like_skims(rules: Rules, flange_wear: Length, a: Length, b: Length) -> Bool {
  a == b or (a <= rules.flange_loss(flange_wear) and b <= rules.flange_loss(flange_wear))
}

pub spec fn are_like_wheels(rules: Rules, a: Wheel, b: Wheel) -> Bool {
  a == Wheel { ..b, skim: a.skim } and are_like_skims(rules, a.wear, a.skim, b.skim)
}

pub spec fn are_like_spare_wheels(rules: Rules, a: SpareWheel, b: SpareWheel) -> Bool {
  a == SpareWheel { ..b, skim: a.skim } and are_like_skims(rules, a.wear, a.skim, b.skim)
}

pub spec fn are_like_vehicles(rules: Rules, a: [Wheel], b: [Wheel]) -> Bool {
  a.size == b.size and every i in 0..a.size { are_like_wheels(rules, a[i], b[i]) }
}

pub spec fn are_like_stocks(rules: Rules, a: [Spare], b: [Spare]) -> Bool {
  a.size == b.size and every i in 0..a.size {
    a[i].name == b[i].name
      and are_like_spare_wheels(rules, a[i].left, b[i].left)
      and are_like_spare_wheels(rules, a[i].right, b[i].right)
  }
}
