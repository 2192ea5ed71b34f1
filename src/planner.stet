// Decides which wheels are condemned, and how much to cut from the others.
import ./depot { Rules }
import ./length { Length }
import ./matching { Cause, Slot }
import ./wear
import ./wheel { Wheel }

// A condemned wheel has no cut of its own. Its replacement may need one, to match the others.
pub type Action = keep(cut: Length) | condemn(replacement_cut: Length)

// The plan for one wheel. If it's condemned, `final_diameter` and `cause` are its replacement's.
pub data Entry {
  wheel: Wheel,
  flange_loss: Length,
  action: Action,
  final_diameter: Length,
  cause: Cause?,
}

pub data WearBeyondTable { wheel: Wheel }

pub WearBeyondTable is Shown {
  fn text(self) -> Text {
    "{@wheel.position} has {@wheel.wear} mm of flange wear, which is beyond the wear table"
  }
}

// Returns the wheel's diameter once its flange is restored, or none if that's below the minimum.
fn restored_diameter(rules: Rules, wheel: Wheel, flange_loss: Length) -> Length? {
  remaining = wheel.diameter - flange_loss
  if remaining < rules.minimum { none } else { remaining }
}

// A condemned wheel's slot goes to its replacement, so scrap never forces a cut on a good wheel.
fn slot_for(rules: Rules, wheel: Wheel, flange_loss: Length) -> Slot {
  ceiling = restored_diameter(rules, wheel, flange_loss) else rules.replacement
  Slot { position: wheel.position, ceiling }
}

fn entry_for(rules: Rules, wheel: Wheel, flange_loss: Length, matched: matching.Match) -> Entry {
  action: Action = if restored_diameter(rules, wheel, flange_loss) is none {
    :condemn(rules.replacement - matched.diameter)
  } else {
    :keep(wheel.diameter - matched.diameter)
  }

  Entry { wheel, flange_loss, action, final_diameter: matched.diameter, cause: matched.cause }
}

fn flange_losses(rules: Rules, wheels: [Wheel]) -> List<Length> {
  var losses = List<Length>()
  for wheel in wheels {
    loss = wear.diameter_lost(rules.wear_table, wheel.wear) else fail WearBeyondTable { wheel }
    losses.push(loss)
  }

  losses
}

// Returns an entry for each wheel, in the same order.
pub fn plan(rules: Rules, wheels: [Wheel]) -> List<Entry> {
  losses = flange_losses(rules, wheels)
  slots = List.filled_by(wheels.size, i => slot_for(rules, wheels[i], losses[i]))
  matches = matching.match_all(rules.limits, slots)
  List.filled_by(wheels.size, i => entry_for(rules, wheels[i], losses[i], matches[i]))
}
