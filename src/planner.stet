// Decides which wheels are condemned, and how much to cut from the others.
import ./depot { Rules }
import ./length { Length, Millimeters }
import ./matching { Cause, Slot, Scope, is_allowed, is_at_limit, wins_tie }
import ./wear
import ./wheel { Wheel }

// A condemned wheel has no cut of its own. Its replacement may need one, to match the others.
pub type Action = keep(cut: Length) | condemn(replacement_cut: Length)

// The plan for one wheel. If it's condemned, `final_diameter` and `cause` are its replacement's.
pub data Entry {
  wheel: Wheel,
  flange_loss: Length,  // for wear beyond the table, the least that it could be
  action: Action,
  final_diameter: Length,
  cause: Cause?,
}

pub data WearBeyondTable { wheel: Wheel }

pub WearBeyondTable is Shown {
  fn text(self) -> Text {
    "{@wheel.position} has {@wheel.wear} mm of flange wear, which is beyond the wear table"
  }
}

// Returns the wheel's diameter once its flange is restored, or none if that's below the minimum.
fn restored_diameter(rules: Rules, wheel: Wheel, flange_loss: Length) -> Length? {
  remaining = wheel.diameter - flange_loss
  if remaining < rules.minimum { none } else { remaining }
}

// A condemned wheel's slot goes to its replacement, so scrap never forces a cut on a good wheel.
fn slot_for(rules: Rules, wheel: Wheel, flange_loss: Length) -> Slot {
  ceiling = restored_diameter(rules, wheel, flange_loss) else rules.replacement
  Slot { position: wheel.position, ceiling }
}

fn entry_for(rules: Rules, wheel: Wheel, flange_loss: Length, matched: matching.Match) -> Entry {
  action: Action = if restored_diameter(rules, wheel, flange_loss) is none {
    :condemn(rules.replacement - matched.diameter)
  } else {
    :keep(wheel.diameter - matched.diameter)
  }

  Entry { wheel, flange_loss, action, final_diameter: matched.diameter, cause: matched.cause }
}

// The table has no cut for wear beyond it, but a wheel that's scrap anyway doesn't need one.
fn flange_loss_of(rules: Rules, wheel: Wheel) -> Length? {
  claim (result is none) == is_undecided(rules, wheel)
  claim if result is some(loss) { is_loss_from_table(rules, wheel, loss) }

  if wear.diameter_lost(rules.wear_table, wheel.wear) is some(loss) { return loss }
  least = wear.largest_loss(rules.wear_table)
  if restored_diameter(rules, wheel, least) is none { least } else { none }
}

fn flange_losses(rules: Rules, wheels: [Wheel]) -> List<Length> {
  claim fails == any wheel in wheels { is_undecided(rules, wheel) }
  claim if succeeds {
    result.size == wheels.size
      and every i in 0..wheels.size { is_loss_from_table(rules, wheels[i], result[i]) }
  }

  var losses = List<Length>()
  for wheel in wheels {
    losses.push(flange_loss_of(rules, wheel) else fail WearBeyondTable { wheel })
  }

  losses
}

// Returns an entry for each wheel, in the same order.
pub fn plan(rules: Rules, wheels: [Wheel]) -> List<Entry> {
  claim terminates
  claim never panics
  claim fails == any wheel in wheels { is_undecided(rules, wheel) }
  claim if succeeds {
    result.size == wheels.size and every i in 0..wheels.size { result[i].wheel == wheels[i] }
  }

  // Each flange gets the table's cut, and a wheel is condemned exactly when that's too much for it.
  claim if succeeds {
    every entry in result {
      is_loss_from_table(rules, entry.wheel, entry.flange_loss)
        and cut_adds_up(rules, entry)
        and (entry.action is :condemn(_)) == cannot_be_restored(rules, entry)
    }
  }

  // Nothing goes back into service too small, or out of match with another wheel.
  claim if succeeds {
    every entry in result { entry.final_diameter >= rules.minimum }
  }

  claim if succeeds {
    keeps_limits(rules, result, result.map(entry => entry.final_diameter))
  }

  // No other sound plan leaves any wheel larger, even at the cost of the rest.
  claim if succeeds {
    every rival: List<Length> {
      if restores_flanges(rules, result, rival) and keeps_limits(rules, result, rival) {
        every i in 0..result.size { rival[i] <= result[i].final_diameter }
      }
    }
  }

  claim if succeeds {
    every entry in result { reason_is_true(rules, result, entry) }
  }

  claim if succeeds {
    every entry in result { reason_wins_ties(rules, result, entry) }
  }

  // A vehicle that's fit to run as it is loses no metal and no wheels.
  claim if is_fit_to_run(rules, wheels) {
    succeeds and every entry in result { entry.action is :keep(0) }
  }

  losses = flange_losses(rules, wheels)
  slots = List.filled_by(wheels.size, i => slot_for(rules, wheels[i], losses[i]))
  matches = matching.match_all(rules.limits, slots)
  List.filled_by(wheels.size, i => entry_for(rules, wheels[i], losses[i], matches[i]))
}

// The terms that `plan`'s claims use.

// No row covers this wheel's wear, and neither its size nor any row shows that it's scrap.
spec fn is_undecided(rules: Rules, wheel: Wheel) -> Bool {
  wheel.wear > 0 and wheel.diameter >= rules.minimum and every row in rules.wear_table {
    row.up_to < wheel.wear and wheel.diameter - row.loss >= rules.minimum
  }
}

// The loss is the table's for this wear. If the table stops short of that, the wheel is scrap,
// since it's too small already or a row for less wear would make it so.
pub spec fn is_loss_from_table(rules: Rules, wheel: Wheel, loss: Length) -> Bool {
  if wear.diameter_lost(rules.wear_table, wheel.wear) is some(listed) { return loss == listed }
  wheel.diameter - loss < rules.minimum
    and (loss == 0 or any row in rules.wear_table { row.up_to < wheel.wear and row.loss == loss })
}

pub spec fn cannot_be_restored(rules: Rules, entry: Entry) -> Bool {
  entry.wheel.diameter - entry.flange_loss < rules.minimum
}

spec fn is_fit_to_run(rules: Rules, wheels: [Wheel]) -> Bool {
  every a in wheels {
    a.wear == 0 and a.diameter >= rules.minimum and every b in wheels {
      is_allowed(rules.limits, a.position, b.position, a.diameter - b.diameter)
    }
  }
}

// The largest that the wheel in this place can end up, whether it's the old one or a replacement.
spec fn largest_possible(rules: Rules, entry: Entry) -> Millimeters {
  match entry.action {
    :keep(_) => entry.wheel.diameter - entry.flange_loss
    :condemn(_) => rules.replacement
  }
}

pub spec fn cut_adds_up(rules: Rules, entry: Entry) -> Bool {
  match entry.action {
    :keep(cut) => cut >= entry.flange_loss and entry.final_diameter == entry.wheel.diameter - cut
    :condemn(cut) => entry.final_diameter == rules.replacement - cut
  }
}

// With no cause, a wheel loses only what its flange needs. With one, it loses more, and ends
// exactly the named limit above the named wheel, which nothing holds down in turn.
pub spec fn reason_is_true(rules: Rules, entries: [Entry], entry: Entry) -> Bool {
  cause = entry.cause else return entry.final_diameter == largest_possible(rules, entry)
  neighbor = entries.get(cause.neighbor) else return false
  entry.final_diameter < largest_possible(rules, entry)
    and holds_down(rules, neighbor, entry, cause.scope)
}

// No true cause has an earlier neighbor, or the same one and a narrower scope. The wheel's own
// flange comes before them all, since `reason_is_true` allows no cause where that explains the cut.
spec fn reason_wins_ties(rules: Rules, entries: [Entry], entry: Entry) -> Bool {
  cause = entry.cause else return true
  every j, neighbor in entries {
    every scope: Scope {
      if holds_down(rules, neighbor, entry, scope) { wins_tie(cause, j, scope) }
    }
  }
}

pub spec fn holds_down(rules: Rules, neighbor: Entry, entry: Entry, scope: Scope) -> Bool {
  excess = entry.final_diameter - neighbor.final_diameter
  is_at_limit(rules.limits, scope, entry.wheel.position, neighbor.wheel.position, excess)
    and neighbor.cause is none
}

// Here and below, `diameters` has a final diameter for each entry's place.
spec fn restores_flanges(rules: Rules, entries: [Entry], diameters: [Length]) -> Bool {
  diameters.size == entries.size
    and every i in 0..entries.size { diameters[i] <= largest_possible(rules, entries[i]) }
}

spec fn keeps_limits(rules: Rules, entries: [Entry], diameters: [Length]) -> Bool {
  diameters.size == entries.size and every i in 0..entries.size {
    every j in 0..entries.size {
      excess = diameters[i] - diameters[j]
      is_allowed(rules.limits, entries[i].wheel.position, entries[j].wheel.position, excess)
    }
  }
}
