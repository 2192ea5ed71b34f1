// Decides which wheels leave, and how much to cut from those that end up on the vehicle.
import ./depot { Rules, is_scrap }
import ./length { Length, Millimeters }
import ./likeness { are_like_figures, are_like_stocks, are_like_vehicles, are_like_wheels }
import ./matching { Cause, Match, Slot, Scope, holds_both, is_allowed, is_at_limit, wins_tie }
import ./stock { Choice, Spare, Stock, max_axles }
import ./wear
import ./wheel { Figures, Wheel, are_partners, has_whole_axles }
import ./wheelsets { can_be_fitted, is_allowed_choice, is_cheapest, restored_size }

part proofs/planner

// What happens to the wheel that was measured. It's removed if its wheelset is changed, though it
// isn't condemned itself.
pub type Action = keep | condemn | remove

// A spare has its index in the stock.
pub type Source = kept | spare(index: Size, name: Text) | new

// The wheel that ends up in a place, as it is before it's turned. It has this one shape whether it
// was there all along, or is a spare's, or is new.
pub data FittedWheel { source: Source, figures: Figures, flange_loss: Length }

// The cut that it would need if it had no neighbors.
fn FittedWheel.own_cut(self) -> Length { max(@flange_loss, @figures.skim) }

// The plan for one place on the vehicle. The cut, the final diameter and the cause are the fitted
// wheel's, so a wheel that leaves is never cut.
pub data Entry {
  wheel: Wheel,  // the one that was measured
  action: Action,
  fitted: FittedWheel,
  cut: Length,
  final_diameter: Length,
  cause: Cause?,
}

// The part of the cut which neither the fitted wheel's own flange nor its tread needs.
pub fn Entry.matching_cut(self) -> Length { @cut - @fitted.own_cut() }

pub data TooManyAxles { count: Int }

pub TooManyAxles is Shown {
  fn text(self) -> Text {
    "too many axles to choose spares for: there are {@count}, and there may be at most {max_axles}"
  }
}

pub data WearBeyondTable { wheel: Wheel }

pub WearBeyondTable is Shown {
  fn text(self) -> Text {
    "{@wheel.position} has {@wheel.figures.wear} mm of flange wear, which is beyond the wear table"
  }
}

fn is_condemned(rules: Rules, wheel: Wheel) -> Bool {
  claim result == is_scrap(rules, wheel)

  rules.restored(wheel.figures) is none
}

fn has_condemned_partner(rules: Rules, wheels: [Wheel], wheel: Wheel) -> Bool {
  partner = wheel.position.partner()
  wheels.any(other => other.position == partner and is_condemned(rules, other))
}

// The table has no cut for wear beyond it, but a wheel that has to leave anyway doesn't need one.
fn check_wear(rules: Rules, wheels: [Wheel], changes_wheelsets: Bool) {
  claim fails == any wheel in wheels {
    is_undecided(rules, wheel)
      and not (changes_wheelsets and has_scrap_partner(rules, wheels, wheel))
  }

  for wheel in wheels {
    if rules.covers(wheel.figures.wear) or is_condemned(rules, wheel) { continue }
    if changes_wheelsets and has_condemned_partner(rules, wheels, wheel) { continue }
    fail WearBeyondTable { wheel }
  }
}

// Returns what ends up in each wheel's place.
fn decide(rules: Rules, wheels: [Wheel], stock: Stock?) -> List<Choice> {
  proved require stock is none or has_whole_axles(wheels)
  claim if succeeds { are_usable(rules, stock else [], wheels, result) }

  spares = stock else {
    check_wear(rules, wheels, changes_wheelsets: false)
    return wheels.map(wheel => if is_condemned(rules, wheel) { Choice.new } else { :keep })
  }

  if wheels.size > 2 * max_axles { fail TooManyAxles { count: wheels.size / 2 } }
  check_wear(rules, wheels, changes_wheelsets: true)
  wheelsets.choose(rules, spares, wheels)
}

fn fitted_for(rules: Rules, spares: [Spare], wheel: Wheel, choice: Choice) -> FittedWheel {
  proved require is_usable(rules, spares, wheel, choice)
  claim is_fitted_for(rules, spares, wheel, choice, result)

  (source, figures): (Source, Figures) = match choice {
    :keep => (:kept, wheel.figures)
    :spare(index) => (:spare(index, spares[index].name), spares[index].on(wheel.position.side))
    :new => (:new, Figures { diameter: rules.replacement, wear: 0 })
  }

  FittedWheel { source, figures, flange_loss: rules.flange_loss(figures.wear) }
}

fn fit_all(rules: Rules, spares: [Spare], wheels: [Wheel], choices: [Choice]) -> List<FittedWheel> {
  proved require are_usable(rules, spares, wheels, choices)
  claim result.size == wheels.size
    and every i, wheel in wheels { is_fitted_for(rules, spares, wheel, choices[i], result[i]) }

  List.filled_by(wheels.size, i => fitted_for(rules, spares, wheels[i], choices[i]))
}

// A wheel that leaves gives its slot to its replacement, so it never forces a cut on a good wheel.
fn slots_for(wheels: [Wheel], fitted: [FittedWheel]) -> List<Slot> {
  proved require fitted.size == wheels.size and every one in fitted { largest_possible(one) >= 0 }
  claim result.size == wheels.size and every i, wheel in wheels {
    result[i].position == wheel.position and result[i].ceiling == largest_possible(fitted[i])
  }

  List.filled_by(wheels.size, i => Slot {
    position: wheels[i].position,
    ceiling: fitted[i].figures.diameter - fitted[i].own_cut(),
  })
}

fn entry_for(rules: Rules, wheel: Wheel, fitted: FittedWheel, matched: Match) -> Entry {
  proved require matched.diameter <= largest_possible(fitted)
  claim result.wheel == wheel and result.fitted == fitted and cut_adds_up(result)
  claim result.final_diameter == matched.diameter and result.cause == matched.cause

  action: Action = if fitted.source is :kept {
    :keep
  } else if is_condemned(rules, wheel) {
    :condemn
  } else {
    :remove
  }

  Entry {
    wheel,
    action,
    fitted,
    cut: fitted.figures.diameter - matched.diameter,
    final_diameter: matched.diameter,
    cause: matched.cause,
  }
}

fn turn(rules: Rules, spares: [Spare], wheels: [Wheel], choices: [Choice]) -> List<Entry> {
  proved require are_usable(rules, spares, wheels, choices)
  claim result.size == wheels.size and every i in 0..wheels.size {
    result[i].wheel == wheels[i] and follows_choice(rules, spares, result[i], choices[i])
  }

  claim every entry in result { entry.final_diameter >= rules.minimum }
  claim keeps_limits(rules, result, result.map(entry => entry.final_diameter))
  claim leaves_the_most(rules, result)
  claim every entry in result { reason_is_true(rules, result, entry) }
  claim every entry in result { reason_wins_ties(rules, result, entry) }

  // `same_turning` needs to know exactly how each entry is made, to compare two plans.
  claim if fit_all(rules, spares, wheels, choices) returns fitted
      and matching.match_all(rules.limits, slots_for(wheels, fitted)) returns matched {
    every i, wheel in wheels { result[i] == entry_for(rules, wheel, fitted[i], matched[i]) }
  }

  fitted = fit_all(rules, spares, wheels, choices)
  matches = matching.match_all(rules.limits, slots_for(wheels, fitted))
  List.filled_by(wheels.size, i => entry_for(rules, wheels[i], fitted[i], matches[i]))
}

// Returns an entry for each wheel, in the same order. With a stock, wheelsets are changed whole.
pub fn plan(rules: Rules, wheels: [Wheel], stock: Stock? = none) -> List<Entry> {
  proved require stock is none or has_whole_axles(wheels)
  claim terminates
  claim never panics
  claim if stock is none {
    fails == any wheel in wheels { is_undecided(rules, wheel) }
  }

  claim if stock is not none {
    fails
      == (not has_at_most_six_axles(wheels) or any wheel in wheels {
        is_undecided(rules, wheel) and not has_scrap_partner(rules, wheels, wheel)
      })
  }

  claim if succeeds {
    result.size == wheels.size and every i in 0..wheels.size { result[i].wheel == wheels[i] }
  }

  // Each flange gets the table's cut and each tread its skim, and a wheel is condemned exactly when
  // either is too much for it.
  claim if succeeds {
    every entry in result {
      has_true_source(rules, entry)
        and has_table_loss(rules, entry.fitted)
        and cut_adds_up(entry)
        and (entry.action is :condemn) == is_scrap(rules, entry.wheel)
    }
  }

  // Nothing goes back into service too small, or out of match with another wheel.
  claim if succeeds {
    every entry in result { entry.final_diameter >= rules.minimum }
  }

  claim if succeeds {
    keeps_limits(rules, result, result.map(entry => entry.final_diameter))
  }

  // No other sound plan leaves any wheel larger, even at the cost of the rest.
  claim if succeeds { leaves_the_most(rules, result) }

  claim if succeeds {
    every entry in result { reason_is_true(rules, result, entry) }
  }

  claim if succeeds {
    every entry in result { reason_wins_ties(rules, result, entry) }
  }

  // Without a stock, only a condemned wheel leaves, and its replacement is new.
  claim if succeeds and stock is none {
    every entry in result {
      entry.action is not :remove and entry.fitted.source is :kept | :new
    }
  }

  // With one, the choice of wheelsets is allowed, and no other allowed choice costs less.
  claim if succeeds and stock is some(spares) {
    choices = result.map(entry => choice_in(entry.fitted))
    every entry in result { is_from_stock(spares, entry.wheel, entry.fitted) }
      and is_allowed_choice(rules, spares, wheels, choices)
      and is_cheapest(rules, spares, wheels, choices, result.map(entry => entry.final_diameter))
  }

  // Nobody is sent to fetch a spare that's on another axle, or to split a wheelset.
  claim if succeeds and stock is not none {
    every a in result {
      every b in result {
        if holds_both(:axle, a.wheel.position, b.wheel.position) {
          choice_in(a.fitted) == choice_in(b.fitted)
        } else {
          a.fitted.source is not :spare(_, _) or choice_in(a.fitted) != choice_in(b.fitted)
        }
      }
    }
  }

  // A vehicle that's fit to run as it is loses no metal and no wheels.
  claim if is_fit_to_run(rules, wheels) and (stock is none or has_at_most_six_axles(wheels)) {
    succeeds and every entry in result { entry.action is :keep and entry.cut == 0 }
  }

  choices = decide(rules, wheels, stock)
  entries = turn(rules, stock else [], wheels, choices)
  proof entries_are_the_plan(rules, stock else [], wheels, choices, entries)
  proof fit_vehicle_is_kept(rules, stock else [], wheels, choices, entries)
  proof kept_vehicle_is_uncut(rules, stock else [], wheels, choices, entries)
  entries
}

// The terms that `plan`'s claims use.

// The limit that README.md gives, at two wheels to an axle. It doesn't use `max_axles`, so that a
// slip in that constant breaks the claims.
spec fn has_at_most_six_axles(wheels: [Wheel]) -> Bool { wheels.size <= 2 * 6 }

// No row covers this wheel's wear, and neither its skim nor any row shows that it's scrap.
spec fn is_undecided(rules: Rules, wheel: Wheel) -> Bool {
  wheel.figures.wear > 0
    and wheel.figures.diameter - wheel.figures.skim >= rules.minimum
    and every row in rules.wear_table {
      row.up_to < wheel.figures.wear and wheel.figures.diameter - row.loss >= rules.minimum
    }
}

// A wheel that's kept is the one that was measured, and a new one has the replacement diameter and
// needs no cut of its own. `is_from_stock` says what a spare's is.
pub spec fn has_true_source(rules: Rules, entry: Entry) -> Bool {
  figures = entry.fitted.figures
  match entry.fitted.source {
    :kept => entry.action is :keep and figures == entry.wheel.figures
    :spare(_, _) => entry.action is not :keep
    :new => entry.action is not :keep
      and figures == Figures { diameter: rules.replacement, wear: 0, skim: 0 }
  }
}

// The table has to cover a wheel that ends up on the vehicle. One that leaves needs no cut.
pub spec fn has_table_loss(rules: Rules, fitted: FittedWheel) -> Bool {
  wear.diameter_lost(rules.wear_table, fitted.figures.wear) == fitted.flange_loss
}

pub spec fn has_scrap_partner(rules: Rules, wheels: [Wheel], wheel: Wheel) -> Bool {
  any other in wheels {
    are_partners(wheel.position, other.position) and is_scrap(rules, other)
  }
}

spec fn is_fit_to_run(rules: Rules, wheels: [Wheel]) -> Bool {
  every a in wheels {
    own = a.figures
    own.wear == 0 and own.skim == 0 and own.diameter >= rules.minimum and every b in wheels {
      is_allowed(rules.limits, a.position, b.position, own.diameter - b.figures.diameter)
    }
  }
}

// The largest that this wheel can end up.
spec fn largest_possible(fitted: FittedWheel) -> Millimeters {
  fitted.figures.diameter - max(fitted.flange_loss, fitted.figures.skim)
}

pub spec fn cut_adds_up(entry: Entry) -> Bool {
  entry.cut >= entry.fitted.flange_loss
    and entry.cut >= entry.fitted.figures.skim
    and entry.final_diameter == entry.fitted.figures.diameter - entry.cut
}

// With no cause, a wheel loses only what its flange or its tread needs. With one, it loses more,
// and ends exactly the named limit above the named wheel, which nothing holds down in turn.
pub spec fn reason_is_true(rules: Rules, entries: [Entry], entry: Entry) -> Bool {
  cause = entry.cause else return entry.final_diameter == largest_possible(entry.fitted)
  neighbor = entries.get(cause.neighbor) else return false
  entry.final_diameter < largest_possible(entry.fitted)
    and holds_down(rules, neighbor, entry, cause.scope)
}

// No true cause has an earlier neighbor, or the same one and a narrower scope. The wheel's own
// need comes before them all, since `reason_is_true` allows no cause where that explains the cut.
spec fn reason_wins_ties(rules: Rules, entries: [Entry], entry: Entry) -> Bool {
  cause = entry.cause else return true
  every j, neighbor in entries {
    every scope: Scope {
      if holds_down(rules, neighbor, entry, scope) { wins_tie(cause, j, scope) }
    }
  }
}

pub spec fn holds_down(rules: Rules, neighbor: Entry, entry: Entry, scope: Scope) -> Bool {
  excess = entry.final_diameter - neighbor.final_diameter
  is_at_limit(rules.limits, scope, entry.wheel.position, neighbor.wheel.position, excess)
    and neighbor.cause is none
}

spec fn leaves_the_most(rules: Rules, entries: [Entry]) -> Bool {
  every rival: List<Length> {
    if restores_wheels(entries, rival) and keeps_limits(rules, entries, rival) {
      every i in 0..entries.size { rival[i] <= entries[i].final_diameter }
    }
  }
}

spec fn choice_in(fitted: FittedWheel) -> Choice {
  match fitted.source {
    :kept => :keep
    :spare(index, _) => :spare(index)
    :new => :new
  }
}

// A spare has the stock's name for it, and the figures of its wheel on this side.
spec fn is_from_stock(spares: [Spare], wheel: Wheel, fitted: FittedWheel) -> Bool {
  :spare(index, name) = fitted.source else return true
  spare = spares.get(index) else return false
  name == spare.name
    and fitted.figures == if wheel.position.side is :left { spare.left } else { spare.right }
}

// Here and below, `diameters` has a final diameter for each entry's place.
spec fn restores_wheels(entries: [Entry], diameters: [Length]) -> Bool {
  diameters.size == entries.size
    and every i in 0..entries.size { diameters[i] <= largest_possible(entries[i].fitted) }
}

spec fn keeps_limits(rules: Rules, entries: [Entry], diameters: [Length]) -> Bool {
  diameters.size == entries.size and every i in 0..entries.size {
    every j in 0..entries.size {
      excess = diameters[i] - diameters[j]
      is_allowed(rules.limits, entries[i].wheel.position, entries[j].wheel.position, excess)
    }
  }
}
