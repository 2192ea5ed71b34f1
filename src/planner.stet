// Decides which wheels leave, and how much to cut from those that end up on the vehicle.
import ./depot { Rules, is_scrap }
import ./length { Length, Millimeters }
import ./likeness { are_like_figures, are_like_stocks, are_like_vehicles, are_like_wheels }
import ./matching { Cause, Match, Slot, Scope, holds_both, is_allowed, is_at_limit, wins_tie }
import ./selection { Choice, max_axles }
import ./stock { Spare, Stock }
import ./wear
import ./wheel { Figures, Wheel, are_partners, has_whole_axles }
import ./wheelsets { can_be_fitted, is_allowed_choice, is_cheapest, restored_size }

part proofs/planner

// A wheel that leaves has no cut of its own. Its replacement may need one. A wheel is removed if
// its wheelset is changed, though it isn't condemned itself.
pub type Action =
  | keep(cut: Length)
  | condemn(replacement_cut: Length)
  | remove(replacement_cut: Length)

// One wheel of the spare that has this index in the stock.
pub data FittedSpare { index: Size, name: Text, wheel: Figures, flange_loss: Length }

// The plan for one wheel. If it leaves, `final_diameter` and `cause` are its replacement's.
pub data Entry {
  wheel: Wheel,
  flange_loss: Length,  // for wear beyond the table, the least that it could be
  action: Action,
  spare: FittedSpare?,  // none if the wheel stays, or its replacement is new
  final_diameter: Length,
  cause: Cause?,
}

// The cut on the wheel that ends up in this place.
pub fn Entry.cut(self) -> Length {
  match @action {
    :keep(cut) | :condemn(cut) | :remove(cut) => cut
  }
}

// The part of that cut which neither the wheel's own flange nor its tread needs.
pub fn Entry.matching_cut(self) -> Length {
  if @action is :keep(cut) { return cut - max(@flange_loss, @wheel.figures.skim) }
  spare = @spare else return @cut()
  @cut() - max(spare.flange_loss, spare.wheel.skim)
}

pub data TooManyAxles { count: Int }

pub TooManyAxles is Shown {
  fn text(self) -> Text {
    "too many axles to choose spares for: there are {@count}, and there may be at most {max_axles}"
  }
}

pub data WearBeyondTable { wheel: Wheel }

pub WearBeyondTable is Shown {
  fn text(self) -> Text {
    "{@wheel.position} has {@wheel.figures.wear} mm of flange wear, which is beyond the wear table"
  }
}

fn is_condemned(rules: Rules, wheel: Wheel) -> Bool {
  claim result == is_scrap(rules, wheel)

  rules.restored(wheel.figures) is none
}

fn has_condemned_partner(rules: Rules, wheels: [Wheel], wheel: Wheel) -> Bool {
  partner = wheel.position.partner()
  wheels.any(other => other.position == partner and is_condemned(rules, other))
}

// The table has no cut for wear beyond it, but a wheel that has to leave anyway doesn't need one.
fn check_wear(rules: Rules, wheels: [Wheel], changes_wheelsets: Bool) {
  claim fails == any wheel in wheels {
    is_undecided(rules, wheel)
      and not (changes_wheelsets and has_scrap_partner(rules, wheels, wheel))
  }

  for wheel in wheels {
    if rules.covers(wheel.figures.wear) or is_condemned(rules, wheel) { continue }
    if changes_wheelsets and has_condemned_partner(rules, wheels, wheel) { continue }
    fail WearBeyondTable { wheel }
  }
}

// Returns what ends up in each wheel's place.
fn decide(rules: Rules, wheels: [Wheel], stock: Stock?) -> List<Choice> {
  proved require stock is none or has_whole_axles(wheels)
  claim if succeeds { are_usable(rules, stock else [], wheels, result) }

  spares = stock else {
    check_wear(rules, wheels, changes_wheelsets: false)
    return wheels.map(wheel => if is_condemned(rules, wheel) { Choice.new } else { :keep })
  }

  if wheels.size > 2 * max_axles { fail TooManyAxles { count: wheels.size / 2 } }
  check_wear(rules, wheels, changes_wheelsets: true)
  wheelsets.choose(rules, spares, wheels)
}

fn fitted_spare(rules: Rules, spares: [Spare], wheel: Wheel, choice: Choice) -> FittedSpare? {
  :spare(index) = choice else return none
  fitted = spares[index].on(wheel.position.side)
  FittedSpare {
    index,
    name: spares[index].name,
    wheel: fitted,
    flange_loss: rules.flange_loss(fitted.wear),
  }
}

// A wheel that leaves gives its slot to its replacement, so it never forces a cut on a good wheel.
fn slot_for(rules: Rules, spares: [Spare], wheel: Wheel, choice: Choice) -> Slot {
  proved require is_usable(rules, spares, wheel, choice)
  claim result.position == wheel.position
  claim result.ceiling == restored_size(rules, spares, wheel, choice)
    and result.ceiling >= rules.minimum

  ceiling = if fitted_spare(rules, spares, wheel, choice) is some(spare) {
    spare.wheel.diameter - rules.own_cut(spare.wheel)
  } else if choice is :keep {
    wheel.figures.diameter - rules.own_cut(wheel.figures)
  } else {
    rules.replacement
  }

  Slot { position: wheel.position, ceiling }
}

fn slots_for(rules: Rules, spares: [Spare], wheels: [Wheel], choices: [Choice]) -> List<Slot> {
  proved require are_usable(rules, spares, wheels, choices)
  claim result.size == wheels.size and every i, wheel in wheels {
    result[i].position == wheel.position
      and result[i].ceiling == restored_size(rules, spares, wheel, choices[i])
  }

  List.filled_by(wheels.size, i => slot_for(rules, spares, wheels[i], choices[i]))
}

fn entry_for(rules: Rules, spares: [Spare], wheel: Wheel, choice: Choice, matched: Match) -> Entry {
  proved require is_usable(rules, spares, wheel, choice)
  proved require matched.diameter <= restored_size(rules, spares, wheel, choice)
  claim result.wheel == wheel and follows_choice(rules, spares, result, choice)
  claim result.final_diameter == matched.diameter and result.cause == matched.cause

  spare = fitted_spare(rules, spares, wheel, choice)
  action: Action = if choice is :keep {
    :keep(wheel.figures.diameter - matched.diameter)
  } else {
    cut: Length = (spare?.wheel.diameter else rules.replacement) - matched.diameter
    if is_condemned(rules, wheel) { :condemn(cut) } else { :remove(cut) }
  }

  Entry {
    wheel,
    flange_loss: rules.flange_loss(wheel.figures.wear),
    action,
    spare,
    final_diameter: matched.diameter,
    cause: matched.cause,
  }
}

fn turn(rules: Rules, spares: [Spare], wheels: [Wheel], choices: [Choice]) -> List<Entry> {
  proved require are_usable(rules, spares, wheels, choices)
  claim result.size == wheels.size and every i in 0..wheels.size {
    result[i].wheel == wheels[i] and follows_choice(rules, spares, result[i], choices[i])
  }

  claim every entry in result { entry.final_diameter >= rules.minimum }
  claim keeps_limits(rules, result, result.map(entry => entry.final_diameter))
  claim leaves_the_most(rules, result)
  claim every entry in result { reason_is_true(rules, result, entry) }
  claim every entry in result { reason_wins_ties(rules, result, entry) }
  claim if matching.match_all(
    rules.limits,
    slots_for(rules, spares, wheels, choices),
  ) returns matched {
    every i, wheel in wheels {
      result[i] == entry_for(rules, spares, wheel, choices[i], matched[i])
    }
  }

  matches = matching.match_all(rules.limits, slots_for(rules, spares, wheels, choices))
  List.filled_by(wheels.size, i => entry_for(rules, spares, wheels[i], choices[i], matches[i]))
}

// Returns an entry for each wheel, in the same order. With a stock, wheelsets are changed whole.
pub fn plan(rules: Rules, wheels: [Wheel], stock: Stock? = none) -> List<Entry> {
  proved require stock is none or has_whole_axles(wheels)
  claim terminates
  claim never panics
  claim if stock is none {
    fails == any wheel in wheels { is_undecided(rules, wheel) }
  }

  claim if stock is not none {
    fails
      == (wheels.size > 12 or any wheel in wheels {
        is_undecided(rules, wheel) and not has_scrap_partner(rules, wheels, wheel)
      })
  }

  claim if succeeds {
    result.size == wheels.size and every i in 0..wheels.size { result[i].wheel == wheels[i] }
  }

  // Each flange gets the table's cut and each tread its skim, and a wheel is condemned exactly when
  // either is too much for it.
  claim if succeeds {
    every entry in result {
      has_table_losses(rules, entry)
        and cut_adds_up(rules, entry)
        and (entry.action is :condemn(_)) == is_scrap(rules, entry.wheel)
    }
  }

  // Nothing goes back into service too small, or out of match with another wheel.
  claim if succeeds {
    every entry in result { entry.final_diameter >= rules.minimum }
  }

  claim if succeeds {
    keeps_limits(rules, result, result.map(entry => entry.final_diameter))
  }

  // No other sound plan leaves any wheel larger, even at the cost of the rest.
  claim if succeeds { leaves_the_most(rules, result) }

  claim if succeeds {
    every entry in result { reason_is_true(rules, result, entry) }
  }

  claim if succeeds {
    every entry in result { reason_wins_ties(rules, result, entry) }
  }

  // Without a stock, only a condemned wheel leaves, and its replacement is new.
  claim if succeeds and stock is none {
    every entry in result { entry.action is not :remove(_) and entry.spare is none }
  }

  // With one, the choice of wheelsets is allowed, and no other allowed choice costs less.
  claim if succeeds and stock is some(spares) {
    choices = result.map(entry => choice_in(entry))
    every entry in result { is_from_stock(spares, entry) }
      and is_allowed_choice(rules, spares, wheels, choices)
      and is_cheapest(rules, spares, wheels, choices, result.map(entry => entry.final_diameter))
  }

  // Nobody is sent to fetch a spare that's on another axle, or to split a wheelset.
  claim if succeeds and stock is not none {
    every a in result {
      every b in result {
        if holds_both(:axle, a.wheel.position, b.wheel.position) {
          (a.action is :keep(_)) == (b.action is :keep(_)) and a.spare?.index == b.spare?.index
        } else {
          a.spare is none or a.spare?.index != b.spare?.index
        }
      }
    }
  }

  // A vehicle that's fit to run as it is loses no metal and no wheels.
  claim if is_fit_to_run(rules, wheels) and (stock is none or wheels.size <= 12) {
    succeeds and every entry in result { entry.action is :keep(0) }
  }

  choices = decide(rules, wheels, stock)
  entries = turn(rules, stock else [], wheels, choices)
  proof entries_are_the_plan(rules, stock else [], wheels, choices, entries)
  proof fit_vehicle_is_kept(rules, stock else [], wheels, choices, entries)
  proof kept_vehicle_is_uncut(rules, stock else [], wheels, choices, entries)
  entries
}

// The terms that `plan`'s claims use.

// No row covers this wheel's wear, and neither its skim nor any row shows that it's scrap.
spec fn is_undecided(rules: Rules, wheel: Wheel) -> Bool {
  wheel.figures.wear > 0
    and wheel.figures.diameter - wheel.figures.skim >= rules.minimum
    and every row in rules.wear_table {
      row.up_to < wheel.figures.wear and wheel.figures.diameter - row.loss >= rules.minimum
    }
}

// The loss is the table's for this wear. If the table stops short of that, the wheel is scrap,
// since it's too small already, or its skim or a row for less wear would make it so.
pub spec fn is_loss_from_table(rules: Rules, wheel: Wheel, loss: Length) -> Bool {
  if wear.diameter_lost(rules.wear_table, wheel.figures.wear) is some(listed) {
    return loss == listed
  }

  wheel.figures.diameter - max(loss, wheel.figures.skim) < rules.minimum
    and (loss == 0
      or any row in rules.wear_table { row.up_to < wheel.figures.wear and row.loss == loss })
}

// A wheel that's removed needs no cut, so the table needn't cover it. It has to cover a spare.
pub spec fn has_table_losses(rules: Rules, entry: Entry) -> Bool {
  (entry.action is :remove(_) or is_loss_from_table(rules, entry.wheel, entry.flange_loss))
    and if entry.spare is some(spare) {
      wear.diameter_lost(rules.wear_table, spare.wheel.wear) == spare.flange_loss
    } else {
      true
    }
}

pub spec fn has_scrap_partner(rules: Rules, wheels: [Wheel], wheel: Wheel) -> Bool {
  any other in wheels {
    are_partners(wheel.position, other.position) and is_scrap(rules, other)
  }
}

spec fn is_fit_to_run(rules: Rules, wheels: [Wheel]) -> Bool {
  every a in wheels {
    a.figures.wear == 0
      and a.figures.skim == 0
      and a.figures.diameter >= rules.minimum
      and every b in wheels {
        is_allowed(rules.limits, a.position, b.position, a.figures.diameter - b.figures.diameter)
      }
  }
}

// The largest that the wheel in this place can end up, whether it's the old one or a replacement.
spec fn largest_possible(rules: Rules, entry: Entry) -> Millimeters {
  match entry.action {
    :keep(_) => entry.wheel.figures.diameter - max(entry.flange_loss, entry.wheel.figures.skim)
    :condemn(_) | :remove(_) => match entry.spare {
      some(spare) => spare.wheel.diameter - max(spare.flange_loss, spare.wheel.skim)
      none => rules.replacement
    }
  }
}

pub spec fn cut_adds_up(rules: Rules, entry: Entry) -> Bool {
  match entry.action {
    :keep(cut) => entry.spare is none
      and cut >= entry.flange_loss
      and cut >= entry.wheel.figures.skim
      and entry.final_diameter == entry.wheel.figures.diameter - cut
    :condemn(cut) | :remove(cut) => match entry.spare {
      some(spare) => cut >= spare.flange_loss
        and cut >= spare.wheel.skim
        and entry.final_diameter == spare.wheel.diameter - cut
      none => entry.final_diameter == rules.replacement - cut
    }
  }
}

// With no cause, a wheel loses only what its flange or its tread needs. With one, it loses more,
// and ends exactly the named limit above the named wheel, which nothing holds down in turn.
pub spec fn reason_is_true(rules: Rules, entries: [Entry], entry: Entry) -> Bool {
  cause = entry.cause else return entry.final_diameter == largest_possible(rules, entry)
  neighbor = entries.get(cause.neighbor) else return false
  entry.final_diameter < largest_possible(rules, entry)
    and holds_down(rules, neighbor, entry, cause.scope)
}

// No true cause has an earlier neighbor, or the same one and a narrower scope. The wheel's own
// need comes before them all, since `reason_is_true` allows no cause where that explains the cut.
spec fn reason_wins_ties(rules: Rules, entries: [Entry], entry: Entry) -> Bool {
  cause = entry.cause else return true
  every j, neighbor in entries {
    every scope: Scope {
      if holds_down(rules, neighbor, entry, scope) { wins_tie(cause, j, scope) }
    }
  }
}

pub spec fn holds_down(rules: Rules, neighbor: Entry, entry: Entry, scope: Scope) -> Bool {
  excess = entry.final_diameter - neighbor.final_diameter
  is_at_limit(rules.limits, scope, entry.wheel.position, neighbor.wheel.position, excess)
    and neighbor.cause is none
}

spec fn leaves_the_most(rules: Rules, entries: [Entry]) -> Bool {
  every rival: List<Length> {
    if restores_wheels(rules, entries, rival) and keeps_limits(rules, entries, rival) {
      every i in 0..entries.size { rival[i] <= entries[i].final_diameter }
    }
  }
}

spec fn choice_in(entry: Entry) -> Choice {
  if entry.action is :keep(_) { return :keep }
  if entry.spare is some(spare) { :spare(spare.index) } else { :new }
}

// A spare has the stock's name for it, and the figures of its wheel on this side.
spec fn is_from_stock(spares: [Spare], entry: Entry) -> Bool {
  fitted = entry.spare else return true
  spare = spares.get(fitted.index) else return false
  fitted.name == spare.name
    and fitted.wheel == if entry.wheel.position.side is :left { spare.left } else { spare.right }
}

// Here and below, `diameters` has a final diameter for each entry's place.
spec fn restores_wheels(rules: Rules, entries: [Entry], diameters: [Length]) -> Bool {
  diameters.size == entries.size
    and every i in 0..entries.size { diameters[i] <= largest_possible(rules, entries[i]) }
}

spec fn keeps_limits(rules: Rules, entries: [Entry], diameters: [Length]) -> Bool {
  diameters.size == entries.size and every i in 0..entries.size {
    every j in 0..entries.size {
      excess = diameters[i] - diameters[j]
      is_allowed(rules.limits, entries[i].wheel.position, entries[j].wheel.position, excess)
    }
  }
}
