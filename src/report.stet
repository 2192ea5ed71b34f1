// Words a plan for the planner: a row for each wheel and each replacement, then the totals, and
// then the rules that it used.
import unicode { Align }
import ./depot { Rules }
import ./length { Length }
import ./likeness { are_like_stocks, are_like_vehicles }
import ./matching { Cause }
import ./planner { Entry }
import ./stock { Stock }
import ./wear
import ./wheel { Figures, Wheel, are_partners, has_whole_axles }

part proofs/report

const headings: List<Text> = ["Bogie", "Axle", "Side", "Diameter", "Wear", "Cut", "Final", "Reason"]
const alignments: List<Align> = [:left, :left, :left, :right, :right, :right, :right, :left]

fn matching_reason(rules: Rules, entries: [Entry], cause: Cause) -> Text {
  neighbor = entries[cause.neighbor]
  at = neighbor.wheel.position
  name = match neighbor.fitted.source {
    :kept => "{at}"
    :spare(_, spare) => "spare {spare} {at.side.name}"
    :new => "the new {at}"
  }

  "{cause.scope.name} limit: {rules.limits.of(cause.scope)} above {name}"
}

fn cut_reason(rules: Rules, entries: [Entry], entry: Entry) -> Text {
  proved require is_planned(rules, entries, entry)
  claim is_true_of_cut(rules, entries, entry, result)

  (loss, skim) = (entry.fitted.flange_loss, entry.fitted.figures.skim)
  cause = entry.cause else {
    if skim > loss { return "clears its tread" }
    return if loss > 0 { "restores its flange" } else { "needs no cut" }
  }

  reason = matching_reason(rules, entries, cause)
  if skim > loss { return "{reason} (its tread needs {skim})" }
  if loss > 0 { "{reason} (its flange needs {loss})" } else { reason }
}

fn condemned_reason(rules: Rules, wheel: Wheel) -> Text {
  proved require depot.is_scrap(rules, wheel)
  claim is_true_of_condemned(rules, wheel.figures, result)

  figures = wheel.figures
  limit = "below the minimum diameter of {rules.minimum}"
  if figures.diameter < rules.minimum { return "CONDEMNED: already {limit}" }
  loss = rules.flange_loss(figures.wear)
  if figures.skim > loss {
    return "CONDEMNED: its tread needs {figures.skim}, which would take it {limit}"
  }

  needs = if rules.covers(figures.wear) {
    "its flange needs"
  } else {
    "its wear is beyond the table, so its flange needs at least"
  }

  "CONDEMNED: {needs} {loss}, which would take it {limit}"
}

fn removed_reason(entries: [Entry], entry: Entry) -> Text {
  claim is_true_of_removed(entries, entry, result)

  partner = entry.wheel.position.partner()
  if entries.any(other => other.wheel.position == partner and other.action is :condemn) {
    "REMOVED: its partner is condemned"
  } else {
    "REMOVED: changing this axle costs less than keeping it"
  }
}

// The row of the wheel that ends up in this entry's place.
fn fitted_row(rules: Rules, entries: [Entry], entry: Entry) -> List<Text> {
  proved require is_planned(rules, entries, entry)
  claim shows_fitted(rules, entries, entry, result)

  (at, figures) = (entry.wheel.position, entry.fitted.figures)
  (side, flange_wear): (Text, Text) = match entry.fitted.source {
    :kept => (at.side.name, "{figures.wear}")
    :spare(_, spare) => ("{at.side.name} (spare {spare})", "{figures.wear}")
    :new => ("{at.side.name} (new)", "-")
  }

  (diameter, cut, final) = (figures.diameter, entry.cut, entry.final_diameter)
  reason = cut_reason(rules, entries, entry)
  [at.bogie, at.axle, side, "{diameter}", flange_wear, "{cut}", "{final}", reason]
}

fn leaving_row(wheel: Wheel, take reason: Text) -> List<Text> {
  (at, figures) = (wheel.position, wheel.figures)
  [at.bogie, at.axle, at.side.name, "{figures.diameter}", "{figures.wear}", "-", "-", reason]
}

fn rows_for(rules: Rules, entries: [Entry], entry: Entry) -> List<List<Text>> {
  proved require is_planned(rules, entries, entry)
  claim tells_truth(rules, entries, entry, result)

  fitted = fitted_row(rules, entries, entry)
  match entry.action {
    :keep => [fitted]
    :condemn => [leaving_row(entry.wheel, condemned_reason(rules, entry.wheel)), fitted]
    :remove => [leaving_row(entry.wheel, removed_reason(entries, entry)), fitted]
  }
}

// Counting the axles and bogies shows up one that was left out or misspelled.
fn counts(entries: [Entry]) -> Text {
  positions = entries.map(entry => entry.wheel.position)
  axles = Set.of(positions.map(at => (at.bogie, at.axle))).size.with_noun("axle", "axles")
  bogies = Set.of(positions.map(at => at.bogie)).size.with_noun("bogie", "bogies")
  to_cut = entries.count(entry => entry.action is :keep and entry.cut > 0)
  condemned = entries.count(entry => entry.action is :condemn)
  untouched = entries.count(entry => entry.action is :keep and entry.cut == 0)
  "{entries.size.with_commas()} wheels on {axles} in {bogies}: {to_cut.with_commas()} to cut, "
    + "{untouched.with_commas()} to leave, {condemned.with_commas()} condemned"
}

// Several cuts may come to more than a Length can hold.
fn total(sizes: [Length]) -> Text {
  hundredths = sizes.sum(size => i128(size.units))
  "{hundredths / 100}.{Int(hundredths % 100).zero_pad(2)}"
}

fn metal_totals(entries: [Entry]) -> Text {
  changed = entries.count(entry => entry.action is not :keep) / 2
  metal = total(entries.map(entry => entry.cut))
  matching_metal = total(entries.map(entry => entry.matching_cut()))
  "Wheelsets changed: {changed}. Metal cut: {metal}, of which {matching_metal} is for matching."
}

fn totals(entries: [Entry], spares_read: Int?) -> Text {
  if spares_read is none { return "{counts(entries)}." }
  removed = entries.count(entry => entry.action is :remove)
  "{counts(entries)}, {removed} removed.\n{metal_totals(entries)}"
}

fn table_rows(rules: Rules, entries: [Entry]) -> List<List<Text>> {
  proved require every entry in entries { is_planned(rules, entries, entry) }

  // The table has every wheel's rows, in order, and no others.
  claim result == [headings] + entries.flat_map(entry => rows_for(rules, entries, entry))
  claim every entry in entries { rows_for(rules, entries, entry) returns _ }

  var rows: List<List<Text>> = [headings]
  for entry in entries { rows.append(rows_for(rules, entries, entry)) }
  rows
}

// The settings that every plan uses.
fn settings(rules: Rules) -> Text {
  limits = rules.limits
  "Rules used: minimum diameter {rules.minimum}, replacement diameter {rules.replacement}, "
    + "axle limit {limits.axle}, bogie limit {limits.bogie}, vehicle limit {limits.vehicle}"
}

fn wear_line(rules: Rules) -> Text {
  rows = wear.in_order(rules.wear_table).map(row => "{row.up_to} loses {row.loss}")
  "Wear table: {rows.join(", ")}."
}

// A slip in the rules, or a stock that's cut short, may not show anywhere else in the report.
fn listing(rules: Rules, spares_read: Int?) -> Text {
  count = spares_read else return "{settings(rules)}.\n{wear_line(rules)}\n"
  change_cost = rules.change_cost.map(cost => ", change costs {cost}") else ""
  "{settings(rules)}{change_cost}.\n{wear_line(rules)}\nSpares read: {count}.\n"
}

// `spares_read` is the size of the stock, if there is one.
pub fn render(rules: Rules, entries: [Entry], spares_read: Int? = none) -> Text {
  proved require every entry in entries { is_planned(rules, entries, entry) }
  claim result.starts_with(unicode.format_table(table_rows(rules, entries), alignments))
  claim result.ends_with(listing(rules, spares_read))

  """
    {unicode.format_table(table_rows(rules, entries), alignments)}
    {totals(entries, spares_read)}
    Sizes are in mm. A cut is what comes off the diameter, so its depth is half that.

    {listing(rules, spares_read)}
    """
}

// A skim that's no larger than what its wheel's flange needs changes nothing in the report. Here a
// vehicle that's refused has no entries, so both vehicles are refused or neither is.
pub proof fn covered_skims_change_nothing(
  rules: Rules,
  a: [Wheel],
  b: [Wheel],
  stock_a: Stock?,
  stock_b: Stock?,
) {
  require has_whole_axles(a) and has_whole_axles(b) and are_like_vehicles(rules, a, b)
  require (stock_a is none) == (stock_b is none)
  require are_like_stocks(rules, stock_a else [], stock_b else [])
  claim render(rules, planner.plan(rules, a, stock_a) catch _ { [] }, stock_a?.size)
    == render(rules, planner.plan(rules, b, stock_b) catch _ { [] }, stock_b?.size)

  planner.same_plan(rules, a, b, stock_a, stock_b)
  plan_a = planner.plan(rules, a, stock_a) catch _ { [] }
  plan_b = planner.plan(rules, b, stock_b) catch _ { [] }
  same_report(rules, plan_a, plan_b, stock_a?.size)
}

// The terms that the claims use. They give the meaning of each thing that the report can say.

// What the wording relies on. It's true of whatever `planner.plan` returns for these rules.
spec fn is_planned(rules: Rules, entries: [Entry], entry: Entry) -> Bool {
  planner.has_true_source(rules, entry)
    and planner.has_table_loss(rules, entry.fitted)
    and planner.cut_adds_up(entry)
    and (entry.action is :condemn) == depot.is_scrap(rules, entry.wheel)
    and planner.reason_is_true(rules, entries, entry)
}

// A wheel that stays has one row. One that leaves has no cut, and is followed by its replacement.
spec fn tells_truth(rules: Rules, entries: [Entry], entry: Entry, rows: [List<Text>]) -> Bool {
  (at, measured) = (entry.wheel.position, entry.wheel.figures)
  rows.size == (if entry.action is :keep { 1 } else { 2 })
    and every row in rows { row.size == 8 and row[0] == at.bogie and row[1] == at.axle }
    and rows[0][2] == at.side.name
    and rows[0][3] == "{measured.diameter}"
    and rows[0][4] == "{measured.wear}"
    and shows_fitted(rules, entries, entry, rows[rows.size - 1])
    and match entry.action {
      :keep => true
      :condemn => has_no_cut(rows[0]) and is_true_of_condemned(rules, measured, rows[0][7])
      :remove => has_no_cut(rows[0]) and is_true_of_removed(entries, entry, rows[0][7])
    }
}

spec fn has_no_cut(row: [Text]) -> Bool { row.size == 8 and row[5] == "-" and row[6] == "-" }

spec fn shows_fitted(rules: Rules, entries: [Entry], entry: Entry, row: [Text]) -> Bool {
  (at, figures) = (entry.wheel.position, entry.fitted.figures)
  row.size == 8
    and row[0] == at.bogie
    and row[1] == at.axle
    and row[3] == "{figures.diameter}"
    and row[5] == "{entry.cut}"
    and row[6] == "{entry.final_diameter}"
    and is_true_of_cut(rules, entries, entry, row[7])
    and match entry.fitted.source {
      :kept => row[2] == at.side.name and row[4] == "{figures.wear}"
      :spare(_, spare) => row[2] == "{at.side.name} (spare {spare})" and row[4] == "{figures.wear}"
      :new => row[2] == "{at.side.name} (new)" and row[4] == "-"
    }
}

spec fn is_true_of_cut(rules: Rules, entries: [Entry], entry: Entry, reason: Str) -> Bool {
  opaque
  (cut, loss, skim) = (entry.cut, entry.fitted.flange_loss, entry.fitted.figures.skim)
  if cut == 0 { return reason == "needs no cut" }
  if cut == loss { return reason == "restores its flange" }
  if cut == skim { return reason == "clears its tread" }
  if skim > loss {
    return blames_truly(rules, entries, entry, reason, " (its tread needs {skim})")
  }

  if loss == 0 { return blames_truly(rules, entries, entry, reason, "") }
  blames_truly(rules, entries, entry, reason, " (its flange needs {loss})")
}

// `planner.plan` claims that any plan with fewer changes than its own costs more.
spec fn is_true_of_removed(entries: [Entry], entry: Entry, reason: Str) -> Bool {
  has_condemned_partner = any other in entries {
    are_partners(entry.wheel.position, other.wheel.position) and other.action is :condemn
  }

  if has_condemned_partner { return reason == "REMOVED: its partner is condemned" }
  reason == "REMOVED: changing this axle costs less than keeping it"
}

spec fn is_true_of_condemned(rules: Rules, figures: Figures, reason: Str) -> Bool {
  (diameter, loss, minimum) = (figures.diameter, rules.flange_loss(figures.wear), rules.minimum)
  if diameter < minimum {
    return reason == "CONDEMNED: already below the minimum diameter of {minimum}"
  }

  skim = figures.skim
  if skim > loss {
    return diameter - skim < minimum
      and reason
        == "CONDEMNED: its tread needs {skim}, "
          + "which would take it below the minimum diameter of {minimum}"
  }

  ending = "{loss}, which would take it below the minimum diameter of {minimum}"
  diameter - loss < minimum and match wear.diameter_lost(rules.wear_table, figures.wear) {
    some(listed) => loss == listed and reason == "CONDEMNED: its flange needs {ending}"
    none => any row in rules.wear_table { row.loss == loss }
      and reason == "CONDEMNED: its wear is beyond the table, so its flange needs at least {ending}"
  }
}

// The figure in the reason is the real difference between the two wheels' final diameters.
spec fn blames_truly(
  rules: Rules,
  entries: [Entry],
  entry: Entry,
  reason: Str,
  ending: Str,
) -> Bool {
  cause = entry.cause else return false
  neighbor = entries.get(cause.neighbor) else return false
  gap = Length.of(entry.final_diameter - neighbor.final_diameter) else return false
  at = neighbor.wheel.position
  planner.holds_down(rules, neighbor, entry, cause.scope) and match neighbor.fitted.source {
    :kept => reason == "{cause.scope.name} limit: {gap} above {at}{ending}"
    :spare(_, spare) =>
      reason == "{cause.scope.name} limit: {gap} above spare {spare} {at.side.name}{ending}"
    :new => reason == "{cause.scope.name} limit: {gap} above the new {at}{ending}"
  }
}
