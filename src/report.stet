// Words a plan for the planner: a row for each wheel and each replacement, then the totals, and
// then the rules that it used.
import unicode { Align }
import ./depot { Rules }
import ./length { Length }
import ./likeness { are_like_stocks, are_like_vehicles }
import ./matching { Cause }
import ./planner { Entry }
import ./stock { Stock }
import ./wear
import ./wheel { Wheel, are_partners, has_whole_axles }

part proofs/report

const headings: List<Text> = ["Bogie", "Axle", "Side", "Diameter", "Wear", "Cut", "Final", "Reason"]
const alignments: List<Align> = [:left, :left, :left, :right, :right, :right, :right, :left]

fn matching_reason(rules: Rules, entries: [Entry], cause: Cause) -> Text {
  neighbor = entries[cause.neighbor]
  at = neighbor.wheel.position
  name = match (neighbor.action, neighbor.spare) {
    (:keep(_), _) => "{at}"
    (_, some(spare)) => "spare {spare.name} {at.side.name}"
    (_, none) => "the new {at}"
  }

  "{cause.scope.name} limit: {rules.limits.of(cause.scope)} above {name}"
}

// `loss` is what the flange needs and `skim` what the tread does, on the wheel that ends up in this
// entry's place.
fn cut_reason(rules: Rules, entries: [Entry], entry: Entry, loss: Length, skim: Length) -> Text {
  proved require is_planned(rules, entries, entry)
  proved require loss
    == if entry.action is :keep(_) { entry.flange_loss } else { entry.spare?.flange_loss else 0 }
  proved require skim
    == if entry.action is :keep(_) {
      entry.wheel.figures.skim
    } else {
      entry.spare?.wheel.skim else 0
    }

  claim is_true_of_cut(rules, entries, entry, loss, skim, entry.cut(), result)

  cause = entry.cause else {
    if skim > loss { return "clears its tread" }
    return if loss > 0 { "restores its flange" } else { "needs no cut" }
  }

  reason = matching_reason(rules, entries, cause)
  if skim > loss { return "{reason} (its tread needs {skim})" }
  if loss > 0 { "{reason} (its flange needs {loss})" } else { reason }
}

fn condemned_reason(rules: Rules, entry: Entry) -> Text {
  proved require planner.is_loss_from_table(rules, entry.wheel, entry.flange_loss)
  proved require depot.is_scrap(rules, entry.wheel)
  claim is_true_of_condemned(rules, entry, result)

  limit = "below the minimum diameter of {rules.minimum}"
  if entry.wheel.figures.diameter < rules.minimum { return "CONDEMNED: already {limit}" }
  if entry.wheel.figures.skim > entry.flange_loss {
    return "CONDEMNED: its tread needs {entry.wheel.figures.skim}, which would take it {limit}"
  }

  needs = if wear.diameter_lost(rules.wear_table, entry.wheel.figures.wear) is none {
    "its wear is beyond the table, so its flange needs at least"
  } else {
    "its flange needs"
  }

  "CONDEMNED: {needs} {entry.flange_loss}, which would take it {limit}"
}

fn removed_reason(entries: [Entry], entry: Entry) -> Text {
  claim is_true_of_removed(entries, entry, result)

  partner = entry.wheel.position.partner()
  if entries.any(other => other.wheel.position == partner and other.action is :condemn(_)) {
    "REMOVED: its partner is condemned"
  } else {
    "REMOVED: changing this axle costs less than keeping it"
  }
}

fn replacement_row(rules: Rules, entries: [Entry], entry: Entry, cut: Length) -> List<Text> {
  proved require is_planned(rules, entries, entry)
    and entry.action is not :keep(_)
    and cut == entry.cut()
  claim shows_replacement(rules, entries, entry, cut, result)
  claim result[0] == entry.wheel.position.bogie and result[1] == entry.wheel.position.axle

  at = entry.wheel.position
  (side, diameter, flange_wear, loss): (Text, Length, Text, Length) = match entry.spare {
    some(spare) => (
      "{at.side.name} (spare {spare.name})",
      spare.wheel.diameter,
      "{spare.wheel.wear}",
      spare.flange_loss,
    )
    none => ("{at.side.name} (new)", rules.replacement, "-", 0)
  }

  reason = cut_reason(rules, entries, entry, loss, entry.spare?.wheel.skim else 0)
  [at.bogie, at.axle, side, "{diameter}", flange_wear, "{cut}", "{entry.final_diameter}", reason]
}

fn rows_for(rules: Rules, entries: [Entry], entry: Entry) -> List<List<Text>> {
  proved require is_planned(rules, entries, entry)
  claim tells_truth(rules, entries, entry, result)

  wheel = entry.wheel
  at = wheel.position
  measured: List<Text> = [
    at.bogie,
    at.axle,
    at.side.name,
    "{wheel.figures.diameter}",
    "{wheel.figures.wear}",
  ]
  match entry.action {
    :keep(cut) => {
      reason = cut_reason(rules, entries, entry, entry.flange_loss, wheel.figures.skim)
      [measured + ["{cut}", "{entry.final_diameter}", reason]]
    }
    :condemn(cut) => [
      measured + ["-", "-", condemned_reason(rules, entry)],
      replacement_row(rules, entries, entry, cut),
    ]
    :remove(cut) => [
      measured + ["-", "-", removed_reason(entries, entry)],
      replacement_row(rules, entries, entry, cut),
    ]
  }
}

// Counting the axles and bogies shows up one that was left out or misspelled.
fn counts(entries: [Entry], has_stock: Bool) -> Text {
  positions = entries.map(entry => entry.wheel.position)
  axles = Set.of(positions.map(at => (at.bogie, at.axle))).size.with_noun("axle", "axles")
  bogies = Set.of(positions.map(at => at.bogie)).size.with_noun("bogie", "bogies")
  to_cut = entries.count(entry => entry.action is :keep(cut) and cut > 0)
  condemned = entries.count(entry => entry.action is :condemn(_))
  untouched = entries.count(entry => entry.action is :keep(0))
  removed = entries.count(entry => entry.action is :remove(_))
  ending: Text = if has_stock { ", {removed} removed." } else { "." }
  "{entries.size.with_commas()} wheels on {axles} in {bogies}: {to_cut.with_commas()} to cut, "
    + "{untouched.with_commas()} to leave, {condemned.with_commas()} condemned{ending}"
}

// Several cuts may come to more than a Length can hold.
fn total(sizes: [Length]) -> Text {
  hundredths = sizes.sum(size => i128(size.units))
  "{hundredths / 100}.{Int(hundredths % 100).zero_pad(2)}"
}

fn metal_totals(entries: [Entry]) -> Text {
  changed = entries.count(entry => entry.action is not :keep(_)) / 2
  metal = total(entries.map(entry => entry.cut()))
  matching_metal = total(entries.map(entry => entry.matching_cut()))
  "Wheelsets changed: {changed}. Metal cut: {metal}, of which {matching_metal} is for matching."
}

fn totals(entries: [Entry], has_stock: Bool) -> Text {
  first_line = counts(entries, has_stock)
  if has_stock { "{first_line}\n{metal_totals(entries)}" } else { first_line }
}

fn table_rows(rules: Rules, entries: [Entry]) -> List<List<Text>> {
  proved require every entry in entries { is_planned(rules, entries, entry) }

  // The table has every wheel's rows, in order, and no others.
  claim result == [headings] + entries.flat_map(entry => rows_for(rules, entries, entry))
  claim every entry in entries { rows_for(rules, entries, entry) returns _ }

  var rows: List<List<Text>> = [headings]
  for entry in entries { rows.append(rows_for(rules, entries, entry)) }
  rows
}

fn settings_line(rules: Rules, has_stock: Bool) -> Text {
  limits = rules.limits
  line = "Rules used: minimum diameter {rules.minimum}, replacement diameter {rules.replacement}, "
    + "axle limit {limits.axle}, bogie limit {limits.bogie}, vehicle limit {limits.vehicle}"
  if has_stock and rules.change_cost is some(cost) { return "{line}, change costs {cost}." }
  "{line}."
}

fn wear_line(rules: Rules) -> Text {
  rows = wear.in_order(rules.wear_table).map(row => "{row.up_to} loses {row.loss}")
  "Wear table: {rows.join(", ")}."
}

// A slip in the rules, or a stock that's cut short, may not show anywhere else in the report.
fn listing(rules: Rules, spares_read: Int?) -> Text {
  lines = "{settings_line(rules, spares_read is not none)}\n{wear_line(rules)}\n"
  if spares_read is some(count) { "{lines}Spares read: {count}.\n" } else { lines }
}

// `spares_read` is the size of the stock, if there is one.
pub fn render(rules: Rules, entries: [Entry], spares_read: Int? = none) -> Text {
  proved require every entry in entries { is_planned(rules, entries, entry) }
  claim result.starts_with(unicode.format_table(table_rows(rules, entries), alignments))
  claim result.ends_with(listing(rules, spares_read))

  """
    {unicode.format_table(table_rows(rules, entries), alignments)}
    {totals(entries, spares_read is not none)}
    Sizes are in mm. A cut is what comes off the diameter, so its depth is half that.

    {listing(rules, spares_read)}
    """
}

// A skim that's no larger than what its wheel's flange needs changes nothing in the report. Here a
// vehicle that's refused has no entries, so both vehicles are refused or neither is.
pub proof fn covered_skims_change_nothing(
  rules: Rules,
  a: [Wheel],
  b: [Wheel],
  stock_a: Stock?,
  stock_b: Stock?,
) {
  require has_whole_axles(a) and has_whole_axles(b) and are_like_vehicles(rules, a, b)
  require (stock_a is none) == (stock_b is none)
  require are_like_stocks(rules, stock_a else [], stock_b else [])
  claim render(rules, planner.plan(rules, a, stock_a) catch _ { [] }, stock_a?.size)
    == render(rules, planner.plan(rules, b, stock_b) catch _ { [] }, stock_b?.size)

  planner.same_plan(rules, a, b, stock_a, stock_b)
  plan_a = planner.plan(rules, a, stock_a) catch _ { [] }
  plan_b = planner.plan(rules, b, stock_b) catch _ { [] }
  same_report(rules, plan_a, plan_b, stock_a?.size)
}

// The terms that the claims use. They give the meaning of each thing that the report can say.

// What the wording relies on. It's true of whatever `planner.plan` returns for these rules.
spec fn is_planned(rules: Rules, entries: [Entry], entry: Entry) -> Bool {
  planner.has_table_losses(rules, entry)
    and planner.cut_adds_up(rules, entry)
    and (entry.action is :condemn(_)) == depot.is_scrap(rules, entry.wheel)
    and planner.reason_is_true(rules, entries, entry)
}

// A wheel that stays has one row. One that leaves has no cut, and is followed by its replacement.
spec fn tells_truth(rules: Rules, entries: [Entry], entry: Entry, rows: [List<Text>]) -> Bool {
  wheel = entry.wheel
  at = wheel.position
  rows.size == (if entry.action is :keep(_) { 1 } else { 2 })
    and every row in rows { row.size == 8 and row[0] == at.bogie and row[1] == at.axle }
    and rows[0][2] == at.side.name
    and rows[0][3] == "{wheel.figures.diameter}"
    and rows[0][4] == "{wheel.figures.wear}"
    and match entry.action {
      :keep(cut) => rows[0][5] == "{cut}"
        and rows[0][6] == "{entry.final_diameter}"
        and is_true_of_cut(
          rules,
          entries,
          entry,
          entry.flange_loss,
          wheel.figures.skim,
          cut,
          rows[0][7],
        )
      :condemn(cut) => rows[0][5] == "-"
        and rows[0][6] == "-"
        and is_true_of_condemned(rules, entry, rows[0][7])
        and shows_replacement(rules, entries, entry, cut, rows[1])
      :remove(cut) => rows[0][5] == "-"
        and rows[0][6] == "-"
        and is_true_of_removed(entries, entry, rows[0][7])
        and shows_replacement(rules, entries, entry, cut, rows[1])
    }
}

spec fn shows_replacement(
  rules: Rules,
  entries: [Entry],
  entry: Entry,
  cut: Length,
  row: [Text],
) -> Bool {
  side = entry.wheel.position.side
  row.size == 8 and row[5] == "{cut}" and row[6] == "{entry.final_diameter}" and match entry.spare {
    some(spare) => row[2] == "{side.name} (spare {spare.name})"
      and row[3] == "{spare.wheel.diameter}"
      and row[4] == "{spare.wheel.wear}"
      and is_true_of_cut(rules, entries, entry, spare.flange_loss, spare.wheel.skim, cut, row[7])
    none => row[2] == "{side.name} (new)"
      and row[3] == "{rules.replacement}"
      and row[4] == "-"
      and is_true_of_cut(rules, entries, entry, 0, 0, cut, row[7])
  }
}

spec fn is_true_of_cut(
  rules: Rules,
  entries: [Entry],
  entry: Entry,
  loss: Length,
  skim: Length,
  cut: Length,
  reason: Str,
) -> Bool {
  opaque
  if cut == 0 { return reason == "needs no cut" }
  if cut == loss { return reason == "restores its flange" }
  if cut == skim { return reason == "clears its tread" }
  if skim > loss {
    return blames_truly(rules, entries, entry, reason, " (its tread needs {skim})")
  }

  if loss == 0 { return blames_truly(rules, entries, entry, reason, "") }
  blames_truly(rules, entries, entry, reason, " (its flange needs {loss})")
}

// `planner.plan` claims that any plan with fewer changes than its own costs more.
spec fn is_true_of_removed(entries: [Entry], entry: Entry, reason: Str) -> Bool {
  has_condemned_partner = any other in entries {
    are_partners(entry.wheel.position, other.wheel.position) and other.action is :condemn(_)
  }

  if has_condemned_partner { return reason == "REMOVED: its partner is condemned" }
  reason == "REMOVED: changing this axle costs less than keeping it"
}

spec fn is_true_of_condemned(rules: Rules, entry: Entry, reason: Str) -> Bool {
  (diameter, loss, minimum) = (entry.wheel.figures.diameter, entry.flange_loss, rules.minimum)
  if diameter < minimum {
    return reason == "CONDEMNED: already below the minimum diameter of {minimum}"
  }

  skim = entry.wheel.figures.skim
  if skim > loss {
    return diameter - skim < minimum
      and reason
        == "CONDEMNED: its tread needs {skim}, "
          + "which would take it below the minimum diameter of {minimum}"
  }

  ending = "{loss}, which would take it below the minimum diameter of {minimum}"
  diameter - loss < minimum
    and match wear.diameter_lost(rules.wear_table, entry.wheel.figures.wear) {
      some(listed) => loss == listed and reason == "CONDEMNED: its flange needs {ending}"
      none => any row in rules.wear_table { row.loss == loss }
        and reason
          == "CONDEMNED: its wear is beyond the table, so its flange needs at least {ending}"
    }
}

// The figure in the reason is the real difference between the two wheels' final diameters.
spec fn blames_truly(
  rules: Rules,
  entries: [Entry],
  entry: Entry,
  reason: Str,
  ending: Str,
) -> Bool {
  cause = entry.cause else return false
  neighbor = entries.get(cause.neighbor) else return false
  gap = Length.of(entry.final_diameter - neighbor.final_diameter) else return false
  at = neighbor.wheel.position
  planner.holds_down(rules, neighbor, entry, cause.scope) and match neighbor.action {
    :keep(_) => reason == "{cause.scope.name} limit: {gap} above {at}{ending}"
    :condemn(_) | :remove(_) => match neighbor.spare {
      some(spare) =>
        reason == "{cause.scope.name} limit: {gap} above spare {spare.name} {at.side.name}{ending}"
      none => reason == "{cause.scope.name} limit: {gap} above the new {at}{ending}"
    }
  }
}
