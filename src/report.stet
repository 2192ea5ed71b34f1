// Words a plan for the planner: a row for each wheel and each replacement, and then the totals.
import unicode { Align }
import ./depot { Rules }
import ./matching { Cause }
import ./planner { Entry }

const headings: List<Text> = ["Bogie", "Axle", "Side", "Diameter", "Wear", "Cut", "Final", "Reason"]
const alignments: List<Align> = [:left, :left, :left, :right, :right, :right, :right, :left]

fn matching_reason(rules: Rules, entries: [Entry], cause: Cause) -> Text {
  neighbor = entries[cause.neighbor]
  name = match neighbor.action {
    :keep(_) => "{neighbor.wheel.position}"
    :condemn(_) => "the new {neighbor.wheel.position}"
  }

  "{cause.scope.name} limit: {rules.limits.of(cause.scope)} above {name}"
}

fn kept_reason(rules: Rules, entries: [Entry], entry: Entry) -> Text {
  cause = entry.cause
    else return if entry.flange_loss > 0 { "restores its flange" } else { "needs no cut" }
  reason = matching_reason(rules, entries, cause)
  if entry.flange_loss > 0 { "{reason} (its flange needs {entry.flange_loss})" } else { reason }
}

fn condemned_reason(rules: Rules, entry: Entry) -> Text {
  limit = "below the minimum diameter of {rules.minimum}"
  if entry.wheel.diameter < rules.minimum { return "CONDEMNED: already {limit}" }
  "CONDEMNED: its flange needs {entry.flange_loss}, which would take it {limit}"
}

fn replacement_reason(rules: Rules, entries: [Entry], entry: Entry) -> Text {
  if entry.cause is some(cause) { matching_reason(rules, entries, cause) } else { "needs no cut" }
}

fn rows_for(rules: Rules, entries: [Entry], entry: Entry) -> List<List<Text>> {
  wheel = entry.wheel
  at = wheel.position
  measured: List<Text> = [at.bogie, at.axle, at.side.name, "{wheel.diameter}", "{wheel.wear}"]
  match entry.action {
    :keep(cut) => {
      [measured + ["{cut}", "{entry.final_diameter}", kept_reason(rules, entries, entry)]]
    }
    :condemn(cut) => {
      new: List<Text> = [at.bogie, at.axle, "{at.side.name} (new)", "{rules.replacement}", "-"]
      [
        measured + ["-", "-", condemned_reason(rules, entry)],
        new + ["{cut}", "{entry.final_diameter}", replacement_reason(rules, entries, entry)],
      ]
    }
  }
}

// Counting the axles and bogies shows up one that was left out or misspelled.
fn totals(entries: [Entry]) -> Text {
  positions = entries.map(entry => entry.wheel.position)
  axles = Set.of(positions.map(at => (at.bogie, at.axle))).size.with_noun("axle", "axles")
  bogies = Set.of(positions.map(at => at.bogie)).size.with_noun("bogie", "bogies")
  to_cut = entries.count(entry => entry.action is :keep(cut) and cut > 0)
  condemned = entries.count(entry => entry.action is :condemn(_))
  untouched = entries.size - to_cut - condemned
  "{entries.size.with_commas()} wheels on {axles} in {bogies}: {to_cut.with_commas()} to cut, "
    + "{untouched.with_commas()} to leave, {condemned.with_commas()} condemned."
}

pub fn render(rules: Rules, entries: [Entry]) -> Text {
  var rows: List<List<Text>> = [headings]
  for entry in entries { rows.append(rows_for(rules, entries, entry)) }
  """
    {unicode.format_table(rows, alignments)}
    {totals(entries)}
    Sizes are in mm. A cut is what comes off the diameter, so its depth is half that.

    """
}
