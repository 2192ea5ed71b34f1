import unicode
import ./fixtures { all_chars, mistake_in, usual_rules, usual_rules_text }

fn mistake_in_added(line: Str) -> Text { mistake_in(:rules, "{usual_rules_text}\n{line}") }

expect parse(usual_rules_text) == usual_rules()

test "comments, blank lines, tabs, CR LF and a byte-order mark make no difference" {
  spaced = usual_rules_text.replace(" ", " \t").replace("\n", " # note\r\n\r\n")
  expect parse("\u{feff}{spaced}\r\n") == usual_rules()
}

test "a comment runs from the first # to the end of its line" {
  expect parse("{usual_rules_text}\n# wear 7 loses 20 # retired") == usual_rules()
}

test "any figures read back as they were written" (a: Length, b: Length, limits: Limits, row: Row) {
  loss: Length = if row.up_to == 0 { 0 } else { row.loss }
  rules = Rules {
    minimum: min(a, b),
    replacement: max(a, b),
    limits,
    wear_table: [Row { ..row, loss }],
  }

  text = """
    minimum diameter {rules.minimum}
    replacement diameter {rules.replacement}
    axle limit {limits.axle}
    bogie limit {limits.bogie}
    vehicle limit {limits.vehicle}
    wear {row.up_to} loses {loss}
    """
  expect parse(text) == rules
}

test "lines may come in any order" {
  rules = parse(usual_rules_text.lines().reversed().join("\n"))
  expect rules == Rules { ..usual_rules(), wear_table: usual_rules().wear_table.reversed() }
}

test "each setting is needed exactly once" {
  name =
    each("minimum diameter", "replacement diameter", "axle limit", "bogie limit", "vehicle limit")
  expect mistake_in(:rules, usual_rules_text.replace(name, "#")) == "the {name} is missing"
  expect mistake_in_added("{name} 900") == "line 9: the {name} is given twice"
}

test "a line that isn't understood is never skipped" {
  line = each(
    "axel limit 1",
    "axle limit 1 mm",
    "wear 7 15",
    "wear 7 loses",
    "840",
    "wear 7 loses 15 mm",
    "wear 7 gains 15",
  )
  expect mistake_in_added(line).starts_with("line 9: expected \"minimum diameter N\", ")
}

test "the error for such a line lists every form" {
  expect mistake_in(:rules, "840")
    == `line 1: expected "minimum diameter N", "replacement diameter N", "axle limit N", `
      + `"bogie limit N", "vehicle limit N", "change costs N", "layout N N ...", `
      + `"diameter range N to N" or "wear N loses N"`
}

test "a line that ends with a lone CR can't hide the next one in its comment" {
  expect mistake_in_added("wear 4 loses 9 # heavy\rwear 2 loses 4")
    == "line 9: a CR isn't followed by an LF"
  expect mistake_in_added(each("wear 4 loses 9\r", "wear 4 loses 9 # heavy\r\r\n")) == "no mistake"
}

test "nor can a line that ends with Unicode's line separator" {
  expect mistake_in_added("wear 4 loses 9 # heavy\u{2028}wear 2 loses 4")
    == "line 9: a line break isn't LF or CR LF"
}

// All white space either moves along the line, or starts a new one in some editor.
test "what follows a comment's line is read or refused, whatever ends that line" {
  space = each(all_chars().filter(char => char.is_space()))
  commented = "{usual_rules_text} # heavy{space}"
  if space == '\t' or unicode.category(space) is :space_separator {
    expect parse("{commented}wear 2 loses 4") == usual_rules()
  } else if space == '\n' {
    expect parse("{commented}wear 2 loses 4").wear_table.size == 4
  } else {
    expect parse("{commented}wear 2 loses 4") fails Mistake { line: 8, .. }
  }

  // With nothing after it on the line, it can't hide anything.
  expect parse("{commented}\n") == usual_rules()
}

test "a bad number is named" {
  expect mistake_in(:rules, "axle limit -1").starts_with("line 1: axle limit: expected millimeters")
  expect mistake_in(:rules, "wear x loses 1").starts_with("line 1: wear: expected millimeters")
  expect mistake_in(:rules, "wear 1 loses 0.001").starts_with("line 1: loss: expected millimeters")
}

test "more wear may cost the same, but never less" {
  expect mistake_in_added(each("wear 7 loses 14", "wear 2 loses 6", "wear 3 loses 6"))
    == "no mistake"
  expect mistake_in_added(each("wear 4 loses 5.99", "wear 2 loses 6.01", "wear 3 loses 7"))
    == "line 9: this contradicts \"wear 3.00 loses 6.00\""
}

test "no wear costs nothing" {
  expect mistake_in_added("wear 0 loses 0") == "no mistake"
  expect mistake_in(:rules, "wear 0 loses 1")
    == "line 1: a flange with no wear can't lose any diameter"
}

expect mistake_in(:rules, usual_rules_text.replace("wear", "#")) == "the wear table is missing"

test "a replacement has to reach the minimum" {
  expect mistake_in(:rules, usual_rules_text.replace("920", "840")) == "no mistake"
  expect mistake_in(:rules, usual_rules_text.replace("920", "839.99"))
    == "the replacement diameter is below the minimum diameter"
}

test "a minimum that's written with a point for thousands isn't read a thousand times too small" {
  expect mistake_in(:rules, usual_rules_text.replace("840", "1.170").replace("920", "1250"))
    .starts_with("line 1: minimum diameter: expected millimeters")
}

test "any layout reads back as it was written, on any line" (first: u8, others: List<u8>, at: u8) {
  layout: Layout = ([first] + others).map(extra => 1 + Int(extra))
  var lines = usual_rules_text.lines().map(line => "{line}")
  lines.insert(Int(at) % (lines.size + 1), "layout {layout.map(axles => "{axles}").join(" ")} # ok")
  expect parse(lines.join("\n")) == Rules { ..usual_rules(), layout }
}

test "a layout is whole numbers of 1 or more, given once" {
  counts = each("", "0", "2 0", "-2", "+2", "2.0", "2,2", "two", "2 2 axles", "9223372036854775808")
  expect mistake_in_added("layout {counts}")
    == "line 9: layout: expected a whole number of axles, 1 or more, for each bogie, "
      + "but found \"{counts}\""
  expect mistake_in_added("layout 2 2\nlayout 2 2") == "line 10: the layout is given twice"
}

test "a diameter range is read if it includes the minimum and the replacement, wherever it is" (
  drawn: DiameterRange,
  is_first: Bool,
) {
  // A drawn range hardly ever ends between the two.
  range = each(drawn, DiameterRange { ..drawn, high: 900 })
  line = "diameter range {range.low} to {range.high}"
  text = if is_first { "{line}\n{usual_rules_text}" } else { "{usual_rules_text}\n{line}" }
  if range.low <= 840 and range.high >= 920 {
    expect parse(text) == Rules { ..usual_rules(), diameter_range: range }
  } else if range.low <= 840 and range.high >= 840 {
    expect mistake_in(:rules, text) == "the diameter range doesn't include the replacement diameter"
  } else {
    expect mistake_in(:rules, text) == "the diameter range doesn't include the minimum diameter"
  }
}

test "the minimum and the replacement may be on either end of the range, but not outside it" {
  expect mistake_in_added("diameter range 840 to 920") == "no mistake"
  short = "diameter range " + each("840 to 919.99", "840 to 900", "800 to 840", "840 to 840")
  expect mistake_in(:rules, "{usual_rules_text.replace("920", "840")}\n{short}") == "no mistake"
  expect mistake_in_added(short) == "the diameter range doesn't include the replacement diameter"
  expect mistake_in_added("diameter range " + each("840.01 to 925", "800 to 839.99", "925 to 800"))
    == "the diameter range doesn't include the minimum diameter"
}

test "a diameter range is two sizes, given once" {
  expect mistake_in_added("diameter range " + each("800.000 to 925", "800 to 1,170", "-1 to 925"))
    .starts_with("line 9: diameter range: expected millimeters")
  malformed = each("", "800", "800 925", "800 to", "800 - 925", "800 to 925 mm")
  expect mistake_in_added("diameter range {malformed}").contains("\"diameter range N to N\"")
  expect mistake_in_added("diameter range 800 to 925\ndiameter range 800 to 925")
    == "line 10: the diameter range is given twice"
}

test "any cost of a change reads back as it was written" (cost: Length) {
  expect parse("change costs {cost}\n{usual_rules_text}")
    == Rules { ..usual_rules(), change_cost: cost }
}

test "the cost of a change is one size, given once" {
  expect mistake_in_added("change costs " + each("-1", "40.000", "40mm", "forty"))
    .starts_with("line 9: change costs: expected millimeters")
  expect mistake_in_added(each("change costs", "change costs 40 mm", "change cost 40"))
    .contains("\"change costs N\"")
  expect mistake_in_added("change costs 40\nchange costs 40")
    == "line 10: \"change costs\" is given twice"
}
