// Reads the depot's rules. Each line is a setting or a row of the wear table, in any order:
//
//     axle limit 1    # a comment
//     layout 2 2
//     wear 3 loses 6
import unicode
import ./depot { DiameterRange, Layout, Rules }
import ./input { Mistake, is_line_break, read_length }
import ./length { Length }
import ./matching { Limits }
import ./wear { Row }

// The settings that are one size each. A message calls a setting by its `title`.
table Key     | words: Str             | title: Str {
  minimum     | "minimum diameter"     | "the minimum diameter"
  replacement | "replacement diameter" | "the replacement diameter"
  axle        | "axle limit"           | "the axle limit"
  bogie       | "bogie limit"          | "the bogie limit"
  vehicle     | "vehicle limit"        | "the vehicle limit"
  change_cost | "change costs"         | "\"change costs\""
}

// What the lines so far have said.
type Draft {
  given: Set<Text> = Set(),  // the settings' titles
  sizes: Map<Key, Length> = Map(),
  rows: List<Row> = [],
  layout: Layout? = none,
  diameter_range: DiameterRange? = none,
}
  claim wear.is_consistent(@rows)

fn unknown_line(line: Int) -> Mistake {
  forms = Key.all.map(key => "\"{key.words} N\"").join(", ")
  other_forms = "\"layout N N ...\", \"diameter range N to N\" or \"wear N loses N\""
  Mistake { line, message: "expected {forms}, {other_forms}" }
}

// A setting that's repeated is reported as that, even if its value is wrong too.
fn Draft.mark_given(edit self, title: Str, line: Int) {
  if not @given.add(title) { fail Mistake { line, message: "{title} is given twice" } }
}

fn Draft.add_size(edit self, name: Str, value: Str, line: Int) {
  key = Key.all.first_where(key => key.words == name) else fail unknown_line(line)
  @mark_given(key.title, line)
  @sizes[key] = read_length(value, name, line)
}

fn Draft.add_layout(edit self, words: [Str], line: Int) {
  @mark_given("the layout", line)
  counts = words.map(word => word.parse_digits(10) else fail bad_layout(words, line))
  @layout = Layout.of(counts) else fail bad_layout(words, line)
}

fn bad_layout(words: [Str], line: Int) -> Mistake {
  expected = "a whole number of axles, 1 or more, for each bogie"
  Mistake { line, message: "layout: expected {expected}, but found \"{words.join(" ")}\"" }
}

fn Draft.add_diameter_range(edit self, low: Str, high: Str, line: Int) {
  @mark_given("the diameter range", line)
  @diameter_range = DiameterRange {
    low: read_length(low, "diameter range", line),
    high: read_length(high, "diameter range", line),
  }
}

// A table in which more wear costs less has a typo, which could leave a flange unrestored.
fn contradict(a: Row, b: Row) -> Bool {
  if a.up_to == b.up_to { return a.loss != b.loss }
  if a.up_to < b.up_to { a.loss > b.loss } else { a.loss < b.loss }
}

fn Draft.add_row(edit self, row: Row, line: Int) {
  if row.up_to == 0 and row.loss > 0 {
    fail Mistake { line, message: "a flange with no wear can't lose any diameter" }
  }

  if @rows.first_where(other => contradict(row, other)) is some(other) {
    fail Mistake { line, message: "this contradicts \"wear {other.up_to} loses {other.loss}\"" }
  }

  @rows.push(row)
}

// A comment would run on past any line break but LF or CR LF.
fn check_line_breaks(text: Str, line: Int) {
  for char in unicode.trim(text).chars {
    if char == '\r' {
      fail Mistake { line, message: "a CR isn't followed by an LF" }
    }

    if is_line_break(char) {
      fail Mistake { line, message: "a line break isn't LF or CR LF" }
    }
  }
}

fn Draft.add_line(edit self, text: Str, line: Int) {
  check_line_breaks(text, line)
  (content, _) = text.cut('#')
  words = content.words().list()
  match words {
    [] => {}
    ["layout", ..] => @add_layout(words[1..], line)
    ["diameter", "range", low, "to", high] => @add_diameter_range(low, high, line)
    ["wear", up_to, "loses", loss] => {
      row = Row { up_to: read_length(up_to, "wear", line), loss: read_length(loss, "loss", line) }
      @add_row(row, line)
    }
    [first, second, value] => @add_size("{first} {second}", value, line)
    else => fail unknown_line(line)
  }
}

fn Draft.required(self, key: Key) -> Length {
  @sizes.get(key) else fail Mistake { line: none, message: "{key.title} is missing" }
}

fn Draft.check_in_range(self, key: Key) {
  if @diameter_range is some(range) and not range.includes(@required(key)) {
    fail Mistake { line: none, message: "the diameter range doesn't include {key.title}" }
  }
}

fn Draft.finish(self) -> Rules {
  minimum = @required(:minimum)
  replacement = @required(:replacement)
  limits = Limits { axle: @required(:axle), bogie: @required(:bogie), vehicle: @required(:vehicle) }
  if replacement < minimum {
    fail Mistake { line: none, message: "the replacement diameter is below the minimum diameter" }
  }

  @check_in_range(:minimum)
  @check_in_range(:replacement)
  if @rows.is_empty() {
    fail Mistake { line: none, message: "the wear table is missing" }
  }

  Rules {
    minimum,
    replacement,
    limits,
    wear_table: @rows,
    layout: @layout,
    diameter_range: @diameter_range,
    change_cost: @sizes.get(:change_cost),
  }
}

pub fn parse(text: Str) -> Rules {
  claim terminates
  claim never panics
  claim if succeeds {
    result.wear_table.size > 0 and wear.is_consistent(result.wear_table)
  }

  claim if succeeds and result.diameter_range is some(range) {
    range.low <= result.minimum <= range.high and range.low <= result.replacement <= range.high
  }

  var draft = Draft {}
  for index, line in text.trim_prefix("\u{feff}").lines() { draft.add_line(line, index + 1) }
  draft.finish()
}
