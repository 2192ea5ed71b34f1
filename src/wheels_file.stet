// Reads one vehicle's measurements, from CSV with a header and a row for each wheel.
import csv
import unicode
import ./depot { DiameterRange }
import ./input { Mistake, read_length }
import ./wheel { Position, Side, Wheel }

type Column = bogie | axle | side | diameter | wear

const vehicle_heading = "vehicle"  // This column is optional.

// Each name's first spelling, by its key. If "A" and "a" were two bogies, the bogie limit would
// silently stop applying between them.
type Spellings = Map<(Column, Text), Text>

// `headings` has the key of each column's name. Only those of the columns that we read have to be
// unique, so csv's own named reader is too strict.
type Sheet { reader: csv.Reader, headings: List<Text> }
  claim every column: Column { @headings.has(column.name) }

// A required heading that has an invisible character in it is reported as missing. The vehicle's
// would be taken for an extra column's, and its check would silently be left out.
fn heading_key(heading: Str) -> Text {
  if spelling_key(heading) == vehicle_heading { vehicle_heading } else { unicode.name_key(heading) }
}

fn Sheet.open(text: Str) -> Sheet {
  var reader = csv.reader(text, ',')
  var headings = List<Text>()
  if reader.next() { headings = reader.row.map(name => heading_key(name)) }
  for column in Column.all {
    count = headings.count(heading => heading == column.name)
    if count == 0 {
      fail Mistake { line: none, message: "the header has no \"{column.name}\" column" }
    }

    if count > 1 {
      fail csv.ParseError { line: reader.line, kind: :duplicate_column }
    }
  }

  if headings.count(heading => heading == vehicle_heading) > 1 {
    fail csv.ParseError { line: reader.line, kind: :duplicate_column }
  }

  Sheet { reader, headings }
}

// Whether the reader's row and all those after it are blank, as a spreadsheet's export may end. If
// anything else follows a blank row, even broken CSV, that row is the first mistake.
fn is_blank_to_end(reader: csv.Reader) -> Bool {
  var ahead = copy reader
  while ahead.row.all(cell => is_blank(cell)) {
    has_more = ahead.next() catch _ { return false }
    if not has_more { return true }
  }

  false
}

// Moves to the next row, and returns false if there's none, or only blank ones.
fn Sheet.next(edit self) -> Bool {
  claim if succeeds and result { @reader.row.size == @headings.size }
  claim if succeeds and result { @reader.remaining().size < (old @reader).remaining().size }

  if not @reader.next() or is_blank_to_end(@reader) { return false }
  if @reader.row.size != @headings.size {
    fail csv.ParseError { line: @line(), kind: :wrong_cell_count }
  }

  true
}

fn Sheet.line(self) -> Int { @reader.line }

fn Sheet.cell(self, column: Column) -> Str {
  index = @headings.find(column.name) else panic("the header was checked for every column")
  unicode.trim(@reader.row[index])
}

// A tab or a line break is a control character too, but it counts as a space.
fn is_invisible(char: Char) -> Bool {
  unicode.is_default_ignorable(char)
    or (unicode.category(char) is :control | :format and not char.is_space())
}

// Text that's pasted into a spreadsheet can bring invisible characters and odd spaces with it.
// Names that differ only in those look the same there, so they have the same key.
fn spelling_key(name: Str) -> Text {
  var visible = ""
  for char in name.chars {
    if not is_invisible(char) { visible.push_char(char) }
  }

  unicode.name_key(unicode.words(visible).join(" "))
}

fn is_blank(cell: Str) -> Bool { spelling_key(cell).is_empty() }

// Returns the vehicle that this row names, if any.
fn Sheet.vehicle(self) -> Str? {
  name = unicode.trim(@reader.row[try @headings.find(vehicle_heading)])
  if is_blank(name) { none } else { name }
}

// Wheels from two vehicles would be cut to match each other.
fn check_vehicle(name: Str, first: Str, line: Int) {
  if spelling_key(name) != spelling_key(first) {
    fail Mistake { line, message: "vehicle {name} can't share a file with vehicle {first}" }
  }
}

fn read_name(sheet: Sheet, column: Column, edit spellings: Spellings) -> Text {
  name = sheet.cell(column)
  key = spelling_key(name)
  if key.is_empty() {
    fail Mistake { line: sheet.line(), message: "the {column.name} is blank" }
  }

  spellings.get_or_insert((column, key), name)
}

fn read_side(sheet: Sheet) -> Side {
  text = sheet.cell(:side)
  match text.lower_ascii() {
    "left" | "l" => :left
    "right" | "r" => :right
    else => fail Mistake {
      line: sheet.line(),
      message: "side: expected left or right, but found \"{text}\"",
    }
  }
}

fn read_wheel(sheet: Sheet, edit spellings: Spellings) -> Wheel {
  Wheel {
    position: Position {
      bogie: read_name(sheet, :bogie, edit spellings),
      axle: read_name(sheet, :axle, edit spellings),
      side: read_side(sheet),
    },
    diameter: read_length(sheet.cell(:diameter), "diameter", sheet.line()),
    wear: read_length(sheet.cell(:wear), "wear", sheet.line()),
  }
}

// A mistyped diameter would get a huge cut, force cuts on the rest, or condemn a good wheel.
fn check_diameter(wheel: Wheel, range: DiameterRange?, line: Int) {
  claim fails == not depot.fits_range(range, [wheel])

  if range is some(ends) and not ends.includes(wheel.diameter) {
    fail Mistake { line, message: "the diameter {wheel.diameter} is outside the range {ends}" }
  }
}

// An unmeasured wheel could be the smallest on the vehicle, so no plan is safe without it.
fn check_pairs(line_of: Map<Position, Int>) {
  claim if succeeds {
    every a, _ in line_of {
      any b, _ in line_of { are_partners(a, b) }
    }
  }

  for position, line in line_of {
    partner = Position { ..position, side: if position.side is :left { :right } else { :left } }
    if not line_of.has(partner) {
      fail Mistake { line, message: "this wheel's partner, {partner}, is missing" }
    }
  }
}

fn read_wheels(text: Str, range: DiameterRange?) -> List<Wheel> {
  claim if succeeds { has_whole_axles(result) and depot.fits_range(range, result) }

  var sheet = Sheet.open(text)
  var wheels = List<Wheel>(), line_of = Map<Position, Int>(), spellings: Spellings = Map()
  var vehicle: Text? = none
  while sheet.next() {
    decreases sheet.reader.remaining().size
    invariant every i, a in wheels {
      every j, b in wheels { i == j or a.position != b.position }
    }

    invariant every a in wheels { line_of.has(a.position) }
    invariant every position, _ in line_of {
      any a in wheels { a.position == position }
    }

    if sheet.vehicle() is some(name) {
      if vehicle is some(first) { check_vehicle(name, first, sheet.line()) } else { vehicle = name }
    }

    wheel = read_wheel(sheet, edit spellings)
    check_diameter(wheel, range, sheet.line())
    if line_of.get(wheel.position) is some(earlier) {
      fail Mistake { line: sheet.line(), message: "{wheel.position} is already on line {earlier}" }
    }

    line_of[wheel.position] = sheet.line()
    wheels.push(wheel)
  }

  if wheels.is_empty() { fail Mistake { line: none, message: "there are no wheels" } }
  check_pairs(line_of)
  wheels
}

// Returns the wheels in the file's order.
pub fn parse(text: Str, range: DiameterRange? = none) -> List<Wheel> {
  claim terminates
  claim never panics
  claim if succeeds { has_whole_axles(result) and depot.fits_range(range, result) }

  read_wheels(text, range) catch csv.ParseError(e) {
    fail Mistake { line: e.line, message: "{e.kind.message()}" }
  }
}

// There's at least one axle, and each has exactly one wheel on each side.
spec fn has_whole_axles(wheels: [Wheel]) -> Bool {
  wheels.size > 0
    and every i, a in wheels {
      every j, b in wheels { i == j or a.position != b.position }
    }
    and every a in wheels {
      any b in wheels { are_partners(a.position, b.position) }
    }
}

spec fn are_partners(a: Position, b: Position) -> Bool {
  a.bogie == b.bogie and a.axle == b.axle and a.side != b.side
}
