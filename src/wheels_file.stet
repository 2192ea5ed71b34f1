// Reads one vehicle's measurements, from CSV with a header and a row for each wheel.
import csv
import unicode
import ./input { Mistake, read_length }
import ./wheel { Position, Side, Wheel }

type Column = bogie | axle | side | diameter | wear

// Each name's first spelling, by its key. If "A" and "a" were two bogies, the bogie limit would
// silently stop applying between them.
type Spellings = Map<(Column, Text), Text>

fn cell(reader: csv.Reader, column: Column) -> Str {
  unicode.trim(reader.get(column.name) else panic("the header was checked for every column"))
}

// Text that's pasted into a spreadsheet can bring invisible characters and odd spaces with it.
// Names that differ only in those look the same in the report, so they have the same key.
fn spelling_key(name: Str) -> Text {
  var visible = ""
  for char in name.chars {
    if not unicode.is_default_ignorable(char) { visible.push_char(char) }
  }

  unicode.name_key(unicode.words(visible).join(" "))
}

fn read_name(reader: csv.Reader, column: Column, edit spellings: Spellings) -> Text {
  name = cell(reader, column)
  key = spelling_key(name)
  if key.is_empty() {
    fail Mistake { line: reader.line, message: "the {column.name} is blank" }
  }

  spellings.get_or_insert((column, key), name)
}

fn read_side(reader: csv.Reader) -> Side {
  text = cell(reader, :side)
  match text.lower_ascii() {
    "left" | "l" => :left
    "right" | "r" => :right
    else => fail Mistake {
      line: reader.line,
      message: "side: expected left or right, but found \"{text}\"",
    }
  }
}

fn read_wheel(reader: csv.Reader, edit spellings: Spellings) -> Wheel {
  Wheel {
    position: Position {
      bogie: read_name(reader, :bogie, edit spellings),
      axle: read_name(reader, :axle, edit spellings),
      side: read_side(reader),
    },
    diameter: read_length(cell(reader, :diameter), "diameter", reader.line),
    wear: read_length(cell(reader, :wear), "wear", reader.line),
  }
}

fn read_header(text: Str) -> csv.Reader {
  var reader = csv.named_reader(text, ',')
  reader.rename_columns(name => unicode.name_key(name))
  if Column.all.first_where(column => not reader.names.has(column.name)) is some(missing) {
    fail Mistake { line: none, message: "the header has no \"{missing.name}\" column" }
  }

  reader
}

// An unmeasured wheel could be the smallest on the vehicle, so no plan is safe without it.
fn check_pairs(line_of: Map<Position, Int>) {
  for position, line in line_of {
    partner = Position { ..position, side: if position.side is :left { :right } else { :left } }
    if not line_of.has(partner) {
      fail Mistake { line, message: "this wheel's partner, {partner}, is missing" }
    }
  }
}

fn read_wheels(text: Str) -> List<Wheel> {
  var reader = read_header(text)
  var wheels = List<Wheel>(), line_of = Map<Position, Int>(), spellings: Spellings = Map()
  while reader.next() {
    wheel = read_wheel(reader, edit spellings)
    if line_of.get(wheel.position) is some(earlier) {
      fail Mistake { line: reader.line, message: "{wheel.position} is already on line {earlier}" }
    }

    line_of[wheel.position] = reader.line
    wheels.push(wheel)
  }

  if wheels.is_empty() { fail Mistake { line: none, message: "there are no wheels" } }
  check_pairs(line_of)
  wheels
}

// Returns the wheels in the file's order.
pub fn parse(text: Str) -> List<Wheel> {
  read_wheels(text) catch csv.ParseError(e) {
    fail Mistake { line: e.line, message: "{e.kind.message()}" }
  }
}
