// Reads CSV that has a header and a row for each wheel, as a spreadsheet exports it. Every failure
// here is a Mistake, except that each file's reader decides how to report a MissingColumn.
import csv
import unicode
import ./ditto
import ./input { Mistake, read_length }
import ./length { Length }
import ./spelling { Spellings, is_blank, spelling_key }
import ./wheel { Figures, Side }

pub type Column = vehicle | bogie | axle | wheelset | side | diameter | wear | skim

pub data MissingColumn { column: Column, line: Int }

pub MissingColumn is Shown {
  fn text(self) -> Text { "the header has no \"{@column.name}\" column" }
}

// `headings` has the key of each column's name. Only those of the columns that we read have to be
// unique, so csv's own named reader is too strict.
pub type Sheet { pub readonly reader: csv.Reader, pub readonly headings: List<Text> }

fn csv_mistake(kind: csv.ErrorKind, line: Int) -> Mistake {
  Mistake { line, message: "{kind.message()}" }
}

fn read_row(edit reader: csv.Reader) -> Bool {
  reader.next() catch broken { fail csv_mistake(broken.kind, broken.line) }
}

// A required heading that has an invisible character in it is reported as missing. An optional
// one would be taken for an extra column's, and its cells would silently be left out.
fn heading_key(heading: Str, optional: [Column]) -> Text {
  key = spelling_key(heading)
  if optional.any(column => column.name == key) { key } else { unicode.name_key(heading) }
}

// Skims under a heading such as "Skim (mm)" would be left out, and their flats left on the wheels.
fn check_skim_heading(header: [Text], line: Int) {
  if header.any(heading => spelling_key(heading) == "skim") { return }
  near = header.first_where(heading => spelling_key(heading).contains("skim")) else return
  fail Mistake {
    line,
    message: "the heading \"{unicode.trim(near)}\" isn't read: use \"skim\" for the column of skims",
  }
}

pub fn Sheet.open(text: Str, required: [Column], optional: [Column]) -> Sheet {
  claim if succeeds {
    every column in required { result.headings.has(column.name) }
  }

  var reader = csv.reader(text, ',')
  var headings = List<Text>()
  if read_row(edit reader) {
    ditto.check_header(reader.row, reader.line)
    headings = reader.row.map(name => heading_key(name, optional))
  }

  for column in required {
    count = headings.count(heading => heading == column.name)
    if count == 0 { fail MissingColumn { column, line: reader.line } }
    if count > 1 { fail csv_mistake(:duplicate_column, reader.line) }
  }

  for column in optional {
    if headings.count(heading => heading == column.name) > 1 {
      fail csv_mistake(:duplicate_column, reader.line)
    }
  }

  check_skim_heading(reader.row, reader.line)
  Sheet { reader, headings }
}

// Whether the reader's row and all those after it are blank, as a spreadsheet's export may end. If
// anything else follows a blank row, even broken CSV, that row is the first mistake.
fn is_blank_to_end(reader: csv.Reader) -> Bool {
  var ahead = copy reader
  while ahead.row.all(cell => is_blank(cell)) {
    has_more = ahead.next() catch _ { return false }
    if not has_more { return true }
  }

  false
}

// Moves to the next row, and returns false if there's none, or only blank ones. That row may have
// any number of cells, so its columns can only be read through `row`.
pub fn Sheet.next(edit self) -> Bool {
  claim if succeeds and result { @reader.remaining().size < (old @reader).remaining().size }

  if not read_row(edit @reader) or is_blank_to_end(@reader) { return false }
  ditto.check_cells(@reader.row, @reader.line)
  true
}

// A row that has a cell for each heading.
pub type Row { headings: [Text], cells: [Text], pub readonly line: Int }
  claim @cells.size == @headings.size

// Returns the row that `next` moved to.
pub fn Sheet.row(self) -> Row {
  (cells, line) = (@reader.row[..], @reader.line)
  if cells.size != @headings.size { fail csv_mistake(:wrong_cell_count, line) }
  ditto.check_full_row(cells, line)
  Row { headings: @headings, cells, line }
}

fn Row.cell(self, column: Column) -> Str {
  index = @headings.find(column.name) else panic("the header was checked for every column")
  unicode.trim(@cells[index])
}

// Returns the cell in an optional column, if there's such a column and the cell isn't blank.
pub fn Row.optional_cell(self, column: Column) -> Str? {
  text = unicode.trim(@cells[try @headings.find(column.name)])
  if is_blank(text) { none } else { text }
}

pub fn Row.name(self, column: Column, edit spellings: Spellings) -> Text {
  spellings.first_spelling(@cell(column))
    else fail Mistake { line: @line, message: "the {column.name} is blank" }
}

pub fn Row.side(self) -> Side {
  text = @cell(:side)
  match text.lower_ascii() {
    "left" | "l" => :left
    "right" | "r" => :right
    else => fail Mistake {
      line: @line,
      message: "side: expected left or right, but found \"{text}\"",
    }
  }
}

fn Row.length(self, column: Column) -> Length { read_length(@cell(column), column.name, @line) }

// A blank skim means 0, and so does having no such column.
pub fn Row.figures(self) -> Figures {
  Figures {
    diameter: @length(:diameter),
    wear: @length(:wear),
    skim: if @optional_cell(:skim) is none { 0 } else { @length(:skim) },
  }
}
