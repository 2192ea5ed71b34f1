// What holds of both the measurements and the stock.
import ./fixtures { InputFile, comment_message, ditto_message, mistake_in }
import ./spares_file
import ./wheels_file

// `names` are the columns that name an axle, and `prefix` is what comes before an axle's number.
table File     | input: InputFile | names: Str   | prefix: Str {
  measurements | :wheels          | "bogie,axle" | "A,"
  spares       | :spares          | "wheelset"   | "W"
}

fn File.header(self) -> Text { "{@names},side,diameter,wear" }

// Each wheel has a diameter of its own, so that one can't pass for another.
fn File.row(self, index: Int) -> Text {
  "{@prefix}{index / 2},{if index % 2 == 0 { "left" } else { "right" }},{850 + index},0"
}

// Returns each wheel's figures.
fn File.figures(self, text: Str) -> List<Figures> {
  match self {
    :measurements => wheels_file.parse(text).map(wheel => wheel.figures)
    :spares => spares_file.parse(text).flat_map(spare => [spare.left, spare.right])
  }
}

// One axle, with the same cells added to both its rows.
fn File.with_columns(self, headings: Str, cells: Str) -> Text {
  "{@header()},{headings}\n{@row(0)},{cells}\n{@row(1)},{cells}\n"
}

table Unseen  | written: Str {
  nothing     | ""
  zero_width  | "\u{200b}"
  soft_hyphen | "\u{ad}"
  control     | "\u{7f}"
}

table Affix | written: Str {
  nothing   | ""
  space     | " "
  letter    | "s"
  unit      | " (mm)"
  word      | "Tread_"
}

test "skims are read or refused under any heading that has the word in it" (
  file: File,
  before: Affix,
  letters: [(Bool, Unseen); 4],
  after: Affix,
) {
  var heading: Text = before.written
  for i, (is_capital, unseen) in letters {
    heading.add("{(if is_capital { "SKIM" } else { "skim" })[i..i + 1]}{unseen.written}")
  }

  heading.add(after.written)
  alone = file.with_columns(heading, "1.5")
  if "{before.written}{after.written}".is_blank() {
    expect file.figures(alone).map(wheel => wheel.skim) == [1.5, 1.5]
  } else {
    expect mistake_in(file.input, alone)
      == "line 1: the heading \"{heading.trim()}\" isn't read: use \"skim\" for the column of skims"

    // Beside the real column, it's just an extra one.
    for text in [
      file.with_columns("{heading},Skim\u{200b}", "March,2"),
      file.with_columns("skim,{heading}", "2,1.5"),
    ] {
      expect file.figures(text).map(wheel => wheel.skim) == [2, 2]
    }
  }
}

test "a heading that doesn't have the word is still ignored" {
  file = each(File.all)
  text = file.with_columns(each("ski m", "skid", "flat"), "1.5")
  expect file.figures(text).map(wheel => wheel.skim) == [0, 0]
}

// Two columns of notes go before, among or after the figures. Each bit of `marks` puts a ditto mark
// in one of their ten cells, counting the headings.
test "wherever there are ditto marks, every wheel has its own figures or the file is refused" {
  file = each(File.all)
  lines = [file.header()] + List.filled_by(4, i => file.row(i))
  diameters: List<Length> = [850, 851, 852, 853]
  figures = diameters.map(diameter => Figures { diameter, wear: 0 })
  width = file.header().split(',').count()
  places = each([0, width - 2], [0, width], [width - 2, width - 2], [width - 2, width])
  for marks in 0..1024 {
    var text = ""
    for i, line in lines {
      var cells = line.split(',').list()
      for j, place in reverse places {
        cells.insert(place, if ((marks >> (2 * i + j)) & 1) == 1 { "\"" } else { "note" })
      }

      text.add("{cells.join(",")}\n")
    }

    found = file.figures(text) catch _ {
      expect marks > 0
      continue
    }

    expect (text, found) == (text, figures)
  }
}

// Five columns of notes go around the figures, and the left wheels come first. Each bit of `marks`
// puts a ditto mark in one note of one axle's rows, so an axle that's hidden is hidden whole.
test "however ditto marks pair up within rows, no axle is hidden" {
  file = each(File.all)
  place = each(0..=5)
  var unmarked = List<Figures>()
  for marks in 0..1024 {
    var text = with_five_notes(file.header(), place, marks: 0)
    for i in [0, 2, 1, 3] {
      text.add(with_five_notes(file.row(i), place, marks >> (i / 2 * 5)))
    }

    found = file.figures(text) catch _ {
      expect marks > 0
      continue
    }

    if marks == 0 { unmarked = found }
    expect (text, found) == (text, unmarked) and found.size == 4
  }
}

// `place` of the notes come before the line's own cells.
fn with_five_notes(line: Str, place: Int, marks: Int) -> Text {
  var cells: List<Str> = List.filled_by(5, i => if ((marks >> i) & 1) == 1 { "\"" } else { "note" })
  cells.insert(place, line)
  "{cells.join(",")}\n"
}

test "ditto marks with no comma between them can't make rows part of the header" {
  file = each(File.all)
  expect mistake_in(
    file.input,
    "note,{file.header()},\"\n\",{file.row(0)},\"\n\",{file.row(1)},ok\n",
  ) == "line 1: a heading is only a line break, so ditto marks (\") may have joined rows together"

  // As the last heading, it has no row after it to hide.
  expect file.figures(file.with_columns("\"\n\"", "ok")).size == 2
}

test "a note may be only a line break, unless its row could be two rows" {
  file = each(File.all)
  commas = ",".repeat(file.header().count(",") + 1)
  expect file.figures(file.with_columns("a,b", "\"\n\",\"{commas}\"")).size == 2
  expect file.figures(file.with_columns("a,b", "\"{commas},\",\"\n\"")).size == 2
  expect mistake_in(file.input, file.with_columns("a,b", "\"\n\",\"{commas},\""))
    == "line 2: a cell is only a line break, so ditto marks (\") may have joined rows together"
}

table LineBreak       | written: Str {
  lf                  | "\n"
  cr_lf               | "\r\n"
  cr                  | "\r"
  vertical_tab        | "\u{b}"
  form_feed           | "\u{c}"
  next_line           | "\u{85}"
  line_separator      | "\u{2028}"
  paragraph_separator | "\u{2029}"
}

test "a cell or a heading may hold a line break or a comma, but not both" {
  file = each(File.all)
  line_break = each(LineBreak.all).written
  one = "\"slid{line_break}on leaves\",\"checked, fine\""
  expect file.figures(file.with_columns(one, one)) == file.figures(file.with_columns("note", "ok"))

  both = each("\"slid,{line_break}twice\"", "\"{line_break},\"")
  expect mistake_in(file.input, file.with_columns(both, "ok")) == "line 1: {ditto_message}"
  expect mistake_in(file.input, file.with_columns("note", both)) == "line 2: {ditto_message}"
}

test "such a cell is reported where its row starts, and only broken CSV in that row comes first" {
  file = each(File.all)
  both = "\"a,\nb\""
  for header in [both, "{file.header()},wear,{both}", "{file.header()},skims,{both}"] {
    expect mistake_in(file.input, "\n{header}\n") == "line 2: {ditto_message}"
  }

  axle = file.with_columns("note", "\"two\nlines\"")
  for row in [both, "\"two\nlines\",{both}", "{file.row(0)},{both}", "{file.row(2)}x,{both}"] {
    expect mistake_in(file.input, "{axle}{row}\n") == "line 6: {ditto_message}"
  }

  expect mistake_in(file.input, "{axle}{both},5\"\n") == "line 7: an unquoted cell contains a quote"
  expect mistake_in(file.input, "{axle}{file.row(2)}x,ok\n{both}\n")
    .starts_with("line 6: wear: expected")
}

table Indent | written: Str {
  space      | " "
  tab        | "\t"
  no_break   | "\u{a0}"
  zero_width | "\u{200b}"
  order_mark | "\u{feff}"
  control    | "\u{7f}"
}

test "a comment in the stock is refused, wherever it is and whatever it says" (
  indents: List<Indent>,
  position: u8,
) {
  mark = indents.map(indent => "{indent.written}").join("") + "#"
  stock_file = File.spares
  at = Int(position) % 5 + 1
  for comment in [
    mark,
    "{mark}{stock_file.row(4)}\n{mark}{stock_file.row(5)}",
    "{mark} on coach 7",
    "{mark},,,",
    "\"{mark}W9\",top,big,0,extra",
  ] {
    var lines = [stock_file.header()] + List.filled_by(4, i => stock_file.row(i))
    lines.insert(at, comment)
    expect mistake_in(:spares, lines.join("\n")) == "line {at + 1}: {comment_message}"
  }
}

test "ditto marks come before a comment in the same row" {
  expect mistake_in(:spares, "{File.spares.header()}\n#W1,\"\nW2,\"") == "line 2: {ditto_message}"
}

test "a # anywhere else is still part of a heading, a name or a note" {
  file = each(File.all)
  expect file.figures("#,{file.header()}\nNo #1,#{file.row(0)}\n,#{file.row(1)}").size == 2
  if file is :measurements {
    expect file.figures("{file.header()}\n#{file.row(0)}\n#{file.row(1)}").size == 2
  }
}
