// Each of these is tried on both the measurements and the stock.
import ./fixtures { ditto_message, mistake_in }
import ./length { Length }
import ./sheet { File }
import ./wheel { Figures }

// Two columns of notes go before, among or after the figures. Each bit of `marks` puts a ditto mark
// in one of their ten cells, counting the headings.
test "wherever there are ditto marks, every wheel has its own figures or the file is refused" {
  file = each(File.all)
  lines = [file.header()] + List.filled_by(4, i => file.row(i))
  diameters: List<Length> = [850, 851, 852, 853]
  figures = diameters.map(diameter => Figures { diameter, wear: 0 })
  width = file.header().split(',').count()
  places = each([0, width - 2], [0, width], [width - 2, width - 2], [width - 2, width])
  for marks in 0..1024 {
    var text = ""
    for i, line in lines {
      var cells = line.split(',').list()
      for j, place in reverse places {
        cells.insert(place, if ((marks >> (2 * i + j)) & 1) == 1 { "\"" } else { "note" })
      }

      text.add("{cells.join(",")}\n")
    }

    found = file.figures(text) catch _ {
      expect marks > 0
      continue
    }

    expect (text, found) == (text, figures)
  }
}

// Five columns of notes go around the figures, and the left wheels come first. Each bit of `marks`
// puts a ditto mark in one note of one axle's rows, so an axle that's hidden is hidden whole.
test "however ditto marks pair up within rows, no axle is hidden" {
  file = each(File.all)
  place = each(0..=5)
  var unmarked = List<Figures>()
  for marks in 0..1024 {
    var text = with_five_notes(file.header(), place, marks: 0)
    for i in [0, 2, 1, 3] {
      text.add(with_five_notes(file.row(i), place, marks >> (i / 2 * 5)))
    }

    found = file.figures(text) catch _ {
      expect marks > 0
      continue
    }

    if marks == 0 { unmarked = found }
    expect (text, found) == (text, unmarked) and found.size == 4
  }
}

// `place` of the notes come before the line's own cells.
fn with_five_notes(line: Str, place: Int, marks: Int) -> Text {
  var cells: List<Str> = List.filled_by(5, i => if ((marks >> i) & 1) == 1 { "\"" } else { "note" })
  cells.insert(place, line)
  "{cells.join(",")}\n"
}

test "ditto marks with no comma between them can't make rows part of the header" {
  file = each(File.all)
  expect mistake_in(
    file.input,
    "note,{file.header()},\"\n\",{file.row(0)},\"\n\",{file.row(1)},ok\n",
  ) == "line 1: a heading is only a line break, so ditto marks (\") may have joined rows together"

  // As the last heading, it has no row after it to hide.
  expect file.figures(file.with_columns("\"\n\"", "ok")).size == 2
}

test "a note may be only a line break, unless its row could be two rows" {
  file = each(File.all)
  commas = ",".repeat(file.header().count(",") + 1)
  expect file.figures(file.with_columns("a,b", "\"\n\",\"{commas}\"")).size == 2
  expect file.figures(file.with_columns("a,b", "\"{commas},\",\"\n\"")).size == 2
  expect mistake_in(file.input, file.with_columns("a,b", "\"\n\",\"{commas},\""))
    == "line 2: a cell is only a line break, so ditto marks (\") may have joined rows together"
}

table LineBreak       | written: Str {
  lf                  | "\n"
  cr_lf               | "\r\n"
  cr                  | "\r"
  vertical_tab        | "\u{b}"
  form_feed           | "\u{c}"
  next_line           | "\u{85}"
  line_separator      | "\u{2028}"
  paragraph_separator | "\u{2029}"
}

test "a cell or a heading may hold a line break or a comma, but not both" {
  file = each(File.all)
  line_break = each(LineBreak.all).written
  one = "\"slid{line_break}on leaves\",\"checked, fine\""
  expect file.figures(file.with_columns(one, one)) == file.figures(file.with_columns("note", "ok"))

  both = each("\"slid,{line_break}twice\"", "\"{line_break},\"")
  expect mistake_in(file.input, file.with_columns(both, "ok")) == "line 1: {ditto_message}"
  expect mistake_in(file.input, file.with_columns("note", both)) == "line 2: {ditto_message}"
}

test "such a cell is reported where its row starts, and only broken CSV in that row comes first" {
  file = each(File.all)
  both = "\"a,\nb\""
  for header in [both, "{file.header()},wear,{both}", "{file.header()},skims,{both}"] {
    expect mistake_in(file.input, "\n{header}\n") == "line 2: {ditto_message}"
  }

  axle = file.with_columns("note", "\"two\nlines\"")
  for row in [both, "\"two\nlines\",{both}", "{file.row(0)},{both}", "{file.row(2)}x,{both}"] {
    expect mistake_in(file.input, "{axle}{row}\n") == "line 6: {ditto_message}"
  }

  expect mistake_in(file.input, "{axle}{both},5\"\n") == "line 7: an unquoted cell contains a quote"
  expect mistake_in(file.input, "{axle}{file.row(2)}x,ok\n{both}\n")
    .starts_with("line 6: wear: expected")
}
