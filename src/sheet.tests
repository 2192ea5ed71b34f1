// What holds of both the measurements and the stock.
import ./fixtures { InputFile, mistake_in }
import ./spares_file
import ./wheels_file

// `names` are the columns that name an axle, and `prefix` is what comes before an axle's number.
pub table File | input: InputFile | names: Str   | prefix: Str {
  measurements | :wheels          | "bogie,axle" | "A,"
  spares       | :spares          | "wheelset"   | "W"
}

pub fn File.header(self) -> Text { "{@names},side,diameter,wear" }

// Each wheel has a diameter of its own, so that one can't pass for another.
pub fn File.row(self, index: Int) -> Text {
  "{@prefix}{index / 2},{if index % 2 == 0 { "left" } else { "right" }},{850 + index},0"
}

// Returns each wheel's figures.
pub fn File.figures(self, text: Str) -> List<Figures> {
  match self {
    :measurements => wheels_file.parse(text).map(wheel => wheel.figures)
    :spares => spares_file.parse(text).flat_map(spare => [spare.left, spare.right])
  }
}

// One axle, with the same cells added to both its rows.
pub fn File.with_columns(self, headings: Str, cells: Str) -> Text {
  "{@header()},{headings}\n{@row(0)},{cells}\n{@row(1)},{cells}\n"
}

table Unseen  | written: Str {
  nothing     | ""
  zero_width  | "\u{200b}"
  soft_hyphen | "\u{ad}"
  control     | "\u{7f}"
}

table Affix | written: Str {
  nothing   | ""
  space     | " "
  letter    | "s"
  unit      | " (mm)"
  word      | "Tread_"
}

test "skims are read or refused under any heading that has the word in it" (
  file: File,
  before: Affix,
  letters: [(Bool, Unseen); 4],
  after: Affix,
) {
  var heading: Text = before.written
  for i, (is_capital, unseen) in letters {
    heading.add("{(if is_capital { "SKIM" } else { "skim" })[i..i + 1]}{unseen.written}")
  }

  heading.add(after.written)
  alone = file.with_columns(heading, "1.5")
  if "{before.written}{after.written}".is_blank() {
    expect file.figures(alone).map(wheel => wheel.skim) == [1.5, 1.5]
  } else {
    expect mistake_in(file.input, alone)
      == "line 1: the heading \"{heading.trim()}\" isn't read: use \"skim\" for the column of skims"

    // Beside the real column, it's just an extra one.
    for text in [
      file.with_columns("{heading},Skim\u{200b}", "March,2"),
      file.with_columns("skim,{heading}", "2,1.5"),
    ] {
      expect file.figures(text).map(wheel => wheel.skim) == [2, 2]
    }
  }
}

test "a heading that doesn't have the word is still ignored" {
  file = each(File.all)
  text = file.with_columns(each("ski m", "skid", "flat"), "1.5")
  expect file.figures(text).map(wheel => wheel.skim) == [0, 0]
}

test "a # anywhere else is still part of a heading, a name or a note" {
  file = each(File.all)
  expect file.figures("#,{file.header()}\nNo #1,#{file.row(0)}\n,#{file.row(1)}").size == 2
  if file is :measurements {
    expect file.figures("{file.header()}\n#{file.row(0)}\n#{file.row(1)}").size == 2
  }
}
