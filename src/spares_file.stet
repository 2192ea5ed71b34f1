// Reads the depot's spare wheelsets, from CSV with a header and a row for each wheel.
import ./depot { DiameterRange, check_diameter }
import ./input { Mistake }
import ./sheet { Column, MissingColumn, Sheet }
import ./spelling { Spellings, spelling_key }
import ./stock { Spare, Stock, max_spares }
import ./wheel { Figures, Side }

const columns: List<Column> = [:wheelset, :side, :diameter, :wear]

// A wheel, and where it is in the file.
data Listed { figures: Figures, line: Int }

// What the rows so far have said of one wheelset.
data Draft { first_line: Int, left: Listed? = none, right: Listed? = none }

fn Draft.add(edit self, name: Str, side: Side, listed: Listed) {
  edit place = if side is :left { @left } else { @right }
  if place is some(earlier) {
    fail Mistake {
      line: listed.line,
      message: "spare {name} {side.name} is already on line {earlier.line}",
    }
  }

  place = listed
}

fn Draft.wheel(self, name: Str, side: Side) -> Figures {
  listed = (if side is :left { @left } else { @right }) else fail Mistake {
    line: @first_line,
    message: "this wheel's partner, spare {name} {side.name}, is missing",
  }

  listed.figures
}

// A spare that's commented out mustn't be fitted, but "#22" could be a name, so it isn't skipped.
// A comment seldom has a row's count of cells, so this comes before they're counted.
fn check_comment(cells: [Text], line: Int) {
  if cells.first() is some(cell) and spelling_key(cell).starts_with("#") {
    fail Mistake { line, message: "the stock can't have a comment, so remove this row or its #" }
  }
}

pub fn parse(text: Str, range: DiameterRange? = none) -> Stock {
  claim terminates
  claim never panics
  claim if succeeds { is_sound_stock(range, result) }

  var sheet = Sheet.open(text, columns, optional: [:skim]) catch MissingColumn(missing) {
    // Unlike the measurements', this error has the header's line.
    fail Mistake { line: missing.line, message: "{missing}" }
  }

  var drafts = Map<Text, Draft>(), names = Spellings()
  while sheet.next() {
    decreases sheet.reader.remaining().size
    invariant drafts.size <= max_spares
    invariant every _, draft in drafts {
      (if draft.left is some(listed) { is_in(range, listed.figures) } else { true })
        and (if draft.right is some(listed) { is_in(range, listed.figures) } else { true })
    }

    check_comment(sheet.reader.row, sheet.reader.line)
    row = sheet.row()
    line = row.line
    name = row.name(:wheelset, edit names)
    side = row.side()
    figures = row.figures()
    check_diameter(figures.diameter, range, line)
    drafts.get_or_insert(name, Draft { first_line: line }).add(name, side, Listed { figures, line })
    if drafts.size > max_spares {
      fail Mistake { line, message: "too many spares: there may be at most {max_spares}" }
    }
  }

  drafts.map((name, draft) => {
    Spare { name, left: draft.wheel(name, :left), right: draft.wheel(name, :right) }
  })
}

// No two spares have the same name, and every diameter is in the range.
spec fn is_sound_stock(range: DiameterRange?, spares: [Spare]) -> Bool {
  every i, a in spares {
    is_in(range, a.left)
      and is_in(range, a.right)
      and every j, b in spares { i == j or a.name != b.name }
  }
}

spec fn is_in(range: DiameterRange?, figures: Figures) -> Bool {
  ends = range else return true
  ends.low <= figures.diameter <= ends.high
}
