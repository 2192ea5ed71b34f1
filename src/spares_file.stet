// Reads the depot's spare wheelsets, from CSV with a header and a row for each wheel.
import csv
import ./depot { DiameterRange, check_diameter }
import ./input { Mistake }
import ./sheet { Column, MissingColumn, Sheet }
import ./spelling { Spellings }
import ./stock { Spare, Stock, max_spares }
import ./wheel { Figures, Side }

const columns: List<Column> = [:wheelset, :side, :diameter, :wear]

data Row { wheel: Figures, line: Int }

// What the rows so far have said of one wheelset.
data Draft { first_line: Int, left: Row? = none, right: Row? = none }

fn Draft.add(edit self, name: Str, side: Side, row: Row) {
  edit place = if side is :left { @left } else { @right }
  if place is some(earlier) {
    fail Mistake {
      line: row.line,
      message: "spare {name} {side.name} is already on line {earlier.line}",
    }
  }

  place = row
}

fn Draft.wheel(self, name: Str, side: Side) -> Figures {
  row = (if side is :left { @left } else { @right }) else fail Mistake {
    line: @first_line,
    message: "this wheel's partner, spare {name} {side.name}, is missing",
  }

  row.wheel
}

fn read_spares(text: Str, range: DiameterRange?) -> Stock {
  claim if succeeds { is_sound_stock(range, result) }

  var sheet = Sheet.open(text, columns, optional: [:skim])
  var drafts = Map<Text, Draft>(), names = Spellings()
  while sheet.next(is_stock: true) {
    decreases sheet.reader.remaining().size
    invariant drafts.size <= max_spares
    invariant every _, draft in drafts {
      (if draft.left is some(row) { is_in(range, row.wheel) } else { true })
        and (if draft.right is some(row) { is_in(range, row.wheel) } else { true })
    }

    line = sheet.line()
    name = sheet.name(:wheelset, edit names)
    side = sheet.side()
    wheel = sheet.figures()
    check_diameter(wheel.diameter, range, line)
    drafts.get_or_insert(name, Draft { first_line: line }).add(name, side, Row { wheel, line })
    if drafts.size > max_spares {
      fail Mistake { line, message: "too many spares: there may be at most {max_spares}" }
    }
  }

  drafts.map((name, draft) => {
    Spare { name, left: draft.wheel(name, :left), right: draft.wheel(name, :right) }
  })
}

pub fn parse(text: Str, range: DiameterRange? = none) -> Stock {
  claim terminates
  claim never panics
  claim if succeeds { is_sound_stock(range, result) }

  read_spares(text, range) catch e {
    fail match e {
      Mistake(mistake) => mistake
      MissingColumn(missing) => Mistake { line: missing.line, message: "{missing}" }
      csv.ParseError(broken) => Mistake { line: broken.line, message: "{broken.kind.message()}" }
    }
  }
}

// No two spares have the same name, and every diameter is in the range.
spec fn is_sound_stock(range: DiameterRange?, spares: [Spare]) -> Bool {
  every i, a in spares {
    is_in(range, a.left)
      and is_in(range, a.right)
      and every j, b in spares { i == j or a.name != b.name }
  }
}

spec fn is_in(range: DiameterRange?, wheel: Figures) -> Bool {
  ends = range else return true
  ends.low <= wheel.diameter <= ends.high
}
