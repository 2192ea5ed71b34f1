// Reads one vehicle's measurements, from CSV with a header and a row for each wheel.
import ./depot { DiameterRange, check_diameter }
import ./input { Mistake }
import ./sheet { Column, MissingColumn, Row, Sheet }
import ./spelling { Spellings, spelling_key }
import ./wheel { Position, Wheel, are_partners, has_whole_axles }

const columns: List<Column> = [:bogie, :axle, :side, :diameter, :wear]

// Wheels from two vehicles would be cut to match each other.
fn check_vehicle(name: Str, first: Str, line: Int) {
  if spelling_key(name) != spelling_key(first) {
    fail Mistake { line, message: "vehicle {name} can't share a file with vehicle {first}" }
  }
}

fn read_wheel(row: Row, edit bogies: Spellings, edit axles: Spellings) -> Wheel {
  Wheel {
    position: Position {
      bogie: row.name(:bogie, edit bogies),
      axle: row.name(:axle, edit axles),
      side: row.side(),
    },
    figures: row.figures(),
  }
}

// An unmeasured wheel could be the smallest on the vehicle, so no plan is safe without it.
fn check_pairs(line_of: Map<Position, Int>) {
  claim if succeeds {
    every a, _ in line_of {
      any b, _ in line_of { are_partners(a, b) }
    }
  }

  for position, line in line_of {
    partner = position.partner()
    if not line_of.has(partner) {
      fail Mistake { line, message: "this wheel's partner, {partner}, is missing" }
    }
  }
}

// Returns the wheels in the file's order.
pub fn parse(text: Str, range: DiameterRange? = none) -> List<Wheel> {
  claim terminates
  claim never panics
  claim if succeeds { has_whole_axles(result) and depot.fits_range(range, result) }

  var sheet = Sheet.open(text, columns, optional: [:vehicle, :skim]) catch MissingColumn(missing) {
    // Unlike the stock's, this error has no line.
    fail Mistake { line: none, message: "{missing}" }
  }

  var wheels = List<Wheel>(), line_of = Map<Position, Int>()
  var bogies = Spellings(), axles = Spellings(), vehicle: Text? = none
  while sheet.next() {
    decreases sheet.reader.remaining().size

    // No place has two wheels, and `line_of` has exactly the places of the wheels so far.
    invariant every i, a in wheels {
      every j, b in wheels { i == j or a.position != b.position }
    }

    invariant every a in wheels { line_of.has(a.position) }
    invariant every position, _ in line_of {
      any a in wheels { a.position == position }
    }

    row = sheet.row()
    if row.optional_cell(:vehicle) is some(name) {
      if vehicle is some(first) { check_vehicle(name, first, row.line) } else { vehicle = name }
    }

    wheel = read_wheel(row, edit bogies, edit axles)
    check_diameter(wheel.figures.diameter, range, row.line)
    if line_of.get(wheel.position) is some(earlier) {
      fail Mistake { line: row.line, message: "{wheel.position} is already on line {earlier}" }
    }

    line_of[wheel.position] = row.line
    wheels.push(wheel)
  }

  if wheels.is_empty() { fail Mistake { line: none, message: "there are no wheels" } }
  check_pairs(line_of)
  wheels
}
