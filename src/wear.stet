// The depot's table that turns flange wear into diameter lost.
import ./length { Length }

// Restoring a flange with up to this much wear takes `loss` off the wheel's diameter.
pub data Row { up_to: Length, loss: Length }

// Returns the diameter that restoring this much wear costs, or none if the table stops short of it.
// The rows may be in any order.
pub fn diameter_lost(rows: [Row], wear: Length) -> Length? {
  claim (result is none) == (wear > 0 and every row in rows { row.up_to < wear })
  claim if wear == 0 { result == 0 }
  claim if wear > 0 and result is some(loss) {
    any row in rows { row.loss == loss and is_next_row_up(rows, wear, row) }
  }

  // Whichever rows are tied or out of order, a flange never gets less than a row that it has
  // reached asks for, nor more than a row that covers it.
  claim if is_consistent(rows) and result is some(loss) {
    every row in rows {
      (wear < row.up_to or loss >= row.loss) and (wear > row.up_to or loss <= row.loss)
    }
  }

  if wear == 0 { return 0 }
  rows.filter(row => row.up_to >= wear).min_by(row => row.up_to)?.loss
}

// More wear never costs less, so wear beyond the table costs at least this.
pub fn largest_loss(rows: [Row]) -> Length { rows.max_by(row => row.loss)?.loss else 0 }

// Returns the rows in order of wear, with a repeated row once.
pub fn in_order(rows: [Row]) -> List<Row> {
  claim every row in rows { result.has(row) } and every row in result { rows.has(row) }
  claim if is_consistent(rows) {
    every i in 1..result.size { result[i - 1].up_to < result[i].up_to }
  }

  // Whoever reads a cut off these rows gets the one that the plan used.
  claim if is_consistent(rows) {
    every wear: Length { diameter_lost(result, wear) == diameter_lost(rows, wear) }
  }

  var ordered = rows.sorted_by(row => row.up_to)
  ordered.dedup()
  ordered
}

spec fn is_next_row_up(rows: [Row], wear: Length, row: Row) -> Bool {
  wear <= row.up_to and every other in rows { other.up_to < wear or row.up_to <= other.up_to }
}

// No wear costs nothing, the same wear costs the same, and more wear never costs less.
pub spec fn is_consistent(rows: [Row]) -> Bool {
  every a in rows {
    (a.up_to > 0 or a.loss == 0) and every b in rows { a.up_to > b.up_to or a.loss <= b.loss }
  }
}
