// Refuses rows that ditto marks (") may have joined together.
//
// CSV takes all that's between two marks for one cell, even if that's several rows. So marks in a
// column of notes could hide a wheel, or give it another's figures. They leave one of two signs:
// - A cell holds a line break and a comma. That's always refused.
// - A cell before the last is only a line break, since one mark ended a line and the next began
//   one. That's refused wherever the row could be two rows, and not just one with an odd note.
import ./input { Mistake, is_line_break }
import ./spelling { is_blank }

fn joined_rows(sign: Str, line: Int) -> Mistake {
  Mistake { line, message: "{sign}, so ditto marks (\") may have joined rows together" }
}

fn has_line_break(cell: Str) -> Bool { cell.chars.any(char => is_line_break(char)) }

fn has_lone_line_break(row: [Text]) -> Bool {
  row.find_where(cell => has_line_break(cell) and is_blank(cell)) is some(at) and at < row.size - 1
}

// Looks for the first sign, in a row of any length.
pub fn check_cells(row: [Text], line: Int) {
  if row.any(cell => cell.has(',') and has_line_break(cell)) {
    fail joined_rows("a cell holds a line break and a comma", line)
  }
}

// Looks for both signs. A row that's joined to the header would pass for more headings.
pub fn check_header(header: [Text], line: Int) {
  check_cells(header, line)
  if has_lone_line_break(header) { fail joined_rows("a heading is only a line break", line) }
}

// Looks for the second sign, in a row that has the header's count of cells. Two joined rows would
// have too many, unless other marks enclose a whole row's worth of commas.
pub fn check_full_row(row: [Text], line: Int) {
  if has_lone_line_break(row) and row.join("").count(",") >= row.size - 1 {
    fail joined_rows("a cell is only a line break", line)
  }
}
