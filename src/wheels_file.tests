import ./fixtures { csv_of, mistake_in, vehicle }
import ./length { Length }

const header = "bogie,axle,side,diameter,wear\n"

test "any vehicle reads back as it was written" (axles: List<[(Length, Length); 2]>) {
  var measurements: List<(Length, Length)> = [(900, 1), (899.5, 0)]
  for axle in axles { measurements.extend(axle) }
  wheels = vehicle(measurements)
  expect parse(csv_of(wheels)) == wheels
}

test "a spreadsheet's export is read, whatever its column order and extra columns" {
  text = "\u{feff}Wear, Side ,Note,Axle,Bogie,DIAMETER\r\n"
    + "2.5,L,\"flat, small\",1,1, 900\r\n\r\n0, Right ,,1,1,899.5\r\n"
  expect parse(text) == vehicle([(900, 2.5), (899.5, 0)])
}

test "extra columns are ignored, even if they have the same name or none" {
  extra = each("note,note", "Note,note", ",", "wheelset,wheelset")
  text = "{extra},{header}a,b,1,1,left,900,2.5\n,,1,1,right,899.5,0"
  expect parse(text) == vehicle([(900, 2.5), (899.5, 0)])
}

test "a wheel that's repeated or missing is refused" {
  expect mistake_in(:wheels, header + "A,1,left,900,0\nA,1,right,900,0\na,1,L,890,0")
    == "line 4: bogie A axle 1 left is already on line 2"
  expect mistake_in(:wheels, header + "A,1,left,900,0\nB,1,right,900,0")
    == "line 2: this wheel's partner, bogie A axle 1 right, is missing"
  expect mistake_in(:wheels, header) == "there are no wheels"
}

// The vehicles' wheels have the same places, so the second's could be taken for repeats.
test "a second vehicle is refused, however its column's heading is typed" {
  heading = each("vehicle", " VEHICLE\u{a0}", "vehicle\u{200b}", "Ve\u{ad}hicle")
  expect mistake_in(
    :wheels,
    "{heading},{header}7,A,1,l,900,0\n,A,1,r,900,0\n8,A,1,l,850,0\n8,A,1,r,850,0",
  ) == "line 4: vehicle 8 can't share a file with vehicle 7"
  expect mistake_in(:wheels, "vehicle,{heading},{header}7,7,A,1,l,900,0\n7,7,A,1,r,900,0")
    == "line 1: two columns have the same name"
}

table BlankCell | written: Str {
  empty         | ""
  spaces        | " \t\u{a0}"
  quoted        | "\"\""
  invisible     | "\u{200b}"
}

// A row has at least two cells, since one empty cell would be an empty line.
fn blank_row(cells: [BlankCell]) -> Text { cells.map(cell => "{cell.written}").join(",") + ",\n" }

test "blank rows of any length are skipped after the last wheel, and refused before any wheel" (
  first: List<BlankCell>,
  others: List<List<BlankCell>>,
) {
  wheels = vehicle([(900, 1), (899.5, 0), (898, 0), (897, 2)])
  blanks = ([first] + others).map(cells => blank_row(cells)).join("")
  expect parse(csv_of(wheels) + blanks) == wheels
  expect mistake_in(:wheels, header + blanks) == "there are no wheels"
  for line in 2..=5 {
    var lines = csv_of(wheels).lines().map(text => "{text}\n")
    lines.insert(line - 1, blanks)
    expect mistake_in(:wheels, lines.join("") + blanks).starts_with("line {line}: ")
  }
}

test "a last row with anything in it isn't skipped, and nor is a blank row before it" {
  axle = "vehicle,note,{header}7,,A,1,l,900,0\n7,,A,1,r,900,0\n"
  last = each("7,,,,,,", ",spare,,,,,", ",,,,,,0", "total", ",,\"")
  expect mistake_in(:wheels, axle + last).starts_with("line 4: ")
  expect mistake_in(:wheels, axle + ",,,,,,\n" + last) == "line 4: the bogie is blank"
}

test "a last line of spaces is skipped too" {
  expect parse(header + "A,1,l,900,0\nA,1,r,900,0\n" + each(" ", " \r\n", ",,,,\r\n\r\n")).size == 2
}

test "a skim is read however its heading is typed, and the heading can't be repeated" {
  heading = each("skim", " SKIM\u{a0}", "skim\u{200b}", "Sk\u{ad}im")
  wheels = parse("{heading},vehicle,{header} 1.5 ,7,A,1,l,900,0\n0.01,7,A,1,r,900,0\n,,,,,,")
  expect wheels.map(wheel => wheel.figures.skim) == [1.5, 0.01]
  expect mistake_in(:wheels, "skim,{heading},{header},,A,1,l,900,0\n,,A,1,r,900,0")
    == "line 1: two columns have the same name"
}

test "a blank skim is 0" {
  blank = each(BlankCell.all).written
  wheels = parse("skim,{header}2,A,1,l,900,0\n{blank},A,1,r,900,0")
  expect wheels.map(wheel => wheel.figures.skim) == [2, 0]
}

test "any other skim has to be a size" {
  skim = each("yes", "-", "-1", "1.500", "1e1", "1.5mm", "\"1,5\"")
  expect mistake_in(:wheels, "skim,{header},A,1,l,900,0\n{skim},A,1,r,900,0")
    .starts_with("line 3: skim: expected millimeters")
}

test "a bad cell is named" {
  expect mistake_in(:wheels, header + " ,1,left,900,0") == "line 2: the bogie is blank"
  expect mistake_in(:wheels, header + "\u{200b},1,left,900,0") == "line 2: the bogie is blank"
  expect mistake_in(:wheels, header + "A,,left,900,0") == "line 2: the axle is blank"
  expect mistake_in(:wheels, header + "A,1,top,900,0")
    == "line 2: side: expected left or right, but found \"top\""
  expect mistake_in(:wheels, header + "A,1,,900,0")
    == "line 2: side: expected left or right, but found \"\""
  expect mistake_in(:wheels, header + "A,1,left,-900,0").starts_with("line 2: diameter: expected")
  expect mistake_in(:wheels, header + "A,1,left,900,").starts_with("line 2: wear: expected")
}

test "a bad header or row is refused" {
  expect mistake_in(:wheels, "") == "the header has no \"bogie\" column"
  expect mistake_in(:wheels, "bogie,axle,side,diameter\n") == "the header has no \"wear\" column"
  expect mistake_in(:wheels, "bogie,axle,side,diameter,wear,Wear\n")
    == "line 1: two columns have the same name"
  expect mistake_in(:wheels, header + each("A,1,left,900,5,2", "A,1,left,900"))
    == "line 2: a row has a different number of cells than the header"
}

test "broken CSV after a whole axle isn't taken for the end of the file" {
  (rest, message) = each(
    ("A,2,l,\"850,0\nA,2,r,850,0", "a quote isn't closed"),
    ("A,2,l,850\",0\nA,2,r,850,0", "an unquoted cell contains a quote"),
    ("A,2,l,850,0\rA,2,r,850,0", "a CR isn't followed by an LF"),
  )
  expect mistake_in(:wheels, header + "A,1,l,900,0\nA,1,r,900,0\n" + rest) == "line 4: {message}"
}

test "line numbers count blank lines, and line breaks inside a cell" {
  text = "note,{header}\"small\nflat\",A,1,l,900,0\n\n,A,1,r,900,0\n,A,1,r,900,0"
  expect mistake_in(:wheels, text) == "line 6: bogie A axle 1 right is already on line 5"
}
