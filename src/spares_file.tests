import ./fixtures { comment_message, ditto_message, mistake_in }
import ./sheet { File }

const header = "wheelset,side,diameter,wear\n"

fn unworn(count: Int) -> Text {
  header + List.filled_by(count, i => "W{i},l,900,0\nW{i},r,900,0\n").join("")
}

type Pairs = List<(Figures, Figures)> where it.size <= max_spares

test "any stock reads back as it was written, in the order of its first rows" (pairs: Pairs) {
  spares =
    List.filled_by(pairs.size, i => { Spare { name: "W{i}", left: pairs[i].0, right: pairs[i].1 } })

  var text = "wheelset,side,diameter,wear,skim\n"
  for spare in spares {
    text.add("{spare.name},right,{spare.right.diameter},{spare.right.wear},{spare.right.skim}\n")
  }

  for spare in reverse spares {
    text.add("{spare.name},left,{spare.left.diameter},{spare.left.wear},{spare.left.skim}\n")
  }

  expect parse(text) == spares
}

test "a header alone is an empty stock" {
  expect parse(header + each("", "\n", ",,,\n ,\n")).is_empty()
}

test "a spreadsheet's export is read, and a name keeps its first spelling" {
  text = "\u{feff}Wear, Side ,WHEELSET,Diameter\r\n"
    + "2.5,L, No 1 , 900\r\n\r\n0, Right ,no\u{a0}1\u{200b},899.5\r\n,,,\r\n"
  expect parse(text) == [
    Spare {
      name: "No 1",
      left: Figures { diameter: 900, wear: 2.5 },
      right: Figures { diameter: 899.5, wear: 0 },
    },
  ]
}

test "other columns are ignored, even those that the measurements have" {
  extra = each("vehicle,note", "vehicle,vehicle", "bogie,axle", "axle,axle")
  expect parse("{extra},{header}7,a,W0,l,900,0\n8,b,W0,r,900,0") == parse(unworn(1))
}

test "a wheel that's repeated or missing is refused" {
  expect mistake_in(:spares, unworn(2) + "w1,R,890,0")
    == "line 6: spare W1 right is already on line 5"
  expect mistake_in(:spares, unworn(1) + "1,l,900,0\n01,r,900,0")
    == "line 4: this wheel's partner, spare 1 right, is missing"
  expect mistake_in(:spares, header + "W1,r,900,0")
    == "line 2: this wheel's partner, spare W1 left, is missing"
}

test "a bad header, row or cell is refused, with its line" {
  expect mistake_in(:spares, "") == "line 1: the header has no \"wheelset\" column"
  expect mistake_in(:spares, "\nwheelset,side,diameter\n")
    == "line 2: the header has no \"wear\" column"
  expect mistake_in(:spares, "Side,{header}") == "line 1: two columns have the same name"
  expect mistake_in(:spares, header + "W1,l,900")
    == "line 2: a row has a different number of cells than the header"
  expect mistake_in(:spares, header + ",,,\nW1,l,900,0") == "line 2: the wheelset is blank"
  expect mistake_in(:spares, header + "W1,top,900,0").starts_with("line 2: side: expected")
  expect mistake_in(:spares, header + "W1,l,900.000,0").starts_with("line 2: diameter: expected")
  expect mistake_in(:spares, header + "W1,l,900,").starts_with("line 2: wear: expected")
}

test "a spare's skim is read as a measured wheel's is" {
  heading = each("skim", " SKIM ", "skim\u{200b}")
  spare = parse("{heading},{header} ,W1,l,900,0\n1.5,W1,r,900,0")[0]
  expect (spare.left.skim, spare.right.skim) == (0, 1.5)
  expect mistake_in(:spares, "{heading},{header}-1,W1,l,900,0")
    .starts_with("line 2: skim: expected")
  expect mistake_in(:spares, "skim,{heading},{header}") == "line 1: two columns have the same name"
}

test "a spare's diameter has to be in the range, and may be on either end" {
  range = DiameterRange { low: 800, high: 925 }
  expect mistake_in(:spares, header + "W1,l,800,0\nW1,r,925,0", range) == "no mistake"
  diameter = each("799.99", "925.01")
  expect mistake_in(:spares, header + "W1,l,900,0\nW1,r,{diameter},0", range)
    == "line 3: the diameter {diameter} is outside the range 800.00 to 925.00"
}

test "there may be 200 spares, and no more" {
  expect parse(unworn(200)).size == 200
  expect mistake_in(:spares, unworn(201)) == "line 402: too many spares: there may be at most 200"
}

table Indent | written: Str {
  space      | " "
  tab        | "\t"
  no_break   | "\u{a0}"
  zero_width | "\u{200b}"
  order_mark | "\u{feff}"
  control    | "\u{7f}"
}

test "a comment in the stock is refused, wherever it is and whatever it says" (
  indents: List<Indent>,
  position: u8,
) {
  mark = indents.map(indent => "{indent.written}").join("") + "#"
  stock_file = File.spares
  at = Int(position) % 5 + 1
  for comment in [
    mark,
    "{mark}{stock_file.row(4)}\n{mark}{stock_file.row(5)}",
    "{mark} on coach 7",
    "{mark},,,",
    "\"{mark}W9\",top,big,0,extra",
  ] {
    var lines = [stock_file.header()] + List.filled_by(4, i => stock_file.row(i))
    lines.insert(at, comment)
    expect mistake_in(:spares, lines.join("\n")) == "line {at + 1}: {comment_message}"
  }
}

test "ditto marks come before a comment in the same row" {
  expect mistake_in(:spares, "{File.spares.header()}\n#W1,\"\nW2,\"") == "line 2: {ditto_message}"
}
