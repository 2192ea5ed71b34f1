// These read whole files of measurements, since that's where a name that's split in two does harm.
import ./fixtures { all_chars, mistake_in }
import ./wheel { Figures, Position, Wheel }
import ./wheels_file { parse }

const header = "bogie,axle,side,diameter,wear\n"

test "names that differ only in case are the same name" {
  wheels = parse(header + "Front,x,l,900,0\nfront,X,r,900,0\nFRONT ,y,l,900,0\nFRONT,y,r,900,0")
  expect wheels.all(wheel => wheel.position.bogie == "Front")
}

test "case and spaces are ignored beyond ASCII too" {
  wheels = parse(header + "Övre,1,l,900,0\nöVRE,1,\u{a0}r,\u{a0}890,0\u{a0}")
  expect wheels[1] == Wheel {
    position: Position { bogie: "Övre", axle: "1", side: :right },
    figures: Figures { diameter: 890, wear: 0 },
  }
}

test "an axle doesn't take its spelling from a bogie" {
  expect parse(header + "A,a,l,900,0\nA,a,r,900,0")[0].position.axle == "a"
}

test "a difference that can't be seen doesn't split a bogie in two" {
  other = each("No 1\u{200e}", "\u{feff}No 1", "No 1 \u{200b}", "N\u{ad}o 1", "No\u{a0}1", "No  1")
  wheels = parse(header + "No 1,1,l,900,0\nNo 1,1,r,900,0\n{other},2,l,890,0\n{other},2,r,890,0")
  expect wheels.map(wheel => wheel.position.bogie) == ["No 1", "No 1", "No 1", "No 1"]
}

test "nor does a control character" {
  wheels = parse(header + "A,1,l,860,0\nA,1,r,860,0\nA\u{7f},2,l,850,0\nA\u{7f},2,r,850,0")
  expect wheels.map(wheel => wheel.position.bogie) == ["A", "A", "A", "A"]
}

// An accent or a Hangul vowel has no width of its own, but it shows on the letter before it.
fn leaves_no_trace(char: Char) -> Bool {
  unicode.char_width(char) == 0
    and not unicode.is_letter(char)
    and not (0xd7b0 <= Int(char) <= 0xd7ff)  // Hangul's block, with its reserved slots
    and unicode.category(char) is not :nonspacing_mark | :enclosing_mark | :spacing_mark
}

test "no character that leaves no trace on screen splits a bogie, or counts as a name" {
  for char in all_chars().filter(char => leaves_no_trace(char)) {
    other = "\"{char}A{char}\""
    wheels = parse(header + "A,1,l,860,0\nA,1,r,860,0\n{other},2,l,850,0\n{other},2,r,850,0")
    expect wheels.map(wheel => wheel.position.bogie) == ["A", "A", "A", "A"]
    expect mistake_in(:wheels, header + "\"{char}\",1,l,860,0") == "line 2: the bogie is blank"
  }
}

test "a difference that can be seen makes another bogie" {
  (one, other) = each(("1", "01"), ("1", "1.0"), ("1 1", "11"), ("1\t1", "11"), ("e", "é"))
  wheels = parse(header + "{one},1,l,900,0\n{one},1,r,900,0\n{other},1,l,890,0\n{other},1,r,890,0")
  expect wheels.map(wheel => wheel.position.bogie) == [one, one, other, other]
}
