// The mistakes that the command refuses, with their messages. The tests beside each file's reader
// try many more forms of them.
import server/scenarios { run_command, write_file }
import ../fixtures { comment_message, ditto_message }
import ../main {
  bare_rules, example_rules, example_spares, example_wheels, header, refusal, run_with,
  stock_header, with_examples,
}

const one_axle = "bogie,axle,side,diameter,wear\nA,1,left,860,0\nA,1,right,860,0\n"

// Where the mistake is.

test "a mistake names its file, and gives no plan" with scenarios {
  with_examples(() => {
    write_file("bad", "axle limit 1\naxle limit 2")
    expect run_command("wheels -r bad") == refusal(1, "bad: line 2: the axle limit is given twice")
    expect run_command("bad -r rules") == refusal(1, "bad: the header has no \"bogie\" column")

    write_file("rules", bare_rules)
    write_file("worn", "bogie,axle,side,diameter,wear\nA,1,left,900,0\nA,1,right,900,6.1")
    expect run_command("worn -r rules") == refusal(
      1,
      "worn: bogie A axle 1 right has 6.10 mm of flange wear, which is beyond the wear table",
    )
  })
}

test "a mistake in the stock names its file and line" with scenarios {
  with_examples(() => {
    write_file(
      "twice",
      stock_header + "W17,left,880,0\nW17,right,880,0\nw17,left,860,0\nw17,right,860,0\n",
    )
    expect run_command("wheels -r rules --spares twice")
      == refusal(1, "twice: line 4: spare W17 left is already on line 2")
    write_file("typo", stock_header + "W17,left,8800,0\nW17,right,880,0\n")
    expect run_command("wheels -r rules --spares typo")
      == refusal(1, "typo: line 2: the diameter 8800.00 is outside the range 800.00 to 925.00")
    expect run_command("wheels -r rules --spares x") == refusal(2, "x: no such file or folder")
    expect run_command("wheels -r rules --spares").exit_code == 2
    expect run_command("wheels -r rules --spares x --spares spares").exit_code == 0
  })
}

test "a missing column has a line in the stock, and none in the measurements" with scenarios {
  with_examples(() => {
    expect run_with("", "bogie,axle,side,diameter\nA,1,left,860\nA,1,right,860\n")
      == refusal(1, "wheels: the header has no \"wear\" column")
    expect run_with("", one_axle, "wheelset,side,diameter\nW1,left,860\nW1,right,860\n")
      == refusal(1, "spares: line 1: the header has no \"wear\" column")
  })
}

test "a repeated cost of change is refused at its second line, even with no stock" with scenarios {
  with_examples(() => {
    expect run_with("change costs 40\nchange costs 40", one_axle)
      == refusal(1, "rules: line 12: \"change costs\" is given twice")
  })
}

// Which mistake comes first.

test "only the first mistake is reported, and the rules come first" with scenarios {
  with_examples(() => {
    write_file("rules", "axle limit 1\naxle limit 2\nnonsense")
    write_file("wheels", "nonsense")
    expect run_command("wheels -r rules")
      == refusal(1, "rules: line 2: the axle limit is given twice")
  })
}

test "a mistake in a row comes before a wrong layout, and that before wear beyond the table"
    with scenarios {
  with_examples(() => {
    worn = header + "A,1,left,900,7\nA,1,right,900,0\n"
    expect run_with("layout 2 2", worn + "A,2,left,900,0")
      == refusal(1, "wheels: line 4: this wheel's partner, bogie A axle 2 right, is missing")
    expect run_with("layout 2 2", worn)
      == refusal(1, "wheels: expected the layout 2 2, but found bogie A with 1 axle")
    expect run_with("layout 1", worn).stderr.contains("beyond the wear table")
  })
}

test "the stock is checked after the layout, and before the count of axles and the wear"
    with scenarios {
  with_examples(() => {
    worn = header + List.filled_by(7, i => "A,{i},left,900,7\nA,{i},right,900,0\n").join("")
    expect run_with("layout 6", worn, "").stderr.contains("wheels: expected the layout")
    expect run_command("wheels -r rules --spares x").stderr.contains("wheels: expected the layout")
    expect run_with("layout 7", worn, "")
      == refusal(1, "spares: line 1: the header has no \"wheelset\" column")
    expect run_with("layout 7", worn, stock_header) == refusal(
      1,
      "wheels: too many axles to choose spares for: there are 7, and there may be at most 6",
    )
    expect run_with("layout 7", worn).stderr.contains("beyond the wear table")
  })
}

// One vehicle, and its layout.

test "two vehicles in one file aren't matched to each other" with scenarios {
  with_examples(() => {
    wheels = "vehicle,{header}"
      + "101,A,1,left,900,0\n101,A,1,right,900,0\n102,B,1,left,850,0\n102,B,1,right,850,0\n"
    expect run_with("", wheels)
      == refusal(1, "wheels: line 4: vehicle 102 can't share a file with vehicle 101")
  })
}

test "an axle under a misspelled bogie doesn't fit the layout" with scenarios {
  with_examples(() => {
    wheels = header
      + "1,1,left,860,0\n1,1,right,860,0\n01,2,left,870,0\n01,2,right,870,0\n"
      + "2,1,left,865,0\n2,1,right,865,0\n2,2,left,865,0\n2,2,right,865,0\n"
    expect run_with("layout 2 2", wheels) == refusal(
      1,
      "wheels: expected the layout 2 2, "
        + "but found bogie 1 with 1 axle, bogie 01 with 1 axle, bogie 2 with 2 axles",
    )
  })
}

test "the right total of axles isn't enough to fit the layout" with scenarios {
  with_examples(() => {
    wheels = header
      + "A,1,left,860,0\nA,1,right,860,0\nA,2,left,860,0\nA,2,right,860,0\n"
      + "A,3,left,860,0\nA,3,right,860,0\nB,4,left,870,0\nB,4,right,870,0\n"
    expect run_with("layout 2 2", wheels) == refusal(
      1,
      "wheels: expected the layout 2 2, but found bogie A with 3 axles, bogie B with 1 axle",
    )
  })
}

// The diameter range.

test "a mistyped diameter is refused, and isn't cut or condemned" with scenarios {
  with_examples(() => {
    range = "diameter range 800 to 925"
    expect run_with(range, header + "A,1,left,8600,0\nA,1,right,860,0\n")
      == refusal(1, "wheels: line 2: the diameter 8600.00 is outside the range 800.00 to 925.00")
    expect run_with(range, header + "A,1,left,860,0\nA,1,right,86,0\n")
      == refusal(1, "wheels: line 3: the diameter 86.00 is outside the range 800.00 to 925.00")
  })
}

test "a mistyped replacement diameter doesn't cost healthy wheels their metal" with scenarios {
  with_examples(() => {
    write_file("rules", example_rules.utf8_lossy().replace("920", "9200"))
    wheels = header
      + "A,1,left,915,0\nA,1,right,915,0\nA,2,left,915,0\nA,2,right,915,0\n"
      + "B,1,left,915,0\nB,1,right,915,0\nB,2,left,838,0\nB,2,right,838,0\n"
    write_file("wheels", wheels)
    expect run_command("wheels -r rules --spares spares")
      == refusal(1, "rules: the diameter range doesn't include the replacement diameter")
  })
}

// Skims.

test "a mistake in a skim names its file, line and column" with scenarios {
  with_examples(() => {
    expected = "skim: expected millimeters, 0 or more with at most two decimal places"
    columns = "bogie,axle,side,diameter,wear,skim"
    expect run_with("", "{columns}\nA,1,left,860,0,\nA,1,right,860,0,yes\n")
      == refusal(1, "wheels: line 3: {expected}, but found \"yes\"")
    expect run_with("", "{columns},SKIM\nA,1,left,860,0,1,2\nA,1,right,860,0,,\n")
      == refusal(1, "wheels: line 1: two columns have the same name")

    spares = "wheelset,side,diameter,wear,skim\nW1,left,860,0,-1\nW1,right,860,0,\n"
    expect run_with("", header + "A,1,left,860,0\nA,1,right,860,0\n", spares)
      == refusal(1, "spares: line 2: {expected}, but found \"-1\"")
  })
}

test "a skim under a heading that's nearly right isn't dropped" with scenarios {
  with_examples(() => {
    advice = "isn't read: use \"skim\" for the column of skims"
    wheels = "bogie,axle,side,Diameter,Wear,Skim (mm)\nA,1,left,860,0,1.5\nA,1,right,860,0,\n"
    expect run_with("", wheels) == refusal(1, "wheels: line 1: the heading \"Skim (mm)\" {advice}")

    spares = "wheelset,side,diameter,wear,tread skims\nW22,left,860,1.5,\nW22,right,857.5,0.2,3\n"
    expect run_with("", example_wheels.utf8_lossy(), spares)
      == refusal(1, "spares: line 1: the heading \"tread skims\" {advice}")
  })
}

// Ditto marks.

test "a vehicle can't lose an axle between two ditto marks, even with no layout" with scenarios {
  with_examples(() => {
    wheels = "bogie,axle,side,diameter,wear,notes\n"
      + "A,1,left,860,0,ok\nA,1,right,860,0,\"\nA,2,left,850,0,\nA,2,right,850,0,\"\n"
    for settings in ["layout 2", ""] {
      expect run_with(settings, wheels) == refusal(1, "wheels: line 3: {ditto_message}")
    }
  })
}

test "ditto marks don't give a spare another's figures, or hide it" with scenarios {
  with_examples(() => {
    notes_first = "wheelset,side,note,diameter,wear\n"
      + "W1,left,ok,856,0\nW1,right,\",862,0\nW2,left,ok,856,0\nW2,right,\",856,0\n"
    notes_last = "wheelset,side,diameter,wear,note\n"
      + "W1,left,856,0,ok\nW1,right,862,0,\"\nW2,left,856,0,ok\nW2,right,856,0,\"\n"
    for spares in [notes_first, notes_last] {
      expect run_with("", example_wheels.utf8_lossy(), spares)
        == refusal(1, "spares: line 3: {ditto_message}")
    }
  })
}

test "ditto marks don't hide a spare by keeping its commas and its line break apart"
    with scenarios {
  with_examples(() => {
    spares = """
      a,b,wheelset,side,diameter,wear,c,d,e
      ok,ok,W1,left,880,0,",","
      ",",W2,left,856,0,ok,ok,"
      ok,ok,W1,right,880,0,",","
      ",",W2,right,856,0,ok,ok,"

      """
    expect run_with("", example_wheels.utf8_lossy(), spares) == refusal(
      1,
      "spares: line 2: a cell is only a line break, so ditto marks (\") may have joined rows together",
    )
  })
}

test "ditto marks don't turn the stock's rows into headings" with scenarios {
  with_examples(() => {
    spares = """
      note,wheelset,side,diameter,wear,"
      ",W1,left,860,0,"
      ",W1,right,860,0,ok

      """
    expect run_with("", one_axle, spares) == refusal(
      1,
      "spares: line 1: a heading is only a line break, "
        + "so ditto marks (\") may have joined rows together",
    )
  })
}

// Comments in the stock.

test "a spare that's commented out isn't fitted" with scenarios {
  with_examples(() => {
    write_file("spares", example_spares.utf8_lossy().replace("W22", "#W22"))
    expect run_command("wheels -r rules --spares spares")
      == refusal(1, "spares: line 4: {comment_message}")
  })
}

test "a comment is reported before its count of cells, and before a missing partner"
    with scenarios {
  with_examples(() => {
    expect run_with("", one_axle, stock_header + "W1,left,860,0\n# W1 right is on order\n")
      == refusal(1, "spares: line 3: {comment_message}")
  })
}
