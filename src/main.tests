// These tests run the real main on a simulated machine.
import server/scenarios { CommandResult, run_command, start_command, write_file }

const example_rules: [u8] = embed "../examples/depot.rules"
const example_wheels: [u8] = embed "../examples/coach.csv"
const example_plan: [u8] = embed "../examples/coach.plan"

fn with_examples(scene: fn()) {
  scenarios.run(main, autostart: false, () => {
    write_file("rules", example_rules)
    write_file("wheels", example_wheels)
    scene()
  })
}

fn refusal(exit_code: u8, message: Str) -> CommandResult {
  CommandResult { exit_code, stderr: "reprofile: {message}\n" }
}

test "the example's plan is printed" with scenarios {
  with_examples(() => {
    expect run_command("wheels --rules rules")
      == CommandResult { stdout: example_plan.utf8_lossy() }
  })
}

test "a mistake names its file, and gives no plan" with scenarios {
  with_examples(() => {
    write_file("bad", "axle limit 1\naxle limit 2")
    expect run_command("wheels -r bad") == refusal(1, "bad: line 2: the axle limit is given twice")
    expect run_command("bad -r rules") == refusal(1, "bad: the header has no \"bogie\" column")

    write_file("worn", "bogie,axle,side,diameter,wear\nA,1,left,900,0\nA,1,right,900,6.1")
    expect run_command("worn -r rules") == refusal(
      1,
      "worn: bogie A axle 1 right has 6.10 mm of flange wear, which is beyond the wear table",
    )
  })
}

test "a missing file or option exits with 2" with scenarios {
  with_examples(() => {
    expect run_command("x -r rules") == refusal(2, "x: no such file or folder")
    expect run_command("wheels -r x") == refusal(2, "x: no such file or folder")
    expect run_command("wheels").exit_code == 2
    expect run_command("--help").stdout.contains("usage")
  })
}

test "a name can't send control characters to the terminal" with scenarios {
  with_examples(() => {
    one_wheel = "bogie,axle,side,diameter,wear\n\u{1b}[2J,1,left,900,0\n"
    write_file("half", one_wheel)
    write_file("whole", one_wheel + "\u{1b}[2J,1,right,890,0\n")
    for printed in [run_command("half -r rules").stderr, run_command("whole -r rules").stdout] {
      expect printed.contains("[2J") and not printed.contains("\u{1b}")
    }
  })
}

test "a damaged file gives a plan or an error, and never both" (
  damages_rules: Bool,
  position: u16,
  new_byte: u8?,
) with scenarios {
  var damaged = if damages_rules { copy example_rules } else { copy example_wheels }
  index = Int(position) % damaged.size
  if new_byte is some(byte) { damaged[index] = byte } else { damaged.truncate(index) }
  with_examples(() => {
    write_file(if damages_rules { "rules" } else { "wheels" }, damaged)
    outcome = run_command("wheels -r rules")
    if outcome.exit_code == 0 {
      expect outcome.stdout.contains("condemned.") and outcome.stderr == ""
    } else {
      expect outcome.exit_code == if damaged.utf8() is none { 2 } else { 1 }
      expect outcome.stdout == "" and outcome.stderr.starts_with("reprofile: ")
    }
  })
}

test "a reader that goes away ends the tool with 141" with scenarios {
  with_examples(() => {
    process = start_command("wheels -r rules")
    process.close_output()
    expect process.wait_for_exit(1m) == 141
  })
}

// A slow model of the spec, in whole millimeters. The ranges are narrow, so that ties, chains of
// cuts and condemned wheels are all common.

type Small = Int where 0 <= it <= 6
type BogieNumber = Int where 1 <= it <= 3
data SampleWheel { extra: Small, wear: Small }
data SampleAxle { bogie: BogieNumber, left: SampleWheel, right: SampleWheel }
data SampleRules { axle: Small, bogie: Small, vehicle: Small, spare_extra: Small }
data ModelWheel { bogie: Int, axle: Int, side: Text, diameter: Int, wear: Int }

fn model_wheels(axles: [SampleAxle]) -> List<ModelWheel> {
  // All the left wheels come first, so that an axle's rows aren't next to each other.
  var wheels = List<ModelWheel>()
  for side in ["left", "right"] {
    for axle, sample in axles {
      wheel = if side == "left" { sample.left } else { sample.right }
      diameter = 839 + 2 * wheel.extra
      wheels.push(ModelWheel { bogie: sample.bogie, axle, side, diameter, wear: wheel.wear })
    }
  }

  wheels
}

fn model_restored(wheel: ModelWheel) -> Int {
  wheel.diameter - if wheel.wear <= 2 { 0 } else if wheel.wear <= 4 { 1 } else { 3 }
}

// Shaves a millimeter off any wheel that breaks a limit, until none does.
fn model_finals(rules: SampleRules, wheels: [ModelWheel], spare: Int) -> List<Int> {
  var sizes =
    wheels.map(wheel => if model_restored(wheel) < 840 { spare } else { model_restored(wheel) })
  var changed = true
  while changed {
    changed = false
    for i, a in wheels {
      for j, b in wheels {
        excess = sizes[i] - sizes[j]
        if excess > rules.vehicle
            or (a.bogie == b.bogie and excess > rules.bogie)
            or (a.axle == b.axle and excess > rules.axle) {
          sizes[i] -= 1
          changed = true
        }
      }
    }
  }

  sizes
}

// Returns how each of the report's rows should begin.
fn model_rows(rules: SampleRules, wheels: [ModelWheel], spare: Int) -> List<Text> {
  var rows = List<Text>()
  for i, size in model_finals(rules, wheels, spare) {
    wheel = wheels[i]
    place = "{wheel.bogie} {wheel.axle} {wheel.side}"
    measured = "{place} {wheel.diameter}.00 {wheel.wear}.00"
    if model_restored(wheel) < 840 {
      rows.push("{measured} - - CONDEMNED: ")
      rows.push("{place} (new) {spare}.00 - {spare - size}.00 {size}.00 ")
    } else {
      rows.push("{measured} {wheel.diameter - size}.00 {size}.00 ")
    }
  }

  rows
}

test "the printed cuts match the model's" (
  rules: SampleRules,
  first: SampleAxle,
  others: List<SampleAxle>,
) with scenarios {
  wheels = model_wheels([first] + others)
  spare = 840 + 3 * rules.spare_extra
  rules_text = """
    minimum diameter 840
    replacement diameter {spare}
    axle limit {rules.axle}
    bogie limit {rules.bogie}
    vehicle limit {rules.vehicle}
    wear 6 loses 3
    wear 2 loses 0
    wear 4 loses 1
    """
  lines = wheels.map(w => "{w.bogie},{w.axle},{w.side},{w.diameter},{w.wear}")
  with_examples(() => {
    write_file("rules", rules_text)
    write_file("wheels", "bogie,axle,side,diameter,wear\n" + lines.join("\n"))
    printed =
      run_command("wheels -r rules").stdout.lines().map(line => line.words().list().join(" "))
    expected = model_rows(rules, wheels, spare)
    expect printed.size == expected.size + 4  // the headings, a blank line and the two last lines
    for i, row in expected { expect printed[i + 1].first_bytes(row.size) == row }
  })
}
