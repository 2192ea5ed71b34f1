// Runs the real main on a simulated machine. This file has the helpers for that, and tests the
// README's examples, the options and the output. The tests of the rules are in command/:
// - plans.tests and plans_with_spares.tests have worked examples.
// - listing.tests has the lines that end a report.
// - refusals.tests has the mistakes in files, and damaged_files.tests has random ones.
// - against_model.tests compares whole reports and refusals with a slow model's.
import server/scenarios { CommandResult, run_command, start_command, write_file }

pub const example_rules: [u8] = embed "../examples/depot.rules"
pub const example_wheels: [u8] = embed "../examples/coach.csv"
const example_plan: [u8] = embed "../examples/coach.plan"
pub const example_spares: [u8] = embed "../examples/spares.csv"
const example_spares_plan: [u8] = embed "../examples/coach-spares.plan"

// The example's figures, with no optional setting.
pub const bare_rules = """
  minimum diameter 840
  replacement diameter 920
  axle limit 1
  bogie limit 5
  vehicle limit 12
  wear 1 loses 0
  wear 2 loses 4
  wear 3 loses 6.5
  wear 4 loses 9
  wear 6 loses 14
  """

pub const header = "bogie,axle,side,diameter,wear\n"
pub const stock_header = "wheelset,side,diameter,wear\n"

pub fn with_examples(scene: fn()) {
  scenarios.run(main, autostart: false, () => {
    write_file("rules", example_rules)
    write_file("wheels", example_wheels)
    write_file("spares", example_spares)
    scene()
  })
}

pub fn refusal(exit_code: u8, message: Str) -> CommandResult {
  CommandResult { exit_code, stderr: "reprofile: {message}\n" }
}

// A run that prints this table and these totals, and then lists the bare rules. The listing is
// written out by hand, so that it doesn't depend on the code that prints it.
pub fn report_of(
  plan: Str,
  spares_read: Int? = none,
  change_cost: Str? = none,
  replacement: Str = "920.00",
) -> CommandResult {
  cost: Text = if change_cost is some(size) { ", change costs {size}" } else { "" }
  var stdout = """
    {plan}
    Sizes are in mm. A cut is what comes off the diameter, so its depth is half that.

    Rules used: minimum diameter 840.00, replacement diameter {replacement}, axle limit 1.00, bogie limit 5.00, vehicle limit 12.00{cost}.
    Wear table: 1.00 loses 0.00, 2.00 loses 4.00, 3.00 loses 6.50, 4.00 loses 9.00, 6.00 loses 14.00.

    """
  if spares_read is some(count) { stdout.add("Spares read: {count}.\n") }
  CommandResult { stdout }
}

// Runs the command on these measurements, with `settings` added to the bare rules.
pub fn run_with(settings: Str, wheels: Str, spares: Str? = none) -> CommandResult {
  write_file("rules", "{bare_rules}\n{settings}\n")
  write_file("wheels", wheels)
  stock_text = spares else return run_command("wheels --rules rules")
  write_file("spares", stock_text)
  run_command("wheels --rules rules --spares spares")
}

test "the example's plan is printed" with scenarios {
  with_examples(() => {
    expect run_command("wheels --rules rules")
      == CommandResult { stdout: example_plan.utf8_lossy() }
  })
}

test "the example's plan with spares is printed" with scenarios {
  with_examples(() => {
    expect run_command("wheels --rules rules --spares spares")
      == CommandResult { stdout: example_spares_plan.utf8_lossy() }
  })
}

test "a missing file or option exits with 2" with scenarios {
  with_examples(() => {
    expect run_command("x -r rules") == refusal(2, "x: no such file or folder")
    expect run_command("wheels -r x") == refusal(2, "x: no such file or folder")
    expect run_command("wheels").exit_code == 2
    expect run_command("--help").stdout.contains("usage")
  })
}

test "a reader that goes away ends the tool with 141" with scenarios {
  with_examples(() => {
    process = start_command("wheels -r rules")
    process.close_output()
    expect process.wait_for_exit(1m) == 141
  })
}

test "a name can't send control characters to the terminal" with scenarios {
  with_examples(() => {
    one_wheel = "bogie,axle,side,diameter,wear\n\u{1b}[2J,1,left,900,0\n"
    write_file("rules", bare_rules)
    write_file("half", one_wheel)
    write_file("whole", one_wheel + "\u{1b}[2J,1,right,890,0\n")
    one_spare = stock_header + "\u{1b}[2J,left,855,0\n"
    write_file("odd", one_spare)
    write_file("pair", one_spare + "\u{1b}[2J,right,857,0\n")
    for printed in [
      run_command("half -r rules").stderr,
      run_command("whole -r rules").stdout,
      run_command("wheels -r rules --spares odd").stderr,
      run_command("wheels -r rules --spares pair").stdout,
    ] {
      expect printed.contains("[2J") and not printed.contains("\u{1b}")
    }
  })
}
