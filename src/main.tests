// These tests run the real main on a simulated machine.
import server/scenarios { CommandResult, run_command, start_command, write_file }

pub const example_rules: [u8] = embed "../examples/depot.rules"
pub const example_wheels: [u8] = embed "../examples/coach.csv"
const example_plan: [u8] = embed "../examples/coach.plan"
pub const example_spares: [u8] = embed "../examples/spares.csv"
const example_spares_plan: [u8] = embed "../examples/coach-spares.plan"

// The example's figures, with no optional setting.
pub const bare_rules = """
  minimum diameter 840
  replacement diameter 920
  axle limit 1
  bogie limit 5
  vehicle limit 12
  wear 1 loses 0
  wear 2 loses 4
  wear 3 loses 6.5
  wear 4 loses 9
  wear 6 loses 14
  """

pub const header = "bogie,axle,side,diameter,wear\n"
pub const stock_header = "wheelset,side,diameter,wear\n"

pub fn with_examples(scene: fn()) {
  scenarios.run(main, autostart: false, () => {
    write_file("rules", example_rules)
    write_file("wheels", example_wheels)
    write_file("spares", example_spares)
    scene()
  })
}

pub fn refusal(exit_code: u8, message: Str) -> CommandResult {
  CommandResult { exit_code, stderr: "reprofile: {message}\n" }
}

// A run that prints this table and these totals, and then lists the bare rules. The listing is
// written out by hand, so that it doesn't depend on the code that prints it.
pub fn report_of(plan: Str, spares_read: Int? = none, change_cost: Str? = none) -> CommandResult {
  cost: Text = if change_cost is some(size) { ", change costs {size}" } else { "" }
  var stdout = """
    {plan}
    Sizes are in mm. A cut is what comes off the diameter, so its depth is half that.

    Rules used: minimum diameter 840.00, replacement diameter 920.00, axle limit 1.00, bogie limit 5.00, vehicle limit 12.00{cost}.
    Wear table: 1.00 loses 0.00, 2.00 loses 4.00, 3.00 loses 6.50, 4.00 loses 9.00, 6.00 loses 14.00.

    """
  if spares_read is some(count) { stdout.add("Spares read: {count}.\n") }
  CommandResult { stdout }
}

// Runs the command on these measurements, with `settings` added to the bare rules.
pub fn run_with(settings: Str, wheels: Str, spares: Str? = none) -> CommandResult {
  write_file("rules", "{bare_rules}\n{settings}\n")
  write_file("wheels", wheels)
  stock_text = spares else return run_command("wheels --rules rules")
  write_file("spares", stock_text)
  run_command("wheels --rules rules --spares spares")
}

test "the example's plan is printed" with scenarios {
  with_examples(() => {
    expect run_command("wheels --rules rules")
      == CommandResult { stdout: example_plan.utf8_lossy() }
  })
}

test "a wheel that's scrap anyway is condemned, even if its wear is beyond the table"
    with scenarios {
  with_examples(() => {
    write_file("rules", bare_rules)
    write_file("worn", "bogie,axle,side,diameter,wear\nA,1,left,830,7\nA,1,right,853.99,6.1")
    outcome = run_command("worn -r rules")
    expect outcome.stderr == ""
    lines = outcome.stdout.lines()
    expect lines[1].ends_with("CONDEMNED: already below the minimum diameter of 840.00")
    expect lines[3].ends_with(
      "CONDEMNED: its wear is beyond the table, so its flange needs at least 14.00, "
        + "which would take it below the minimum diameter of 840.00"
    )
  })
}

test "a diameter may be on either end of the range, and one below the minimum is still condemned"
    with scenarios {
  with_examples(() => {
    wheels = header
      + "A,1,left,800,0\nA,1,right,915,0\nA,2,left,914,1.5\nA,2,right,914,0\n"
      + "B,1,left,918,0\nB,1,right,918,0\nB,2,left,920,0\nB,2,right,920,0\n"
      + "B,3,left,925,0\nB,3,right,924,0\n"
    plan = """
      Bogie  Axle  Side        Diameter  Wear   Cut   Final  Reason
      A      1     left          800.00  0.00     -       -  CONDEMNED: already below the minimum diameter of 840.00
      A      1     left (new)    920.00     -  5.00  915.00  bogie limit: 5.00 above bogie A axle 2 left
      A      1     right         915.00  0.00  0.00  915.00  needs no cut
      A      2     left          914.00  1.50  4.00  910.00  restores its flange
      A      2     right         914.00  0.00  3.00  911.00  axle limit: 1.00 above bogie A axle 2 left
      B      1     left          918.00  0.00  0.00  918.00  needs no cut
      B      1     right         918.00  0.00  0.00  918.00  needs no cut
      B      2     left          920.00  0.00  0.00  920.00  needs no cut
      B      2     right         920.00  0.00  0.00  920.00  needs no cut
      B      3     left          925.00  0.00  3.00  922.00  vehicle limit: 12.00 above bogie A axle 2 left
      B      3     right         924.00  0.00  2.00  922.00  vehicle limit: 12.00 above bogie A axle 2 left

      10 wheels on 5 axles in 2 bogies: 4 to cut, 5 to leave, 1 condemned.
      """
    expect run_with("layout 3 2\ndiameter range 800 to 925", wheels) == report_of(plan)
    expect run_with("diameter range 800.01 to 925", wheels).stderr.contains("line 2: the diameter")
    expect run_with("diameter range 800 to 924.99", wheels).stderr.contains("line 10: the diameter")
  })
}

test "a spreadsheet's export is planned, though it ends with rows of blank cells" with scenarios {
  with_examples(() => {
    wheels = "Vehicle,{header}Car 7,A,1,left,860,2\n,A,1,right,860,0\n"
      + " CAR 7 ,A,2,left,862,0\n,A,2,right,861,0\n,,,,,\n,,,,,\n"
    plan = """
      Bogie  Axle  Side   Diameter  Wear   Cut   Final  Reason
      A      1     left     860.00  2.00  4.00  856.00  restores its flange
      A      1     right    860.00  0.00  3.00  857.00  axle limit: 1.00 above bogie A axle 1 left
      A      2     left     862.00  0.00  1.00  861.00  bogie limit: 5.00 above bogie A axle 1 left
      A      2     right    861.00  0.00  0.00  861.00  needs no cut

      4 wheels on 2 axles in 1 bogie: 3 to cut, 1 to leave, 0 condemned.
      """
    expect run_with("", wheels) == report_of(plan)
  })
}

test "the example's plan with spares is printed" with scenarios {
  with_examples(() => {
    expect run_command("wheels --rules rules --spares spares")
      == CommandResult { stdout: example_spares_plan.utf8_lossy() }
  })
}

test "a small worn wheel's axle is changed, if that saves more than it costs" with scenarios {
  with_examples(() => {
    wheels = header
      + "A,1,left,900,0\nA,1,right,900,0\nA,2,left,900,0\nA,2,right,900,0\n"
      + "B,1,left,900,0\nB,1,right,900,0\nB,2,left,854,6\nB,2,right,900,0\n"
    spares = stock_header + "W17,left,880,0\nW17,right,880,0\nW40,left,893,0\nW40,right,893.50,0\n"
    plan = """
      Bogie  Axle  Side               Diameter  Wear   Cut   Final  Reason
      A      1     left                 900.00  0.00  0.00  900.00  needs no cut
      A      1     right                900.00  0.00  0.00  900.00  needs no cut
      A      2     left                 900.00  0.00  0.00  900.00  needs no cut
      A      2     right                900.00  0.00  0.00  900.00  needs no cut
      B      1     left                 900.00  0.00  2.00  898.00  bogie limit: 5.00 above spare W40 left
      B      1     right                900.00  0.00  2.00  898.00  bogie limit: 5.00 above spare W40 left
      B      2     left                 854.00  6.00     -       -  REMOVED: changing this axle costs less than keeping it
      B      2     left (spare W40)     893.00  0.00  0.00  893.00  needs no cut
      B      2     right                900.00  0.00     -       -  REMOVED: changing this axle costs less than keeping it
      B      2     right (spare W40)    893.50  0.00  0.00  893.50  needs no cut

      8 wheels on 4 axles in 2 bogies: 2 to cut, 4 to leave, 0 condemned, 2 removed.
      Wheelsets changed: 1. Metal cut: 4.00, of which 4.00 is for matching.
      """
    expect run_with("diameter range 800 to 925\nchange costs 40", wheels, spares)
      == report_of(plan, spares_read: 2, change_cost: "40.00")
  })
}

test "without a stock, the cost of a change makes no difference" with scenarios {
  with_examples(() => {
    wheels = header
      + "A,1,left,900,0\nA,1,right,900,0\nA,2,left,900,0\nA,2,right,900,0\n"
      + "B,1,left,900,0\nB,1,right,900,0\nB,2,left,854,6\nB,2,right,900,0\n"
    plan = """
      Bogie  Axle  Side   Diameter  Wear    Cut   Final  Reason
      A      1     left     900.00  0.00  48.00  852.00  vehicle limit: 12.00 above bogie B axle 2 left
      A      1     right    900.00  0.00  48.00  852.00  vehicle limit: 12.00 above bogie B axle 2 left
      A      2     left     900.00  0.00  48.00  852.00  vehicle limit: 12.00 above bogie B axle 2 left
      A      2     right    900.00  0.00  48.00  852.00  vehicle limit: 12.00 above bogie B axle 2 left
      B      1     left     900.00  0.00  55.00  845.00  bogie limit: 5.00 above bogie B axle 2 left
      B      1     right    900.00  0.00  55.00  845.00  bogie limit: 5.00 above bogie B axle 2 left
      B      2     left     854.00  6.00  14.00  840.00  restores its flange
      B      2     right    900.00  0.00  59.00  841.00  axle limit: 1.00 above bogie B axle 2 left

      8 wheels on 4 axles in 2 bogies: 8 to cut, 0 to leave, 0 condemned.
      """
    expect run_with("diameter range 800 to 925\nchange costs 40", wheels) == report_of(plan)
  })
}

test "the spares are chosen for the whole vehicle, and a partner's wear doesn't stop that"
    with scenarios {
  with_examples(() => {
    wheels = header
      + "A,1,left,838,0\nA,1,right,860,9\nA,2,left,870,0\nA,2,right,870,0\n"
      + "B,1,left,850,6\nB,1,right,850,6\nB,2,left,862,0\nB,2,right,862,0\n"
    spares = stock_header + "W1,left,866,0\nW1,right,866,0\nW2,left,875,0\nW2,right,875,0\n"
    plan = """
      Bogie  Axle  Side              Diameter  Wear   Cut   Final  Reason
      A      1     left                838.00  0.00     -       -  CONDEMNED: already below the minimum diameter of 840.00
      A      1     left (spare W2)     875.00  0.00  1.00  874.00  vehicle limit: 12.00 above bogie B axle 2 left
      A      1     right               860.00  9.00     -       -  REMOVED: its partner is condemned
      A      1     right (spare W2)    875.00  0.00  1.00  874.00  vehicle limit: 12.00 above bogie B axle 2 left
      A      2     left                870.00  0.00  0.00  870.00  needs no cut
      A      2     right               870.00  0.00  0.00  870.00  needs no cut
      B      1     left                850.00  6.00     -       -  CONDEMNED: its flange needs 14.00, which would take it below the minimum diameter of 840.00
      B      1     left (spare W1)     866.00  0.00  0.00  866.00  needs no cut
      B      1     right               850.00  6.00     -       -  CONDEMNED: its flange needs 14.00, which would take it below the minimum diameter of 840.00
      B      1     right (spare W1)    866.00  0.00  0.00  866.00  needs no cut
      B      2     left                862.00  0.00  0.00  862.00  needs no cut
      B      2     right               862.00  0.00  0.00  862.00  needs no cut

      8 wheels on 4 axles in 2 bogies: 0 to cut, 4 to leave, 3 condemned, 1 removed.
      Wheelsets changed: 2. Metal cut: 2.00, of which 2.00 is for matching.
      """
    expect run_with("diameter range 800 to 925", wheels, spares) == report_of(plan, spares_read: 2)
  })
}

test "unfit spares are passed over, and a new wheelset makes up the number" with scenarios {
  with_examples(() => {
    wheels = header + "A,1,left,841,2\nA,1,right,841,2\nA,2,left,839,0\nA,2,right,839,0\n"
    spares = stock_header
      + "W1,left,845,3\nW1,right,846,0\nW2,left,918,7\nW2,right,918,0\n"
      + "W3,left,917,0\nW3,right,917,0\n"
    plan = """
      Bogie  Axle  Side              Diameter  Wear   Cut   Final  Reason
      A      1     left                841.00  2.00     -       -  CONDEMNED: its flange needs 4.00, which would take it below the minimum diameter of 840.00
      A      1     left (spare W3)     917.00  0.00  0.00  917.00  needs no cut
      A      1     right               841.00  2.00     -       -  CONDEMNED: its flange needs 4.00, which would take it below the minimum diameter of 840.00
      A      1     right (spare W3)    917.00  0.00  0.00  917.00  needs no cut
      A      2     left                839.00  0.00     -       -  CONDEMNED: already below the minimum diameter of 840.00
      A      2     left (new)          920.00     -  0.00  920.00  needs no cut
      A      2     right               839.00  0.00     -       -  CONDEMNED: already below the minimum diameter of 840.00
      A      2     right (new)         920.00     -  0.00  920.00  needs no cut

      4 wheels on 2 axles in 1 bogie: 0 to cut, 0 to leave, 4 condemned, 0 removed.
      Wheelsets changed: 2. Metal cut: 0.00, of which 0.00 is for matching.
      """
    expect run_with("diameter range 800 to 925", wheels, spares) == report_of(plan, spares_read: 3)
  })
}

test "a change that saves just what it costs isn't made" with scenarios {
  with_examples(() => {
    wheels = header + "A,1,left,880,0\nA,1,right,880,0\nA,2,left,870,0\nA,2,right,870,0\n"
    spares = stock_header + "W1,left,880,0\nW1,right,880,0\n"
    plan = """
      Bogie  Axle  Side   Diameter  Wear   Cut   Final  Reason
      A      1     left     880.00  0.00  5.00  875.00  bogie limit: 5.00 above bogie A axle 2 left
      A      1     right    880.00  0.00  5.00  875.00  bogie limit: 5.00 above bogie A axle 2 left
      A      2     left     870.00  0.00  0.00  870.00  needs no cut
      A      2     right    870.00  0.00  0.00  870.00  needs no cut

      4 wheels on 2 axles in 1 bogie: 2 to cut, 2 to leave, 0 condemned, 0 removed.
      Wheelsets changed: 0. Metal cut: 10.00, of which 10.00 is for matching.
      """
    expect run_with("diameter range 800 to 925\nchange costs 10", wheels, spares)
      == report_of(plan, spares_read: 1, change_cost: "10.00")
  })
}

test "with an empty stock, a whole new wheelset is fitted" with scenarios {
  with_examples(() => {
    wheels = header + "A,1,left,900,0\nA,1,right,900,0\nA,2,left,845,3\nA,2,right,846,0\n"
    spares = stock_header
    plan = """
      Bogie  Axle  Side         Diameter  Wear    Cut   Final  Reason
      A      1     left           900.00  0.00   0.00  900.00  needs no cut
      A      1     right          900.00  0.00   0.00  900.00  needs no cut
      A      2     left           845.00  3.00      -       -  CONDEMNED: its flange needs 6.50, which would take it below the minimum diameter of 840.00
      A      2     left (new)     920.00     -  15.00  905.00  bogie limit: 5.00 above bogie A axle 1 left
      A      2     right          846.00  0.00      -       -  REMOVED: its partner is condemned
      A      2     right (new)    920.00     -  15.00  905.00  bogie limit: 5.00 above bogie A axle 1 left

      4 wheels on 2 axles in 1 bogie: 0 to cut, 2 to leave, 1 condemned, 1 removed.
      Wheelsets changed: 1. Metal cut: 30.00, of which 30.00 is for matching.
      """
    expect run_with("diameter range 800 to 925", wheels, spares) == report_of(plan, spares_read: 0)
  })
}

test "a flat is skimmed off a wheel whose flange is perfect" with scenarios {
  with_examples(() => {
    wheels = "bogie,axle,side,diameter,wear,skim\n"
      + "A,1,left,860,0,1.50\nA,1,right,860,0,\n"
      + "A,2,left,861,0.50,0\nA,2,right,861,0,\n"
    plan = """
      Bogie  Axle  Side   Diameter  Wear   Cut   Final  Reason
      A      1     left     860.00  0.00  1.50  858.50  clears its tread
      A      1     right    860.00  0.00  0.50  859.50  axle limit: 1.00 above bogie A axle 1 left
      A      2     left     861.00  0.50  0.00  861.00  needs no cut
      A      2     right    861.00  0.00  0.00  861.00  needs no cut

      4 wheels on 2 axles in 1 bogie: 2 to cut, 2 to leave, 0 condemned.
      """
    expect run_with("", wheels) == report_of(plan)
  })
}

test "a skim is the reason only where it's more than the flange needs" with scenarios {
  with_examples(() => {
    wheels = "bogie,axle,side, Skim ,diameter,wear\n"
      + "A,1,left,3,870,1.5\nA,1,right,4,870,1.5\n"
      + "A,2,left,4.01,870,1.5\nA,2,right,3.01,870,0\n"
    plan = """
      Bogie  Axle  Side   Diameter  Wear   Cut   Final  Reason
      A      1     left     870.00  1.50  4.00  866.00  restores its flange
      A      1     right    870.00  1.50  4.00  866.00  restores its flange
      A      2     left     870.00  1.50  4.01  865.99  clears its tread
      A      2     right    870.00  0.00  3.01  866.99  clears its tread

      4 wheels on 2 axles in 1 bogie: 4 to cut, 0 to leave, 0 condemned.
      """
    expect run_with("", wheels) == report_of(plan)
  })
}

test "a skim forces cuts through every limit, and each reason has the wheel's larger need"
    with scenarios {
  with_examples(() => {
    wheels = "bogie,axle,side,diameter,wear,skim\n"
      + "A,1,left,880,0,16\nA,1,right,880,0,1.50\n"
      + "A,2,left,879,1.50,4\nA,2,right,879,1.50,5\n"
      + "B,1,left,880,0,\nB,1,right,878,0,2\n"
    plan = """
      Bogie  Axle  Side   Diameter  Wear    Cut   Final  Reason
      A      1     left     880.00  0.00  16.00  864.00  clears its tread
      A      1     right    880.00  0.00  15.00  865.00  axle limit: 1.00 above bogie A axle 1 left (its tread needs 1.50)
      A      2     left     879.00  1.50  10.00  869.00  bogie limit: 5.00 above bogie A axle 1 left (its flange needs 4.00)
      A      2     right    879.00  1.50  10.00  869.00  bogie limit: 5.00 above bogie A axle 1 left (its tread needs 5.00)
      B      1     left     880.00  0.00   4.00  876.00  vehicle limit: 12.00 above bogie A axle 1 left
      B      1     right    878.00  0.00   2.00  876.00  clears its tread

      6 wheels on 3 axles in 2 bogies: 6 to cut, 0 to leave, 0 condemned.
      """
    expect run_with("", wheels) == report_of(plan)
  })
}

test "a spare's skim is cut, and isn't counted as matching" with scenarios {
  with_examples(() => {
    wheels = "bogie,axle,side,diameter,wear\n"
      + "A,1,left,860,0\nA,1,right,860,0\n"
      + "A,2,left,838,0\nA,2,right,845,0\n"
    spares = "wheelset,side,diameter,wear,skim\n"
      + "W1,left,860,0,10\nW1,right,860,0,\n"
      + "W2,left,866,0,\nW2,right,866,0,\n"
      + "W3,left,868,0,4\nW3,right,868,0,2\n"
    plan = """
      Bogie  Axle  Side              Diameter  Wear   Cut   Final  Reason
      A      1     left                860.00  0.00  0.00  860.00  needs no cut
      A      1     right               860.00  0.00  0.00  860.00  needs no cut
      A      2     left                838.00  0.00     -       -  CONDEMNED: already below the minimum diameter of 840.00
      A      2     left (spare W3)     868.00  0.00  4.00  864.00  clears its tread
      A      2     right               845.00  0.00     -       -  REMOVED: its partner is condemned
      A      2     right (spare W3)    868.00  0.00  3.00  865.00  bogie limit: 5.00 above bogie A axle 1 left (its tread needs 2.00)

      4 wheels on 2 axles in 1 bogie: 0 to cut, 2 to leave, 1 condemned, 1 removed.
      Wheelsets changed: 1. Metal cut: 7.00, of which 1.00 is for matching.
      """
    expect run_with("", wheels, spares) == report_of(plan, spares_read: 3)
  })
}

test "an axle with a deep flat is changed, if that saves more than it costs" with scenarios {
  with_examples(() => {
    wheels = "bogie,axle,side,diameter,wear,skim\n"
      + "A,1,left,880,0,20\nA,1,right,880,0,\n"
      + "A,2,left,880,0,1\nA,2,right,880,0,\n"
    spares = "wheelset,side,diameter,wear\n" + "W1,left,882,0\nW1,right,882,0\n"
    plan = """
      Bogie  Axle  Side              Diameter  Wear   Cut   Final  Reason
      A      1     left                880.00  0.00     -       -  REMOVED: changing this axle costs less than keeping it
      A      1     left (spare W1)     882.00  0.00  0.00  882.00  needs no cut
      A      1     right               880.00  0.00     -       -  REMOVED: changing this axle costs less than keeping it
      A      1     right (spare W1)    882.00  0.00  0.00  882.00  needs no cut
      A      2     left                880.00  0.00  1.00  879.00  clears its tread
      A      2     right               880.00  0.00  0.00  880.00  needs no cut

      4 wheels on 2 axles in 1 bogie: 1 to cut, 1 to leave, 0 condemned, 2 removed.
      Wheelsets changed: 1. Metal cut: 1.00, of which 0.00 is for matching.
      """
    expect run_with("change costs 40", wheels, spares)
      == report_of(plan, spares_read: 1, change_cost: "40.00")
  })
}

test "a missing file or option exits with 2" with scenarios {
  with_examples(() => {
    expect run_command("x -r rules") == refusal(2, "x: no such file or folder")
    expect run_command("wheels -r x") == refusal(2, "x: no such file or folder")
    expect run_command("wheels").exit_code == 2
    expect run_command("--help").stdout.contains("usage")
  })
}

test "a name can't send control characters to the terminal" with scenarios {
  with_examples(() => {
    one_wheel = "bogie,axle,side,diameter,wear\n\u{1b}[2J,1,left,900,0\n"
    write_file("rules", bare_rules)
    write_file("half", one_wheel)
    write_file("whole", one_wheel + "\u{1b}[2J,1,right,890,0\n")
    one_spare = stock_header + "\u{1b}[2J,left,855,0\n"
    write_file("odd", one_spare)
    write_file("pair", one_spare + "\u{1b}[2J,right,857,0\n")
    for printed in [
      run_command("half -r rules").stderr,
      run_command("whole -r rules").stdout,
      run_command("wheels -r rules --spares odd").stderr,
      run_command("wheels -r rules --spares pair").stdout,
    ] {
      expect printed.contains("[2J") and not printed.contains("\u{1b}")
    }
  })
}

test "a reader that goes away ends the tool with 141" with scenarios {
  with_examples(() => {
    process = start_command("wheels -r rules")
    process.close_output()
    expect process.wait_for_exit(1m) == 141
  })
}
