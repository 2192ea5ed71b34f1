// The rules and the count of spares that end a report.
import server/scenarios { CommandResult, run_command, write_file }
import ../main {
  bare_rules, example_rules, example_spares, example_wheels, header, report_of, run_with,
  stock_header, with_examples,
}
import ../model { Extras, Job, Sample, SampleStock }

test "a slip in the minimum shows in the report, though nothing is condemned" with scenarios {
  with_examples(() => {
    write_file("rules", example_rules.utf8_lossy().replace("840", "804"))
    plan = """
      Bogie  Axle  Side   Diameter  Wear    Cut   Final  Reason
      A      1     left     860.00  5.20  14.00  846.00  restores its flange
      A      1     right    860.50  0.80  13.50  847.00  axle limit: 1.00 above bogie A axle 1 left
      A      2     left     858.00  1.60   7.00  851.00  bogie limit: 5.00 above bogie A axle 1 left (its flange needs 4.00)
      A      2     right    850.50  0.40   0.00  850.50  needs no cut
      B      1     left     861.00  0.50  17.00  844.00  bogie limit: 5.00 above bogie B axle 2 left
      B      1     right    857.50  0.30  13.50  844.00  bogie limit: 5.00 above bogie B axle 2 left
      B      2     left     853.00  5.50  14.00  839.00  restores its flange
      B      2     right    854.00  0.90  14.00  840.00  axle limit: 1.00 above bogie B axle 2 left

      8 wheels on 4 axles in 2 bogies: 7 to cut, 1 to leave, 0 condemned.
      Sizes are in mm. A cut is what comes off the diameter, so its depth is half that.

      Rules used: minimum diameter 804.00, replacement diameter 920.00, axle limit 1.00, bogie limit 5.00, vehicle limit 12.00.
      Wear table: 1.00 loses 0.00, 2.00 loses 4.00, 3.00 loses 6.50, 4.00 loses 9.00, 6.00 loses 14.00.

      """
    expect run_command("wheels -r rules") == CommandResult { stdout: plan }
  })
}

test "a slip in the wear table shows in the report" with scenarios {
  with_examples(() => {
    write_file("rules", bare_rules.replace("wear 6", "wear 60"))
    write_file("wheels", header + "A,1,left,860,9\nA,1,right,860,0\n")
    expect run_command("wheels -r rules").stdout.ends_with("4.00 loses 9.00, 60.00 loses 14.00.\n")
  })
}

test "the wear table is listed in order, with a repeated row once, beside odd names and notes"
    with scenarios {
  with_examples(() => {
    rules = "wear 6 loses 14\nchange costs 40\nvehicle limit 12\nwear 2 loses 4\nbogie limit 5\n"
      + "wear 0 loses 0\naxle limit 1\nwear 2.0 loses 4\ndiameter range 800 to 920\n"
      + "replacement diameter 920\nminimum diameter 840\n"
    wheels = "bogie,axle,side,diameter,wear,skim,last skimmed,note\n"
      + "#1,1,left,860,0,1.5,March,\"slid\non leaves\"\n"
      + "#1,1,right,860,0,,March,\"checked, fine\"\n"
    plan = """
      Bogie  Axle  Side   Diameter  Wear   Cut   Final  Reason
      #1     1     left     860.00  0.00  1.50  858.50  clears its tread
      #1     1     right    860.00  0.00  0.50  859.50  axle limit: 1.00 above bogie #1 axle 1 left

      2 wheels on 1 axle in 1 bogie: 2 to cut, 0 to leave, 0 condemned.
      Sizes are in mm. A cut is what comes off the diameter, so its depth is half that.

      Rules used: minimum diameter 840.00, replacement diameter 920.00, axle limit 1.00, bogie limit 5.00, vehicle limit 12.00.
      Wear table: 0.00 loses 0.00, 2.00 loses 4.00, 6.00 loses 14.00.

      """
    write_file("rules", rules)
    write_file("wheels", wheels)
    expect run_command("wheels -r rules") == CommandResult { stdout: plan }
  })
}

test "a stock that's cut short shows in the report" with scenarios {
  with_examples(() => {
    write_file("spares", example_spares.utf8_lossy().cut_text("W22").0)
    expect run_command("wheels -r rules --spares spares").stdout.ends_with("\nSpares read: 1.\n")
  })
}

test "a spare that can't be fitted is counted, and a spare's name may begin with #" with scenarios {
  with_examples(() => {
    spares = "#,{stock_header}"
      + "1,#17,left,841,3\n2,#17,right,841,0\n3,#22,left,860,1.5\n4,#22,right,857.5,0.2\n"
    plan = """
      Bogie  Axle  Side               Diameter  Wear    Cut   Final  Reason
      A      1     left                 860.00  5.20  14.00  846.00  restores its flange
      A      1     right                860.50  0.80  13.50  847.00  axle limit: 1.00 above bogie A axle 1 left
      A      2     left                 858.00  1.60   7.00  851.00  bogie limit: 5.00 above bogie A axle 1 left (its flange needs 4.00)
      A      2     right                850.50  0.40   0.00  850.50  needs no cut
      B      1     left                 861.00  0.50   3.00  858.00  vehicle limit: 12.00 above bogie A axle 1 left
      B      1     right                857.50  0.30   0.00  857.50  needs no cut
      B      2     left                 853.00  5.50      -       -  CONDEMNED: its flange needs 14.00, which would take it below the minimum diameter of 840.00
      B      2     left (spare #22)     860.00  1.50   4.00  856.00  restores its flange
      B      2     right                854.00  0.90      -       -  REMOVED: its partner is condemned
      B      2     right (spare #22)    857.50  0.20   0.50  857.00  axle limit: 1.00 above spare #22 left

      8 wheels on 4 axles in 2 bogies: 4 to cut, 2 to leave, 1 condemned, 1 removed.
      Wheelsets changed: 1. Metal cut: 42.00, of which 20.00 is for matching.
      """
    expect run_with(
      "diameter range 800 to 925\nchange costs 40",
      example_wheels.utf8_lossy(),
      spares,
    ) == report_of(plan, spares_read: 2, change_cost: "40.00")
  })
}

// Returns a file of rules that says just what the report lists.
fn rules_listed_in(report: Str) -> Text {
  var text = ""
  for line in report.lines() {
    items = line.trim_suffix(".").replace(", ", "\n")
    if items.strip_prefix("Rules used: ") is some(settings) { text.add("{settings}\n") }
    if items.strip_prefix("Wear table: ") is some(rows) {
      for row in rows.lines() { text.add("wear {row}\n") }
    }
  }

  text
}

test "the rules that a report lists are enough to give that report again" (
  sample: Sample,
  stock: SampleStock,
  uses_stock: Bool,
) with scenarios {
  job = Job(sample, Extras {}, stock)
  command = if uses_stock { "wheels -r rules --spares spares" } else { "wheels -r rules" }
  with_examples(() => {
    write_file("rules", job.rules_text())
    write_file("wheels", job.wheels_text())
    write_file("spares", job.spares_text() else panic("the job has a stock"))
    first = run_command(command)
    if first.exit_code == 0 {
      write_file("rules", rules_listed_in(first.stdout))
      expect run_command(command) == first
    }
  })
}
