// Worked examples of plans that have no stock.
import server/scenarios { run_command, write_file }
import ../main { bare_rules, header, report_of, run_with, with_examples }

// Skims.

test "a flat is skimmed off a wheel whose flange is perfect" with scenarios {
  with_examples(() => {
    wheels = "bogie,axle,side,diameter,wear,skim\n"
      + "A,1,left,860,0,1.50\nA,1,right,860,0,\n"
      + "A,2,left,861,0.50,0\nA,2,right,861,0,\n"
    plan = """
      Bogie  Axle  Side   Diameter  Wear   Cut   Final  Reason
      A      1     left     860.00  0.00  1.50  858.50  clears its tread
      A      1     right    860.00  0.00  0.50  859.50  axle limit: 1.00 above bogie A axle 1 left
      A      2     left     861.00  0.50  0.00  861.00  needs no cut
      A      2     right    861.00  0.00  0.00  861.00  needs no cut

      4 wheels on 2 axles in 1 bogie: 2 to cut, 2 to leave, 0 condemned.
      """
    expect run_with("", wheels) == report_of(plan)
  })
}

test "a skim is the reason only where it's more than the flange needs" with scenarios {
  with_examples(() => {
    wheels = "bogie,axle,side, Skim ,diameter,wear\n"
      + "A,1,left,3,870,1.5\nA,1,right,4,870,1.5\n"
      + "A,2,left,4.01,870,1.5\nA,2,right,3.01,870,0\n"
    plan = """
      Bogie  Axle  Side   Diameter  Wear   Cut   Final  Reason
      A      1     left     870.00  1.50  4.00  866.00  restores its flange
      A      1     right    870.00  1.50  4.00  866.00  restores its flange
      A      2     left     870.00  1.50  4.01  865.99  clears its tread
      A      2     right    870.00  0.00  3.01  866.99  clears its tread

      4 wheels on 2 axles in 1 bogie: 4 to cut, 0 to leave, 0 condemned.
      """
    expect run_with("", wheels) == report_of(plan)
  })
}

test "a skim forces cuts through every limit, and each reason has the wheel's larger need"
    with scenarios {
  with_examples(() => {
    wheels = "bogie,axle,side,diameter,wear,skim\n"
      + "A,1,left,880,0,16\nA,1,right,880,0,1.50\n"
      + "A,2,left,879,1.50,4\nA,2,right,879,1.50,5\n"
      + "B,1,left,880,0,\nB,1,right,878,0,2\n"
    plan = """
      Bogie  Axle  Side   Diameter  Wear    Cut   Final  Reason
      A      1     left     880.00  0.00  16.00  864.00  clears its tread
      A      1     right    880.00  0.00  15.00  865.00  axle limit: 1.00 above bogie A axle 1 left (its tread needs 1.50)
      A      2     left     879.00  1.50  10.00  869.00  bogie limit: 5.00 above bogie A axle 1 left (its flange needs 4.00)
      A      2     right    879.00  1.50  10.00  869.00  bogie limit: 5.00 above bogie A axle 1 left (its tread needs 5.00)
      B      1     left     880.00  0.00   4.00  876.00  vehicle limit: 12.00 above bogie A axle 1 left
      B      1     right    878.00  0.00   2.00  876.00  clears its tread

      6 wheels on 3 axles in 2 bogies: 6 to cut, 0 to leave, 0 condemned.
      """
    expect run_with("", wheels) == report_of(plan)
  })
}

// Condemned wheels.

test "a wheel that's scrap anyway is condemned, even if its wear is beyond the table"
    with scenarios {
  with_examples(() => {
    write_file("rules", bare_rules)
    write_file("worn", "bogie,axle,side,diameter,wear\nA,1,left,830,7\nA,1,right,853.99,6.1")
    outcome = run_command("worn -r rules")
    expect outcome.stderr == ""
    lines = outcome.stdout.lines()
    expect lines[1].ends_with("CONDEMNED: already below the minimum diameter of 840.00")
    expect lines[3].ends_with(
      "CONDEMNED: its wear is beyond the table, so its flange needs at least 14.00, "
        + "which would take it below the minimum diameter of 840.00"
    )
  })
}

test "the least skim condemns a wheel on the minimum, and a small replacement holds down its partner"
    with scenarios {
  with_examples(() => {
    wheels =
      "bogie,axle,side,diameter,wear,skim\n" + "A,1,left,840.00,0.00,0.01\nA,1,right,850.00,0.00,\n"
    plan = """
      Bogie  Axle  Side        Diameter  Wear   Cut   Final  Reason
      A      1     left          840.00  0.00     -       -  CONDEMNED: its tread needs 0.01, which would take it below the minimum diameter of 840.00
      A      1     left (new)    845.00     -  0.00  845.00  needs no cut
      A      1     right         850.00  0.00  4.00  846.00  axle limit: 1.00 above the new bogie A axle 1 left

      2 wheels on 1 axle in 1 bogie: 1 to cut, 0 to leave, 1 condemned.
      """
    write_file("rules", bare_rules.replace("920", "845"))
    write_file("wheels", wheels)
    expect run_command("wheels -r rules") == report_of(plan, replacement: "845.00")
  })
}

test "a replacement is cut only for matching, whatever the condemned wheel needed" with scenarios {
  with_examples(() => {
    wheels = "bogie,axle,side,diameter,wear,skim\n"
      + "A,1,left,842.00,0.00,2.01\nA,1,right,850.00,0.00,\n"
      + "A,2,left,853.99,7.00,\nA,2,right,844.00,1.50,4.00\n"
    plan = """
      Bogie  Axle  Side        Diameter  Wear   Cut   Final  Reason
      A      1     left          842.00  0.00     -       -  CONDEMNED: its tread needs 2.01, which would take it below the minimum diameter of 840.00
      A      1     left (new)    845.00     -  0.00  845.00  needs no cut
      A      1     right         850.00  0.00  5.00  845.00  bogie limit: 5.00 above bogie A axle 2 right
      A      2     left          853.99  7.00     -       -  CONDEMNED: its wear is beyond the table, so its flange needs at least 14.00, which would take it below the minimum diameter of 840.00
      A      2     left (new)    845.00     -  4.00  841.00  axle limit: 1.00 above bogie A axle 2 right
      A      2     right         844.00  1.50  4.00  840.00  restores its flange

      4 wheels on 2 axles in 1 bogie: 2 to cut, 0 to leave, 2 condemned.
      """
    write_file("rules", bare_rules.replace("920", "845"))
    write_file("wheels", wheels)
    expect run_command("wheels -r rules") == report_of(plan, replacement: "845.00")
  })
}

// What doesn't change the plan.

test "a diameter may be on either end of the range, and one below the minimum is still condemned"
    with scenarios {
  with_examples(() => {
    wheels = header
      + "A,1,left,800,0\nA,1,right,915,0\nA,2,left,914,1.5\nA,2,right,914,0\n"
      + "B,1,left,918,0\nB,1,right,918,0\nB,2,left,920,0\nB,2,right,920,0\n"
      + "B,3,left,925,0\nB,3,right,924,0\n"
    plan = """
      Bogie  Axle  Side        Diameter  Wear   Cut   Final  Reason
      A      1     left          800.00  0.00     -       -  CONDEMNED: already below the minimum diameter of 840.00
      A      1     left (new)    920.00     -  5.00  915.00  bogie limit: 5.00 above bogie A axle 2 left
      A      1     right         915.00  0.00  0.00  915.00  needs no cut
      A      2     left          914.00  1.50  4.00  910.00  restores its flange
      A      2     right         914.00  0.00  3.00  911.00  axle limit: 1.00 above bogie A axle 2 left
      B      1     left          918.00  0.00  0.00  918.00  needs no cut
      B      1     right         918.00  0.00  0.00  918.00  needs no cut
      B      2     left          920.00  0.00  0.00  920.00  needs no cut
      B      2     right         920.00  0.00  0.00  920.00  needs no cut
      B      3     left          925.00  0.00  3.00  922.00  vehicle limit: 12.00 above bogie A axle 2 left
      B      3     right         924.00  0.00  2.00  922.00  vehicle limit: 12.00 above bogie A axle 2 left

      10 wheels on 5 axles in 2 bogies: 4 to cut, 5 to leave, 1 condemned.
      """
    expect run_with("layout 3 2\ndiameter range 800 to 925", wheels) == report_of(plan)
    expect run_with("diameter range 800.01 to 925", wheels).stderr.contains("line 2: the diameter")
    expect run_with("diameter range 800 to 924.99", wheels).stderr.contains("line 10: the diameter")
  })
}

test "a spreadsheet's export is planned, though it ends with rows of blank cells" with scenarios {
  with_examples(() => {
    wheels = "Vehicle,{header}Car 7,A,1,left,860,2\n,A,1,right,860,0\n"
      + " CAR 7 ,A,2,left,862,0\n,A,2,right,861,0\n,,,,,\n,,,,,\n"
    plan = """
      Bogie  Axle  Side   Diameter  Wear   Cut   Final  Reason
      A      1     left     860.00  2.00  4.00  856.00  restores its flange
      A      1     right    860.00  0.00  3.00  857.00  axle limit: 1.00 above bogie A axle 1 left
      A      2     left     862.00  0.00  1.00  861.00  bogie limit: 5.00 above bogie A axle 1 left
      A      2     right    861.00  0.00  0.00  861.00  needs no cut

      4 wheels on 2 axles in 1 bogie: 3 to cut, 1 to leave, 0 condemned.
      """
    expect run_with("", wheels) == report_of(plan)
  })
}

test "without a stock, the cost of a change makes no difference" with scenarios {
  with_examples(() => {
    wheels = header
      + "A,1,left,900,0\nA,1,right,900,0\nA,2,left,900,0\nA,2,right,900,0\n"
      + "B,1,left,900,0\nB,1,right,900,0\nB,2,left,854,6\nB,2,right,900,0\n"
    plan = """
      Bogie  Axle  Side   Diameter  Wear    Cut   Final  Reason
      A      1     left     900.00  0.00  48.00  852.00  vehicle limit: 12.00 above bogie B axle 2 left
      A      1     right    900.00  0.00  48.00  852.00  vehicle limit: 12.00 above bogie B axle 2 left
      A      2     left     900.00  0.00  48.00  852.00  vehicle limit: 12.00 above bogie B axle 2 left
      A      2     right    900.00  0.00  48.00  852.00  vehicle limit: 12.00 above bogie B axle 2 left
      B      1     left     900.00  0.00  55.00  845.00  bogie limit: 5.00 above bogie B axle 2 left
      B      1     right    900.00  0.00  55.00  845.00  bogie limit: 5.00 above bogie B axle 2 left
      B      2     left     854.00  6.00  14.00  840.00  restores its flange
      B      2     right    900.00  0.00  59.00  841.00  axle limit: 1.00 above bogie B axle 2 left

      8 wheels on 4 axles in 2 bogies: 8 to cut, 0 to leave, 0 condemned.
      """
    expect run_with("diameter range 800 to 925\nchange costs 40", wheels) == report_of(plan)
  })
}
