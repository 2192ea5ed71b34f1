import ./fixtures { largest_size, skimmed_vehicle, stock_of, usual_rules, vehicle }
import ./length { Length }

fn report_of(measurements: [(Length, Length)], rules: Rules = usual_rules()) -> Text {
  render(rules, planner.plan(rules, vehicle(measurements)))
}

test "each kept wheel has its cut, its final diameter and the reason" {
  expect report_of([(900, 6), (900, 0), (900, 2), (890, 0.5), (900, 0), (898, 1)]) == """
    Bogie  Axle  Side   Diameter  Wear    Cut   Final  Reason
    1      1     left     900.00  6.00  14.00  886.00  restores its flange
    1      1     right    900.00  0.00  13.00  887.00  axle limit: 1.00 above bogie 1 axle 1 left
    1      2     left     900.00  2.00   9.00  891.00  bogie limit: 5.00 above bogie 1 axle 1 left (its flange needs 6.00)
    1      2     right    890.00  0.50   0.00  890.00  needs no cut
    2      1     left     900.00  0.00   2.00  898.00  vehicle limit: 12.00 above bogie 1 axle 1 left
    2      1     right    898.00  1.00   0.00  898.00  needs no cut

    6 wheels on 3 axles in 2 bogies: 4 to cut, 2 to leave, 0 condemned.
    Sizes are in mm. A cut is what comes off the diameter, so its depth is half that.

    Rules used: minimum diameter 840.00, replacement diameter 920.00, axle limit 1.00, bogie limit 5.00, vehicle limit 12.00.
    Wear table: 1.00 loses 0.00, 3.00 loses 6.00, 6.00 loses 14.00.

    """
}

test "a condemned wheel has no cut, and its replacement has a row of its own" {
  expect report_of([(850, 6), (850, 0), (839, 0), (852, 0)]).lines()[1..8]
    == """
      1      1     left          850.00  6.00      -       -  CONDEMNED: its flange needs 14.00, which would take it below the minimum diameter of 840.00
      1      1     left (new)    920.00     -  69.00  851.00  axle limit: 1.00 above bogie 1 axle 1 right
      1      1     right         850.00  0.00   0.00  850.00  needs no cut
      1      2     left          839.00  0.00      -       -  CONDEMNED: already below the minimum diameter of 840.00
      1      2     left (new)    920.00     -  67.00  853.00  axle limit: 1.00 above bogie 1 axle 2 right
      1      2     right         852.00  0.00   0.00  852.00  needs no cut


      """.lines()
}

test "a worn wheel that's exactly on the minimum isn't said to be below it already" {
  expect report_of([(840, 3), (840, 0)])
    .lines()[1]
    .ends_with(
      "CONDEMNED: its flange needs 6.00, which would take it below the minimum diameter of 840.00"
    )
  expect report_of([(839.99, 3), (840, 0)])
    .lines()[1]
    .ends_with("CONDEMNED: already below the minimum diameter of 840.00")
}

test "a replacement that holds a wheel down isn't mistaken for the condemned wheel" {
  lines = report_of([(850, 6), (850, 0)], Rules { ..usual_rules(), replacement: 845 }).lines()
  expect lines[2].ends_with("845.00     -  0.00  845.00  needs no cut")
  expect lines[3].ends_with("4.00  846.00  axle limit: 1.00 above the new bogie 1 axle 1 left")
  expect lines[5] == "2 wheels on 1 axle in 1 bogie: 1 to cut, 0 to leave, 1 condemned."
}

// Returns the reason for a wheel with this diameter, wear and skim, whose partner is sound at 900.
fn reason_for(measured: (Length, Length, Length)) -> Text {
  entries = planner.plan(usual_rules(), skimmed_vehicle([measured, (900, 0, 0)]))
  table_rows(usual_rules(), entries)[1][7]
}

test "a cut's reason names the tread only if the skim is more than the flange needs" {
  expect reason_for((906, 3, 6)) == "restores its flange"
  expect reason_for((906, 3, 6.01)) == "clears its tread"

  limit = "axle limit: 1.00 above bogie 1 axle 1 right"
  expect reason_for((910, 3, 6)) == "{limit} (its flange needs 6.00)"
  expect reason_for((910, 3, 6.01)) == "{limit} (its tread needs 6.01)"
  expect reason_for((910, 3, 9)) == "clears its tread"
}

test "so does the reason for condemning a wheel" {
  ending = "which would take it below the minimum diameter of 840.00"
  expect reason_for((840, 0, 0.01)) == "CONDEMNED: its tread needs 0.01, {ending}"
  expect reason_for((845, 3, 6)) == "CONDEMNED: its flange needs 6.00, {ending}"
  expect reason_for((845, 3, 6.01)) == "CONDEMNED: its tread needs 6.01, {ending}"
  expect reason_for((845, 7, 14))
    == "CONDEMNED: its wear is beyond the table, so its flange needs at least 14.00, {ending}"
  expect reason_for((each(845, 854), 7, 14.01)) == "CONDEMNED: its tread needs 14.01, {ending}"
  expect reason_for((839, 0, 2)) == "CONDEMNED: already below the minimum diameter of 840.00"
}

fn report_with(spares: [(Length, Length)], measurements: [(Length, Length)]) -> Text {
  rules = Rules { ..usual_rules(), change_cost: 10 }
  stock = stock_of(spares)
  render(rules, planner.plan(rules, vehicle(measurements), stock), spares_read: stock.size)
}

test "a wheel that leaves has no cut, and a spare has its own figures and reason" {
  spares: List<(Length, Length)> = [(902, 3), (904, 2), (900, 0), (900, 0)]
  report = report_with(spares, [(900, 0), (839, 0), (850, 0), (850, 0), (900, 0), (900, 0)])
  expect report.lines()[1..9].join("\n") == """
    1      1     left                900.00  0.00     -       -  REMOVED: its partner is condemned
    1      1     left (spare W1)     902.00  3.00  6.00  896.00  restores its flange
    1      1     right               839.00  0.00     -       -  CONDEMNED: already below the minimum diameter of 840.00
    1      1     right (spare W1)    904.00  2.00  7.00  897.00  axle limit: 1.00 above spare W1 left (its flange needs 6.00)
    1      2     left                850.00  0.00     -       -  REMOVED: changing this axle costs less than keeping it
    1      2     left (spare W2)     900.00  0.00  0.00  900.00  needs no cut
    1      2     right               850.00  0.00     -       -  REMOVED: changing this axle costs less than keeping it
    1      2     right (spare W2)    900.00  0.00  0.00  900.00  needs no cut
    """
  expect report.lines()[12..14] == [
    "6 wheels on 3 axles in 2 bogies: 0 to cut, 2 to leave, 1 condemned, 3 removed.",
    "Wheelsets changed: 2. Metal cut: 13.00, of which 1.00 is for matching.",
  ]
}

test "the totals may be more than the largest size" {
  huge = largest_size
  entries =
    planner.plan(usual_rules(), vehicle([(huge, 3), (huge, 0), (huge, 0), (900, 0)]), stock_of([]))
  expect metal_totals(entries)
    == "Wheelsets changed: 0. "
      + "Metal cut: 276701161105640563.21, of which 276701161105640557.21 is for matching."
}
