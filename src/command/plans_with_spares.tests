// Worked examples of plans that change whole wheelsets.
import server/scenarios
import ../main { header, report_of, run_with, stock_header, with_examples }

// What's fitted in place of a condemned axle.

test "the spares are chosen for the whole vehicle, and a partner's wear doesn't stop that"
    with scenarios {
  with_examples(() => {
    wheels = header
      + "A,1,left,838,0\nA,1,right,860,9\nA,2,left,870,0\nA,2,right,870,0\n"
      + "B,1,left,850,6\nB,1,right,850,6\nB,2,left,862,0\nB,2,right,862,0\n"
    spares = stock_header + "W1,left,866,0\nW1,right,866,0\nW2,left,875,0\nW2,right,875,0\n"
    plan = """
      Bogie  Axle  Side              Diameter  Wear   Cut   Final  Reason
      A      1     left                838.00  0.00     -       -  CONDEMNED: already below the minimum diameter of 840.00
      A      1     left (spare W2)     875.00  0.00  1.00  874.00  vehicle limit: 12.00 above bogie B axle 2 left
      A      1     right               860.00  9.00     -       -  REMOVED: its partner is condemned
      A      1     right (spare W2)    875.00  0.00  1.00  874.00  vehicle limit: 12.00 above bogie B axle 2 left
      A      2     left                870.00  0.00  0.00  870.00  needs no cut
      A      2     right               870.00  0.00  0.00  870.00  needs no cut
      B      1     left                850.00  6.00     -       -  CONDEMNED: its flange needs 14.00, which would take it below the minimum diameter of 840.00
      B      1     left (spare W1)     866.00  0.00  0.00  866.00  needs no cut
      B      1     right               850.00  6.00     -       -  CONDEMNED: its flange needs 14.00, which would take it below the minimum diameter of 840.00
      B      1     right (spare W1)    866.00  0.00  0.00  866.00  needs no cut
      B      2     left                862.00  0.00  0.00  862.00  needs no cut
      B      2     right               862.00  0.00  0.00  862.00  needs no cut

      8 wheels on 4 axles in 2 bogies: 0 to cut, 4 to leave, 3 condemned, 1 removed.
      Wheelsets changed: 2. Metal cut: 2.00, of which 2.00 is for matching.
      """
    expect run_with("diameter range 800 to 925", wheels, spares) == report_of(plan, spares_read: 2)
  })
}

test "unfit spares are passed over, and a new wheelset makes up the number" with scenarios {
  with_examples(() => {
    wheels = header + "A,1,left,841,2\nA,1,right,841,2\nA,2,left,839,0\nA,2,right,839,0\n"
    spares = stock_header
      + "W1,left,845,3\nW1,right,846,0\nW2,left,918,7\nW2,right,918,0\n"
      + "W3,left,917,0\nW3,right,917,0\n"
    plan = """
      Bogie  Axle  Side              Diameter  Wear   Cut   Final  Reason
      A      1     left                841.00  2.00     -       -  CONDEMNED: its flange needs 4.00, which would take it below the minimum diameter of 840.00
      A      1     left (spare W3)     917.00  0.00  0.00  917.00  needs no cut
      A      1     right               841.00  2.00     -       -  CONDEMNED: its flange needs 4.00, which would take it below the minimum diameter of 840.00
      A      1     right (spare W3)    917.00  0.00  0.00  917.00  needs no cut
      A      2     left                839.00  0.00     -       -  CONDEMNED: already below the minimum diameter of 840.00
      A      2     left (new)          920.00     -  0.00  920.00  needs no cut
      A      2     right               839.00  0.00     -       -  CONDEMNED: already below the minimum diameter of 840.00
      A      2     right (new)         920.00     -  0.00  920.00  needs no cut

      4 wheels on 2 axles in 1 bogie: 0 to cut, 0 to leave, 4 condemned, 0 removed.
      Wheelsets changed: 2. Metal cut: 0.00, of which 0.00 is for matching.
      """
    expect run_with("diameter range 800 to 925", wheels, spares) == report_of(plan, spares_read: 3)
  })
}

test "with an empty stock, a whole new wheelset is fitted" with scenarios {
  with_examples(() => {
    wheels = header + "A,1,left,900,0\nA,1,right,900,0\nA,2,left,845,3\nA,2,right,846,0\n"
    spares = stock_header
    plan = """
      Bogie  Axle  Side         Diameter  Wear    Cut   Final  Reason
      A      1     left           900.00  0.00   0.00  900.00  needs no cut
      A      1     right          900.00  0.00   0.00  900.00  needs no cut
      A      2     left           845.00  3.00      -       -  CONDEMNED: its flange needs 6.50, which would take it below the minimum diameter of 840.00
      A      2     left (new)     920.00     -  15.00  905.00  bogie limit: 5.00 above bogie A axle 1 left
      A      2     right          846.00  0.00      -       -  REMOVED: its partner is condemned
      A      2     right (new)    920.00     -  15.00  905.00  bogie limit: 5.00 above bogie A axle 1 left

      4 wheels on 2 axles in 1 bogie: 0 to cut, 2 to leave, 1 condemned, 1 removed.
      Wheelsets changed: 1. Metal cut: 30.00, of which 30.00 is for matching.
      """
    expect run_with("diameter range 800 to 925", wheels, spares) == report_of(plan, spares_read: 0)
  })
}

test "a spare's skim is cut, and isn't counted as matching" with scenarios {
  with_examples(() => {
    wheels = "bogie,axle,side,diameter,wear\n"
      + "A,1,left,860,0\nA,1,right,860,0\n"
      + "A,2,left,838,0\nA,2,right,845,0\n"
    spares = "wheelset,side,diameter,wear,skim\n"
      + "W1,left,860,0,10\nW1,right,860,0,\n"
      + "W2,left,866,0,\nW2,right,866,0,\n"
      + "W3,left,868,0,4\nW3,right,868,0,2\n"
    plan = """
      Bogie  Axle  Side              Diameter  Wear   Cut   Final  Reason
      A      1     left                860.00  0.00  0.00  860.00  needs no cut
      A      1     right               860.00  0.00  0.00  860.00  needs no cut
      A      2     left                838.00  0.00     -       -  CONDEMNED: already below the minimum diameter of 840.00
      A      2     left (spare W3)     868.00  0.00  4.00  864.00  clears its tread
      A      2     right               845.00  0.00     -       -  REMOVED: its partner is condemned
      A      2     right (spare W3)    868.00  0.00  3.00  865.00  bogie limit: 5.00 above bogie A axle 1 left (its tread needs 2.00)

      4 wheels on 2 axles in 1 bogie: 0 to cut, 2 to leave, 1 condemned, 1 removed.
      Wheelsets changed: 1. Metal cut: 7.00, of which 1.00 is for matching.
      """
    expect run_with("", wheels, spares) == report_of(plan, spares_read: 3)
  })
}

test "equal spares go to the axles in the order of their first rows, in both files" with scenarios {
  with_examples(() => {
    wheels = "bogie,axle,side,diameter,wear,skim\n"
      + "A,2,right,839.00,0.00,\nA,1,left,841.00,0.00,1.50\n"
      + "A,1,right,860.00,0.00,\nA,2,left,860.00,0.00,\n"
    spares = "wheelset,side,diameter,wear,skim\n"
      + "W1,left,842.00,0.00,2.01\nW1,right,842.00,0.00,\n"
      + "W3,right,870.00,0.00,\nW2,left,870.00,0.00,\n"
      + "W2,right,870.00,0.00,\nW3,left,870.00,0.00,\n"
    plan = """
      Bogie  Axle  Side              Diameter  Wear   Cut   Final  Reason
      A      2     right               839.00  0.00     -       -  CONDEMNED: already below the minimum diameter of 840.00
      A      2     right (spare W3)    870.00  0.00  0.00  870.00  needs no cut
      A      1     left                841.00  0.00     -       -  CONDEMNED: its tread needs 1.50, which would take it below the minimum diameter of 840.00
      A      1     left (spare W2)     870.00  0.00  0.00  870.00  needs no cut
      A      1     right               860.00  0.00     -       -  REMOVED: its partner is condemned
      A      1     right (spare W2)    870.00  0.00  0.00  870.00  needs no cut
      A      2     left                860.00  0.00     -       -  REMOVED: its partner is condemned
      A      2     left (spare W3)     870.00  0.00  0.00  870.00  needs no cut

      4 wheels on 2 axles in 1 bogie: 0 to cut, 0 to leave, 2 condemned, 2 removed.
      Wheelsets changed: 2. Metal cut: 0.00, of which 0.00 is for matching.
      """
    expect run_with("", wheels, spares) == report_of(plan, spares_read: 3)
  })
}

// When a sound axle is changed.

test "a small worn wheel's axle is changed, if that saves more than it costs" with scenarios {
  with_examples(() => {
    wheels = header
      + "A,1,left,900,0\nA,1,right,900,0\nA,2,left,900,0\nA,2,right,900,0\n"
      + "B,1,left,900,0\nB,1,right,900,0\nB,2,left,854,6\nB,2,right,900,0\n"
    spares = stock_header + "W17,left,880,0\nW17,right,880,0\nW40,left,893,0\nW40,right,893.50,0\n"
    plan = """
      Bogie  Axle  Side               Diameter  Wear   Cut   Final  Reason
      A      1     left                 900.00  0.00  0.00  900.00  needs no cut
      A      1     right                900.00  0.00  0.00  900.00  needs no cut
      A      2     left                 900.00  0.00  0.00  900.00  needs no cut
      A      2     right                900.00  0.00  0.00  900.00  needs no cut
      B      1     left                 900.00  0.00  2.00  898.00  bogie limit: 5.00 above spare W40 left
      B      1     right                900.00  0.00  2.00  898.00  bogie limit: 5.00 above spare W40 left
      B      2     left                 854.00  6.00     -       -  REMOVED: changing this axle costs less than keeping it
      B      2     left (spare W40)     893.00  0.00  0.00  893.00  needs no cut
      B      2     right                900.00  0.00     -       -  REMOVED: changing this axle costs less than keeping it
      B      2     right (spare W40)    893.50  0.00  0.00  893.50  needs no cut

      8 wheels on 4 axles in 2 bogies: 2 to cut, 4 to leave, 0 condemned, 2 removed.
      Wheelsets changed: 1. Metal cut: 4.00, of which 4.00 is for matching.
      """
    expect run_with("diameter range 800 to 925\nchange costs 40", wheels, spares)
      == report_of(plan, spares_read: 2, change_cost: "40.00")
  })
}

test "an axle with a deep flat is changed, if that saves more than it costs" with scenarios {
  with_examples(() => {
    wheels = "bogie,axle,side,diameter,wear,skim\n"
      + "A,1,left,880,0,20\nA,1,right,880,0,\n"
      + "A,2,left,880,0,1\nA,2,right,880,0,\n"
    spares = "wheelset,side,diameter,wear\n" + "W1,left,882,0\nW1,right,882,0\n"
    plan = """
      Bogie  Axle  Side              Diameter  Wear   Cut   Final  Reason
      A      1     left                880.00  0.00     -       -  REMOVED: changing this axle costs less than keeping it
      A      1     left (spare W1)     882.00  0.00  0.00  882.00  needs no cut
      A      1     right               880.00  0.00     -       -  REMOVED: changing this axle costs less than keeping it
      A      1     right (spare W1)    882.00  0.00  0.00  882.00  needs no cut
      A      2     left                880.00  0.00  1.00  879.00  clears its tread
      A      2     right               880.00  0.00  0.00  880.00  needs no cut

      4 wheels on 2 axles in 1 bogie: 1 to cut, 1 to leave, 0 condemned, 2 removed.
      Wheelsets changed: 1. Metal cut: 1.00, of which 0.00 is for matching.
      """
    expect run_with("change costs 40", wheels, spares)
      == report_of(plan, spares_read: 1, change_cost: "40.00")
  })
}

test "a change that saves just what it costs isn't made" with scenarios {
  with_examples(() => {
    wheels = header + "A,1,left,880,0\nA,1,right,880,0\nA,2,left,870,0\nA,2,right,870,0\n"
    spares = stock_header + "W1,left,880,0\nW1,right,880,0\n"
    plan = """
      Bogie  Axle  Side   Diameter  Wear   Cut   Final  Reason
      A      1     left     880.00  0.00  5.00  875.00  bogie limit: 5.00 above bogie A axle 2 left
      A      1     right    880.00  0.00  5.00  875.00  bogie limit: 5.00 above bogie A axle 2 left
      A      2     left     870.00  0.00  0.00  870.00  needs no cut
      A      2     right    870.00  0.00  0.00  870.00  needs no cut

      4 wheels on 2 axles in 1 bogie: 2 to cut, 2 to leave, 0 condemned, 0 removed.
      Wheelsets changed: 0. Metal cut: 10.00, of which 10.00 is for matching.
      """
    expect run_with("diameter range 800 to 925\nchange costs 10", wheels, spares)
      == report_of(plan, spares_read: 1, change_cost: "10.00")
  })
}
