Bogie  Axle  Side        Diameter  Wear    Cut   Final  Reason
A      1     left          860.00  5.20  14.00  846.00  restores its flange
A      1     right         860.50  0.80  13.50  847.00  axle limit: 1.00 above bogie A axle 1 left
A      2     left          858.00  1.60   7.00  851.00  bogie limit: 5.00 above bogie A axle 1 left (its flange needs 4.00)
A      2     right         850.50  0.40   0.00  850.50  needs no cut
B      1     left          861.00  0.50   3.00  858.00  vehicle limit: 12.00 above bogie A axle 1 left
B      1     right         857.50  0.30   0.00  857.50  needs no cut
B      2     left          853.00  5.50      -       -  CONDEMNED: its flange needs 14.00, which would take it below the minimum diameter of 840.00
B      2     left (new)    920.00     -  65.00  855.00  axle limit: 1.00 above bogie B axle 2 right
B      2     right         854.00  0.90   0.00  854.00  needs no cut

8 wheels on 4 axles in 2 bogies: 4 to cut, 3 to leave, 1 condemned.
Sizes are in mm. A cut is what comes off the diameter, so its depth is half that.

Rules used: minimum diameter 840.00, replacement diameter 920.00, axle limit 1.00, bogie limit 5.00, vehicle limit 12.00.
Wear table: 1.00 loses 0.00, 2.00 loses 4.00, 3.00 loses 6.50, 4.00 loses 9.00, 6.00 loses 14.00.
