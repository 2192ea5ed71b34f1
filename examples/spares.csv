wheelset,side,diameter,wear
W17,left,880,0
W17,right,880,0
W22,left,860,1.5
W22,right,857.5,0.2
W31,left,844,0
W31,right,844,0
