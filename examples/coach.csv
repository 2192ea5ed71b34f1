bogie,axle,side,diameter,wear
A,1,left,860,5.2
A,1,right,860.5,0.8
A,2,left,858,1.6
A,2,right,850.5,0.4
B,1,left,861,0.5
B,1,right,857.5,0.3
B,2,left,853,5.5
B,2,right,854,0.9
