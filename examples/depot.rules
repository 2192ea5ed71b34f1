# Made-up figures, in millimeters. Use your own fleet's.
minimum diameter      840
replacement diameter  920

# What a whole vehicle looks like
layout 2 2
diameter range 800 to 925

# The largest differences in diameter
axle limit     1
bogie limit    5
vehicle limit  12

# Flange wear up to the first figure takes the second off the diameter.
wear 1  loses 0
wear 2  loses 4
wear 3  loses 6.5
wear 4  loses 9
wear 6  loses 14
