bay.json
Supply: 166 of the 180 m3/day requested. No plan supplies more.

Allowances, in m3/day
Well      Minimum  Requested  Allowance  Level (m)  Constrained by
Harbor         10         60         46       0.25  North
Market          5         50         50      -1.34  -
Hospital       30         70         70      -1.56  -

Eventual sinking, in mm
District   Limit  Worst  Where
North      9.000  8.924  row 2, column 1
South     14.500  7.424  row 4, column 2

Settlement map
   1
1  ~ ~ ~ ~
2  9 3 ~ 1
3  7 5 4 4
4  . 8 5 .
Each digit's band starts at (mm)  0: 0  1: 0.9  2: 1.8  3: 2.7  4: 3.6  5: 4.5  6: 5.4  7: 6.3  8: 7.2  9: 8.1
~ is sea, and . is outside the model.
