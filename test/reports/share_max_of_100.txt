mill_minimum_150.json --share max --limit C=210 --limit H=310
Supply: 1,200 of the 1,200 m3/day requested. No plan with these shares supplies more.
Without shares: 1,200 m3/day.

Supply by district, in m3/day
District  Share (%)  Requested  Supply  Without shares
Coast         100.0        700     700             700
Hills         100.0        500     500             500

Allowances, in m3/day
Well  Minimum  Guaranteed  Requested  Allowance  Level (m)  Constrained by
Port       50         300        300        300      -6.21  -
Mill      150         400        400        400     -11.38  -
Farm      200         500        500        500     -17.18  -

Eventual sinking, in mm
District    Limit    Worst  Where
Coast     210.000  210.000  row 1, column 3
Hills     310.000  310.000  row 1, column 5

Settlement map
   1       5
1  ~ 3 5 6 7
Each digit's band starts at (mm)  0: 0  1: 40  2: 80  3: 120  4: 160  5: 200  6: 240  7: 280  8: 320  9: 360
~ is sea, and . is outside the model.
