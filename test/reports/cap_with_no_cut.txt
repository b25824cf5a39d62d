mill_minimum_150.json --limit C=300 --limit H=400 --cap 399
Supply: 1,098 of the 1,098 m3/day requested. No plan supplies more.
Cap: 399 m3/day, which takes 102 m3/day off the requests.

Allowances, in m3/day
Well  Minimum  Requested  Allowance  Level (m)  Constrained by
Port       50        300        300      -5.71  -
Mill      150        399        399     -10.32  -
Farm      200        399        399     -14.83  -

Eventual sinking, in mm
District    Limit    Worst  Where
Coast     300.000  189.600  row 1, column 3
Hills     400.000  269.400  row 1, column 5

Settlement map
   1       5
1  ~ 3 6 7 8
Each digit's band starts at (mm)  0: 0  1: 30  2: 60  3: 90  4: 120  5: 150  6: 180  7: 210  8: 240  9: 270
~ is sea, and . is outside the model.
