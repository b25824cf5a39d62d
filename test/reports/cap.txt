mill_minimum_150.json --cap 300
Supply: 650 of the 900 m3/day requested. No plan supplies more.
Cap: 300 m3/day, which takes 300 m3/day off the requests.

Allowances, in m3/day
Well  Minimum  Requested  Allowance  Level (m)  Constrained by
Port       50        300        300      -3.68  -
Mill      150        300        150      -5.20  Coast
Farm      200        300        200      -7.64  Coast

Eventual sinking, in mm
District    Limit    Worst  Where
Coast     100.000  100.000  row 1, column 3
Hills     160.000  140.000  row 1, column 5

Settlement map
   1       5
1  ~ 3 5 6 7
Each digit's band starts at (mm)  0: 0  1: 20  2: 40  3: 60  4: 80  5: 100  6: 120  7: 140  8: 160  9: 180
~ is sea, and . is outside the model.
