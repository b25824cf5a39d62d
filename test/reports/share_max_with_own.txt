mill_minimum_150.json --share max --share H=60
Supply: 550 of the 1,200 m3/day requested. No plan with these shares supplies more.
Without shares: 650 m3/day.

Supply by district, in m3/day
District  Share (%)  Requested  Supply  Without shares
Coast          33.3        700     250             450
Hills          60.0        500     300             200

Allowances, in m3/day
Well  Minimum  Guaranteed  Requested  Allowance  Level (m)  Constrained by
Port       50         100        300        100      -2.79  Coast, Hills
Mill      150         150        400        150      -5.39  Coast, Hills
Farm      200         300        500        300      -8.98  Coast, Hills

Eventual sinking, in mm
District    Limit    Worst  Where
Coast     100.000  100.000  row 1, column 3
Hills     160.000  160.000  row 1, column 5

Settlement map
   1       5
1  ~ 2 5 6 8
Each digit's band starts at (mm)  0: 0  1: 20  2: 40  3: 60  4: 80  5: 100  6: 120  7: 140  8: 160  9: 180
~ is sea, and . is outside the model.
