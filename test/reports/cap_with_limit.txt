mill_minimum_150.json --cap 250 --limit H=140
Supply: 625 of the 750 m3/day requested. No plan supplies more.
Cap: 250 m3/day, which takes 450 m3/day off the requests.

Allowances, in m3/day
Well  Minimum  Requested  Allowance  Level (m)  Constrained by
Port       50        250        250      -3.44  -
Mill      150        250        175      -5.29  Coast, Hills
Farm      200        250        200      -7.66  Coast, Hills

Eventual sinking, in mm
District    Limit    Worst  Where
Coast     100.000  100.000  row 1, column 3
Hills     140.000  140.000  row 1, column 5

Settlement map
   1       5
1  ~ 3 5 6 7
Each digit's band starts at (mm)  0: 0  1: 20  2: 40  3: 60  4: 80  5: 100  6: 120  7: 140  8: 160  9: 180
~ is sea, and . is outside the model.
