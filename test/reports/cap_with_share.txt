mill_minimum_150.json --share max --cap 300
Supply: 600 of the 900 m3/day requested. No plan with these shares supplies more.
Without shares: 650 m3/day.
Cap: 300 m3/day, which takes 300 m3/day off the requests.

Supply by district, in m3/day
District  Share (%)  Requested  Supply  Without shares
Coast          66.6        600     400             450
Hills          66.6        300     200             200

Allowances, in m3/day
Well  Minimum  Guaranteed  Requested  Allowance  Level (m)  Constrained by
Port       50         200        300        200      -3.21  Coast
Mill      150         200        300        200      -5.38  Coast
Farm      200         200        300        200      -7.68  Coast

Eventual sinking, in mm
District    Limit    Worst  Where
Coast     100.000  100.000  row 1, column 3
Hills     160.000  140.000  row 1, column 5

Settlement map
   1       5
1  ~ 3 5 6 7
Each digit's band starts at (mm)  0: 0  1: 20  2: 40  3: 60  4: 80  5: 100  6: 120  7: 140  8: 160  9: 180
~ is sea, and . is outside the model.
