mill_minimum_150.json --share max
Supply: 572 of the 1,200 m3/day requested. No plan with these shares supplies more.
Without shares: 650 m3/day.

Supply by district, in m3/day
District  Share (%)  Requested  Supply  Without shares
Coast          47.5        700     334             450
Hills          47.5        500     238             200

Allowances, in m3/day
Well  Minimum  Guaranteed  Requested  Allowance  Level (m)  Constrained by
Port       50         143        300        144      -2.96  Coast
Mill      150         190        400        190      -5.42  Coast
Farm      200         238        500        238      -8.18  Coast

Eventual sinking, in mm
District    Limit    Worst  Where
Coast     100.000  100.000  row 1, column 3
Hills     160.000  147.600  row 1, column 5

Settlement map
   1       5
1  ~ 2 5 6 7
Each digit's band starts at (mm)  0: 0  1: 20  2: 40  3: 60  4: 80  5: 100  6: 120  7: 140  8: 160  9: 180
~ is sea, and . is outside the model.
