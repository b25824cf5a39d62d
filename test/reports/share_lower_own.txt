park_without_wells.json --share C=12.5 --share 55
Supply: 440 of the 1,200 m3/day requested. No plan with these shares supplies more.
Without shares: 550 m3/day.

Supply by district, in m3/day
District  Share (%)  Requested  Supply  Without shares
Hills          55.0        100      55               0
Park           55.0          0       0               0
Coast          12.5       1100     385             550

Allowances, in m3/day
Well  Minimum  Guaranteed  Requested  Allowance  Level (m)  Constrained by
Port       50         113        900        235      -2.53  Park
Mill      150         150        200        150      -3.41  Park
Farm        0          55        100         55      -3.98  Park

Eventual sinking, in mm
District    Limit   Worst  Where
Hills     160.000  75.500  row 1, column 5
Park       70.000  70.000  row 1, column 4
Coast     100.000  64.500  row 1, column 3

Settlement map
   1       5
1  ~ 5 8 8 9
Each digit's band starts at (mm)  0: 0  1: 8  2: 16  3: 24  4: 32  5: 40  6: 48  7: 56  8: 64  9: 72
~ is sea, and . is outside the model.
