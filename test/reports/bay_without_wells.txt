bay_without_wells.json
Supply: 0 of the 0 m3/day requested. No plan supplies more.

Allowances, in m3/day
Well  Minimum  Requested  Allowance  Level (m)  Constrained by

Eventual sinking, in mm
District   Limit  Worst  Where
North      9.000  0.000  row 2, column 1
South     14.500  0.000  row 3, column 2

Settlement map
   1
1  ~ ~ ~ ~
2  0 0 ~ 0
3  0 0 0 0
4  . 0 0 .
Each digit's band starts at (mm)  0: 0  1: 0.001  2: 0.002  3: 0.003  4: 0.004  5: 0.005  6: 0.006  7: 0.007  8: 0.008  9: 0.009
~ is sea, and . is outside the model.
