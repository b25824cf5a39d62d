wide_map.json
Supply: 69 of the 120 m3/day requested. No plan supplies more.

Allowances, in m3/day
Well  Minimum  Requested  Allowance  Level (m)  Constrained by
Mill        0         90         39      -0.95  West
Farm       10         30         30      -0.74  -

Eventual sinking, in mm
District   Limit   Worst  Where
West      12.000  11.848  row 1, column 14
East      20.000   9.272  row 1, column 40

Settlement map
   1   5    10   15   20   25   30   35   40   45   50
1  ~00111223344555444333332222222222333334443322111000~
Each digit's band starts at (mm)  0: 0  1: 2  2: 4  3: 6  4: 8  5: 10  6: 12  7: 14  8: 16  9: 18
~ is sea, and . is outside the model.
