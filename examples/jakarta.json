{
  "cell_size_m": 2000,
  "map": [
    "~ ~ ~ ~ ~ ~ ~ ~ ~ ~ ~ ~ ~ ~ ~ ~",
    "N N ~ ~ ~ ~ ~ ~ ~ ~ ~ ~ ~ N N N",
    "W N N N ~ ~ ~ ~ ~ N N N N N N N",
    "W W N N N N N N N N N N N N N N",
    "W W W W N N N N N N N N N N E E",
    "W W W W W W C C C C N N E E E E",
    "W W W W W W C C C C E E E E E E",
    ". W W W W S C C C E E E E E E E",
    ". . W W S S S S S E E E E E E .",
    ". . . S S S S S S E E E E E . .",
    ". . . S S S S S S E E E E . . .",
    ". . . . S S S S S E E E E . . .",
    ". . . . S S S S S E E E E . . .",
    ". . . . . S S S S E E E E . . .",
    ". . . . . . S S S . E E E . . ."
  ],
  "districts": [
    {"code": "N", "name": "North", "limit_mm": 150},
    {"code": "W", "name": "West", "limit_mm": 200},
    {"code": "C", "name": "Central", "limit_mm": 200},
    {"code": "E", "name": "East", "limit_mm": 250},
    {"code": "S", "name": "South", "limit_mm": 250}
  ],
  "water_table_m": 2,
  "aquifers": [
    {
      "name": "middle", "transmissivity_m2_per_day": 150, "coast_level_m": 0,
      "clay_above": {"thickness_m": 30, "conductivity_m_per_day": 0.0005, "specific_storage_per_m": 0.001}
    },
    {
      "name": "deep", "transmissivity_m2_per_day": 250, "coast_level_m": 0,
      "clay_above": {
        "conductivity_m_per_day": 0.0002,
        "specific_storage_per_m": 0.0008,
        "thickness_m": [
          [57, 58, 58, 59, 59, 60, 60, 60, 59, 59, 58, 58, 57, 57, 56, 56],
          [54, 55, 55, 56, 56, 57, 57, 57, 56, 56, 55, 55, 54, 54, 53, 53],
          [51, 52, 52, 53, 53, 54, 54, 54, 53, 53, 52, 52, 51, 51, 50, 50],
          [48, 49, 49, 50, 50, 51, 51, 51, 50, 50, 49, 49, 48, 48, 47, 47],
          [45, 46, 46, 47, 47, 48, 48, 48, 47, 47, 46, 46, 45, 45, 44, 44],
          [42, 43, 43, 44, 44, 45, 45, 45, 44, 44, 43, 43, 42, 42, 41, 41],
          [39, 40, 40, 41, 41, 42, 42, 42, 41, 41, 40, 40, 39, 39, 38, 38],
          [36, 37, 37, 38, 38, 39, 39, 39, 38, 38, 37, 37, 36, 36, 35, 35],
          [33, 34, 34, 35, 35, 36, 36, 36, 35, 35, 34, 34, 33, 33, 32, 32],
          [30, 31, 31, 32, 32, 33, 33, 33, 32, 32, 31, 31, 30, 30, 29, 29],
          [27, 28, 28, 29, 29, 30, 30, 30, 29, 29, 28, 28, 27, 27, 26, 26],
          [24, 25, 25, 26, 26, 27, 27, 27, 26, 26, 25, 25, 24, 24, 23, 23],
          [21, 22, 22, 23, 23, 24, 24, 24, 23, 23, 22, 22, 21, 21, 20, 20],
          [18, 19, 19, 20, 20, 21, 21, 21, 20, 20, 19, 19, 18, 18, 17, 17],
          [15, 16, 16, 17, 17, 18, 18, 18, 17, 17, 16, 16, 15, 15, 14, 14]
        ]
      }
    }
  ],
  "wells": [
    {"name": "Pluit", "row": 4, "column": 5, "aquifer": "deep", "requested_m3_per_day": 4000, "minimum_m3_per_day": 500},
    {"name": "Ancol", "row": 4, "column": 8, "aquifer": "middle", "requested_m3_per_day": 3000, "minimum_m3_per_day": 400},
    {"name": "Tanjung Priok", "row": 3, "column": 11, "aquifer": "deep", "requested_m3_per_day": 6000, "minimum_m3_per_day": 1000},
    {"name": "Marunda", "row": 3, "column": 15, "aquifer": "deep", "requested_m3_per_day": 5000, "minimum_m3_per_day": 500},
    {"name": "Cengkareng", "row": 5, "column": 2, "aquifer": "deep", "requested_m3_per_day": 6000, "minimum_m3_per_day": 800},
    {"name": "Kebon Jeruk", "row": 7, "column": 5, "aquifer": "middle", "requested_m3_per_day": 3000, "minimum_m3_per_day": 600},
    {"name": "Gambir", "row": 6, "column": 8, "aquifer": "deep", "requested_m3_per_day": 4000, "minimum_m3_per_day": 500},
    {"name": "Sudirman", "row": 8, "column": 7, "aquifer": "deep", "requested_m3_per_day": 5000, "minimum_m3_per_day": 600},
    {"name": "Pulo Gadung", "row": 7, "column": 13, "aquifer": "deep", "requested_m3_per_day": 8000, "minimum_m3_per_day": 1000},
    {"name": "Cakung", "row": 6, "column": 15, "aquifer": "middle", "requested_m3_per_day": 4000, "minimum_m3_per_day": 500},
    {"name": "Kebayoran", "row": 10, "column": 5, "aquifer": "middle", "requested_m3_per_day": 3000, "minimum_m3_per_day": 500},
    {"name": "Pasar Minggu", "row": 12, "column": 8, "aquifer": "middle", "requested_m3_per_day": 2500, "minimum_m3_per_day": 800},
    {"name": "Ciracas", "row": 13, "column": 11, "aquifer": "deep", "requested_m3_per_day": 4000, "minimum_m3_per_day": 500}
  ]
}
