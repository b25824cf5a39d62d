{
  "cell_size_m": 500,
  "map": ["~ A A A A A A A A A A A A A A A A A A A A A A A A A B B B B B B B B B B B B B B B B B B B B B B B B B ~"],
  "districts": [{"code": "A", "name": "West", "limit_mm": 12}, {"code": "B", "name": "East", "limit_mm": 20}],
  "water_table_m": 0,
  "aquifers": [
    {
      "name": "sand",
      "transmissivity_m2_per_day": 200,
      "coast_level_m": 0,
      "clay_above": {"thickness_m": 25, "conductivity_m_per_day": 0.0002, "specific_storage_per_m": 0.001}
    }
  ],
  "wells": [
    {"name": "Mill", "row": 1, "column": 14, "aquifer": "sand", "requested_m3_per_day": 90, "minimum_m3_per_day": 0},
    {"name": "Farm", "row": 1, "column": 40, "aquifer": "sand", "requested_m3_per_day": 30, "minimum_m3_per_day": 10}
  ]
}
