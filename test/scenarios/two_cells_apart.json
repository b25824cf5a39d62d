{
  "cell_size_m": 64,
  "map": ["A . B"],
  "districts": [{"code": "A", "name": "West", "limit_mm": 12}, {"code": "B", "name": "East", "limit_mm": 40.5}],
  "water_table_m": 1,
  "aquifers": [
    {
      "name": "sand",
      "transmissivity_m2_per_day": 100,
      "coast_level_m": 0,
      "clay_above": {"thickness_m": 16, "conductivity_m_per_day": 0.25, "specific_storage_per_m": 0.004}
    }
  ],
  "wells": [
    {"name": "Mill", "row": 1, "column": 1, "aquifer": "sand", "requested_m3_per_day": 80, "minimum_m3_per_day": 4},
    {"name": "Farm", "row": 1, "column": 3, "aquifer": "sand", "requested_m3_per_day": 56, "minimum_m3_per_day": 10}
  ]
}
