{
  "cell_size_m": 1000,
  "map": ["~ C C P H"],
  "districts": [
    {"code": "H", "name": "Hills", "limit_mm": 160},
    {"code": "P", "name": "Park", "limit_mm": 70},
    {"code": "C", "name": "Coast", "limit_mm": 100}
  ],
  "aquifers": [
    {"name": "upper", "transmissivity_m2_per_day": 100, "coast_level_m": 0},
    {
      "name": "lower", "transmissivity_m2_per_day": 100, "coast_level_m": 0,
      "clay_above": {"thickness_m": 20, "conductivity_m_per_day": 0.001, "specific_storage_per_m": 0.001}
    }
  ],
  "wells": [
    {"name": "Port", "row": 1, "column": 2, "aquifer": "upper", "requested_m3_per_day": 900, "minimum_m3_per_day": 50},
    {"name": "Mill", "row": 1, "column": 3, "aquifer": "lower", "requested_m3_per_day": 200, "minimum_m3_per_day": 150},
    {"name": "Farm", "row": 1, "column": 5, "aquifer": "lower", "requested_m3_per_day": 100, "minimum_m3_per_day": 0}
  ]
}
