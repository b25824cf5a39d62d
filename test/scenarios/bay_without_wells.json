{
  "cell_size_m": 500,
  "map": ["~ ~ ~ ~", "N N ~ N", "N S S S", ". S S ."],
  "districts": [{"code": "N", "name": "North", "limit_mm": 9}, {"code": "S", "name": "South", "limit_mm": 14.5}],
  "water_table_m": 2,
  "aquifers": [
    {
      "name": "shallow",
      "transmissivity_m2_per_day": [[80, 80, null, 80], [80, 60, 80, 40], [50, 50, 30, 30], [null, 20, 20, null]],
      "coast_level_m": 0.5,
      "clay_above": {
        "thickness_m": [[null, null, null, null], [30, 25, null, 20], [20, 15, 15, 10], [-9999, 10, 10, -9999]],
        "conductivity_m_per_day": 0.0002,
        "specific_storage_per_m": 0.001
      }
    },
    {
      "name": "deep",
      "transmissivity_m2_per_day": 150,
      "coast_level_m": -1,
      "clay_above": {"thickness_m": 40, "conductivity_m_per_day": 0.0001, "specific_storage_per_m": 0.0005}
    }
  ],
  "wells": []
}
