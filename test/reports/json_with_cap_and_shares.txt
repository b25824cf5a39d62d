two_cells_apart.json --json --cap 48 --share max --share B=25
{"supply_m3_per_day":72,"supply_bound_m3_per_day":72,"general_share_percent":50.0,"supply_without_shares_m3_per_day":72,"cap_m3_per_day":48,"removed_by_cap_m3_per_day":40,"wells":[{"name":"Mill","minimum_m3_per_day":4,"guaranteed_m3_per_day":24,"requested_m3_per_day":48,"allowance_m3_per_day":24,"water_level_m":0.625,"constrained_by":["West"]},{"name":"Farm","minimum_m3_per_day":10,"guaranteed_m3_per_day":12,"requested_m3_per_day":48,"allowance_m3_per_day":48,"water_level_m":0.25,"constrained_by":[]}],"districts":[{"name":"West","limit_mm":12.000,"worst_sinking_mm":12,"worst_at":{"row":1,"column":1},"share_percent":50.0,"requested_m3_per_day":48,"supply_m3_per_day":24,"supply_without_shares_m3_per_day":24},{"name":"East","limit_mm":40.500,"worst_sinking_mm":24,"worst_at":{"row":1,"column":3},"share_percent":25.0,"requested_m3_per_day":48,"supply_m3_per_day":48,"supply_without_shares_m3_per_day":48}],"settlement_mm":[[12,null,24]],"aquifers":[{"name":"sand","water_level_m":[[0.625,null,0.25]]}]}
