two_cells_apart.json --json
{"supply_m3_per_day":80,"supply_bound_m3_per_day":80,"wells":[{"name":"Mill","minimum_m3_per_day":4,"requested_m3_per_day":80,"allowance_m3_per_day":24,"water_level_m":0.625,"constrained_by":["West"]},{"name":"Farm","minimum_m3_per_day":10,"requested_m3_per_day":56,"allowance_m3_per_day":56,"water_level_m":0.125,"constrained_by":[]}],"districts":[{"name":"West","limit_mm":12.000,"worst_sinking_mm":12,"worst_at":{"row":1,"column":1}},{"name":"East","limit_mm":40.500,"worst_sinking_mm":28,"worst_at":{"row":1,"column":3}}],"settlement_mm":[[12,null,28]],"aquifers":[{"name":"sand","water_level_m":[[0.625,null,0.125]]}]}
