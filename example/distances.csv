ship_region,warehouse_region,distance
MA,east,220
MA,west,2900
CA,east,2900
CA,west,300
