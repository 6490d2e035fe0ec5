item,supplier,case_size,unit_cost,holding_cost,shortage,target
House blend,Hill Roasters,12,6.50,3.90,lost,99
Espresso,Hill Roasters,12,7.20,4.30,lost,
Decaf,Hill Roasters,6,7.80,4.70,lost,
Single origin,Hill Roasters,6,11.00,6.60,backorder,90
Filters,Paper Co,24,1.10,0.30,lost,
Gift boxes,Paper Co,50,2.40,0.65,backorder,
