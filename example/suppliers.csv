supplier,lead_days,days_late,minimum,freight
Hill Roasters,3,0 0 0 0 1 0 2 0 0 5,600,35
Paper Co,10,0 0 3 1 0 7,250,60
