supplier,lead_days,days_late,minimum,freight
Leaf & Co,2,0 0 0 1 0 3,300,25
