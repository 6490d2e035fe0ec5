item,supplier,case_size,unit_cost,holding_cost,shortage
Tea,Leaf & Co,12,4.50,2.70,lost
Cocoa,Leaf & Co,6,5.20,3.10,lost
