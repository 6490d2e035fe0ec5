date,item,units
2026-10-25,Tea,7
2026-10-25,Cocoa,6
2026-10-26,Tea,10
2026-10-26,Cocoa,5
2026-10-27,Tea,7
2026-10-27,Cocoa,1
2026-10-28,Tea,8
2026-10-28,Cocoa,2
2026-10-29,Tea,10
2026-10-29,Cocoa,3
2026-10-30,Tea,6
2026-10-30,Cocoa,6
2026-10-31,Tea,9
2026-10-31,Cocoa,6
2026-11-01,Tea,5
2026-11-01,Cocoa,6
2026-11-02,Tea,7
2026-11-02,Cocoa,1
2026-11-03,Tea,9
2026-11-03,Cocoa,2
2026-11-04,Tea,2
2026-11-04,Cocoa,4
2026-11-05,Tea,7
2026-11-05,Cocoa,2
2026-11-06,Tea,5
2026-11-06,Cocoa,5
2026-11-07,Tea,2
2026-11-07,Cocoa,3
2026-11-08,Tea,5
2026-11-08,Cocoa,1
2026-11-09,Tea,7
2026-11-09,Cocoa,4
2026-11-10,Tea,9
2026-11-10,Cocoa,2
2026-11-11,Tea,13
2026-11-11,Cocoa,3
2026-11-12,Tea,7
2026-11-12,Cocoa,3
2026-11-13,Tea,10
2026-11-13,Cocoa,3
2026-11-14,Tea,5
2026-11-14,Cocoa,3
2026-11-15,Tea,32
2026-11-15,Cocoa,10
2026-11-16,Tea,29
2026-11-16,Cocoa,15
2026-11-17,Tea,26
2026-11-17,Cocoa,10
2026-11-18,Tea,27
2026-11-18,Cocoa,9
2026-11-19,Tea,18
2026-11-19,Cocoa,11
2026-11-20,Tea,20
2026-11-20,Cocoa,9
2026-11-21,Tea,23
2026-11-21,Cocoa,5
2026-11-22,Tea,24
2026-11-22,Cocoa,9
2026-11-23,Tea,19
2026-11-23,Cocoa,12
2026-11-24,Tea,28
2026-11-24,Cocoa,8
2026-11-25,Tea,25
2026-11-25,Cocoa,6
2026-11-26,Tea,25
2026-11-26,Cocoa,8
2026-11-27,Tea,30
2026-11-27,Cocoa,7
2026-11-28,Tea,20
2026-11-28,Cocoa,8
2026-11-29,Tea,21
2026-11-29,Cocoa,9
2026-11-30,Tea,24
2026-11-30,Cocoa,5
2026-12-01,Tea,25
2026-12-01,Cocoa,9
2026-12-02,Tea,26
2026-12-02,Cocoa,10
2026-12-03,Tea,27
2026-12-03,Cocoa,9
2026-12-04,Tea,18
2026-12-04,Cocoa,7
2026-12-05,Tea,21
2026-12-05,Cocoa,6
