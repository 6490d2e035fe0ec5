date,item,units
2026-10-05,House blend,5
2026-10-05,Espresso,3
2026-10-05,Decaf,1
2026-10-05,Single origin,3
2026-10-05,Filters,2
2026-10-06,House blend,5
2026-10-06,Espresso,7
2026-10-06,Single origin,2
2026-10-06,Filters,3
2026-10-07,House blend,5
2026-10-07,Espresso,10
2026-10-07,Decaf,1
2026-10-07,Single origin,2
2026-10-07,Filters,6
2026-10-07,Gift boxes,1
2026-10-08,House blend,6
2026-10-08,Espresso,2
2026-10-08,Single origin,1
2026-10-08,Filters,3
2026-10-08,Gift boxes,1
2026-10-09,House blend,14
2026-10-09,Espresso,6
2026-10-09,Single origin,2
2026-10-09,Filters,3
2026-10-09,Gift boxes,1
2026-10-10,House blend,42
2026-10-10,Espresso,16
2026-10-10,Single origin,2
2026-10-10,Filters,9
2026-10-10,Gift boxes,1
2026-10-12,House blend,6
2026-10-12,Espresso,3
2026-10-12,Decaf,1
2026-10-12,Filters,3
2026-10-13,House blend,3
2026-10-13,Espresso,3
2026-10-13,Single origin,2
2026-10-13,Filters,2
2026-10-14,House blend,17
2026-10-14,Espresso,5
2026-10-14,Filters,1
2026-10-14,Gift boxes,1
2026-10-15,House blend,20
2026-10-15,Espresso,8
2026-10-15,Decaf,1
2026-10-15,Single origin,1
2026-10-15,Filters,7
2026-10-16,House blend,15
2026-10-16,Espresso,7
2026-10-16,Decaf,2
2026-10-16,Single origin,8
2026-10-16,Filters,2
2026-10-17,House blend,7
2026-10-17,Espresso,10
2026-10-17,Decaf,3
2026-10-17,Single origin,5
2026-10-17,Filters,10
2026-10-17,Gift boxes,2
2026-10-19,House blend,19
2026-10-19,Espresso,7
2026-10-19,Single origin,2
2026-10-19,Filters,5
2026-10-19,Gift boxes,1
2026-10-20,House blend,3
2026-10-20,Espresso,6
2026-10-20,Decaf,2
2026-10-20,Single origin,1
2026-10-20,Filters,2
2026-10-20,Gift boxes,1
2026-10-21,House blend,6
2026-10-21,Espresso,4
2026-10-21,Single origin,1
2026-10-21,Filters,9
2026-10-22,House blend,11
2026-10-22,Espresso,6
2026-10-22,Single origin,1
2026-10-22,Filters,5
2026-10-23,House blend,19
2026-10-23,Espresso,7
2026-10-23,Single origin,1
2026-10-23,Filters,2
2026-10-24,House blend,17
2026-10-24,Espresso,10
2026-10-24,Decaf,1
2026-10-24,Single origin,1
2026-10-24,Filters,4
2026-10-24,Gift boxes,3
2026-10-26,House blend,8
2026-10-26,Espresso,7
2026-10-26,Decaf,2
2026-10-26,Single origin,4
2026-10-26,Filters,8
2026-10-26,Gift boxes,1
2026-10-27,House blend,9
2026-10-27,Espresso,5
2026-10-27,Decaf,1
2026-10-27,Single origin,1
2026-10-27,Filters,3
2026-10-27,Gift boxes,1
2026-10-28,House blend,6
2026-10-28,Espresso,16
2026-10-28,Single origin,1
2026-10-28,Filters,8
2026-10-29,House blend,8
2026-10-29,Espresso,9
2026-10-29,Decaf,1
2026-10-29,Single origin,1
2026-10-29,Filters,2
2026-10-30,House blend,16
2026-10-30,Espresso,16
2026-10-30,Decaf,2
2026-10-30,Single origin,3
2026-10-30,Filters,5
2026-10-31,House blend,9
2026-10-31,Espresso,9
2026-10-31,Decaf,1
2026-10-31,Filters,2
2026-11-01,House blend,0
