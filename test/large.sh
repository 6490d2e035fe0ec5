#!/bin/sh
# Runs the built program on a wide catalog, and on the longest run with the largest numbers.
set -eu

mkdir wide long
awk 'BEGIN {
  print "supplier,lead_days,days_late,minimum,freight" > "wide/suppliers.csv"
  for (s = 0; s < 10; s++) print "S" s "," 1 + 3 * s ",0 0 1 5," 2000 * s "," 30 * s > "wide/suppliers.csv"
  print "item,supplier,case_size,unit_cost,holding_cost,shortage" > "wide/items.csv"
  print "date,item,units" > "wide/sales.csv"
  for (i = 0; i < 1000; i++) {
    print "I" i ",S" i % 10 "," 1 + i % 24 "," 1 + i % 37 ",2.5," (i % 3 ? "lost" : "backorder") > "wide/items.csv"
    for (d = 0; d < 336; d++)
      printf "2026-%02d-%02d,I%d,%d\n", 1 + int(d / 28), 1 + d % 28, i, (d * d + i) % (2 + i % 19) > "wide/sales.csv"
  }
}'
"$PROGRAM" wide --days 1000 > out
[ "$(grep -c '^Recommended: ' out)" = 10 ]
[ "$(grep -c '^I[0-9]' out)" = 1000 ]

cat > long/suppliers.csv <<END
supplier,lead_days,days_late,minimum,freight
Far,100000,0 100000,1000000000,1000000000
Near,1,0 3,1000000000,1000000000
END
cat > long/items.csv <<END
item,supplier,case_size,unit_cost,holding_cost,shortage,target,opening_stock
Sand,Far,1000000000,0.0001,0.0001,backorder,0,0
Grit,Near,1,0.0001,0.0001,lost,100,
END
cat > long/sales.csv <<END
date,item,units
2026-01-01,Sand,1000000000
2026-01-01,Grit,1000000000
END
"$PROGRAM" long --days 100000 > out
[ "$(grep -c '^Recommended: ' out)" = 2 ]
"$PROGRAM" long --days 100000 --ledger > out
[ "$(wc -l < out)" -eq 200001 ]

# Both again, with the most seasons.
{ echo season,starts; for month in 01 02 03 04 05 06 07 08 09 10 11 12; do echo "M$month,$month-01"; done; } > wide/seasons.csv
"$PROGRAM" wide --days 365 > out
[ "$(grep -c '^Recommended: ' out)" = 10 ]
[ "$(grep -c '^I[0-9]' out)" = 13000 ]

cp wide/seasons.csv long
sed -n 's/^M.*,\(.*\)/2025-\1,Grit,1000000000/p' long/seasons.csv >> long/sales.csv
"$PROGRAM" long --days 100000 --ledger > out
[ "$(wc -l < out)" -eq 200001 ]
tail -n 1 out | grep -q ',2299-10-17,M10$'

# The largest cases and levels, in cases.
"$PROGRAM" long --days 100000 --in-cases > out
[ "$(grep -c '^Recommended: ' out)" = 2 ]
