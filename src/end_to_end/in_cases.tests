// What --in-cases changes in the report and the ledger.
import server/scenarios { CommandResult }
import ../main { Shop, heading, ledger_columns }

test "in cases, the heading says how to count, and a reorder point is rounded up" with scenarios {
  shop = Shop {
    suppliers: ["Acme,3,,0,0"],
    items: ["Tea,Acme,12,2,1,lost,100,"],
    sales: ["2026-10-05,Tea,12"],
  }

  expect shop.run("--days 10 --in-cases") == CommandResult {
    stdout: heading("2026-10-05 to 2026-10-05 (1 day)", "10 days", in_cases: true) + """
      == Acme ==

      Policy               Tested  Orders  Holding  Freight  Total
      Fixed reorder point       1   365.0     3.60     0.00   3.60
      Periodic top-up           1   365.0     3.60     0.00   3.60
      Joint order               1   182.5     8.40     0.00   8.40

      Recommended: Fixed reorder point
      Each evening, order enough lots to bring each item back to its reorder point.

      Item  Case  Reorder below  Cases in a lot   Served   Target  Holding  Freight
      Tea     12              3               1  100.00%  100.00%     3.60     0.00

      Holding and freight come to 3.60 a year.

      """,
  }
}

test "in cases, a joint order has both levels in each item's own cases" with scenarios {
  shop = Shop {
    suppliers: ["Acme,2,,0,10"],
    items: ["Tea,Acme,12,2,10,lost,100,", "Cocoa,Acme,6,3,20,backorder,100,"],
    sales: ["2026-10-05,Tea,24", "2026-10-05,Cocoa,18"],
  }

  expect shop.run("--days 19 --in-cases") == CommandResult {
    stdout: heading("2026-10-05 to 2026-10-05 (1 day)", "19 days", in_cases: true) + """
      == Acme ==

      Policy               Tested  Orders   Holding   Freight     Total
      Fixed reorder point       2   153.7  1,326.31  1,536.84  2,863.15
      Periodic top-up           1   365.0     31.58  3,650.00  3,681.58
      Joint order               1   192.1    315.79  1,921.05  2,236.84

      Recommended: Joint order
      When any item is below its reorder point, top up every item.

      Item   Case  Reorder below  Top up to   Served   Target  Holding   Freight
      Tea      12              4          6  100.00%  100.00%   126.32    904.02
      Cocoa     6              6          9  100.00%  100.00%   189.47  1,017.03

      Holding and freight come to 2,236.84 a year.

      """,
  }
}

test "in cases, a periodic top-up has its level in each item's own cases" with scenarios {
  shop = Shop {
    suppliers: ["Acme,3,,0,20"],
    items: ["Tea,Acme,12,2,100,lost,100,48", "Cocoa,Acme,6,3,50,backorder,100,54"],
    sales: ["2026-10-05,Tea,12", "2026-10-05,Cocoa,12"],
  }

  expect shop.run("--days 30 --in-cases") == CommandResult {
    stdout: heading("2026-10-05 to 2026-10-05 (1 day)", "30 days", in_cases: true) + """
      == Acme ==

      Policy               Tested  Orders   Holding   Freight     Total
      Fixed reorder point       4   121.7  2,280.00  2,433.33  4,713.33
      Periodic top-up           3   121.7  2,010.00  2,433.33  4,443.33
      Joint order               3   121.7  2,020.00  2,433.33  4,453.33

      Recommended: Periodic top-up
      Every 3 days, top up each item.

      Item   Case  Top up to   Served   Target   Holding   Freight
      Tea      12          5  100.00%  100.00%  1,320.00    983.51
      Cocoa     6         10  100.00%  100.00%    690.00  1,449.82

      Holding and freight come to 4,443.33 a year.

      """,
  }
}

test "in cases, a level of 0 stays 0, and a lot stays as it was" with scenarios {
  shop = Shop {
    suppliers: ["Acme,2,,0,10"],
    items: [
      "Tea,Acme,12,2,100,lost,100,", "Cocoa,Acme,6,3,200,backorder,100,",
      "Mate,Acme,24,3,1,lost,100,",
    ],
    sales: ["2026-10-05,Tea,24", "2026-10-05,Cocoa,18"],
  }

  expect shop.run("--days 30 --in-cases") == CommandResult {
    stdout: heading("2026-10-05 to 2026-10-05 (1 day)", "30 days", in_cases: true) + """
      == Acme ==

      Policy               Tested  Orders   Holding   Freight     Total
      Fixed reorder point       4   365.0    200.00  3,650.00  3,850.00
      Periodic top-up           3   365.0    200.00  3,650.00  3,850.00
      Joint order               3   182.5  3,000.00  1,825.00  4,825.00

      Recommended: Fixed reorder point
      Each evening, order enough lots to bring each item back to its reorder point.

      Item   Case  Reorder below  Cases in a lot     Served   Target  Holding   Freight
      Tea      12              3               2    100.00%  100.00%    80.00  1,717.65
      Cocoa     6              4               3    100.00%  100.00%   120.00  1,932.35
      Mate     24              0               1  no demand  100.00%     0.00      0.00

      Holding and freight come to 3,850.00 a year.

      """,
  }
}

test "in cases, every supplier's levels are in cases, even of one unit" with scenarios {
  shop = Shop {
    suppliers: ["Acme,2,,0,0", "Bolt,3,,0,0"],
    items: ["Tea,Acme,12,2,1,lost,100,", "Mug,Bolt,1,5,2,lost,100,"],
    sales: ["2026-10-05,Tea,24", "2026-10-05,Mug,7"],
  }

  expect shop.run("--days 12 --in-cases") == CommandResult {
    stdout: heading("2026-10-05 to 2026-10-05 (1 day)", "12 days", in_cases: true) + """
      == Acme ==

      Policy               Tested  Orders  Holding  Freight  Total
      Fixed reorder point       2   365.0     2.00     0.00   2.00
      Periodic top-up           1   365.0     2.00     0.00   2.00
      Joint order               1   182.5    12.00     0.00  12.00

      Recommended: Fixed reorder point
      Each evening, order enough lots to bring each item back to its reorder point.

      Item  Case  Reorder below  Cases in a lot   Served   Target  Holding  Freight
      Tea     12              4               1  100.00%  100.00%     2.00     0.00

      == Bolt ==

      Policy               Tested  Orders  Holding  Freight  Total
      Fixed reorder point       2   365.0     3.50     0.00   3.50
      Periodic top-up           1   365.0     3.50     0.00   3.50
      Joint order               1   182.5     9.33     0.00   9.33

      Recommended: Fixed reorder point
      Each evening, order enough lots to bring each item back to its reorder point.

      Item  Case  Reorder below  Cases in a lot   Served   Target  Holding  Freight
      Mug      1             21               1  100.00%  100.00%     3.50     0.00

      Holding and freight come to 5.50 a year.

      """,
  }
}

test "in cases, each season's levels are in cases" with scenarios {
  shop = Shop {
    suppliers: ["Acme,2,,0,0"],
    items: ["Tea,Acme,12,2,1,lost,100,"],
    sales: ["2026-11-14,Tea,12", "2026-11-15,Tea,36"],
    seasons: ["Busy,11-15", "Quiet,11-24"],
  }

  expect shop.run("--days 16 --in-cases") == CommandResult {
    stdout: heading("2026-11-14 to 2026-11-15 (2 days)", "16 days", in_cases: true) + """
      == Acme ==

      Policy               Tested  Orders  Holding  Freight  Total
      Fixed reorder point       2   365.0    12.75     0.00  12.75
      Periodic top-up           1   365.0    12.75     0.00  12.75
      Joint order               1   205.3    23.25     0.00  23.25

      Recommended: Fixed reorder point
      Each evening, order enough lots to bring each item back to its reorder point.

      Item  Case   Served   Target  Holding  Freight
      Tea     12  100.00%  100.00%    12.75     0.00

      Busy starts on 11-15. Change to these levels 2 days before.

      Item  Reorder below  Cases in a lot   Served
      Tea               6               1  100.00%

      Quiet starts on 11-24. Change to these levels 2 days before.

      Item  Reorder below  Cases in a lot   Served
      Tea               4               1  100.00%

      Holding and freight come to 12.75 a year.

      """,
  }
}

test "in cases, the ledger still counts in units" with scenarios {
  shop = Shop {
    suppliers: ["Acme,3,,0,0"],
    items: ["Tea,Acme,12,2,1,lost,100,"],
    sales: ["2026-10-05,Tea,12"],
  }

  expect shop.run("--days 6 --ledger --in-cases") == CommandResult {
    stdout: """
      {ledger_columns}
      Acme,Tea,1,36,0,12,24,12,12,0,12,0,12
      Acme,Tea,2,24,0,12,12,12,12,0,12,0,24
      Acme,Tea,3,12,0,12,0,12,12,0,12,0,36
      Acme,Tea,4,0,12,12,0,12,12,0,12,0,36
      Acme,Tea,5,0,12,12,0,12,12,0,12,0,36
      Acme,Tea,6,0,12,12,0,12,12,0,12,0,36

      """,
  }
}
