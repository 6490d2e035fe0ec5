// The limits that apply with seasons: each item's cap, and the days between top-ups.
import server/scenarios { CommandResult }
import ../main { Shop, heading, ledger_columns }

// Cards sold 1 on a day in Quiet, and 100 on one in a three-day Peak. That's 662 a year, so their
// cap is 27 cases.
fn card_shop(minimum: Int) -> Shop {
  Shop {
    suppliers: ["Acme,1,,{minimum},10"],
    items: ["Cards,Acme,25,2,0,lost,,"],
    sales: ["2026-02-11,Cards,1", "2026-02-12,Cards,100"],
    seasons: ["Peak,02-12", "Quiet,02-15"],
  }
}

test "a short season's lot is cut to a year's sales" with scenarios {
  expect card_shop(minimum: 0).run("--days 6") == CommandResult {
    stdout: heading("2026-02-11 to 2026-02-12 (2 days)", "6 days") + """
      == Acme ==

      Policy               Tested  Orders  Holding   Freight     Total
      Fixed reorder point       2    60.8     0.00    608.33    608.33
      Periodic top-up           1   121.7     0.00  1,216.67  1,216.67
      Joint order               1    60.8     0.00    608.33    608.33

      Recommended: Fixed reorder point
      Each evening, order enough lots to bring each item back to its reorder point.

      Item   Case   Served  Target  Holding  Freight
      Cards    25  100.00%  95.00%     0.00   608.33

      Peak starts on 02-12. Change to these levels 1 day before.

      Item   Reorder below  Cases in a lot   Served
      Cards              1              27  100.00%

      Quiet starts on 02-15. Change to these levels 1 day before.

      Item   Reorder below  Cases in a lot   Served
      Cards              0              15  100.00%

      This rests on just 1 order. Raise --days to be surer.

      Holding and freight come to 608.33 a year.

      """,
  }
}

test "a lot goes above a year's sales to meet the minimum" with scenarios {
  expect card_shop(minimum: 2000).run("--days 6 --ledger") == CommandResult {
    stdout: """
      {ledger_columns},date,season
      Acme,Cards,1,100,0,100,0,100,100,0,1000,0,1000,2026-02-13,Peak
      Acme,Cards,2,0,1000,100,900,100,100,0,0,0,0,2026-02-14,Peak
      Acme,Cards,3,900,0,1,899,1,1,0,0,0,0,2026-02-15,Quiet
      Acme,Cards,4,899,0,1,898,1,1,0,0,0,0,2026-02-16,Quiet
      Acme,Cards,5,898,0,1,897,1,1,0,0,0,0,2026-02-17,Quiet
      Acme,Cards,6,897,0,1,896,1,1,0,0,0,0,2026-02-18,Quiet

      """,
  }
}

test "with seasons, a periodic top-up gives its first date" with scenarios {
  shop = Shop {
    suppliers: ["Acme,3,,0,20"],
    items: ["Tea,Acme,12,2,100,lost,100,48", "Cocoa,Acme,6,3,50,backorder,100,54"],
    sales: ["2026-10-04,Tea,12", "2026-10-04,Cocoa,12", "2026-10-05,Tea,12", "2026-10-05,Cocoa,12"],
    seasons: ["Autumn,10-05", "Winter,10-21"],
  }

  expect shop.run("--days 30 --in-cases") == CommandResult {
    stdout: heading("2026-10-04 to 2026-10-05 (2 days)", "30 days", in_cases: true) + """
      == Acme ==

      Policy               Tested  Orders   Holding   Freight     Total
      Fixed reorder point       4   121.7  2,280.00  2,433.33  4,713.33
      Periodic top-up           3   121.7  2,010.00  2,433.33  4,443.33
      Joint order               3   121.7  2,020.00  2,433.33  4,453.33

      Recommended: Periodic top-up
      Every 3 days from 2026-10-06, top up each item.

      Item   Case   Served   Target   Holding   Freight
      Tea      12  100.00%  100.00%  1,320.00    983.51
      Cocoa     6  100.00%  100.00%    690.00  1,449.82

      Autumn starts on 10-05. Change to these levels 3 days before.

      Item   Top up to   Served
      Tea            5  100.00%
      Cocoa         10  100.00%

      Winter starts on 10-21. Change to these levels 3 days before.

      Item   Top up to   Served
      Tea            5  100.00%
      Cocoa         10  100.00%

      Holding and freight come to 4,443.33 a year.

      """,
  }
}

test "with seasons, only periodic top-ups are kept to 56 days apart" with scenarios {
  shop = Shop {
    suppliers: ["Acme,1,,0,100"],
    items: ["Bags,Acme,10,1,1,lost,100,"],
    sales: ["2026-12-30,Bags,10", "2026-12-31,Bags,10"],
    seasons: ["Winter,12-31", "Summer,07-01"],
  }

  expect shop.run("--days 910") == CommandResult {
    stdout: heading("2026-12-30 to 2026-12-31 (2 days)", "910 days") + """
      == Acme ==

      Policy               Tested  Orders  Holding  Freight   Total
      Fixed reorder point      14     4.0   450.00   401.10  851.10
      Periodic top-up          12     6.8   277.77   681.87  959.64
      Joint order              13     4.0   459.40   401.10  860.50

      Recommended: Fixed reorder point
      Each evening, order enough lots to bring each item back to its reorder point.

      Item  Case   Served   Target  Holding  Freight
      Bags    10  100.00%  100.00%   450.00   401.10

      Winter starts on 12-31. Change to these levels 1 day before.

      Item  Reorder below  Cases in a lot   Served
      Bags              1              91  100.00%

      Summer starts on 07-01. Change to these levels 1 day before.

      Item  Reorder below  Cases in a lot   Served
      Bags              1              91  100.00%

      Holding and freight come to 851.10 a year.

      """,
  }
}
