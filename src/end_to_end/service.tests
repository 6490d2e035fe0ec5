// How service is judged, and when an item shows untested or no demand.
import server/scenarios { CommandResult }
import ../main { Shop, heading, tea_shop }

test "an opening stock of 95% of the demand doesn't earn a target of 95%" with scenarios {
  shop = tea_shop("10,1,1,lost,,95")
  expect shop.run("--days 10 --target 95 --ledger") == CommandResult {
    stdout: """
      supplier,item,day,opening,received,shipped,closing,demand,from_shelf,lost,ordered,backordered,on_order
      Acme,Tea,1,95,0,10,85,10,10,0,0,0,0
      Acme,Tea,2,85,0,10,75,10,10,0,0,0,0
      Acme,Tea,3,75,0,10,65,10,10,0,0,0,0
      Acme,Tea,4,65,0,10,55,10,10,0,0,0,0
      Acme,Tea,5,55,0,10,45,10,10,0,0,0,0
      Acme,Tea,6,45,0,10,35,10,10,0,0,0,0
      Acme,Tea,7,35,0,10,25,10,10,0,0,0,0
      Acme,Tea,8,25,0,10,15,10,10,0,10,0,10
      Acme,Tea,9,15,0,10,5,10,10,0,10,0,20
      Acme,Tea,10,5,10,10,5,10,10,0,10,0,20

      """,
  }
}

test "service is judged on the demand beyond the opening stock" with scenarios {
  shop = tea_shop("1,1,1,lost,,60")
  expect shop.run("--days 10 --target 80") == CommandResult {
    stdout: heading("2026-01-01 to 2026-01-01 (1 day)", "10 days") + """
      == Acme ==

      Policy               Tested  Orders  Holding  Freight  Total
      Fixed reorder point       2   219.0    15.00     0.00  15.00
      Periodic top-up           1   219.0    15.00     0.00  15.00
      Joint order               1   109.5    16.20     0.00  16.20

      Recommended: Fixed reorder point
      Each evening, order enough lots to bring each item back to its reorder point.

      Item  Case  Reorder below  Cases in a lot  Served  Target  Holding  Freight
      Tea      1             16               1  80.00%  80.00%    15.00     0.00

      This rests on just 6 orders. Raise --days to be surer.

      Holding and freight come to 15.00 a year.

      """,
  }
}

test "the stock that a blank opening_stock gives is left out too" with scenarios {
  shop = tea_shop("1,1,1,lost,,")
  expect shop.run("--days 10 --target 80") == CommandResult {
    stdout: heading("2026-01-01 to 2026-01-01 (1 day)", "10 days") + """
      == Acme ==

      Policy               Tested  Orders  Holding  Freight  Total
      Fixed reorder point       2   365.0     1.00     0.00   1.00
      Periodic top-up           1   365.0     1.00     0.00   1.00
      Joint order               1   182.5     3.40     0.00   3.40

      Recommended: Fixed reorder point
      Each evening, order enough lots to bring each item back to its reorder point.

      Item  Case  Reorder below  Cases in a lot  Served  Target  Holding  Freight
      Tea      1             16               1  80.00%  80.00%     1.00     0.00

      Holding and freight come to 1.00 a year.

      """,
  }
}

test "an item that sells no more than its opening stock is untested" with scenarios {
  shop = tea_shop("10,1,1,lost,,100")
  expect shop.run("--days 10 --target 1.01") == CommandResult {
    stdout: heading("2026-01-01 to 2026-01-01 (1 day)", "10 days") + """
      == Acme ==

      Policy               Tested  Orders  Holding  Freight  Total
      Fixed reorder point       1     0.0    45.00     0.00  45.00
      Periodic top-up           1     0.0    45.00     0.00  45.00
      Joint order               1     0.0    45.00     0.00  45.00

      Recommended: Fixed reorder point
      Each evening, order enough lots to bring each item back to its reorder point.

      Item  Case  Reorder below  Cases in a lot    Served  Target  Holding  Freight
      Tea     10              0               1  untested   1.01%    45.00     0.00

      An untested item never sold more than its opening stock. Raise --days to test its levels.

      This rests on just 0 orders. Raise --days to be surer.

      Holding and freight come to 45.00 a year.

      """,
  }
}

test "a season may be untested, or have no demand" with scenarios {
  shop = Shop {
    ..tea_shop("10,1,1,lost,,100", ["2025-12-31,Tea,10", "2026-01-01,Tea,0"]),
    seasons: ["Busy,01-05", "Quiet,01-01"],
  }

  expect shop.run("--days 6") == CommandResult {
    stdout: heading("2025-12-31 to 2026-01-01 (2 days)", "6 days") + """
      == Acme ==

      Policy               Tested  Orders  Holding  Freight  Total
      Fixed reorder point       1     0.0    90.00     0.00  90.00
      Periodic top-up           1     0.0    90.00     0.00  90.00
      Joint order               1     0.0    90.00     0.00  90.00

      Recommended: Fixed reorder point
      Each evening, order enough lots to bring each item back to its reorder point.

      Item  Case    Served  Target  Holding  Freight
      Tea     10  untested  95.00%    90.00     0.00

      An untested item never sold more than its opening stock. Raise --days to test its levels.

      Busy starts on 01-05. Change to these levels 2 days before.

      Item  Reorder below  Cases in a lot    Served
      Tea               0               1  untested

      An untested item never sold more than its opening stock. Raise --days to test its levels.

      Quiet starts on 01-01. Change to these levels 2 days before.

      Item  Reorder below  Cases in a lot     Served
      Tea               0               1  no demand

      This rests on just 0 orders. Raise --days to be surer.

      Holding and freight come to 90.00 a year.

      """,
  }
}

test "an item that has sold is untested, but for a season whose days had no sale" with scenarios {
  shop = Shop {
    suppliers: ["Acme,1,,0,0"],
    items: ["Pump,Acme,1,400,0,lost,,5"],
    sales: ["2026-01-01,Pump,1", "2026-03-02,Pump,0"],
    seasons: ["Spring,03-01", "Rest,03-04"],
  }

  expect shop.run("--days 2") == CommandResult {
    stdout: heading("2026-01-01 to 2026-03-02 (61 days)", "2 days") + """
      == Acme ==

      Policy               Tested  Orders  Holding  Freight  Total
      Fixed reorder point       2     0.0     0.00     0.00   0.00
      Periodic top-up           1     0.0     0.00     0.00   0.00
      Joint order               1     0.0     0.00     0.00   0.00

      Recommended: Fixed reorder point
      Each evening, order enough lots to bring each item back to its reorder point.

      Item  Case    Served  Target  Holding  Freight
      Pump     1  untested  95.00%     0.00     0.00

      An untested item never sold more than its opening stock. Raise --days to test its levels.

      Spring starts on 03-01. Change to these levels 1 day before.

      Item  Reorder below  Cases in a lot     Served
      Pump              0               1  no demand

      Rest starts on 03-04. Change to these levels 1 day before.

      Item  Reorder below  Cases in a lot    Served
      Pump              0               6  untested

      An untested item never sold more than its opening stock. Raise --days to test its levels.

      This rests on just 0 orders. Raise --days to be surer.

      Holding and freight come to 0.00 a year.

      """,
  }
}
