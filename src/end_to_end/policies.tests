// Which policy is recommended, and what it orders.
import server/scenarios { CommandResult }
import ../main { Shop, heading, ledger_columns }

fn shop_that_fills_out() -> Shop {
  Shop {
    suppliers: ["Acme,2,,80,1"],
    items: ["Tea,Acme,6,3,20,lost,100,", "Cocoa,Acme,6,3,50,backorder,100,"],
    sales: ["2026-10-05,Tea,2", "2026-10-05,Cocoa,12"],
  }
}

test "under a minimum, a joint order is to be filled out" with scenarios {
  expect shop_that_fills_out().run("--days 9") == CommandResult {
    stdout: heading("2026-10-05 to 2026-10-05 (1 day)", "9 days") + """
      == Acme ==

      Policy               Tested  Orders  Holding  Freight   Total
      Fixed reorder point       2   121.7   640.00   121.67  761.67
      Periodic top-up           1   121.7   640.00   121.67  761.67
      Joint order               1   162.2   486.66   162.22  648.88

      Recommended: Joint order
      When any item is below its reorder point, top up every item.
      If the order is worth less than 80, add the cases that will sell soonest.

      Item   Case  Reorder below  Top up to   Served   Target  Holding  Freight
      Tea       6              3          5  100.00%  100.00%    53.33    24.33
      Cocoa     6             18         30  100.00%  100.00%   433.33   137.89

      This rests on just 4 orders. Raise --days to be surer.

      Holding and freight come to 648.88 a year.

      """,
  }
}

test "the ledger has the cases that fill out an order" with scenarios {
  expect shop_that_fills_out().run("--days 9 --ledger") == CommandResult {
    stdout: """
      {ledger_columns}
      Acme,Tea,1,4,0,2,2,2,2,0,6,0,6
      Acme,Cocoa,1,24,0,12,12,12,12,0,24,0,24
      Acme,Tea,2,2,0,2,0,2,2,0,0,0,6
      Acme,Cocoa,2,12,0,12,0,12,12,0,0,0,24
      Acme,Tea,3,0,6,2,4,2,2,0,6,0,6
      Acme,Cocoa,3,0,24,12,12,12,12,0,24,0,24
      Acme,Tea,4,4,0,2,2,2,2,0,0,0,6
      Acme,Cocoa,4,12,0,12,0,12,12,0,0,0,24
      Acme,Tea,5,2,6,2,6,2,2,0,0,0,0
      Acme,Cocoa,5,0,24,12,12,12,12,0,30,0,30
      Acme,Tea,6,6,0,2,4,2,2,0,0,0,0
      Acme,Cocoa,6,12,0,12,0,12,12,0,0,0,30
      Acme,Tea,7,4,0,2,2,2,2,0,6,0,6
      Acme,Cocoa,7,0,30,12,18,12,12,0,24,0,24
      Acme,Tea,8,2,0,2,0,2,2,0,0,0,6
      Acme,Cocoa,8,18,0,12,6,12,12,0,0,0,24
      Acme,Tea,9,0,6,2,4,2,2,0,0,0,0
      Acme,Cocoa,9,6,24,12,18,12,12,0,0,0,0

      """,
  }
}

test "under a minimum, a periodic top-up is to be skipped" with scenarios {
  shop = Shop {
    suppliers: ["Acme,2,,50,10"],
    items: ["Tea,Acme,4,1,20,lost,100,", "Cocoa,Acme,12,3,50,backorder,100,"],
    sales: ["2026-10-05,Tea,6", "2026-10-05,Cocoa,6"],
  }

  expect shop.run("--days 9") == CommandResult {
    stdout: heading("2026-10-05 to 2026-10-05 (1 day)", "9 days") + """
      == Acme ==

      Policy               Tested  Orders  Holding   Freight     Total
      Fixed reorder point       2   121.7   882.22  1,216.67  2,098.89
      Periodic top-up           1   121.7   571.11  1,216.67  1,787.78
      Joint order               1   162.2   433.33  1,622.22  2,055.55

      Recommended: Periodic top-up
      Each evening, top up each item.
      If the order is worth less than 50, skip it until the next time.

      Item   Case  Top up to   Served   Target  Holding  Freight
      Tea       4         23  100.00%  100.00%   137.78   288.70
      Cocoa    12         19  100.00%  100.00%   433.33   927.97

      This rests on just 3 orders. Raise --days to be surer.

      Holding and freight come to 1,787.78 a year.

      """,
  }
}

test "back orders wait for a late delivery, and are shipped from it first" with scenarios {
  shop = Shop {
    suppliers: ["Acme,1,2,0,0"],
    items: ["Nails,Acme,5,1,1,backorder,,0"],
    sales: ["2026-10-05,Nails,5"],
  }

  expect shop.run("--days 6 --target 50 --ledger") == CommandResult {
    stdout: """
      {ledger_columns}
      Acme,Nails,1,0,0,0,0,5,0,0,20,5,20
      Acme,Nails,2,0,0,0,0,5,0,0,5,10,25
      Acme,Nails,3,0,0,0,0,5,0,0,5,15,30
      Acme,Nails,4,0,20,20,0,5,5,0,5,0,15
      Acme,Nails,5,0,5,5,0,5,5,0,5,0,15
      Acme,Nails,6,0,5,5,0,5,5,0,5,0,15

      """,
  }
}

test "one supplier may have no policy, beside one that waits for its minimum" with scenarios {
  shop = Shop {
    suppliers: ["Acme,2,,0,0", "Idle,1,,0,0", "Bolt,2,,30,1"],
    items: ["Tea,Acme,10,1,1,lost,,0", "Nails,Bolt,10,1,1,lost,100,"],
    sales: ["2026-10-05,Tea,10", "2026-10-05,Nails,10"],
  }

  expect shop.run("--days 10") == CommandResult {
    exit_code: 1,
    stdout: heading("2026-10-05 to 2026-10-05 (1 day)", "10 days") + """
      == Acme ==

      Policy               Tested  Orders  Holding  Freight            Total
      Fixed reorder point       8       -        -        -  misses a target
      Periodic top-up           8       -        -        -  misses a target
      Joint order               8       -        -        -  misses a target

      Nothing is recommended, since no tested policy meets every target.

      Item  Best served  Target
      Tea        80.00%  95.00%

      == Bolt ==

      Policy               Tested  Orders  Holding  Freight   Total
      Fixed reorder point       2    73.0    37.00    73.00  110.00
      Periodic top-up           1   146.0    10.00   146.00  156.00
      Joint order               1   146.0    10.00   146.00  156.00

      Recommended: Fixed reorder point
      Each evening, order enough lots to bring each item back to its reorder point.
      If the order is worth less than 30, wait until more is due.

      Item   Case  Reorder below  Cases in a lot   Served   Target  Holding  Freight
      Nails    10             11               9  100.00%  100.00%    37.00    73.00

      This rests on just 2 orders. Raise --days to be surer.

      No policy is recommended for 1 supplier.

      """,
  }
}
