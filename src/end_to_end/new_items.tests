// The line that says an item may be new.
import server/scenarios { CommandResult }
import ../main { Shop, dated_item_columns, heading }

test "an item that first sold over 30 days into the history may be new" with scenarios {
  shop = Shop {
    suppliers: ["Acme,1,,0,0"],
    item_columns: dated_item_columns,
    items: [
      "Vase,Acme,1,1,0,lost,,50,", "Mug,Acme,1,1,0,lost,,50,", "Jam,Acme,1,1,0,lost,,50,",
      "Cup,Acme,1,1,0,lost,,50,2026-01-01", "Mate,Acme,1,1,0,lost,,50,",
    ],
    sales: [
      "2026-01-01,Mug,0", "2026-01-31,Jam,1", "2026-02-01,Mug,1", "2026-02-01,Cup,1",
      "2026-03-14,Vase,1", "2026-02-10,Vase,1",
    ],
  }

  result = shop.run("--days 1")
  expect result == CommandResult {
    stdout: heading("2026-01-01 to 2026-03-14 (73 days)", "1 day") + """
      == Acme ==

      Policy               Tested  Orders  Holding  Freight  Total
      Fixed reorder point       2     0.0     0.00     0.00   0.00
      Periodic top-up           1     0.0     0.00     0.00   0.00
      Joint order               1     0.0     0.00     0.00   0.00

      Recommended: Fixed reorder point
      Each evening, order enough lots to bring each item back to its reorder point.

      Item  Case  Reorder below  Cases in a lot     Served  Target  Holding  Freight
      Vase     1              0              10   untested  95.00%     0.00     0.00
      Mug      1              0               5   untested  95.00%     0.00     0.00
      Jam      1              0               5   untested  95.00%     0.00     0.00
      Cup      1              0               5   untested  95.00%     0.00     0.00
      Mate     1              0               1  no demand  95.00%     0.00     0.00

      An untested item never sold more than its opening stock. Raise --days to test its levels.

      This rests on just 0 orders. Raise --days to be surer.

      Vase first sold on 2026-02-10. If it's new, give it an on_sale_from, or its levels will be too low.
      Mug first sold on 2026-02-01. If it's new, give it an on_sale_from, or its levels will be too low.

      Holding and freight come to 0.00 a year.

      """,
  }

  ledger = shop.run("--days 1 --ledger")
  expect ledger.exit_code == 0 and ledger.stderr == "" and not ledger.stdout.contains("first sold")
}

test "an item that may be new is named even if nothing is recommended" with scenarios {
  shop = Shop {
    suppliers: ["Acme,2,,0,0"],
    item_columns: dated_item_columns,
    items: ["Tea,Acme,10,1,1,lost,,0,2026-03-01", "Mug,Acme,1,1,0,lost,,50,"],
    sales: ["2026-01-01,Mug,0", "2026-03-01,Tea,10", "2026-03-01,Mug,1"],
  }

  result = shop.run("--days 2")
  expect result == CommandResult {
    exit_code: 1,
    stdout: heading("2026-01-01 to 2026-03-01 (60 days)", "2 days") + """
      == Acme ==

      Policy               Tested  Orders  Holding  Freight            Total
      Fixed reorder point       2       -        -        -  misses a target
      Periodic top-up           1       -        -        -  misses a target
      Joint order               1       -        -        -  misses a target

      Nothing is recommended, since no tested policy meets every target.

      Item  Best served  Target
      Tea         0.00%  95.00%
      Mug      untested  95.00%

      An untested item never sold more than its opening stock. Raise --days to test its levels.

      Mug first sold on 2026-03-01. If it's new, give it an on_sale_from, or its levels will be too low.

      No policy is recommended for 1 supplier.

      """,
  }
}
