// What a seasons.csv changes in the report and the ledger.
import server/scenarios { CommandResult }
import ../main { Shop, dated_item_columns, heading }

test "when nothing is recommended, each season has its own Best served" with scenarios {
  shop = Shop {
    suppliers: ["Acme,1,,0,0"],
    item_columns: dated_item_columns,
    items: ["Tea,Acme,10,1,1,lost,,0,", "Jam,Acme,1,1,1,lost,100,3,2026-01-01"],
    sales: ["2025-12-31,Tea,30", "2026-01-01,Tea,10", "2026-01-01,Jam,1"],
    seasons: ["Quiet,01-01", "Busy,01-05"],
  }

  expect shop.run("--days 6") == CommandResult {
    exit_code: 1,
    stdout: heading("2025-12-31 to 2026-01-01 (2 days)", "6 days") + """
      == Acme ==

      Policy               Tested  Orders  Holding  Freight            Total
      Fixed reorder point      16       -        -        -  misses a target
      Periodic top-up           8       -        -        -  misses a target
      Joint order               8       -        -        -  misses a target

      Nothing is recommended, since no tested policy meets every target.

      Item  Best served   Target
      Tea        91.66%   95.00%
      Jam       100.00%  100.00%

      Quiet starts on 01-01.

      Item  Best served   Target
      Tea        66.66%   95.00%
      Jam      untested  100.00%

      An untested item never sold more than its opening stock. Raise --days to test its levels.

      Busy starts on 01-05.

      Item  Best served   Target
      Tea       100.00%   95.00%
      Jam       100.00%  100.00%

      Jam has no history in Busy, so its other days stand in.

      No policy is recommended for 1 supplier.

      """,
  }
}
