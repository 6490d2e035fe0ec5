// When a seasons.csv is refused, and what it changes in the report and the ledger.
import server/scenarios { CommandResult, run_command, write_file }
import ../main { Shop, dated_item_columns, heading, ledger_columns, tea_shop }

// Tea sold 30 on a day in Busy, and then 10 on one in Quiet. With the usual seasons, a run starts
// with three more days of Quiet.
fn seasonal_shop(
  opening_stock: Str = "",
  take seasons: List<Text> = ["Quiet,01-01", "Busy,01-05"],
) -> Shop {
  Shop {
    suppliers: ["Acme,1,,0,0"],
    items: ["Tea,Acme,10,1,1,lost,,{opening_stock}"],
    sales: ["2025-12-31,Tea,30", "2026-01-01,Tea,10"],
    seasons,
  }
}

fn refusal(message: Str) -> CommandResult {
  CommandResult { exit_code: 2, stderr: "reorder: seasons.csv: {message}\n" }
}

test "a season is refused if it has no history, or starts on a leap day" with scenarios {
  (summer, busy) = ("Summer,{each("06-01", "01-02")}", "Busy,{each("11-15", "12-31")}")
  expect seasonal_shop(seasons: ["Quiet,01-01", summer, busy]).run()
    == refusal(`"Summer" has no day in the sales history`)
  expect seasonal_shop(seasons: ["Quiet,01-01", "Busy,02-29"]).run()
    == refusal("line 3: starts must be a day that every year has, written as in 11-15")
}

test "a run has to reach every season" with scenarios {
  expect seasonal_shop().run(each("--days 3", "--days 3 --ledger"))
    == refusal(`a run of 3 days doesn't reach "Busy". Raise --days`)
  expect seasonal_shop().run("--days 4").exit_code == 0

  // The last day on record isn't part of the run.
  shop = seasonal_shop(seasons: ["Quiet,01-01", "Busy,01-02"])
  expect shop.run("--days 364").stderr.contains(`doesn't reach "Quiet"`)
}

test "a seasons.csv that can't be read isn't taken for a missing one" with scenarios {
  tea_shop("10,1,1,lost,,").open(() => {
    write_file("shop/seasons.csv", [u8(255)])
    result = run_command("shop")
    expect result.exit_code == 2 and result.stdout == "" and result.stderr.contains("seasons.csv")
  })
}

test "the report gives each season's levels, and says where other days stand in" with scenarios {
  shop = Shop {
    ..seasonal_shop(),
    item_columns: dated_item_columns,
    items: ["Tea,Acme,10,1,1,lost,,,2026-01-01"],
    sales: ["2025-12-31,Tea,0", "2026-01-01,Tea,10"],
  }

  expect shop.run("--days 6") == CommandResult {
    stdout: heading("2025-12-31 to 2026-01-01 (2 days)", "6 days") + """
      == Acme ==

      Policy               Tested  Orders  Holding  Freight  Total
      Fixed reorder point       1   365.0     0.00     0.00   0.00
      Periodic top-up           1   365.0     0.00     0.00   0.00
      Joint order               1   182.5     5.00     0.00   5.00

      Recommended: Fixed reorder point
      Each evening, order enough lots to bring each item back to its reorder point.

      Item  Case   Served  Target  Holding  Freight
      Tea     10  100.00%  95.00%     0.00     0.00

      Quiet starts on 01-01. Change to these levels 1 day before.

      Item  Reorder below  Cases in a lot   Served
      Tea               1               1  100.00%

      Busy starts on 01-05. Change to these levels 1 day before.

      Item  Reorder below  Cases in a lot   Served
      Tea               1               1  100.00%

      Tea has no history in Busy, so its other days stand in.

      This rests on just 6 orders. Raise --days to be surer.

      Holding and freight come to 0.00 a year.

      """,
  }
}

test "when nothing is recommended, each season has its own Best served" with scenarios {
  shop = Shop {
    suppliers: ["Acme,1,,0,0"],
    item_columns: dated_item_columns,
    items: ["Tea,Acme,10,1,1,lost,,0,", "Jam,Acme,1,1,1,lost,100,3,2026-01-01"],
    sales: ["2025-12-31,Tea,30", "2026-01-01,Tea,10", "2026-01-01,Jam,1"],
    seasons: ["Quiet,01-01", "Busy,01-05"],
  }

  expect shop.run("--days 6") == CommandResult {
    exit_code: 1,
    stdout: heading("2025-12-31 to 2026-01-01 (2 days)", "6 days") + """
      == Acme ==

      Policy               Tested  Orders  Holding  Freight            Total
      Fixed reorder point      16       -        -        -  misses a target
      Periodic top-up           8       -        -        -  misses a target
      Joint order               8       -        -        -  misses a target

      Nothing is recommended, since no tested policy meets every target.

      Item  Best served   Target
      Tea        91.66%   95.00%
      Jam       100.00%  100.00%

      Quiet starts on 01-01.

      Item  Best served   Target
      Tea        66.66%   95.00%
      Jam      untested  100.00%

      An untested item never sold more than its opening stock. Raise --days to test its levels.

      Busy starts on 01-05.

      Item  Best served   Target
      Tea       100.00%   95.00%
      Jam       100.00%  100.00%

      Jam has no history in Busy, so its other days stand in.

      No policy is recommended for 1 supplier.

      """,
  }
}

test "a season that can't meet its target blocks a recommendation" with scenarios {
  // The first day's 10 units are lost. That's 4% of the run's demand, but a third of Quiet's.
  shop = seasonal_shop(opening_stock: "0")
  expect shop.run("--days 10 --ledger") == CommandResult {
    exit_code: 1,
    stdout: "{ledger_columns},date,season\n",
    stderr: "reorder: no policy is recommended for Acme\n",
  }
}

test "the ledger gives each day's date and season, and the demand is that season's" with scenarios {
  shop = seasonal_shop("100", ["Quiet,01-01", "Busy,01-03"])
  expect shop.run("--days 2 --ledger") == CommandResult {
    stdout: """
      {ledger_columns},date,season
      Acme,Tea,1,100,0,10,90,10,10,0,0,0,0,2026-01-02,Quiet
      Acme,Tea,2,90,0,30,60,30,30,0,0,0,0,2026-01-03,Busy

      """,
  }

  renamed = seasonal_shop("100", ["Quiet,01-01", "007,01-03"])
  expect renamed.run("--days 2 --ledger").stdout.contains("'007")
}

test "an evening orders for the season that's lead_days ahead" with scenarios {
  expect seasonal_shop().run("--days 6 --target 75 --ledger") == CommandResult {
    stdout: """
      {ledger_columns},date,season
      Acme,Tea,1,10,0,10,0,10,10,0,10,0,10,2026-01-02,Quiet
      Acme,Tea,2,0,10,10,0,10,10,0,10,0,10,2026-01-03,Quiet
      Acme,Tea,3,0,10,10,0,10,10,0,30,0,30,2026-01-04,Quiet
      Acme,Tea,4,0,30,30,0,30,30,0,30,0,30,2026-01-05,Busy
      Acme,Tea,5,0,30,30,0,30,30,0,30,0,30,2026-01-06,Busy
      Acme,Tea,6,0,30,30,0,30,30,0,30,0,30,2026-01-07,Busy

      """,
  }
}

test "orders stop ahead of a season with no sales, across a leap day" with scenarios {
  shop = Shop {
    ..tea_shop("10,1,1,lost,,", ["2028-02-24,Tea,0", "2028-02-25,Tea,10"]),
    seasons: ["Quiet,03-02", "Busy,02-25"],
  }

  expect shop.run("--days 8 --ledger") == CommandResult {
    stdout: """
      {ledger_columns},date,season
      Acme,Tea,1,20,0,10,10,10,10,0,10,0,10,2028-02-26,Busy
      Acme,Tea,2,10,0,10,0,10,10,0,10,0,20,2028-02-27,Busy
      Acme,Tea,3,0,10,10,0,10,10,0,10,0,20,2028-02-28,Busy
      Acme,Tea,4,0,10,10,0,10,10,0,0,0,10,2028-02-29,Busy
      Acme,Tea,5,0,10,10,0,10,10,0,0,0,0,2028-03-01,Busy
      Acme,Tea,6,0,0,0,0,0,0,0,0,0,0,2028-03-02,Quiet
      Acme,Tea,7,0,0,0,0,0,0,0,0,0,0,2028-03-03,Quiet
      Acme,Tea,8,0,0,0,0,0,0,0,0,0,0,2028-03-04,Quiet

      """,
  }
}
