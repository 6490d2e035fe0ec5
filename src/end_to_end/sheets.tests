// How the sheets are read, and which are refused.
import server/scenarios { CommandResult }
import ../main { Shop, ledger_columns }

test "headings may be in any order and case, and a day's rows add up" with scenarios {
  shop = Shop {
    suppliers: ["Acme,2,,0,0"],
    items: ["Tea,Acme,1,1,1,lost,,20"],
    sale_columns: "Units,Item,Date,Till",
    sales: ["4, Tea ,2026-10-05,1", "3,Tea,2026-10-05,2"],
  }

  expect shop.run("--days 2 --ledger") == CommandResult {
    stdout: """
      {ledger_columns}
      Acme,Tea,1,20,0,7,13,7,7,0,0,0,0
      Acme,Tea,2,13,0,7,6,7,7,0,0,0,0

      """,
  }
}

test "a misspelled heading in items.csv is refused by name" with scenarios {
  shop = Shop {
    suppliers: ["Acme,2,,0,0"],
    item_columns: "item,supplier,case_size,unit_cost,holding_cost,shortage,traget",
    items: ["Tea,Acme,10,1,1,lost,99"],
    sales: ["2026-10-05,Tea,10"],
  }

  result = shop.run()
  expect result.exit_code == 2 and result.stdout == "" and result.stderr.contains("traget")
}
