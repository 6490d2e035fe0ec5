// How the sheets are read, and which are refused.
import server/scenarios { CommandResult }
import ../main { Shop, ledger_columns, tea_shop }

test "headings may be in any order and case, and a day's rows add up" with scenarios {
  shop = Shop {
    suppliers: ["Acme,2,,0,0"],
    items: ["Tea,Acme,1,1,1,lost,,20"],
    sale_columns: "Units,Item,Date,Till",
    sales: ["4, Tea ,2026-10-05,1", "3,Tea,2026-10-05,2"],
  }

  expect shop.run("--days 2 --ledger") == CommandResult {
    stdout: """
      {ledger_columns}
      Acme,Tea,1,20,0,7,13,7,7,0,0,0,0
      Acme,Tea,2,13,0,7,6,7,7,0,0,0,0

      """,
  }
}

test "a misspelled heading in items.csv is refused by name" with scenarios {
  shop = Shop {
    suppliers: ["Acme,2,,0,0"],
    item_columns: "item,supplier,case_size,unit_cost,holding_cost,shortage,traget",
    items: ["Tea,Acme,10,1,1,lost,99"],
    sales: ["2026-10-05,Tea,10"],
  }

  result = shop.run()
  expect result.exit_code == 2 and result.stdout == "" and result.stderr.contains("traget")
}

test "a mistyped year in sales.csv is refused, and so is a gap of 91 days" with scenarios {
  options = each("", "--ledger")
  mistyped = tea_shop("1,1,1,lost,,", ["2026-10-05,Tea,10", "2062-10-05,Tea,1"])
  result = mistyped.run("{options} --days 10")
  expect result.exit_code == 2 and result.stdout == ""

  shop = tea_shop("1,1,1,lost,,", ["2062-01-02,Tea,10", "2026-04-02,Tea,10", "2026-01-01,Tea,10"])
  expect shop.run(options) == CommandResult {
    exit_code: 2,
    stderr: "reorder: sales.csv: there are no rows between 2026-01-01 and 2026-04-02, which are "
      + "more than 90 days apart. If the gap is real, rows of 0 units can bridge it\n",
  }
}

test "dates may be exactly 90 days apart" with scenarios {
  shop = tea_shop("1,1,1,lost,,3", ["2026-06-30,Tea,0", "2026-01-01,Tea,0", "2026-04-01,Tea,0"])
  expect shop.run("--days 1 --ledger")
    == CommandResult { stdout: "{ledger_columns}\nAcme,Tea,1,3,0,0,3,0,0,0,0,0,0\n" }
}
