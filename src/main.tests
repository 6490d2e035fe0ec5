// These tests run the real main on a simulated machine.
import server/scenarios { CommandResult, run_command, start_command, write_file }

// The rows of each sheet, below its headings. With no seasons, there's no seasons.csv.
pub data Shop {
  suppliers: List<Text>,
  items: List<Text>,
  sales: List<Text>,
  seasons: List<Text> = [],
  item_columns: Text = usual_item_columns,
  sale_columns: Text = "date,item,units",
}

const usual_item_columns =
  "item,supplier,case_size,unit_cost,holding_cost,shortage,target,opening_stock"

pub const dated_item_columns = usual_item_columns + ",on_sale_from"

fn write_sheet(name: Str, columns: Str, rows: [Text]) {
  write_file("shop/{name}.csv", "{columns}\n{rows.join("\n")}\n")
}

// Plays the scene on a new machine, which has the sheets in a folder named shop.
pub fn Shop.open(self, scene: fn()) {
  scenarios.run(main, autostart: false, () => {
    write_sheet("suppliers", "supplier,lead_days,days_late,minimum,freight", @suppliers)
    write_sheet("items", @item_columns, @items)
    write_sheet("sales", @sale_columns, @sales)
    if @seasons.size > 0 { write_sheet("seasons", "season,starts", @seasons) }
    scene()
  })
}

pub fn Shop.run(self, options: Str = "") -> CommandResult {
  var result = CommandResult {}
  @open(() => { result = run_command("shop {options}") })
  result
}

// It only has tea, which arrives in 2 days. `cells` start at its case size.
pub fn tea_shop(cells: Str, take sold: List<Text> = ["2026-01-01,Tea,10"]) -> Shop {
  Shop { suppliers: ["Acme,2,,0,0"], items: ["Tea,Acme,{cells}"], sales: sold }
}

// What a report has above its first supplier.
pub fn heading(history: Str, length: Str, in_cases: Bool = false) -> Text {
  counted_in = if in_cases { "full cases" } else { "units" }
  rounding = if in_cases { "Leave out any part case" } else { "Round up to whole cases" }
  """
    Sales history: {history}
    Simulated: {length}, with seed 1
    Orders and costs are for an average year. Stock levels are in {counted_in}, and
    count what's on hand and on order, less back orders. {rounding}.


    """
}

const suppliers = """
  supplier,lead_days,days_late,minimum,freight
  Acme,2,0,0,0.60
  Bolt,2,0,0,0
  """

// Nails start with an empty shelf, so two days' sales are back-ordered whatever the policy.
const items = """
  item,supplier,case_size,unit_cost,holding_cost,shortage,target,opening_stock
  Tea,Acme,6,1,3.65,lost,100,
  Nails,Bolt,1,1,0,backorder,,0
  """

const sales = "date,item,units\n2026-03-01,Tea,6\n2026-03-01,Nails,5\n"

pub const ledger_columns =
  "supplier,item,day,opening,received,shipped,closing,demand,from_shelf,lost,"
    + "ordered,backordered,on_order"

fn with_tool(scene: fn()) {
  files: List<(Str, [u8])> = [
    ("shop/suppliers.csv", suppliers),
    ("shop/items.csv", items),
    ("shop/sales.csv", sales),
  ]

  scenarios.run(main, autostart: false, files: files, scene)
}

test "it recommends a policy for each supplier, and adds up their costs" with scenarios {
  with_tool(() => {
    result = run_command("shop --days 400")
    expect result.exit_code == 0 and result.stderr == ""
    expect result.stdout.starts_with("Sales history: 2026-03-01 to 2026-03-01 (1 day)\n")
    expect result.stdout.count("Recommended: ") == 2
    expect result.stdout.ends_with("Holding and freight come to 87.60 a year.\n")
  })
}

test "by default, the target is 95% and the seed is 1" with scenarios {
  with_tool(() => {
    // Nails miss two days' sales, which is 5% of 40 days.
    expect run_command("shop --days 40").exit_code == 0
    expect run_command("shop --days 39").exit_code == 1
    expect run_command("shop --days 40").stdout.contains("with seed 1\n")
  })
}

test "a supplier with no policy exits with 1, and the others still get theirs" with scenarios {
  with_tool(() => {
    expect run_command("shop --days 400 --target 99.5").exit_code == 0

    result = run_command("shop --days 400 --target 99.51")
    expect result.exit_code == 1 and result.stdout.count("Recommended: ") == 1
    expect result.stdout.ends_with("No policy is recommended for 1 supplier.\n")
  })
}

test "a wrong option or a bad sheet exits with 2, and prints no report" with scenarios {
  with_tool(() => {
    for arguments in ["", "shop --days 0", "shop --target 101", "nowhere"] {
      result = run_command(arguments)
      expect result.exit_code == 2 and result.stdout == "" and result.stderr != ""
    }

    write_file("shop/sales.csv", "{sales}2026-03-02,Tea,-1\n")
    expect run_command("shop") == CommandResult {
      exit_code: 2,
      stderr: "reorder: sales.csv: line 4: units: must be 0 to 1000000000\n",
    }
  })
}

test "costs that are too large to count exit with 2" with scenarios {
  with_tool(() => {
    write_file("shop/items.csv", "{items}\nGold,Acme,1,1,1000000000,lost,,1000000000")
    result = run_command("shop --days 1")
    expect result.exit_code == 2
    expect result.stderr == "reorder: the amounts of money are too large to add up\n"
  })
}

test "a reader that goes away ends the tool with 141" with scenarios {
  with_tool(() => {
    process = start_command(each("shop --days 10", "shop --days 10 --ledger"))
    process.close_output()
    expect process.wait_for_exit(1m) == 141
  })
}

test "the ledger has a row for each item and day" with scenarios {
  with_tool(() => {
    // Both are bought in their economic lot. Nails cost nothing to hold, so theirs is a year's
    // sales.
    expect run_command("shop --days 3 --ledger --target 30") == CommandResult {
      stdout: """
        supplier,item,day,opening,received,shipped,closing,demand,from_shelf,lost,ordered,backordered,on_order
        Acme,Tea,1,12,0,6,6,6,6,0,24,0,24
        Acme,Tea,2,6,0,6,0,6,6,0,0,0,24
        Acme,Tea,3,0,24,6,18,6,6,0,0,0,0
        Bolt,Nails,1,0,0,0,0,5,0,0,1825,5,1825
        Bolt,Nails,2,0,0,0,0,5,0,0,0,10,1825
        Bolt,Nails,3,0,1825,15,1810,5,5,0,0,0,0

        """,
    }

    result = run_command("shop --days 3 --ledger")
    expect result.exit_code == 1 and not result.stdout.contains("Bolt")
    expect result.stderr == "reorder: no policy is recommended for Bolt\n"
  })
}

// Makes it a shop with only tea, which arrives in 2 days. `cells` start at its case size.
fn sell_only_tea(cells: Str, sold: Str = "2026-01-01,Tea,10") {
  write_file("shop/suppliers.csv", "{suppliers.lines()[0]}\nAcme,2,,0,0\n")
  write_file("shop/items.csv", "{items.lines()[0]}\nTea,Acme,{cells}\n")
  write_file("shop/sales.csv", "{sales.lines()[0]}\n{sold}\n")
}

test "a mistyped year in sales.csv is refused, and so is a gap of 91 days" with scenarios {
  with_tool(() => {
    arguments = each("shop", "shop --ledger")
    sell_only_tea("1,1,1,lost,,", "2026-10-05,Tea,10\n2062-10-05,Tea,1")
    result = run_command("{arguments} --days 10")
    expect result.exit_code == 2 and result.stdout == ""

    sell_only_tea("1,1,1,lost,,", "2062-01-02,Tea,10\n2026-04-02,Tea,10\n2026-01-01,Tea,10")
    expect run_command(arguments) == CommandResult {
      exit_code: 2,
      stderr: "reorder: sales.csv: there are no rows between 2026-01-01 and 2026-04-02, which are "
        + "more than 90 days apart. If the gap is real, rows of 0 units can bridge it\n",
    }
  })
}

test "dates may be exactly 90 days apart" with scenarios {
  with_tool(() => {
    sell_only_tea("1,1,1,lost,,3", "2026-06-30,Tea,0\n2026-01-01,Tea,0\n2026-04-01,Tea,0")
    expect run_command("shop --days 1 --ledger")
      == CommandResult { stdout: "{ledger_columns}\nAcme,Tea,1,3,0,0,3,0,0,0,0,0,0\n" }
  })
}

test "a target that's typed as a fraction of 1 is refused" with scenarios {
  with_tool(() => {
    target = each("0.95", "1", "0.995")
    sell_only_tea("1,1,1,lost,{each("", "99")},")
    expect run_command("shop --target{each(" ", "=")}{target} --days 10") == CommandResult {
      exit_code: 2,
      stderr: "reorder: --target: a target is a percent, such as 95 (see --help)\n",
    }

    sell_only_tea("1,1,1,lost,{target},")
    expect run_command("shop --days 10") == CommandResult {
      exit_code: 2,
      stderr: "reorder: items.csv: line 2: target: a target is a percent, such as 95\n",
    }
  })
}

test "a target of 0 is accepted, and other wrong ones are told what's wrong" with scenarios {
  with_tool(() => {
    expect run_command("shop --days 10 --target 0").exit_code == 0
    expect run_command("shop --target 101").stderr.contains("must be 0 to 100")
    expect run_command("shop --target 1.001").stderr.contains("at most 2 decimal places")
    expect not run_command("shop --days 0.5").stderr.contains("percent")

    sell_only_tea("1,1,1,lost,95,0.5")
    expect not run_command("shop").stderr.contains("percent")
  })
}

// Makes it a shop whose tea sold 30 on a day in Busy, and then 10 on one in Quiet. A run starts
// with three more days of Quiet.
fn sell_seasonal_tea(opening_stock: Str = "") {
  sell_only_tea("10,1,1,lost,,{opening_stock}", "2025-12-31,Tea,30\n2026-01-01,Tea,10")
  write_file("shop/suppliers.csv", "{suppliers.lines()[0]}\nAcme,1,,0,0\n")
  write_seasons("Quiet,01-01\nBusy,01-05")
}

fn write_seasons(rows: Str) { write_file("shop/seasons.csv", "season,starts\n{rows}\n") }

fn seasons_refusal(message: Str) -> CommandResult {
  CommandResult { exit_code: 2, stderr: "reorder: seasons.csv: {message}\n" }
}

test "a season is refused if it has no history, or starts on a leap day" with scenarios {
  with_tool(() => {
    sell_seasonal_tea()
    write_seasons("Quiet,01-01\nSummer,{each("06-01", "01-02")}\nBusy,{each("11-15", "12-31")}")
    expect run_command("shop") == seasons_refusal(`"Summer" has no day in the sales history`)

    write_seasons("Quiet,01-01\nBusy,02-29")
    expect run_command("shop")
      == seasons_refusal("line 3: starts must be a day that every year has, written as in 11-15")
  })
}

test "a run has to reach every season" with scenarios {
  with_tool(() => {
    sell_seasonal_tea()
    expect run_command(each("shop --days 3", "shop --days 3 --ledger"))
      == seasons_refusal(`a run of 3 days doesn't reach "Busy". Raise --days`)
    expect run_command("shop --days 4").exit_code == 0

    // The last day on record isn't part of the run.
    write_seasons("Quiet,01-01\nBusy,01-02")
    expect run_command("shop --days 364").stderr.contains(`doesn't reach "Quiet"`)
  })
}

test "a seasons.csv that can't be read isn't taken for a missing one" with scenarios {
  with_tool(() => {
    write_file("shop/seasons.csv", [u8(255)])
    result = run_command("shop")
    expect result.exit_code == 2 and result.stdout == "" and result.stderr.contains("seasons.csv")
  })
}

test "the ledger gives each day's date and season, and the demand is that season's" with scenarios {
  with_tool(() => {
    sell_seasonal_tea("100")
    write_seasons("Quiet,01-01\nBusy,01-03")
    expect run_command("shop --days 2 --ledger") == CommandResult {
      stdout: """
        {ledger_columns},date,season
        Acme,Tea,1,100,0,10,90,10,10,0,0,0,0,2026-01-02,Quiet
        Acme,Tea,2,90,0,30,60,30,30,0,0,0,0,2026-01-03,Busy

        """,
    }

    write_seasons("Quiet,01-01\n007,01-03")
    expect run_command("shop --days 2 --ledger").stdout.contains("'007")
  })
}

test "a season that can't meet its target blocks a recommendation" with scenarios {
  with_tool(() => {
    // The first day's 10 units are lost. That's 4% of the run's demand, but a third of Quiet's.
    sell_seasonal_tea("0")
    expect run_command("shop --days 10 --ledger") == CommandResult {
      exit_code: 1,
      stdout: "{ledger_columns},date,season\n",
      stderr: "reorder: no policy is recommended for Acme\n",
    }
  })
}

test "an evening orders for the season that's lead_days ahead" with scenarios {
  with_tool(() => {
    sell_seasonal_tea()
    expect run_command("shop --days 6 --target 75 --ledger") == CommandResult {
      stdout: """
        {ledger_columns},date,season
        Acme,Tea,1,10,0,10,0,10,10,0,10,0,10,2026-01-02,Quiet
        Acme,Tea,2,0,10,10,0,10,10,0,10,0,10,2026-01-03,Quiet
        Acme,Tea,3,0,10,10,0,10,10,0,30,0,30,2026-01-04,Quiet
        Acme,Tea,4,0,30,30,0,30,30,0,30,0,30,2026-01-05,Busy
        Acme,Tea,5,0,30,30,0,30,30,0,30,0,30,2026-01-06,Busy
        Acme,Tea,6,0,30,30,0,30,30,0,30,0,30,2026-01-07,Busy

        """,
    }
  })
}

test "orders stop ahead of a season with no sales, across a leap day" with scenarios {
  with_tool(() => {
    sell_only_tea("10,1,1,lost,,", "2028-02-24,Tea,0\n2028-02-25,Tea,10")
    write_seasons("Quiet,03-02\nBusy,02-25")
    expect run_command("shop --days 8 --ledger") == CommandResult {
      stdout: """
        {ledger_columns},date,season
        Acme,Tea,1,20,0,10,10,10,10,0,10,0,10,2028-02-26,Busy
        Acme,Tea,2,10,0,10,0,10,10,0,10,0,20,2028-02-27,Busy
        Acme,Tea,3,0,10,10,0,10,10,0,10,0,20,2028-02-28,Busy
        Acme,Tea,4,0,10,10,0,10,10,0,0,0,10,2028-02-29,Busy
        Acme,Tea,5,0,10,10,0,10,10,0,0,0,0,2028-03-01,Busy
        Acme,Tea,6,0,0,0,0,0,0,0,0,0,0,2028-03-02,Quiet
        Acme,Tea,7,0,0,0,0,0,0,0,0,0,0,2028-03-03,Quiet
        Acme,Tea,8,0,0,0,0,0,0,0,0,0,0,2028-03-04,Quiet

        """,
    }
  })
}

const six_day_heading = """
  Sales history: 2025-12-31 to 2026-01-01 (2 days)
  Simulated: 6 days, with seed 1
  Orders and costs are for an average year. Stock levels are in units, and
  count what's on hand and on order, less back orders. Round up to whole cases.

  == Acme ==


  """

test "the report gives each season's levels, and says where other days stand in" with scenarios {
  with_tool(() => {
    sell_seasonal_tea()
    write_file(
      "shop/items.csv",
      "{items.lines()[0]},on_sale_from\nTea,Acme,10,1,1,lost,,,2026-01-01",
    )
    write_file("shop/sales.csv", "date,item,units\n2025-12-31,Tea,0\n2026-01-01,Tea,10\n")
    expect run_command("shop --days 6") == CommandResult {
      stdout: six_day_heading + """
        Policy               Tested  Orders  Holding  Freight  Total
        Fixed reorder point       1   365.0     0.00     0.00   0.00
        Periodic top-up           1   365.0     0.00     0.00   0.00
        Joint order               1   182.5     5.00     0.00   5.00

        Recommended: Fixed reorder point
        Each evening, order enough lots to bring each item back to its reorder point.

        Item  Case   Served  Target  Holding  Freight
        Tea     10  100.00%  95.00%     0.00     0.00

        Quiet starts on 01-01. Change to these levels 1 day before.

        Item  Reorder below  Cases in a lot   Served
        Tea               1               1  100.00%

        Busy starts on 01-05. Change to these levels 1 day before.

        Item  Reorder below  Cases in a lot   Served
        Tea               1               1  100.00%

        Tea has no history in Busy, so its other days stand in.

        This rests on just 6 orders. Raise --days to be surer.

        Holding and freight come to 0.00 a year.

        """,
    }
  })
}

test "--in-cases takes no value" with scenarios {
  with_tool(() => {
    result = run_command("shop --in-cases=12")
    expect result.exit_code == 2 and result.stdout == "" and result.stderr.contains("--in-cases")
  })
}

test "the help lists --in-cases, and says that there may be a seasons.csv" with scenarios {
  with_tool(() => {
    help = run_command("--help").stdout
    expect help.contains("\n  --in-cases ") and help.contains("may have seasons.csv")
  })
}
