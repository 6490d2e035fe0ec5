// These tests run the real main on a simulated machine.
import server/scenarios { CommandResult, run_command, start_command, write_file }

// The rows of each sheet, below its headings. With no seasons, there's no seasons.csv.
pub data Shop {
  suppliers: List<Text>,
  items: List<Text>,
  sales: List<Text>,
  seasons: List<Text> = [],
  item_columns: Text = usual_item_columns,
  sale_columns: Text = "date,item,units",
}

const usual_item_columns =
  "item,supplier,case_size,unit_cost,holding_cost,shortage,target,opening_stock"

pub const dated_item_columns = usual_item_columns + ",on_sale_from"

fn write_sheet(name: Str, columns: Str, rows: [Text]) {
  write_file("shop/{name}.csv", "{columns}\n{rows.join("\n")}\n")
}

// Plays the scene on a new machine, which has the sheets in a folder named shop.
pub fn Shop.open(self, scene: fn()) {
  scenarios.run(main, autostart: false, () => {
    write_sheet("suppliers", "supplier,lead_days,days_late,minimum,freight", @suppliers)
    write_sheet("items", @item_columns, @items)
    write_sheet("sales", @sale_columns, @sales)
    if @seasons.size > 0 { write_sheet("seasons", "season,starts", @seasons) }
    scene()
  })
}

pub fn Shop.run(self, options: Str = "") -> CommandResult {
  var result = CommandResult {}
  @open(() => { result = run_command("shop {options}") })
  result
}

// It only has tea, which arrives in 2 days. `cells` start at its case size.
pub fn tea_shop(cells: Str, take sold: List<Text> = ["2026-01-01,Tea,10"]) -> Shop {
  Shop { suppliers: ["Acme,2,,0,0"], items: ["Tea,Acme,{cells}"], sales: sold }
}

// What a report has above its first supplier.
pub fn heading(history: Str, length: Str, in_cases: Bool = false) -> Text {
  counted_in = if in_cases { "full cases" } else { "units" }
  rounding = if in_cases { "Leave out any part case" } else { "Round up to whole cases" }
  """
    Sales history: {history}
    Simulated: {length}, with seed 1
    Orders and costs are for an average year. Stock levels are in {counted_in}, and
    count what's on hand and on order, less back orders. {rounding}.


    """
}

const suppliers = """
  supplier,lead_days,days_late,minimum,freight
  Acme,2,0,0,0.60
  Bolt,2,0,0,0
  """

// Nails start with an empty shelf, so two days' sales are back-ordered whatever the policy.
const items = """
  item,supplier,case_size,unit_cost,holding_cost,shortage,target,opening_stock
  Tea,Acme,6,1,3.65,lost,100,
  Nails,Bolt,1,1,0,backorder,,0
  """

const sales = "date,item,units\n2026-03-01,Tea,6\n2026-03-01,Nails,5\n"

pub const ledger_columns =
  "supplier,item,day,opening,received,shipped,closing,demand,from_shelf,lost,"
    + "ordered,backordered,on_order"

fn with_tool(scene: fn()) {
  files: List<(Str, [u8])> = [
    ("shop/suppliers.csv", suppliers),
    ("shop/items.csv", items),
    ("shop/sales.csv", sales),
  ]

  scenarios.run(main, autostart: false, files: files, scene)
}

test "it recommends a policy for each supplier, and adds up their costs" with scenarios {
  with_tool(() => {
    result = run_command("shop --days 400")
    expect result.exit_code == 0 and result.stderr == ""
    expect result.stdout.starts_with("Sales history: 2026-03-01 to 2026-03-01 (1 day)\n")
    expect result.stdout.count("Recommended: ") == 2
    expect result.stdout.ends_with("Holding and freight come to 87.60 a year.\n")
  })
}

test "by default, the target is 95% and the seed is 1" with scenarios {
  with_tool(() => {
    // Nails miss two days' sales, which is 5% of 40 days.
    expect run_command("shop --days 40").exit_code == 0
    expect run_command("shop --days 39").exit_code == 1
    expect run_command("shop --days 40").stdout.contains("with seed 1\n")
  })
}

test "a supplier with no policy exits with 1, and the others still get theirs" with scenarios {
  with_tool(() => {
    expect run_command("shop --days 400 --target 99.5").exit_code == 0

    result = run_command("shop --days 400 --target 99.51")
    expect result.exit_code == 1 and result.stdout.count("Recommended: ") == 1
    expect result.stdout.ends_with("No policy is recommended for 1 supplier.\n")
  })
}

test "a wrong option or a bad sheet exits with 2, and prints no report" with scenarios {
  with_tool(() => {
    for arguments in ["", "shop --days 0", "shop --target 101", "nowhere"] {
      result = run_command(arguments)
      expect result.exit_code == 2 and result.stdout == "" and result.stderr != ""
    }

    write_file("shop/sales.csv", "{sales}2026-03-02,Tea,-1\n")
    expect run_command("shop") == CommandResult {
      exit_code: 2,
      stderr: "reorder: sales.csv: line 4: units: must be 0 to 1000000000\n",
    }
  })
}

test "costs that are too large to count exit with 2" with scenarios {
  with_tool(() => {
    write_file("shop/items.csv", "{items}\nGold,Acme,1,1,1000000000,lost,,1000000000")
    result = run_command("shop --days 1")
    expect result.exit_code == 2
    expect result.stderr == "reorder: the amounts of money are too large to add up\n"
  })
}

test "a reader that goes away ends the tool with 141" with scenarios {
  with_tool(() => {
    process = start_command(each("shop --days 10", "shop --days 10 --ledger"))
    process.close_output()
    expect process.wait_for_exit(1m) == 141
  })
}

test "the ledger has a row for each item and day" with scenarios {
  with_tool(() => {
    // Both are bought in their economic lot. Nails cost nothing to hold, so theirs is a year's
    // sales.
    expect run_command("shop --days 3 --ledger --target 30") == CommandResult {
      stdout: """
        supplier,item,day,opening,received,shipped,closing,demand,from_shelf,lost,ordered,backordered,on_order
        Acme,Tea,1,12,0,6,6,6,6,0,24,0,24
        Acme,Tea,2,6,0,6,0,6,6,0,0,0,24
        Acme,Tea,3,0,24,6,18,6,6,0,0,0,0
        Bolt,Nails,1,0,0,0,0,5,0,0,1825,5,1825
        Bolt,Nails,2,0,0,0,0,5,0,0,0,10,1825
        Bolt,Nails,3,0,1825,15,1810,5,5,0,0,0,0

        """,
    }

    result = run_command("shop --days 3 --ledger")
    expect result.exit_code == 1 and not result.stdout.contains("Bolt")
    expect result.stderr == "reorder: no policy is recommended for Bolt\n"
  })
}

// Makes it a shop with only tea, which arrives in 2 days. `cells` start at its case size.
fn sell_only_tea(cells: Str, sold: Str = "2026-01-01,Tea,10") {
  write_file("shop/suppliers.csv", "{suppliers.lines()[0]}\nAcme,2,,0,0\n")
  write_file("shop/items.csv", "{items.lines()[0]}\nTea,Acme,{cells}\n")
  write_file("shop/sales.csv", "{sales.lines()[0]}\n{sold}\n")
}

test "a mistyped year in sales.csv is refused, and so is a gap of 91 days" with scenarios {
  with_tool(() => {
    arguments = each("shop", "shop --ledger")
    sell_only_tea("1,1,1,lost,,", "2026-10-05,Tea,10\n2062-10-05,Tea,1")
    result = run_command("{arguments} --days 10")
    expect result.exit_code == 2 and result.stdout == ""

    sell_only_tea("1,1,1,lost,,", "2062-01-02,Tea,10\n2026-04-02,Tea,10\n2026-01-01,Tea,10")
    expect run_command(arguments) == CommandResult {
      exit_code: 2,
      stderr: "reorder: sales.csv: there are no rows between 2026-01-01 and 2026-04-02, which are "
        + "more than 90 days apart. If the gap is real, rows of 0 units can bridge it\n",
    }
  })
}

test "dates may be exactly 90 days apart" with scenarios {
  with_tool(() => {
    sell_only_tea("1,1,1,lost,,3", "2026-06-30,Tea,0\n2026-01-01,Tea,0\n2026-04-01,Tea,0")
    expect run_command("shop --days 1 --ledger")
      == CommandResult { stdout: "{ledger_columns}\nAcme,Tea,1,3,0,0,3,0,0,0,0,0,0\n" }
  })
}

test "a target that's typed as a fraction of 1 is refused" with scenarios {
  with_tool(() => {
    target = each("0.95", "1", "0.995")
    sell_only_tea("1,1,1,lost,{each("", "99")},")
    expect run_command("shop --target{each(" ", "=")}{target} --days 10") == CommandResult {
      exit_code: 2,
      stderr: "reorder: --target: a target is a percent, such as 95 (see --help)\n",
    }

    sell_only_tea("1,1,1,lost,{target},")
    expect run_command("shop --days 10") == CommandResult {
      exit_code: 2,
      stderr: "reorder: items.csv: line 2: target: a target is a percent, such as 95\n",
    }
  })
}

test "a target of 0 is accepted, and other wrong ones are told what's wrong" with scenarios {
  with_tool(() => {
    expect run_command("shop --days 10 --target 0").exit_code == 0
    expect run_command("shop --target 101").stderr.contains("must be 0 to 100")
    expect run_command("shop --target 1.001").stderr.contains("at most 2 decimal places")
    expect not run_command("shop --days 0.5").stderr.contains("percent")

    sell_only_tea("1,1,1,lost,95,0.5")
    expect not run_command("shop").stderr.contains("percent")
  })
}

test "--in-cases takes no value" with scenarios {
  with_tool(() => {
    result = run_command("shop --in-cases=12")
    expect result.exit_code == 2 and result.stdout == "" and result.stderr.contains("--in-cases")
  })
}

test "the help lists --in-cases, and says that there may be a seasons.csv" with scenarios {
  with_tool(() => {
    help = run_command("--help").stdout
    expect help.contains("\n  --in-cases ") and help.contains("may have seasons.csv")
  })
}
