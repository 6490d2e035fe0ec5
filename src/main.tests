// These tests run the real main on a simulated machine.
import server/scenarios { CommandResult, run_command, start_command, write_file }

const suppliers = """
  supplier,lead_days,days_late,minimum,freight
  Acme,2,0,0,0.60
  Bolt,2,0,0,0
  """

// Nails start with an empty shelf, so two days' sales are back-ordered whatever the policy.
const items = """
  item,supplier,case_size,unit_cost,holding_cost,shortage,target,opening_stock
  Tea,Acme,6,1,3.65,lost,100,
  Nails,Bolt,1,1,0,backorder,,0
  """

const sales = "date,item,units\n2026-03-01,Tea,6\n2026-03-01,Nails,5\n"

fn with_tool(scene: fn()) {
  files: List<(Str, [u8])> = [
    ("shop/suppliers.csv", suppliers),
    ("shop/items.csv", items),
    ("shop/sales.csv", sales),
  ]

  scenarios.run(main, autostart: false, files: files, scene)
}

test "it recommends a policy for each supplier, and adds up their costs" with scenarios {
  with_tool(() => {
    result = run_command("shop --days 400")
    expect result.exit_code == 0 and result.stderr == ""
    expect result.stdout.starts_with("Sales history: 2026-03-01 to 2026-03-01 (1 day)\n")
    expect result.stdout.count("Recommended: ") == 2
    expect result.stdout.ends_with("Holding and freight come to 87.60 a year.\n")
  })
}

test "by default, the target is 95% and the seed is 1" with scenarios {
  with_tool(() => {
    // Nails miss two days' sales, which is 5% of 40 days.
    expect run_command("shop --days 40").exit_code == 0
    expect run_command("shop --days 39").exit_code == 1
    expect run_command("shop --days 40").stdout.contains("with seed 1\n")
  })
}

test "a supplier with no policy exits with 1, and the others still get theirs" with scenarios {
  with_tool(() => {
    expect run_command("shop --days 400 --target 99.5").exit_code == 0

    result = run_command("shop --days 400 --target 99.51")
    expect result.exit_code == 1 and result.stdout.count("Recommended: ") == 1
    expect result.stdout.ends_with("No policy is recommended for 1 supplier.\n")
  })
}

test "a wrong option or a bad sheet exits with 2, and prints no report" with scenarios {
  with_tool(() => {
    for arguments in ["", "shop --days 0", "shop --target 101", "nowhere"] {
      result = run_command(arguments)
      expect result.exit_code == 2 and result.stdout == "" and result.stderr != ""
    }

    write_file("shop/sales.csv", "{sales}2026-03-02,Tea,-1\n")
    expect run_command("shop") == CommandResult {
      exit_code: 2,
      stderr: "reorder: sales.csv: line 4: units: must be 0 to 1000000000\n",
    }
  })
}

test "costs that are too large to count exit with 2" with scenarios {
  with_tool(() => {
    write_file("shop/items.csv", "{items}\nGold,Acme,1,1,1000000000,lost,,1000000000")
    result = run_command("shop --days 1")
    expect result.exit_code == 2
    expect result.stderr == "reorder: the amounts of money are too large to add up\n"
  })
}

test "a reader that goes away ends the tool with 141" with scenarios {
  with_tool(() => {
    process = start_command(each("shop --days 10", "shop --days 10 --ledger"))
    process.close_output()
    expect process.wait_for_exit(1m) == 141
  })
}

test "the ledger has a row for each item and day" with scenarios {
  with_tool(() => {
    // Both are bought in their economic lot. Nails cost nothing to hold, so theirs is a year's
    // sales.
    expect run_command("shop --days 3 --ledger --target 30") == CommandResult {
      stdout: """
        supplier,item,day,opening,received,shipped,closing,demand,from_shelf,lost,ordered,backordered,on_order
        Acme,Tea,1,12,0,6,6,6,6,0,24,0,24
        Acme,Tea,2,6,0,6,0,6,6,0,0,0,24
        Acme,Tea,3,0,24,6,18,6,6,0,0,0,0
        Bolt,Nails,1,0,0,0,0,5,0,0,1825,5,1825
        Bolt,Nails,2,0,0,0,0,5,0,0,0,10,1825
        Bolt,Nails,3,0,1825,15,1810,5,5,0,0,0,0

        """,
    }

    result = run_command("shop --days 3 --ledger")
    expect result.exit_code == 1 and not result.stdout.contains("Bolt")
    expect result.stderr == "reorder: no policy is recommended for Bolt\n"
  })
}
