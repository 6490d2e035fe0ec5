// The options, the exit codes and the two kinds of output.
import server/scenarios { CommandResult, run_command, start_command }
import ../main { Shop, tea_shop }

// Nails start with an empty shelf, so two days' sales are back-ordered whatever the policy.
fn two_suppliers() -> Shop {
  Shop {
    suppliers: ["Acme,2,0,0,0.60", "Bolt,2,0,0,0"],
    items: ["Tea,Acme,6,1,3.65,lost,100,", "Nails,Bolt,1,1,0,backorder,,0"],
    sales: ["2026-03-01,Tea,6", "2026-03-01,Nails,5"],
  }
}

test "it recommends a policy for each supplier, and adds up their costs" with scenarios {
  result = two_suppliers().run("--days 400")
  expect result.exit_code == 0 and result.stderr == ""
  expect result.stdout.starts_with("Sales history: 2026-03-01 to 2026-03-01 (1 day)\n")
  expect result.stdout.count("Recommended: ") == 2
  expect result.stdout.ends_with("Holding and freight come to 87.60 a year.\n")
}

test "the ledger has a row for each item and day" with scenarios {
  // Both are bought in their economic lot. Nails cost nothing to hold, so theirs is a year's
  // sales.
  expect two_suppliers().run("--days 3 --ledger --target 30") == CommandResult {
    stdout: """
      supplier,item,day,opening,received,shipped,closing,demand,from_shelf,lost,ordered,backordered,on_order
      Acme,Tea,1,12,0,6,6,6,6,0,24,0,24
      Acme,Tea,2,6,0,6,0,6,6,0,0,0,24
      Acme,Tea,3,0,24,6,18,6,6,0,0,0,0
      Bolt,Nails,1,0,0,0,0,5,0,0,1825,5,1825
      Bolt,Nails,2,0,0,0,0,5,0,0,0,10,1825
      Bolt,Nails,3,0,1825,15,1810,5,5,0,0,0,0

      """,
  }

  result = two_suppliers().run("--days 3 --ledger")
  expect result.exit_code == 1 and not result.stdout.contains("Bolt")
  expect result.stderr == "reorder: no policy is recommended for Bolt\n"
}

test "by default, the target is 95% and the seed is 1" with scenarios {
  // Nails miss two days' sales, which is 5% of 40 days.
  expect two_suppliers().run("--days 40").exit_code == 0
  expect two_suppliers().run("--days 39").exit_code == 1
  expect two_suppliers().run("--days 40").stdout.contains("with seed 1\n")
}

test "a target that's typed as a fraction of 1 is refused" with scenarios {
  target = each("0.95", "1", "0.995")
  shop = tea_shop("1,1,1,lost,{each("", "99")},")
  expect shop.run("--target{each(" ", "=")}{target} --days 10") == CommandResult {
    exit_code: 2,
    stderr: "reorder: --target: a target is a percent, such as 95 (see --help)\n",
  }

  expect tea_shop("1,1,1,lost,{target},").run("--days 10") == CommandResult {
    exit_code: 2,
    stderr: "reorder: items.csv: line 2: target: a target is a percent, such as 95\n",
  }
}

test "a target of 0 is accepted, and other wrong ones are told what's wrong" with scenarios {
  shop = two_suppliers()
  expect shop.run("--days 10 --target 0").exit_code == 0
  expect shop.run("--target 101").stderr.contains("must be 0 to 100")
  expect shop.run("--target 1.001").stderr.contains("at most 2 decimal places")
  expect not shop.run("--days 0.5").stderr.contains("percent")

  expect not tea_shop("1,1,1,lost,95,0.5").run().stderr.contains("percent")
}

test "--in-cases takes no value" with scenarios {
  result = two_suppliers().run("--in-cases=12")
  expect result.exit_code == 2 and result.stdout == "" and result.stderr.contains("--in-cases")
}

test "the help lists --in-cases, and says that there may be a seasons.csv" with scenarios {
  two_suppliers().open(() => {
    help = run_command("--help").stdout
    expect help.contains("\n  --in-cases ") and help.contains("may have seasons.csv")
  })
}

test "a supplier with no policy exits with 1, and the others still get theirs" with scenarios {
  expect two_suppliers().run("--days 400 --target 99.5").exit_code == 0

  result = two_suppliers().run("--days 400 --target 99.51")
  expect result.exit_code == 1 and result.stdout.count("Recommended: ") == 1
  expect result.stdout.ends_with("No policy is recommended for 1 supplier.\n")
}

test "a wrong option or a bad sheet exits with 2, and prints no report" with scenarios {
  two_suppliers().open(() => {
    for arguments in ["", "shop --days 0", "shop --target 101", "nowhere"] {
      result = run_command(arguments)
      expect result.exit_code == 2 and result.stdout == "" and result.stderr != ""
    }
  })

  var shop = two_suppliers()
  shop.sales.push("2026-03-02,Tea,-1")
  expect shop.run() == CommandResult {
    exit_code: 2,
    stderr: "reorder: sales.csv: line 4: units: must be 0 to 1000000000\n",
  }
}

test "costs that are too large to count exit with 2" with scenarios {
  var shop = two_suppliers()
  shop.items.push("Gold,Acme,1,1,1000000000,lost,,1000000000")
  result = shop.run("--days 1")
  expect result.exit_code == 2
  expect result.stderr == "reorder: the amounts of money are too large to add up\n"
}

test "a reader that goes away ends the tool with 141" with scenarios {
  two_suppliers().open(() => {
    process = start_command(each("shop --days 10", "shop --days 10 --ledger"))
    process.close_output()
    expect process.wait_for_exit(1m) == 141
  })
}
