const suppliers_header = "supplier,lead_days,days_late,minimum,freight\n"

const items_header =
  "item,supplier,case_size,unit_cost,holding_cost,shortage,target,opening_stock\n"

const sales_header = "date,item,units\n"

const acme = "Acme,3,0 0 2,100,12.50\n"
const tea = "Tea,Acme,6,1.25,0.3125,lost,,\n"
const one_sale = "2026-03-01,Tea,4\n"

// Each sheet is given whole, with its header.
fn parse_sheets(
  suppliers: Str = "{suppliers_header}{acme}",
  items: Str = "{items_header}{tea}",
  sales: Str = "{sales_header}{one_sale}",
  seasons: Text? = none,
) -> Catalog {
  parse(suppliers, items, sales, seasons, 95)
}

// These rows go under the usual headers.
fn parse_rows(suppliers: Str = acme, items: Str = tea, sales: Str = one_sale) -> Catalog {
  parse_sheets("{suppliers_header}{suppliers}", "{items_header}{items}", "{sales_header}{sales}")
}

fn refusal(suppliers: Str = acme, items: Str = tea, sales: Str = one_sale) -> Text {
  _ = parse_rows(suppliers, items, sales) catch e { return "{e.file}: {e.message}" }
  "accepted"
}

test "every column reaches its field" {
  [supplier] = parse_rows(items: "{tea}Jam,Acme,12,2,0.5,backorder,99.5,40\n").suppliers
    else panic("there's one")
  expect supplier.lead_days == 3 and supplier.delays == [0, 0, 2]
  expect supplier.minimum == 100 and supplier.freight == 12.5

  [first, second] = supplier.items else panic("there are two")
  expect first.case_size == 6 and first.unit_cost == 1.25 and first.holding_cost == 0.3125
  expect first.shortage is :lost and first.target == 95 and first.opening_stock is none
  expect second.shortage is :backorder and second.target == 99.5 and second.opening_stock == 40
}

test "sales may be in any order, a day's rows add up, and a day with no row sold nothing" {
  found = parse_rows(sales: "2026-03-02,Tea,1\n2026-02-27,Tea,5\n2026-03-02,Tea,2\n")
  past = found.suppliers[0].items[0].history
  expect past.days == 4 and past.rate(0).mean() == 2.0
  expect [0, 1, 2, 3].map(age => past.sold(age)) == [3, 0, 0, 5]
}

table Step | days: Int {
  same_day | 0
  next_day | 1
  half     | 45
  longest  | 90
  too_long | 91
  decades  | 13_149
}

// A row is a step later than the one before it. The sheet lists the rows by their `place`.
data DrawnSale { step: Step, is_jam: Bool, is_zero: Bool, place: u8 }

test "a history is refused just when it has a gap, and the earliest is named" (
  drawn: [DrawnSale; 5],
) {
  var date = time.Date { year: 2023, month: 12, day: 31 }
  var rows = List<(u8, Text)>(), gaps = List<Text>()
  for i, sale in drawn {
    next = date.plus_days(sale.step.days) else panic("it's within a few centuries")
    if i > 0 and sale.step is :too_long | :decades { gaps.push("between {date} and {next},") }
    date = next
    name = if sale.is_jam { "Jam" } else { "Tea" }
    rows.push((sale.place, "{date},{name},{if sale.is_zero { 0 } else { 4 }}\n"))
  }

  sales = rows.sorted_by(row => row.0).map(row => row.1).join("")
  answer = refusal("{acme}Bolt,1,,0,0\n", "{tea}Jam,Bolt,6,1,1,lost,,\n", sales)
  if gaps.first() is some(earliest) {
    expect answer.starts_with("sales.csv: there are no rows {earliest}")
  } else {
    expect answer == "accepted"
  }
}

test "a supplier with no items is left out, and one with no delays is never late" {
  found = parse_rows(suppliers: "Idle,1,0,0,0\nAcme,3,,0,0\n")
  expect found.suppliers.size == 1 and found.suppliers[0].delays == [0]
}

test "it reads what a spreadsheet saves" {
  items = "\u{feff}Supplier, Item,Case_Size,unit_cost,holding_cost,shortage\r\nAcme, Tea ,6,1,1,lost\r\n,,,,,\r\n"
  sales = "till,date,item,units\r\n7,2026-03-01,Tea,4\r\n"
  expect parse_sheets(items: items, sales: sales).suppliers[0].items[0].name == "Tea"
}

test "the other sheets may have an extra column with no heading" {
  found = parse_sheets(",{suppliers_header}0,{acme}", sales: ",{sales_header}0,{one_sale}")
  expect found == parse_rows()
}

test "a misspelled optional column isn't ignored" {
  items = items_header.replace("target", "targt")
  expect parse_sheets(items: "{items}{tea}") fails Problem { file: "items.csv", .. }
}

test "a target in a column with no heading isn't ignored" {
  items = "item,supplier,case_size,unit_cost,holding_cost,shortage,\nTea,Acme,6,1,1,lost,99\n"
  expect parse_sheets(items: items) fails Problem {
    file: "items.csv",
    message: "line 2: column 7 has no heading",
  }
}

test "wherever a column is added to items.csv, what's typed in it is read or refused" {
  heading = each("", " ", `""`, "note", "targt", "target", " Opening_Stock")
  (position, filled_row, cell) = (each(0..=6), each(1, 2), each("", " ", "0", "99"))
  lines = [
    "item,supplier,case_size,unit_cost,holding_cost,shortage",
    "Tea,Acme,6,1,1,lost",
    "Jam,Acme,6,1,1,lost",
  ]

  var items = ""
  for row, line in lines {
    var cells = line.split(',').list()
    cells.insert(position, if row == 0 { heading } else if row == filled_row { cell } else { "" })
    items.add("{cells.join(",")}\n")
  }

  found = parse_sheets(items: items) catch e {
    // An empty column, as a spreadsheet may save, is no mistake.
    expect e.file == items_file and (heading is "note" | "targt" or not cell.is_blank())
    return
  }

  expect (found == parse_sheets(items: lines.join("\n"))) == cell.is_blank()
}

test "sheets that disagree are refused" {
  expect refusal(suppliers: "{acme}{acme}") == `suppliers.csv: line 3: "Acme" is listed twice`
  expect refusal(items: "{tea}{tea}") == `items.csv: line 3: "Tea" is listed twice`
  expect refusal(suppliers: "") == `items.csv: line 2: "Acme" isn't in suppliers.csv`
  expect refusal(sales: "2026-03-01,Tee,4") == `sales.csv: line 2: "Tee" isn't in items.csv`
  expect refusal(items: "") == "items.csv: there are no items"
  expect refusal(sales: "") == "sales.csv: there are no sales"
}

test "a value that's out of range is refused, with its file and line" {
  supplier = each("Acme,0,0,0,0", "Acme,1,0 -1,0,0", "Acme,1,x,0,0", "Acme,1,0,-1,0", ",1,0,0,0")
  expect refusal(suppliers: supplier).starts_with("suppliers.csv: line 2")

  item =
    each("0,1,1,lost,,", "6,0,1,lost,,", "6,1,1,maybe,,", "6,1,1,lost,100.01,", "6,1,1,lost,,1.5")
  expect refusal(items: "Tea,Acme,{item}").starts_with("items.csv: line 2")

  sale =
    each("2026-02-30,Tea,1", "2026-03-01,Tea,-1", "2026-03-01,Tea,1000000000", "2026-03-01,Tea")
  expect refusal(sales: "{one_sale}{sale}").starts_with("sales.csv: line 3")
}

test "every percent above 1 is read as typed, and refused if it's typed as a fraction" {
  for hundredths in 0..=10_000 {
    if hundredths == 0 or hundredths > 100 {
      percent = "{hundredths / 100}.{(hundredths % 100).zero_pad(2)}"
      found = parse_rows(items: "Tea,Acme,6,1,1,lost,{percent},")
      expect found.suppliers[0].items[0].target.units == hundredths
    }

    if hundredths > 0 {
      fraction = "{hundredths / 10_000}.{(hundredths % 10_000).zero_pad(4)}"
      expect refusal(items: "{tea}Jam,Acme,6,1,1,lost, {fraction} ,")
        == "items.csv: line 3: target: a target is a percent, such as 95"
    }
  }
}

test "a damaged sheet is read or refused, and never panics" (position: u8, byte: Ascii) {
  var whole = copy "{suppliers_header}{acme}|{items_header}{tea}|{sales_header}{one_sale}".bytes
  whole[Int(position) % whole.size] = byte
  [suppliers, items, sales] = whole.utf8_lossy().split('|').list() else return
  _ = parse_sheets(suppliers, items, sales) catch _ { return }
}

test "a missing column is named" {
  expect parse_sheets("supplier,lead_days\n", "", "") fails Problem {
    message: "there's no column named days_late",
    ..,
  }
}

fn parse_new_item(on_sale_from: Str, sales: Str) -> History {
  items = """
    item,supplier,case_size,unit_cost,holding_cost,shortage,on_sale_from
    Tea,Acme,6,1,1,lost,
    Jam,Acme,6,1,1,lost,{on_sale_from}
    """
  found = parse_sheets(items: items, sales: "{sales_header}{one_sale}{sales}")
  found.suppliers[0].items[1].history
}

test "the days before an item went on sale don't count as days that it didn't sell" {
  sales = "2026-03-02,Jam,0\n2026-03-10,Jam,20\n"
  expect parse_new_item("2026-03-09", sales).rate(0).mean() == 10.0
  expect parse_new_item(each("", "1999-01-01"), sales).rate(0).mean() == 2.0
}

test "a row of 0 units extends the history, even if its item wasn't on sale yet" {
  // The first date is 2026-02-20, so an item that was always on sale has 10 days.
  items = """
    item,supplier,case_size,unit_cost,holding_cost,shortage,on_sale_from
    Tea,Acme,6,1,1,lost,
    Jam,Acme,6,1,1,lost,2026-02-28
    """
  sales = "{sales_header}2026-02-20,Jam,0\n{one_sale}"
  found = parse_sheets(items: items, sales: sales)
  expect found.suppliers[0].items.map(item => item.history.days) == [10, 2]
}

test "a row of 0 units bridges a gap, even if its item wasn't on sale yet" {
  expect parse_new_item("2026-07-01", "2026-07-01,Jam,5\n") fails Problem { file: "sales.csv", .. }
  expect parse_new_item("2026-07-01", "2026-07-01,Jam,5\n2026-05-01,Jam,0\n").rate(0).mean() == 5.0
}

test "an item can't sell before it's on sale, or go on sale after the history" {
  expect parse_new_item("2026-03-09", "2026-03-08,Jam,1") fails Problem {
    message: `line 3: "Jam" wasn't on sale until 2026-03-09`,
    ..,
  }

  expect parse_new_item("2026-03-02", "") fails Problem {
    message: `"Jam" goes on sale after the history ends`,
    ..,
  }
}

// The history is all of 2025.
fn parse_seasons(text: Str) -> Calendar {
  sales = ["01-01", "03-15", "06-01", "08-15", "11-01", "12-31"].map(day => "2025-{day},Tea,1\n")
  parse_sheets(sales: sales_header + sales.join(""), seasons: text).calendar
}

fn seasons_refusal(rows: Str) -> Text {
  _ = parse_seasons("season,starts\n{rows}") catch e { return "{e.file}: {e.message}" }
  "accepted"
}

test "seasons keep the sheet's order, and a day with no row is in the history" {
  expect parse_seasons("Starts,note,Season\r\n 11-15 ,gifts, Busy \r\n,,\r\n11-14,,Eve\r\n").seasons
    == [Season { name: "Busy", starts: 1115 }, Season { name: "Eve", starts: 1114 }]
}

test "there are two to twelve seasons" {
  count = each(0..=14)
  rows = List.filled_by(count, i => "S{i},03-{10 + i}\n").join("")
  expect seasons_refusal(rows)
    == if count is 2..=12 { "accepted" } else { "seasons.csv: there must be 2 to 12 seasons" }
}

test "a season needs its own name and its own start" {
  row = each(" ,11-15", "Quiet,11-15", "Busy,01-01", "Busy,02-29", "Busy,11-31", "Busy,", "Busy")
  expect seasons_refusal("Quiet,01-01\n{row}\n").starts_with("seasons.csv: line 3: ")
}

test "an empty seasons.csv isn't taken for a missing one" {
  expect parse_seasons("") fails Problem { file: "seasons.csv", .. }
}
