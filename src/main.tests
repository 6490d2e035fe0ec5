// Helpers for the tests in end_to_end/, which has a file for each subject. They run the real main
// on a simulated machine.
import server/scenarios { CommandResult, run_command, write_file }

// The rows of each sheet, below its headings. With no seasons, there's no seasons.csv.
pub data Shop {
  suppliers: List<Text>,
  items: List<Text>,
  sales: List<Text>,
  seasons: List<Text> = [],
  item_columns: Text = usual_item_columns,
  sale_columns: Text = "date,item,units",
}

const usual_item_columns =
  "item,supplier,case_size,unit_cost,holding_cost,shortage,target,opening_stock"

pub const dated_item_columns = usual_item_columns + ",on_sale_from"

fn write_sheet(name: Str, columns: Str, rows: [Text]) {
  write_file("shop/{name}.csv", "{columns}\n{rows.join("\n")}\n")
}

// Plays the scene on a new machine, which has the sheets in a folder named shop.
pub fn Shop.open(self, scene: fn()) {
  scenarios.run(main, autostart: false, () => {
    write_sheet("suppliers", "supplier,lead_days,days_late,minimum,freight", @suppliers)
    write_sheet("items", @item_columns, @items)
    write_sheet("sales", @sale_columns, @sales)
    if @seasons.size > 0 { write_sheet("seasons", "season,starts", @seasons) }
    scene()
  })
}

pub fn Shop.run(self, options: Str = "") -> CommandResult {
  var result = CommandResult {}
  @open(() => { result = run_command("shop {options}") })
  result
}

// It only has tea, which arrives in 2 days. `cells` start at its case size.
pub fn tea_shop(cells: Str, take sold: List<Text> = ["2026-01-01,Tea,10"]) -> Shop {
  Shop { suppliers: ["Acme,2,,0,0"], items: ["Tea,Acme,{cells}"], sales: sold }
}

// What a report has above its first supplier.
pub fn heading(history: Str, length: Str, in_cases: Bool = false) -> Text {
  counted_in = if in_cases { "full cases" } else { "units" }
  rounding = if in_cases { "Leave out any part case" } else { "Round up to whole cases" }
  """
    Sales history: {history}
    Simulated: {length}, with seed 1
    Orders and costs are for an average year. Stock levels are in {counted_in}, and
    count what's on hand and on order, less back orders. {rounding}.


    """
}

pub const ledger_columns =
  "supplier,item,day,opening,received,shipped,closing,demand,from_shelf,lost,"
    + "ordered,backordered,on_order"
