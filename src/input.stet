// Checks the buyer's sheets against each other, and builds the catalog from them.
import csv
import time
import ./calendar { Calendar, Season }
import ./catalog {
  CaseSize, Catalog, Days, Delay, Delays, History, Item, Price, Shortage, Supplier, Target,
  UnitCost, Units,
}
import ./sheet { Problem, Row }

pub const suppliers_file = "suppliers.csv"
pub const items_file = "items.csv"
pub const sales_file = "sales.csv"
pub const seasons_file = "seasons.csv"

// Dates that are further apart are more likely a typo than months with no sales of anything.
const longest_gap_days = 90

type Name = Text where not it.is_empty(), "can't be blank"

data SupplierCells {
  supplier: Name,
  lead_days: Days,
  days_late: Text,
  minimum: Price,
  freight: Price,
}

data ItemCells {
  item: Name,
  supplier: Name,
  case_size: CaseSize,
  unit_cost: UnitCost,
  holding_cost: Price,
  shortage: Shortage,
  target: Target?,
  opening_stock: Units?,
  on_sale_from: time.Date?,
}

data SaleCells { date: time.Date, item: Name, units: Units }
data SeasonCells { season: Name, starts: Text }

SupplierCells is csv.Csv
ItemCells is csv.Csv
SaleCells is csv.Csv
SeasonCells is csv.Csv

// The first and last dates of the sales history.
data Period { first: time.Date, last: time.Date }

fn Period.days(self) -> Int { time.days_between(@first, @last) + 1 }

// The units that one item sold on each date.
type Sales = Map<time.Date, Units>

// A blank cell means that the supplier is never late.
fn parse_delays(text: Str) -> Delays? {
  var delays = List<Delay>()
  for word in text.words() { delays.push(try Delay.of(try word.to_int())) }
  if delays.is_empty() { [0] } else { delays }
}

fn read_suppliers(text: Str) -> Map<Text, Supplier> {
  var suppliers = Map<Text, Supplier>()
  sheet.each_row<SupplierCells>(suppliers_file, text, [], row => {
    cells = row.cells
    name = cells.supplier
    if suppliers.has(name) { fail row.problem("\"{name}\" is listed twice") }
    delays = parse_delays(cells.days_late)
      else fail row.problem("days_late must be whole numbers from 0 to 100000, with spaces between")

    suppliers[name] = Supplier {
      name,
      minimum: cells.minimum,
      freight: cells.freight,
      lead_days: cells.lead_days,
      delays,
      items: [],
    }
  })

  suppliers
}

// What to tell a buyer whose target was refused, if it was typed as a fraction of 1. This goes by
// the text, since one such as 0.995 has too many decimal places to be read as a percent at all.
pub fn target_advice(typed: Str) -> Text? {
  number = try typed.trim().to_float()
  if 0.0 < number <= 1.0 { "a target is a percent, such as 95" } else { none }
}

fn item_advice(column: Str, cell: Str) -> Text? {
  if column == "target" { target_advice(cell) } else { none }
}

fn read_items(text: Str, suppliers: Map<Text, Supplier>) -> Map<Text, ItemCells> {
  var items = Map<Text, ItemCells>()
  sheet.each_row<ItemCells>(items_file, text, ["target", "opening_stock", "on_sale_from"], row => {
    cells = row.cells
    if items.has(cells.item) { fail row.problem("\"{cells.item}\" is listed twice") }
    if not suppliers.has(cells.supplier) {
      fail row.problem("\"{cells.supplier}\" isn't in {suppliers_file}")
    }

    items[cells.item] = cells
  }, advise: item_advice)

  if items.is_empty() {
    fail Problem { file: items_file, message: "there are no items" }
  }

  items
}

// Returns an entry for every item. Rows for the same item and date are added up.
fn read_sales(text: Str, items: Map<Text, ItemCells>) -> Map<Text, Sales> {
  var sales = Map.of(items.keys(), name => (name, Sales()))
  sheet.each_row<SaleCells>(sales_file, text, [], row => {
    cells = row.cells
    edit by_date =
      sales.get(cells.item) else fail row.problem("\"{cells.item}\" isn't in {items_file}")
    if items.get(cells.item)?.on_sale_from is some(start)
        and cells.date < start
        and cells.units > 0 {
      fail row.problem("\"{cells.item}\" wasn't on sale until {start}")
    }

    edit total = by_date.get_or_insert(cells.date, 0)
    total = Units.of(total + cells.units)
      else fail row.problem("more than a billion of \"{cells.item}\" were sold in one day")
  })

  sales
}

// Refuses the earliest gap that's too long. The dates may be in any order, and may repeat.
fn check_gaps(dates: [time.Date]) {
  in_order = dates.sorted()
  for i in 1..in_order.size {
    (before, after) = (in_order[i - 1], in_order[i])
    if time.days_between(before, after) > longest_gap_days {
      message = "there are no rows between {before} and {after}, which are more than "
        + "{longest_gap_days} days apart. If the gap is real, rows of 0 units can bridge it"
      fail Problem { file: sales_file, message }
    }
  }
}

// All items' rows count together.
fn period_on_record(sales: Map<Text, Sales>) -> Period {
  dates = sales.map((_, by_date) => by_date.keys()).flat_map(each => each)
  (some(first), some(last)) = (dates.min(), dates.max())
    else fail Problem { file: sales_file, message: "there are no sales" }
  check_gaps(dates)
  Period { first, last }
}

fn read_seasons(text: Str) -> List<Season> {
  var seasons = List<Season>()
  sheet.each_row<SeasonCells>(seasons_file, text, [], row => {
    name = row.cells.season
    starts = calendar.parse_start(row.cells.starts)
      else fail row.problem("starts must be a day that every year has, written as in 11-15")
    if seasons.any(other => other.name == name) { fail row.problem("\"{name}\" is listed twice") }
    if seasons.first_where(other => other.starts == starts) is some(other) {
      fail row.problem("\"{name}\" starts on the same day as \"{other.name}\"")
    }

    seasons.push(Season { name, starts })
  })

  if not (2 <= seasons.size <= 12) {
    fail Problem { file: seasons_file, message: "there must be 2 to 12 seasons" }
  }

  seasons
}

// The name of the first season that has none of the days from `first` through `last`.
fn missing_season(year: Calendar, first: Int, last: Int) -> Text? {
  for i, season in year.seasons {
    if not (any day in first..=last { year.season_on(day) == i }) { return season.name }
  }

  none
}

// Refuses a season that has no day on record.
fn read_calendar(seasons_text: Text?, on_record: Period) -> Calendar {
  year = Calendar {
    seasons: if seasons_text is some(text) { read_seasons(text) } else { [] },
    last_on_record: on_record.last.day_number(),
  }

  if missing_season(year, 1 - on_record.days(), 0) is some(name) {
    fail Problem { file: seasons_file, message: "\"{name}\" has no day in the sales history" }
  }

  year
}

// Refuses a run that's too short to test every season.
pub fn check_run_length(year: Calendar, length: Days) {
  if missing_season(year, 1, length) is some(name) {
    message = "a run of {length.with_noun("day", "days")} doesn't reach \"{name}\". Raise --days"
    fail Problem { file: seasons_file, message }
  }
}

// The part of the history for which the item was on sale.
fn period_on_sale(cells: ItemCells, on_record: Period) -> Period {
  first = cells.on_sale_from else return on_record
  if first > on_record.last {
    message = "\"{cells.item}\" goes on sale after the history ends"
    fail Problem { file: items_file, message }
  }

  if first > on_record.first { Period { ..on_record, first } } else { on_record }
}

// Any rows from before the item went on sale are of 0 units.
fn history(sales: Sales, on_sale: Period, year: Calendar) -> History {
  var by_age = Map<Int, Units>()
  for date, units in sales {
    if date >= on_sale.first { by_age[time.days_between(date, on_sale.last)] = units }
  }

  History.new(on_sale.days(), by_age, year)
}

fn build_item(cells: ItemCells, take past: History, usual_target: Target) -> Item {
  Item {
    name: cells.item,
    case_size: cells.case_size,
    unit_cost: cells.unit_cost,
    holding_cost: cells.holding_cost,
    shortage: cells.shortage,
    target: cells.target else usual_target,
    history: past,
    opening_stock: cells.opening_stock,
    has_on_sale_from: cells.on_sale_from is not none,
  }
}

// `usual_target` is for the items that don't give their own.
pub fn parse(
  suppliers_text: Str,
  items_text: Str,
  sales_text: Str,
  seasons_text: Text?,
  usual_target: Target,
) -> Catalog {
  var suppliers = read_suppliers(suppliers_text)
  items = read_items(items_text, suppliers)
  sales = read_sales(sales_text, items)
  on_record = period_on_record(sales)
  year = read_calendar(seasons_text, on_record)

  for name, cells in items {
    own_sales = sales.get(name) else panic("every item has an entry")
    past = history(own_sales, period_on_sale(cells, on_record), year)
    edit supplier = suppliers.get(cells.supplier) else panic("read_items checked the supplier")
    supplier.items.push(build_item(cells, past, usual_target))
  }

  Catalog {
    suppliers: suppliers.values().filter(supplier => supplier.items.size > 0),
    days_on_record: on_record.days(),
    calendar: year,
  }
}
