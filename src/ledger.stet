// Replays a recommended policy, and writes each item's books for each day as CSV.
import csv
import io
import ./calendar { Calendar }
import ./comparison { Comparison }
import ./policy { Policy }
import ./simulation { Run }
import ./stock { Stock }

// Every number but the day is in units. The last two are as they stand at night. The date and the
// season only have columns if the buyer gave seasons.
data Entry {
  supplier: Text,
  item: Text,
  day: Int,
  opening: Int,
  received: Int,
  shipped: Int,
  closing: Int,
  demand: Int,
  from_shelf: Int,
  lost: Int,
  ordered: Int,
  backordered: Int,
  on_order: Int,
  date: Text? = none,
  season: Text? = none,
}

Entry is csv.Csv

// An item's running totals, which are kept overnight to work out the next day's movements.
data Totals {
  on_hand: Int,
  received: Int,
  shipped: Int,
  demanded: Int,
  from_shelf: Int,
  lost: Int,
  cases_ordered: Int,
}

fn totals(stock: Stock) -> Totals {
  Totals {
    on_hand: stock.on_hand,
    received: stock.received,
    shipped: stock.shipped,
    demanded: stock.demanded,
    from_shelf: stock.from_shelf,
    lost: stock.lost,
    cases_ordered: stock.cases_ordered,
  }
}

fn entry(supplier: Str, item: Str, day: Int, before: Totals, after: Stock) -> Entry {
  Entry {
    supplier,
    item,
    day,
    opening: before.on_hand,
    received: after.received - before.received,
    shipped: after.shipped - before.shipped,
    closing: after.on_hand,
    demand: after.demanded - before.demanded,
    from_shelf: after.from_shelf - before.from_shelf,
    lost: after.lost - before.lost,
    ordered: (after.cases_ordered - before.cases_ordered) * after.case_size,
    backordered: after.backordered,
    on_order: after.on_order,
  }
}

fn columns(year: Calendar) -> List<Text> {
  csv.column_names<Entry>().filter(name => year.has_seasons() or name is not "date" | "season")
}

// Names are guarded from a spreadsheet, which should still read numbers and dates as such.
fn format_of(column: Str) -> csv.ColumnFormat {
  if column is "supplier" | "item" | "season" { :words } else { :general }
}

pub fn header(year: Calendar) -> Text { "{columns(year).join(",")}\n" }

pub fn write(compared: Comparison, policy: Policy, add: fn([u8]) fails io.Error) {
  (supplier, year) = (compared.supplier, compared.scenario.calendar)
  var run = Run.new(supplier, compared.scenario)
  var writer =
    csv.Writer.for_people(',', columns(year).map(name => format_of(name)), line_ending: :lf)
  writer.use_header(columns(year))
  for day in compared.scenario.days {
    before = run.stocks.map(stock => totals(stock))
    run.play_day(supplier, policy, day)
    for i, item in supplier.items {
      var row = entry(supplier.name, item.name, run.days, before[i], run.stocks[i])
      if year.has_seasons() {
        row.date = year.date_text(run.days)
        row.season = year.seasons[day.season].name
      }

      writer.write_record(row) catch _ { panic("an entry has only text and integers") }
    }

    add(writer.take_text())
  }
}
