// Words the results for the buyer.
import printf
import unicode
import ./calendar { Calendar, Season, days_in_year }
import ./catalog { CaseSize, Catalog, Days, Item, Percent, Supplier }
import ./comparison { Comparison }
import ./policy { Kind, Measure, Method, Policy }
import ./service { Service }
import ./trial { Money, Outcome, Trial }

// With fewer orders than this, the start and the end of the run sway its figures.
const fewest_reliable_orders = 10

// An item whose first sale came longer than this after the history's first day may be new.
const latest_first_sale_days = 30

fn money(amount: Money) -> Text { amount.text().with_commas() }

// What a table says of one item.
type Cell = number(Int) | cost(Money) | share(Percent) | untested | no_demand

fn Cell.text(self) -> Text {
  match self {
    :number(number) => number.with_commas()
    :cost(amount) => money(amount)
    :share(share) => "{share}%"
    :untested => "untested"
    :no_demand => "no demand"
  }
}

// It has a cell for each of the supplier's items.
data Column { title: Text, cells: List<Cell> }

// Sets these lines apart from what's above. They may have names from the sheets, so they're
// escaped.
fn note(lines: [Text]) -> Text {
  if lines.is_empty() { return "" }
  "\n{lines.map(line => printf.replace_control_chars(line)).join("\n")}\n"
}

// The first column is aligned left, and the others right.
fn table_of(rows: [List<Text>]) -> Text {
  alignments = List.filled_by(rows[0].size, i => if i == 0 { unicode.Align.left } else { :right })
  unicode.format_table(rows, alignments)
}

fn untested_note(columns: [Column]) -> Text {
  if not columns.any(column => column.cells.has(:untested)) { return "" }
  note([
    "An untested item never sold more than its opening stock. Raise --days to test its levels.",
  ])
}

// A row for each item, and then a note if any of them is untested.
fn item_table(items: [Item], columns: [Column]) -> Text {
  var rows: List<List<Text>> = [["Item"] + columns.map(column => column.title)]
  for i, item in items {
    rows.push([item.name] + columns.map(column => column.cells[i].text()))
  }

  table_of(rows) + untested_note(columns)
}

// `season` is none for the whole run.
fn service_in(outcome: Outcome, season: Size?) -> Service {
  if season is some(s) { outcome.seasons[s] } else { outcome.overall }
}

// This goes by the history, since an item that seldom sells may have no demand in one run.
fn served(outcome: Outcome, item: Item, season: Size?) -> Cell {
  if service_in(outcome, season).share() is some(share) { return :share(share) }
  if item.history.may_sell_in(season) { :untested } else { :no_demand }
}

fn served_column(chosen: Trial, items: [Item], season: Size?) -> Column {
  cells = List.filled_by(items.size, i => served(chosen.outcomes[i], items[i], season))
  Column { title: "Served", cells }
}

// One row for each kind of policy, with the cheapest of that kind that meets the targets.
fn overview(compared: Comparison) -> Text {
  var rows: List<List<Text>> = [["Policy", "Tested", "Orders", "Holding", "Freight", "Total"]]
  for kind in Kind.all {
    trials = compared.trials.filter(tried => tried.policy.method.kind() == kind)
    var row: List<Text> = [kind.title, trials.size.with_commas()]
    if trial.recommend(trials) is some(best) {
      orders = F64(best.orders * days_in_year) / F64(compared.scenario.days.size)
      row.extend([orders.to_fixed(1), money(best.holding), money(best.freight), money(best.cost)])
    } else {
      row.extend(["-", "-", "-", "misses a target"])
    }

    rows.push(row)
  }

  table_of(rows)
}

fn instructions(method: Method, supplier: Supplier, year: Calendar) -> Text {
  rule = match method {
    :reorder_point(_) =>
      "Each evening, order enough lots to bring each item back to its reorder point."
    :periodic(1) => "Each evening, top up each item."
    :periodic(interval) if year.has_seasons() =>
      "Every {interval} days from {year.date_text(1)}, top up each item."
    :periodic(interval) => "Every {interval} days, top up each item."
    :joint(_) => "When any item is below its reorder point, top up every item."
  }

  if supplier.minimum == 0 { return rule }
  minimum = supplier.minimum.text().without_trailing_zeros().with_commas()
  remedy = match method {
    :reorder_point(_) => "wait until more is due"
    :periodic(_) => "skip it until the next time"
    :joint(_) => "add the cases that will sell soonest"
  }

  "{rule}\nIf the order is worth less than {minimum}, {remedy}."
}

fn setting_names(method: Method) -> List<Text> {
  match method {
    :reorder_point(_) => ["Reorder below", "Cases in a lot"]
    :periodic(_) => ["Top up to"]
    :joint(_) => ["Reorder below", "Top up to"]
  }
}

// The number for a shelf label. It's never rounded here, since that level wasn't tested.
fn label(level: Int, step: CaseSize) -> Int {
  require level % step == 0

  // A buyer who leaves out any part case reorders just when the trial did, and tops up by as much.
  claim every position: Int { (position.floor_div(step) < result) == (position < level) }
  claim every position: Int {
    result - position.floor_div(step) == (level - position).ceil_div(step)
  }

  level / step
}

// Levels are counted in steps of this many units.
fn settings(policy: Policy, season: Size, index: Size, step: CaseSize) -> List<Int> {
  claim result.size > 0 and result[0] * step == policy.level(season, index)
  claim if policy.method is :joint(_) {
    result.size == 2 and result[1] * step == policy.top_up(season, index) and result[0] <= result[1]
  }

  level = policy.levels[season][index]
  match policy.method {
    :reorder_point(lots) => [label(level, step), lots[season][index]]
    :periodic(_) => [label(level, step)]
    :joint(gaps) => [label(level, step), label(level + gaps[season][index], step)]
  }
}

fn setting_columns(policy: Policy, items: [Item], season: Size, measure: Measure) -> List<Column> {
  names = setting_names(policy.method)
  rows = List.filled_by(items.size, i => settings(policy, season, i, measure.step(items[i])))
  List.filled_by(names.size, n => Column {
    title: names[n],
    cells: rows.map(row => Cell.number(row[n])),
  })
}

fn season_start(season: Season) -> Text {
  "{printf.replace_control_chars(season.name)} starts on {calendar.month_day_text(season.starts)}."
}

// What follows a season's table.
fn stand_in_note(items: [Item], year: Calendar, season: Size) -> Text {
  name = year.seasons[season].name
  note(items.filter_map(item => {
    if item.history.has_day_in(season) { return none }
    "{item.name} has no history in {name}, so its other days stand in."
  }))
}

fn season_details(
  chosen: Trial,
  supplier: Supplier,
  year: Calendar,
  season: Size,
  measure: Measure,
) -> Text {
  items = supplier.items
  columns =
    setting_columns(chosen.policy, items, season, measure) + [served_column(chosen, items, season)]
  lead = supplier.lead_days.with_noun("day", "days")
  "{season_start(year.seasons[season])} Change to these levels {lead} before.\n\n"
    + "{item_table(items, columns)}{stand_in_note(items, year, season)}"
}

// If there are seasons, the levels go in their tables, and not in this one.
fn run_details(chosen: Trial, items: [Item], year: Calendar, measure: Measure) -> Text {
  var columns: List<Column> = [
    Column { title: "Case", cells: items.map(item => Cell.number(item.case_size)) },
  ]
  if not year.has_seasons() {
    columns.extend(setting_columns(chosen.policy, items, 0, measure))
  }

  columns.extend([
    served_column(chosen, items, none),
    Column { title: "Target", cells: chosen.outcomes.map(outcome => Cell.share(outcome.target)) },
    Column { title: "Holding", cells: chosen.outcomes.map(outcome => Cell.cost(outcome.holding)) },
    Column { title: "Freight", cells: chosen.freight_shares(items).map(share => Cell.cost(share)) },
  ])

  item_table(items, columns)
}

fn few_orders_note(orders: Int) -> Text {
  if orders >= fewest_reliable_orders { return "" }
  note(["This rests on just {orders.with_noun("order", "orders")}. Raise --days to be surer."])
}

// How to follow the recommended policy, and what it earned.
fn advice(chosen: Trial, supplier: Supplier, year: Calendar, measure: Measure) -> Text {
  var text = "{instructions(chosen.policy.method, supplier, year)}\n\n"
  text.add(run_details(chosen, supplier.items, year, measure))
  for season in 0..year.seasons.size {
    text.add("\n{season_details(chosen, supplier, year, season, measure)}")
  }

  text + few_orders_note(chosen.orders)
}

// Says how close each item came, in whichever trial served it best. An item has the same demand and
// opening stock in every trial, so the most units is the best share.
fn best_served(compared: Comparison, season: Size?) -> Text {
  items = compared.supplier.items
  best = List.filled_by(items.size, i => {
    closest = compared.trials.max_by(tried => service_in(tried.outcomes[i], season).from_shelf)
      else panic("every kind of policy is tried")
    served(closest.outcomes[i], items[i], season)
  })

  item_table(items, [
    Column { title: "Best served", cells: best },
    Column { title: "Target", cells: items.map(item => Cell.share(item.target)) },
  ])
}

fn shortfalls(compared: Comparison) -> Text {
  year = compared.scenario.calendar
  var text = best_served(compared, none)
  for i, season in year.seasons {
    text.add("\n{season_start(season)}\n\n")
    text.add(best_served(compared, i))
    text.add(stand_in_note(compared.supplier.items, year, i))
  }

  text
}

// What ends a supplier's section.
fn new_item_note(items: [Item], year: Calendar) -> Text {
  note(items.filter_map(item => {
    if item.has_on_sale_from { return none }
    age = try item.history.first_sale()
    if item.history.days - 1 - age <= latest_first_sale_days { return none }
    "{item.name} first sold on {year.date_text(-age)}. "
      + "If it's new, give it an on_sale_from, or its levels will be too low."
  }))
}

pub fn section(compared: Comparison) -> Text {
  (supplier, year) = (compared.supplier, compared.scenario.calendar)
  verdict = if compared.recommended is some(chosen) {
    title = chosen.policy.method.kind().title
    "Recommended: {title}\n{advice(chosen, supplier, year, compared.measure)}"
  } else {
    "Nothing is recommended, since no tested policy meets every target.\n\n{shortfalls(compared)}"
  }

  "== {printf.replace_control_chars(supplier.name)} ==\n\n{overview(compared)}\n{verdict}"
    + new_item_note(supplier.items, year)
}

pub fn heading(found: Catalog, length: Days, seed: Int, measure: Measure) -> Text {
  (year, on_record) = (found.calendar, found.days_on_record)
  dates = "{year.date_text(1 - on_record)} to {year.date_text(0)}"
  (counted_in, rounding) = match measure {
    :units => ("units", "Round up to whole cases")
    :cases => ("full cases", "Leave out any part case")
  }

  """
    Sales history: {dates} ({on_record.with_noun("day", "days")})
    Simulated: {length.with_noun("day", "days")}, with seed {seed}
    Orders and costs are for an average year. Stock levels are in {counted_in}, and
    count what's on hand and on order, less back orders. {rounding}.

    """
}

// `costs` has the recommended policy's cost for each supplier, if there is one.
pub fn footing(costs: [Money?]) -> Text {
  var total = Money(0), unserved = 0
  for cost in costs {
    if cost is some(known) { total = trial.add(total, known) } else { unserved += 1 }
  }

  if unserved > 0 {
    return "No policy is recommended for {unserved.with_noun("supplier", "suppliers")}.\n"
  }

  "Holding and freight come to {money(total)} a year.\n"
}
