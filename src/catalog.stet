// What the buyer lists: suppliers, and the items that each one sells.
import big
import ./calendar { Calendar }

// These ranges are far beyond any real shop's. They keep a simulation's arithmetic exact.
pub type Units = Int where 0 <= it <= 1_000_000_000
pub type CaseSize = Int where 1 <= it <= 1_000_000_000
pub type Days = Int where 1 <= it <= 100_000
pub type Delay = Int where 0 <= it <= 100_000
pub type Amount = Decimal(4)
pub type Price = Amount where 0 <= it <= 1_000_000_000
pub type UnitCost = Amount where 0 < it <= 1_000_000_000
pub type Percent = Decimal(2)
type Share = Percent where 0 <= it <= 100

// A buyer who gives 0.95 or 1 almost surely means 95 or 100.
pub type Target = Share where it == 0 or it > 1

pub type Positive = Int where it >= 1
type Total = Int where it >= 0
pub type Delays = List<Delay> where it.size > 0

// What becomes of demand that the shelf can't serve.
pub type Shortage = backorder | lost

// An average rate of sales, which is `total` units in this many days.
pub data Rate { total: Total, days: Positive }

pub fn Rate.mean(self) -> F64 { F64(@total) / F64(@days) }

// The average sales over this many days, rounded up to a whole unit.
pub fn Rate.sales_over(self, days: Positive) -> Int {
  Int((i128(@total) * days + @days - 1) / @days)
}

// Each season's rate times its days, added up and then rounded up to a whole unit. A float could
// round a whole number up, and twelve rates' common divisor may not fit in an i128.
fn sales_in_year(year: Calendar, rate_in: fn(Size) -> Rate) -> Total {
  var units = big.Integer.from_int(0), divisor = big.Integer.from_int(1)
  for season in 0..year.season_count() {
    rate = rate_in(season)
    added = divisor.mul_int(rate.total).mul_int(year.season_length(season))
    units = units.mul_int(rate.days).add(added)
    divisor = divisor.mul_int(rate.days)
  }

  units.div_rounded(divisor, :ceiling)?.to_int() else panic("it's at most a billion a day")
}

// An item's daily sales. A day is known by its age, which is 0 for the last day on record.
pub type History {
  pub readonly days: Positive,
  pub readonly year_of_sales: Total,  // each season's rate times its days, rounded up
  by_age: Map<Int, Units>,
  total: Total,
  by_season: Map<Int, Rate>,  // for each listed season in which it has a day
}

pub fn History.new(days: Positive, take by_age: Map<Int, Units>, year: Calendar) -> History {
  require every age, _ in by_age { 0 <= age < days }

  var by_season = Map<Int, Rate>()
  for season in 0..year.seasons.size {
    ages = year.ages_in(season, days)
    if ages.is_empty() { continue }
    by_season[season] = Rate { total: ages.sum(age => by_age.get(age) else 0), days: ages.size }
  }

  total = by_age.values().sum()
  year_of_sales = sales_in_year(year, season => by_season.get(season) else Rate { total, days })
  History { days, year_of_sales, by_age, total, by_season }
}

// Nothing was sold on a day that has no entry.
pub fn History.sold(self, age: Int) -> Units { @by_age.get(age) else 0 }

// The age of the oldest day with a sale. A row of 0 units isn't one.
pub fn History.first_sale(self) -> Int? {
  claim if result is some(first) { @sold(first) > 0 }
  claim every age: Int {
    if @sold(age) > 0 { result is some(first) and age <= first }
  }

  @by_age.keys().filter(age => @sold(age) > 0).max()
}

pub fn History.has_day_in(self, season: Int) -> Bool { @by_season.has(season) }

// If the item has no day in this season, all of its days stand in.
pub fn History.rate(self, season: Int) -> Rate {
  @by_season.get(season) else Rate { total: @total, days: @days }
}

// Whether there's a sale on any of the days that this season's demand is drawn from, or on any day
// at all if `season` is none.
pub fn History.may_sell_in(self, season: Size?) -> Bool {
  if season is some(s) { @rate(s).total > 0 } else { @total > 0 }
}

pub data Item {
  name: Text,
  case_size: CaseSize,
  unit_cost: UnitCost,
  holding_cost: Price,  // of one unit for a year
  shortage: Shortage,
  target: Target,  // the share of demand to serve from the shelf
  history: History,
  opening_stock: Units? = none,
  has_on_sale_from: Bool = false,  // if not, its history has every day on record
}

// Suppliers share neither freight nor minimums, so each one is tested by itself.
pub data Supplier {
  name: Text,
  minimum: Price,  // the least value of goods in one order
  freight: Price,  // for one order, however many items it has
  lead_days: Days,
  delays: Delays,  // how many days late its past deliveries were
  items: List<Item>,
}

pub fn Supplier.longest_wait(self) -> Positive {
  claim every delay in @delays { @lead_days + delay <= result }

  @lead_days + (@delays.max() else panic("there's at least one delay"))
}

// Returns a list for each season, with an entry for each item that's made from its rate there.
pub fn Supplier.map_seasons<T: Plain>(
  self,
  year: Calendar,
  make: fn(Item, Rate) -> T,
) -> List<List<T>> {
  List.filled_by(
    year.season_count(),
    season => @items.map(item => make(item, item.history.rate(season))),
  )
}

// All that the sheets say. Every supplier here has an item, and the sales history ends on the
// calendar's day 0.
pub data Catalog { suppliers: List<Supplier>, days_on_record: Positive, calendar: Calendar }
