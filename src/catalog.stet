// What the buyer lists: suppliers, and the items that each one sells.

// These ranges are far beyond any real shop's. They keep a simulation's arithmetic exact.
pub type Units = Int where 0 <= it <= 1_000_000_000
pub type CaseSize = Int where 1 <= it <= 1_000_000_000
pub type Days = Int where 1 <= it <= 100_000
pub type Delay = Int where 0 <= it <= 100_000
pub type Amount = Decimal(4)
pub type Price = Amount where 0 <= it <= 1_000_000_000
pub type UnitCost = Amount where 0 < it <= 1_000_000_000
pub type Percent = Decimal(2)
type Share = Percent where 0 <= it <= 100

// A buyer who gives 0.95 or 1 almost surely means 95 or 100.
pub type Target = Share where it == 0 or it > 1

pub type Positive = Int where it >= 1
type Total = Int where it >= 0
pub type Delays = List<Delay> where it.size > 0

// What becomes of demand that the shelf can't serve.
pub type Shortage = backorder | lost

// An item's daily sales. A day is known by its age, which is 0 for the last day on record.
pub type History {
  pub readonly days: Positive,
  by_age: Map<Int, Units>,
  pub readonly total: Total,
  pub readonly mean: F64,
}

pub fn History.new(days: Positive, take by_age: Map<Int, Units>) -> History {
  require every age, _ in by_age { 0 <= age < days }

  total = by_age.values().sum()
  History { days, by_age, total, mean: F64(total) / F64(days) }
}

// Nothing was sold on a day that has no entry.
pub fn History.sold(self, age: Int) -> Units { @by_age.get(age) else 0 }

// The average sales over this many days, rounded up to a whole unit.
pub fn History.sales_over(self, days: Positive) -> Int {
  Int((i128(@total) * days + @days - 1) / @days)
}

pub data Item {
  name: Text,
  case_size: CaseSize,
  unit_cost: UnitCost,
  holding_cost: Price,  // of one unit for a year
  shortage: Shortage,
  target: Target,  // the share of demand to serve from the shelf
  history: History,
  opening_stock: Units? = none,
}

// Suppliers share neither freight nor minimums, so each one is tested by itself.
pub data Supplier {
  name: Text,
  minimum: Price,  // the least value of goods in one order
  freight: Price,  // for one order, however many items it has
  lead_days: Days,
  delays: Delays,  // how many days late its past deliveries were
  items: List<Item>,
}

pub fn Supplier.longest_wait(self) -> Positive {
  claim every delay in @delays { @lead_days + delay <= result }

  @lead_days + (@delays.max() else panic("there's at least one delay"))
}
