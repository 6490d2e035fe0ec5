// The rules for what to order from a supplier each evening. Every list here has one entry for each
// of the supplier's items. A position is an item's stock on hand and on order, less back orders.
import ./catalog { Item, Positive, Supplier }
import ./stock { Count }

pub type Method =
  // An item that's below its level is ordered in lots of a fixed number of cases.
  | reorder_point(lots: List<Positive>)
  // Every so many days, each item is topped up to its level.
  | periodic(interval: Positive)
  // When any item is below its level, every item is topped up to its level plus its span, and then
  // the order is filled out to the supplier's minimum.
  | joint(spans: List<Count>)

pub table Kind  | title: Str {
  reorder_point | "Fixed reorder point"
  periodic      | "Periodic top-up"
  joint         | "Joint order"
}

pub fn Method.kind(self) -> Kind {
  match self {
    :reorder_point(_) => :reorder_point
    :periodic(_) => :periodic
    :joint(_) => :joint
  }
}

pub data Policy { method: Method, levels: List<Count> }

// Values are in ten-thousandths, like a Price's units.
pub spec fn exact_value(items: [Item], cases: [Count]) -> Int {
  range_list(0, items.size)
    .sum(i => (cases.get(i) else 0) * items[i].case_size * items[i].unit_cost.units)
}

fn case_value(item: Item) -> i128 { i128(item.case_size) * item.unit_cost.units }

fn order_value(items: [Item], cases: [Count]) -> i128 {
  require cases.size == items.size
  claim result == exact_value(items, cases)

  var value: i128 = 0
  for i, item in items { value += case_value(item) * cases[i] }
  value
}

// Returns the fewest packs of this size that bring the position up to the goal.
fn packs_to_reach(goal: Int, position: Int, pack_size: Positive) -> Count {
  claim position + result * pack_size >= goal
  claim result == 0 or position + (result - 1) * pack_size < goal

  if position >= goal { 0 } else { (goal - position).ceil_div(pack_size) }
}

fn Policy.cases_wanted(self, index: Size, item: Item, position: Int) -> Count {
  level = @levels[index]
  match @method {
    :reorder_point(lots) =>
      packs_to_reach(level, position, lots[index] * item.case_size) * lots[index]
    :periodic(_) => packs_to_reach(level, position, item.case_size)
    :joint(spans) => packs_to_reach(level + spans[index], position, item.case_size)
  }
}

// How many days it would take to sell this many units. It's forever for an item that never sells.
fn days_to_sell(item: Item, units: Int) -> F64 {
  if item.history.mean > 0.0 { F64(units) / item.history.mean } else { F64.infinity() }
}

const picks_before_doubling = 32

// Adds cases until the order meets the minimum, each time of the item whose next case would be sold
// soonest. `spare` is how far each item's position is above its level.
fn fill_out(supplier: Supplier, spare: [Int], edit cases: List<Count>) {
  require cases.size == supplier.items.size and cases.size > 0
  claim cases.size == old cases.size
  claim exact_value(supplier.items, cases) >= supplier.minimum.units
  claim every i in 0..cases.size { cases[i] >= (old cases)[i] }
  claim if exact_value(supplier.items, old cases) >= supplier.minimum.units { cases == old cases }

  items = supplier.items
  daily_value = items.sum(item => item.history.mean * F64(item.unit_cost.units))
  var picks = List.filled(items.size, 0)
  loop {
    gap = supplier.minimum.units - order_value(items, cases)
    if gap <= 0 { return }

    next = List
        .filled_by(
          items.size,
          i => days_to_sell(items[i], spare[i] + (cases[i] + 1) * items[i].case_size),
        )
        .find_min_by(days => days)
      else panic("there's at least one item")

    // The item takes its whole share of the gap at once, since that may be thousands of cases.
    item = items[next]
    days_of_gap = if daily_value > 0.0 { F64(gap) / daily_value } else { 0.0 }
    share = (days_of_gap * item.history.mean / F64(item.case_size)).to_int()
      else panic("a share is no more than the gap")

    // A very cheap item's share is tiny, so the steps also grow for one that's picked again and
    // again.
    step = max(share, 1 << (picks[next] / picks_before_doubling))
    to_close_gap = Int((gap + case_value(item) - 1) / case_value(item))
    picks[next] += 1
    cases[next] += min(step, to_close_gap)
  }
}

// Days are counted from 0.
fn Policy.is_review_day(self, day: Size) -> Bool {
  if @method is :periodic(interval) { day % interval == 0 } else { true }
}

// Returns the cases to order this evening, or none if there's no order.
pub fn Policy.order(self, supplier: Supplier, day: Size, positions: [Int]) -> List<Count>? {
  require positions.size == supplier.items.size and @levels.size == positions.size
  spec items = supplier.items

  claim if result is some(cases) {
    cases.size == items.size and exact_value(items, cases) >= supplier.minimum.units
  }

  // An order brings every item up to its level.
  claim if result is some(cases) {
    every i in 0..items.size { positions[i] + cases[i] * items[i].case_size >= @levels[i] }
  }

  // What's on its way isn't ordered again.
  spec is_covered = every i in 0..items.size { positions[i] >= @levels[i] }
  claim if is_covered { result is none }
  claim if @method is not :joint(_) and result is some(cases) {
    every i in 0..items.size { cases[i] == 0 or positions[i] < @levels[i] }
  }

  // A joint order never waits for the minimum.
  claim if @method is :joint(_) and not is_covered { result is not none }

  if not @is_review_day(day) { return none }
  if not (any i in 0..positions.size { positions[i] < @levels[i] }) { return none }

  var cases = List.filled_by(positions.size, i => @cases_wanted(i, supplier.items[i], positions[i]))
  if order_value(supplier.items, cases) < supplier.minimum.units {
    if @method is not :joint(_) { return none }
    fill_out(supplier, List.filled_by(positions.size, i => positions[i] - @levels[i]), edit cases)
  }

  cases
}
