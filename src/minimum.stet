// Values an order, and fills it out to the supplier's minimum. Every list here has one entry for
// each of the supplier's items. An item's `spare` is how far its position is above its level.
import ./catalog { History, Item, Positive, Supplier }
import ./stock { Count }

// Values are in ten-thousandths, like a Price's units.
pub spec fn exact_value(items: [Item], cases: [Count]) -> Int {
  range_list(0, items.size)
    .sum(i => (cases.get(i) else 0) * items[i].case_size * items[i].unit_cost.units)
}

fn case_value(item: Item) -> i128 { i128(item.case_size) * item.unit_cost.units }

pub fn order_value(items: [Item], cases: [Count]) -> i128 {
  require cases.size == items.size
  claim result == exact_value(items, cases)

  var value: i128 = 0
  for i, item in items { value += case_value(item) * cases[i] }
  value
}

// Whether `a_units` of one item take less time to sell than `b_units` of another, at their average
// rates. It's worked out in whole numbers, so that rounding can't decide a tie.
fn is_quicker(a: History, a_units: Int, b: History, b_units: Int) -> Bool {
  if a.total == 0 or b.total == 0 { return a.total > 0 }
  i128(a_units) * a.days * b.total < i128(b_units) * b.days * a.total
}

// Whether the order's `m`th case of item `i` would be sold before its `n`th case of item `j`.
fn comes_first(items: [Item], spare: [Int], i: Size, m: Int, j: Size, n: Int) -> Bool {
  require i != j

  (a, a_units) = (items[i].history, spare[i] + m * items[i].case_size)
  (b, b_units) = (items[j].history, spare[j] + n * items[j].case_size)
  if i < j { not is_quicker(b, b_units, a, a_units) } else { is_quicker(a, a_units, b, b_units) }
}

// Returns the item whose next case would be sold first.
fn next_to_sell(items: [Item], spare: [Int], cases: [Count]) -> Size {
  var first: Size = 0
  for i in 1..items.size {
    if comes_first(items, spare, i, cases[i] + 1, first, cases[first] + 1) { first = i }
  }

  first
}

// Counts the cases of item `i` that would be sold before the `n`th case of item `j`, by halving the
// range from `fewest` to `most`.
fn count_before(
  items: [Item],
  spare: [Int],
  i: Size,
  fewest: Count,
  most: Count,
  j: Size,
  n: Int,
) -> Count {
  var low = fewest, high = most
  while low < high {
    middle = high - (high - low) / 2
    if comes_first(items, spare, i, middle, j, n) { low = middle } else { high = middle - 1 }
  }

  low
}

// Returns the order that has the `n`th case of item `j`, and every case that would be sold before
// it. That order is known to lie between `low` and `high`.
fn order_through(
  items: [Item],
  spare: [Int],
  low: [Count],
  high: [Count],
  j: Size,
  n: Count,
) -> List<Count> {
  List.filled_by(items.size, i => if i == j {
    n
  } else {
    count_before(items, spare, i, low[i], high[i], j, n)
  })
}

// Adds cases in the order that they'd be sold, until one item's alone are worth the `gap`.
fn overfilled(items: [Item], spare: [Int], cases: [Count], gap: Positive) -> List<Count> {
  limits = List.filled_by(items.size, i => Count(cases[i] + Int((gap - 1) / case_value(items[i]))))
  last = next_to_sell(items, spare, limits)
  order_through(items, spare, cases, limits, last, limits[last] + 1)
}

// Returns the item whose counts are furthest apart.
fn widest(low: [Count], high: [Count]) -> Size {
  var found: Size = 0
  for i in 1..low.size {
    if high[i] - low[i] > high[found] - low[found] { found = i }
  }

  found
}

// Adds the case that would be sold soonest, again and again, until the order meets the minimum.
// That may be billions of cases, so it searches for the last one, between an order that's too small
// and one that's enough.
pub fn fill_out(supplier: Supplier, spare: [Int], edit cases: List<Count>) {
  require cases.size == supplier.items.size and cases.size > 0
  claim cases.size == old cases.size
  claim exact_value(supplier.items, cases) >= supplier.minimum.units
  claim every i in 0..cases.size { cases[i] >= (old cases)[i] }
  claim if exact_value(supplier.items, old cases) >= supplier.minimum.units { cases == old cases }

  (items, minimum) = (supplier.items, supplier.minimum.units)
  gap = minimum - order_value(items, cases)
  if gap <= 0 { return }

  var enough = overfilled(items, spare, cases, Int(gap))
  loop {
    last = widest(cases, enough)
    count = enough[last] - (enough[last] - cases[last]) / 2
    tried = order_through(items, spare, cases, enough, last, count)
    excess = order_value(items, tried) - minimum
    if excess >= case_value(items[last]) {
      enough = tried
      enough[last] -= 1
    } else {
      cases = tried
      if excess >= 0 { return }
    }
  }
}
