// Values an order, and fills it out to the supplier's minimum. Every list here has one entry for
// each of the supplier's items.
import ./catalog { Item, Positive, Rate, Supplier }
import ./stock { Count }

part minimum_lemmas

// How far an item's position is above its level, and how fast it sells, in the season being
// ordered for.
pub data Spare { units: Int, rate: Rate }

// Values are in ten-thousandths, like a Price's units.
pub spec fn exact_value(items: [Item], cases: [Int]) -> Int {
  range_list(0, items.size)
    .sum(i => (cases.get(i) else 0) * items[i].case_size * items[i].unit_cost.units)
}

fn case_value(item: Item) -> i128 { i128(item.case_size) * item.unit_cost.units }

pub fn order_value(items: [Item], cases: [Count]) -> i128 {
  require cases.size == items.size
  claim result == exact_value(items, cases)

  var value: i128 = 0
  for i, item in items { value += case_value(item) * cases[i] }
  value
}

// Whether `a_units` of one item take less time to sell than `b_units` of another, at their average
// rates. An item that never sells takes forever.
spec fn sells_quicker(a: Rate, a_units: Int, b: Rate, b_units: Int) -> Bool {
  a.total > 0 and (b.total == 0 or a_units * a.days * b.total < b_units * b.days * a.total)
}

// Whether the order's `m`th case of item `i` would be sold before its `n`th case of item `j`. A tie
// goes to the item that's listed first.
spec fn sells_before(items: [Item], spare: [Spare], i: Int, m: Int, j: Int, n: Int) -> Bool {
  opaque
  if not (0 <= i < items.size and 0 <= j < items.size and spare.size == items.size) { return false }
  if i == j { return m < n }

  (a, a_units) = (spare[i].rate, spare[i].units + m * items[i].case_size)
  (b, b_units) = (spare[j].rate, spare[j].units + n * items[j].case_size)
  sells_quicker(a, a_units, b, b_units) or (i < j and not sells_quicker(b, b_units, a, a_units))
}

// Cases were added to `wanted`, ending with one of item `last`. The others that were added sell
// before that one, and all that were left out sell after it.
spec fn ends_with(items: [Item], spare: [Spare], wanted: [Int], cases: [Int], last: Int) -> Bool {
  wanted.size == cases.size == items.size
    and 0 <= last < items.size
    and cases[last] > wanted[last]
    and every i in 0..items.size {
      cases[i] >= wanted[i]
        and sells_before(items, spare, last, cases[last], i, cases[i] + 1)
        and if i != last and cases[i] > wanted[i] {
          sells_before(items, spare, i, cases[i], last, cases[last])
        }
    }
}

// The soonest-selling cases were added to `wanted`, and the order meets the minimum, but wouldn't
// without the last of them.
pub spec fn is_filled_out(supplier: Supplier, spare: [Spare], wanted: [Int], cases: [Int]) -> Bool {
  items = supplier.items
  excess = exact_value(items, cases) - supplier.minimum.units
  any last in 0..items.size {
    ends_with(items, spare, wanted, cases, last)
      and 0 <= excess < items[last].case_size * items[last].unit_cost.units
  }
}

// This is worked out in whole numbers, so that rounding can't decide a tie.
fn is_quicker(a: Rate, a_units: Int, b: Rate, b_units: Int) -> Bool {
  claim result == sells_quicker(a, a_units, b, b_units)

  if a.total == 0 or b.total == 0 { return a.total > 0 }
  i128(a_units) * a.days * b.total < i128(b_units) * b.days * a.total
}

fn comes_first(items: [Item], spare: [Spare], i: Size, m: Int, j: Size, n: Int) -> Bool {
  proved require i != j and spare.size == items.size
  claim result == sells_before(items, spare, i, m, j, n)

  (a, a_units) = (spare[i].rate, spare[i].units + m * items[i].case_size)
  (b, b_units) = (spare[j].rate, spare[j].units + n * items[j].case_size)
  if i < j { not is_quicker(b, b_units, a, a_units) } else { is_quicker(a, a_units, b, b_units) }
}

// Returns the item whose next case would be sold first.
fn next_to_sell(items: [Item], spare: [Spare], cases: [Count]) -> Size {
  proved require spare.size == cases.size == items.size and items.size > 0
  claim result < items.size
  claim every i in 0..items.size {
    i == result or sells_before(items, spare, result, cases[result] + 1, i, cases[i] + 1)
  }

  var first: Size = 0
  for i in 1..items.size {
    if comes_first(items, spare, i, cases[i] + 1, first, cases[first] + 1) { first = i }
  }

  first
}

// Counts the cases of item `i` that would be sold before the `n`th case of item `j`, by halving the
// range from `fewest` to `most`.
fn count_before(
  items: [Item],
  spare: [Spare],
  i: Size,
  fewest: Count,
  most: Count,
  j: Size,
  n: Int,
) -> Count {
  proved require i != j and spare.size == items.size and fewest <= most
  claim fewest <= result <= most
  claim result == fewest or sells_before(items, spare, i, result, j, n)
  claim result == most or not sells_before(items, spare, i, result + 1, j, n)

  var low = fewest, high = most
  while low < high {
    middle = high - (high - low) / 2
    if comes_first(items, spare, i, middle, j, n) { low = middle } else { high = middle - 1 }
  }

  low
}

// Returns the order that has the `n`th case of item `j`, and every case that would be sold before
// it. That order is known to lie between `low` and `high`.
fn order_through(
  items: [Item],
  spare: [Spare],
  low: [Count],
  high: [Count],
  j: Size,
  n: Count,
) -> List<Count> {
  proved require spare.size == low.size == high.size == items.size and j < items.size
  proved require every i in 0..items.size { low[i] <= high[i] }
  claim result.size == items.size and result[j] == n
  claim every i in 0..items.size {
    if i != j {
      low[i] <= result[i] <= high[i]
        and (result[i] == low[i] or sells_before(items, spare, i, result[i], j, n))
        and (result[i] == high[i] or not sells_before(items, spare, i, result[i] + 1, j, n))
    }
  }

  List.filled_by(items.size, i => if i == j {
    n
  } else {
    count_before(items, spare, i, low[i], high[i], j, n)
  })
}

// Adds cases in the order that they'd be sold, until one item's alone are worth the `gap`.
fn overfilled(items: [Item], spare: [Spare], cases: [Count], gap: Positive) -> List<Count> {
  proved require spare.size == cases.size == items.size and items.size > 0
  claim skips_none(items, spare, cases, result)
  claim exact_value(items, result) >= exact_value(items, cases) + gap

  limits = List.filled_by(items.size, i => Count(cases[i] + Int((gap - 1) / case_value(items[i]))))
  last = next_to_sell(items, spare, limits)
  enough = order_through(items, spare, cases, limits, last, limits[last] + 1)
  proof value_grows(items, cases, enough, last)
  enough
}

// Returns the item and the case to try next, between two orders. Of the items whose counts are
// furthest apart, it's the one whose middle case sells in the middle. So each try narrows the range
// of at least half of those items, wherever they're listed.
fn middle_case(items: [Item], spare: [Spare], low: [Count], high: [Count]) -> (Size, Count) {
  proved require spare.size == low.size == high.size == items.size
  proved require any i in 0..items.size { low[i] < high[i] }
  claim result.0 < items.size and low[result.0] < result.1 <= high[result.0]

  var width = 0, widest = List<Size>()
  for i in 0..items.size {
    invariant every k in 0..i { high[k] - low[k] <= width }
    invariant every k in widest { k < items.size and high[k] - low[k] == width }

    if high[i] - low[i] > width {
      width = high[i] - low[i]
      widest.clear()
    }

    if high[i] - low[i] == width { widest.push(i) }
  }

  half = width / 2
  widest.sort_with(
    (i, j) => i != j and comes_first(items, spare, i, high[i] - half, j, high[j] - half)
  )
  middle = widest[widest.size / 2]
  (middle, high[middle] - half)
}

// Adds the case that would be sold soonest, again and again, until the order meets the minimum.
// That may be billions of cases, so it searches for the last one, between an order that's too small
// and one that's enough.
pub fn fill_out(supplier: Supplier, spare: [Spare], edit cases: List<Count>) {
  require cases.size == supplier.items.size and cases.size > 0
  proved require spare.size == cases.size
  claim terminates
  claim cases.size == old cases.size
  claim exact_value(supplier.items, cases) >= supplier.minimum.units
  claim every i in 0..cases.size { cases[i] >= (old cases)[i] }
  claim if exact_value(supplier.items, old cases) >= supplier.minimum.units { cases == old cases }
  claim if exact_value(supplier.items, old cases) < supplier.minimum.units {
    is_filled_out(supplier, spare, old cases, cases)
  }

  (items, minimum) = (supplier.items, supplier.minimum.units)
  gap = minimum - order_value(items, cases)
  if gap <= 0 { return }

  spec wanted = cases
  var enough = overfilled(items, spare, cases, Int(gap))
  loop {
    invariant skips_none(items, spare, wanted, cases) and skips_none(items, spare, wanted, enough)
    invariant every i in 0..items.size { cases[i] <= enough[i] }
    invariant exact_value(items, cases) < minimum <= exact_value(items, enough)
    decreases exact_value(items, enough) - exact_value(items, cases)

    prove cases != enough
    (last, count) = middle_case(items, spare, cases, enough)
    tried = order_through(items, spare, cases, enough, last, count)
    prove ends_with(items, spare, wanted, tried, last)

    proof value_grows(items, cases, tried, last)
    proof value_grows(items, tried, enough, last)
    excess = order_value(items, tried) - minimum
    if excess >= case_value(items[last]) {
      spec whole = tried
      enough = tried
      enough[last] -= 1
      proof without_last(items, spare, wanted, whole, enough, last)
    } else {
      cases = tried
      if excess >= 0 { return }
    }
  }
}
