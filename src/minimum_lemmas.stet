// Facts that the proof of fill_out uses.
part of minimum

// Cases were added to `wanted`, and each of them sells before any that was left out.
spec fn skips_none(items: [Item], spare: [Spare], wanted: [Count], cases: [Count]) -> Bool {
  spare.size == wanted.size == cases.size == items.size
    and (every i in 0..items.size { cases[i] >= wanted[i] })
    and every i in 0..items.size {
      every j in 0..items.size {
        if cases[i] > wanted[i] { sells_before(items, spare, i, cases[i], j, cases[j] + 1) }
      }
    }
}

// If the first time is less than the third, any other is more than the first or less than the
// third.
proof fn quicker_splits(a: Rate, x: Int, b: Rate, y: Int, c: Rate, z: Int) {
  require sells_quicker(a, x, c, z)
  claim sells_quicker(a, x, b, y) or sells_quicker(b, y, c, z)

  if b.total > 0 and c.total > 0 {
    ratios_chain(z * c.days, c.total, y * b.days, b.total, x * a.days, a.total)
  }
}

proof fn ratios_chain(p: Int, q: Int, r: Int, s: Int, t: Int, u: Int) {
  require q > 0 and s > 0 and u > 0
  claim if p * s <= r * q and r * u <= t * s { p * u <= t * q }
}

proof fn one_item_in_order(items: [Item], spare: [Spare], i: Int, m: Int, n: Int) {
  about sells_before(items, spare, i, m, i, n)

  require 0 <= i < items.size and spare.size == items.size

  claim sells_before(items, spare, i, m, i, n) == (m < n)
}

proof fn one_sells_first(items: [Item], spare: [Spare], i: Int, m: Int, j: Int, n: Int) {
  about sells_before(items, spare, i, m, j, n)

  require 0 <= i < items.size and 0 <= j < items.size and spare.size == items.size and i != j

  claim sells_before(items, spare, i, m, j, n) != sells_before(items, spare, j, n, i, m)
}

proof fn more_takes_longer(a: Rate, x: Int, y: Int) {
  claim sells_quicker(a, x, a, y) == (a.total > 0 and x < y)
}

proof fn order_chains(
  items: [Item],
  spare: [Spare],
  i: Int,
  m: Int,
  j: Int,
  n: Int,
  k: Int,
  p: Int,
) {
  about sells_before(items, spare, i, m, j, n), sells_before(items, spare, j, n, k, p)

  require sells_before(items, spare, i, m, j, n) and sells_before(items, spare, j, n, k, p)

  claim sells_before(items, spare, i, m, k, p)

  (a, x) = (spare[i].rate, spare[i].units + m * items[i].case_size)
  (b, y) = (spare[j].rate, spare[j].units + n * items[j].case_size)
  (c, z) = (spare[k].rate, spare[k].units + p * items[k].case_size)
  more_takes_longer(b, y, x)
  more_takes_longer(c, z, y)
  if sells_quicker(a, x, b, y) { quicker_splits(a, x, c, z, b, y) }
  if sells_quicker(b, y, c, z) { quicker_splits(b, y, a, x, c, z) }
  if sells_quicker(c, z, a, x) { quicker_splits(c, z, b, y, a, x) }
}

proof fn without_last(
  items: [Item],
  spare: [Spare],
  wanted: [Count],
  cases: [Count],
  fewer: [Count],
  last: Int,
) {
  require spare.size == items.size and ends_with(items, spare, wanted, cases, last)
  require fewer.size == cases.size
  require every i in 0..cases.size {
    fewer[i] == cases[i] - if i == last { 1 } else { 0 }
  }

  claim skips_none(items, spare, wanted, fewer)
  claim exact_value(items, fewer)
    == exact_value(items, cases) - items[last].case_size * items[last].unit_cost.units

  one_count_differs(items, cases, fewer, last)
}

proof fn value_grows(items: [Item], low: [Count], high: [Count], j: Int) {
  require low.size == high.size == items.size and 0 <= j < items.size
  require every i in 0..items.size { low[i] <= high[i] }
  claim exact_value(items, high)
    >= exact_value(items, low) + (high[j] - low[j]) * items[j].case_size * items[j].unit_cost.units

  raised = low.with_item_at(j, high[j])
  prove exact_value(items, raised)
      == exact_value(items, low)
        + (high[j] - low[j]) * items[j].case_size * items[j].unit_cost.units by {
    one_count_differs(items, low, raised, j)
  }

  prove every i in 0..items.size {
    raised[i] * items[i].case_size * items[i].unit_cost.units
      <= high[i] * items[i].case_size * items[i].unit_cost.units
  }
}

proof fn one_count_differs(items: [Item], a: [Count], b: [Count], j: Int) {
  require a.size == b.size == items.size and 0 <= j < items.size
  require every i in 0..items.size { i == j or a[i] == b[i] }
  claim exact_value(items, b)
    == exact_value(items, a) + (b[j] - a[j]) * items[j].case_size * items[j].unit_cost.units

  sum_differs_at(
    range_list(0, items.size),
    j,
    i => (a.get(i) else 0) * items[i].case_size * items[i].unit_cost.units,
    i => (b.get(i) else 0) * items[i].case_size * items[i].unit_cost.units,
  )
}
