import ./samples { item, seasons, supplier }

// Both items come in cases of 6, and a case is worth 6.
fn pair(minimum: u16) -> Supplier {
  Supplier { ..supplier([item([2]), item([1])]), minimum: catalog.Amount(minimum) }
}

test "a reorder point orders whole lots, of just the items that are below it" {
  policy = Policy { method: :reorder_point([[2, 3]]), levels: [[10, 10]] }
  expect policy.order(pair(0), 0, [10, 10], season: 0) is none
  expect policy.order(pair(0), 0, [9, 10], season: 0) == [2, 0]
  expect policy.order(pair(0), 0, [-2, 9], season: 0) == [2, 3]
  expect policy.order(pair(0), 0, [-3, 10], season: 0) == [4, 0]
}

test "a periodic top-up waits for its day, and rounds up to whole cases" {
  policy = Policy { method: :periodic(7), levels: [[20, 10]] }
  expect policy.order(pair(0), 6, [0, 0], season: 0) is none
  expect policy.order(pair(0), 7, [8, 3], season: 0) == [2, 2]
  expect policy.order(pair(0), 7, [7, 10], season: 0) == [3, 0]
  expect policy.order(pair(0), 14, [20, 10], season: 0) is none
}

test "an order that's under the minimum waits until more is due" {
  policy = Policy { method: each(:reorder_point([[1, 1]]), :periodic(1)), levels: [[10, 10]] }
  expect policy.order(pair(12), 0, [9, 10], season: 0) is none
  expect policy.order(pair(12), 0, [9, 9], season: 0) == [1, 1]
  expect policy.order(pair(13), 0, [9, 9], season: 0) is none
}

test "when one item is due, a joint order tops up the others too" {
  policy = Policy { method: :joint([[14, 7]]), levels: [[10, 10]] }
  expect policy.order(pair(0), 0, [10, 10], season: 0) is none
  expect policy.order(pair(0), 0, [9, 12], season: 0) == [3, 1]
  expect policy.order(pair(0), 0, [9, 17], season: 0) == [3, 0]
}

test "a joint order is filled out with the cases that will be sold soonest" {
  policy = Policy { method: :joint([[0, 0]]), levels: [[10, 10]] }
  expect policy.order(pair(36), 0, [9, 10], season: 0) == [4, 2]
  expect policy.order(pair(36), 0, [9, 500], season: 0) == [6, 0]
}

test "filling out goes by the levels and rates of the season that's ordered for" {
  year = seasons([101, 701])
  acme = Supplier { ..supplier([item([1, 2], year), item([5, 1], year)]), minimum: 36 }
  policy = Policy { method: :joint([[0, 0], [0, 0]]), levels: [[10, 10], [10, 70]] }
  expect policy.order(acme, 0, [9, 10], season: 0) == [4, 2]
  expect policy.order(acme, 0, [9, 70], season: 1) == [1, 5]
}

test "an item that never sells isn't used to fill out an order" {
  acme = Supplier { ..supplier([item([0]), item([1])]), minimum: 60 }
  expect Policy { method: :joint([[0, 0]]), levels: [[0, 1]] }.order(acme, 0, [0, 0], season: 0)
    == [0, 10]
}

test "a huge minimum is filled out quickly with tiny cases" {
  pin = Item { ..item([3]), case_size: 1, unit_cost: 0.0001 }
  acme = Supplier { ..supplier([pin, pin]), minimum: 1_000_000_000 }
  cases = Policy { method: :joint([[0, 0]]), levels: [[1, 1]] }.order(acme, 0, [0, 0], season: 0)
    else panic("it's due")
  expect cases.sum() == 10_000_000_000_000
  expect (cases[0] - cases[1]).abs() <= 1
}

test "a cheap item fills a huge gap quickly, beside a dear one that isn't needed" {
  pin = Item { ..item([25]), case_size: 1, unit_cost: 3 }
  jet = Item { ..pin, unit_cost: 1_000_000_000 }
  acme = Supplier { ..supplier([pin, jet]), minimum: 1_000_000_000 }
  policy = Policy { method: :joint([[0, 0]]), levels: [[1, 0]] }
  expect policy.order(acme, 0, [0, 1_000_000_000], season: 0) == [333_333_334, 0]
}

type Sold = Int where 0 <= it <= 40
type Cost = Int where 1 <= it <= 500

test "filling out goes past the minimum by less than one case" (
  others: List<(Sold, Cost, u8)>,
  minimum: u16,
) {
  items = [item([1])]
    + others.map(((sold, cost, _)) => Item { ..item([sold]), unit_cost: catalog.Amount(cost) })
  acme = Supplier { ..supplier(items), minimum: catalog.Amount(minimum) }
  policy = Policy {
    method: :joint([List.filled(items.size, 0)]),
    levels: [[1] + List.filled(others.size, 0)],
  }

  cases =
    policy.order(acme, 0, [0] + others.map(other => Int(other.2)), season: 0) else panic("it's due")

  value = 6 * cases[0] + List.filled_by(others.size, i => 6 * cases[i + 1] * others[i].1).sum()
  dearest_case = 6 * (others.map(other => other.1).max() else 1)
  expect minimum <= value < max(Int(minimum), 1) + dearest_case
}

test "levels are rounded up to each item's own cases, in every season" {
  items = [Item { ..item([1]), case_size: 12 }, Item { ..item([1]), case_size: 1 }]
  method: Method = each(:reorder_point([[2, 3], [4, 5], [6, 7]]), :periodic(7))
  expect Policy { method, levels: [[48, 48], [49, 49], [0, 0]] }.in_whole_cases(items)
    == Policy { method, levels: [[48, 48], [60, 49], [0, 0]] }
}

test "a joint order's top-up level is rounded up, and not its gap" {
  // The top-up levels are 263, 11, 25 and 0.
  items = [Item { ..item([1]), case_size: 12 }]
  policy = Policy { method: :joint([[207], [10], [1], [0]]), levels: [[56], [1], [24], [0]] }
  expect policy.in_whole_cases(items)
    == Policy { method: :joint([[204], [0], [12], [0]]), levels: [[60], [12], [24], [0]] }
}
