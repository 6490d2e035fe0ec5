import ./samples { item, supplier }

// Both items come in cases of 6, and a case is worth 6.
fn pair(minimum: u16) -> Supplier {
  Supplier { ..supplier([item([2]), item([1])]), minimum: catalog.Amount(minimum) }
}

test "a reorder point orders whole lots, of just the items that are below it" {
  policy = Policy { method: :reorder_point([2, 3]), levels: [10, 10] }
  expect policy.order(pair(0), 0, [10, 10]) is none
  expect policy.order(pair(0), 0, [9, 10]) == [2, 0]
  expect policy.order(pair(0), 0, [-2, 9]) == [2, 3]
  expect policy.order(pair(0), 0, [-3, 10]) == [4, 0]
}

test "a periodic top-up waits for its day, and rounds up to whole cases" {
  policy = Policy { method: :periodic(7), levels: [20, 10] }
  expect policy.order(pair(0), 6, [0, 0]) is none
  expect policy.order(pair(0), 7, [8, 3]) == [2, 2]
  expect policy.order(pair(0), 7, [7, 10]) == [3, 0]
  expect policy.order(pair(0), 14, [20, 10]) is none
}

test "an order that's under the minimum waits until more is due" {
  policy = Policy { method: each(:reorder_point([1, 1]), :periodic(1)), levels: [10, 10] }
  expect policy.order(pair(12), 0, [9, 10]) is none
  expect policy.order(pair(12), 0, [9, 9]) == [1, 1]
  expect policy.order(pair(13), 0, [9, 9]) is none
}
