import ./catalog { Item, Shortage }
import ./samples { item, supplier }

fn best(acme: Supplier, method: Method, length: catalog.Days = 400) -> Trial? {
  levels = fit(acme, method, scenario.draw(acme, length, 1, :practice))
  trial.recommend(confirm(acme, Policy { method, levels }, scenario.draw(acme, length, 1)))
}

test "steady sales need just enough to last until the next delivery" {
  acme = supplier([Item { ..item([5]), case_size: 1, target: 100, opening_stock: 10 }])
  future = scenario.draw(acme, 400, 1)

  // The order that's placed a week from now arrives on the ninth morning, after 8 days of sales.
  expect fit(acme, :periodic(7), future) == [[40]]

  // The position moves in fives, and it has to order at 5 to cover tomorrow.
  expect fit(acme, :reorder_point([[20]]), future) == [[6]]
}

test "it finds the level that trying every level finds" {
  acme = Supplier {
    ..supplier([Item { ..item([0, 1, 2, 9]), shortage: :backorder, target: each(50, 90, 99) }]),
    delays: [0, 0, 4],
  }

  method: Method = each(:reorder_point([[3]]), :periodic(7), :joint([[10]]))
  future = scenario.draw(acme, 400, 1)
  all = List.filled_by(
    80,
    level => trial.evaluate(acme, Policy { method, levels: [[level]] }, future),
  )
  expect all.find_where(tried => tried.meets_targets()) == fit(acme, method, future)[0][0]
}

test "confirming raises a level that falls short, and leaves one that's more than enough" {
  tea = Item { ..item([5]), case_size: 1, target: 100, opening_stock: 10 }
  acme = supplier([tea, tea])
  trials =
    confirm(acme, Policy { method: :periodic(7), levels: [[37, 60]] }, scenario.draw(acme, 400, 1))
  expect trials.map(tried => (tried.policy.levels[0][0], tried.meets_targets()))
    == [(37, false), (38, false), (40, true)]
  expect trials.all(tried => tried.policy.levels[0][1] == 60)
}

test "an item that never sells is never ordered" {
  acme = supplier([item([3, 1]), item([0, 0])])
  chosen = best(acme, each(:reorder_point([[1, 1]]), :periodic(7), :joint([[5, 0]])))
    else panic("it's easy")
  expect chosen.outcomes[1].cases_ordered == 0
}

test "it gives up on a target that no level can meet" {
  acme = supplier([Item { ..item([5]), target: 100, opening_stock: 0 }])
  expect best(acme, each(:reorder_point([[1]]), :periodic(7), :joint([[5]]))) is none
}

type Sold = Int where 0 <= it <= 20

test "with the usual opening stock, it meets any target and any minimum" (
  sales: [[Sold; 3]; 3],
  shortage: Shortage,
  minimum: u16,
  target: catalog.Target,
) {
  items =
    sales.map(days => Item { ..item(days.map(units => catalog.Units(units))), shortage, target })

  acme = Supplier { ..supplier(items), minimum: catalog.Amount(minimum), delays: [0, 3] }
  methods: List<Method> = [:reorder_point([[1, 2, 3]]), :periodic(7), :joint([[0, 5, 20]])]
  for method in methods { expect best(acme, method, 60) is not none }
}
