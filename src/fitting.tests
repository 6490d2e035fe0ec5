import ./catalog { Item, Shortage }
import ./confirming { confirm }
import ./samples { item, seasons, supplier }

// The cheapest trial that meets the targets, once the fitted levels have been confirmed.
fn best(
  acme: Supplier,
  method: Method,
  length: catalog.Days = 400,
  year: Calendar = Calendar {},
) -> trial.Trial? {
  levels = fit(acme, method, scenario.draw(acme, length, 1, :practice, year))
  future = scenario.draw(acme, length, 1, :judging, year)
  trial.recommend(confirm(acme, Policy { method, levels }, future, :units))
}

test "steady sales need just enough to last until the next delivery" {
  acme = supplier([Item { ..item([5]), case_size: 1, target: 100, opening_stock: 10 }])
  future = scenario.draw_sample(acme, 400, 1)

  // The order that's placed a week from now arrives on the ninth morning, after 8 days of sales.
  expect fit(acme, :periodic(7), future) == [[40]]

  // The position moves in fives, and it has to order at 5 to cover tomorrow.
  expect fit(acme, :reorder_point([[20]]), future) == [[6]]
}

test "it finds the level that trying every level finds" {
  acme = Supplier {
    ..supplier([Item { ..item([0, 1, 2, 9]), shortage: :backorder, target: each(50, 90, 99) }]),
    delays: [0, 0, 4],
  }

  method: Method = each(:reorder_point([[3]]), :periodic(7), :joint([[10]]))
  future = scenario.draw_sample(acme, 400, 1)
  all = List.filled_by(
    80,
    level => trial.evaluate(acme, Policy { method, levels: [[level]] }, future),
  )
  expect all.find_where(tried => tried.meets_targets()) == fit(acme, method, future)[0][0]
}

test "an item that never sells is never ordered" {
  acme = supplier([item([3, 1]), item([0, 0])])
  chosen = best(acme, each(:reorder_point([[1, 1]]), :periodic(7), :joint([[5, 0]])))
    else panic("it's easy")
  expect chosen.outcomes[1].cases_ordered == 0
}

test "it gives up on a target that no level can meet" {
  acme = supplier([Item { ..item([5]), target: 100, opening_stock: 0 }])
  expect best(acme, each(:reorder_point([[1]]), :periodic(7), :joint([[5]]))) is none
}

type Sold = Int where 0 <= it <= 20

test "with the usual opening stock, it meets any target and any minimum" (
  sales: [[Sold; 3]; 3],
  shortage: Shortage,
  minimum: u16,
  target: catalog.Target,
) {
  items =
    sales.map(days => Item { ..item(days.map(units => catalog.Units(units))), shortage, target })

  acme = Supplier { ..supplier(items), minimum: catalog.Amount(minimum), delays: [0, 3] }
  methods: List<Method> = [:reorder_point([[1, 2, 3]]), :periodic(7), :joint([[0, 5, 20]])]
  for method in methods { expect best(acme, method, 60) is not none }
}

test "with prompt deliveries, a quiet season doesn't carry the busy one's level" {
  year = seasons([101, 1115])
  acme = supplier([Item { ..item([30, 10], year), case_size: 1, target: 99 }])
  expect best(acme, :periodic(1), 800, year)?.policy.levels == [[20], [60]]
}

test "when deliveries are late, the season before a busy one stocks up for it, and no other" {
  // The busy season is listed first, and the one before it last. Orders take 5 days, and not 2.
  year = seasons([1231, 101, 601])
  tea = Item { ..item([10, 30, 10], year), case_size: 1, target: 100 }
  acme = Supplier { ..supplier([tea]), delays: [3] }
  chosen = best(acme, :periodic(1), 364, year) else panic("an earlier season can rescue it")
  expect chosen.policy.levels[1] == [50] and chosen.policy.levels[2] == [4 * 10 + 30]
}

test "a season is rescued from further back, if the one before it is too short to help" {
  // Only December 31 has any sales, and the season before it is one day long.
  year = seasons([101, 1230, 1231])
  tea = Item { ..item([0, 0, 30, 0], year), case_size: 1, shortage: each(Shortage.all) }
  acme = Supplier { ..supplier([tea]), delays: [5] }
  method: Method = each(:reorder_point([[1], [1], [1]]), :periodic(7), :joint([[0], [0], [0]]))
  chosen = best(acme, method, 364, year) else panic("an earlier season can rescue it")
  expect chosen.policy.levels[0] == [29]

  // Confirming finds that too, if the practice run didn't.
  future = scenario.draw(acme, 364, 1, :judging, year)
  trials = confirm(acme, Policy { method, levels: [[0], [0], [0]] }, future, :units)
  expect trials.any(tried => tried.meets_targets())
}

test "with the usual opening stock, it meets any target in every season" (
  sales: [[Sold; 5]; 2],
  shortage: Shortage,
  minimum: u16,
  target: catalog.Target,
) {
  year = seasons([1231, 101, 1229, 110])
  items = sales.map(days => Item {
    ..item(days.map(units => catalog.Units(units)), year),
    shortage,
    target,
  })

  acme = Supplier { ..supplier(items), minimum: catalog.Amount(minimum), delays: [0, 3] }
  method: Method =
    each(:reorder_point(List.filled(4, [1, 2])), :periodic(7), :joint(List.filled(4, [0, 20])))
  expect best(acme, method, 370, year) is not none
}
