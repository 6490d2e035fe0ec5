import ./catalog { Item, Shortage }
import ./samples { item, seasons, supplier }

fn best(
  acme: Supplier,
  method: Method,
  length: catalog.Days = 400,
  year: Calendar = Calendar {},
) -> Trial? {
  levels = fit(acme, method, scenario.draw(acme, length, 1, :practice, year))
  trial.recommend(
    confirm(acme, Policy { method, levels }, scenario.draw(acme, length, 1, :judging, year))
  )
}

test "steady sales need just enough to last until the next delivery" {
  acme = supplier([Item { ..item([5]), case_size: 1, target: 100, opening_stock: 10 }])
  future = scenario.draw(acme, 400, 1)

  // The order that's placed a week from now arrives on the ninth morning, after 8 days of sales.
  expect fit(acme, :periodic(7), future) == [[40]]

  // The position moves in fives, and it has to order at 5 to cover tomorrow.
  expect fit(acme, :reorder_point([[20]]), future) == [[6]]
}

test "it finds the level that trying every level finds" {
  acme = Supplier {
    ..supplier([Item { ..item([0, 1, 2, 9]), shortage: :backorder, target: each(50, 90, 99) }]),
    delays: [0, 0, 4],
  }

  method: Method = each(:reorder_point([[3]]), :periodic(7), :joint([[10]]))
  future = scenario.draw(acme, 400, 1)
  all = List.filled_by(
    80,
    level => trial.evaluate(acme, Policy { method, levels: [[level]] }, future),
  )
  expect all.find_where(tried => tried.meets_targets()) == fit(acme, method, future)[0][0]
}

test "confirming raises a level that falls short, and leaves one that's more than enough" {
  tea = Item { ..item([5]), case_size: 1, target: 100, opening_stock: 10 }
  acme = supplier([tea, tea])
  trials =
    confirm(acme, Policy { method: :periodic(7), levels: [[37, 60]] }, scenario.draw(acme, 400, 1))
  expect trials.map(tried => (tried.policy.levels[0][0], tried.meets_targets()))
    == [(37, false), (38, false), (40, true)]
  expect trials.all(tried => tried.policy.levels[0][1] == 60)
}

test "confirming in cases raises a level by whole cases" {
  tea = Item { ..item([5]), target: 100, opening_stock: 10 }
  acme = supplier([tea, tea])
  policy = Policy { method: :periodic(7), levels: [[24, 60]] }
  trials = confirm(acme, policy, scenario.draw(acme, 400, 1), :cases)
  expect trials.map(tried => (tried.policy.levels[0][0], tried.meets_targets()))
    == [(24, false), (30, false), (36, false), (42, true)]
  expect trials.all(tried => tried.policy.levels[0][1] == 60)
}

test "an item that never sells is never ordered" {
  acme = supplier([item([3, 1]), item([0, 0])])
  chosen = best(acme, each(:reorder_point([[1, 1]]), :periodic(7), :joint([[5, 0]])))
    else panic("it's easy")
  expect chosen.outcomes[1].cases_ordered == 0
}

test "it gives up on a target that no level can meet" {
  acme = supplier([Item { ..item([5]), target: 100, opening_stock: 0 }])
  expect best(acme, each(:reorder_point([[1]]), :periodic(7), :joint([[5]]))) is none
}

type Sold = Int where 0 <= it <= 20

test "with the usual opening stock, it meets any target and any minimum" (
  sales: [[Sold; 3]; 3],
  shortage: Shortage,
  minimum: u16,
  target: catalog.Target,
) {
  items =
    sales.map(days => Item { ..item(days.map(units => catalog.Units(units))), shortage, target })

  acme = Supplier { ..supplier(items), minimum: catalog.Amount(minimum), delays: [0, 3] }
  methods: List<Method> = [:reorder_point([[1, 2, 3]]), :periodic(7), :joint([[0, 5, 20]])]
  for method in methods { expect best(acme, method, 60) is not none }
}

test "with prompt deliveries, a quiet season doesn't carry the busy one's level" {
  year = seasons([101, 1115])
  acme = supplier([Item { ..item([30, 10], year), case_size: 1, target: 99 }])
  expect best(acme, :periodic(1), 800, year)?.policy.levels == [[20], [60]]
}

test "when deliveries are late, the season before a busy one stocks up for it, and no other" {
  // The busy season is listed first, and the one before it last. Orders take 5 days, and not 2.
  year = seasons([1231, 101, 601])
  tea = Item { ..item([10, 30, 10], year), case_size: 1, target: 100 }
  acme = Supplier { ..supplier([tea]), delays: [3] }
  chosen = best(acme, :periodic(1), 364, year) else panic("an earlier season can rescue it")
  expect chosen.policy.levels[1] == [50] and chosen.policy.levels[2] == [4 * 10 + 30]
}

test "a season is rescued from further back, if the one before it is too short to help" {
  // Only December 31 has any sales, and the season before it is one day long.
  year = seasons([101, 1230, 1231])
  tea = Item { ..item([0, 0, 30, 0], year), case_size: 1, shortage: each(Shortage.all) }
  acme = Supplier { ..supplier([tea]), delays: [5] }
  method: Method = each(:reorder_point([[1], [1], [1]]), :periodic(7), :joint([[0], [0], [0]]))
  chosen = best(acme, method, 364, year) else panic("an earlier season can rescue it")
  expect chosen.policy.levels[0] == [29]

  // Confirming finds that too, if the practice run didn't.
  future = scenario.draw(acme, 364, 1, :judging, year)
  trials = confirm(acme, Policy { method, levels: [[0], [0], [0]] }, future)
  expect trials.any(tried => tried.meets_targets())
}

test "with the usual opening stock, it meets any target in every season" (
  sales: [[Sold; 5]; 2],
  shortage: Shortage,
  minimum: u16,
  target: catalog.Target,
) {
  year = seasons([1231, 101, 1229, 110])
  items = sales.map(days => Item {
    ..item(days.map(units => catalog.Units(units)), year),
    shortage,
    target,
  })

  acme = Supplier { ..supplier(items), minimum: catalog.Amount(minimum), delays: [0, 3] }
  method: Method =
    each(:reorder_point(List.filled(4, [1, 2])), :periodic(7), :joint(List.filled(4, [0, 20])))
  expect best(acme, method, 370, year) is not none
}

// It only sells on January 1, and its cap is 30.
fn new_years_card(year: Calendar) -> Item {
  Item { ..item([0, 30], year), case_size: 1, target: 100 }
}

fn after_cuts(
  acme: Supplier,
  take policy: Policy,
  year: Calendar,
  length: catalog.Days = 2000,
) -> List<List<Count>> {
  future = scenario.draw(acme, length, 1, :judging, year)
  var tried = trial.evaluate(acme, policy, future)
  expect tried.meets_targets()
  cut_to_caps(acme, edit tried, future)
  expect tried == trial.evaluate(acme, copy tried.policy, future) and tried.meets_targets()
  tried.policy.levels
}

test "a level is cut to its cap, unless its item needs it, and one that's under is left" {
  // An order takes over two years, so the second item needs three years' sales on order.
  year = seasons([101, 102])
  card = new_years_card(year)
  acme = Supplier { ..supplier([Item { ..card, target: 0 }, card]), lead_days: 740 }
  policy = Policy { method: :periodic(1), levels: [[500, 90], [29, 90]] }
  expect after_cuts(acme, policy, year) == [[30, 30], [29, 90]]
}

test "a level stays above its cap if another item needs it to meet the minimum" {
  // The last item can only be ordered along with the dear one, at a level of 100.
  year = seasons([101, 102])
  spare = Item { ..new_years_card(year), target: 0, opening_stock: 30 }
  items = [spare, Item { ..spare, unit_cost: 10 }, new_years_card(year)]
  acme = Supplier { ..supplier(items), minimum: 700 }
  policy = Policy { method: :periodic(1), levels: [[0, 0, 0], [100, 100, 30]] }
  expect after_cuts(acme, policy, year, 400) == [[0, 0, 0], [30, 100, 30]]
}

test "without seasons, no level is cut" {
  policy = Policy { method: :periodic(1), levels: [[9000]] }
  expect after_cuts(supplier([item([1])]), policy, Calendar {}) == [[9000]]
}

test "if no level is enough on the practice run, the first guess is at most the cap" {
  // Its season now has two days, so its cap is 60. The second is the run's first day.
  year = seasons([101, 103])
  acme = supplier([Item { ..new_years_card(year), opening_stock: 0 }])
  expect fit(acme, :periodic(56), scenario.draw(acme, 600, 1, :practice, year)) == [[60], [0]]
}
