import ./calendar { Calendar }
import ./catalog { Item }
import ./fitting { fit }
import ./policy { Levels, Policy }
import ./samples { item, seasons, supplier }

test "a cap is a year's sales rounded up to whole cases, and at least one case" {
  caps = [1, 364, 365, 366].map(case_size => in_units(Item { ..item([2]), case_size }))
  expect caps == [730, 1092, 730, 732] and in_cases(item([0])) == 1
}

// It only sells on January 1, and its cap is 30.
fn new_years_card(year: Calendar) -> Item {
  Item { ..item([0, 30], year), case_size: 1, target: 100 }
}

fn lowered_levels(
  acme: Supplier,
  take policy: Policy,
  year: Calendar,
  length: catalog.Days = 2000,
) -> Levels {
  future = scenario.draw(acme, length, 1, :judging, year)
  var tried = trial.evaluate(acme, policy, future)
  expect tried.meets_targets()
  lower_needless_levels(acme, edit tried, future)
  expect tried == trial.evaluate(acme, copy tried.policy, future) and tried.meets_targets()
  tried.policy.levels
}

test "a level is cut to its cap, unless its item needs it, and one that's under is left" {
  // An order takes over two years, so the second item needs three years' sales on order.
  year = seasons([101, 102])
  card = new_years_card(year)
  acme = Supplier { ..supplier([Item { ..card, target: 0 }, card]), lead_days: 740 }
  policy = Policy { method: :periodic(1), levels: [[500, 90], [29, 90]] }
  expect lowered_levels(acme, policy, year) == [[30, 30], [29, 90]]
}

test "a level stays above its cap if another item needs it to meet the minimum" {
  // The last item can only be ordered along with the dear one, at a level of 100.
  year = seasons([101, 102])
  spare = Item { ..new_years_card(year), target: 0, opening_stock: 30 }
  items = [spare, Item { ..spare, unit_cost: 10 }, new_years_card(year)]
  acme = Supplier { ..supplier(items), minimum: 700 }
  policy = Policy { method: :periodic(1), levels: [[0, 0, 0], [100, 100, 30]] }
  expect lowered_levels(acme, policy, year, 400) == [[0, 0, 0], [30, 100, 30]]
}

test "without seasons, no level is cut" {
  policy = Policy { method: :periodic(1), levels: [[9000]] }
  expect lowered_levels(supplier([item([1])]), policy, Calendar {}) == [[9000]]
}

test "if no level is enough on the practice run, the first guess is at most the cap" {
  // Its season now has two days, so its cap is 60. The second is the run's first day.
  year = seasons([101, 103])
  acme = supplier([Item { ..new_years_card(year), opening_stock: 0 }])
  expect fit(acme, :periodic(56), scenario.draw(acme, 600, 1, :practice, year)) == [[60], [0]]
}
