import ./samples { item, seasons, supplier }
import ./scenario { Day }

fn steady(demand: List<catalog.Units>, length: Size) -> Scenario {
  Scenario { days: List.filled(length, Day { demand, wait: 2 }) }
}

test "costs are scaled to a year" {
  // A case lasts 3 days, which close with 4, 2 and 0 units. That's 2 on average.
  acme = supplier([Item { ..item([2]), opening_stock: 6 }])
  trial = evaluate(acme, Policy { method: :reorder_point([[1]]), levels: [[3]] }, steady([2], 30))
  expect trial.orders == 10 and trial.outcomes[0].overall.share() == 100
  expect trial.holding == 7.30 and trial.freight == 1216.67 and trial.cost == 1223.97
}

test "an order pays freight once, and its items share that by value" {
  acme = supplier([item([6]), Item { ..item([6]), unit_cost: 2 }, item([0])])
  policy = Policy { method: :periodic(1), levels: [[12, 12, 0]] }
  trial = evaluate(acme, policy, steady([6, 6, 0], 10))
  expect trial.freight == 3650
  expect trial.freight_shares(acme.items) == [1216.67, 2433.33, 0]
}

test "a cost that's too large to count is a failure" {
  gold = Item { ..item([0]), holding_cost: 1_000_000_000, opening_stock: 1_000_000_000 }
  policy = Policy { method: :periodic(1), levels: [[0]] }
  expect evaluate(supplier([gold]), policy, steady([0], 1)) fails TooLarge {}
}

fn outcome(from_shelf: Count, demanded: Count, opening: Count = 0) -> Outcome {
  Outcome {
    target: 95,
    overall: Service { opening, demanded, from_shelf },
    cases_ordered: 0,
    holding: 0,
  }
}

test "a target is met exactly, and not by rounding" {
  expect outcome(19, 20).meets_target() and outcome(0, 0).meets_target()
  expect not outcome(949_999, 1_000_000).meets_target()
  expect outcome(949_999, 1_000_000).overall.share() == 94.99
}

test "the opening stock counts neither as demand nor as served" {
  expect outcome(92, 100, opening: 60).overall.share() == 80
  expect outcome(98, 100, opening: 60).meets_target()
  expect not outcome(97, 100, opening: 60).meets_target()
  expect outcome(99, 100, opening: 99).overall.share() == 0
}

test "demand counts in its day's season, and the run's first units in none" {
  // It never orders. The opening stock runs out on the first day of season 1.
  acme = supplier([Item { ..item([4]), opening_stock: 7 }])
  days = [0, 1, 1, 2, 1].map(season => Day { demand: [4], wait: 2, season })
  future = Scenario { days, calendar: seasons([101, 201, 301, 401]) }
  parts = evaluate(acme, Policy { method: :periodic(1), levels: [[0]] }, future).outcomes[0].seasons
  expect parts.map(part => (part.opening, part.demanded, part.from_shelf))
    == [(4, 4, 4), (3, 12, 3), (0, 4, 0), (0, 0, 0)]
}

test "a good year doesn't make up for a bad season" {
  quiet = Service { demanded: 980, from_shelf: 980 }
  from_shelf = each(18, 19)
  year = Outcome {
    ..outcome(980 + from_shelf, 1000),
    seasons: [quiet, Service { demanded: 20, from_shelf }],
  }

  expect year.meets_target() == (from_shelf == 19)
}

// `level` tells one trial from another.
fn costing(cost: Money, level: Count, take outcomes: List<Outcome>) -> Trial {
  policy = Policy { method: :periodic(1), levels: [[level]] }
  Trial { policy, outcomes, orders: 0, holding: cost, freight: 0, cost }
}

test "the cheapest trial that serves every item is recommended" {
  // Taken together, its items are 99.9% served.
  lopsided = costing(1, 0, [outcome(1000, 1000), outcome(0, 1)])
  dear = costing(9, 1, [outcome(20, 20)])
  cheap = costing(5, 2, [outcome(19, 20)])
  tied = costing(5, 3, [outcome(20, 20)])
  expect recommend([lopsided, dear, cheap, tied]) == cheap
  expect recommend([lopsided]) is none
  expect recommend([]) is none
}
