import time
import ./catalog { Amount, Shortage, Units }
import ./samples { item, seasons, supplier }
import ./simulation

// Most tests need no seasons, and count in units.
pub fn compare_sample(
  take acme: Supplier,
  length: Days,
  seed: Int,
  year: Calendar = Calendar {},
  measure: Measure = :units,
) -> Comparison {
  compare(acme, length, seed, year, measure)
}

fn winner(acme: Supplier) -> Trial {
  compare_sample(acme, 1400, 1).recommended else panic("some policy meets the targets")
}

test "with steady sales, the cost is close to the textbook's optimum" {
  // The economic order quantity is 140 units, and by the textbook it costs 511 a year. Stock is
  // counted at night, which saves half a day's sales, or 18.25.
  acme = Supplier { ..supplier([Item { ..item([10]), case_size: 10, target: 100 }]), freight: 9.8 }
  expect 490 <= winner(acme).cost <= 495
}

test "items are ordered together when freight is dear" {
  acme = Supplier { ..supplier([item([0, 3, 9]), item([5, 1, 0]), item([2, 2, 8])]), freight: 200 }
  expect winner(acme).policy.method is :periodic(_) | :joint(_)
}

test "a lot for one item is large enough to meet the minimum" {
  acme = Supplier { ..supplier([item([1])]), minimum: 601 }
  expect solo_lot(acme, acme.items[0], acme.items[0].history.rate(0), Calendar {}) == 101
}

test "a short run only tries the cycles that repeat in it" {
  intervals = methods(supplier([item([1])]), 70, Calendar {})
    .filter_map(method => if method is :periodic(interval) { interval } else { none })
  expect intervals == [1, 2, 3, 4, 5, 7]
}

test "a long run tries every kind with orders that last from a day to a year" {
  // It sells a case a day.
  all = methods(supplier([item([6])]), 3650, Calendar {})
  days: Positive = each(1, 7, 28, 91, 365)
  expect all.has(:reorder_point([[days]]))
    and all.has(:periodic(days))
    and all.has(:joint([[6 * days]]))
}

test "with seasons, top-ups stop at 56 days apart, and the other kinds still go up to a year" {
  year = seasons([101, 701])
  all = methods(supplier([item([6, 6], year)]), 3650, year)
  expect all.filter_map(method => if method is :periodic(interval) { interval } else { none }).max()
    == 56
  expect all.has(:reorder_point([[365], [365]])) and all.has(:joint([[6 * 365], [6 * 365]]))
}

test "each season's lots and gaps are sized from its own sales" {
  // It sells a case a day in season 0, and four in season 1.
  year = seasons([101, 701])
  all = methods(supplier([item([24, 6], year)]), 3650, year)
  expect all[0] == :reorder_point([[18], [37]])
  expect all.has(:reorder_point([[7], [28]])) and all.has(:joint([[42], [168]]))
}

test "even a run of one day tries every kind of policy, and so does a supplier with no sales" {
  compared = compare_sample(supplier([item(each([0], [3]))]), each(1, 9, 20), 1)
  for kind in Kind.all {
    expect compared.trials.any(
      tried => tried.policy.method.kind() == kind and tried.meets_targets()
    )
  }
}

test "each method's first trial has the levels that were fitted on the practice run" {
  acme = Supplier { ..supplier([item([0, 3, 20])]), delays: [0, 4] }
  trials = compare_sample(acme, 100, 1).trials
  for method in methods(acme, 100, Calendar {}) {
    first = trials.first_where(tried => tried.policy.method == method) else panic("it's tried")
    expect first.policy.levels
      == fitting.fit(acme, method, scenario.draw_sample(acme, 100, 1, :practice))
  }
}

test "nothing is recommended if an item starts too empty to meet its target" {
  acme = supplier([item([1]), Item { ..item([5]), target: 100, opening_stock: 0 }])
  expect compare_sample(acme, 100, 1, measure: each(Measure.all)).recommended is none
}

test "in cases, every policy that met the targets in units is tested with its levels rounded up" {
  year = each(Calendar {}, seasons([101, 110]))
  acme = Supplier {
    ..supplier([item([0, 3, 20], year), Item { ..item([4, 0, 1], year), case_size: 12 }]),
    minimum: 50,
    delays: [0, 4],
  }

  in_cases = compare(acme, 100, 1, year, :cases).trials.map(tried => tried.policy)
  expect in_cases.all(policy => policy.in_whole_cases(acme.items) == policy)
  for tried in compare_sample(acme, 100, 1, year).trials {
    if tried.meets_targets() { expect in_cases.has(tried.policy.in_whole_cases(acme.items)) }
  }
}

type Small = Int where 0 <= it <= 20
data Setup { sales: [Small; 3], holding: Small, shortage: Shortage, target: catalog.Target }

test "the recommended policy does what its trial says, when it's played again" (
  setups: [Setup; 2],
  minimum: u8,
  freight: u8,
  seed: Int,
  measure: Measure,
) {
  items = setups.map(setup => Item {
    ..item(setup.sales.map(units => Units(units))),
    holding_cost: Amount(setup.holding),
    shortage: setup.shortage,
    target: setup.target,
  })

  acme = Supplier {
    ..supplier(items),
    minimum: Amount(minimum),
    freight: Amount(freight),
    delays: [0, 3],
  }

  chosen = compare_sample(acme, 30, seed, measure: measure).recommended
    else panic("the opening stock outlasts any wait")
  run = simulation.play(acme, chosen.policy, scenario.draw_sample(acme, 30, seed))
  expect run.orders == chosen.orders
  for i, stock in run.stocks {
    expect stock.from_shelf == chosen.outcomes[i].overall.from_shelf
    expect setups[i].target * stock.demanded <= catalog.Percent(100) * stock.from_shelf
    expect setups[i].target * (stock.demanded - stock.opening)
      <= catalog.Percent(100) * (stock.from_shelf - stock.opening)
  }
}

// A lumpy slow seller that rides along on another item's rare orders is easy to fit to luck.
test "a recommendation comes within a point of its targets on demand that it has never seen" {
  filters = Item { ..item([0, 2, 3, 4, 4, 6, 9]), case_size: 24, unit_cost: 1.1, holding_cost: 0.3 }
  boxes = Item {
    ..item([0, 0, 0, 1, 1, 1, 4]),
    case_size: 50,
    unit_cost: 2.4,
    holding_cost: 0.65,
    shortage: :backorder,
  }

  paper = Supplier {
    ..supplier([filters, boxes]),
    minimum: 250,
    freight: 60,
    lead_days: 10,
    delays: [0, 0, 3, 7],
  }

  chosen = compare_sample(paper, 18_250, each(1..=4)).recommended
    else panic("some policy meets the targets")
  fresh = trial.evaluate(paper, chosen.policy, scenario.draw_sample(paper, 100_000, 99))
  for outcome in fresh.outcomes {
    expect outcome.overall.share() is some(share) and share >= 94
  }
}

test "a short peak with late deliveries isn't served by holding a year's stock" {
  year = seasons([101, 1229])
  tea = Item { ..item([5, 10, 15, 60, 80, 100, 10], year), target: 99 }
  acme = Supplier { ..supplier([tea]), delays: [0, 0, 5] }
  chosen =
    compare_sample(acme, 7300, each(1..=3), year).recommended else panic("some policy meets it")

  // The peak takes at most 300 units, and any other day 15. A year takes about 3,900.
  days = acme.longest_wait()
    + if chosen.policy.method is :periodic(interval) { interval } else { 1 }
  expect days <= 35 and chosen.policy.levels.all(levels => levels[0] <= 300 + 15 * days)
}

test "levels that miss a target once they're rounded up aren't recommended" {
  acme = supplier([item([0, 1, 9]), Item { ..item([4, 0, 1]), case_size: 12 }])
  in_units = compare_sample(acme, 100, 7).recommended else panic("some policy meets the targets")
  expect in_units.policy == Policy { method: :joint([[34, 17]]), levels: [[6, 3]] }

  // Only the second item's reorder point rises, but that moves the first item's orders too.
  in_cases = compare_sample(acme, 100, 7, measure: :cases)
  rounded = Policy { method: :joint([[36, 12]]), levels: [[6, 12]] }
  expect in_cases.trials.any(tried => tried.policy == rounded and not tried.meets_targets())
  expect in_cases.recommended is some(chosen) and chosen.meets_targets()
}

// Through 2026, cards sold `peak` a day from February 12 to 14, and 10 on four days of each month.
fn card_shop(peak: Units) -> (Supplier, Calendar) {
  year = seasons([212, 215], "2026-12-31")
  sales = List.filled_by(365, i => {
    date = time.Date.from_day_number(year.last_on_record - 364 + i)
    Units(
      if year.season_on(i - 364) == 0 { peak } else if date.day is 1 | 8 | 15 | 22 { 10 } else { 0 }
    )
  })

  cards = Item { ..item(sales, year), case_size: 25, unit_cost: 2, holding_cost: 0.5 }
  (Supplier { ..supplier([cards]), freight: 20, lead_days: 14 }, year)
}

test "advice for a three-day peak costs about as much on draws that it has never seen" {
  (cards, year) = card_shop(peak: 20)
  chosen =
    compare_sample(cards, 18_250, 1, year).recommended else panic("some policy meets the target")
  fresh = trial.evaluate(cards, chosen.policy, scenario.draw(cards, 100_000, 99, :judging, year))
  expect F64(fresh.cost) < 1.1 * F64(chosen.cost)
}

test "a peak's level isn't years of sales when no level was enough on the practice run" {
  // It sells 1,080 a year. With this seed, only the practice run has a sale before any delivery.
  var (cards, year) = card_shop(peak: 200)
  cards.items[0] = Item { ..cards.items[0], target: 100, opening_stock: 0 }
  chosen =
    compare_sample(cards, 18_250, 8, year).recommended else panic("some policy meets the target")
  expect chosen.policy.levels.all(levels => levels[0] <= 1100)
}

// Whether a trial that met the targets would still meet them with one of its levels cut to the cap.
fn has_needless_level(compared: Comparison) -> Bool {
  at_cap = cap.in_units(compared.supplier.items[0])
  for tried in compared.trials.filter(tried => tried.meets_targets()) {
    for season, levels in tried.policy.levels {
      if levels[0] <= at_cap { continue }
      var cut = copy tried.policy
      cut.levels[season][0] = at_cap
      if trial.evaluate(compared.supplier, cut, compared.scenario).meets_targets() { return true }
    }
  }

  false
}

test "a level is only above its cap if a target would be missed at the cap" (
  setup: Setup,
  peak: u8,
  minimum: u16,
  wait: Small,
  is_empty_at_first: Bool,
  measure: Measure,
) {
  // It only sells on the three days from December 30, which are in two seasons.
  year = seasons([1231, 102, 1230])
  sales = [Units(setup.sales[0]), Units(setup.sales[1]), Units(peak)]
  cards = Item {
    ..item([Units(0)] + sales, year),
    shortage: setup.shortage,
    target: setup.target,
    opening_stock: if is_empty_at_first { 0 } else { none },
  }

  acme = Supplier { ..supplier([cards]), minimum: Amount(minimum), delays: [0, wait] }
  expect not has_needless_level(compare(acme, 370, 1, year, measure))
}

test "a minimum of several years' sales leaves no level needlessly above the cap" {
  year = seasons([1231, 102, 1230])
  acme = Supplier { ..supplier([Item { ..item([0, 0, 0, 1], year), target: 1.01 }]), minimum: 5 }
  expect not has_needless_level(compare(acme, 370, 1, year, each(Measure.all)))
}

test "without seasons, a first guess may be above a year's sales" {
  acme = Supplier {
    ..supplier([Item { ..item([1]), target: 100, opening_stock: 0 }]),
    lead_days: 400,
  }

  expect compare_sample(acme, 500, 1).trials[0].policy.levels == [[401]]
}

test "each kind's best policy serves a seasonal shop from other start dates too" {
  // Through 2026, bags sold 2 a day in the quiet season, and 10 in the busy one.
  year = seasons([115, 1115], "2026-12-31")
  sales = List.filled_by(365, i => Units(if year.season_on(i - 364) == 0 { 2 } else { 10 }))
  bags = Item { ..item(sales, year), case_size: 50, unit_cost: 0.5, holding_cost: 0.1 }
  paper = Supplier { ..supplier([bags]), freight: 100, lead_days: 10 }
  compared = compare_sample(paper, 18_250, 1, year)
  for kind in Kind.all {
    best = trial.recommend(compared.trials.filter(tried => tried.policy.method.kind() == kind))
      else panic("every kind can meet the target")
    for days_later in [6, 31, 100, 200] {
      later = Scenario { days: copy compared.scenario.days[days_later..], calendar: year }
      expect trial.evaluate(paper, best.policy, later).outcomes[0].seasons
        .all(part => part.meets(90))
    }
  }
}
