// A short season's rate, kept up for months, would come to many years' sales. So with seasons, each
// item has a cap. Lots, gaps and first guesses are simply cut to it. A level may be above it to
// meet a target, so it's only lowered if a new trial shows that it can be.
import ./calendar { Calendar }
import ./catalog { Item, Positive, Supplier }
import ./policy { Method }
import ./scenario { Scenario }
import ./stock { Count }
import ./trial { Trial, is_earned, is_fair, serves_all }

// An item's cap is a year's sales, rounded up to whole cases, and at least one case.
fn in_cases(item: Item) -> Positive { max(1, item.history.year_of_sales.ceil_div(item.case_size)) }

pub fn in_units(item: Item) -> Positive { in_cases(item) * item.case_size }

// Without seasons there's no cap, and nothing is cut.
pub fn cut(units: Count, item: Item, year: Calendar) -> Count {
  if year.has_seasons() { min(units, in_units(item)) } else { units }
}

// No lot or gap is above its item's cap, except a lot that one case less would put under the
// minimum.
pub spec fn is_within_caps(method: Method, supplier: Supplier) -> Bool {
  match method {
    :reorder_point(lots) => every row in lots {
      every i, item in supplier.items {
        lot = row.get(i) else 1
        lot <= in_cases(item)
          or (lot - 1) * item.case_size * item.unit_cost.units < supplier.minimum.units
      }
    }
    :periodic(_) => true
    :joint(gaps) => every row in gaps {
      every i, item in supplier.items { (row.get(i) else 0) <= in_cases(item) * item.case_size }
    }
  }
}

// Lowers these items' levels in one season to their caps, except where a target would be missed,
// and replaces `best` with the trial of the levels that are left.
fn try_at_caps(
  supplier: Supplier,
  edit best: Trial,
  season: Size,
  indexes: [Size],
  scenario: Scenario,
) {
  proved require is_fair(best, supplier, scenario) and is_earned(best, supplier, scenario)
  claim is_fair(best, supplier, scenario) and is_earned(best, supplier, scenario)
  claim best.policy.method == (old best).policy.method
  claim best == old best or serves_all(best)
  claim if (old best).policy.is_in_whole_cases(supplier.items) {
    best.policy.is_in_whole_cases(supplier.items)
  }

  if indexes.is_empty() { return }
  var policy = copy best.policy
  for i in indexes { policy.levels[season][i] = in_units(supplier.items[i]) }
  tried = trial.evaluate(supplier, policy, scenario)
  if tried.meets_targets() {
    best = tried
    return
  }

  served = indexes.filter(i => tried.outcomes[i].meets_target())
  if served.size < indexes.size {
    try_at_caps(supplier, edit best, season, served, scenario)
  } else if indexes.size > 1 {
    // Another item missed its target, since the orders moved, and any of these may be why.
    try_at_caps(supplier, edit best, season, indexes[..indexes.size / 2], scenario)
    try_at_caps(supplier, edit best, season, indexes[indexes.size / 2..], scenario)
  }
}

// Lowers each level that's above its item's cap to the cap, unless a target would then be missed.
// Such levels are left in a season that fitting gave up on, or that confirming raised along with
// the others. A season's are tried together, since a run for each would be too slow.
pub fn lower_needless_levels(supplier: Supplier, edit best: Trial, scenario: Scenario) {
  proved require is_fair(best, supplier, scenario) and is_earned(best, supplier, scenario)
  claim is_fair(best, supplier, scenario) and is_earned(best, supplier, scenario)
  claim best.policy.method == (old best).policy.method
  claim best == old best or serves_all(best)
  claim if (old best).policy.is_in_whole_cases(supplier.items) {
    best.policy.is_in_whole_cases(supplier.items)
  }

  if not best.meets_targets() { return }
  loop {
    before = copy best.policy.levels
    for season, levels in before {
      var above = List<Size>()
      for i, item in supplier.items {
        if cut(levels[i], item, scenario.calendar) < levels[i] { above.push(i) }
      }

      try_at_caps(supplier, edit best, season, above, scenario)
    }

    if best.policy.levels == before { return }
  }
}
