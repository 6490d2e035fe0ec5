// Lowers the levels that are needlessly above their items' caps.
import ./catalog { Supplier }
import ./scenario { Scenario }
import ./trial { Trial, is_earned, is_fair, serves_all }

// Cuts these items' levels in one season to their caps, except where a target would be missed, and
// replaces `best` with the trial of the levels that are left.
fn cut_levels(
  supplier: Supplier,
  edit best: Trial,
  season: Size,
  indexes: [Size],
  scenario: Scenario,
) {
  proved require is_fair(best, supplier, scenario) and is_earned(best, supplier, scenario)
  claim is_fair(best, supplier, scenario) and is_earned(best, supplier, scenario)
  claim best.policy.method == (old best).policy.method
  claim best == old best or serves_all(best)
  claim if (old best).policy.is_in_whole_cases(supplier.items) {
    best.policy.is_in_whole_cases(supplier.items)
  }

  if indexes.is_empty() { return }
  var policy = copy best.policy
  for i in indexes { policy.levels[season][i] = supplier.items[i].cap_in_units() }
  tried = trial.evaluate(supplier, policy, scenario)
  if tried.meets_targets() {
    best = tried
    return
  }

  served = indexes.filter(i => tried.outcomes[i].meets_target())
  if served.size < indexes.size {
    cut_levels(supplier, edit best, season, served, scenario)
  } else if indexes.size > 1 {
    // Another item missed its target, since the orders moved, and any of these may be why.
    cut_levels(supplier, edit best, season, indexes[..indexes.size / 2], scenario)
    cut_levels(supplier, edit best, season, indexes[indexes.size / 2..], scenario)
  }
}

// With seasons, lowers each level that's above its item's cap to the cap, unless a target would
// then be missed. The search leaves such levels in a season that it gave up on, or that it raised
// along with the others. A season's are tried together, since a run for each would be too slow.
pub fn cut_to_caps(supplier: Supplier, edit best: Trial, scenario: Scenario) {
  proved require is_fair(best, supplier, scenario) and is_earned(best, supplier, scenario)
  claim is_fair(best, supplier, scenario) and is_earned(best, supplier, scenario)
  claim best.policy.method == (old best).policy.method
  claim best == old best or serves_all(best)
  claim if (old best).policy.is_in_whole_cases(supplier.items) {
    best.policy.is_in_whole_cases(supplier.items)
  }

  if not scenario.calendar.has_seasons() or not best.meets_targets() { return }
  loop {
    before = copy best.policy.levels
    for season, levels in before {
      var above = List<Size>()
      for i, item in supplier.items {
        if levels[i] > item.cap_in_units() { above.push(i) }
      }

      cut_levels(supplier, edit best, season, above, scenario)
    }

    if best.policy.levels == before { return }
  }
}
