// Tests a proposed policy on the run that it's judged by, and raises the levels that fall short.
import ./bounds { ceiling, is_ample, safe_levels, seasons_to_raise }
import ./calendar { Calendar }
import ./catalog { Positive, Supplier }
import ./policy { Measure, Policy }
import ./scenario { Scenario }
import ./stock { Count }
import ./trial { Outcome, Trial, is_earned, is_fair, is_served }

// The search didn't give up early: any item that still misses its target had an ample level in
// every season.
pub spec fn is_conclusive(tried: Trial, supplier: Supplier, scenario: Scenario) -> Bool {
  opaque
  every i, outcome in tried.outcomes {
    is_served(outcome) or every season in 0..scenario.calendar.season_count() {
      is_ample(tried.policy.level(season, i), supplier, i, scenario)
    }
  }
}

// How high an item's level may go next in each season. If they're all safe and it still misses its
// target, they rise together to the ceiling.
fn next_limits(
  outcome: Outcome,
  levels: [Count],
  safe: [Count],
  highest: Count,
  year: Calendar,
) -> List<Count> {
  claim result.size == levels.size
  claim if result == levels {
    is_served(outcome) or every level in levels { level >= highest }
  }

  if outcome.meets_target() { return levels }
  has_room = List.filled_by(levels.size, s => levels[s] < safe[s])
  too_low = seasons_to_raise(outcome, has_room, year)
  if too_low.is_empty() { return levels.map(level => Count(max(level, highest))) }
  List.filled_by(levels.size, s => if too_low.has(s) { safe[s] } else { levels[s] })
}

// Raises each level that's under its limit to a multiple of its item's step, and doubles its next
// raise. `limits` has a list for each item.
fn raise(
  edit levels: List<List<Count>>,
  edit raises: List<List<Int>>,
  limits: [List<Count>],
  steps: [Positive],
) {
  proved require every row in levels { row.size == limits.size }
  proved require steps.size == limits.size
  claim levels.size == old levels.size and every row in levels { row.size == limits.size }
  claim every s, row in levels {
    every i, level in row { level == (old levels)[s][i] or level % steps[i] == 0 }
  }

  for s, edit row in levels {
    for i, edit level in row {
      if level >= limits[i][s] { continue }
      level = min(level + raises[s][i], limits[i][s]).round_up(steps[i])
      raises[s][i] *= 2
    }
  }
}

// Tries a policy, and raises the levels of each item that misses its target, until none does or
// can. It never lowers one, which would reward a policy for its luck in this scenario. Returns
// every trial.
pub fn confirm(
  supplier: Supplier,
  take policy: Policy,
  scenario: Scenario,
  measure: Measure = :units,
) -> List<Trial> {
  require policy.levels.size == scenario.calendar.season_count()
  require every levels in policy.levels { levels.size == supplier.items.size }
  claim if succeeds {
    every tried in result {
      is_fair(tried, supplier, scenario) and is_earned(tried, supplier, scenario)
    }
  }

  claim if succeeds {
    every tried in result { tried.policy.method == (old policy).method }
  }

  claim if succeeds { result.size > 0 and result[0].policy == old policy }
  claim if succeeds { is_conclusive(result[result.size - 1], supplier, scenario) }
  claim if succeeds and measure is :cases and (old policy).is_in_whole_cases(supplier.items) {
    every tried in result { tried.policy.is_in_whole_cases(supplier.items) }
  }

  ceilings = List.filled_by(supplier.items.size, i => ceiling(supplier, i, scenario))
  safe = safe_levels(supplier, policy.method, scenario, ceilings)
  steps = supplier.items.map(item => Positive(measure.step(item)))
  var raises = policy.levels.map(row => row.map(level => max(1, level / 100)))
  var trials = List<Trial>()
  loop {
    invariant if trials.size == 0 { policy == old policy } else { trials[0].policy == old policy }

    tried = trial.evaluate(supplier, copy policy, scenario)
    by_item = List.filled_by(ceilings.size, i => tried.policy.levels.map(row => row[i]))
    limits = List.filled_by(ceilings.size, i => {
      next_limits(tried.outcomes[i], by_item[i], safe[i], ceilings[i], scenario.calendar)
    })

    trials.push(tried)
    if limits == by_item { return trials }
    raise(edit policy.levels, edit raises, limits, steps)
  }
}
