// Tests a proposed policy on the run that it's judged by, and raises the levels that fall short.
import ./bounds { Bounds, is_ample, seasons_to_raise }
import ./calendar { Calendar }
import ./catalog { Positive, Supplier }
import ./policy { Levels, Measure, Policy }
import ./scenario { Scenario }
import ./trial { Trial, is_earned, is_fair, is_served }

// The search didn't give up early: any item that still misses its target had an ample level in
// every season.
pub spec fn is_conclusive(tried: Trial, supplier: Supplier, scenario: Scenario) -> Bool {
  opaque
  every i, outcome in tried.outcomes {
    is_served(outcome) or every season in 0..scenario.calendar.season_count() {
      is_ample(tried.policy.level(season, i), supplier, i, scenario)
    }
  }
}

// The levels to move toward after this trial. An item that missed its target aims for the safe
// level in each season that should be raised. If they're all safe already, it aims for the ample
// level in all of them.
fn next_goals(tried: Trial, bounds: Bounds, year: Calendar) -> Levels {
  claim if result == tried.policy.levels {
    every i, outcome in tried.outcomes {
      is_served(outcome) or every row in tried.policy.levels { row[i] >= bounds.ample[i] }
    }
  }

  levels = tried.policy.levels
  too_low = List.filled_by(tried.outcomes.size, i => {
    has_room = List.filled_by(levels.size, s => levels[s][i] < bounds.safe[s][i])
    seasons_to_raise(tried.outcomes[i], has_room, year)
  })

  List.filled_by(levels.size, s => List.filled_by(too_low.size, i => {
    if tried.outcomes[i].meets_target() { return levels[s][i] }
    if too_low[i].is_empty() { return max(levels[s][i], bounds.ample[i]) }
    if too_low[i].has(s) { bounds.safe[s][i] } else { levels[s][i] }
  }))
}

// Raises each level that's under its goal to a multiple of its item's step, and doubles its next
// raise.
fn raise(edit levels: Levels, edit raises: List<List<Int>>, goals: Levels, steps: [Positive]) {
  proved require every row in levels { row.size == steps.size }
  claim levels.size == old levels.size and every row in levels { row.size == steps.size }
  claim every s, row in levels {
    every i, level in row { level == (old levels)[s][i] or level % steps[i] == 0 }
  }

  for s, edit row in levels {
    for i, edit level in row {
      if level >= goals[s][i] { continue }
      level = min(level + raises[s][i], goals[s][i]).round_up(steps[i])
      raises[s][i] *= 2
    }
  }
}

// Tries a policy, and raises the levels of each item that misses its target, until none does or
// can. It never lowers one, which would reward a policy for its luck in this scenario. Returns
// every trial.
pub fn confirm(
  supplier: Supplier,
  take policy: Policy,
  scenario: Scenario,
  measure: Measure,
) -> List<Trial> {
  require policy.levels.size == scenario.calendar.season_count()
  require every levels in policy.levels { levels.size == supplier.items.size }
  claim if succeeds {
    every tried in result {
      is_fair(tried, supplier, scenario) and is_earned(tried, supplier, scenario)
    }
  }

  claim if succeeds {
    every tried in result { tried.policy.method == (old policy).method }
  }

  claim if succeeds { result.size > 0 and result[0].policy == old policy }
  claim if succeeds { is_conclusive(result[result.size - 1], supplier, scenario) }
  claim if succeeds and measure is :cases and (old policy).is_in_whole_cases(supplier.items) {
    every tried in result { tried.policy.is_in_whole_cases(supplier.items) }
  }

  bounds = Bounds.new(supplier, policy.method, scenario)
  steps = supplier.items.map(item => Positive(measure.step(item)))
  var raises = policy.levels.map(row => row.map(level => max(1, level / 100)))
  var trials = List<Trial>()
  loop {
    invariant if trials.size == 0 { policy == old policy } else { trials[0].policy == old policy }

    tried = trial.evaluate(supplier, copy policy, scenario)
    goals = next_goals(tried, bounds, scenario.calendar)
    trials.push(tried)
    if goals == policy.levels { return trials }
    raise(edit policy.levels, edit raises, goals, steps)
  }
}
