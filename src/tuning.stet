// Looks for the lowest levels at which one method of ordering meets every item's target. This only
// proposes policies. Each is judged by its own trial, so a poor guess can't be recommended wrongly.
import ./catalog { Rate, Supplier }
import ./policy { Method, Policy }
import ./scenario { Scenario }
import ./simulation { starting_units, total_demand }
import ./stock { Count }
import ./trial { Outcome, Trial, is_earned, is_fair, is_served }

// The search for one item's level in one season. It climbs in growing steps until a level is
// enough, and then halves the range. It gives up at the ceiling.
type Bracket { too_low: Int = -1, enough: Count? = none, step: Int, ceiling: Count }

// At such a level, the first order alone meets the minimum and covers the whole run.
spec fn is_ample(level: Int, supplier: Supplier, index: Int, scenario: Scenario) -> Bool {
  extra = level - starting_units(supplier, index, scenario) - total_demand(scenario.days, index)
  0 <= index < supplier.items.size
    and extra * supplier.items[index].unit_cost.units >= supplier.minimum.units
}

// The search didn't give up early: any item that still misses its target had an ample level in
// every season.
pub spec fn is_conclusive(tried: Trial, supplier: Supplier, scenario: Scenario) -> Bool {
  every i, outcome in tried.outcomes {
    is_served(outcome) or every season in 0..tried.policy.levels.size {
      is_ample(tried.policy.level(season, i), supplier, i, scenario)
    }
  }
}

fn ceiling(supplier: Supplier, index: Size, scenario: Scenario) -> Count {
  claim every level: Count {
    is_ample(level, supplier, index, scenario) == (level >= result)
  }

  item = supplier.items[index]
  for_minimum = supplier.minimum.units.ceil_div(item.unit_cost.units)
  simulation.opening_stock(supplier, index, scenario)
    + for_minimum
    + scenario.days.sum(day => day.demand[index])
}

// A level is settled once it's known to within one unit, or half a percent.
fn Bracket.is_settled(self) -> Bool {
  if @enough is some(level) {
    level - @too_low <= max(1, level / 200)
  } else {
    @too_low >= @ceiling
  }
}

fn Bracket.level(self) -> Count {
  if @is_settled() { return @enough else @too_low }
  if @enough is some(level) { (@too_low + level) / 2 } else { min(@too_low + @step, @ceiling) }
}

fn Bracket.learn(edit self, is_enough: Bool) {
  if @is_settled() { return }
  if is_enough {
    @enough = @level()
  } else {
    @too_low = @level()
    if @enough is none { @step *= 2 }
  }
}

// Average sales until the next order could arrive.
fn first_guess(supplier: Supplier, method: Method, rate: Rate) -> Count {
  days_between_reviews = if method is :periodic(interval) { interval } else { 1 }
  rate.sales_over(supplier.longest_wait() + days_between_reviews)
}

// Returns the lowest level that was enough for each season and item, or else the first guess. They
// are all searched at once.
pub fn fit(supplier: Supplier, method: Method, practice: Scenario) -> List<List<Count>> {
  guesses =
    supplier.map_seasons(practice.calendar, (_, rate) => first_guess(supplier, method, rate))
  var brackets = guesses.map(row => List.filled_by(row.size, i => Bracket {
    step: row[i] + 1,
    ceiling: ceiling(supplier, i, practice),
  }))

  while brackets.any(row => row.any(bracket => not bracket.is_settled())) {
    levels = brackets.map(row => row.map(bracket => bracket.level()))
    tried = trial.evaluate(supplier, Policy { method: copy method, levels }, practice)
    for season, edit row in brackets {
      for i, edit bracket in row { bracket.learn(tried.outcomes[i].meets_target_in(season)) }
    }
  }

  List.filled_by(guesses.size, season => {
    List.filled_by(supplier.items.size, i => brackets[season][i].enough else guesses[season][i])
  })
}

// Of the seasons whose levels have room to rise, returns those in which the item missed its target.
// If it only missed in others, it returns them all, since their stock carries over.
fn seasons_to_raise(outcome: Outcome, has_room: [Bool]) -> List<Int> {
  claim result.is_empty() == (is_served(outcome) or not has_room.has(true))

  if outcome.meets_target() { return [] }
  open = List.filled_by(has_room.size, season => season).filter(season => has_room[season])
  short = open.filter(season => not outcome.meets_target_in(season))
  if short.is_empty() { open } else { short }
}

// Tries a policy, and raises the level of each item that misses its target, until none does or can.
// It never lowers one, which would reward a policy for its luck in this scenario. Returns every
// trial.
pub fn confirm(supplier: Supplier, take policy: Policy, scenario: Scenario) -> List<Trial> {
  require policy.levels.size == scenario.calendar.season_count()
  require every levels in policy.levels { levels.size == supplier.items.size }
  claim if succeeds {
    every tried in result {
      is_fair(tried, supplier, scenario) and is_earned(tried, supplier, scenario)
    }
  }

  claim if succeeds {
    every tried in result { tried.policy.method == (old policy).method }
  }

  claim if succeeds { result.size > 0 and result[0].policy == old policy }
  claim if succeeds { is_conclusive(result[result.size - 1], supplier, scenario) }

  ceilings = List.filled_by(supplier.items.size, i => ceiling(supplier, i, scenario))
  var raises = policy.levels.map(row => row.map(level => max(1, level / 100)))
  var trials = List<Trial>()
  loop {
    invariant if trials.size == 0 { policy == old policy } else { trials[0].policy == old policy }

    tried = trial.evaluate(supplier, copy policy, scenario)
    var is_done = true
    for i, outcome in tried.outcomes {
      has_room = tried.policy.levels.map(row => row[i] < ceilings[i])
      for season in seasons_to_raise(outcome, has_room) {
        policy.levels[season][i] = min(policy.levels[season][i] + raises[season][i], ceilings[i])
        raises[season][i] *= 2
        is_done = false
      }
    }

    trials.push(tried)
    if is_done { return trials }
  }
}
