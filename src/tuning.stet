// Looks for the lowest levels at which one method of ordering meets every item's target. This only
// proposes policies. Each is judged by its own trial, so a poor guess can't be recommended wrongly.
import ./calendar { Calendar }
import ./catalog { Positive, Supplier }
import ./policy { Measure, Method, Policy }
import ./scenario { Scenario }
import ./simulation { starting_units, total_demand }
import ./stock { Count }
import ./trial { Outcome, Trial, is_earned, is_fair, is_served, serves_all }

// The search for one item's level in one season. It climbs in growing steps until a level is
// enough, and then halves the range. It gives up at the ceiling.
type Bracket { too_low: Int = -1, enough: Count? = none, step: Int, ceiling: Count }

// At such a level, the first order alone meets the minimum and covers the whole run.
spec fn is_ample(level: Int, supplier: Supplier, index: Int, scenario: Scenario) -> Bool {
  extra = level - starting_units(supplier, index, scenario) - total_demand(scenario.days, index)
  0 <= index < supplier.items.size
    and extra * supplier.items[index].unit_cost.units >= supplier.minimum.units
}

// The search didn't give up early: any item that still misses its target had an ample level in
// every season.
pub spec fn is_conclusive(tried: Trial, supplier: Supplier, scenario: Scenario) -> Bool {
  opaque
  every i, outcome in tried.outcomes {
    is_served(outcome) or every season in 0..scenario.calendar.season_count() {
      is_ample(tried.policy.level(season, i), supplier, i, scenario)
    }
  }
}

fn ceiling(supplier: Supplier, index: Size, scenario: Scenario) -> Count {
  claim every level: Count {
    is_ample(level, supplier, index, scenario) == (level >= result)
  }

  item = supplier.items[index]
  for_minimum = supplier.minimum.units.ceil_div(item.unit_cost.units)
  simulation.opening_stock(supplier, index, scenario)
    + for_minimum
    + scenario.days.sum(day => day.demand[index])
}

// A level is settled once it's known to within one unit, or half a percent.
fn Bracket.is_settled(self) -> Bool {
  if @enough is some(level) {
    level - @too_low <= max(1, level / 200)
  } else {
    @too_low >= @ceiling
  }
}

fn Bracket.has_given_up(self) -> Bool { @enough is none and @is_settled() }

fn Bracket.level(self) -> Count {
  if @is_settled() { return @enough else @too_low }
  if @enough is some(level) { (@too_low + level) / 2 } else { min(@too_low + @step, @ceiling) }
}

fn Bracket.learn(edit self, is_enough: Bool) {
  if @is_settled() { return }
  if is_enough {
    @enough = @level()
  } else {
    @too_low = @level()
    if @enough is none { @step *= 2 }
  }
}

// The most days from one review until the next one's order arrives.
fn days_to_cover(supplier: Supplier, method: Method) -> Positive {
  supplier.longest_wait() + if method is :periodic(interval) { interval } else { 1 }
}

// For each season, the most that an item is asked for in the `length` days after an evening that
// orders for that season.
fn peak_demand(scenario: Scenario, index: Size, length: Positive) -> List<Count> {
  days = scenario.days
  var peaks = List.filled(scenario.calendar.season_count(), Count(0)), coming = 0
  for today, day in reverse days {
    peaks[day.season_ahead] = max(peaks[day.season_ahead], coming)
    coming += day.demand[index]
    if days.get(today + length) is some(later) { coming -= later.demand[index] }
  }

  peaks
}

// About how many days an order may be held back in a season, until it's worth the minimum.
fn days_held_back(supplier: Supplier, method: Method, season: Size) -> F64 {
  daily = supplier.items.sum(item => item.history.rate(season).mean() * F64(item.unit_cost))
  if method is :joint(_) or daily == 0.0 { 0.0 } else { F64(supplier.minimum) / daily }
}

// Returns a list for each item, of the level at which each season's own orders can do no more.
// What it still misses then comes before they arrive, and needs stock from the season before. A
// higher level could only help by holding stock for a year. With no seasons, this is the ceiling.
fn safe_levels(
  supplier: Supplier,
  method: Method,
  scenario: Scenario,
  ceilings: [Count],
) -> List<List<Count>> {
  (items, year) = (supplier.items, scenario.calendar)
  if not year.has_seasons() { return List.filled_by(items.size, i => [ceilings[i]]) }

  waits = List.filled_by(year.seasons.size, season => days_held_back(supplier, method, season))
  List.filled_by(items.size, i => {
    var levels = peak_demand(scenario, i, days_to_cover(supplier, method) - 1)
    for season, edit level in levels {
      meanwhile = items[i].history.rate(season).mean() * waits[season]
      level += meanwhile.ceil().to_int() else panic("it's at most the minimum's worth")
    }

    levels
  })
}

// For each season in which an item missed its target, returns that season if its level has room to
// rise, or else the nearest one before it that has.
fn seasons_to_raise(outcome: Outcome, has_room: [Bool], year: Calendar) -> List<Size> {
  claim every season in result { season < has_room.size and has_room[season] }

  var chosen = List<Size>()
  if not has_room.has(true) { return chosen }
  for missed in 0..has_room.size {
    if outcome.meets_target_in(missed) { continue }
    var season: Size = missed
    while not has_room[season] { season = year.season_before(season) }
    chosen.push(season)
  }

  chosen
}

// The search for one item's levels, with a bracket for each season.
type Search { at_start: List<Bracket>, brackets: List<Bracket> }

fn Search.has_room(self) -> List<Bool> { @brackets.map(bracket => not bracket.has_given_up()) }

fn Search.learn(edit self, outcome: Outcome, year: Calendar) {
  had_room = @has_room()
  too_low = seasons_to_raise(outcome, had_room, year)
  for season, edit bracket in @brackets { bracket.learn(not too_low.has(season)) }
  if @has_room() == had_room { return }

  // Another season now has to make up for the one that gave up, so what was enough may not be.
  for season, edit bracket in @brackets {
    if not bracket.has_given_up() { bracket = @at_start[season] }
  }
}

// Returns the lowest level that was enough for each season and item. An item for which none were
// gets its first guesses, which are average sales until the next order could arrive, cut to its
// cap. All of the levels are searched at once.
pub fn fit(supplier: Supplier, method: Method, practice: Scenario) -> List<List<Count>> {
  (year, days) = (practice.calendar, days_to_cover(supplier, method))
  guesses = supplier.map_seasons(year, (_, rate) => Count(rate.sales_over(days)))
  ceilings = List.filled_by(supplier.items.size, i => ceiling(supplier, i, practice))
  var searches = List<Search>()
  for i, safe in safe_levels(supplier, method, practice, ceilings) {
    brackets = List.filled_by(safe.size, s => Bracket { step: guesses[s][i] + 1, ceiling: safe[s] })
    searches.push(Search { at_start: brackets, brackets })
  }

  while searches.any(search => search.brackets.any(bracket => not bracket.is_settled())) {
    levels = List.filled_by(guesses.size, s => searches.map(search => search.brackets[s].level()))
    tried = trial.evaluate(supplier, Policy { method: copy method, levels }, practice)
    for i, edit search in searches { search.learn(tried.outcomes[i], year) }
  }

  var fitted =
    supplier.map_seasons(year, (item, rate) => Count(item.cut_to_cap(rate.sales_over(days), year)))
  for i, search in searches {
    if not search.has_room().has(true) { continue }
    for season, bracket in search.brackets { fitted[season][i] = bracket.level() }
  }

  fitted
}

// How high an item's level may go next in each season. If they're all safe and it still misses its
// target, they rise together to the ceiling.
fn next_limits(
  outcome: Outcome,
  levels: [Count],
  safe: [Count],
  highest: Count,
  year: Calendar,
) -> List<Count> {
  claim result.size == levels.size
  claim if result == levels {
    is_served(outcome) or every level in levels { level >= highest }
  }

  if outcome.meets_target() { return levels }
  has_room = List.filled_by(levels.size, s => levels[s] < safe[s])
  too_low = seasons_to_raise(outcome, has_room, year)
  if too_low.is_empty() { return levels.map(level => Count(max(level, highest))) }
  List.filled_by(levels.size, s => if too_low.has(s) { safe[s] } else { levels[s] })
}

// Raises each level that's under its limit to a multiple of its item's step, and doubles its next
// raise. `limits` has a list for each item.
fn raise(
  edit levels: List<List<Count>>,
  edit raises: List<List<Int>>,
  limits: [List<Count>],
  steps: [Positive],
) {
  proved require every row in levels { row.size == limits.size }
  proved require steps.size == limits.size
  claim levels.size == old levels.size and every row in levels { row.size == limits.size }
  claim every s, row in levels {
    every i, level in row { level == (old levels)[s][i] or level % steps[i] == 0 }
  }

  for s, edit row in levels {
    for i, edit level in row {
      if level >= limits[i][s] { continue }
      level = min(level + raises[s][i], limits[i][s]).round_up(steps[i])
      raises[s][i] *= 2
    }
  }
}

// Tries a policy, and raises the levels of each item that misses its target, until none does or
// can. It never lowers one, which would reward a policy for its luck in this scenario. Returns
// every trial.
pub fn confirm(
  supplier: Supplier,
  take policy: Policy,
  scenario: Scenario,
  measure: Measure = :units,
) -> List<Trial> {
  require policy.levels.size == scenario.calendar.season_count()
  require every levels in policy.levels { levels.size == supplier.items.size }
  claim if succeeds {
    every tried in result {
      is_fair(tried, supplier, scenario) and is_earned(tried, supplier, scenario)
    }
  }

  claim if succeeds {
    every tried in result { tried.policy.method == (old policy).method }
  }

  claim if succeeds { result.size > 0 and result[0].policy == old policy }
  claim if succeeds { is_conclusive(result[result.size - 1], supplier, scenario) }
  claim if succeeds and measure is :cases and (old policy).is_in_whole_cases(supplier.items) {
    every tried in result { tried.policy.is_in_whole_cases(supplier.items) }
  }

  ceilings = List.filled_by(supplier.items.size, i => ceiling(supplier, i, scenario))
  safe = safe_levels(supplier, policy.method, scenario, ceilings)
  steps = supplier.items.map(item => Positive(measure.step(item)))
  var raises = policy.levels.map(row => row.map(level => max(1, level / 100)))
  var trials = List<Trial>()
  loop {
    invariant if trials.size == 0 { policy == old policy } else { trials[0].policy == old policy }

    tried = trial.evaluate(supplier, copy policy, scenario)
    by_item = List.filled_by(ceilings.size, i => tried.policy.levels.map(row => row[i]))
    limits = List.filled_by(ceilings.size, i => {
      next_limits(tried.outcomes[i], by_item[i], safe[i], ceilings[i], scenario.calendar)
    })

    trials.push(tried)
    if limits == by_item { return trials }
    raise(edit policy.levels, edit raises, limits, steps)
  }
}

// Cuts these items' levels in one season to their caps, except where a target would be missed, and
// replaces `best` with the trial of the levels that are left.
fn cut_levels(
  supplier: Supplier,
  edit best: Trial,
  season: Size,
  indexes: [Size],
  scenario: Scenario,
) {
  proved require is_fair(best, supplier, scenario) and is_earned(best, supplier, scenario)
  claim is_fair(best, supplier, scenario) and is_earned(best, supplier, scenario)
  claim best.policy.method == (old best).policy.method
  claim best == old best or serves_all(best)
  claim if (old best).policy.is_in_whole_cases(supplier.items) {
    best.policy.is_in_whole_cases(supplier.items)
  }

  if indexes.is_empty() { return }
  var policy = copy best.policy
  for i in indexes { policy.levels[season][i] = supplier.items[i].cap_in_units() }
  tried = trial.evaluate(supplier, policy, scenario)
  if tried.meets_targets() {
    best = tried
    return
  }

  served = indexes.filter(i => tried.outcomes[i].meets_target())
  if served.size < indexes.size {
    cut_levels(supplier, edit best, season, served, scenario)
  } else if indexes.size > 1 {
    // Another item missed its target, since the orders moved, and any of these may be why.
    cut_levels(supplier, edit best, season, indexes[..indexes.size / 2], scenario)
    cut_levels(supplier, edit best, season, indexes[indexes.size / 2..], scenario)
  }
}

// With seasons, lowers each level that's above its item's cap to the cap, unless a target would
// then be missed. The search leaves such levels in a season that it gave up on, or that it raised
// along with the others. A season's are tried together, since a run for each would be too slow.
pub fn cut_to_caps(supplier: Supplier, edit best: Trial, scenario: Scenario) {
  proved require is_fair(best, supplier, scenario) and is_earned(best, supplier, scenario)
  claim is_fair(best, supplier, scenario) and is_earned(best, supplier, scenario)
  claim best.policy.method == (old best).policy.method
  claim best == old best or serves_all(best)
  claim if (old best).policy.is_in_whole_cases(supplier.items) {
    best.policy.is_in_whole_cases(supplier.items)
  }

  if not scenario.calendar.has_seasons() or not best.meets_targets() { return }
  loop {
    before = copy best.policy.levels
    for season, levels in before {
      var above = List<Size>()
      for i, item in supplier.items {
        if levels[i] > item.cap_in_units() { above.push(i) }
      }

      cut_levels(supplier, edit best, season, above, scenario)
    }

    if best.policy.levels == before { return }
  }
}
