// Looks for the lowest levels at which one method of ordering meets every item's target. This only
// proposes policies. Each is judged by its own trial, so a poor guess can't be recommended wrongly.
import ./catalog { Item, Supplier }
import ./policy { Method, Policy }
import ./scenario { Scenario }
import ./simulation
import ./stock { Count }
import ./trial { Trial, is_fair }

// The search for one item's level. It climbs in growing steps until a level is enough, and then
// halves the range. It gives up at the ceiling.
type Bracket { too_low: Int = -1, enough: Count? = none, step: Int, ceiling: Count }

// At this level, the first order alone meets the minimum and covers the whole run.
fn ceiling(supplier: Supplier, item: Item, demand: Count) -> Count {
  simulation.opening_stock(supplier, item)
    + demand
    + supplier.minimum.units.ceil_div(item.unit_cost.units)
}

// A level is settled once it's known to within one unit, or half a percent.
fn Bracket.is_settled(self) -> Bool {
  if @enough is some(level) {
    level - @too_low <= max(1, level / 200)
  } else {
    @too_low >= @ceiling
  }
}

fn Bracket.level(self) -> Count {
  if @is_settled() { return @enough else @too_low }
  if @enough is some(level) { (@too_low + level) / 2 } else { min(@too_low + @step, @ceiling) }
}

fn Bracket.learn(edit self, is_enough: Bool) {
  if @is_settled() { return }
  if is_enough {
    @enough = @level()
  } else {
    @too_low = @level()
    if @enough is none { @step *= 2 }
  }
}

fn first_brackets(supplier: Supplier, method: Method, scenario: Scenario) -> List<Bracket> {
  days_at_risk = supplier.longest_wait() + if method is :periodic(interval) { interval } else { 1 }
  List.filled_by(supplier.items.size, i => Bracket {
    step: supplier.items[i].history.sales_over(days_at_risk) + 1,
    ceiling: ceiling(supplier, supplier.items[i], scenario.days.sum(day => day.demand[i])),
  })
}

// Returns every trial that it made. All of the items' levels are searched at once.
pub fn tune(supplier: Supplier, method: Method, scenario: Scenario) -> List<Trial> {
  claim if succeeds {
    every tried in result { is_fair(tried, supplier, scenario) }
  }

  var trials = List<Trial>(), brackets = first_brackets(supplier, method, scenario)
  while brackets.any(bracket => not bracket.is_settled()) {
    tried = trial.evaluate(
      supplier,
      Policy { method, levels: brackets.map(bracket => bracket.level()) },
      scenario,
    )
    for i, edit bracket in brackets { bracket.learn(tried.outcomes[i].meets_target()) }
    trials.push(tried)
  }

  // Items share orders, so a level that was enough may fall short once the others have moved. From
  // here on levels only rise, so that two items can't keep unsettling each other.
  var levels = brackets.map(bracket => bracket.level())
  var raises = levels.map(level => max(1, level / 100))
  loop {
    tried = trial.evaluate(supplier, Policy { method, levels }, scenario)
    var is_done = true
    for i, outcome in tried.outcomes {
      if outcome.meets_target() or levels[i] >= brackets[i].ceiling { continue }
      levels[i] = min(levels[i] + raises[i], brackets[i].ceiling)
      raises[i] *= 2
      is_done = false
    }

    if trials.all(earlier => earlier.policy.levels != tried.policy.levels) { trials.push(tried) }
    if is_done { return trials }
  }
}
