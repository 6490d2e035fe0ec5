// Chooses the methods to test for one supplier, tries them all on one scenario, and recommends one.
import parallel
import ./calendar { Calendar, days_in_year }
import ./cap { is_within_caps }
import ./catalog { Days, Item, Positive, Rate, Supplier }
import ./confirming { is_conclusive }
import ./fitting
import ./policy { Kind, Measure, Method, Policy, is_within_a_case }
import ./scenario { Scenario }
import ./simulation { first_units_in, season_demand, starting_units, total_demand }
import ./trial { Trial, is_earned, is_fair, serves_all }

// The numbers of days that one order might be meant to last.
const cycles: List<Positive> = [1, 2, 3, 4, 5, 7, 10, 14, 21, 28, 42, 56, 91, 182, 365]

// A cycle that doesn't repeat this often in the run can't be judged by it.
const fewest_repeats = 10

// With seasons, top-ups that are further apart can skip a season, or not, by the day they start on.
const longest_seasonal_interval = 56

// The nearest whole number of cases, cut to the item's cap, and at least one.
fn lot_of(item: Item, units: F64, year: Calendar) -> Positive {
  cases = (units / F64(item.case_size)).round().to_int() else panic("it's at most a year's sales")
  max(1, cap.cut(cases * item.case_size, item, year) / item.case_size)
}

// The lot for an item that's ordered by itself. That's the economic order quantity, which balances
// freight against holding, up to a year at this season's rate. It's raised if it doesn't meet the
// minimum.
fn solo_lot(supplier: Supplier, item: Item, rate: Rate, year: Calendar) -> Positive {
  year_at_rate = rate.mean() * F64(days_in_year)
  economic = if item.holding_cost == 0 {
    year_at_rate
  } else {
    min(year_at_rate, (2.0 * year_at_rate * F64(supplier.freight) / F64(item.holding_cost)).sqrt())
  }

  for_minimum = supplier.minimum.units.ceil_div(item.unit_cost.units).ceil_div(item.case_size)
  max(lot_of(item, economic, year), for_minimum)
}

fn methods(supplier: Supplier, length: Days, year: Calendar) -> List<Method> {
  claim every kind: Kind {
    any method in result { method.kind() == kind }
  }

  claim if year.has_seasons() {
    every method in result { is_within_caps(method, supplier) }
  }

  claim if year.has_seasons() {
    every method in result {
      if method is :periodic(interval) { interval <= 56 }
    }
  }

  solo_lots = supplier.map_seasons(year, (item, rate) => solo_lot(supplier, item, rate, year))
  var all: List<Method> = [:reorder_point(solo_lots)]
  for at, cycle in cycles {
    // The first cycle is a day, which is tried with every kind.
    invariant at == 0 or every kind: Kind {
      any method in all { method.kind() == kind }
    }

    if cycle > 1 and cycle * fewest_repeats > length { break }

    lots = supplier.map_seasons(year, (item, rate) => lot_of(item, rate.mean() * F64(cycle), year))
    all.push_unique(:reorder_point(lots))
    if cycle <= longest_seasonal_interval or not year.has_seasons() { all.push(:periodic(cycle)) }
    gaps = supplier.map_seasons(year, (item, rate) => cap.cut(rate.sales_over(cycle), item, year))
    all.push_unique(:joint(gaps))
  }

  all
}

spec fn has_verdict(
  trials: [Trial],
  method: Method,
  supplier: Supplier,
  scenario: Scenario,
  measure: Measure,
) -> Bool {
  any tried in trials {
    is_conclusive(tried, supplier, scenario) and match measure {
      :units => tried.policy.method == method
      :cases => is_within_a_case(tried.policy.method, method, supplier.items)
    }
  }
}

// Returns the trials that count as tested. A level that needn't be above its cap isn't allowed, so
// the trial that had one gives way to the trial without it.
fn try_policy(
  supplier: Supplier,
  take policy: Policy,
  future: Scenario,
  measure: Measure,
) -> List<Trial> {
  var trials = confirming.confirm(supplier, policy, future, measure)
  cap.lower_needless_levels(supplier, edit trials[trials.size - 1], future)
  trials
}

fn try_method(
  supplier: Supplier,
  method: Method,
  practice: Scenario,
  future: Scenario,
  measure: Measure,
) -> List<Trial> {
  claim if succeeds {
    every tried in result {
      is_fair(tried, supplier, future) and is_earned(tried, supplier, future)
    }
  }

  claim if succeeds { has_verdict(result, method, supplier, future, measure) }
  claim if succeeds and measure is :cases {
    every tried in result { tried.policy.is_in_whole_cases(supplier.items) }
  }

  claim if succeeds and is_within_caps(method, supplier) {
    every tried in result { is_within_caps(tried.policy.method, supplier) }
  }

  claim if succeeds {
    every tried in result {
      if tried.policy.method is :periodic(_) { tried.policy.method == method }
    }
  }

  levels = fitting.fit(supplier, method, practice)
  in_units = try_policy(supplier, Policy { method, levels }, future, :units)
  if measure is :units { return in_units }

  // Rounded levels have to earn their own figures, so the trials in units don't count.
  rounded = in_units[in_units.size - 1].policy.in_whole_cases(supplier.items)
  try_policy(supplier, rounded, future, :cases)
}

// No item goes short by more than its target allows, whether that's taken as a share of the demand
// beyond its opening stock, or of all its demand. A target's units are hundredths of a percent.
spec fn keeps_shelves_stocked(tried: Trial, supplier: Supplier, scenario: Scenario) -> Bool {
  tried.outcomes.size == supplier.items.size and every i, item in supplier.items {
    demand = total_demand(scenario.days, i)
    beyond_opening = max(demand - starting_units(supplier, i, scenario), 0)
    missed = demand - tried.outcomes[i].overall.from_shelf
    allowed = 10_000 - item.target.units
    missed * 10_000 <= allowed * beyond_opening and missed * 10_000 <= allowed * demand
  }
}

// Nor does it in any season, however well the others were served.
spec fn keeps_seasons_stocked(tried: Trial, supplier: Supplier, scenario: Scenario) -> Bool {
  opaque
  tried.outcomes.size == supplier.items.size and every i, item in supplier.items {
    seasons = tried.outcomes[i].seasons
    seasons.size == scenario.calendar.seasons.size and every s, part in seasons {
      demand = season_demand(scenario.days, i, s)
      judged = demand - first_units_in(scenario.days, i, s, starting_units(supplier, i, scenario))
      (demand - part.from_shelf) * 10_000 <= (10_000 - item.target.units) * max(judged, 0)
    }
  }
}

proof fn seasons_are_stocked(tried: Trial, supplier: Supplier, scenario: Scenario) {
  about keeps_seasons_stocked(tried, supplier, scenario)

  require is_fair(tried, supplier, scenario) and serves_all(tried)

  claim keeps_seasons_stocked(tried, supplier, scenario)

  prove every i in 0..supplier.items.size {
    every s in 0..tried.outcomes[i].seasons.size {
      part = tried.outcomes[i].seasons[s]
      (part.demanded - part.from_shelf) * 10_000
        <= (10_000 - supplier.items[i].target.units) * max(part.demanded - part.opening, 0)
    }
  }
}

pub type Comparison {
  pub readonly supplier: Supplier,
  pub readonly scenario: Scenario,
  pub readonly measure: Measure,
  pub readonly trials: List<Trial>,
  pub readonly recommended: Trial?,
}
  // Every trial faced the same demand.
  claim every tried in @trials { is_fair(tried, @supplier, @scenario) }

  // Each trial's service and costs were earned by the very policy that it names.
  claim every tried in @trials { is_earned(tried, @supplier, @scenario) }

  // If the buyer counts in cases, so did every trial.
  claim if @measure is :cases {
    every tried in @trials { tried.policy.is_in_whole_cases(@supplier.items) }
  }

  // A short season's rate of sales doesn't buy years of stock.
  claim if @scenario.calendar.has_seasons() {
    every tried in @trials { is_within_caps(tried.policy.method, @supplier) }
  }

  // Nor are top-ups so far apart that they all fall in the same few seasons.
  claim if @scenario.calendar.has_seasons() {
    every tried in @trials {
      if tried.policy.method is :periodic(interval) { interval <= 56 }
    }
  }

  // Every kind of policy was tried, and none was given up on while a level was less than ample.
  claim every kind: Kind {
    any tried in @trials {
      tried.policy.method.kind() == kind and is_conclusive(tried, @supplier, @scenario)
    }
  }

  claim (@recommended is none) == every tried in @trials { not serves_all(tried) }
  claim if @recommended is some(chosen) { @trials.has(chosen) and serves_all(chosen) }
  claim if @recommended is some(chosen) { keeps_shelves_stocked(chosen, @supplier, @scenario) }
  claim if @recommended is some(chosen) { keeps_seasons_stocked(chosen, @supplier, @scenario) }
  claim if @recommended is some(chosen) {
    every tried in @trials {
      if serves_all(tried) { chosen.cost <= tried.cost }
    }
  }

  claim if @recommended is some(chosen) {
    @trials.first_where(tried => serves_all(tried) and tried.cost == chosen.cost) == chosen
  }

pub fn compare(
  take supplier: Supplier,
  length: Days,
  seed: Int,
  year: Calendar,
  measure: Measure,
) -> Comparison {
  claim if succeeds {
    identical(result.supplier, old supplier)
      and result.scenario.days.size == length
      and result.measure == measure
  }

  // Policies aren't judged on the draws that their levels were fitted to.
  claim if succeeds {
    result.scenario == scenario.draw(old supplier, length, seed, :judging, year)
  }

  // No method is dropped on the way, though it might have been the cheapest.
  claim if succeeds {
    every method in methods(old supplier, length, year) {
      has_verdict(result.trials, method, result.supplier, result.scenario, measure)
    }
  }

  practice = scenario.draw(supplier, length, seed, :practice, year)
  future = scenario.draw(supplier, length, seed, :judging, year)
  batches = parallel.map(
    methods(supplier, length, year),
    method => try_method(supplier, method, practice, future, measure),
  )

  var trials = List<Trial>()
  for batch in batches { trials.extend(batch) }

  recommended = trial.recommend(trials)
  Comparison { supplier, scenario: future, measure, trials, recommended }
}
