// How far it's worth raising a level, and in which season. Fitting and confirming both go by this.
import ./calendar { Calendar }
import ./catalog { Positive, Supplier }
import ./policy { Method }
import ./scenario { Scenario }
import ./simulation { starting_units, total_demand }
import ./stock { Count }
import ./trial { Outcome }

// At such a level, the first order alone meets the minimum and covers the whole run.
pub spec fn is_ample(level: Int, supplier: Supplier, index: Int, scenario: Scenario) -> Bool {
  extra = level - starting_units(supplier, index, scenario) - total_demand(scenario.days, index)
  0 <= index < supplier.items.size
    and extra * supplier.items[index].unit_cost.units >= supplier.minimum.units
}

pub fn ceiling(supplier: Supplier, index: Size, scenario: Scenario) -> Count {
  claim every level: Count {
    is_ample(level, supplier, index, scenario) == (level >= result)
  }

  item = supplier.items[index]
  for_minimum = supplier.minimum.units.ceil_div(item.unit_cost.units)
  simulation.opening_stock(supplier, index, scenario)
    + for_minimum
    + scenario.days.sum(day => day.demand[index])
}

// The most days from one review until the next one's order arrives.
pub fn days_to_cover(supplier: Supplier, method: Method) -> Positive {
  supplier.longest_wait() + if method is :periodic(interval) { interval } else { 1 }
}

// For each season, the most that an item is asked for in the `length` days after an evening that
// orders for that season.
fn peak_demand(scenario: Scenario, index: Size, length: Positive) -> List<Count> {
  days = scenario.days
  var peaks = List.filled(scenario.calendar.season_count(), Count(0)), coming = 0
  for today, day in reverse days {
    peaks[day.season_ahead] = max(peaks[day.season_ahead], coming)
    coming += day.demand[index]
    if days.get(today + length) is some(later) { coming -= later.demand[index] }
  }

  peaks
}

// About how many days an order may be held back in a season, until it's worth the minimum.
fn days_held_back(supplier: Supplier, method: Method, season: Size) -> F64 {
  daily = supplier.items.sum(item => item.history.rate(season).mean() * F64(item.unit_cost))
  if method is :joint(_) or daily == 0.0 { 0.0 } else { F64(supplier.minimum) / daily }
}

// Returns a list for each item, of the level at which each season's own orders can do no more.
// What it still misses then comes before they arrive, and needs stock from the season before. A
// higher level could only help by holding stock for a year. With no seasons, this is the ceiling.
pub fn safe_levels(
  supplier: Supplier,
  method: Method,
  scenario: Scenario,
  ceilings: [Count],
) -> List<List<Count>> {
  (items, year) = (supplier.items, scenario.calendar)
  if not year.has_seasons() { return List.filled_by(items.size, i => [ceilings[i]]) }

  waits = List.filled_by(year.seasons.size, season => days_held_back(supplier, method, season))
  List.filled_by(items.size, i => {
    var levels = peak_demand(scenario, i, days_to_cover(supplier, method) - 1)
    for season, edit level in levels {
      meanwhile = items[i].history.rate(season).mean() * waits[season]
      level += meanwhile.ceil().to_int() else panic("it's at most the minimum's worth")
    }

    levels
  })
}

// For each season in which an item missed its target, returns that season if its level has room to
// rise, or else the nearest one before it that has.
pub fn seasons_to_raise(outcome: Outcome, has_room: [Bool], year: Calendar) -> List<Size> {
  claim every season in result { season < has_room.size and has_room[season] }

  var chosen = List<Size>()
  if not has_room.has(true) { return chosen }
  for missed in 0..has_room.size {
    if outcome.meets_target_in(missed) { continue }
    var season: Size = missed
    while not has_room[season] { season = year.season_before(season) }
    chosen.push(season)
  }

  chosen
}
