// How far it's worth raising a level, and in which season. Fitting and confirming both go by this.
import ./calendar { Calendar }
import ./catalog { Positive, Supplier }
import ./policy { Levels, Method }
import ./scenario { Scenario }
import ./simulation { starting_units, total_demand }
import ./stock { Count }
import ./trial { Outcome }

pub data Bounds {
  // At its safe level, a season's own orders can do no more. What it still misses then comes before
  // they arrive, and needs stock from the season before. With no seasons, it's the ample level.
  safe: Levels,

  // Each item's ample level, for all seasons. An item that misses its target there is given up on.
  ample: List<Count>,
}

// At such a level, the first order alone meets the minimum and covers the whole run.
pub spec fn is_ample(level: Int, supplier: Supplier, index: Int, scenario: Scenario) -> Bool {
  extra = level - starting_units(supplier, index, scenario) - total_demand(scenario.days, index)
  0 <= index < supplier.items.size
    and extra * supplier.items[index].unit_cost.units >= supplier.minimum.units
}

fn ample_level(supplier: Supplier, index: Size, scenario: Scenario) -> Count {
  claim every level: Count {
    is_ample(level, supplier, index, scenario) == (level >= result)
  }

  item = supplier.items[index]
  for_minimum = supplier.minimum.units.ceil_div(item.unit_cost.units)
  simulation.opening_stock(supplier, index, scenario)
    + for_minimum
    + scenario.days.sum(day => day.demand[index])
}

// The most days from one review until the next one's order arrives.
pub fn days_to_cover(supplier: Supplier, method: Method) -> Positive {
  supplier.longest_wait() + if method is :periodic(interval) { interval } else { 1 }
}

// The most that each item is asked for in the `length` days after an evening that orders for each
// season.
fn peak_demand(supplier: Supplier, scenario: Scenario, length: Positive) -> Levels {
  (days, item_count) = (scenario.days, supplier.items.size)
  var peaks = List.filled(scenario.calendar.season_count(), List.filled(item_count, Count(0)))
  var coming = List.filled(item_count, 0)
  for today, day in reverse days {
    for i, edit peak in peaks[day.season_ahead] {
      peak = max(peak, coming[i])
      coming[i] += day.demand[i]
      if days.get(today + length) is some(later) { coming[i] -= later.demand[i] }
    }
  }

  peaks
}

// About how many days an order may be held back in a season, until it's worth the minimum.
fn days_held_back(supplier: Supplier, method: Method, season: Size) -> F64 {
  daily = supplier.items.sum(item => item.history.rate(season).mean() * F64(item.unit_cost))
  if method is :joint(_) or daily == 0.0 { 0.0 } else { F64(supplier.minimum) / daily }
}

// A higher level than these could only help its own season by holding stock for a year.
fn safe_levels(supplier: Supplier, method: Method, scenario: Scenario) -> Levels {
  var levels = peak_demand(supplier, scenario, days_to_cover(supplier, method) - 1)
  for season, edit row in levels {
    wait = days_held_back(supplier, method, season)
    for i, edit level in row {
      meanwhile = supplier.items[i].history.rate(season).mean() * wait
      level += meanwhile.ceil().to_int() else panic("it's at most the minimum's worth")
    }
  }

  levels
}

pub fn Bounds.new(supplier: Supplier, method: Method, scenario: Scenario) -> Bounds {
  ample = List.filled_by(supplier.items.size, i => ample_level(supplier, i, scenario))
  if not scenario.calendar.has_seasons() { return Bounds { safe: [ample], ample } }
  Bounds { safe: safe_levels(supplier, method, scenario), ample }
}

// For each season in which an item missed its target, returns that season if its level has room to
// rise, or else the nearest one before it that has.
pub fn seasons_to_raise(outcome: Outcome, has_room: [Bool], year: Calendar) -> List<Size> {
  claim every season in result { season < has_room.size and has_room[season] }

  var chosen = List<Size>()
  if not has_room.has(true) { return chosen }
  for missed in 0..has_room.size {
    if outcome.meets_target_in(missed) { continue }
    var season: Size = missed
    while not has_room[season] { season = year.season_before(season) }
    chosen.push(season)
  }

  chosen
}
