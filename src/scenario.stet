// A future for one supplier's items, resampled from their past. It's drawn before any policy is
// tried, and knows nothing of policies, so they all face the same one.
import random
import ./calendar { Calendar }
import ./catalog { Days, History, Item, Positive, Supplier, Units }

pub data Day {
  demand: List<Units>,  // for each of the supplier's items
  wait: Positive,       // the days until delivery, for an order that's placed this evening
  season: Size = 0,
  season_ahead: Size = 0,  // the season that it will be in lead_days, which this evening orders for
}

pub data Scenario { days: List<Day>, calendar: Calendar = Calendar {} }

// Levels are fitted to a practice scenario, and then judged on an independent one. Demand and
// delays have separate streams of random numbers, so that editing one doesn't change the other.
pub table Purpose | demand_stream: Int | delay_stream: Int {
  judging         | 0                  | 1
  practice        | 2                  | 3
}

// Each item's demand is what it sold on some past day, and the wait is one that a delivery has had.
spec fn is_from_history(day: Day, supplier: Supplier) -> Bool {
  opaque
  day.demand.size == supplier.items.size
    and (any delay in supplier.delays { day.wait == supplier.lead_days + delay })
    and every i, item in supplier.items {
      any age in 0..item.history.days { day.demand[i] == item.history.sold(age) }
    }
}

// The item was on sale on this past day, and that's in the season if any of its days is.
spec fn may_repeat(age: Int, history: History, year: Calendar, season: Int) -> Bool {
  0 <= age < history.days
    and (year.season_on(-age) == season
      or every other in 0..history.days { year.season_on(-other) != season })
}

spec fn is_from_season(day: Day, supplier: Supplier, year: Calendar) -> Bool {
  opaque
  day.demand.size == supplier.items.size and every i, item in supplier.items {
    any age in 0..item.history.days {
      day.demand[i] == item.history.sold(age) and may_repeat(age, item.history, year, day.season)
    }
  }
}

// It's one of the item's own days, and one of `ages` unless they're all before it went on sale.
spec fn is_among(age: Int, history: History, ages: [Int]) -> Bool {
  0 <= age < history.days and (ages.has(age) or every other in ages { other >= history.days })
}

// An item that wasn't on sale on the `shared` day repeats one of its own days among the season's
// `ages` or, if it has none there, any of its own.
fn age_for(history: History, shared: Int?, ages: [Int], edit rng: random.Rng) -> Int {
  proved require ages.is_sorted() and every age in ages { age >= 0 }
  proved require if shared is some(age) { ages.has(age) }
  claim is_among(result, history, ages)

  if shared is some(age) and age < history.days { return age }
  own = ages.partition_point(age => age < history.days)
  if own > 0 { ages[rng.below(own)] } else { rng.below(history.days) }
}

fn draw_demand(items: [Item], ages: [Int], edit rng: random.Rng) -> List<Units> {
  proved require ages.is_sorted() and every age in ages { age >= 0 }
  claim result.size == items.size
  claim every i, item in items {
    any age in 0..item.history.days {
      result[i] == item.history.sold(age) and is_among(age, item.history, ages)
    }
  }

  shared: Int? = if ages.is_empty() { none } else { ages[rng.below(ages.size)] }
  var demand = List<Units>()
  for item in items {
    demand.push(item.history.sold(age_for(item.history, shared, ages, edit rng)))
  }

  demand
}

// Each day repeats one past day of its season for all of the items, so those that sell together
// still do.
pub fn draw(
  supplier: Supplier,
  length: Days,
  seed: Int,
  purpose: Purpose,
  year: Calendar,
) -> Scenario {
  claim result.days.size == length and result.calendar == year
  claim every day in result.days { is_from_history(day, supplier) }
  claim every day in result.days { is_from_season(day, supplier, year) }
  claim every i, day in result.days {
    day.season == year.season_on(i + 1)
      and day.season_ahead == year.season_on(i + 1 + supplier.lead_days)
  }

  var demand_rng = random.stream(seed, purpose.demand_stream)
  var delay_rng = random.stream(seed, purpose.delay_stream)
  days_on_record = supplier.items.map(item => item.history.days).max() else 1
  ages_by_season =
    List.filled_by(year.season_count(), season => year.ages_in(season, days_on_record))
  var days = List<Day>()
  for today in 1..length + 1 {
    invariant days.size == today - 1

    season = year.season_on(today)
    ages = ages_by_season[season]
    demand = draw_demand(supplier.items, ages, edit demand_rng)
    delay = supplier.delays[delay_rng.below(supplier.delays.size)]
    season_ahead = year.season_on(today + supplier.lead_days)
    day = Day { demand, wait: supplier.lead_days + delay, season, season_ahead }
    prove is_from_history(day, supplier)
    days.push(day)
  }

  Scenario { days, calendar: year }
}
