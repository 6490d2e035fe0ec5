// A future for one supplier's items, resampled from their past. It's drawn before any policy is
// tried, and knows nothing of policies, so they all face the same one.
import random
import ./calendar { Calendar }
import ./catalog { Days, History, Positive, Supplier, Units }

pub data Day {
  demand: List<Units>,  // for each of the supplier's items
  wait: Positive,       // the days until delivery, for an order that's placed this evening
  season: Size = 0,
  season_ahead: Size = 0,  // the season that it will be in lead_days, which this evening orders for
}

pub data Scenario { days: List<Day>, calendar: Calendar = Calendar {} }

// Levels are fitted to a practice scenario, and then judged on an independent one. Demand and
// delays have separate streams of random numbers, so that editing one doesn't change the other.
pub table Purpose | demand_stream: Int | delay_stream: Int {
  judging         | 0                  | 1
  practice        | 2                  | 3
}

// Each item's demand is what it sold on some past day, and the wait is one that a delivery has had.
spec fn is_from_history(day: Day, supplier: Supplier) -> Bool {
  day.demand.size == supplier.items.size
    and (any delay in supplier.delays { day.wait == supplier.lead_days + delay })
    and every i, item in supplier.items {
      any age in 0..item.history.days { day.demand[i] == item.history.sold(age) }
    }
}

// The item was on sale on this past day, and that's in the season if any of its days is.
spec fn may_repeat(age: Int, history: History, year: Calendar, season: Int) -> Bool {
  0 <= age < history.days
    and (year.season_on(-age) == season
      or every other in 0..history.days { year.season_on(-other) != season })
}

spec fn is_from_season(day: Day, supplier: Supplier, year: Calendar) -> Bool {
  day.demand.size == supplier.items.size and every i, item in supplier.items {
    any age in 0..item.history.days {
      day.demand[i] == item.history.sold(age) and may_repeat(age, item.history, year, day.season)
    }
  }
}

// Draws one of an item's own days from a season's `ages` or, if it has none there, from all of its
// days.
fn own_age(history: History, ages: [Int], edit rng: random.Rng) -> Int {
  own = ages.partition_point(age => age < history.days)
  if own > 0 { ages[rng.below(own)] } else { rng.below(history.days) }
}

// Each day repeats one past day of its season for all of the items, so those that sell together
// still do.
pub fn draw(
  supplier: Supplier,
  length: Days,
  seed: Int,
  purpose: Purpose = :judging,
  year: Calendar = Calendar {},
) -> Scenario {
  claim result.days.size == length and result.calendar == year
  claim every day in result.days { is_from_history(day, supplier) }
  claim every day in result.days { is_from_season(day, supplier, year) }
  claim every i, day in result.days {
    day.season == year.season_on(i + 1)
      and day.season_ahead == year.season_on(i + 1 + supplier.lead_days)
  }

  var demand_rng = random.stream(seed, purpose.demand_stream)
  var delay_rng = random.stream(seed, purpose.delay_stream)
  days_on_record = supplier.items.map(item => item.history.days).max() else 1
  ages_by_season =
    List.filled_by(year.season_count(), season => year.ages_in(season, days_on_record))
  var days = List<Day>()
  for today in 1..=length {
    season = year.season_on(today)
    ages = ages_by_season[season]
    shared: Int? = if ages.is_empty() { none } else { ages[demand_rng.below(ages.size)] }
    var demand = List<Units>()
    for item in supplier.items {
      // An item that wasn't on sale yet repeats one of its own days instead.
      history = item.history
      age = if shared is some(drawn) and drawn < history.days {
        drawn
      } else {
        own_age(history, ages, edit demand_rng)
      }

      demand.push(history.sold(age))
    }

    delay = supplier.delays[delay_rng.below(supplier.delays.size)]
    season_ahead = year.season_on(today + supplier.lead_days)
    days.push(Day { demand, wait: supplier.lead_days + delay, season, season_ahead })
  }

  Scenario { days, calendar: year }
}
