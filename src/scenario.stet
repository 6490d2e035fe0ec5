// A future for one supplier's items, resampled from their past. It's drawn before any policy is
// tried, and knows nothing of policies, so they all face the same one.
import random
import ./catalog { Days, Positive, Supplier, Units }

pub data Day {
  demand: List<Units>,  // for each of the supplier's items
  wait: Positive,       // the days until delivery, for an order that's placed this evening
}

pub data Scenario { days: List<Day> }

// Levels are fitted to a practice scenario, and then judged on an independent one. Demand and
// delays have separate streams of random numbers, so that editing one doesn't change the other.
pub table Purpose | demand_stream: Int | delay_stream: Int {
  judging         | 0                  | 1
  practice        | 2                  | 3
}

// Each item's demand is what it sold on some past day, and the wait is one that a delivery has had.
spec fn is_from_history(day: Day, supplier: Supplier) -> Bool {
  day.demand.size == supplier.items.size
    and (any delay in supplier.delays { day.wait == supplier.lead_days + delay })
    and every i, item in supplier.items {
      any age in 0..item.history.days { day.demand[i] == item.history.sold(age) }
    }
}

// Each day repeats one past day for all of the items, so those that sell together still do.
pub fn draw(supplier: Supplier, length: Days, seed: Int, purpose: Purpose = :judging) -> Scenario {
  claim result.days.size == length
  claim every day in result.days { is_from_history(day, supplier) }

  var demand_rng = random.stream(seed, purpose.demand_stream)
  var delay_rng = random.stream(seed, purpose.delay_stream)
  days_on_record = supplier.items.map(item => item.history.days).max() else 1
  var days = List<Day>()
  for _ in 0..length {
    age = demand_rng.below(days_on_record)
    var demand = List<Units>()
    for item in supplier.items {
      // An item that wasn't on sale yet repeats one of its own days instead.
      history = item.history
      demand.push(
        history.sold(if age < history.days { age } else { demand_rng.below(history.days) })
      )
    }

    delay = supplier.delays[delay_rng.below(supplier.delays.size)]
    days.push(Day { demand, wait: supplier.lead_days + delay })
  }

  Scenario { days }
}
