// Scores a policy's run for cost and service, and picks the one to recommend.
import ./calendar { days_in_year }
import ./catalog { Item, Price, Supplier, Target }
import ./policy { Policy }
import ./scenario { Scenario }
import ./service { Service, is_on_target }
import ./simulation { Run, has_played, is_split_by_day, starting_units, total_demand }
import ./stock { Count, Stock }

pub type Money = Decimal(2)

// A cost doesn't fit in Money.
pub data TooLarge {}

// What happened to one item. The counts are for the whole run, and the cost is for a year.
pub data Outcome {
  target: Target,
  overall: Service,
  seasons: List<Service> = [],  // in each season that the buyer listed
  cases_ordered: Count,
  holding: Money,
}

// The costs are for a year.
pub data Trial {
  policy: Policy,
  outcomes: List<Outcome>,
  orders: Count,
  holding: Money,
  freight: Money,
  cost: Money,
}

// The exact amount is `ten_thousandths / divisor`, and half a cent rounds up.
spec fn is_nearest_cent(amount: Money, ten_thousandths: Int, divisor: Int) -> Bool {
  (amount.units * 100 - 50) * divisor <= ten_thousandths < (amount.units * 100 + 50) * divisor
}

// Returns `price` times `numerator / denominator`, to the nearest cent.
fn charge(price: Price, numerator: i128, denominator: Int) -> Money {
  require numerator >= 0 and denominator >= 1
  claim if succeeds {
    is_nearest_cent(result, numerator * price.units, denominator)
  }

  cents = (numerator * price.units).div_round(i128(denominator) * 100, :half_up)
    else panic("the divisor is positive")
  Money.units(Int.of(cents) else fail TooLarge {})
}

pub fn add(a: Money, b: Money) -> Money {
  claim if succeeds { result == a + b }

  a.checked_add(b) else fail TooLarge {}
}

spec fn is_outcome_of(
  outcome: Outcome,
  item: Item,
  stock: Stock,
  unit_nights: Int,
  days: Int,
) -> Bool {
  outcome.overall.opening == stock.opening
    and outcome.overall.demanded == stock.demanded
    and outcome.overall.from_shelf == stock.from_shelf
    and outcome.cases_ordered == stock.cases_ordered
    and is_nearest_cent(outcome.holding, item.holding_cost.units * unit_nights, days)
}

// The trial's service and costs are those of this run.
spec fn is_score_of(trial: Trial, run: Run, supplier: Supplier) -> Bool {
  trial.outcomes.size == run.stocks.size == supplier.items.size
    and trial.orders == run.orders
    and is_nearest_cent(trial.freight, supplier.freight.units * run.orders * 365, run.days)
    and trial.holding == trial.outcomes.sum(outcome => outcome.holding)
    and trial.cost == trial.holding + trial.freight
    and every i, outcome in trial.outcomes {
      is_outcome_of(outcome, supplier.items[i], run.stocks[i], run.unit_nights[i], run.days)
        and outcome.seasons == run.by_season[i]
    }
}

// The trial's figures come of following its own policy through the whole scenario.
pub spec fn is_earned(trial: Trial, supplier: Supplier, scenario: Scenario) -> Bool {
  opaque

  any run: Run {
    run.days == scenario.days.size
      and has_played(run, supplier, trial.policy, scenario)
      and is_score_of(trial, run, supplier)
  }
}

pub fn evaluate(supplier: Supplier, take policy: Policy, scenario: Scenario) -> Trial {
  claim if succeeds {
    result.policy == old policy and is_earned(result, supplier, scenario)
  }

  claim if succeeds { is_fair(result, supplier, scenario) }

  // This checks is_earned, without using it: the service that's judged is what this policy gave.
  claim if succeeds {
    every i in 0..supplier.items.size {
      result.outcomes[i].overall.from_shelf
        == simulation.play(supplier, old policy, scenario).stocks[i].from_shelf
    }
  }

  run = simulation.play(supplier, policy, scenario)
  var outcomes = List<Outcome>(), holding = Money(0)
  for i, item in supplier.items {
    invariant outcomes.size == i
    invariant every k, done in outcomes {
      is_outcome_of(done, supplier.items[k], run.stocks[k], run.unit_nights[k], run.days)
        and done.seasons == run.by_season[k]
    }

    stock = run.stocks[i]
    outcome = Outcome {
      target: item.target,
      overall: Service {
        opening: stock.opening,
        demanded: stock.demanded,
        from_shelf: stock.from_shelf,
      },
      seasons: run.by_season[i],
      cases_ordered: stock.cases_ordered,
      holding: charge(item.holding_cost, run.unit_nights[i], run.days),
    }

    holding = add(holding, outcome.holding)
    outcomes.push(outcome)
  }

  freight = charge(supplier.freight, i128(run.orders) * days_in_year, run.days)
  scored = Trial {
    policy,
    outcomes,
    orders: run.orders,
    holding,
    freight,
    cost: add(holding, freight),
  }

  prove is_score_of(scored, run, supplier)
  scored
}

// The trial judges every item, by its own target and opening stock, on all of the scenario's
// demand, and in every season on that season's.
pub spec fn is_fair(trial: Trial, supplier: Supplier, scenario: Scenario) -> Bool {
  trial.outcomes.size == supplier.items.size and every i in 0..supplier.items.size {
    trial.outcomes[i].target == supplier.items[i].target
      and trial.outcomes[i].overall.opening == starting_units(supplier, i, scenario)
      and trial.outcomes[i].overall.demanded == total_demand(scenario.days, i)
      and trial.outcomes[i].seasons.size == scenario.calendar.seasons.size
      and is_split_by_day(
        trial.outcomes[i].seasons,
        scenario.days,
        i,
        trial.outcomes[i].overall.opening,
      )
  }
}

pub spec fn is_served(outcome: Outcome) -> Bool {
  is_on_target(outcome.overall, outcome.target)
    and every part in outcome.seasons { is_on_target(part, outcome.target) }
}

pub fn Outcome.meets_target(self) -> Bool {
  claim result == is_served(self)

  @overall.meets(@target) and @seasons.all(part => part.meets(@target))
}

// Without seasons, season 0 is the whole run.
pub fn Outcome.meets_target_in(self, season: Size) -> Bool {
  (if @seasons.is_empty() { @overall } else { @seasons[season] }).meets(@target)
}

pub spec fn serves_all(trial: Trial) -> Bool {
  every outcome in trial.outcomes { is_served(outcome) }
}

pub fn Trial.meets_targets(self) -> Bool {
  claim result == serves_all(self)

  @outcomes.all(outcome => outcome.meets_target())
}

// Of trials that cost the same, the first one wins.
pub fn recommend(trials: [Trial]) -> Trial? {
  claim (result is none) == every trial in trials { not serves_all(trial) }
  claim if result is some(chosen) { trials.has(chosen) and serves_all(chosen) }
  claim if result is some(chosen) {
    every trial in trials {
      if serves_all(trial) { chosen.cost <= trial.cost }
    }
  }

  claim if result is some(chosen) {
    trials.first_where(trial => serves_all(trial) and trial.cost == chosen.cost) == chosen
  }

  trials.filter(trial => trial.meets_targets()).min_by(trial => trial.cost)
}

// Shares the freight among the items, by the value that was ordered of each.
pub fn Trial.freight_shares(self, items: [Item]) -> List<Money> {
  require items.size == @outcomes.size
  claim if succeeds { result.size == items.size and result.sum() == @freight }

  if @freight == 0 { return List.filled(items.size, Money(0)) }

  var values = List<Int>()
  for i, item in items {
    value = i128(@outcomes[i].cases_ordered) * item.case_size * item.unit_cost.units
    values.push(Int.of(value) else fail TooLarge {})
  }

  @freight.split_by_weights(values) else panic("freight is only paid on an order of something")
}
