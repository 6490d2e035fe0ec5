// Plays one policy through a scenario, day by day.
import ./catalog { Item, Positive, Supplier }
import ./policy { Policy, is_order_due, is_right_order }
import ./scenario { Day, Scenario }
import ./service { Service, has_counted }
import ./stock { Count, Stock }

// Each list has one entry for each of the supplier's items.
pub type Run {
  pub readonly stocks: List<Stock>,
  pub readonly unit_nights: List<i128>,         // the sum of every day's closing stock
  pub readonly by_season: List<List<Service>>,  // in each season that the buyer listed
  pub readonly days: Size = 0,
  pub readonly orders: Count = 0,
  positions: List<Int>,  // filled in each evening, and only kept to save making a list every day
}
  claim @unit_nights.size == @stocks.size == @by_season.size == @positions.size
  claim every seasons in @by_season { seasons.size == @by_season[0].size }

// Each item's books use its own case size, and treat a shortage as it specifies.
spec fn follow(stocks: [Stock], items: [Item]) -> Bool {
  stocks.size == items.size and every i in 0..items.size {
    stocks[i].case_size == items[i].case_size and stocks[i].shortage == items[i].shortage
  }
}

pub spec fn total_demand(days: [Day], index: Int) -> Int {
  days.sum(day => day.demand.get(index) else 0)
}

pub spec fn season_demand(days: [Day], index: Int, season: Int) -> Int {
  days.sum(day => if day.season == season { day.demand.get(index) else 0 } else { 0 })
}

// How many of the run's first units of demand, up to `opening`, were asked for in this season.
pub spec fn first_units_in(days: [Day], index: Int, season: Int, opening: Int) -> Int {
  last = days.last() else return 0
  earlier = days[..days.size - 1]
  units = min(total_demand(days, index), opening) - min(total_demand(earlier, index), opening)
  first_units_in(earlier, index, season, opening) + if last.season == season { units } else { 0 }
}

// Each season has the item's demand on its own days, and its own part of the opening stock.
pub spec fn is_split_by_day(seasons: [Service], days: [Day], index: Int, opening: Int) -> Bool {
  opaque
  every s, part in seasons {
    part.demanded == season_demand(days, index, s)
      and part.opening == first_units_in(days, index, s, opening)
  }
}

pub spec fn starting_units(supplier: Supplier, index: Int, scenario: Scenario) -> Int {
  longest_wait = supplier.lead_days + (supplier.delays.max() else 0)
  supplier.items.get(index)?.opening_stock
    else total_demand(scenario.days[..min(longest_wait, scenario.days.size)], index)
}

// Unless the buyer says, an item opens with just enough to last until a first order is sure to have
// arrived. So no policy is blamed for a shortage that it couldn't have prevented.
pub fn opening_stock(supplier: Supplier, index: Size, scenario: Scenario) -> Count {
  claim result == starting_units(supplier, index, scenario)

  supplier.items[index].opening_stock
    else scenario.days.first_items(supplier.longest_wait()).sum(day => day.demand[index])
}

spec fn is_at_start(run: Run, supplier: Supplier, scenario: Scenario) -> Bool {
  follow(run.stocks, supplier.items) and run.orders == 0 and every i, stock in run.stocks {
    stock.opening == starting_units(supplier, i, scenario)
      and stock.demanded == 0
      and stock.cases_ordered == 0
      and run.unit_nights[i] == 0
      and run.by_season[i].size == scenario.calendar.seasons.size
      and (every part in run.by_season[i] { part == Service {} })
      and every mornings: Positive { stock.due_in(mornings) == 0 }
  }
}

pub fn Run.new(supplier: Supplier, scenario: Scenario) -> Run {
  claim result.days == 0 and is_at_start(result, supplier, scenario)

  stocks = List.filled_by(supplier.items.size, i => {
    item = supplier.items[i]
    opening = opening_stock(supplier, i, scenario)
    Stock.new(item.case_size, item.shortage, opening, supplier.longest_wait())
  })

  Run {
    stocks,
    unit_nights: List.filled(stocks.size, i128(0)),
    by_season: List.filled(stocks.size, List.filled(scenario.calendar.seasons.size, Service {})),
    positions: List.filled(stocks.size, 0),
  }
}

// One item took in what was due, faced this demand, and will get what it ordered after this wait.
spec fn has_traded(before: Stock, after: Stock, demand: Int, wait: Int) -> Bool {
  delivered = before.due_in(1)
  late = min(delivered, before.backordered)
  served = min(demand, before.on_hand + delivered - late)
  ordered = (after.cases_ordered - before.cases_ordered) * before.case_size
  after.opening == before.opening
    and after.case_size == before.case_size
    and after.shortage == before.shortage
    and after.received == before.received + delivered
    and after.demanded == before.demanded + demand
    and after.shipped == before.shipped + late + served
    and after.from_shelf == before.from_shelf + served
    and every mornings: Positive {
      after.due_in(mornings)
        == before.due_in(mornings + 1) + if mornings == wait { ordered } else { 0 }
    }
}

// The cases of each item that were ordered between two nights.
spec fn placed(before: [Stock], after: [Stock]) -> [Int] {
  range_list(0, min(before.size, after.size))
    .map(i => after[i].cases_ordered - before[i].cases_ordered)
}

// Each item's stock on hand and on order, less back orders, just before those cases were ordered.
spec fn evening_positions(before: [Stock], after: [Stock]) -> [Int] {
  range_list(0, min(before.size, after.size)).map(i => {
    ordered = (after[i].cases_ordered - before[i].cases_ordered) * after[i].case_size
    after[i].on_hand + (after[i].on_order - ordered) - after[i].backordered
  })
}

// What was ordered is just what the policy calls for, given what was already on its way.
spec fn has_ordered(
  before: Run,
  after: Run,
  supplier: Supplier,
  policy: Policy,
  season: Int,
) -> Bool {
  opaque
  cases = placed(before.stocks, after.stocks)
  positions = evening_positions(before.stocks, after.stocks)
  if is_order_due(policy, supplier, season, before.days, positions) {
    after.orders == before.orders + 1 and is_right_order(policy, supplier, season, positions, cases)
  } else {
    after.orders == before.orders and every count in cases { count == 0 }
  }
}

spec fn is_next_night(
  before: Run,
  after: Run,
  supplier: Supplier,
  policy: Policy,
  day: Day,
) -> Bool {
  opaque
  after.days == before.days + 1
    and before.stocks.size == after.stocks.size == day.demand.size
    and has_ordered(before, after, supplier, policy, day.season_ahead)
    and every i, stock in after.stocks {
      has_traded(before.stocks[i], stock, day.demand[i], day.wait)
        and after.unit_nights[i] == before.unit_nights[i] + stock.on_hand
        and has_counted(
          before.by_season[i],
          after.by_season[i],
          day.season,
          before.stocks[i],
          day.demand[i],
          stock.from_shelf - before.stocks[i].from_shelf,
        )
    }
}

// This has a loop of its own, so that a run without seasons can skip it.
fn count_seasons(edit by_season: List<List<Service>>, stocks: [Stock], day: Day) {
  proved require by_season.size == stocks.size == day.demand.size
  proved require every seasons in by_season { seasons.size == by_season[0].size }
  claim by_season.size == stocks.size
  claim every i, stock in stocks {
    (before, demand) = ((old by_season)[i], day.demand[i])
    served = min(demand, stock.on_hand + max(stock.due_in(1) - stock.backordered, 0))
    by_season[i].size == before.size
      and has_counted(before, by_season[i], day.season, stock, demand, served)
  }

  if by_season.is_empty() or by_season[0].is_empty() { return }
  for i, edit seasons in by_season {
    service.count_day(edit seasons, day.season, stocks[i], day.demand[i])
  }
}

// Deliveries come in the morning, customers during the day, and orders go out in the evening.
pub fn Run.play_day(edit self, supplier: Supplier, policy: Policy, day: Day) {
  require day.demand.size == @stocks.size
  claim is_next_night(old self, self, supplier, policy, day)

  count_seasons(edit @by_season, @stocks, day)
  for i, edit stock in @stocks {
    stock.receive()
    stock.serve(day.demand[i])
    @unit_nights[i] += stock.on_hand
    @positions[i] = stock.position()
  }

  spec evening = @stocks
  prove every i, stock in evening {
    has_traded((old @stocks)[i], stock, day.demand[i], day.wait)
      and stock.cases_ordered == (old @stocks)[i].cases_ordered
  }

  prove every i, stock in evening {
    @positions[i] == stock.on_hand + stock.on_order - stock.backordered
  }

  if policy.order(supplier, @days, @positions, day.season_ahead) is some(cases) {
    for i, edit stock in @stocks { stock.order(cases[i], day.wait) }
    @orders += 1
    prove placed(old @stocks, @stocks) == cases
  }

  prove evening_positions(old @stocks, @stocks) == @positions

  @days += 1
  prove every i, stock in @stocks { has_traded((old @stocks)[i], stock, day.demand[i], day.wait) }
  prove every i, stock in @stocks {
    before = (old @stocks)[i]
    served = stock.from_shelf - before.from_shelf
    has_counted((old @by_season)[i], @by_season[i], day.season, before, day.demand[i], served)
  }
}

// The run is what comes of following the policy through the scenario's days, in order, as far as it
// has got. Only the orders depend on the policy: the start, the demand and the waits don't.
pub spec fn has_played(run: Run, supplier: Supplier, policy: Policy, scenario: Scenario) -> Bool {
  decreases run.days

  if run.days == 0 { return is_at_start(run, supplier, scenario) }
  run.days <= scenario.days.size and any before: Run {
    before.days == run.days - 1
      and has_played(before, supplier, policy, scenario)
      and is_next_night(before, run, supplier, policy, scenario.days[before.days])
  }
}

spec fn splits_seasons(run: Run, days: [Day], count: Int) -> Bool {
  run.by_season.size == run.stocks.size and every i, seasons in run.by_season {
    seasons.size == count
      and run.stocks[i].demanded == total_demand(days, i)
      and is_split_by_day(seasons, days, i, run.stocks[i].opening)
  }
}

proof fn item_stays_split(
  before: [Service],
  after: [Service],
  stock: Stock,
  served: Int,
  days: [Day],
  today: Int,
  i: Int,
) {
  require 0 <= today < days.size and 0 <= i < days[today].demand.size
  require stock.demanded == total_demand(days[..today], i)
  require is_split_by_day(before, days[..today], i, stock.opening)
  require has_counted(before, after, days[today].season, stock, days[today].demand[i], served)
  claim after.size == before.size and is_split_by_day(after, days[..today + 1], i, stock.opening)
}

proof fn run_stays_split(
  before: Run,
  after: Run,
  supplier: Supplier,
  policy: Policy,
  days: [Day],
  today: Int,
  count: Int,
) {
  require 0 <= today < days.size and splits_seasons(before, days[..today], count)
  require is_next_night(before, after, supplier, policy, days[today])
  claim splits_seasons(after, days[..today + 1], count)

  prove every i in 0..after.stocks.size {
    after.by_season[i].size == count
      and is_split_by_day(after.by_season[i], days[..today + 1], i, before.stocks[i].opening)
  } by {
    item_stays_split(
      before.by_season[i],
      after.by_season[i],
      before.stocks[i],
      after.stocks[i].from_shelf - before.stocks[i].from_shelf,
      days,
      today,
      i,
    )
  }
}

pub fn play(supplier: Supplier, policy: Policy, scenario: Scenario) -> Run {
  claim has_played(result, supplier, policy, scenario)
  claim follow(result.stocks, supplier.items) and result.days == scenario.days.size

  // Whatever the policy, each item faces all of the scenario's demand and no more.
  claim every i in 0..result.stocks.size {
    result.stocks[i].demanded == total_demand(scenario.days, i)
  }

  claim splits_seasons(result, scenario.days, scenario.calendar.seasons.size)

  var run = Run.new(supplier, scenario)
  for today, day in scenario.days {
    // Each night's run is the `before` that has_played needs on the next.
    invariant run.days == today and has_played(run, supplier, policy, scenario)
    invariant splits_seasons(run, scenario.days[..today], scenario.calendar.seasons.size)

    spec before = run
    run.play_day(supplier, policy, day)
    proof run_stays_split(
      before, run, supplier, policy, scenario.days, today, scenario.calendar.seasons.size,
    )
  }

  run
}
