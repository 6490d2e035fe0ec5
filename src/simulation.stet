// Plays one policy through a scenario, day by day.
import ./catalog { Item, Supplier }
import ./policy { Policy }
import ./scenario { Day, Scenario }
import ./stock { Count, Stock }

// Each list has one entry for each of the supplier's items.
pub type Run {
  pub readonly stocks: List<Stock>,
  pub readonly unit_nights: List<i128>,  // the sum of every day's closing stock
  pub readonly days: Size = 0,
  pub readonly orders: Count = 0,
}
  claim @unit_nights.size == @stocks.size

// Each item's books use its own case size, and treat a shortage as it specifies.
spec fn follow(stocks: [Stock], items: [Item]) -> Bool {
  stocks.size == items.size and every i in 0..items.size {
    stocks[i].case_size == items[i].case_size and stocks[i].shortage == items[i].shortage
  }
}

// Unless the buyer says, an item opens with just enough to last until a first order is sure to have
// arrived. So no policy is blamed for a shortage that it couldn't have prevented.
pub fn opening_stock(supplier: Supplier, index: Size, scenario: Scenario) -> Count {
  supplier.items[index].opening_stock
    else scenario.days.first_items(supplier.longest_wait()).sum(day => day.demand[index])
}

pub fn Run.new(supplier: Supplier, scenario: Scenario) -> Run {
  claim follow(result.stocks, supplier.items) and result.days == 0
  claim every stock in result.stocks { stock.demanded == 0 }

  stocks = List.filled_by(supplier.items.size, i => {
    item = supplier.items[i]
    opening = opening_stock(supplier, i, scenario)
    Stock.new(item.case_size, item.shortage, opening, supplier.longest_wait())
  })

  Run { stocks, unit_nights: List.filled(stocks.size, i128(0)) }
}

// Deliveries come in the morning, customers during the day, and orders go out in the evening.
pub fn Run.play_day(edit self, supplier: Supplier, policy: Policy, day: Day) {
  require day.demand.size == @stocks.size
  claim @stocks.size == old @stocks.size and @days == old @days + 1
  claim if follow(old @stocks, supplier.items) { follow(@stocks, supplier.items) }
  claim every i in 0..@stocks.size {
    @stocks[i].demanded == (old @stocks)[i].demanded + day.demand[i]
  }

  for i, edit stock in @stocks {
    stock.receive()
    stock.serve(day.demand[i])
    @unit_nights[i] += stock.on_hand
  }

  if policy.order(supplier, @days, @stocks.map(stock => stock.position())) is some(cases) {
    for i, edit stock in @stocks { stock.order(cases[i], day.wait) }
    @orders += 1
  }

  @days += 1
}

pub spec fn total_demand(days: [Day], index: Int) -> Int {
  days.sum(day => day.demand.get(index) else 0)
}

pub fn play(supplier: Supplier, policy: Policy, scenario: Scenario) -> Run {
  claim follow(result.stocks, supplier.items) and result.days == scenario.days.size

  // Whatever the policy, each item faces all of the scenario's demand and no more.
  claim every i in 0..result.stocks.size {
    result.stocks[i].demanded == total_demand(scenario.days, i)
  }

  var run = Run.new(supplier, scenario)
  for day in scenario.days { run.play_day(supplier, policy, day) }
  run
}
